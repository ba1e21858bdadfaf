// The failure for a part of an index that contradicts itself or another part.
pub data Damaged {}
