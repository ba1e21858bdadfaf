// The characters that are stamped on tags, and which of them look alike once they're worn.

// The separator, then the digits, then the letters. Tags sort the same way as symbols and as text.
pub const symbol_count = 37
pub type Symbol = u8 where it < symbol_count

// Stands between a tag's end and its start in a rotation. No tag contains it.
pub const separator: Symbol = 0

pub type Tag = List<Symbol>

// A lookup's time grows with the square of a tag's length. Older indexes may have longer tags, so
// this isn't part of the type.
pub const max_tag_size = 32

pub spec fn all_differ(tags: [Tag]) -> Bool {
  every j in 0..tags.size {
    every i in 0..j { tags[i] != tags[j] }
  }
}

// No tag is there twice, and each has only letters and digits.
pub spec fn are_proper(tags: [Tag]) -> Bool {
  all_differ(tags) and every tag in tags { not tag.has(separator) }
}

// The same tags, in any order.
pub spec fn are_same(a: [Tag], b: [Tag]) -> Bool {
  (every tag in a { b.has(tag) }) and every tag in b { a.has(tag) }
}

pub spec fn in_order(tags: [Tag]) -> Bool {
  every j in 0..tags.size {
    every i in 0..=j { tags[i] <= tags[j] }
  }
}

// Bit n is set if the symbol n is in the set.
pub type SymbolSet = u64

pub fn only(symbol: Symbol) -> SymbolSet { u64(1) << symbol }

pub fn has(set: SymbolSet, symbol: Symbol) -> Bool { ((set >> symbol) & 1) == 1 }

// Every letter and digit.
pub const any_character: SymbolSet = (1 << symbol_count) - 2

// Letters are read in either case.
pub fn symbol_of(byte: u8) -> Symbol? {
  match byte {
    '0'..='9' => byte - '0' + 1
    'A'..='Z' => byte - 'A' + 11
    'a'..='z' => byte - 'a' + 11
    else => none
  }
}

const spellings = "$0123456789ABCDEFGHIJKLMNOPQRSTUVWXYZ"

pub fn char_of(symbol: Symbol) -> Char { Char(spellings[symbol]) }

pub fn spell(symbols: [Symbol]) -> Text {
  var text = ""
  for symbol in symbols { text.push_char(char_of(symbol)) }
  text
}

// Any character in a group may be read as any other in it. That doesn't chain from one group to the
// next: an 8 may be a 3 or a B, but a 3 is never a B.
const look_alike_groups: List<Text> = [
  "0DOQ", "17", "1I", "2Z", "38", "5S", "6G", "8B", "CG", "EF", "PR", "UV",
]

const look_alike_sets: List<SymbolSet> =
  List.filled_by(symbol_count, n => collect_look_alikes(u8(n)))

fn collect_look_alikes(symbol: Symbol) -> SymbolSet {
  var set = only(symbol)
  for group in look_alike_groups {
    members = group.bytes.filter_map(byte => symbol_of(byte))
    if members.has(symbol) {
      for member in members { set |= only(member) }
    }
  }

  set
}

// What a character that was read as `symbol` may really be, including `symbol` itself.
pub fn look_alikes(symbol: Symbol) -> SymbolSet { look_alike_sets[symbol] }

test "a symbol's character reads back as that symbol" {
  for n in 1..symbol_count {
    spelled = spell([u8(n)])
    expect symbol_of(spelled[0]) == u8(n) and symbol_of(spelled[0].lower_ascii()) == u8(n)
  }

  expect symbol_of('$') is none
}
