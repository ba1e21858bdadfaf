// Catches ditto marks in a register. A ditto mark is a quote, so CSV takes the rows up to the next
// one into its cell, with their commas.

// Several marks in a row share those commas out among their cells, so such cells count together.
pub fn may_have_swallowed_rows(row: [Text], column_count: Size) -> Bool {
  dittoed = row.filter(cell => is_between_dittos(cell)).join("")
  could_hold_a_row(dittoed, column_count) or row.any(cell => could_hold_a_row(cell, column_count))
}

const line_breaks = ascii_set("\r\n")
const cell_ends = ascii_set(",\r\n")

fn could_hold_a_row(text: Str, column_count: Size) -> Bool {
  text.find_in(line_breaks) is not none and text.count(",") >= column_count - 1
}

// A ditto mark stands alone, so what two of them enclose begins and ends where a cell would end.
fn is_between_dittos(cell: Str) -> Bool {
  not cell.is_empty() and cell_ends.has(cell[0]) and cell_ends.has(cell[cell.size - 1])
}
