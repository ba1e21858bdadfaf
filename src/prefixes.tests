import ./notation

// Writes a blank as ?, and a choice of characters in brackets.
fn shown(text: Str) -> List<Text> {
  of(notation.parse(text)).map(prefix => prefix.map(set => shown_set(set)).join(""))
}

fn shown_set(set: SymbolSet) -> Text {
  if set == alphabet.any_character { return "?" }
  symbols = List<alphabet.Symbol>.filled_by(alphabet.symbol_count, n => u8(n))
  members = alphabet.spell(symbols.filter(symbol => alphabet.has(set, symbol)))
  if members.size == 1 { members } else { "[{members}]" }
}

test "a gap anywhere becomes a prefix" {
  expect shown("KA*49") == ["49$KA"]
  expect shown("KA*") == ["$KA"]
  expect shown("*49") == ["49$"]
  expect shown("*") == ["$"]
  expect shown("KA49") == ["$KA49$"]
  expect shown("K*A4*9") == ["9$K", "A4"]
}

test "a confusable character becomes a choice" { expect shown("K*8") == ["[38B]$K"] }

test "a certain character doesn't" { expect shown("K*[8]") == ["8$K"] }

test "blanks are searched only where they're enclosed" {
  expect shown("K?A?*?4?9") == ["4?9$K?A"]
  expect shown("K?A???9") == ["9$K?A"]
  expect shown("???") == ["$"]
  expect shown("*?A?*??*") == ["$", "A", ""]
}
