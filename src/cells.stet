// Reads the name, tag or date in one cell of a register, which may have been pasted from anywhere.
// A cell is trimmed first, and then parsed. `Kind` says what each of those does to a character.
import time
import unicode
import ./alphabet { Tag, max_tag_size }
import ./bad_row { Problem }

// The cells that lose a character from their ends.
type Trimming = any_cell | name_or_tag | no_cell

// What becomes of a character that's left after trimming. A run of `one_space` becomes one space.
type NameFate = kept | one_space | dropped | refused
type TagFate = kept | dropped | refused

table Kind              | trimmed_from: Trimming | in_name: NameFate | in_tag: TagFate {
  ascii_letter_or_digit | :no_cell               | :kept             | :kept
  dash                  | :no_cell               | :kept             | :dropped
  space                 | :any_cell              | :one_space        | :dropped
  zero_width            | :any_cell              | :dropped          | :dropped
  soft_hyphen           | :name_or_tag           | :dropped          | :dropped
  joiner                | :any_cell              | :kept             | :refused
  tab_or_line_break     | :any_cell              | :refused          | :refused
  control               | :no_cell               | :refused          | :refused
  other                 | :no_cell               | :kept             | :refused
}

fn kind_of(char: Char) -> Kind {
  match char {
    '0'..='9' | 'A'..='Z' | 'a'..='z' => :ascii_letter_or_digit
    '-' | '\u{2010}'..='\u{2015}' | '\u{2212}' => :dash
    '\u{200b}' | '\u{2060}' | '\u{feff}' => :zero_width  // Space, word joiner and byte-order mark.
    '\u{ad}' => :soft_hyphen
    '\u{200c}' | '\u{200d}' => :joiner  // These have no width, but change how a name is written.
    '\t'..='\r' | '\u{85}' | '\u{2028}' | '\u{2029}' => :tab_or_line_break
    _ if char.is_space() => :space
    _ if char.is_unsafe_to_print() => :control
    else => :other
  }
}

pub fn trim(cell: Str) -> Str {
  unicode.trim_where(cell, char => kind_of(char).trimmed_from == :any_cell)
}

pub fn trim_name_or_tag(cell: Str) -> Str {
  unicode.trim_where(cell, char => kind_of(char).trimmed_from != :no_cell)
}

// Only her name joins a turtle's rows, so its spaces and accents are put in one form. A ditto mark
// or a dash in its place would join the rows of several turtles.
pub fn parse_name(text: Str) -> Text {
  if not text.chars.any(char => is_letter_or_digit(char)) { fail Problem.no_name }

  var name = ""
  name.reserve(text.size)
  for char in text.chars {
    match kind_of(char).in_name {
      :kept => name.push_char(char)
      :one_space => if not name.ends_with(" ") { name.push(' ') }
      :dropped => {}
      :refused => fail Problem.bad_name
    }
  }

  // This comes last, since what was dropped may have stood between a letter and its accent.
  unicode.nfc(name)
}

// `unicode.is_digit` would leave out the digits that aren't decimal, such as Ethiopic ones.
fn is_letter_or_digit(char: Char) -> Bool {
  unicode.is_letter(char)
    or unicode.category(char) is :decimal_number | :letter_number | :other_number
}

// Registers differ in how they space a number, so KA-18 and KA 18 are both KA18.
pub fn parse_tag(text: Str) -> Tag {
  claim if succeeds {
    not result.has(alphabet.separator) and result.size <= max_tag_size
  }

  var tag = Tag()
  for char in text.chars {
    match kind_of(char).in_tag {
      :kept => tag.push(alphabet.symbol_of(u8(Int(char))) else panic("it's a letter or a digit"))
      :dropped => {}
      :refused => fail Problem.bad_tag
    }
  }

  if tag.size > max_tag_size { fail Problem.long_tag }
  tag
}

// Tomorrow is allowed, since `today` is in UTC and the beach may be east of that.
pub fn parse_date(text: Str, today: time.Date) -> time.Date? {
  if text.is_empty() { return none }
  date = time.Date.parse(text) else fail Problem.bad_date
  if date.day_number() - today.day_number() > 1 { fail Problem.future_date(today) }
  date
}
