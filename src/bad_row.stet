// Why a row of a register is refused, and how to say so.
import csv
import time
import ./alphabet { max_tag_size }

pub type Problem =
  | missing_column
  | swallowed_rows
  | runaway_quote(csv.ParseError)  // The row isn't CSV, which only shows on a later line.
  | no_name
  | bad_name
  | bad_tag
  | long_tag
  | bad_date
  | future_date(today: time.Date)

pub fn Problem.message(self) -> Text {
  match self {
    :missing_column => "the first row has to name the columns turtle, tag and last_nested"
    :swallowed_rows =>
      "a quote may have swallowed rows. Write out any ditto mark (\"), and put a note "
        + "that has commas on one line"
    :runaway_quote(malformed) => "a quote may have swallowed rows, and {malformed}"
    :no_name => "the turtle has no name with a letter or digit in it, so write the name out"
    :bad_name => "the turtle's name has a control character"
    :bad_tag => "a tag may have only letters, digits, spaces and dashes"
    :long_tag => "a tag may have at most {max_tag_size} characters, not counting spaces and dashes"
    :bad_date => "last_nested has to be a date such as 2026-07-14, or empty"
    :future_date(today) =>
      "last_nested is later than tomorrow, and this computer says that today is {today} (UTC)"
  }
}

pub data BadRow { line: Int, problem: Problem }
