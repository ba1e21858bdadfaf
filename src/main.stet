// The command line, and all of the program's input and output.
import cli
import csv
import io
import system
import time
import ./bad_row { BadRow }
import ./damage { Damaged }
import ./index
import ./lookup
import ./notation
import ./reading { Reading }
import ./register
import ./report

// All that's ever written is a register's index, to a path that was checked first.
claim never uses files except [files.read, io.save]
claim before io.save(path, _) { may_replace(path) returned true }

// No tag in it is long enough to stall a lookup, and no date is later than tomorrow in UTC.
claim before io.save(_, saved) {
  any register.parse returned turtles {
    index.is_saved(saved, turtles)
      and (every turtle in turtles {
        every tag in turtle.tags { tag.size <= 32 }
      })
      and any Clock.now returned now {
        every turtle in turtles {
          if turtle.last_nested is some(date) {
            date.day_number() <= time.date(now).day_number() + 1
          }
        }
      }
  }
}

// Identifies a turtle from a partly readable flipper tag. In a reading, write ? for one unreadable
// character and * for a gap of any length, and put it in quotes: 'KA?4*8'. After a close
// look at a character, add its place and what it is: 'KA?4*8,3=2', or 'KA?4*8,3=?' if it's worn
// away. Put square brackets around what you've already looked at closely: '[KA]*1[?]'. Inside them,
// a letter or digit is certain, ? is a worn character, and * is a worn gap that you can't read or
// count across. You're never asked for what's worn away.
type Command =
  | index(register: cli.File, index: cli.File)  // index a CSV file of turtle,tag,last_nested
  | find(index: cli.File, reading: Text, other_flipper: Text?)  // list the turtles that fit

Command is cli.Cli

// Stops the command, with a message for the user.
data Refusal { message: Text }

fn read_register(file: cli.File) -> List<register.Turtle> {
  contents = io.read(file.path())
  text = contents.utf8() else {
    lines = contents.split('\n').list()
    at = lines.find_where(line => line.utf8() is none) else panic("no character spans two lines")
    fail Refusal { message: "{file.text()}: it isn't UTF-8 text, on line {at + 1}" }
  }

  register.parse(text, time.date(Clock.now())) catch e {
    fail Refusal {
      message: match e {
        BadRow(row) => "{file.text()}: line {row.line}: {row.problem.message()}"
        csv.ParseError(malformed) => "{file.text()}: {malformed}"
      },
    }
  }
}

// A slip on the command line mustn't cost anyone a register.
fn may_replace(path: Path) -> Bool {
  if is_written_in_place(path.display()) { return false }

  existing = io.open(path) catch io.Error { reason: :missing, .. } { return true }
  if existing.stat().kind is not :file { return false }  // Reading a pipe could wait forever.
  start = existing.read_exact(0, index.signature.size) else return existing.size() == 0
  start == index.signature
}

// `io.save` writes straight to a path that's spelled as one in /sys or /dev, other than /dev/shm.
// If that leads to a file, as /dev/stdout can, the index could end up mixed with the old one or
// with what's printed.
fn is_written_in_place(path: Str) -> Bool {
  names = path.split('/').filter(name => name != "" and name != ".")
  path.starts_with("/") and names is ["dev" | "sys", ..] and names is not ["dev", "shm", ..]
}

fn make_index(register_file: cli.File, index_file: cli.File) {
  index_path = index_file.path()
  if not may_replace(index_path) {
    fail Refusal { message: "{index_file.text()} isn't a tag index, so it won't be replaced" }
  }

  turtles = read_register(register_file)
  file = index.build(turtles)
  io.save(index_path, file)

  tags = turtles.sum(turtle => turtle.tags.size).with_noun("tag", "tags")
  owners = turtles.size.with_noun("turtle", "turtles")
  Console.print("Indexed {tags} of {owners} in {file.size.with_commas()} bytes.")
}

fn parse_reading(text: Str) -> Reading {
  notation.parse(text) catch problem {
    fail Refusal { message: "can't use the reading '{text}': {problem.message}" }
  }
}

// Returns whether any turtle fits all of the readings.
fn print_lookup(file: [u8], readings: lookup.Readings, typed: [Text]) -> Bool {
  known = index.open(file)
  match lookup.identify(known, readings) {
    :together(findings) => {
      // The advice comes last, so that a long list doesn't push it off a small screen.
      io.with_stdout(add => {
        report.write_candidates(known, findings.candidates, add)
        add(report.advice(findings, readings, typed))
      })

      not findings.candidates.is_empty()
    }
    :apart(lists) => {
      io.with_stdout(add => report.write_separate_lists(known, lists, add))
      false
    }
  }
}

fn find(index_file: cli.File, first: Str, second: Str?) -> Bool {
  claim Clock.now never called

  var typed: List<Text> = [first]
  if second is some(text) { typed.push(text) }
  readings = typed.map(text => parse_reading(text))

  print_lookup(io.read(index_file.path()), readings, typed) catch e {
    problem = match e {
      index.Foreign(:not_an_index) => "isn't a tag index"
      index.Foreign(:other_version) =>
        "is from another version of flipper, so index the register again"
      Damaged(_) => "is damaged, so copy it or index the register again"
      io.Error(failure) => fail failure
    }

    fail Refusal { message: "{index_file.text()} {problem}" }
  }
}

fn run(command: Command) -> u8 {
  match command {
    :index(register_file, index_file) => make_index(register_file, index_file)
    :find(index_file, first, second) => if not find(index_file, first, second) { return 1 }
  }

  0
}

fn main() -> u8 {
  command = cli.read<Command>("flipper") catch e { return cli.report(e) }
  run(command) catch e {
    message = match e {
      Refusal(refusal) => refusal.message
      io.Error(failure) => "{failure.unquoted()}"
    }

    io.report(2, "flipper: {system.unquoted_line(message)}")
  }
}
