// Which files `index` replaces, and which `find` accepts.
import crc
import server/scenarios {
  CommandResult, check_all_or_nothing, check_concurrent, read_file, read_file_bytes, run_command,
  write_file,
}
import time
import ../index
import ../main { beach, on_a_machine, on_the_beach, printed, refused }
import ../register

// Looks the reading up in an index of this turtle that's built without a register, so today's rules
// for names, tags and dates don't apply to her.
fn find_unchecked(turtle: register.Turtle, text: Str) -> CommandResult {
  write_file("unchecked.idx", index.build([turtle]))
  run_command("find unchecked.idx {text}")
}

test "an index can be rebuilt" with scenarios {
  on_the_beach(() => {
    expect run_command("index beach.csv beach.idx")
      == CommandResult { stdout: "Indexed 6 tags of 4 turtles in 141 bytes.\n" }
  })
}

test "a register is never overwritten" with scenarios {
  on_the_beach(() => {
    expect run_command("index {each("beach.csv", "beach.idx")} beach.csv")
      == refused("beach.csv isn't a tag index, so it won't be replaced")
    expect read_file("beach.csv") == beach

    write_file("sides.csv", "FLIPPER,TURTLE,TAG,LAST_NESTED\nleft,Luna,KA2418,")
    expect run_command("index sides.csv sides.csv")
      == refused("sides.csv isn't a tag index, so it won't be replaced")
  })
}

test "an empty file is replaced, and one that's shorter than a signature isn't" with scenarios {
  on_the_beach(() => {
    write_file("empty", "")
    expect run_command("index beach.csv empty").exit_code == 0
    expect read_file_bytes("empty") == read_file_bytes("beach.idx")

    write_file("note", "KA18")
    expect run_command("index beach.csv note")
      == refused("note isn't a tag index, so it won't be replaced")
    expect read_file("note") == "KA18"
  })
}

test "whatever fails in a rebuild, the index is the old one or the new one" with scenarios {
  on_the_beach(() => {
    write_file("more.csv", "{beach}\nAda,KA0018,2026-09-01")
    check_all_or_nothing("index more.csv beach.idx", reads: ["find beach.idx *"])
  })
}

test "a rebuild beside a lookup or another rebuild acts as if one ran first" with scenarios {
  on_the_beach(() => {
    write_file("more.csv", "{beach}\nAda,KA0018,2026-09-01")
    check_concurrent(
      "index more.csv beach.idx",
      each("find beach.idx *", "index beach.csv beach.idx"),
    )
  })
}

test "an index that's damaged or from another version is refused, and can be rebuilt"
    with scenarios {
  on_the_beach(() => {
    whole = read_file_bytes("beach.idx") else panic("it was just made")
    var changed = copy whole
    changed[index.signature.size] += 1
    write_file("damaged.idx", changed)
    changed.truncate(whole.size - 4)
    changed.put_le32(crc.crc32(0, changed))
    write_file("newer.idx", changed)

    expect run_command("find damaged.idx KA*")
      == refused("damaged.idx is damaged, so copy it or index the register again")
    expect run_command("find newer.idx KA*")
      == refused("newer.idx is from another version of flipper, so index the register again")
    for name in ["damaged.idx", "newer.idx"] {
      expect run_command("index beach.csv {name}").exit_code == 0
      expect read_file_bytes(name) == whole
    }
  })
}

test "an older index with a long tag and a future date still answers" with scenarios {
  on_a_machine(() => {
    last_nested = time.Date { year: 2062, month: 7, day: 14 }
    luna = register.Turtle { name: "Luna", last_nested, tags: [List.filled(40, 5)] }
    tag = "4".repeat(40)
    expect find_unchecked(luna, each("4*", tag))
      == printed("Exact:\n  Luna, last nested 2062-07-14: {tag}\n1 turtle fits.")
  })
}

test "an older index still answers with names that are now refused or cleaned" with scenarios {
  on_a_machine(() => {
    name = each("\"", "Luna\u{ad}")
    expect find_unchecked(register.Turtle { name, tags: [[5]] }, "4")
      == printed("Exact:\n  {name}, no nesting on record: 4\n1 turtle fits.")
  })
}

test "a forged name can't clear the screen" with scenarios {
  on_a_machine(() => {
    expect find_unchecked(register.Turtle { name: "\u{1b}[2JAda", tags: [[5]] }, "4")
      == printed("Exact:\n  \u{fffd}[2JAda, no nesting on record: 4\n1 turtle fits.")
  })
}
