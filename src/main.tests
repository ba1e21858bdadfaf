// These tests run the real main on a simulated machine.
import crc
import server/scenarios {
  CommandResult, check_all_or_nothing, check_concurrent, read_file, read_file_bytes, run_command,
  write_file,
}
import time
import ./model

const beach = """
  turtle,tag,last_nested
  Luna,KA2418,2026-07-14
  Luna,KA2419,2024-06-30
  Coral,KA3718,2025-08-02
  Coral,WB0551,
  Pebble,KA241B,2026-08-20
  Drift,KA5018,
  """

// Runs the scene on a machine that has the program and no files.
fn on_a_machine(scene: fn()) { scenarios.run(main, autostart: false, scene) }

// Writes the register to NAME.csv, and indexes it to NAME.idx. Returns what that printed.
fn add_index(name: Str, register_text: Str) -> CommandResult {
  write_file("{name}.csv", register_text)
  indexed = run_command("index {name}.csv {name}.idx")
  expect indexed.exit_code == 0
  indexed
}

// Runs the scene on a machine that has the register beach.csv and its index, beach.idx.
fn on_the_beach(scene: fn()) {
  on_a_machine(() => {
    _ = add_index("beach", beach)
    scene()
  })
}

fn refused(message: Str) -> CommandResult {
  CommandResult { exit_code: 2, stderr: "flipper: {message}\n" }
}

test "an index can be rebuilt" with scenarios {
  on_the_beach(() => {
    expect run_command("index beach.csv beach.idx")
      == CommandResult { stdout: "Indexed 6 tags of 4 turtles in 141 bytes.\n" }
  })
}

test "a bad register is reported, and leaves the old index" with scenarios {
  on_the_beach(() => {
    old_index = read_file_bytes("beach.idx")
    write_file("date.csv", "{beach}\nAda,K1,July")
    write_file("short.csv", "{beach}\nAda,K1")
    expect run_command("index date.csv beach.idx")
      == refused("date.csv: line 8: last_nested has to be a date such as 2026-07-14, or empty")
    expect run_command("index short.csv beach.idx")
      == refused("short.csv: a row has a different number of cells than the header, on line 8")
    expect run_command("index gone.csv beach.idx") == refused("gone.csv: no such file or folder")
    expect read_file_bytes("beach.idx") == old_index
  })
}

// Indexing this register is refused with this message, and leaves the old index.
fn expect_refusal(contents: [u8], message: Str) {
  old_index = read_file_bytes("beach.idx")
  write_file("bad.csv", contents)
  expect run_command("index bad.csv beach.idx") == refused("bad.csv: {message}")
  expect read_file_bytes("beach.idx") == old_index
}

const swallowed = "a quote may have swallowed rows. Write out any ditto mark (\"), and put a note "
  + "that has commas on one line"

test "ditto marks are refused, at the row of the first" with scenarios {
  on_the_beach(() => {
    expect_refusal(
      """
        turtle,tag,last_nested,notes
        Luna,KA2418,2026-07-14,north beach
        Coral,KA3718,2025-08-02,"
        Pebble,KA5518,2026-08-20,"

        """,
      "line 3: {swallowed}",
    )
    expect_refusal(
      "turtle,tag,last_nested\nLuna,KA2418,2026-07-14\n\",KA1,\n\",KA2,\n",
      "line 3: {swallowed}",
    )
    expect_refusal(
      """
        turtle,beach,tag,last_nested
        Luna,"north
        end",KA2418,2026-07-14
        Coral,",KA3718,2025-08-02
        Pebble,",KA5518,2026-08-20

        """.replace("\n", "\r\n"),
      "line 4: {swallowed}",
    )
  })
}

test "a ditto mark that runs into a real quote is reported at its own row" with scenarios {
  on_the_beach(() => {
    expect_refusal(
      "turtle,tag,last_nested,notes\nLuna,KA2418,,\"\nCoral,KA3718,,\nPebble,KA5518,,\"big, old\"",
      "line 2: a quote may have swallowed rows, and there's text after a cell's closing quote, "
        + "on line 4 (a quote inside a quoted cell has to be doubled)",
    )
    expect_refusal("turtle,tag,last_nested\n\nLuna,KA2418,\"\n", "a quote isn't closed, on line 3")
  })
}

const unnamed = "the turtle has no name with a letter or digit in it, so write the name out"

test "a ditto mark that a spreadsheet saved isn't taken for a name" with scenarios {
  on_the_beach(() => {
    ditto = `""""`
    rows = "Luna,KA2418,2019-06-01\n{ditto},KA2419,2026-07-14\nCoral,KA3718,\n{ditto},WB0551,\n"
    expect_refusal("turtle,tag,last_nested\n{rows}", "line 3: {unnamed}")
    expect_refusal(
      "turtle,tag,last_nested\n17,KA2418,2019-06-01\n海,KA3718,\n”,WB0551,\n",
      "line 4: {unnamed}",
    )
  })
}

test "pasted names and tags are read as they look" with scenarios {
  on_a_machine(() => {
    indexed = add_index(
      "pasted",
      """
        turtle,tag,last_nested
        Big Mama,KA\u{a0}2418,2019-06-01
        Big \u{200b}Mama,WB\u{2013}0551,2026-07-14
        Luna,QQA\u{2011}730,2020-06-01
        Luna\u{ad},QQA\u{2212}731,2025-08-02
        Lu\u{2060}na,QQA\u{200b}730,
        17,QQA\u{202f}730,2024-05-05
        海,QQA\u{feff}731,
        """,
    )
    expect indexed == printed("Indexed 6 tags of 4 turtles in 139 bytes.")
    expect run_command("find pasted.idx KA2418 WB0551")
      == printed("Exact:\n  Big Mama, last nested 2026-07-14: KA2418 WB0551\n1 turtle fits.")
    expect run_command("find pasted.idx [QQA73?]") == printed("""
      Exact:
        Luna, last nested 2025-08-02: QQA730 QQA731
        17, last nested 2024-05-05: QQA730
        海, no nesting on record: QQA731
      3 turtles fit.

      Nothing that can still be read tells them apart, so try the other flipper.
      """)
  })
}

test "a note is refused only if it has both a line break and a row's commas" with scenarios {
  on_the_beach(() => {
    write_file(
      "good.csv",
      """
        turtle,tag,last_nested,notes
        Luna,KA2418,2026-07-14,"north beach, by the dune,
        laid 96 eggs"
        Coral,KA3718,2025-08-02,"green, large, calm, scarred, old"
        Pebble,KA5518,2026-08-20,"\"\""
        Drift,ABCD-EFGH-1234-5678 ABCD-EFGH-1234-5678,,

        """,
    )
    expect run_command("index good.csv beach.idx")
      == printed("Indexed 4 tags of 4 turtles in 149 bytes.")

    expect_refusal(
      """
        turtle,tag,last_nested,notes
        Luna,KA2418,2026-07-14,"north beach, by the dune,
        laid 96 eggs, all whole"

        """,
      "line 2: {swallowed}",
    )
    expect run_command("find beach.idx KA5518")
      == printed("Exact:\n  Pebble, last nested 2026-08-20: KA5518\n1 turtle fits.")
  })
}

fn set_clock(to: Str) {
  scenarios.move_clock((time.parse(to) else panic("it's a time")) - Clock.now())
}

fn too_late(line: Int, today: Str) -> Text {
  "line {line}: last_nested is later than tomorrow, and this computer says that today is {today} (UTC)"
}

test "a mistyped year is refused, with a tag or without" with scenarios {
  on_the_beach(() => {
    set_clock("2027-01-07T12:00:00Z")
    rows = "Luna,KA2418,2026-07-14\nCoral,KA3718,2025-08-02\nLuna,{each("", "KA2418")},2062-07-14\n"
    expect_refusal("turtle,tag,last_nested\n{rows}", too_late(4, "2027-01-07"))
  })
}

test "tomorrow is allowed at any time of day, and the day after isn't" with scenarios {
  on_the_beach(() => {
    (today, tomorrow, day_after) =
      each(("2026-12-31", "2027-01-01", "2027-01-02"), ("2028-02-28", "2028-02-29", "2028-03-01"))
    set_clock("{today}T{each("00:00:00", "23:59:50")}Z")
    expect_refusal("{beach}\nAda,K1,{day_after}", too_late(8, today))
    write_file("good.csv", "{beach}\nAda,K1,{tomorrow}")
    expect run_command("index good.csv beach.idx").exit_code == 0

    // A handheld whose clock was reset still answers.
    set_clock("1970-01-01T00:00:00Z")
    expect run_command("find beach.idx K1")
      == printed("Exact:\n  Ada, last nested {tomorrow}: K1\n1 turtle fits.")
  })
}

test "a tag of more than 32 characters is refused" with scenarios {
  on_the_beach(() => {
    tag = each("ABCD-EFGH-1234-5678 ABCD-EFGH-1234-56789", "A".repeat(20_000))
    expect_refusal(
      "turtle,tag,last_nested\nLuna,KA2418,2026-07-14\nDrift,{tag},\n",
      "line 3: a tag may have at most 32 characters, not counting spaces and dashes",
    )
  })
}

// Looks the reading up in an index of this turtle that's built without a register, so today's rules
// for names, tags and dates don't apply to her.
fn find_unchecked(turtle: register.Turtle, text: Str) -> CommandResult {
  write_file("unchecked.idx", index.build([turtle]))
  run_command("find unchecked.idx {text}")
}

test "an older index with a long tag and a future date still answers" with scenarios {
  on_a_machine(() => {
    last_nested = time.Date { year: 2062, month: 7, day: 14 }
    luna = register.Turtle { name: "Luna", last_nested, tags: [List.filled(40, 5)] }
    tag = "4".repeat(40)
    expect find_unchecked(luna, each("4*", tag))
      == printed("Exact:\n  Luna, last nested 2062-07-14: {tag}\n1 turtle fits.")
  })
}

test "a register that isn't UTF-8 is refused, with the line of its first bad byte" with scenarios {
  on_the_beach(() => {
    at = 11 * each(0..=beach.size / 11)
    expect_refusal(
      concat([beach[..at], [0xeb], beach[at..], "\nZo", [0xeb], ",K1,"]),
      "it isn't UTF-8 text, on line {beach[..at].count("\n") + 1}",
    )
  })
}

test "a register is never overwritten" with scenarios {
  on_the_beach(() => {
    expect run_command("index {each("beach.csv", "beach.idx")} beach.csv")
      == refused("beach.csv isn't a tag index, so it won't be replaced")
    expect read_file("beach.csv") == beach

    write_file("sides.csv", "FLIPPER,TURTLE,TAG,LAST_NESTED\nleft,Luna,KA2418,")
    expect run_command("index sides.csv sides.csv")
      == refused("sides.csv isn't a tag index, so it won't be replaced")
  })
}

test "an empty file is replaced, and one that's shorter than a signature isn't" with scenarios {
  on_the_beach(() => {
    write_file("empty", "")
    expect run_command("index beach.csv empty").exit_code == 0
    expect read_file_bytes("empty") == read_file_bytes("beach.idx")

    write_file("note", "KA18")
    expect run_command("index beach.csv note")
      == refused("note isn't a tag index, so it won't be replaced")
    expect read_file("note") == "KA18"
  })
}

test is_written_in_place {
  "/dev/stdout"          => true
  "//./dev/fd/3"         => true
  "/sys/kernel"          => true
  "/dev/shm/beach.idx"   => false
  "/devices/beach.idx"   => false
  "/beach/dev/beach.idx" => false
  "dev/beach.idx"        => false
}

test "an index that's damaged or from another version is refused, and can be rebuilt"
    with scenarios {
  on_the_beach(() => {
    whole = read_file_bytes("beach.idx") else panic("it was just made")
    var changed = copy whole
    changed[index.signature.size] += 1
    write_file("damaged.idx", changed)
    changed.truncate(whole.size - 4)
    changed.put_le32(crc.crc32(0, changed))
    write_file("newer.idx", changed)

    expect run_command("find damaged.idx KA*")
      == refused("damaged.idx is damaged, so copy it or index the register again")
    expect run_command("find newer.idx KA*")
      == refused("newer.idx is from another version of flipper, so index the register again")
    for name in ["damaged.idx", "newer.idx"] {
      expect run_command("index beach.csv {name}").exit_code == 0
      expect read_file_bytes(name) == whole
    }
  })
}

test "an older index still answers with names that are now refused or cleaned" with scenarios {
  on_a_machine(() => {
    name = each("\"", "Luna\u{ad}")
    expect find_unchecked(register.Turtle { name, tags: [[5]] }, "4")
      == printed("Exact:\n  {name}, no nesting on record: 4\n1 turtle fits.")
  })
}

test "a forged name can't clear the screen" with scenarios {
  on_a_machine(() => {
    expect find_unchecked(register.Turtle { name: "\u{1b}[2JAda", tags: [[5]] }, "4")
      == printed("Exact:\n  \u{fffd}[2JAda, no nesting on record: 4\n1 turtle fits.")
  })
}

test "whatever fails in a rebuild, the index is the old one or the new one" with scenarios {
  on_the_beach(() => {
    write_file("more.csv", "{beach}\nAda,KA0018,2026-09-01")
    check_all_or_nothing("index more.csv beach.idx", reads: ["find beach.idx *"])
  })
}

test "a rebuild beside a lookup or another rebuild acts as if one ran first" with scenarios {
  on_the_beach(() => {
    write_file("more.csv", "{beach}\nAda,KA0018,2026-09-01")
    check_concurrent(
      "index more.csv beach.idx",
      each("find beach.idx *", "index beach.csv beach.idx"),
    )
  })
}

fn printed(lines: Str) -> CommandResult { CommandResult { stdout: "{lines}\n" } }

test "a gap in the middle lists exact fits first, each with her date" with scenarios {
  on_the_beach(() => {
    expect run_command("find beach.idx KA*18") == printed("""
      Exact:
        Luna, last nested 2026-07-14: KA2418 (also KA2419)
        Coral, last nested 2025-08-02: KA3718 (also WB0551)
        Drift, no nesting on record: KA5018
      With 1 confused character:
        Pebble, last nested 2026-08-20: KA241B
      4 turtles fit.

      Check the 3rd character from the start of the tag.
      It should be 2, 3 or 5, and leaves at most 2 turtles.
      If it's 2, look up 'KA*18,3=2'
      If you can't tell, look up 'KA*18,3=?'
      """)
  })
}

test "the other flipper narrows the list" with scenarios {
  on_the_beach(() => {
    expect run_command("find beach.idx KA*18 *o55?") == printed("""
      With 1 confused character:
        Coral, last nested 2025-08-02: KA3718 WB0551
      1 turtle fits.
      """)
  })
}

// The result of two readings that fit nobody together, and get these lists alone.
fn printed_apart(first: Str, second: Str) -> CommandResult {
  CommandResult {
    exit_code: 1,
    stdout: """
      No known turtle fits both readings.

      The first reading alone:
      {first}

      The second reading alone:
      {second}

      """,
  }
}

const nobody = "No known turtle fits."

const only_drift = "Exact:\n  Drift, no nesting on record: KA5018\n1 turtle fits."

test "two readings can't fit one tag, or two animals" with scenarios {
  on_the_beach(() => {
    expect run_command("find beach.idx KA50* *5018")
      == printed_apart(only_drift, "1 turtle fits (1 already listed above).")
    expect run_command("find beach.idx KA5018 WB0551") == printed_apart(
      only_drift,
      "Exact:\n  Coral, last nested 2025-08-02: WB0551 (also KA3718)\n1 turtle fits.",
    )
  })
}

test "a bad reading or index is an error, and not an unknown turtle" with scenarios {
  on_the_beach(() => {
    expect run_command("find beach.idx KA* KA-18") == refused(
      "can't use the reading 'KA-18': use only letters, digits, ? for one unreadable character and * for a gap, with or without square brackets"
    )
    expect run_command("find beach.idx A B C").exit_code == 2
    expect run_command("find beach.csv KA*") == refused("beach.csv isn't a tag index")
    expect run_command("find gone.idx KA*") == refused("gone.idx: no such file or folder")

    whole = read_file_bytes("beach.idx") else panic("it was just made")
    write_file("half.idx", whole[..70])
    expect run_command("find half.idx KA*")
      == refused("half.idx is damaged, so copy it or index the register again")
  })
}

test "an answer leads to the next check, which may be a confused character" with scenarios {
  on_the_beach(() => {
    expect run_command("find beach.idx KA*18,3=2").stdout.ends_with("""
      2 turtles fit.

      Check the 1st character from the end of the tag.
      It should be 8 or B, and leaves at most 1 turtle.
      If it's 8, look up 'KA*18,3=2,-1=8'
      If you can't tell, look up 'KA*18,3=2,-1=?'

      """)
    expect run_command("find beach.idx KA*18,3=2,-1=8") == printed("""
      Exact:
        Luna, last nested 2026-07-14: KA2418 (also KA2419)
      1 turtle fits.
      """)
  })
}

// Runs the scene on a machine that has wide.idx, an index of the beach and three more turtles.
fn on_the_wide_beach(scene: fn()) {
  wide = """
    {beach}
    Marina,QQA-730,2023-07-09
    Marina,QQA-731,2023-07-09
    Sandy,KA9418,2022-06-11
    Tide,KA66618,2021-05-30
    """
  on_a_machine(() => {
    expect add_index("wide", wide) == printed("Indexed 10 tags of 7 turtles in 185 bytes.")
    scene()
  })
}

test "a tag that isn't in the register doesn't hide who fits the other" with scenarios {
  on_the_wide_beach(() => {
    expect run_command("find wide.idx KA5018 WE9001") == printed_apart(only_drift, nobody)
    expect run_command("find wide.idx WE9* QQA73?") == printed_apart(
      nobody,
      "Exact:\n  Marina, last nested 2023-07-09: QQA730 QQA731\n1 turtle fits.",
    )
  })
}

test "each reading alone has its own groups, order and count, and no advice" with scenarios {
  on_the_wide_beach(() => {
    luna_and_pebble = """
      Exact:
        Luna, last nested 2026-07-14: KA2418 (also KA2419)
      With 1 confused character:
        Pebble, last nested 2026-08-20: KA241B
      2 turtles fit.
      """
    coral = """
      With 1 confused character:
        Coral, last nested 2025-08-02: WB0551 (also KA3718)
      1 turtle fits.
      """
    expect run_command("find wide.idx KA2418 W80551") == printed_apart(luna_and_pebble, coral)
    expect run_command("find wide.idx W80551 KA2418") == printed_apart(coral, luna_and_pebble)
  })
}

test "each reading alone keeps its answers and brackets" with scenarios {
  on_the_wide_beach(() => {
    expect run_command("find wide.idx [KA]*1[8],-3=4 [?]QA*,-1=1") == printed_apart(
      """
        Exact:
          Luna, last nested 2026-07-14: KA2418 (also KA2419)
          Sandy, last nested 2022-06-11: KA9418
        2 turtles fit.
        """,
      "Exact:\n  Marina, last nested 2023-07-09: QQA731 (also QQA730)\n1 turtle fits.",
    )
  })
}

test "a turtle that fits each reading alone is listed once, and counted for both" with scenarios {
  on_the_wide_beach(() => {
    expect run_command("find wide.idx KA5018 [KA]??[18]") == printed_apart(only_drift, """
      Exact:
        Luna, last nested 2026-07-14: KA2418 (also KA2419)
        Coral, last nested 2025-08-02: KA3718 (also WB0551)
        Sandy, last nested 2022-06-11: KA9418
      4 turtles fit (1 already listed above).
      """)
  })
}

test "the readings aren't listed alone if neither fits, both fit or one is bad" with scenarios {
  on_the_wide_beach(() => {
    expect run_command("find wide.idx WE9001 WE9002")
      == CommandResult { exit_code: 1, stdout: "{nobody}\n" }
    expect run_command("find wide.idx KA*18 *O55?") == printed("""
      With 1 confused character:
        Coral, last nested 2025-08-02: KA3718 WB0551
      1 turtle fits.
      """)
    expect run_command("find wide.idx KA5018 WE-9001")
      == refused("can't use the reading 'WE-9001': {reading.Problem.bad_character.message}")
  })
}

test "what's in brackets isn't taken for a character like it" with scenarios {
  on_the_wide_beach(() => {
    expect run_command("find wide.idx [ka2418]") == printed("""
      Exact:
        Luna, last nested 2026-07-14: KA2418 (also KA2419)
      1 turtle fits.
      """)
  })
}

const six_that_fit = """
  Exact:
    Luna, last nested 2026-07-14: KA2418 (also KA2419)
    Coral, last nested 2025-08-02: KA3718 (also WB0551)
    Sandy, last nested 2022-06-11: KA9418
    Tide, last nested 2021-05-30: KA66618
    Drift, no nesting on record: KA5018
  With 1 confused character:
    Pebble, last nested 2026-08-20: KA241B
  6 turtles fit.
  """

test "a worn character or gap leaves the list as it was, and changes the advice" with scenarios {
  on_the_wide_beach(() => {
    expect run_command("find wide.idx KA*18").stdout.starts_with(six_that_fit)
    expect run_command("find wide.idx KA*18,3=?") == printed("""
      {six_that_fit}

      Check the 3rd character from the end of the tag.
      It should be 0, 4, 6 or 7, and leaves at most 3 turtles.
      If it's 0, look up 'KA*18,3=?,-3=0'
      If you can't tell, look up 'KA*18,3=?,-3=?'
      """)
    expect run_command("find wide.idx KA[*]18") == printed("""
      {six_that_fit}

      Check the 1st character from the end of the tag.
      It should be 8 or B, and leaves at most 5 turtles.
      If it's 8, look up 'KA[*]18,-1=8'
      If you can't tell, look up 'KA[*]18,-1=?'
      """)
  })
}

test "the README's worn tag leads to Luna, or else to the other flipper" with scenarios {
  on_the_beach(() => {
    var typed = "[KA]*18"
    for (place, answer) in [("3", "?"), ("-3", "4"), ("-1", "?")] {
      expect run_command("find beach.idx {typed}").stdout
        .ends_with("If you can't tell, look up '{typed},{place}=?'\n")
      typed += ",{place}={answer}"
    }

    expect run_command("find beach.idx {typed}").stdout
      .ends_with("Nothing that can still be read tells them apart, so try the other flipper.\n")
    expect run_command("find beach.idx [KA]*18,3=?,-3=4,-1=8")
      == printed("Exact:\n  Luna, last nested 2026-07-14: KA2418 (also KA2419)\n1 turtle fits.")
  })
}

test "the advice names a part without brackets, and repeats the reading with them" with scenarios {
  on_the_wide_beach(() => {
    expect run_command("find wide.idx [*4]1*") == printed("""
      Exact:
        Pebble, last nested 2026-08-20: KA241B
        Luna, last nested 2026-07-14: KA2418 KA2419
        Sandy, last nested 2022-06-11: KA9418
      3 turtles fit.

      Check the 1st character after 41 on the tag.
      It should be 8, 9 or B, and leaves at most 2 turtles.
      If it's 8, look up '[*4]1*,1:3=8'
      If you can't tell, look up '[*4]1*,1:3=?'
      """)
  })
}

test "with two worn readings, the advice finds what's left and repeats both" with scenarios {
  on_the_wide_beach(() => {
    expect run_command("find wide.idx KA[*]18 [??]?[???]") == printed("""
      Exact:
        Luna, last nested 2026-07-14: KA2418 KA2419
        Coral, last nested 2025-08-02: KA3718 WB0551
      2 turtles fit.

      Check the 3rd character from the start of the second tag.
      It should be 0 or 2, and leaves at most 1 turtle.
      If it's 0, look up 'KA[*]18' '[??]?[???],3=0'
      If you can't tell, look up 'KA[*]18' '[??]?[???],3=?'
      """)
  })
}

test "when only a worn gap could tell them apart, the advice is to try the other flipper"
    with scenarios {
  on_the_wide_beach(() => {
    expect run_command("find wide.idx [KA*18]") == printed("""
      Exact:
        Luna, last nested 2026-07-14: KA2418 (also KA2419)
        Coral, last nested 2025-08-02: KA3718 (also WB0551)
        Sandy, last nested 2022-06-11: KA9418
        Tide, last nested 2021-05-30: KA66618
        Drift, no nesting on record: KA5018
      5 turtles fit.

      Nothing that can still be read tells them apart, so try the other flipper.
      """)
  })
}

test "an unmatched bracket is a bad reading" with scenarios {
  on_the_wide_beach(() => {
    expect run_command("find wide.idx KA[*18") == refused(
      "can't use the reading 'KA[*18': put square brackets in pairs, around something, and not "
        + "inside others or after a comma"
    )
  })
}

// The lines after the list, for a register with these rows.
fn advice_for(rows: Str, readings: Str) -> List<Text> {
  _ = add_index("other", "turtle,tag,last_nested\n{rows.replace(" ", ",\n")},")
  advice = run_command("find other.idx {readings}").stdout.cut_text("\n\n").1 else ""
  advice.lines().map(line => "{line}")
}

test "the advice names the tag, and says when it can't promise much" with scenarios {
  on_a_machine(() => {
    expect advice_for("A,K1 A,W4 B,K1 B,W49", "K1 W*") == [
      "Check the 3rd character from the start of the second tag.",
      "It should be 9 or none, and leaves at most 1 turtle.",
      "If it's 9, look up 'K1' 'W*,3=9'",
      "If you can't tell, look up 'K1' 'W*,3=?'",
    ]
    expect advice_for("A,K1 A,W4 B,K1 B,W49", "W* K1") == [
      "Check the 3rd character from the start of the first tag.",
      "It should be 9 or none, and leaves at most 1 turtle.",
      "If it's 9, look up 'W*,3=9' 'K1'",
      "If you can't tell, look up 'W*,3=?' 'K1'",
    ]
    expect advice_for("A,K1 A,WA4 B,K1 B,WN4", "K1 *4") == [
      "Check the 2nd character from the end of the second tag.",
      "It should be A or N, and leaves at most 1 turtle.",
      "If it's A, look up 'K1' '*4,-2=A'",
      "If you can't tell, look up 'K1' '*4,-2=?'",
    ]
    expect advice_for("A,K4 A,K9 B,K4", "K?")[1]
      == "It should be 4 or 9, and may leave them all, as may any other character."
    expect advice_for("A,K4 B,K4", "K?") == ["They have the same tag, so try the other flipper."]
    expect advice_for("A,K4 A,W4 B,K4 B,W4", "K? W?") == ["They have the same tags."]
  })
}

test "the advice passes over a worn character, wherever it's counted from" with scenarios {
  on_a_machine(() => {
    expect advice_for("A,KAA4X18 B,KAAWX18", "KA*18,3=?")[0]
      == "Check the 4th character from the start of the tag."
    expect advice_for("A,KA4X18 B,KAWX18 C,KANNX18", "KA*18,3=?,4=?,5=?,6=?,7=?")[0]
      == "Check the 6th character from the end of the tag."
    expect advice_for("A,KA4X18 B,KAWX18", "KA*18,3=?")
      == ["Nothing that can still be read tells them apart, so try the other flipper."]
    expect advice_for("A,K4A B,KWN", "K[?]?")[0]
      == "Check the 3rd character from the start of the tag."
  })
}

test "the advice says whether the tags are the same, or only what can be read" with scenarios {
  on_a_machine(() => {
    expect advice_for("A,K4 B,K4", "K[?]") == ["They have the same tag, so try the other flipper."]
    expect advice_for("A,K4 A,W4 B,K9 B,W4", "K[?] W?")
      == ["Nothing that can still be read tells them apart."]
  })
}

test "a worn gap can't be counted across, even if it's empty or the tag ends first" with scenarios {
  on_a_machine(() => {
    nothing: List<Text> = [
      "Nothing that can still be read tells them apart, so try the other flipper.",
    ]
    expect advice_for("A,K4 B,K49", "K4{each("[*]", "*[*]", "[*]*")}") == nothing
    expect advice_for("A,K4A B,K4N", "K[*]4*")[0] == "Check the 1st character after 4 on the tag."
    expect advice_for("A,K4A B,K4N", "K*4[*]") == nothing
  })
}

test "what's worn on one flipper bars nothing on the other" with scenarios {
  on_a_machine(() => {
    expect advice_for("A,K4 A,W4 B,K9 B,W9", "K[?] W?")[0]
      == "Check the 2nd character from the start of the second tag."
  })
}

test "with both ends worn, the advice counts from what was read" with scenarios {
  on_a_machine(() => {
    expect advice_for("A,K4A9 B,4N9KK C,KK4W9K", "*4?9*") == [
      "Check the 2nd character of 4?9 on the tag.",
      "It should be A, N or W, and leaves at most 1 turtle.",
      "If it's A, look up '*4?9*,1:2=A'",
      "If you can't tell, look up '*4?9*,1:2=?'",
    ]
  })
}

// After the first 4, both have an A, so a patrol that looked there would take one for the other.
test "the advice says which 4 to count from, when two were read" with scenarios {
  on_a_machine(() => {
    expect advice_for("A,K4A4N B,K4A4A", "K4*4*")[0]
      == "Check the 1st character after 4 (after gap 1) on the tag."
  })
}

// A patrol that counted from the 4 it had just found on Luna would see a 2, and take her for Coral.
test "the advice says which 4 to count from, when an answer found another" with scenarios {
  on_a_machine(() => {
    fours = "Luna,KA2944 Coral,KA4244 Drift,KA2249 Sandy,KA2294"
    expect advice_for(fours, "*4*,1:-1=4") == [
      "Check the 2nd character before 4 on the tag.",
      "That means the 4 in your original reading, not one that you've found since.",
      "It should be 2 or 9, and leaves at most 1 turtle.",
      "If it's 2, look up '*4*,1:-1=4,1:-2=2'",
      "If you can't tell, look up '*4*,1:-1=4,1:-2=?'",
    ]
    expect advice_for(fours, "*4*,1:-1=9") == [
      "Check the 1st character after 4 on the tag.",
      "It should be 4 or none, and leaves at most 1 turtle.",
      "If it's 4, look up '*4*,1:-1=9,1:2=4'",
      "If you can't tell, look up '*4*,1:-1=9,1:2=?'",
    ]
  })
}

test "of characters that are equally good at worst, the most even split is suggested"
    with scenarios {
  on_a_machine(() => {
    expect advice_for("A,KA4 B,KA4 C,KN9 D,KNW", "K??")[1]
      == "It should be 4, 9 or W, and leaves at most 2 turtles."
  })
}

// Runs the scene on a machine that has a spreadsheet's untidy export and its index, export.idx.
fn with_the_export(scene: fn()) {
  export = """
    \u{feff}Last_Nested,beach, TAG ,Turtle
    2024-06-30,north,ka-2418,Luna
    ,,,
    2026-07-14,south,,Luna
    ,,\u{ad},
    2026-07-14,,KA241B,luna
    2025-08-02,,WB4A4N,Zo\u{eb}
    ,,QQ730,Zoe\u{308}
    2025-08-02,,WB4A4A,Ada
    ,,QQ730,Bea
    ,,QQ731,Ada
    ,,QQ739,Ada
    ,,QQ731,Cleo
    2023-05-05,,,Ghost

    """.replace("\n", "\r\n")
  on_a_machine(() => {
    expect add_index("export", export) == printed("Indexed 9 tags of 7 turtles in 169 bytes.")
    scene()
  })
}

test "with no exact fit, each count of confused characters has its heading" with scenarios {
  with_the_export(() => {
    expect run_command("find export.idx KAZ41B") == printed("""
      With 1 confused character:
        luna, last nested 2026-07-14: KA241B
      With 2 confused characters:
        Luna, last nested 2026-07-14: KA2418
      2 turtles fit.

      Check the 6th character from the start of the tag.
      It should be 8 or B, and leaves at most 1 turtle.
      If it's 8, look up 'KAZ41B,6=8'
      If you can't tell, look up 'KAZ41B,6=?'
      """)
  })
}

test "the advice can give both a part's gap and the reminder" with scenarios {
  with_the_export(() => {
    expect run_command("find export.idx WB4*4*,3=4") == printed("""
      Exact:
        Ada, last nested 2025-08-02: WB4A4A (also QQ731 QQ739)
        Zoë, last nested 2025-08-02: WB4A4N (also QQ730)
      2 turtles fit.

      Check the 1st character after 4 (after gap 1) on the tag.
      That means the 4 in your original reading, not one that you've found since.
      It should be A or N, and leaves at most 1 turtle.
      If it's A, look up 'WB4*4*,3=4,1:2=A'
      If you can't tell, look up 'WB4*4*,3=4,1:2=?'
      """)
  })
}

test "two turtles that share the tag that was read are both listed" with scenarios {
  with_the_export(() => {
    expect run_command("find export.idx [QQ730]") == printed("""
      Exact:
        Zoë, last nested 2025-08-02: QQ730 (also WB4A4N)
        Bea, no nesting on record: QQ730
      2 turtles fit.

      They have the same tag, so try the other flipper.
      """)
  })
}

test "names that differ only in case are two turtles in separate lists" with scenarios {
  with_the_export(() => {
    expect run_command("find export.idx [KA2418] KA24*") == printed_apart(
      "Exact:\n  Luna, last nested 2026-07-14: KA2418\n1 turtle fits.",
      "Exact:\n  luna, last nested 2026-07-14: KA241B\n2 turtles fit (1 already listed above).",
    )
  })
}

test "each tag that either reading may have come from is shown, and ties go by name"
    with scenarios {
  with_the_export(() => {
    expect run_command("find export.idx QQ73? WB*") == printed("""
      Exact:
        Ada, last nested 2025-08-02: QQ731 QQ739 WB4A4A
        Zoë, last nested 2025-08-02: QQ730 WB4A4N
      2 turtles fit.

      Check the 6th character from the start of the second tag.
      It should be A or N, and leaves at most 1 turtle.
      If it's A, look up 'QQ73?' 'WB*,6=A'
      If you can't tell, look up 'QQ73?' 'WB*,6=?'
      """)
  })
}

test "a row with only a dash isn't empty, and a refused register still isn't replaced"
    with scenarios {
  on_the_beach(() => {
    expect_refusal(
      "turtle,tag,last_nested\nLuna,KA2418,\n,\u{200b},\n,\u{2013},\n",
      "line 4: {unnamed}",
    )
    expect run_command("index beach.csv bad.csv")
      == refused("bad.csv isn't a tag index, so it won't be replaced")
  })
}

// Runs the scene on a machine that has model.idx, an index of these rows.
fn with_the_model_index(rows: [model.Row], scene: fn()) {
  on_a_machine(() => {
    _ = add_index("model", model.register_text(rows))
    scene()
  })
}

// Holds all that a lookup prints against the model: the list, and what its advice promises.
fn expect_as_the_model(rows: [model.Row], readings: [Text]) {
  found = run_command("find model.idx {readings.join(" ")}")
  listed = model.list(rows, readings)
  expect found.exit_code == if listed.is_empty() { 1 } else { 0 }
  if listed.is_empty() {
    expect found.stdout == "{model.printed_with_no_fit(rows, readings)}\n"
    return
  }

  (list, advice) = found.stdout.trim_end().cut_text("\n\n")
  expect list == model.printed(listed)

  lines = (advice else "").lines()
  if lines.size < 2 { return }
  [promise, next, if_worn] = lines.last_items(3) else panic("a suggestion ends with these")
  answered = (next.cut_text("look up ").1 else "").words().map(word => word.replace("'", ""))
  which = Int(answered[0] == readings[0])
  place = (answered[which].cut_last(',').1 else "").cut('=').0
  left = model.left_after(rows, readings, which, place)
  outcomes = left.map(((outcome, _)) => outcome)
  worst = left.map(((_, count)) => count).max() else 0

  var expected = copy readings
  expected[which] += ",{place}={outcomes[0]}"
  expect answered == expected and next.starts_with("If it's {outcomes[0]},")
  expected[which] = "{readings[which]},{place}=?"
  expect if_worn == "If you can't tell, look up '{expected.join("' '")}'"
  expect lines[1..lines.size - 3].join("\n") == (model.reminder(readings[which], place) else "")
  expect not model.is_passed_over(rows, readings, which, place)
  expect promise.replace(" or ", ", ")
    == "It should be {outcomes.join(", ")}, and "
      + if worst < listed.size {
        "leaves at most {worst.with_noun("turtle", "turtles")}."
      } else {
        "may leave them all, as may any other character."
      }
}

test "what's printed for a crowded register is what the model says" with scenarios {
  rows = model.crowded_beach()
  with_the_model_index(rows, () => {
    for first in [
      "888", "K", "3*", "*B", "B*3", "*3?*", "*8*,1:2=none", "?8", "[3]*,2=?", "[*]B*",
    ] {
      expect_as_the_model(rows, [first])
      for second in ["8*", "*B*", "*33"] { expect_as_the_model(rows, [first, second]) }
    }
  })
}

test "what's printed after an answer near a part is what the model says" with scenarios {
  rows = model.crowded_beach()
  with_the_model_index(rows, () => {
    for place in model.places("*[8]*", 1) {
      for outcome in model.outcomes {
        expect_as_the_model(rows, ["*[8]*,{place}={outcome}"])
        expect_as_the_model(rows, ["*[B]*", "*[8]*,{place}={outcome}"])
      }
    }
  })
}

test "what's printed for two readings that seldom agree is what the model says" with scenarios {
  rows = model.crowded_beach()
  with_the_model_index(rows, () => {
    texts: List<Text> = ["K", "3", "8", "?", "[B]", "B3", "[33]?", "?3,1=B", "[8*8],2=?"]
    for first in texts {
      for second in texts { expect_as_the_model(rows, [first, second]) }
    }
  })
}

test "what's printed for two readings of any register is what the model says" (
  drawn: List<model.SmallRow>,
  first: model.SmallReading,
  second: model.SmallReading,
) with scenarios {
  rows = model.rows_of(drawn)
  with_the_model_index(rows, () => {
    expect_as_the_model(rows, [model.reading_text(first), model.reading_text(second)])
  })
}
