// Which registers `index` accepts, and what it says of the others.
import time
import server/scenarios { read_file_bytes, run_command, write_file }
import ../main { add_index, beach, on_a_machine, on_the_beach, printed, refused }

const swallowed = "a quote may have swallowed rows. Write out any ditto mark (\"), and put a note "
  + "that has commas on one line"

const unnamed = "the turtle has no name with a letter or digit in it, so write the name out"

fn too_late(line: Int, today: Str) -> Text {
  "line {line}: last_nested is later than tomorrow, and this computer says that today is {today} (UTC)"
}

// Indexing this register is refused with this message, and leaves the old index.
fn expect_refusal(contents: [u8], message: Str) {
  old_index = read_file_bytes("beach.idx")
  write_file("bad.csv", contents)
  expect run_command("index bad.csv beach.idx") == refused("bad.csv: {message}")
  expect read_file_bytes("beach.idx") == old_index
}

fn set_clock(to: Str) {
  scenarios.move_clock((time.parse(to) else panic("it's a time")) - Clock.now())
}

test "a bad register is reported, and leaves the old index" with scenarios {
  on_the_beach(() => {
    old_index = read_file_bytes("beach.idx")
    write_file("date.csv", "{beach}\nAda,K1,July")
    write_file("short.csv", "{beach}\nAda,K1")
    expect run_command("index date.csv beach.idx")
      == refused("date.csv: line 8: last_nested has to be a date such as 2026-07-14, or empty")
    expect run_command("index short.csv beach.idx")
      == refused("short.csv: a row has a different number of cells than the header, on line 8")
    expect run_command("index gone.csv beach.idx") == refused("gone.csv: no such file or folder")
    expect read_file_bytes("beach.idx") == old_index
  })
}

test "a register that isn't UTF-8 is refused, with the line of its first bad byte" with scenarios {
  on_the_beach(() => {
    at = 11 * each(0..=beach.size / 11)
    expect_refusal(
      concat([beach[..at], [0xeb], beach[at..], "\nZo", [0xeb], ",K1,"]),
      "it isn't UTF-8 text, on line {beach[..at].count("\n") + 1}",
    )
  })
}

test "ditto marks are refused, at the row of the first" with scenarios {
  on_the_beach(() => {
    expect_refusal(
      """
        turtle,tag,last_nested,notes
        Luna,KA2418,2026-07-14,north beach
        Coral,KA3718,2025-08-02,"
        Pebble,KA5518,2026-08-20,"

        """,
      "line 3: {swallowed}",
    )
    expect_refusal(
      "turtle,tag,last_nested\nLuna,KA2418,2026-07-14\n\",KA1,\n\",KA2,\n",
      "line 3: {swallowed}",
    )
    expect_refusal(
      """
        turtle,beach,tag,last_nested
        Luna,"north
        end",KA2418,2026-07-14
        Coral,",KA3718,2025-08-02
        Pebble,",KA5518,2026-08-20

        """.replace("\n", "\r\n"),
      "line 4: {swallowed}",
    )
  })
}

test "a ditto mark that runs into a real quote is reported at its own row" with scenarios {
  on_the_beach(() => {
    expect_refusal(
      "turtle,tag,last_nested,notes\nLuna,KA2418,,\"\nCoral,KA3718,,\nPebble,KA5518,,\"big, old\"",
      "line 2: a quote may have swallowed rows, and there's text after a cell's closing quote, "
        + "on line 4 (a quote inside a quoted cell has to be doubled)",
    )
    expect_refusal("turtle,tag,last_nested\n\nLuna,KA2418,\"\n", "a quote isn't closed, on line 3")
  })
}

test "a note is refused only if it has both a line break and a row's commas" with scenarios {
  on_the_beach(() => {
    write_file(
      "good.csv",
      """
        turtle,tag,last_nested,notes
        Luna,KA2418,2026-07-14,"north beach, by the dune,
        laid 96 eggs"
        Coral,KA3718,2025-08-02,"green, large, calm, scarred, old"
        Pebble,KA5518,2026-08-20,"\"\""
        Drift,ABCD-EFGH-1234-5678 ABCD-EFGH-1234-5678,,

        """,
    )
    expect run_command("index good.csv beach.idx")
      == printed("Indexed 4 tags of 4 turtles in 149 bytes.")

    expect_refusal(
      """
        turtle,tag,last_nested,notes
        Luna,KA2418,2026-07-14,"north beach, by the dune,
        laid 96 eggs, all whole"

        """,
      "line 2: {swallowed}",
    )
    expect run_command("find beach.idx KA5518")
      == printed("Exact:\n  Pebble, last nested 2026-08-20: KA5518\n1 turtle fits.")
  })
}

test "a ditto mark that a spreadsheet saved isn't taken for a name" with scenarios {
  on_the_beach(() => {
    ditto = `""""`
    rows = "Luna,KA2418,2019-06-01\n{ditto},KA2419,2026-07-14\nCoral,KA3718,\n{ditto},WB0551,\n"
    expect_refusal("turtle,tag,last_nested\n{rows}", "line 3: {unnamed}")
    expect_refusal(
      "turtle,tag,last_nested\n17,KA2418,2019-06-01\n海,KA3718,\n”,WB0551,\n",
      "line 4: {unnamed}",
    )
  })
}

test "pasted names and tags are read as they look" with scenarios {
  on_a_machine(() => {
    indexed = add_index(
      "pasted",
      """
        turtle,tag,last_nested
        Big Mama,KA\u{a0}2418,2019-06-01
        Big \u{200b}Mama,WB\u{2013}0551,2026-07-14
        Luna,QQA\u{2011}730,2020-06-01
        Luna\u{ad},QQA\u{2212}731,2025-08-02
        Lu\u{2060}na,QQA\u{200b}730,
        17,QQA\u{202f}730,2024-05-05
        海,QQA\u{feff}731,
        """,
    )
    expect indexed == printed("Indexed 6 tags of 4 turtles in 139 bytes.")
    expect run_command("find pasted.idx KA2418 WB0551")
      == printed("Exact:\n  Big Mama, last nested 2026-07-14: KA2418 WB0551\n1 turtle fits.")
    expect run_command("find pasted.idx [QQA73?]") == printed("""
      Exact:
        Luna, last nested 2025-08-02: QQA730 QQA731
        17, last nested 2024-05-05: QQA730
        海, no nesting on record: QQA731
      3 turtles fit.

      Nothing that can still be read tells them apart, so try the other flipper.
      """)
  })
}

test "a row with only a dash isn't empty, and a refused register still isn't replaced"
    with scenarios {
  on_the_beach(() => {
    expect_refusal(
      "turtle,tag,last_nested\nLuna,KA2418,\n,\u{200b},\n,\u{2013},\n",
      "line 4: {unnamed}",
    )
    expect run_command("index beach.csv bad.csv")
      == refused("bad.csv isn't a tag index, so it won't be replaced")
  })
}

test "a tag of more than 32 characters is refused" with scenarios {
  on_the_beach(() => {
    tag = each("ABCD-EFGH-1234-5678 ABCD-EFGH-1234-56789", "A".repeat(20_000))
    expect_refusal(
      "turtle,tag,last_nested\nLuna,KA2418,2026-07-14\nDrift,{tag},\n",
      "line 3: a tag may have at most 32 characters, not counting spaces and dashes",
    )
  })
}

test "a mistyped year is refused, with a tag or without" with scenarios {
  on_the_beach(() => {
    set_clock("2027-01-07T12:00:00Z")
    rows = "Luna,KA2418,2026-07-14\nCoral,KA3718,2025-08-02\nLuna,{each("", "KA2418")},2062-07-14\n"
    expect_refusal("turtle,tag,last_nested\n{rows}", too_late(4, "2027-01-07"))
  })
}

test "tomorrow is allowed at any time of day, and the day after isn't" with scenarios {
  on_the_beach(() => {
    (today, tomorrow, day_after) =
      each(("2026-12-31", "2027-01-01", "2027-01-02"), ("2028-02-28", "2028-02-29", "2028-03-01"))
    set_clock("{today}T{each("00:00:00", "23:59:50")}Z")
    expect_refusal("{beach}\nAda,K1,{day_after}", too_late(8, today))
    write_file("good.csv", "{beach}\nAda,K1,{tomorrow}")
    expect run_command("index good.csv beach.idx").exit_code == 0

    // A handheld whose clock was reset still answers.
    set_clock("1970-01-01T00:00:00Z")
    expect run_command("find beach.idx K1")
      == printed("Exact:\n  Ada, last nested {tomorrow}: K1\n1 turtle fits.")
  })
}
