// What `find` says to check next.
import server/scenarios { run_command }
import ../main {
  add_index, on_a_machine, on_the_beach, on_the_wide_beach, printed, with_the_export,
}

const six_that_fit = """
  Exact:
    Luna, last nested 2026-07-14: KA2418 (also KA2419)
    Coral, last nested 2025-08-02: KA3718 (also WB0551)
    Sandy, last nested 2022-06-11: KA9418
    Tide, last nested 2021-05-30: KA66618
    Drift, no nesting on record: KA5018
  With 1 confused character:
    Pebble, last nested 2026-08-20: KA241B
  6 turtles fit.
  """

// The lines after the list, for a register with these rows.
fn advice_for(rows: Str, readings: Str) -> List<Text> {
  _ = add_index("other", "turtle,tag,last_nested\n{rows.replace(" ", ",\n")},")
  advice = run_command("find other.idx {readings}").stdout.cut_text("\n\n").1 else ""
  advice.lines().map(line => "{line}")
}

test "an answer leads to the next check, which may be a confused character" with scenarios {
  on_the_beach(() => {
    expect run_command("find beach.idx KA*18,3=2").stdout.ends_with("""
      2 turtles fit.

      Check the 1st character from the end of the tag.
      It should be 8 or B, and leaves at most 1 turtle.
      If it's 8, look up 'KA*18,3=2,-1=8'
      If you can't tell, look up 'KA*18,3=2,-1=?'

      """)
    expect run_command("find beach.idx KA*18,3=2,-1=8") == printed("""
      Exact:
        Luna, last nested 2026-07-14: KA2418 (also KA2419)
      1 turtle fits.
      """)
  })
}

test "the README's worn tag leads to Luna, or else to the other flipper" with scenarios {
  on_the_beach(() => {
    var typed = "[KA]*18"
    for (place, answer) in [("3", "?"), ("-3", "4"), ("-1", "?")] {
      expect run_command("find beach.idx {typed}").stdout
        .ends_with("If you can't tell, look up '{typed},{place}=?'\n")
      typed += ",{place}={answer}"
    }

    expect run_command("find beach.idx {typed}").stdout
      .ends_with("Nothing that can still be read tells them apart, so try the other flipper.\n")
    expect run_command("find beach.idx [KA]*18,3=?,-3=4,-1=8")
      == printed("Exact:\n  Luna, last nested 2026-07-14: KA2418 (also KA2419)\n1 turtle fits.")
  })
}

test "the advice names the tag, and says when it can't promise much" with scenarios {
  on_a_machine(() => {
    expect advice_for("A,K1 A,W4 B,K1 B,W49", "K1 W*") == [
      "Check the 3rd character from the start of the second tag.",
      "It should be 9 or none, and leaves at most 1 turtle.",
      "If it's 9, look up 'K1' 'W*,3=9'",
      "If you can't tell, look up 'K1' 'W*,3=?'",
    ]
    expect advice_for("A,K1 A,W4 B,K1 B,W49", "W* K1") == [
      "Check the 3rd character from the start of the first tag.",
      "It should be 9 or none, and leaves at most 1 turtle.",
      "If it's 9, look up 'W*,3=9' 'K1'",
      "If you can't tell, look up 'W*,3=?' 'K1'",
    ]
    expect advice_for("A,K1 A,WA4 B,K1 B,WN4", "K1 *4") == [
      "Check the 2nd character from the end of the second tag.",
      "It should be A or N, and leaves at most 1 turtle.",
      "If it's A, look up 'K1' '*4,-2=A'",
      "If you can't tell, look up 'K1' '*4,-2=?'",
    ]
    expect advice_for("A,K4 A,K9 B,K4", "K?")[1]
      == "It should be 4 or 9, and may leave them all, as may any other character."
    expect advice_for("A,K4 B,K4", "K?") == ["They have the same tag, so try the other flipper."]
    expect advice_for("A,K4 A,W4 B,K4 B,W4", "K? W?") == ["They have the same tags."]
  })
}

test "of characters that are equally good at worst, the most even split is suggested"
    with scenarios {
  on_a_machine(() => {
    expect advice_for("A,KA4 B,KA4 C,KN9 D,KNW", "K??")[1]
      == "It should be 4, 9 or W, and leaves at most 2 turtles."
  })
}

test "with both ends worn, the advice counts from what was read" with scenarios {
  on_a_machine(() => {
    expect advice_for("A,K4A9 B,4N9KK C,KK4W9K", "*4?9*") == [
      "Check the 2nd character of 4?9 on the tag.",
      "It should be A, N or W, and leaves at most 1 turtle.",
      "If it's A, look up '*4?9*,1:2=A'",
      "If you can't tell, look up '*4?9*,1:2=?'",
    ]
  })
}

test "the advice names a part without brackets, and repeats the reading with them" with scenarios {
  on_the_wide_beach(() => {
    expect run_command("find wide.idx [*4]1*") == printed("""
      Exact:
        Pebble, last nested 2026-08-20: KA241B
        Luna, last nested 2026-07-14: KA2418 KA2419
        Sandy, last nested 2022-06-11: KA9418
      3 turtles fit.

      Check the 1st character after 41 on the tag.
      It should be 8, 9 or B, and leaves at most 2 turtles.
      If it's 8, look up '[*4]1*,1:3=8'
      If you can't tell, look up '[*4]1*,1:3=?'
      """)
  })
}

// After the first 4, both have an A, so a patrol that looked there would take one for the other.
test "the advice says which 4 to count from, when two were read" with scenarios {
  on_a_machine(() => {
    expect advice_for("A,K4A4N B,K4A4A", "K4*4*")[0]
      == "Check the 1st character after 4 (after gap 1) on the tag."
  })
}

// A patrol that counted from the 4 it had just found on Luna would see a 2, and take her for Coral.
test "the advice says which 4 to count from, when an answer found another" with scenarios {
  on_a_machine(() => {
    fours = "Luna,KA2944 Coral,KA4244 Drift,KA2249 Sandy,KA2294"
    expect advice_for(fours, "*4*,1:-1=4") == [
      "Check the 2nd character before 4 on the tag.",
      "That means the 4 in your original reading, not one that you've found since.",
      "It should be 2 or 9, and leaves at most 1 turtle.",
      "If it's 2, look up '*4*,1:-1=4,1:-2=2'",
      "If you can't tell, look up '*4*,1:-1=4,1:-2=?'",
    ]
    expect advice_for(fours, "*4*,1:-1=9") == [
      "Check the 1st character after 4 on the tag.",
      "It should be 4 or none, and leaves at most 1 turtle.",
      "If it's 4, look up '*4*,1:-1=9,1:2=4'",
      "If you can't tell, look up '*4*,1:-1=9,1:2=?'",
    ]
  })
}

test "the advice can give both a part's gap and the reminder" with scenarios {
  with_the_export(() => {
    expect run_command("find export.idx WB4*4*,3=4") == printed("""
      Exact:
        Ada, last nested 2025-08-02: WB4A4A (also QQ731 QQ739)
        Zoë, last nested 2025-08-02: WB4A4N (also QQ730)
      2 turtles fit.

      Check the 1st character after 4 (after gap 1) on the tag.
      That means the 4 in your original reading, not one that you've found since.
      It should be A or N, and leaves at most 1 turtle.
      If it's A, look up 'WB4*4*,3=4,1:2=A'
      If you can't tell, look up 'WB4*4*,3=4,1:2=?'
      """)
  })
}

test "a worn character or gap leaves the list as it was, and changes the advice" with scenarios {
  on_the_wide_beach(() => {
    expect run_command("find wide.idx KA*18").stdout.starts_with(six_that_fit)
    expect run_command("find wide.idx KA*18,3=?") == printed("""
      {six_that_fit}

      Check the 3rd character from the end of the tag.
      It should be 0, 4, 6 or 7, and leaves at most 3 turtles.
      If it's 0, look up 'KA*18,3=?,-3=0'
      If you can't tell, look up 'KA*18,3=?,-3=?'
      """)
    expect run_command("find wide.idx KA[*]18") == printed("""
      {six_that_fit}

      Check the 1st character from the end of the tag.
      It should be 8 or B, and leaves at most 5 turtles.
      If it's 8, look up 'KA[*]18,-1=8'
      If you can't tell, look up 'KA[*]18,-1=?'
      """)
  })
}

test "with two worn readings, the advice finds what's left and repeats both" with scenarios {
  on_the_wide_beach(() => {
    expect run_command("find wide.idx KA[*]18 [??]?[???]") == printed("""
      Exact:
        Luna, last nested 2026-07-14: KA2418 KA2419
        Coral, last nested 2025-08-02: KA3718 WB0551
      2 turtles fit.

      Check the 3rd character from the start of the second tag.
      It should be 0 or 2, and leaves at most 1 turtle.
      If it's 0, look up 'KA[*]18' '[??]?[???],3=0'
      If you can't tell, look up 'KA[*]18' '[??]?[???],3=?'
      """)
  })
}

test "when only a worn gap could tell them apart, the advice is to try the other flipper"
    with scenarios {
  on_the_wide_beach(() => {
    expect run_command("find wide.idx [KA*18]") == printed("""
      Exact:
        Luna, last nested 2026-07-14: KA2418 (also KA2419)
        Coral, last nested 2025-08-02: KA3718 (also WB0551)
        Sandy, last nested 2022-06-11: KA9418
        Tide, last nested 2021-05-30: KA66618
        Drift, no nesting on record: KA5018
      5 turtles fit.

      Nothing that can still be read tells them apart, so try the other flipper.
      """)
  })
}

test "the advice passes over a worn character, wherever it's counted from" with scenarios {
  on_a_machine(() => {
    expect advice_for("A,KAA4X18 B,KAAWX18", "KA*18,3=?")[0]
      == "Check the 4th character from the start of the tag."
    expect advice_for("A,KA4X18 B,KAWX18 C,KANNX18", "KA*18,3=?,4=?,5=?,6=?,7=?")[0]
      == "Check the 6th character from the end of the tag."
    expect advice_for("A,KA4X18 B,KAWX18", "KA*18,3=?")
      == ["Nothing that can still be read tells them apart, so try the other flipper."]
    expect advice_for("A,K4A B,KWN", "K[?]?")[0]
      == "Check the 3rd character from the start of the tag."
  })
}

test "the advice says whether the tags are the same, or only what can be read" with scenarios {
  on_a_machine(() => {
    expect advice_for("A,K4 B,K4", "K[?]") == ["They have the same tag, so try the other flipper."]
    expect advice_for("A,K4 A,W4 B,K9 B,W4", "K[?] W?")
      == ["Nothing that can still be read tells them apart."]
  })
}

test "a worn gap can't be counted across, even if it's empty or the tag ends first" with scenarios {
  on_a_machine(() => {
    nothing: List<Text> = [
      "Nothing that can still be read tells them apart, so try the other flipper.",
    ]
    expect advice_for("A,K4 B,K49", "K4{each("[*]", "*[*]", "[*]*")}") == nothing
    expect advice_for("A,K4A B,K4N", "K[*]4*")[0] == "Check the 1st character after 4 on the tag."
    expect advice_for("A,K4A B,K4N", "K*4[*]") == nothing
  })
}

test "what's worn on one flipper hides nothing on the other" with scenarios {
  on_a_machine(() => {
    expect advice_for("A,K4 A,W4 B,K9 B,W9", "K[?] W?")[0]
      == "Check the 2nd character from the start of the second tag."
  })
}
