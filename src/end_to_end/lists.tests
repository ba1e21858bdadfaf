// The lists that `find` prints, for one reading or two, and the readings that it refuses.
import server/scenarios { CommandResult, read_file_bytes, run_command, write_file }
import ../main { on_the_beach, on_the_wide_beach, printed, refused, with_the_export }
import ../notation

const nobody = "No known turtle fits."

const only_drift = "Exact:\n  Drift, no nesting on record: KA5018\n1 turtle fits."

// The result of two readings that fit nobody together, and get these lists alone.
fn printed_apart(first: Str, second: Str) -> CommandResult {
  CommandResult {
    exit_code: 1,
    stdout: """
      No known turtle fits both readings.

      The first reading alone:
      {first}

      The second reading alone:
      {second}

      """,
  }
}

test "a gap in the middle lists exact fits first, each with her date" with scenarios {
  on_the_beach(() => {
    expect run_command("find beach.idx KA*18") == printed("""
      Exact:
        Luna, last nested 2026-07-14: KA2418 (also KA2419)
        Coral, last nested 2025-08-02: KA3718 (also WB0551)
        Drift, no nesting on record: KA5018
      With 1 confused character:
        Pebble, last nested 2026-08-20: KA241B
      4 turtles fit.

      Check the 3rd character from the start of the tag.
      It should be 2, 3 or 5, and leaves at most 2 turtles.
      If it's 2, look up 'KA*18,3=2'
      If you can't tell, look up 'KA*18,3=?'
      """)
  })
}

test "with no exact fit, each count of confused characters has its heading" with scenarios {
  with_the_export(() => {
    expect run_command("find export.idx KAZ41B") == printed("""
      With 1 confused character:
        luna, last nested 2026-07-14: KA241B
      With 2 confused characters:
        Luna, last nested 2026-07-14: KA2418
      2 turtles fit.

      Check the 6th character from the start of the tag.
      It should be 8 or B, and leaves at most 1 turtle.
      If it's 8, look up 'KAZ41B,6=8'
      If you can't tell, look up 'KAZ41B,6=?'
      """)
  })
}

test "what's in brackets isn't taken for a character like it" with scenarios {
  on_the_wide_beach(() => {
    expect run_command("find wide.idx [ka2418]") == printed("""
      Exact:
        Luna, last nested 2026-07-14: KA2418 (also KA2419)
      1 turtle fits.
      """)
  })
}

test "two turtles that share the tag that was read are both listed" with scenarios {
  with_the_export(() => {
    expect run_command("find export.idx [QQ730]") == printed("""
      Exact:
        Zoë, last nested 2025-08-02: QQ730 (also WB4A4N)
        Bea, no nesting on record: QQ730
      2 turtles fit.

      They have the same tag, so try the other flipper.
      """)
  })
}

test "the other flipper narrows the list" with scenarios {
  on_the_beach(() => {
    expect run_command("find beach.idx KA*18 *o55?") == printed("""
      With 1 confused character:
        Coral, last nested 2025-08-02: KA3718 WB0551
      1 turtle fits.
      """)
  })
}

test "each tag that either reading may have come from is shown, and ties go by name"
    with scenarios {
  with_the_export(() => {
    expect run_command("find export.idx QQ73? WB*") == printed("""
      Exact:
        Ada, last nested 2025-08-02: QQ731 QQ739 WB4A4A
        Zoë, last nested 2025-08-02: QQ730 WB4A4N
      2 turtles fit.

      Check the 6th character from the start of the second tag.
      It should be A or N, and leaves at most 1 turtle.
      If it's A, look up 'QQ73?' 'WB*,6=A'
      If you can't tell, look up 'QQ73?' 'WB*,6=?'
      """)
  })
}

test "two readings can't fit one tag, or two animals" with scenarios {
  on_the_beach(() => {
    expect run_command("find beach.idx KA50* *5018")
      == printed_apart(only_drift, "1 turtle fits (1 already listed above).")
    expect run_command("find beach.idx KA5018 WB0551") == printed_apart(
      only_drift,
      "Exact:\n  Coral, last nested 2025-08-02: WB0551 (also KA3718)\n1 turtle fits.",
    )
  })
}

test "a tag that isn't in the register doesn't hide who fits the other" with scenarios {
  on_the_wide_beach(() => {
    expect run_command("find wide.idx KA5018 WE9001") == printed_apart(only_drift, nobody)
    expect run_command("find wide.idx WE9* QQA73?") == printed_apart(
      nobody,
      "Exact:\n  Marina, last nested 2023-07-09: QQA730 QQA731\n1 turtle fits.",
    )
  })
}

test "each reading alone has its own groups, order and count, and no advice" with scenarios {
  on_the_wide_beach(() => {
    luna_and_pebble = """
      Exact:
        Luna, last nested 2026-07-14: KA2418 (also KA2419)
      With 1 confused character:
        Pebble, last nested 2026-08-20: KA241B
      2 turtles fit.
      """
    coral = """
      With 1 confused character:
        Coral, last nested 2025-08-02: WB0551 (also KA3718)
      1 turtle fits.
      """
    expect run_command("find wide.idx KA2418 W80551") == printed_apart(luna_and_pebble, coral)
    expect run_command("find wide.idx W80551 KA2418") == printed_apart(coral, luna_and_pebble)
  })
}

test "each reading alone keeps its answers and brackets" with scenarios {
  on_the_wide_beach(() => {
    expect run_command("find wide.idx [KA]*1[8],-3=4 [?]QA*,-1=1") == printed_apart(
      """
        Exact:
          Luna, last nested 2026-07-14: KA2418 (also KA2419)
          Sandy, last nested 2022-06-11: KA9418
        2 turtles fit.
        """,
      "Exact:\n  Marina, last nested 2023-07-09: QQA731 (also QQA730)\n1 turtle fits.",
    )
  })
}

test "a turtle that fits each reading alone is listed once, and counted for both" with scenarios {
  on_the_wide_beach(() => {
    expect run_command("find wide.idx KA5018 [KA]??[18]") == printed_apart(only_drift, """
      Exact:
        Luna, last nested 2026-07-14: KA2418 (also KA2419)
        Coral, last nested 2025-08-02: KA3718 (also WB0551)
        Sandy, last nested 2022-06-11: KA9418
      4 turtles fit (1 already listed above).
      """)
  })
}

test "names that differ only in case are two turtles in separate lists" with scenarios {
  with_the_export(() => {
    expect run_command("find export.idx [KA2418] KA24*") == printed_apart(
      "Exact:\n  Luna, last nested 2026-07-14: KA2418\n1 turtle fits.",
      "Exact:\n  luna, last nested 2026-07-14: KA241B\n2 turtles fit (1 already listed above).",
    )
  })
}

test "the readings aren't listed alone if neither fits, both fit or one is bad" with scenarios {
  on_the_wide_beach(() => {
    expect run_command("find wide.idx WE9001 WE9002")
      == CommandResult { exit_code: 1, stdout: "{nobody}\n" }
    expect run_command("find wide.idx KA*18 *O55?") == printed("""
      With 1 confused character:
        Coral, last nested 2025-08-02: KA3718 WB0551
      1 turtle fits.
      """)
    expect run_command("find wide.idx KA5018 WE-9001")
      == refused("can't use the reading 'WE-9001': {notation.Problem.bad_character.message}")
  })
}

test "a bad reading or index is an error, and not an unknown turtle" with scenarios {
  on_the_beach(() => {
    expect run_command("find beach.idx KA* KA-18") == refused(
      "can't use the reading 'KA-18': use only letters, digits, ? for one unreadable character and * for a gap, with or without square brackets"
    )
    expect run_command("find beach.idx A B C").exit_code == 2
    expect run_command("find beach.csv KA*") == refused("beach.csv isn't a tag index")
    expect run_command("find gone.idx KA*") == refused("gone.idx: no such file or folder")

    whole = read_file_bytes("beach.idx") else panic("it was just made")
    write_file("half.idx", whole[..70])
    expect run_command("find half.idx KA*")
      == refused("half.idx is damaged, so copy it or index the register again")
  })
}

test "an unmatched bracket is a bad reading" with scenarios {
  on_the_wide_beach(() => {
    expect run_command("find wide.idx KA[*18") == refused(
      "can't use the reading 'KA[*18': put square brackets in pairs, around something, and not "
        + "inside others or after a comma"
    )
  })
}
