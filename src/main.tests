// These tests run the real main on a simulated machine.
import server/scenarios { CommandResult, check_all_or_nothing, read_file, run_command, write_file }

const beach = """
  turtle,tag,last_nested
  Luna,KA2418,2026-07-14
  Luna,KA2419,2024-06-30
  Coral,KA3718,2025-08-02
  Coral,WB0551,
  Pebble,KA241B,2026-08-20
  Drift,KA5018,
  """

// Runs the scene on a machine that has the register beach.csv and its index, beach.idx.
fn on_the_beach(scene: fn()) {
  scenarios.run(main, autostart: false, files: [("beach.csv", beach)], () => {
    expect run_command("index beach.csv beach.idx").exit_code == 0
    scene()
  })
}

fn refused(message: Str) -> CommandResult {
  CommandResult { exit_code: 2, stderr: "flipper: {message}\n" }
}

test "an index can be rebuilt" with scenarios {
  on_the_beach(() => {
    expect run_command("index beach.csv beach.idx")
      == CommandResult { stdout: "Indexed 6 tags of 4 turtles in 141 bytes.\n" }
  })
}

test "a bad register is reported" with scenarios {
  on_the_beach(() => {
    write_file("date.csv", "{beach}\nAda,K1,July")
    write_file("short.csv", "{beach}\nAda,K1")
    expect run_command("index date.csv beach.idx")
      == refused("date.csv: line 8: last_nested has to be a date such as 2026-07-14, or empty")
    expect run_command("index short.csv beach.idx")
      == refused("short.csv: a row has a different number of cells than the header, on line 8")
    expect run_command("index gone.csv beach.idx") == refused("gone.csv: no such file or folder")
  })
}

test "a register is never overwritten" with scenarios {
  on_the_beach(() => {
    expect run_command("index {each("beach.csv", "beach.idx")} beach.csv")
      == refused("beach.csv isn't a tag index, so it won't be replaced")
    expect read_file("beach.csv") == beach
  })
}

test "whatever fails in a rebuild, the index is the old one or the new one" with scenarios {
  on_the_beach(() => {
    write_file("more.csv", "{beach}\nAda,KA0018,2026-09-01")
    check_all_or_nothing("index more.csv beach.idx")
  })
}
