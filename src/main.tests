// The simulated machines on which the tests in end_to_end/ run the real main, and what they expect
// of it.
import server/scenarios { CommandResult, run_command, write_file }

pub fn printed(lines: Str) -> CommandResult { CommandResult { stdout: "{lines}\n" } }

pub fn refused(message: Str) -> CommandResult {
  CommandResult { exit_code: 2, stderr: "flipper: {message}\n" }
}

// Runs the scene on a machine that has the program and no files.
pub fn on_a_machine(scene: fn()) { scenarios.run(main, autostart: false, scene) }

// Writes the register to NAME.csv, and indexes it to NAME.idx. Returns what that printed.
pub fn add_index(name: Str, register_text: Str) -> CommandResult {
  write_file("{name}.csv", register_text)
  indexed = run_command("index {name}.csv {name}.idx")
  expect indexed.exit_code == 0
  indexed
}

pub const beach = """
  turtle,tag,last_nested
  Luna,KA2418,2026-07-14
  Luna,KA2419,2024-06-30
  Coral,KA3718,2025-08-02
  Coral,WB0551,
  Pebble,KA241B,2026-08-20
  Drift,KA5018,
  """

// Runs the scene on a machine that has the register beach.csv and its index, beach.idx.
pub fn on_the_beach(scene: fn()) {
  on_a_machine(() => {
    _ = add_index("beach", beach)
    scene()
  })
}

// Runs the scene on a machine that has wide.idx, an index of the beach and three more turtles.
pub fn on_the_wide_beach(scene: fn()) {
  wide = """
    {beach}
    Marina,QQA-730,2023-07-09
    Marina,QQA-731,2023-07-09
    Sandy,KA9418,2022-06-11
    Tide,KA66618,2021-05-30
    """
  on_a_machine(() => {
    expect add_index("wide", wide) == printed("Indexed 10 tags of 7 turtles in 185 bytes.")
    scene()
  })
}

// Runs the scene on a machine that has a spreadsheet's untidy export and its index, export.idx.
pub fn with_the_export(scene: fn()) {
  export = """
    \u{feff}Last_Nested,beach, TAG ,Turtle
    2024-06-30,north,ka-2418,Luna
    ,,,
    2026-07-14,south,,Luna
    ,,\u{ad},
    2026-07-14,,KA241B,luna
    2025-08-02,,WB4A4N,Zo\u{eb}
    ,,QQ730,Zoe\u{308}
    2025-08-02,,WB4A4A,Ada
    ,,QQ730,Bea
    ,,QQ731,Ada
    ,,QQ739,Ada
    ,,QQ731,Cleo
    2023-05-05,,,Ghost

    """.replace("\n", "\r\n")
  on_a_machine(() => {
    expect add_index("export", export) == printed("Indexed 9 tags of 7 turtles in 169 bytes.")
    scene()
  })
}

test is_written_in_place {
  "/dev/stdout"          => true
  "//./dev/fd/3"         => true
  "/sys/kernel"          => true
  "/dev/shm/beach.idx"   => false
  "/devices/beach.idx"   => false
  "/beach/dev/beach.idx" => false
  "dev/beach.idx"        => false
}
