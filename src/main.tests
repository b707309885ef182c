// Helpers for the tests in command/, which run the real main on a simulated machine.
import server/scenarios { CommandResult, read_file_bytes, run_command }

// What a command prints. It has to succeed.
pub fn output(arguments: Str, input: Str = "") -> Text {
  result = run_command(arguments, input: input)
  expect result.exit_code == 0 and result.stderr == ""
  result.stdout
}

pub fn refusal(exit_code: Int, message: Str) -> CommandResult {
  CommandResult { exit_code, stderr: "ground: {message}\n" }
}

// Runs the scene on a simulated machine that has the command, and no level yet.
pub fn with_machine(scene: fn()) { scenarios.run(main, autostart: false, () => scene()) }

// Starts with an empty level called "cave".
pub fn with_new_cave(scene: fn()) {
  with_machine(() => {
    expect output("new cave") == ""
    scene()
  })
}

// The same level with a floor from 0,0 to 100,10.
pub fn with_cave(scene: fn()) {
  with_new_cave(() => {
    expect output("fill cave 0,0 100,10") == ""
    scene()
  })
}

// Posts that stand on the floor and reach far to its right.
pub fn posts(from: Int, to: Int) -> Text {
  List
    .filled_by(to - from, i => "fill {3 * (from + i)},10 {3 * (from + i) + 2},{20 + i}\n")
    .join("")
}

// The level with its floor, and enough posts to take up several pages.
pub fn with_large_cave(scene: fn()) {
  with_cave(() => {
    expect output("batch cave", posts(0, 400)) == ""
    expect not output("info cave").contains("\npages 2\n")
    scene()
  })
}

// Runs `f` as a person at the machine would, with no regard for the levels' locks.
pub fn by_hand<E>(f: fn() fails E) {
  scenarios.main_host().run_function(() => f() catch _ { panic("by hand") })
}

pub fn cave_pages() -> List<u8> {
  read_file_bytes("cave/pages") else panic("the level has its file")
}

// The names in a folder, or none if it's missing.
pub fn names_in(folder: Path) -> List<Text>? {
  scenarios.main_host()
    .run_function(() => if io.exists(folder) { io.list_names(folder) } else { none })
}
