// Runs the real main on a simulated machine. The tests in end_to_end/, which has a file for each
// subject, share these helpers.
import server/scenarios { CommandResult, read_file, run_command }
import ./puzzle { Address, Level, generate, last_level }
import ./town { name }

pub fn with_game(scene: fn()) { scenarios.run(main, autostart: false, scene) }

// Tests write the lines that are typed with "; " between them, as in "d; c h; undo". So "d; ; c"
// has a blank line, and "" has no lines at all.
pub fn keystrokes(lines: Str) -> Text {
  if lines.is_empty() { "" } else { "{lines.replace("; ", "\n")}\n" }
}

pub fn run_game(options: Str, lines: Str = "") -> CommandResult {
  run_command(options, input: keystrokes(lines))
}

// Returns all that's printed in a sitting, which has to end without an error.
pub fn transcript(options: Str, lines: Str) -> Text {
  run = run_game(options, lines)
  expect run.exit_code == 0 and run.stderr == ""
  run.stdout
}

// Headings, beats, counts of barks, stars and hints begin with these.
const gist_prefixes: [Str] = [
  "Level ", "Beat ", "Barks: ", "This win ", "Total: ", "Try ", "The town ",
]

// Returns just the lines of the transcript that tell how the sitting went.
pub fn gist(options: Str, lines: Str) -> Text {
  printed = transcript(options, lines)
  printed.lines().filter(line => gist_prefixes.any(prefix => line.starts_with(prefix))).join("\n")
}

// Par in this town is "d; c; g".
pub const town_10_with_save = "--level 1 --town 10 --save game"

// What `--save game` has written.
pub fn saved_text() -> Text { read_file("game") else panic("there's a save") }

pub fn refusal(file: Str, reason: Str) -> CommandResult {
  CommandResult { exit_code: 2, stderr: "bark: {file} {reason}\n" }
}

test "typing the schedule that set the hawk's arrival wins on the last beat" with scenarios {
  level = Level(each(1..=last_level))
  solution = generate(Address(level, 3)).solution
  lines = solution.beats.map(beat => beat.map(dog => "{name(dog)}").join(" ")).join("; ")
  with_game(() => {
    // These lines end as on Windows, and the last has no ending at all.
    input = keystrokes(lines).trim_end().replace("\n", "\r\n")
    run = run_command("--level {level} --town 3", input)
    expect run.exit_code == 0 and run.stderr == ""
    expect run.stdout.count("0 beats left") == 1 and run.stdout.count("Everyone is safe!") == 1
  })
}
