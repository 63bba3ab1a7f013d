// These tests run the real main on a simulated machine.
import tasks
import server/scenarios {
  CommandResult, becomes_true, read_file, run_command, set_disk_fault, start_command, write_file,
}
import ./puzzle { last_level }
import ./town { name }

pub fn with_game(scene: fn()) { scenarios.run(main, autostart: false, scene) }

// Tests write the lines that are typed with "; " between them, as in "d; c h; undo". So "d; ; c"
// has a blank line, and "" has no lines at all.
pub fn keystrokes(lines: Str) -> Text {
  if lines.is_empty() { "" } else { "{lines.replace("; ", "\n")}\n" }
}

pub fn run_game(options: Str, lines: Str = "") -> CommandResult {
  run_command(options, input: keystrokes(lines))
}

// Returns all that's printed in a sitting, which has to end without an error.
pub fn transcript(options: Str, lines: Str) -> Text {
  run = run_game(options, lines)
  expect run.exit_code == 0 and run.stderr == ""
  run.stdout
}

// Headings, beats, counts of barks, stars and hints begin with these.
const gist_prefixes: [Str] = [
  "Level ", "Beat ", "Barks: ", "This win ", "Total: ", "Try ", "The town ",
]

// Returns just the lines of the transcript that tell how the sitting went.
pub fn gist(options: Str, lines: Str) -> Text {
  printed = transcript(options, lines)
  printed.lines().filter(line => gist_prefixes.any(prefix => line.starts_with(prefix))).join("\n")
}

// Par in this town is "d; c; g".
pub const town_10_with_save = "--level 1 --town 10 --save game"

// What `--save game` has written.
pub fn saved_text() -> Text { read_file("game") else panic("there's a save") }

pub fn refusal(file: Str, reason: Str) -> CommandResult {
  CommandResult { exit_code: 2, stderr: "bark: {file} {reason}\n" }
}

pub fn unfinished_at(address: Str) -> Text {
  advice = "Leave out --level and --town to resume it. Typing restart there gives it up."
  "holds an unfinished game at {address}. {advice}"
}

test "typing the schedule that set the hawk's arrival wins on the last beat" with scenarios {
  level = Level(each(1..=last_level))
  solution = generate(level, 3).solution
  lines = solution.beats.map(beat => beat.map(dog => "{name(dog)}").join(" ")).join("; ")
  with_game(() => {
    // These lines end as on Windows, and the last has no ending at all.
    input = keystrokes(lines).trim_end().replace("\n", "\r\n")
    run = run_command("--level {level} --town 3", input)
    expect run.exit_code == 0 and run.stderr == ""
    expect run.stdout.count("0 beats left") == 1 and run.stdout.count("Everyone is safe!") == 1
  })
}

pub const readme: [u8] = embed "../README.md"

test "README.md's example is what the game prints" with scenarios {
  with_game(() => {
    printed = run_game("--level 1 --town 2", "e; b c h; d f").stdout
    last_scene = printed.lines().last_items(16)
    indented = last_scene.map(line => if line.is_empty() { "" } else { "    {line}" })
    expect readme.contains("goes wrong:\n\n{indented.join("\n")}\n\n")
  })
}

test "a terminal gets an answer as each line is typed, and only a terminal gets color"
    with scenarios {
  with_game(() => {
    expect not run_game("").stdout.contains("\u{1b}")

    game = start_command("", has_terminal: true)
    expect becomes_true(1s, () => game.terminal_output().contains("Who barks on beat 1?"))
    game.type_text(keystrokes("wait"))
    expect becomes_true(1s, () => game.terminal_output().contains("Who barks on beat 2?"))
    expect game.terminal_output().contains("\u{1b}[32m[")
    game.type_text(keystrokes("quit"))
    expect game.wait_for_exit(1s) == 0
  })
}

test "a terminal gets no color if NO_COLOR has a value, or if it's dumb" with scenarios {
  (variables, has_color) = each(
    ("", true),
    ("NO_COLOR=", true),
    ("NO_COLOR=1", false),
    ("NO_COLOR=0", false),
    ("TERM=dumb", false),
  )
  with_game(() => {
    game = start_command("{variables} --town 2", has_terminal: true)
    game.type_text(keystrokes("e; undo; restart; map; new; next; quit"))
    expect game.wait_for_exit(1s) == 0

    // Each command but the last draws a map, and so does the opening.
    maps = game.terminal_output().split_text("Hawk ").list()
    expect maps.size == 8
    expect maps[..7].all(text => text.contains("\u{1b}") == has_color)
  })
}
