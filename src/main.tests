// These tests run the real main on a simulated machine.
import server/scenarios { becomes_true, run_command, start_command }
import ./puzzle { generate, last_level }
import ./town { name }

fn with_game(scene: fn()) { scenarios.run(main, autostart: false, scene) }

test "typing the schedule that set the hawk's arrival wins on the last beat" with scenarios {
  level = Level(each(1..=last_level))
  solution = generate(level, 3).solution
  lines = solution.beats.map(beat => beat.map(dog => "{name(dog)}").join(" "))
  with_game(() => {
    run = run_command("--level {level} --town 3", input: lines.join("\r\n"))
    expect run.exit_code == 0 and run.stderr == ""
    expect run.stdout.count("0 beats left") == 1 and run.stdout.count("Everyone is safe!") == 1
  })
}

const readme: [u8] = embed "../README.md"

test "README.md's example is what the game prints" with scenarios {
  with_game(() => {
    printed = run_command("--level 1 --town 2", input: "e\nb c h\nd f\n").stdout
    last_scene = printed.lines().last_items(15)[..14]
    indented = last_scene.map(line => if line.is_empty() { "" } else { "    {line}" })
    expect readme.contains("goes wrong:\n\n{indented.join("\n")}\n\n")
  })
}

test "quit stops reading" with scenarios {
  with_game(() => {
    run = run_command("--town 3", input: "quit\nhelp\n")
    expect run.exit_code == 0 and run.stdout.ends_with("Keep an eye on the sky.\n")
  })
}

test "a random town's number brings it back" with scenarios {
  with_game(() => {
    first = run_command("").stdout
    (_, some(rest)) = first.cut_text("(town ") else panic("the town's number isn't shown")
    expect run_command("--town {rest.cut(')').0}").stdout == first
  })
}

test "a wrong option is refused" with scenarios {
  arguments = each("--level 0", "--level 6", "--town -1", "--town 4294967296", "extra")
  with_game(() => {
    run = run_command(arguments)
    expect run.exit_code == 2 and run.stdout == ""
  })
}

test "a terminal gets an answer as each line is typed, and only a terminal gets color"
    with scenarios {
  with_game(() => {
    expect not run_command("").stdout.contains("\u{1b}")

    game = start_command("", has_terminal: true)
    expect becomes_true(1s, () => game.terminal_output().contains("Who barks on beat 1?"))
    game.type_text("wait\n")
    expect becomes_true(1s, () => game.terminal_output().contains("Who barks on beat 2?"))
    expect game.terminal_output().contains("\u{1b}[32m[")
    game.type_text("quit\n")
    expect game.wait_for_exit(1s) == 0
  })
}

test "a terminal gets no color if NO_COLOR has a value, or if it's dumb" with scenarios {
  (variables, has_color) = each(
    ("", true),
    ("NO_COLOR=", true),
    ("NO_COLOR=1", false),
    ("NO_COLOR=0", false),
    ("TERM=dumb", false),
  )
  with_game(() => {
    game = start_command("{variables} --town 2", has_terminal: true)
    game.type_text("e\nundo\nrestart\nmap\nnew\nnext\nquit\n")
    expect game.wait_for_exit(1s) == 0

    // Each command but the last draws a map, and so does the opening.
    maps = game.terminal_output().split_text("Hawk ").list()
    expect maps.size == 8
    expect maps[..7].all(text => text.contains("\u{1b}") == has_color)
  })
}
