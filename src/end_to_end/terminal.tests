// Play on a terminal, and its color.
import server/scenarios { becomes_true, start_command }
import /src/main { keystrokes, run_game, with_game }

test "a terminal gets an answer as each line is typed, and only a terminal gets color"
    with scenarios {
  with_game(() => {
    expect not run_game("").stdout.contains("\u{1b}")

    game = start_command("", has_terminal: true)
    expect becomes_true(1s, () => game.terminal_output().contains("Who barks on beat 1?"))
    game.type_text(keystrokes("wait"))
    expect becomes_true(1s, () => game.terminal_output().contains("Who barks on beat 2?"))
    expect game.terminal_output().contains("\u{1b}[32m[")
    game.type_text(keystrokes("quit"))
    expect game.wait_for_exit(1s) == 0
  })
}

test "a terminal gets no color if NO_COLOR has a value, or if it's dumb" with scenarios {
  (variables, has_color) = each(
    ("", true),
    ("NO_COLOR=", true),
    ("NO_COLOR=1", false),
    ("NO_COLOR=0", false),
    ("TERM=dumb", false),
  )
  with_game(() => {
    game = start_command("{variables} --town 2", has_terminal: true)
    game.type_text(keystrokes("e; undo; restart; map; new; next; quit"))
    expect game.wait_for_exit(1s) == 0

    // Each command but the last draws a map, and so does the opening.
    maps = game.terminal_output().split_text("Hawk ").list()
    expect maps.size == 8
    expect maps[..7].all(text => text.contains("\u{1b}") == has_color)
  })
}
