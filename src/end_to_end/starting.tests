// Which game the options and the save begin with, and when they refuse to start one.
import server/scenarios { CommandResult, read_file }
import /src/main { gist, refusal, run_game, saved_text, town_10_with_save, transcript, with_game }

fn unfinished_at(address: Str) -> Text {
  advice = "Leave out --level and --town to resume it. Typing restart there gives it up."
  "holds an unfinished game at {address}. {advice}"
}

test "a wrong option is refused" with scenarios {
  (arguments, culprit) = each(
    ("--level 0", "--level"),
    ("--level 6", "--level"),
    ("--town -1", "--town"),
    ("--town 4294967296", "--town"),
    ("extra", "operands"),
  )
  with_game(() => {
    run = run_game(arguments, "wait")
    expect run.exit_code == 2 and run.stdout == "" and run.stderr.contains(culprit)
  })
}

test "a random town's number brings it back" with scenarios {
  with_game(() => {
    first = run_game("").stdout
    (_, some(rest)) = first.cut_text("(town ") else panic("the town's number isn't shown")
    expect run_game("--town {rest.cut(')').0}").stdout == first
  })
}

test "a new save starts play as usual, and it resumes at what map would show" with scenarios {
  lines = each("", "d; c h", "d; c; g", "wait; wait; wait")
  options = each("", "--level 1", "--town 10", "--level 1 --town 10")
  with_game(() => {
    unsaved = run_game("--town 10", lines)
    expect run_game(town_10_with_save, lines) == unsaved

    heading = unsaved.stdout.cut_text("\n\n    ").0
    then_map = if lines.is_empty() { "map" } else { "{lines}; map" }
    map = transcript("--town 10", then_map).trim_prefix(unsaved.stdout)
    expect run_game("{options} --save game") == CommandResult { stdout: "{heading}\n{map}" }
  })
}

test "options that all match my save resume it, and leave it as it was" with scenarios {
  options = each("--level 2", "--town 10", "--level 2 --town 10")
  with_game(() => {
    _ = run_game(town_10_with_save, "hint; d; c; g; next; wait")
    before = saved_text()
    opening = run_game("{options} --save game").stdout
    expect opening.contains("Second Wind (town 10)") and opening.contains("Who barks on beat 2?")
    expect saved_text() == before
  })
}

test "sittings played by shortcuts are resumed by the level or the town alone" with scenarios {
  with_game(() => {
    expect gist("--level 3 --town 86 --save game.save", "w; r; e; i; w; u; j; w; u; s") == """
      Level 3 of 5: The Long Way Round (town 86)
      Barks: 0, par 7
      Beat 1: The town is silent.
      Barks: 0, par 7
      Barks: 0, par 7
      Beat 1: E barks, warning A, B, F and I.
      Barks: 1, par 7
      Beat 2: I barks, warning J, M and N.
      Barks: 2, par 7
      Beat 3: The town is silent.
      Barks: 2, par 7
      Beat 2: I barks, warning J, M and N.
      Barks: 2, par 7
      Beat 3: J barks, warning G, K and O.
      Barks: 3, par 7
      Beat 4: The town is silent.
      Barks: 3, par 7
      Beat 3: J barks, warning G, K and O.
      Barks: 3, par 7
      Total: 0 stars
      """

    expect gist("--level 3 --save game.save", "u; j; g o; h p; s") == """
      Level 3 of 5: The Long Way Round (town 86)
      Beat 3: J barks, warning G, K and O.
      Barks: 3, par 7
      Beat 2: I barks, warning J, M and N.
      Barks: 2, par 7
      Beat 3: J barks, warning G, K and O.
      Barks: 3, par 7
      Beat 4: G and O bark, warning C, H and P.
      Barks: 5, par 7
      Beat 5: H and P bark, warning D, L and Q.
      Barks: 7, par 7
      This win earns 3 stars.
      Level 3, town 86: 3 stars
      Total: 3 stars
      """

    expect gist("--town 86 --save game.save", "r; e; s") == """
      Level 3 of 5: The Long Way Round (town 86)
      Beat 5: H and P bark, warning D, L and Q.
      Barks: 7, par 7
      Barks: 0, par 7
      Beat 1: E barks, warning A, B, F and I.
      Barks: 1, par 7
      Level 3, town 86: 3 stars
      Total: 3 stars
      """

    expect run_game("--town 10 --save game.save", "d; c; g; s; q")
      == refusal("game.save", unfinished_at("level 3, town 86"))
    _ = gist("--save game.save", "restart")

    expect gist("--town 10 --save game.save", "d; c; g; s; q") == """
      Level 1 of 5: Take Turns (town 10)
      Barks: 0, par 3
      Beat 1: D barks, warning B, C, E, H and I.
      Barks: 1, par 3
      Beat 2: C barks, warning A and G.
      Barks: 2, par 3
      Beat 3: G barks, warning F.
      Barks: 3, par 3
      This win earns 3 stars.
      Level 1, town 10: 3 stars
      Level 3, town 86: 3 stars
      Total: 6 stars
      """
  })
}

test "after a restart, an option that doesn't match starts afresh, and that town is saved"
    with scenarios {
  (options, heading) = each(
    ("--level 2 --town 9", "Second Wind (town 9)"),
    ("--level 1 --town 10", "Take Turns (town 10)"),
    ("--town 9", "Take Turns (town 9)"),
    ("--level 1", "Take Turns (town "),
    ("--level 3", "The Long Way Round (town "),
  )
  with_game(() => {
    _ = run_game("--level 2 --town 10 --save game", "l; restart")
    opening = run_game("{options} --save game").stdout
    expect opening.contains("Barks: 0,") and not opening.contains("Second Wind (town 10)")
    expect opening.contains(heading)
    expect opening.contains("(town 10)") == options.contains("--town 10")
    expect run_game("--save game").stdout == opening
  })
}

test "running the same command after next is refused, until that town is won" with scenarios {
  set_time_limit(120s)
  with_game(() => {
    _ = transcript("--level 3 --town 1193 --save game.save", "next; f; e k")
    before = read_file("game.save")
    expect run_game("--level 3 --save game.save", "wait")
      == refusal("game.save", unfinished_at("level 4, town 1193"))
    expect read_file("game.save") == before

    expect gist("--save game.save", "d o; c n p; b m; r; R") == """
      Level 4 of 5: Crosstalk (town 1193)
      Beat 2: E and K bark, warning D, J, O and P.
      Barks: 3, par 11
      Beat 3: D and O bark, warning C, N, S and T.
      Barks: 5, par 11
      Beat 4: C, N and P bark, warning B, H, M and U. Calls collide at I!
      Barks: 8, par 11
      Beat 5: B and M bark, warning A, G, I and R.
      Barks: 10, par 11
      Beat 6: R barks, warning L and Q.
      Barks: 11, par 11
      This win earns 3 stars.
      """

    expect transcript("--town 10 --save game.save", "d; c; g; s; q").ends_with("""
      Level 1, town 10: 3 stars
      Level 4, town 1193: 3 stars
      Total: 6 stars
      Keep an eye on the sky.\n
      """)
  })
}

test "no options cost me a star, my help or an unfinished game" with scenarios {
  set_time_limit(120s)
  (lines, is_unfinished) = each(
    ("map", false),
    ("d; undo", false),
    ("d; c; g", false),
    ("wait; wait; wait; restart", false),
    ("d", true),
    ("wait", true),
    ("wait; wait; wait", true),
    ("d; c; g; undo", true),
  )
  level = each("", "--level 1", "--level 2")
  town = each("", "--town 10", "--town 9")
  with_game(() => {
    _ = transcript("--town 9 --save game", "hint; h; e; d f; new; {lines}")
    before = saved_text()
    run = run_game("{level} {town} --save game")
    is_elsewhere = level == "--level 2" or town == "--town 9"
    if is_elsewhere and is_unfinished {
      expect run == refusal("game", unfinished_at("level 1, town 10"))
    } else {
      expect run.exit_code == 0 and run.stdout.contains("Take Turns (town 10)") != is_elsewhere
    }

    expect (saved_text() == before) == (is_unfinished or not is_elsewhere)
    (_, some(card)) = before.cut_text(`"card":`) else panic("a save has a scorecard")
    expect saved_text().ends_with(card)
  })
}
