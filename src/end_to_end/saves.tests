// The save file: its layout, and what happens when it's damaged or in use, or the disk fails.
import tasks
import server/scenarios { becomes_true, read_file, set_disk_fault, start_command, write_file }
import /src/main {
  keystrokes, refusal, run_game, saved_text, town_10_with_save, transcript, with_game,
}

// Players have files like this one, so if its tests fail, mend the code and not the text.
const old_save = `{"place":{"level":1,"town_number":10},"beats":[[3],[2]],"card":{"best":[`
  + `[{"level":2,"town_number":1},2],[{"level":1,"town_number":19},3],`
  + `[{"level":1,"town_number":9},2]],"helped":[{"level":1,"town_number":10}]}}`

test "an old save resumes with its stars and help, and is written the same way" with scenarios {
  with_game(() => {
    write_file("game", old_save)
    printed = transcript("--save game", "g; scores")
    expect printed.contains("Who barks on beat 3? Ready: B G H I") and printed.ends_with("""
      This win earns 1 star.
      Type next to go on, or new for another town like this one.
      Level 1, town 9: 2 stars
      Level 1, town 10: 1 star
      Level 1, town 19: 3 stars
      Level 2, town 1: 2 stars
      Total: 8 stars\n
      """)

    with_beat = old_save.replace("[[3],[2]]", "[[3],[2],[6]]")
    expect saved_text() == with_beat.replace("},2]]", `},2],[{"level":1,"town_number":10},1]]`)
  })
}

test "an old save whose beats are swapped is refused" with scenarios {
  with_game(() => {
    write_file("bad.save", old_save.replace("[[3],[2]]", "[[2],[3]]"))
    expect run_game("--town 9 --save bad.save", "h")
      == refusal("bad.save", "holds beats that the rules don't allow")
  })
}

test "a file that isn't a save is left alone, with no lock beside it" with scenarios {
  with_game(() => {
    write_file("shopping.txt", "eggs\nmilk\n")
    expect run_game("--level 1 --town 10 --save shopping.txt", "d")
      == refusal("shopping.txt", "isn't a whole save")
    expect read_file("shopping.txt") == "eggs\nmilk\n" and read_file("shopping.txt.lock") is none
  })
}

test "a save that's cut short anywhere, or has more after it, is refused" with scenarios {
  with_game(() => {
    _ = run_game(town_10_with_save, "hint; d; c; g")
    whole = saved_text()
    for damaged in List.filled_by(whole.size, size => "{whole[..size]}") + ["{whole}{whole}"] {
      write_file("game", damaged)
      expect run_game(town_10_with_save, "d") == refusal("game", "isn't a whole save")
      expect saved_text() == damaged
    }
  })
}

test "a save that no game could have written is refused, whichever town I ask for" with scenarios {
  (good, bad, reason) = each(
    ("[[3],[2],[6]]", "[[2],[3],[6]]", "holds beats that the rules don't allow"),
    ("[[3],[2],[6]]", "[[3],[2],[6],[]]", "holds beats that the rules don't allow"),
    ("[[3],[2],[6]]", "[[3,3],[2],[6]]", "isn't a whole save"),
    ("[[3],[2],[6]]", "[[26]]", "isn't a whole save"),
    (`"beats":[[3],[2],[6]],`, "", "isn't a whole save"),
    (`,"helped":[]`, "", "isn't a whole save"),
    (`"level":1`, `"level":6`, "isn't a whole save"),
    ("},3]", "},4]", "isn't a whole save"),
  )
  options = each("--save game", "--town 9 --save game")
  with_game(() => {
    _ = run_game(town_10_with_save, "d; c; g")
    damaged = saved_text().replace(good, bad)
    write_file("game", damaged)
    expect run_game(options) == refusal("game", reason)
    expect saved_text() == damaged
  })
}

test "a save that's in use is refused until that game ends, and other saves aren't" with scenarios {
  with_game(() => {
    first = start_command(town_10_with_save)
    first.type_text(keystrokes("d"))
    expect becomes_true(1s, () => first.stdout().contains("Barks: 1,"))
    before = saved_text()
    expect run_game("--town 9 --save game") == refusal("game", "is in use by another game")
    expect saved_text() == before
    expect run_game("--save other").exit_code == 0

    first.signal(:kill)
    expect first.wait_for_exit(1s) is not none
    expect run_game("--save game").stdout.contains("Barks: 1,")
  })
}

test "of games that start at once, each keeps its stars or is refused" with scenarios {
  set_time_limit(120s)
  wins: [(Str, Str)] = [("9", "h; e; d f"), ("10", "d; c; g"), ("19", "h; d; e")]
  with_game(() => {
    runs = simulate(only: [], () => tasks.map(wins, ((town, lines)) => {
      run_game("--town {town} --save game", lines)
    }))

    scores = run_game("--save game", "scores").stdout
    expect runs.any(run => run.exit_code == 0)
    for at, run in runs {
      expect run.exit_code == 0 or run == refusal("game", "is in use by another game")
      expect scores.contains("town {wins[at].0}: 3 stars") == (run.exit_code == 0)
    }
  })
}

test "a save that can't be written stops the game before the introduction" with scenarios {
  is_new = each(true, false)
  with_game(() => {
    if not is_new { _ = run_game(town_10_with_save, "d") }
    before = read_file("game")
    set_disk_fault(:full)
    run = run_game(town_10_with_save)
    expect run.exit_code == 2 and run.stdout == "" and run.stderr.contains("game can't be written")
    expect read_file("game") == before
  })
}

test "if the disk fills up later, no reply is printed that the save lacks" with scenarios {
  line = each("c", "hint", "answer", "undo", "new")
  with_game(() => {
    game = start_command(town_10_with_save)
    game.type_text(keystrokes("d"))
    expect becomes_true(1s, () => game.stdout().contains("Barks: 1,"))
    (shown, before) = (game.stdout(), saved_text())
    set_disk_fault(:full)
    game.type_text(keystrokes(line))
    expect game.wait_for_exit(1s) == 2 and game.stderr().contains("game can't be written")
    expect game.stdout() == shown and saved_text() == before
  })
}

// Each line changes the save, and each reply has one line that begins with one of `reply_marks`.
const eventful: [Str] = ["d", "c", "g", "new", "hint"]
const reply_marks: [Str] = ["Barks: ", "Try "]

test "whatever stops the game, its save has the last reply shown or the next one" with scenarios {
  set_time_limit(120s)
  with_game(() => {
    // This is what the file holds before each reply, the opening included, and after the last.
    var saves: List<Text?> = [none]
    for count in 0..=eventful.size {
      name = "after_{count}"
      _ = run_game("--town 10 --save {name}", eventful[..count].join("; "))
      saves.push(read_file(name))
    }

    run = simulate(() => run_game(town_10_with_save, eventful.join("; ")))
    shown = run.stdout.lines().count(line => reply_marks.any(mark => line.starts_with(mark)))
    expect saves[shown..].first_items(2).has(read_file("game"))
    expect run_game("--save game").exit_code == 0
  })
}
