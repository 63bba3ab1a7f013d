// What a typed line means: dogs, a command's word or its shortcut.
import server/scenarios { read_file }
import /src/main { gist, run_game, saved_text, transcript, with_game }
import /src/model { spelled_out }

test "dogs may be listed or run together, and capitals work for dogs and words" with scenarios {
  with_game(() => {
    expect gist("--level 1 --town 2", "E; B, C and H; df; UNDO; f,d; Restart") == """
      Level 1 of 5: Take Turns (town 2)
      Barks: 0, par 4
      Beat 1: E barks, warning B, C and H.
      Barks: 1, par 4
      Beat 2: B, C and H bark, warning A, D, F and I.
      Barks: 4, par 4
      Beat 3: D and F bark, warning nobody. Calls collide at G!
      Barks: 6, par 4
      Beat 2: B, C and H bark, warning A, D, F and I.
      Barks: 4, par 4
      Beat 3: D and F bark, warning nobody. Calls collide at G!
      Barks: 6, par 4
      Barks: 0, par 4
      """
  })
}

test "each line that's refused says why, and par can still be made" with scenarios {
  with_game(() => {
    printed = transcript("--level 1 --town 10", "d; c d; e; c bark; bc h; c C; m,; c; g")
    reasons = """
      D is out of breath.
      E is out of breath.
      Type each barker's letter once, as in "b d", or type help.
      Type each barker's letter once, as in "b d", or type help.
      Type each barker's letter once, as in "b d", or type help.
      There's no dog M in this town. Type help for the commands.\n
      """
    expect printed.contains("Ready: B C H I\n{reasons}") and printed.contains("earns 3 stars.")
    expect printed.replace(reasons, "") == transcript("--level 1 --town 10", "d; c; g")
  })
}

test "? prints the help, and EXIT quits" with scenarios {
  with_game(() => {
    opening = transcript("--level 1 --town 10", "")
    win = transcript("--level 1 --town 10", "d; c; g").trim_prefix(opening)
    help = """
      Warn every dog before the hawk lands. It can always be done.
      - A bark reaches the next mounds along the lines. It can't cross a ridge.
      - A dog is warned on a beat when exactly one bark reaches it. Two or more
        collide, and it learns nothing.
      - A dog can bark from the beat after it's warned.
      - The number on a mound is how many barks its dog has left.
      - Par is the fewest barks that can save the town in time. Every bark counts.
      - A win earns 2 stars, or 3 if it makes par. Once hint or answer has helped
        you in a town, a win there earns only 1. Each town keeps its best.

        b d        make B and D bark together (bd works too)
        wait    w  let a beat pass in silence
        undo    u  take back the last beat
        restart r  take back every beat
        hint       suggest a beat, or say how far to go back
        answer     show a schedule that saves the town
        map     m  show the town again
        scores  s  list the stars that each town has earned
        new        play another town at this level
        next       go on to the next level
        help       show the rules and this list
        quit    q  leave the game, as exit does too

      A command's word wins over dogs that spell it, even in capitals, so hint is
      always a hint. Type h i n t to make those four dogs bark.

      A shortcut is a lowercase letter alone on a line. While the dog with that
      letter is listed as Ready, the shortcut is refused and changes nothing. Type
      the word or the capital: map shows the map, and M makes M bark. Otherwise a
      shortcut acts as its word, as it always does once the game is won or lost.

      [A2] warned, 2 barks left   (b1) not warned   !C1! just warned   >d1< collision
      ---- in earshot             **** a bark       ^^^^ ridge
      """
    expect transcript("-l 1 -t 10", "?; d; c; g; EXIT; map")
      == "{opening}{help}\n{win}Keep an eye on the sky.\n"
  })
}

test "quit stops reading" with scenarios {
  line = each("quit", "exit", "q")
  with_game(() => {
    run = run_game("--town 3", "{line}; help")
    expect run.exit_code == 0 and run.stdout.ends_with("Keep an eye on the sky.\n")
  })
}

test "next in the last town of the last level goes on to town 0" with scenarios {
  set_time_limit(120s)
  with_game(() => {
    printed = transcript("--level 5 --town 4294967295", "wait; next; undo")
    expect printed.contains("""
      Who barks on beat 2? Ready: B
      That was the last level, but the prairie is wide.

      Level 5 of 5: The Whole Prairie (town 0)
      """)
    expect printed.ends_with("""
      Barks: 0, par 15
      Who barks on beat 1? Ready: Z
      There's no beat to take back.\n
      """)
  })
}

test "hint is the command even while its dogs are ready, and help says what to type"
    with scenarios {
  set_time_limit(120s)
  (line, stars) = each(("hint; H I N T", "1 star"), ("h i n t", "3 stars"))
  with_game(() => {
    printed = transcript("--level 4 --town 1733", "help; o; {line}; c r; b q; l; scores")
    expect printed.contains("Beat 2: H, I, N and T bark,")
    expect printed.contains("This win earns {stars}.")
    expect printed.ends_with("Level 4, town 1733: {stars}\nTotal: {stars}\n")
    expect printed.contains("A command's word wins") and printed.contains("h i n t")
  })
}

test "shortcuts print and save just what their words do" with scenarios {
  set_time_limit(120s)
  (options, lines) = each(
    ("--level 1 --town 10", "u; d; w; u; m; c; g; s; q; map"),
    ("--level 1 --town 19", "w; w; w; w; u; r; h; d; e; w; m;   s ; u; q"),
    ("--level 1 --town 10", "d; c; g; r; w; w; w; m; s; q"),
    // This town has a dog for each letter. None is warned at first, and then the game is lost.
    (
      "--level 5 --town 28",
      "w; u; w; m; s; r; x; R; wait; wait; wait; wait; w; m; s; u; wait; q; map",
    ),
  )
  words = lines.split_text("; ").list().map(line => spelled_out(line.trim()) else line).join("; ")
  with_game(() => {
    run = run_game("{options} --save game", lines)
    expect run.exit_code == 0
    expect run == run_game("{options} --save other", words)
    expect read_file("other") == saved_text()
  })
}

test "a line that only looks like a shortcut is read as dogs" with scenarios {
  with_game(() => {
    run = run_game("--level 1 --town 10", "d u; d; uu; u 2; n; z; a; m; undo; s")
    expect run.stdout.contains("Ready: D\nThere's no dog U in this town.")
    expect run.stdout.contains("""
      Who barks on beat 2? Ready: B C H I
      Type each barker's letter once, as in "b d", or type help.
      Type each barker's letter once, as in "b d", or type help.
      There's no dog N in this town. Type help for the commands.
      There's no dog Z in this town. Type help for the commands.
      A hasn't been warned yet, so it can't bark.
      """)
    expect run.stdout.count("Beat 1: D barks") == 2
    expect run.exit_code == 0 and run.stdout.ends_with("Ready: D\nTotal: 0 stars\n")
  })
}

test "a shortcut whose dog is ready prints one line, and leaves the save as it was" with scenarios {
  set_time_limit(120s)
  (options, letter) = each(
    ("--level 2 --town 1", "m"),
    ("--level 4 --town 2", "q"),
    ("--level 4 --town 10", "r"),
    ("--level 4 --town 1", "s"),
    ("--level 4 --town 27", "u"),
    ("--level 5 --town 4", "w"),
  )
  (capital, word) = (letter.upper_ascii(), spelled_out(letter) else panic("it's a shortcut"))
  with_game(() => {
    opening = transcript("{options} --save game", "wait")
    before = saved_text()
    expect transcript("{options} --save other", "wait; {letter}; ") == """
      {opening}"{letter}" could mean two things. Type {capital} for the dog, or {word} for the command.
      Who barks on beat 2? Ready: {capital}\n
      """
    expect read_file("other") == before
    expect transcript("--save other", "{letter}; {capital}").contains("Beat 2: {capital} barks")
  })
}

test "q doesn't quit while Q is ready, and does once the game is won" with scenarios {
  with_game(() => {
    printed = transcript("--level 3 --town 255", "b; c; g h; i l n; q; Q; s; q; map")
    expect printed.contains("""
      Who barks on beat 5? Ready: A B D E F I K M O Q
      "q" could mean two things. Type Q for the dog, or quit for the command.\n\n
      """)
    expect printed.ends_with(
      "Level 3, town 255: 3 stars\nTotal: 3 stars\nKeep an eye on the sky.\n"
    )
  })
}

test "r and u take back no beat while R and U are ready" with scenarios {
  with_game(() => {
    (town, beats) = ("--level 4 --town 1193", "f; e k; d o; c n p; b m")
    before = transcript(town, beats)
    after = transcript(town, "{beats}; map; R; undo").trim_prefix(before)
    expect before.ends_with("Ready: A B H I J R T U\n")
      and after.contains("This win earns 3 stars.")
    expect transcript(town, "{beats}; r;   u ; m; R; u") == """
      {before}"r" could mean two things. Type R for the dog, or restart for the command.
      "u" could mean two things. Type U for the dog, or undo for the command.
      {after}
      """
  })
}

test "a shortcut is refused just while its dog is listed, so never after a loss" with scenarios {
  set_time_limit(120s)
  with_game(() => {
    printed =
      transcript("--level 5 --town 28", "x; w; q; s; r; R; m; s; W; wait; wait; wait; r; q; map")
    expect printed.contains("""
      Who barks on beat 2? Ready: Q R W X Y
      "w" could mean two things. Type W for the dog, or wait for the command.
      "q" could mean two things. Type Q for the dog, or quit for the command.
      Total: 0 stars
      "r" could mean two things. Type R for the dog, or restart for the command.\n\n
      """)
    expect printed.contains("""
      Who barks on beat 3? Ready: M N Q S W X Y
      "m" could mean two things. Type M for the dog, or map for the command.
      "s" could mean two things. Type S for the dog, or scores for the command.\n\n
      """)
    expect printed.contains("Beat 3: W barks, warning nobody.")
      and printed.count("The hawk lands") == 1
    expect printed.ends_with("Who barks on beat 1? Ready: X\nKeep an eye on the sky.\n")
  })
}
