import ./command { parse }
import ./puzzle { Puzzle }
import ./samples { triangle }

fn session_after(lines: [Str]) -> Session {
  puzzle = Puzzle.of(triangle(), 9) else panic("the triangle can be saved")
  var session = Session { level: 1, town_number: 0, game: Game.new(puzzle) }
  for line in lines { _ = session.respond(parse(line)) }
  session
}

// Returns the answer to the last line.
fn answer_to(lines: [Str]) -> Text {
  var session = session_after(lines[..lines.size - 1])
  session.respond(parse(lines[lines.size - 1]))
}

test "a beat shows the map, the news and the hawk" {
  answer = answer_to(["a", "b c"])
  expect answer.contains("!D0!---->e0<----!F0!")
  expect answer.ends_with("""
    Beat 2: B and C bark, warning D and F. Calls collide at E!
    Hawk       ~v~  .  TOWN   1 beat left, 5 of 6 warned
    Who barks on beat 3? Ready: B
    """)
}

test "a win" {
  won = "The hawk swoops on empty mounds. Everyone is safe!"
  expect answer_to(["a", "bc", "b"]).contains("0 beats left, 6 of 6 warned\n{won}")
  expect answer_to(["a", "bc", "b", "wait"]).starts_with(won)
}

test "a loss names those who were left out, and allows no more beats" {
  lost = "The hawk lands, and D, E and F never got the warning.\nType undo or restart."
  expect answer_to(["a", "wait", "wait"]).ends_with(lost)
  expect answer_to(["a", "wait", "wait", "b"]) == lost
}

test "a line that's refused says why, and costs nothing" {
  (line, answer) = each(
    ("b d", "D hasn't been warned yet, so it can't bark."),
    ("b a", "A is out of breath."),
    ("b z", "There's no dog Z in this town. Type help for the commands."),
    ("b b", "Type each barker's letter once, as in \"b d\", or type help."),
  )
  expect answer_to(["a", line]) == answer
  expect answer_to(["a", line, "map"]) == answer_to(["a"])
}

expect answer_to(["wait"]).contains("Beat 1: The town is silent.")
expect answer_to(["a", "bc", "undo"]) == answer_to(["a"])
expect answer_to(["a", "bc", "b", "restart"]) == answer_to(["map"])
expect answer_to(["undo"]) == "There's no beat to take back."
expect answer_to([""]) == "Who barks on beat 1? Ready: A"
expect answer_to(["help"]).lines().all(line => line.size <= 80)

test "any commands get an answer, and a restart puts everything back" (commands: List<Command>) {
  var session = session_after(["a"])
  for command in commands { expect not session.respond(command).is_blank() }
  expect session.restart() == answer_to(["map"])
}
