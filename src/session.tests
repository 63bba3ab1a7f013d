import random
import ./command { Word }
import ./game { Outcome }
import ./map_reading { expect_true_map }
import ./model { Model, model_after, spelled_out }
import ./puzzle { Puzzle }
import ./random_play { played_at_random }
import ./samples { ids, sketch, triangle }
import ./town { DogId, Town }

fn session_in(town: Town) -> Session {
  game = Game.new(Puzzle.of(town, 9) else panic("the town can be saved"))
  Session { address: Address(1, 0), game, look: :plain, card: Scorecard.new() }
}

fn Session.enter(edit self, line: Str) -> Text { @respond(@read(line)) }

fn session_after(lines: [Str]) -> Session {
  var session = session_in(triangle())
  for line in lines { _ = session.enter(line) }
  session
}

// Types the lines in the triangle, and returns the reply to the last one.
fn last_reply(lines: [Str]) -> Text {
  var session = session_after(lines[..lines.size - 1])
  session.enter(lines[lines.size - 1])
}

test "a beat shows the map, the news and the hawk" {
  reply = last_reply(["a", "b c"])
  expect reply.contains("!D0!---->e0<----!F0!")
  expect reply.ends_with("""
    Beat 2: B and C bark, warning D and F. Calls collide at E!
    Hawk       ~v~  .  TOWN   1 beat left, 5 of 6 warned
    Barks: 3, par 3
    Who barks on beat 3? Ready: B
    """)
}

test "a win" {
  won = "The hawk swoops on empty mounds. Everyone is safe!"
  expect last_reply(["a", "bc", "b"])
    .contains("0 beats left, 6 of 6 warned\nBarks: 4, par 3\n{won}")
  expect last_reply(["a", "bc", "b", "wait"]).starts_with(won)
}

test "a loss names those who were left out, and allows no more beats" {
  lost = """
    The hawk lands, and D, E and F never got the warning.
    Type undo, restart or hint.
    After a hint, a win in this town earns only 1 star.
    """
  expect last_reply(["a", "wait", "wait"]).ends_with(lost)
  expect last_reply(["a", "wait", "wait", "b"]) == lost
}

test "a town that's out of breath with a beat to go says so, and the hint agrees" {
  var session = session_in(sketch(["  1", " 1 1", "0 0 0"]))
  _ = session.enter("a")
  expect session.enter("b c").ends_with("""
    1 beat left, 5 of 6 warned
    Barks: 3, par 3
    Every warned dog is out of breath. Type undo, restart or hint.
    After a hint, a win in this town earns only 1 star.
    """)
  expect follow_hints(edit session) == ["undo", "B", "C"]
}

test "a line that's refused says why, and costs nothing" {
  (line, reply) = each(
    ("b d", "D hasn't been warned yet, so it can't bark."),
    ("b a", "A is out of breath."),
    ("b z", "There's no dog Z in this town. Type help for the commands."),
    ("b b", "Type each barker's letter once, as in \"b d\", or type help."),
  )
  expect last_reply(["a", line]) == reply
  expect last_reply(["a", line, "map"]) == last_reply(["a"])
}

expect last_reply(["wait"]).contains("Beat 1: The town is silent.")
expect last_reply(["a", "bc", "undo"]) == last_reply(["a"])
expect last_reply(["a", "bc", "b", "restart"]) == last_reply(["map"])
expect last_reply(["undo"]) == "There's no beat to take back."
expect last_reply([""]) == "Who barks on beat 1? Ready: A"

// Each `new` or `next` makes a town, so a long list is slow.
type Commands = List<Command> where it.size <= 16

test "any commands get an answer, and a restart puts everything back" (commands: Commands) {
  set_time_limit(120s)
  var session = session_after(["a"])
  for command in commands { expect not session.respond(command).is_blank() }
  expect session.restart() == scene(Game.new(session.game.puzzle), :plain)
}

fn letters(dogs: [DogId]) -> Text {
  dogs.map(dog => "ABCDEFGHIJKLMNOPQRSTUVWXYZ"[dog..dog + 1]).join(" ")
}

// Writes each list such as "A, B and C" as "A B C".
fn unpunctuated(text: Str) -> Text { text.replace(",", "").replace(" and ", " ") }

fn ready_dogs(model: Model) -> List<DogId> {
  model.dogs().filter(dog => model.is_warned[dog] and model.breath[dog] > 0)
}

fn expect_true_report(report: Str, before: Model, number: Int, beat: Beat) {
  barkers = beat.keys().sorted()
  heard = before.barks_heard(barkers)
  warned = before.dogs().filter(dog => heard[dog] == 1)
  confused = before.dogs().filter(dog => heard[dog] >= 2)
  var truth = "{letters(barkers)} {if barkers.size == 1 { "barks" } else { "bark" }} warning "
  truth.add(if warned.is_empty() { "nobody." } else { "{letters(warned)}." })
  if not confused.is_empty() { truth.add(" Calls collide at {letters(confused)}!") }
  if barkers.is_empty() { truth = "The town is silent." }
  expect unpunctuated(report) == "Beat {number}: {truth}"
}

// Expects all that's printed after a command to be right for a game of these beats.
fn expect_true_scene(scene: Str, town: Town, beats: [Beat], last_beat: Int, par: Int) {
  (picture, some(words)) = scene.cut_text(if beats.is_empty() { "\n\n[A2]" } else { "\n\nBeat" })
    else panic("a scene has a caption")
  expect_true_map(picture, town, beats)
  if beats.last() is some(beat) {
    before = model_after(town, beats[..beats.size - 1])
    expect_true_report("Beat{words.cut('\n').0}", before, beats.size, beat)
  } else {
    expect words.contains("\n{letters([town.lookout])} has seen the hawk!\n")
  }

  now = model_after(town, beats)
  unwarned = now.dogs().filter(dog => not now.is_warned[dog])
  left = (last_beat - beats.size).with_noun("beat", "beats")
  question = if unwarned.is_empty() {
    "The hawk swoops on empty mounds. Everyone is safe!"
  } else if beats.size == last_beat {
    "The hawk lands {letters(unwarned)} never got the warning."
  } else if ready_dogs(now).is_empty() {
    "Every warned dog is out of breath."
  } else {
    "Who barks on beat {beats.size + 1}? Ready: {letters(ready_dogs(now))}\n"
  }

  warned = "{town.dogs.size - unwarned.size} of {town.dogs.size} warned"
  barks = "Barks: {beats.flat_map(beat => beat.keys()).size} par {par}"
  expect unpunctuated("{words}\n").contains(" {left} left {warned}\n{barks}\n{question}")
}

test "through barks, slips, undos and restarts, every screen agrees with the model" {
  set_time_limit(120s)
  level = Level(each(1..=last_level))
  var session = Session.new(Address(level, 2)), rng = random.new(level), beats = List<Beat>()
  town = copy session.game.alarm.town
  last_beat = session.game.puzzle.last_beat()
  par = Model.new(town).fewest_barks(last_beat) else panic("the town can be saved")
  for _ in 0..150 {
    now = model_after(town, beats)
    ready = ready_dogs(now)
    barkers = now.dogs().filter(dog => rng.chance(if ready.has(dog) { 0.7 } else { 0.01 }))
    line = match rng.below(12) {
      0 => "restart"
      1..=3 => "undo"
      else => if barkers.is_empty() { "wait" } else { letters(barkers) }
    }

    played = beats.size
    if line == "restart" {
      beats.clear()
    } else if line == "undo" {
      _ = beats.pop()
    } else if played < last_beat
        and now.is_warned.has(false)
        and barkers.all(dog => ready.has(dog)) {
      beats.push(Set.of(barkers))
    }

    reply = session.enter(line)
    shown = session.enter("map")
    if beats.size > played and not model_after(town, beats).is_warned.has(false) {
      stars = if beats.flat_map(beat => beat.keys()).size == par { 3 } else { 2 }
      expect reply == shown.replace("safe!\n", "safe!\nThis win earns {stars} stars.\n")
    } else {
      expect (reply == shown) == (beats.size != played or line == "restart")
    }

    expect_true_scene(shown, town, beats, last_beat, par)
  }
}

// Types each letter in both cases, and goes by the dogs that the prompt lists.
fn expect_true_letters(session: Session) {
  listed = prompt(session.game).cut_text("Ready: ").1 else ""
  for letter in "abcdefghijklmnopqrstuvwxyz".chars.map(letter => "{letter}") {
    capital = letter.upper_ascii()
    expect session.read(capital) == :bark(Set.of(ids(letter)))
    for line in ["{letter}", " {letter}\t"] {
      if spelled_out(letter) is some(word) and listed.contains(capital) {
        var after = copy session
        expect after.enter(line)
          == "\"{letter}\" could mean two things. Type {capital} for the dog, or {word} for the command."
        expect after == session and session.read(line) is not :word(_)
        expect session.read(word) is :word(meant) and meant.name == word
      } else {
        expect session.read(line) == session.read(spelled_out(letter) else capital)
      }
    }
  }
}

// Plays a fresh game at random to its end, and returns each position, beginning with `start`.
fn random_game(start: Session, seed: Int) -> List<Session> {
  var session = copy start, rng = random.new(seed), positions: List<Session> = [start]
  for beat in played_at_random(start.game.alarm.town, start.game.beats_left(), edit rng).beats {
    _ = session.respond(:bark(beat))
    positions.push(session)
  }

  positions
}

test "in any position, a shortcut is refused if its dog is listed, and otherwise is its word" {
  set_time_limit(120s)
  start = Session.new(Address(Level(each(1..=last_level)), 2))
  for seed in 0..20 {
    for session in random_game(start, seed) { expect_true_letters(session) }
  }

  var winner = copy start
  for beat in start.game.puzzle.solution.beats {
    _ = winner.respond(:bark(beat))
    expect_true_letters(winner)
  }
}

test "in any position, with or without help, no reply mentions a hint and hides its price" {
  set_time_limit(120s)
  var start = Session.new(Address(1, 144)), outcomes = Set<Outcome>()
  if each(false, true) { _ = start.enter("answer") }
  lines = Word.all.map(word => "{word.name}") + ["", "a", "z", "b b"]
  for seed in 0..20 {
    for session in random_game(start, seed) {
      for text in lines.map(line => (copy session).enter(line)) + [session.opening()] {
        is_help_with_price = text.contains("a win there earns only 1.")
        if not text.contains("hint") or is_help_with_price { continue }
        expect text.count("hint") == 2 and text.ends_with("""
          Type undo, restart or hint.
          After a hint, a win in this town earns only 1 star.
          """)
        outcomes.add(session.game.outcome())
      }
    }
  }

  // Some of these games ran out of breath, and some were lost.
  expect outcomes.has(:playing) and outcomes.has(:too_late)
}

test "a hint gives the next beat, or says how many to undo" {
  expect last_reply(["hint"]) == "Try having A bark."
  expect last_reply(["a", "c", "hint"]) == "Try having B bark."
  expect last_reply(["a", "b", "b", "hint"])
    == "The town can't be saved from here. Undo 1 beat, and it can."
  expect last_reply(["wait", "a", "hint"])
    == "The town can't be saved from here. Undo 2 beats, and it can."
  expect last_reply(["a", "c", "b", "hint"]) == last_reply(["a", "c", "b", ""])
}

// Does what the printed hints say until the game is won, and returns the lines that were typed.
fn follow_hints(edit session: Session) -> List<Text> {
  var typed = List<Text>()
  for _ in 0..=session.game.puzzle.last_beat() {
    if session.game.outcome() is :saved { break }
    advice = session.enter("hint")
    lines: List<Text> = match advice.words().list() {
      ["Try", "having", ..] => [advice.trim_prefix("Try having ").trim_suffix(" bark.")]
      ["The", "town", "can't", "be", "saved", "from", "here.", "Undo", count, ..] => {
        expect typed.is_empty()  // Only the player's own beats may need taking back.
        List.filled(count.to_int() else panic("a count is a number"), "undo")
      }
      else => panic("a hint either names barkers or says to undo")
    }

    for line in lines { _ = session.enter(line) }
    typed.append(lines)
  }

  expect session.enter("").contains("Everyone is safe!")
  typed
}

test "typing what the hints say wins, where it takes several barkers on a beat" {
  set_time_limit(120s)
  var session = Session.new(Address(Level(each(3..=last_level)), each<u32>(2, 3)))
  typed = follow_hints(edit session)
  expect not typed.has("undo")
  expect session.game.alarm.bark_count() == session.game.puzzle.par()
  expect typed.any(line => line.words().count() >= 3)
}

test "the hints also rescue a player who has barked at random" {
  set_time_limit(120s)
  start = Session.new(Address(Level(each(1..=last_level)), 2))
  var went_back = 0, went_on = 0
  for seed in 0..20 {
    var session = copy random_game(start, seed)[1 + seed % start.game.puzzle.last_beat()]
    if follow_hints(edit session).has("undo") { went_back += 1 } else { went_on += 1 }
  }

  expect went_back > 0 and went_on > 0
}

test "a hint's list can be typed as it's printed, even while A, N and D are ready" {
  var session = Session.new(Address(3, 75))
  for line in ["c", "d f", "b j"] { _ = session.enter(line) }
  expect session.enter("").ends_with("Ready: A D E F G H I K N O")
  expect session.enter("hint") == "Try having H, I and O bark."
  expect session.enter("H, I and O").contains("Beat 4: H, I and O bark,")
  expect not follow_hints(edit session).has("undo")
}

test "a hint can be typed as it's printed, even if its one dog shares a shortcut's letter" {
  set_time_limit(120s)
  (level, number, dog) =
    each((2, 1, "M"), (4, 2, "Q"), (4, 10, "R"), (4, 1, "S"), (4, 27, "U"), (5, 4, "W"))
  var session = Session.new(Address(Level(level), u32(number)))
  expect follow_hints(edit session)[0] == dog
  expect session.game.alarm.bark_count() == session.game.puzzle.par()
}

test "the answer is given from the start, and leaves the game alone" {
  expect last_reply(["wait", "answer"]) == """
    One way to save the town, from the start:
    Beat 1: A barks, warning B and C.
    Beat 2: B barks, warning D and E.
    Beat 3: C barks, warning F.
    """
  expect last_reply(["a", "answer", "hint", "map"]) == last_reply(["a"])
}

// Level 1 once advised "If every dog barks as soon as it can, the hawk wins", which is false in
// this town. It's easily taken to mean the same as today's advice, so this keeps it from returning.
test "level 1 doesn't warn against each dog barking once when it's warned, since that can win" {
  var session = Session.new(Address(1, 14))
  opening = session.opening()
  expect opening.ends_with("Ready: H")
  expect session.enter("h").contains("warning E, G and I.")
  expect session.enter("e g i").contains("warning B, C and D.")  // D has no breath.
  expect session.enter("b c").contains("Everyone is safe!")
  expect not opening.contains("as soon as it can, the hawk wins")
}

test "new keeps the level, and next goes up until the last one" {
  expect last_reply(["a", "new"]) == Session.new(Address(1, 1)).opening()
  expect last_reply(["a", "next"]) == Session.new(Address(2, 0)).opening()

  var session = Session.new(Address(last_level, u32.max_value()))
  expect session.respond(:word(:next)).ends_with(Session.new(Address(last_level, 0)).opening())
}

// Returns what each win earned, for lines that are separated by semicolons.
fn earnings(lines: Str) -> List<Text> {
  var session = session_in(triangle())
  replies = lines.split(';').list().map(line => session.enter(line))
  replies.filter_map(reply => {
    (_, rest) = reply.cut_text("Everyone is safe!\nThis win earns ")
    rest.map(text => "{text.cut('\n').0}")
  })
}

test "a win earns 3 stars at par and 2 over it, and only the winning beat says so" {
  expect earnings("a; b; c") == ["3 stars."]
  expect earnings("a; bc; b; map; ; wait; hint; scores; undo; undo; c; b")
    == ["2 stars.", "3 stars."]
  expect earnings("a; b; b; c") == []
}

test "a win earns 1 star after any help, which undo and restart don't take back" {
  lines = each(
    "hint; a; b; c",
    "answer; a; bc; b",
    "a; b; hint; undo; b; c",
    "wait; hint; restart; a; b; c",
    "wait; wait; wait; hint; restart; a; b; c",
  )
  expect earnings(lines) == ["1 star."]
}

test "once the game is won, the answer is help and a hint isn't" {
  expect earnings("a; b; c; answer; undo; c") == ["3 stars.", "1 star."]
  expect earnings("a; b; c; hint; undo; c") == ["3 stars.", "3 stars."]
}

test "each town keeps its best" {
  expect last_reply(["help", "scores"]) == "Total: 0 stars"
  expect last_reply(["hint", "a", "b", "c", "scores"]) == "Level 1, town 0: 1 star\nTotal: 1 star"
  expect last_reply(["a", "bc", "b", "restart", "a", "b", "c", "answer", "undo", "c", "scores"])
    == "Level 1, town 0: 3 stars\nTotal: 3 stars"
}

test "stars stay when I move on, and help doesn't follow me" {
  (line, town) = each(("new", "Level 1, town 1"), ("next", "Level 2, town 0"))
  var session = session_after(["hint", "a", "b", "c", line])
  for beat in copy session.game.puzzle.solution.beats { _ = session.respond(:bark(beat)) }
  expect session.enter("scores") == "Level 1, town 0: 1 star\n{town}: 3 stars\nTotal: 4 stars"
}

expect last_reply(["help"]).lines().all(line => line.size <= 80)
expect last_reply(["help"]).contains(each("\n  scores ", "Par is the fewest", "2 stars, or 3"))

test "help shows each shortcut beside its word, and how to make its dog bark" {
  text = last_reply(["help"])
  rows = text.lines().map(line => line.words().list().first_items(2).join(" "))
  expect rows.has(each("undo u", "restart r", "wait w", "map m", "scores s", "quit q"))
  expect text.contains("M makes M bark")
  expect text.contains("listed as Ready, the shortcut is refused and changes nothing")
  expect text.contains("acts as its word, as it always does once the game is won or lost")
}

test "a sitting that's resumed from its save before every line goes just as an unbroken one does" (
  seed: u32,
) {
  var rng = random.new(seed), unbroken = Session.new(Address(1, seed)), resumed = copy unbroken
  for _ in 0..30 {
    line = match rng.below(12) {
      0 => rng.choice<Str>(["hint", "answer", "new", "restart"]) else panic("there's a choice")
      1 => rng.choice<Str>(["wait", "scores", "map"]) else panic("there's a choice")
      2 | 3 => "undo"
      else => ""
    }

    plan = unbroken.game.plan()
    command: Command = if line.is_empty() and plan.win.beats.get(plan.beats_kept) is some(beat) {
      :bark(beat)
    } else {
      unbroken.read(line)
    }

    save = json.decode_saved<Save>(json.encode(resumed.save()))
    resumed = Session.resume(save) else panic("a game's own save is allowed")
    expect resumed.respond(command) == unbroken.respond(command)
  }

  expect resumed.save() == unbroken.save()
}

test "a save whose beats break a rule isn't resumed" {
  (lines, is_allowed) = each(
    ("d c g", true),
    ("wait wait wait", true),
    ("c", false),                    // C hasn't been warned.
    ("d d", false),                  // D is out of breath.
    ("z", false),                    // There's no such dog.
    ("d c g wait", false),           // The game is won.
    ("wait wait wait wait", false),  // The hawk has landed.
  )
  beats =
    lines.words().map(line => if parse(line, ready: []) is :bark(beat) { beat } else { Set() })
  expect (Session.resume(Save { ..Session.new(Address(1, 10)).save(), beats }) is not none)
    == is_allowed
}
