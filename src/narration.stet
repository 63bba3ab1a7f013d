// The game's words. Nothing here changes a game.
import ./alarm { Alarm, News, Refusal, is_safe }
import ./command { Word }
import ./game { Game, can_be_saved }
import ./picture { Look, draw, legend }
import ./scorecard { Scorecard, Stars }
import ./town { DogId, dog_named, name }

pub const introduction = """
  ONE BARK AT A TIME
  A hawk is coming, and only one prairie dog has seen it. Warn the whole town.
  On each beat, type the letters of the dogs that bark, such as "a" or "b d".
  A dog that hears one bark is warned. A dog that hears two learns nothing.
  Type help for the rest.
  """

const rules = """
  Warn every dog before the hawk lands. It can always be done.
  - A bark reaches the next mounds along the lines. It can't cross a ridge.
  - A dog is warned on a beat when exactly one bark reaches it. Two or more
    collide, and it learns nothing.
  - A dog can bark from the beat after it's warned.
  - The number on a mound is how many barks its dog has left.
  - Par is the fewest barks that can save the town in time. Every bark counts.
  - A win earns 2 stars, or 3 if it makes par. Once hint or answer has helped
    you in a town, a win there earns only 1. Each town keeps its best.
  """

const typing_notes = """
  A command's word wins over dogs that spell it, even in capitals, so hint is
  always a hint. Type h i n t to make those four dogs bark.

  A shortcut is a lowercase letter alone on a line. While the dog with that
  letter is listed as Ready, the shortcut is refused and changes nothing. Type
  the word or the capital: map shows the map, and M makes M bark. Otherwise a
  shortcut acts as its word, as it always does once the game is won or lost.
  """

// An alias is only mentioned if dogs could spell it, since it would win over them.
fn help_row(word: Word) -> Text {
  row = "  {word.name.pad_end(7)} {word.shortcut else " "}  {word.meaning}"
  if word.alias is some(alias) and alias.bytes.all(letter => dog_named(letter) is not none) {
    return "{row}, as {alias} does too"
  }

  row
}

pub fn help() -> Text {
  var text = "{rules}\n\n  b d        make B and D bark together (bd works too)\n"
  for word in Word.all { text.add("{help_row(word)}\n") }

  "{text}\n{typing_notes}\n\n{legend}"
}

// Returns "A", "A and B" or "A, B and C".
pub fn listed(dogs: [DogId]) -> Text {
  var names = dogs.map(dog => "{name(dog)}")
  last = names.pop() else return "nobody"
  if names.is_empty() { last } else { "{names.join(", ")} and {last}" }
}

fn beats(count: Int) -> Text { count.with_noun("beat", "beats") }

// `with_noun` would put commas in a large total, and the town numbers beside it have none.
fn stars(count: Int) -> Text {
  if count == 1 { "1 star" } else { "{count} stars" }
}

fn victory(earned: Stars?) -> Text {
  var text = "The hawk swoops on empty mounds. Everyone is safe!\n"
  if earned is some(count) { text.add("This win earns {stars(count)}.\n") }
  "{text}Type next to go on, or new for another town like this one."
}

pub fn explain(refusal: Refusal) -> Text {
  match refusal {
    :no_such_dog(dog) => "There's no dog {name(dog)} in this town. Type help for the commands."
    :not_warned(dog) => "{name(dog)} hasn't been warned yet, so it can't bark."
    :out_of_breath(dog) => "{name(dog)} is out of breath."
  }
}

pub fn ambiguity(dog: DogId, word: Word) -> Text {
  choice = "Type {name(dog)} for the dog, or {word.name} for the command."
  "\"{name(dog).lower_ascii()}\" could mean two things. {choice}"
}

// `at` counts beats from 0.
pub fn report(at: Size, news: News) -> Text {
  if news.barkers.is_empty() { return "Beat {at + 1}: The town is silent." }
  verb = if news.barkers.size == 1 { "barks" } else { "bark" }
  text = "Beat {at + 1}: {listed(news.barkers)} {verb}, warning {listed(news.warned)}."
  if news.confused.is_empty() { text } else { "{text} Calls collide at {listed(news.confused)}!" }
}

// The hawk moves one dot closer on each beat.
fn hawk_track(game: Game) -> Text {
  track = "{"   ".repeat(game.alarm.beats.size)}~v~{"  .".repeat(game.beats_left())}  TOWN"
  everyone = game.alarm.town.everyone()
  warned = everyone.count(dog => game.alarm.is_warned(dog))
  "Hawk {track}   {beats(game.beats_left())} left, {warned} of {everyone.size} warned"
}

const ways_out = """
  Type undo, restart or hint.
  After a hint, a win in this town earns only 1 star.
  """

// Asks for the next beat, or says how the game ended. Only the winning beat has `earned` anything.
pub fn prompt(game: Game, earned: Stars? = none) -> Text {
  alarm = game.alarm
  match game.outcome() {
    :saved => victory(earned)
    :too_late => {
      unwarned = alarm.town.everyone().filter(dog => not alarm.is_warned(dog))
      "The hawk lands, and {listed(unwarned)} never got the warning.\n{ways_out}"
    }
    :playing => {
      ready = game.ready()
      if ready.is_empty() { return "Every warned dog is out of breath. {ways_out}" }
      "Who barks on beat {alarm.beats.size + 1}? Ready: {ready.map(dog => "{name(dog)}").join(" ")}"
    }
  }
}

// Shows the town after the latest beat.
pub fn scene(game: Game, look: Look, earned: Stars? = none) -> Text {
  alarm = game.alarm
  (news, caption) = if alarm.beats.is_empty() {
    (
      News { barkers: [], warned: [], confused: [] },
      "{legend}\n\n{name(alarm.town.lookout)} has seen the hawk!",
    )
  } else {
    at = alarm.beats.size - 1
    (alarm.news(at), report(at, alarm.news(at)))
  }

  barks = "Barks: {alarm.bark_count()}, par {game.puzzle.par()}"
  "\n{draw(alarm, news, look)}\n\n{caption}\n{hawk_track(game)}\n{barks}\n{prompt(game, earned)}"
}

pub fn hint(game: Game) -> Text {
  // It names all the barkers of the plan's next beat, unless no way of playing on could win.
  spec played = game.alarm.beats.size
  claim if not is_safe(game.alarm) {
    if can_be_saved(game, played) {
      barkers = game.plan().win.news(played).barkers
      result == "Try having {listed(barkers)} bark."
    } else {
      wasted = played - game.plan().beats_kept
      result == "The town can't be saved from here. Undo {beats(wasted)}, and it can."
    }
  }

  if game.outcome() is :saved { return prompt(game) }
  plan = game.plan()
  wasted = game.alarm.beats.size - plan.beats_kept
  if wasted > 0 {
    return "The town can't be saved from here. Undo {beats(wasted)}, and it can."
  }

  "Try having {listed(plan.win.news(plan.beats_kept).barkers)} bark."
}

pub fn answer(solution: Alarm) -> Text {
  reports = List.filled_by(solution.beats.size, at => report(at, solution.news(at)))
  "One way to save the town, from the start:\n{reports.join("\n")}"
}

pub fn scores(card: Scorecard) -> Text {
  wins = card.wins()
  lines = wins.map(((address, best)) => {
    "Level {address.level}, town {address.town_number}: {stars(best)}\n"
  })

  "{lines.join("")}Total: {stars(wins.sum(((_, best)) => Int(best)))}"
}
