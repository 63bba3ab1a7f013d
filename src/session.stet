// One sitting at the game. It takes a command and returns what to print, and uses no ports.
import json { Json }
import ./alarm { Beat, Refusal, barks_in, is_safe }
import ./command { Command, parse }
import ./game { Game, GameOver }
import ./narration { ambiguity, answer, explain, help, hint, prompt, scene, scores }
import ./picture { Look }
import ./puzzle { Address, Level, generate, last_level, lesson }
import ./scorecard { Scorecard, Stars, stars_in }
import ./town { dog_named }

pub type Session { address: Address, game: Game, look: Look, card: Scorecard }

pub fn Session.new(address: Address, look: Look = :plain) -> Session {
  Session { address, game: Game.new(generate(address)), look, card: Scorecard.new() }
}

// All that outlasts a sitting. The town itself is made again from its address.
pub data Save { address: Address, beats: List<Beat>, card: Scorecard }

pub Save is Json {
  is_saved = true
  address as "place"  // Players' saves already use this name.
}

pub fn Session.save(self) -> Save {
  Save { address: @address, beats: @game.alarm.beats, card: @card }
}

// Returns none if the save holds beats that the rules don't allow.
pub fn Session.resume(save: Save, look: Look = :plain) -> Session? {
  claim if result is some(session) {
    identical(session.save(), save) and identical(session.game.puzzle, generate(save.address))
  }

  // The save of any game in that town is accepted.
  claim every played: Game {
    if identical(played.puzzle, generate(save.address))
        and identical(played.alarm.beats, save.beats) {
      result is not none
    }
  }

  game = try Game.replay(generate(save.address), save.beats)
  Session { address: save.address, game, look, card: save.card }
}

// A lost game is unfinished too, since its beats can be taken back.
pub fn Session.is_unfinished(self) -> Bool {
  not @game.alarm.beats.is_empty() and @game.outcome() is not :saved
}

pub fn Session.opening(self) -> Text {
  taught = lesson(@address.level)
  heading = "Level {@address.level} of {last_level}: {taught.title} (town {@address.town_number})"
  "\n{heading}\n{taught.advice}\n{scene(@game, @look)}"
}

// Says what a line means in this game.
pub fn Session.read(self, line: Str) -> Command {
  // The harm: the letter of a dog that can bark is never taken for a command.
  spec typed = line.trim()
  claim if typed.size == 1 and dog_named(typed[0]) is some(dog) {
    if @game.outcome() is :playing and @game.alarm.refusal(dog) is none { result is not :word(_) }
  }

  // Only such a letter is refused. Any other line means what it would if no dog were ready.
  claim if result is :ambiguous(dog, word) {
    parse(line, ready: []) == :word(word)
      and typed.size == 1
      and dog_named(typed[0]) == dog
      and @game.outcome() is :playing
      and @game.alarm.refusal(dog) is none
  } else {
    result == parse(line, ready: [])
  }

  parse(line, @game.ready())
}

fn Session.bark(edit self, beat: Beat) -> Text {
  @game.bark(beat) catch e {
    return match e {
      Refusal(reason) => explain(reason)
      GameOver(_) => prompt(@game)
    }
  }

  if @game.outcome() is not :saved { return scene(@game, @look) }
  earned = @card.note_win(@address, makes_par: @game.alarm.bark_count() == @game.puzzle.par())
  scene(@game, @look, earned)
}

fn Session.give_hint(edit self) -> Text {
  if @game.outcome() is not :saved { @card.note_help(@address) }
  hint(@game)
}

fn Session.give_answer(edit self) -> Text {
  @card.note_help(@address)
  answer(@game.puzzle.solution)
}

fn Session.undo(edit self) -> Text {
  if @game.alarm.beats.is_empty() { return "There's no beat to take back." }
  @game.go_back(@game.alarm.beats.size - 1)
  scene(@game, @look)
}

fn Session.restart(edit self) -> Text {
  @game.go_back(0)
  scene(@game, @look)
}

// Drops this game, and begins one in that town with the same stars and help.
pub fn Session.move_to(edit self, address: Address) {
  claim identical(@card, old @card)

  @address = address
  @game = Game.new(generate(address))
}

fn Session.next_town(edit self) -> Text {
  @move_to(Address(@address.level, @address.town_number +% 1))
  @opening()
}

fn Session.next_level(edit self) -> Text {
  level = Level.of(@address.level + 1)
    else return "That was the last level, but the prairie is wide.\n{@next_town()}"
  @move_to(Address(level, @address.town_number))
  @opening()
}

// A beat is played if the game isn't over and each of its dogs can bark. Otherwise it costs
// nothing.
spec fn after_beat(game: Game, beat: Beat) -> [Beat] {
  is_allowed = game.outcome() is :playing and every dog in beat { game.alarm.refusal(dog) is none }
  if is_allowed { game.alarm.beats + [beat] } else { game.alarm.beats }
}

// What a game earns if its latest beat won it.
spec fn stars_for(game: Game, has_had_help: Bool) -> Int {
  if not is_safe(game.alarm) { return 0 }
  if has_had_help { return 1 }
  if barks_in(game.alarm.beats) == barks_in(game.puzzle.solution.beats) { 3 } else { 2 }
}

pub fn Session.respond(edit self, command: Command) -> Text {
  // Each command leaves these beats. The claims after this one cover the town, help and stars.
  spec was = old @game.alarm.beats
  claim match command {
    :bark(beat) => identical(@game.alarm.beats, after_beat(old @game, beat))
    :word(:wait) => identical(@game.alarm.beats, after_beat(old @game, Set()))
    :word(:undo) => identical(@game.alarm.beats, was[..max(was.size - 1, 0)])
    :word(:restart | :new | :next) => @game.alarm.beats.is_empty()
    :word(:hint | :answer | :map | :scores | :help | :quit) | :blank | :unknown =>
      identical(@game.alarm.beats, was)
    :ambiguous(_, _) => identical(self, old self)
  }

  // Only `new` and `next` leave the town.
  spec here = old @address
  claim if command is :word(:next) and here.level < last_level {
    @address.level == here.level + 1 and @address.town_number == here.town_number
  } else if command is :word(:new | :next) {
    @address.level == here.level and @address.town_number == here.town_number +% 1
  } else {
    @address == here and identical(@game.puzzle, old @game.puzzle)
  }

  claim if command is :word(:new | :next) { identical(@game.puzzle, generate(@address)) }

  // The hint that I'm shown is the proved one, for the game that I'm playing.
  claim if command is :word(:hint) { result == hint(old @game) }

  // Help is noted just when it's given, and only in this town.
  spec is_help =
    command is :word(:answer) or (command is :word(:hint) and not is_safe(old @game.alarm))
  claim every address: Address {
    @card.helped.has(address) == ((old @card).helped.has(address) or (address == here and is_help))
  }

  // Only a winning beat earns stars, and each town keeps its best.
  spec has_had_help = (old @card).helped.has(here)
  claim every address: Address {
    is_new_beat = address == here and @game.alarm.beats.size > was.size
    earned = if is_new_beat { stars_for(@game, has_had_help) } else { 0 }
    stars_in(@card, address) == max(stars_in(old @card, address), earned)
  }

  // The reply to a beat is given the same stars, or none if it didn't win.
  claim if @game.alarm.beats.size > was.size {
    result == scene(@game, @look, Stars.of(stars_for(@game, has_had_help)))
  }

  // The harm: whatever I type, a town where I've had help gains no second star.
  claim every address in @card.helped {
    stars_in(@card, address) <= max(stars_in(old @card, address), 1)
  }

  match command {
    :bark(beat) => @bark(beat)
    :word(:wait) => @bark(Set())
    :word(:undo) => @undo()
    :word(:restart) => @restart()
    :word(:hint) => @give_hint()
    :word(:answer) => @give_answer()
    :word(:map) => scene(@game, @look)
    :word(:scores) => scores(@card)
    :word(:new) => @next_town()
    :word(:next) => @next_level()
    :word(:help) => help()
    :word(:quit) => "Keep an eye on the sky."
    :ambiguous(dog, word) => ambiguity(dog, word)
    :blank => prompt(@game)
    :unknown => "Type each barker's letter once, as in \"b d\", or type help."
  }
}
