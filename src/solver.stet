// Finds the way to warn a town in the fewest beats, or with the fewest barks. The search works on
// bit masks for speed, and whatever it finds is then played on a real Alarm, so a slip here can't
// produce a schedule that breaks a rule.
//
// With no habit, it's also proved to miss nothing. proofs/masks shows that its shortcuts lose no
// win, and proofs/games that every win by the game's own rules is a win on masks.
part proofs/masks, proofs/games

import ./alarm { Alarm, Beat, barks_are_few, barks_in, has_been_told, is_safe, is_win_from }
import ./town { DogId, Town, max_dogs }

// A way to play without thinking much. A town makes a good puzzle if these don't save it.
pub type Habit =
  | all_at_once    // Every dog barks whenever it can, if anyone who hears it needs the warning.
  | one_bark_each  // No dog barks twice.
  | greedy         // Each beat warns as many dogs as it can.
  | no_collisions  // No beat confuses anyone.

// A set of dogs, with one bit for each.
type Pack = u32

fn only(dog: Int) -> Pack { u32(1) << dog }

fn pack_where(town: Town, belongs: fn(DogId) -> Bool) -> Pack {
  claim every dog in 0..32 {
    has(result, dog) == (dog < town.dogs.size and belongs(DogId(dog)))
  }

  var pack: Pack = 0
  for at, dog in town.everyone() {
    invariant every other in 0..32 { has(pack, other) == (other < at and belongs(DogId(other))) }

    if belongs(dog) { pack |= only(dog) }
  }

  pack
}

// All that matters about a game so far. The whole town may only spend `barks_left` more barks, and
// has lost if that goes below 0.
data Position { warned: Pack, can_bark: Pack, can_bark_twice: Pack, barks_left: Int }

const any_barks = Int.max_value()

// Some barkers, and which of the dogs that aren't yet warned hear them.
data Chorus { barkers: Pack = 0, heard_once: Pack = 0, heard_more: Pack = 0 }

fn Chorus.joined_by(self, dog: Int, listeners: Pack) -> Chorus {
  require 0 <= dog < max_dogs
  claim never panics

  heard_more = @heard_more | (@heard_once & listeners)
  heard_once = (@heard_once | listeners) & ~heard_more
  Chorus { barkers: @barkers | only(dog), heard_once, heard_more }
}

fn Chorus.gain(self) -> Int { @heard_once.count_ones() }

fn Position.after(self, chorus: Chorus) -> Position {
  require @barks_left >= 0

  Position {
    warned: @warned | chorus.heard_once,
    can_bark: (@can_bark & ~chorus.barkers) | @can_bark_twice,
    can_bark_twice: @can_bark_twice & ~chorus.barkers,
    barks_left: @barks_left - chorus.barkers.count_ones(),
  }
}

type Search {
  earshot: List<Pack>,  // For each dog, those who hear it.
  everyone: Pack,
  habit: Habit?,  // If there's one, the search only tries what a player with that habit would.
  dead_ends: Set<(Position, Int)> = Set(),  // Each is known to be lost with that many beats left.
}
  claim @earshot.size <= max_dogs
  claim every listeners in @earshot { is_within(listeners, @everyone) }
  // A dead end really is one.
  claim if @habit is none {
    every dead_end in @dead_ends { not is_winnable(@earshot, @everyone, dead_end.0, dead_end.1) }
  }

fn Search.new(town: Town, habit: Habit?) -> Search {
  claim describes(result.earshot, result.everyone, town) and result.habit == habit

  Search {
    earshot: town.everyone().map(barker => pack_where(town, dog => town.hears(dog, barker))),
    everyone: pack_where(town, _ => true),
    habit,
  }
}

// Whether the warning could get everywhere in time even if barks never collided.
fn Search.is_in_reach(self, position: Position, beats_left: Int) -> Bool {
  spec is_open = is_winnable(@earshot, @everyone, position, beats_left)
  claim if is_open { result }
  claim if beats_left <= 0 { result == (position.warned == @everyone) }

  var reached = position.warned
  for beat in 0..beats_left {
    invariant if is_open { is_within(reached, @everyone) }

    // If the real game can be won, so can one that has been flooded this far.
    invariant if is_open {
      can_win(@earshot, @everyone, Position { ..position, warned: reached }, beats_left - beat)
    }

    spec before = Position { ..position, warned: reached }
    barkers = reached & position.can_bark
    for dog, listeners in @earshot {
      invariant is_within(before.warned, reached)
      invariant if is_open { is_within(reached, @everyone) }
      invariant every other in 0..dog { is_within(audience(@earshot, barkers, other), reached) }

      if (barkers & only(dog)) != 0 { reached |= listeners }
    }

    proof if is_open {
      flooding_does_as_well(@earshot, @everyone, before, beats_left - beat, reached)
    }
  }

  reached == @everyone
}

// Whether each of the barkers is the only one that some listener hears.
fn Search.has_no_idler(self, chorus: Chorus) -> Bool {
  claim result == every dog, listeners in @earshot {
    not has(chorus.barkers, dog) or (listeners & chorus.heard_once) != 0
  }

  for dog, listeners in @earshot {
    if (chorus.barkers & only(dog)) != 0 and (listeners & chorus.heard_once) == 0 { return false }
  }

  true
}

// Lists the beats worth trying, with those that warn the most first. One with an idler is left out,
// since without that dog it warns at least the same listeners and saves a bark. More barkers can't
// put an idler back to use, so it's safe to drop such a chorus while it's still being built.
fn Search.choruses(self, position: Position) -> List<Chorus> {
  claim stands_for_all(result, @earshot, position)

  var found: List<Chorus> = [Chorus {}]
  for dog, listeners in @earshot {
    invariant found.size > 0 and found[0] == Chorus {}
    invariant every barkers: Pack {
      if is_allowed(position, barkers) {
        found.has(without_idlers(@earshot, position.warned, barkers, dog))
      }
    }

    prove every barkers: Pack {
      @has_no_idler(without_idlers(@earshot, position.warned, barkers, dog + 1))
    } by {
      no_idler_is_left(@earshot, position.warned, barkers, dog + 1)
    }

    if (position.warned & position.can_bark & only(dog)) == 0 { continue }
    larger = found.map(chorus => chorus.joined_by(dog, listeners & ~position.warned))
    found.append(larger.filter(chorus => @has_no_idler(chorus)))
  }

  prove every barkers: Pack {
    if is_allowed(position, barkers) and gain_of(@earshot, position.warned, barkers) != 0 {
      found[1..].has(without_idlers(@earshot, position.warned, barkers, @earshot.size))
    }
  } by {
    idlers_are_not_missed(@earshot, position.warned, barkers, @earshot.size)
  }

  found[1..].sorted_by(chorus => -chorus.gain())
}

fn Search.full_chorus(self, position: Position) -> Chorus {
  var chorus = Chorus {}
  for dog, in_earshot in @earshot {
    listeners = in_earshot & ~position.warned
    if (position.warned & position.can_bark & only(dog)) != 0 and listeners != 0 {
      chorus = chorus.joined_by(dog, listeners)
    }
  }

  chorus
}

// Lists the beats that warn the most, idlers and all. For a greedy player, more breath can hurt: it
// may allow a beat that warns more and then loses.
fn Search.greediest_choruses(self, position: Position) -> List<Chorus> {
  var found: List<Chorus> = [Chorus {}]
  for dog, in_earshot in @earshot {
    listeners = in_earshot & ~position.warned
    if (position.warned & position.can_bark & only(dog)) != 0 and listeners != 0 {
      found.append(found.map(chorus => chorus.joined_by(dog, listeners)))
    }
  }

  most = found.map(chorus => chorus.gain()).max()
  found[1..].filter(chorus => chorus.gain() == most)
}

fn Search.choices(self, position: Position) -> List<Chorus> {
  claim if @habit is none { stands_for_all(result, @earshot, position) }

  match @habit {
    // That habit limits the breath, and not the beats.
    none | some(:one_bark_each) => @choruses(position)
    some(:all_at_once) => [@full_chorus(position)]
    some(:greedy) => @greediest_choruses(position)
    some(:no_collisions) => @choruses(position).filter(chorus => chorus.heard_more == 0)
  }
}

// Returns the barkers for each beat of a win, or none if there's no win in that many beats.
fn Search.win(edit self, position: Position, beats_left: Int) -> List<Pack>? {
  claim @earshot == old @earshot and @everyone == old @everyone and @habit == old @habit
  claim if result is some(schedule) { schedule.size <= max(beats_left, 0) }
  claim if result is none and @habit is none {
    not is_winnable(@earshot, @everyone, position, beats_left)
  }

  if position.barks_left < 0 { return none }
  if position.warned == @everyone { return List<Pack>() }
  if not @is_in_reach(position, beats_left) or @dead_ends.has((position, beats_left)) {
    return none
  }

  choices = @choices(position)
  for at, chorus in choices {
    invariant if @habit is none {
      every tried in choices[..at] {
        not is_winnable(@earshot, @everyone, position.after(tried), beats_left - 1)
      }
    }

    if @win(position.after(chorus), beats_left - 1) is some(rest) { return [chorus.barkers] + rest }
  }

  proof if @habit is none and is_winnable(@earshot, @everyone, position, beats_left) {
    some_chorus_wins(@earshot, @everyone, position, beats_left, choices)
  }

  @dead_ends.add((position, beats_left))
  none
}

fn position_of(alarm: Alarm, barks_left: Int = any_barks) -> Position {
  claim is_position_of(result, alarm) and result.barks_left == barks_left

  Position {
    warned: pack_where(alarm.town, dog => alarm.is_warned(dog)),
    can_bark: pack_where(alarm.town, dog => alarm.breath_left(dog) >= 1),
    can_bark_twice: pack_where(alarm.town, dog => alarm.breath_left(dog) == 2),
    barks_left,
  }
}

pub fn can_win_by_habit(town: Town, habit: Habit, beat_count: Size) -> Bool {
  var search = Search.new(town, habit), position = position_of(Alarm.new(town))
  if habit is :one_bark_each { position.can_bark_twice = 0 }
  search.win(position, beat_count) is not none
}

fn shortest_win(alarm: Alarm, beats_left: Int, barks_left: Int) -> List<Pack>? {
  claim every game: Alarm {
    if is_win_from(game, alarm.town, alarm.beats)
        and game.beats.size - alarm.beats.size <= beats_left
        and barks_in(game.beats) - barks_in(alarm.beats) <= barks_left {
      result is some(schedule) and schedule.size <= game.beats.size - alarm.beats.size
    }
  }

  var search = Search.new(alarm.town, none)
  position = position_of(alarm, barks_left)
  spec (earshot, everyone) = (search.earshot, search.everyone)
  prove every game: Alarm {
    if is_win_from(game, alarm.town, alarm.beats)
        and barks_in(game.beats) - barks_in(alarm.beats) <= barks_left {
      is_winnable(earshot, everyone, position, game.beats.size - alarm.beats.size)
    }
  } by {
    every_win_is_on_masks(earshot, everyone, position, alarm, game)
  }

  for beat_count in 0..=beats_left {
    // Nothing shorter wins, so the first schedule that's found is the quickest.
    invariant every fewer in 0..beat_count { not is_winnable(earshot, everyone, position, fewer) }

    if search.win(position, beat_count) is some(schedule) { return schedule }
  }

  none
}

// Plays on until everyone is warned, in as few beats as possible. Returns none if that can't be
// done by the end of `last_beat` and with `most_barks`, both of which count what was already
// played.
pub fn finish(start: Alarm, last_beat: Size, most_barks: Int = any_barks) -> Alarm? {
  claim if result is some(done) {
    is_win_from(done, start.town, start.beats) and done.beats.size <= last_beat
  }

  // No win is missed, and none is quicker.
  claim every game: Alarm {
    if is_win_from(game, start.town, start.beats)
        and game.beats.size <= last_beat
        and barks_in(game.beats) <= most_barks {
      result is some(done) and done.beats.size <= game.beats.size
    }
  }

  schedule = try shortest_win(start, last_beat - start.beats.size, most_barks - start.bark_count())
  var alarm = start
  for at, barkers in schedule {
    invariant alarm.beats.size == start.beats.size + at

    beat = Set.of(start.town.everyone().filter(dog => (barkers & only(dog)) != 0))
    alarm.bark(beat) catch _ { panic("the search chose a dog that can't bark") }
  }

  if alarm.beats.size > last_beat or not alarm.is_everyone_warned() {
    panic("the search's schedule doesn't warn everyone in time")
  }

  alarm
}

// Like `finish`, but spends as few barks as possible, even if that takes longer.
pub fn finish_with_fewest_barks(start: Alarm, last_beat: Size) -> Alarm? {
  claim if result is some(done) {
    is_win_from(done, start.town, start.beats) and done.beats.size <= last_beat
  }

  // No win is missed, and none is cheaper.
  claim every game: Alarm {
    if is_win_from(game, start.town, start.beats) and game.beats.size <= last_beat {
      result is some(done) and barks_in(done.beats) <= barks_in(game.beats)
    }
  }

  prove every game: Alarm { barks_in(game.beats) <= any_barks } by { barks_are_few(game.beats) }
  var best = try finish(start, last_beat)
  while finish(start, last_beat, best.bark_count() - 1) is some(cheaper) { best = cheaper }

  best
}
