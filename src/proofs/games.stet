// Ties the bit masks to the game's own rules: any game that saves the town is a win on masks too.
part of solver

spec fn describes(earshot: [Pack], everyone: Pack, town: Town) -> Bool {
  earshot.size == town.dogs.size
    and (every dog in 0..32 { has(everyone, dog) == (dog < town.dogs.size) })
    and every barker: DogId {
      every dog: DogId {
        if barker < earshot.size { has(earshot[barker], dog) == town.hears(dog, barker) }
      }
    }
}

// The barkers among the first n dogs.
spec fn pack_of(beat: Beat, n: Int) -> Pack {
  claim every dog in 0..32 {
    has(result, dog) == (dog < n and dog < max_dogs and beat.has(DogId(dog)))
  }

  if n <= 0 { return 0 }
  pack_of(beat, n - 1) | (if n <= max_dogs and beat.has(DogId(n - 1)) { only(n - 1) } else { 0 })
}

proof fn one_more_bit(pack: Pack, dog: DogId) {
  require not has(pack, dog)
  claim (pack | only(dog)).count_ones() == pack.count_ones() + 1 by bits
}

proof fn one_more_in_the_beat(beat: Beat, next: DogId) {
  claim beat.count(barker => barker <= next)
    == beat.count(barker => barker < next) + Int(beat.has(next))
}

proof fn masks_count_barkers(beat: Beat, n: Int) {
  require 0 <= n <= max_dogs
  decreases n
  claim pack_of(beat, n).count_ones() == beat.count(barker => barker < n)

  if n > 0 {
    masks_count_barkers(beat, n - 1)
    one_more_in_the_beat(beat, DogId(n - 1))
    one_more_bit(pack_of(beat, n - 1), DogId(n - 1))
  }
}

proof fn a_beat_costs_its_barkers(beats: [Beat], at: Int) {
  require 0 <= at < beats.size
  claim barks_in(beats[at..])
    == pack_of(beats[at], max_dogs).count_ones() + barks_in(beats[at + 1..])

  masks_count_barkers(beats[at], max_dogs)
}

proof fn within_by_dogs(some_dogs: Pack, pack: Pack) {
  require every dog in 0..32 {
    if has(some_dogs, dog) { has(pack, dog) }
  }

  claim is_within(some_dogs, pack) by bits
}

proof fn count_one_more(town: Town, beat: Beat, dog: DogId, next: DogId) {
  claim beat.count(barker => barker <= next and town.hears(dog, barker))
    == beat.count(barker => barker < next and town.hears(dog, barker))
      + Int(beat.has(next) and town.hears(dog, next))
}

proof fn masks_count_barks(
  earshot: [Pack],
  everyone: Pack,
  town: Town,
  beat: Beat,
  dog: DogId,
  n: Int,
) {
  require describes(earshot, everyone, town), 0 <= n <= earshot.size
  decreases n

  spec barks_heard = beat.count(barker => barker < n and town.hears(dog, barker))
  claim has(reached_by(earshot, pack_of(beat, max_dogs), n), dog) == (barks_heard >= 1)
  claim has(jammed_by(earshot, pack_of(beat, max_dogs), n), dog) == (barks_heard >= 2)

  if n > 0 {
    masks_count_barks(earshot, everyone, town, beat, dog, n - 1)
    count_one_more(town, beat, dog, DogId(n - 1))
    prove has(audience(earshot, pack_of(beat, max_dogs), n - 1), dog)
      == (beat.has(DogId(n - 1)) and town.hears(dog, DogId(n - 1)))
  }
}

proof fn masks_hear_truly(earshot: [Pack], everyone: Pack, town: Town, beat: Beat, dog: DogId) {
  require describes(earshot, everyone, town)

  spec barks_heard = beat.count(barker => town.hears(dog, barker))
  claim has(reached_by(earshot, pack_of(beat, max_dogs), earshot.size), dog) == (barks_heard >= 1)
  claim has(jammed_by(earshot, pack_of(beat, max_dogs), earshot.size), dog) == (barks_heard >= 2)

  masks_count_barks(earshot, everyone, town, beat, dog, earshot.size)
}

// The position has this dog's warning, and all the breath that it uses from beat `at` of the game.
spec fn keeps_up(position: Position, game: Alarm, at: Int, dog: DogId) -> Bool {
  require 0 <= at <= game.beats.size

  barks_to_come = game.beats[at..].count(beat => beat.has(dog))
  (has(position.warned, dog) or not has_been_told(game.town, game.beats[..at], dog))
    and barks_to_come <= 2
    and (has(position.can_bark, dog) or barks_to_come < 1)
    and (has(position.can_bark_twice, dog) or barks_to_come < 2)
}

spec fn can_follow(position: Position, game: Alarm, at: Int) -> Bool {
  0 <= at <= game.beats.size and every dog: DogId {
    if dog < game.town.dogs.size { keeps_up(position, game, at, dog) }
  }
}

proof fn follows_one_beat(
  earshot: [Pack],
  everyone: Pack,
  position: Position,
  game: Alarm,
  at: Int,
  dog: DogId,
) {
  require describes(earshot, everyone, game.town), 0 <= at < game.beats.size
  require keeps_up(position, game, at, dog), position.barks_left >= 0

  spec barkers = pack_of(game.beats[at], max_dogs)
  claim keeps_up(after_beat(earshot, position, barkers), game, at + 1, dog)
  claim if game.beats[at].has(dog) { has(position.warned & position.can_bark, dog) }

  masks_hear_truly(earshot, everyone, game.town, game.beats[at], dog)
  prove game.beats[at..].count(beat => beat.has(dog))
    == Int(game.beats[at].has(dog)) + game.beats[at + 1..].count(beat => beat.has(dog))
  prove has_been_told(game.town, game.beats[..at + 1], dog)
    == (has_been_told(game.town, game.beats[..at], dog)
      or game.beats[at].count(barker => game.town.hears(dog, barker)) == 1)
  prove has(barkers, dog) == game.beats[at].has(dog)
}

proof fn follows_to_a_win(
  earshot: [Pack],
  everyone: Pack,
  position: Position,
  game: Alarm,
  at: Int,
) {
  require describes(earshot, everyone, game.town), is_safe(game), can_follow(position, game, at)
  require 0 <= barks_in(game.beats[at..]) <= position.barks_left
  decreases game.beats.size - at
  claim can_win(earshot, everyone, position, game.beats.size - at)

  if at < game.beats.size {
    barkers = pack_of(game.beats[at], max_dogs)
    next = after_beat(earshot, position, barkers)
    prove every dog: DogId {
      if dog < game.town.dogs.size {
        keeps_up(next, game, at + 1, dog)
          and (has(position.warned & position.can_bark, dog) or not game.beats[at].has(dog))
      }
    } by {
      follows_one_beat(earshot, everyone, position, game, at, dog)
    }

    within_by_dogs(barkers, position.warned & position.can_bark)
    a_beat_costs_its_barkers(game.beats, at)
    follows_to_a_win(earshot, everyone, next, game, at + 1)
  }
}

// The position has the same warnings and breath as the alarm.
spec fn is_position_of(position: Position, alarm: Alarm) -> Bool {
  (every dog in 0..32 {
    if has(position.warned, dog) { dog < alarm.town.dogs.size }
  })
    and every dog: DogId {
      if dog < alarm.town.dogs.size {
        breath = alarm.town.dogs[dog].breath - alarm.beats.count(beat => beat.has(dog))
        has(position.warned, dog) == has_been_told(alarm.town, alarm.beats, dog)
          and has(position.can_bark, dog) == (breath >= 1)
          and has(position.can_bark_twice, dog) == (breath == 2)
      }
    }
}

proof fn every_win_is_on_masks(
  earshot: [Pack],
  everyone: Pack,
  position: Position,
  start: Alarm,
  game: Alarm,
) {
  require describes(earshot, everyone, start.town), is_position_of(position, start)
  require is_win_from(game, start.town, start.beats)
  require barks_in(game.beats) - barks_in(start.beats) <= position.barks_left
  claim is_winnable(earshot, everyone, position, game.beats.size - start.beats.size)

  at = start.beats.size
  prove every dog: DogId {
    if dog < game.town.dogs.size { keeps_up(position, game, at, dog) }
  } by {
    prove game.beats.count(beat => beat.has(dog))
      == game.beats[..at].count(beat => beat.has(dog))
        + game.beats[at..].count(beat => beat.has(dog))
  }

  prove barks_in(game.beats) == barks_in(game.beats[..at]) + barks_in(game.beats[at..])
  barks_are_few(game.beats[at..])
  follows_to_a_win(earshot, everyone, position, game, at)
}
