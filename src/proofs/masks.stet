// What it means for a position to be winnable, on bit masks, and why the search's shortcuts are
// safe.
part of solver

spec fn has(pack: Pack, dog: Int) -> Bool { has_bit32(pack, dog) }

spec fn is_within(some_dogs: Pack, pack: Pack) -> Bool { (some_dogs & ~pack) == 0 }

// Those who hear this dog, if it's one of the barkers.
spec fn audience(earshot: [Pack], barkers: Pack, dog: Int) -> Pack {
  if has(barkers, dog) and 0 <= dog < earshot.size { earshot[dog] } else { 0 }
}

// Those who hear at least one bark, counting only the barkers among the first n dogs.
spec fn reached_by(earshot: [Pack], barkers: Pack, n: Int) -> Pack {
  if n <= 0 { return 0 }
  reached_by(earshot, barkers, n - 1) | audience(earshot, barkers, n - 1)
}

// The same, for at least two barks.
spec fn jammed_by(earshot: [Pack], barkers: Pack, n: Int) -> Pack {
  if n <= 0 { return 0 }
  jammed_by(earshot, barkers, n - 1)
    | (reached_by(earshot, barkers, n - 1) & audience(earshot, barkers, n - 1))
}

spec fn after_beat(earshot: [Pack], position: Position, barkers: Pack) -> Position {
  require position.barks_left >= 0

  n = earshot.size
  Position {
    warned: position.warned | (reached_by(earshot, barkers, n) & ~jammed_by(earshot, barkers, n)),
    can_bark: position.can_bark & (~barkers | position.can_bark_twice),
    can_bark_twice: position.can_bark_twice & ~barkers,
    barks_left: position.barks_left - barkers.count_ones(),
  }
}

spec fn is_allowed(position: Position, barkers: Pack) -> Bool {
  is_within(barkers, position.warned & position.can_bark)
}

// This tries every set of barkers on every beat.
spec fn can_win(earshot: [Pack], everyone: Pack, position: Position, beats_left: Int) -> Bool {
  decreases beats_left

  if position.barks_left < 0 { return false }
  if is_within(everyone, position.warned) { return true }
  if beats_left <= 0 { return false }
  any barkers: Pack {
    is_allowed(position, barkers)
      and can_win(earshot, everyone, after_beat(earshot, position, barkers), beats_left - 1)
  }
}

// The search only has to be right about positions whose warned dogs are the town's own.
spec fn is_winnable(earshot: [Pack], everyone: Pack, position: Position, beats_left: Int) -> Bool {
  is_within(position.warned, everyone) and can_win(earshot, everyone, position, beats_left)
}

spec fn is_no_worse(better: Position, worse: Position) -> Bool {
  is_within(worse.warned, better.warned)
    and is_within(worse.can_bark, better.can_bark)
    and is_within(worse.can_bark_twice, better.can_bark_twice)
    and worse.barks_left <= better.barks_left
}

// More warned dogs, more breath, more barks and more time never lose a game.
proof fn more_never_hurts(
  earshot: [Pack],
  everyone: Pack,
  worse: Position,
  beats_left: Int,
  better: Position,
  more_beats: Int,
) {
  require is_no_worse(better, worse), beats_left <= more_beats
  require can_win(earshot, everyone, worse, beats_left)
  decreases beats_left
  claim can_win(earshot, everyone, better, more_beats)

  if not is_within(everyone, worse.warned) {
    prove every barkers: Pack {
      if is_allowed(worse, barkers)
          and can_win(earshot, everyone, after_beat(earshot, worse, barkers), beats_left - 1) {
        can_win(earshot, everyone, better, more_beats)
      }
    } by {
      prove is_allowed(better, barkers)
      more_never_hurts(
        earshot,
        everyone,
        after_beat(earshot, worse, barkers),
        beats_left - 1,
        after_beat(earshot, better, barkers),
        more_beats - 1,
      )
    }
  }
}

proof fn fewer_dogs_reach_less(earshot: [Pack], some_dogs: Pack, pack: Pack, dog: Int) {
  require is_within(some_dogs, pack)
  claim audience(earshot, some_dogs, dog) == 0
    or audience(earshot, some_dogs, dog) == audience(earshot, pack, dog)
}

proof fn only_barkers_reach(earshot: [Pack], barkers: Pack, n: Int, reached: Pack) {
  require every dog in 0..n { is_within(audience(earshot, barkers, dog), reached) }
  decreases n
  claim is_within(reached_by(earshot, barkers, n), reached)

  if n > 0 { only_barkers_reach(earshot, barkers, n - 1, reached) }
}

// A beat on which every dog barks for free, and no barks collide, does as well as any real one.
proof fn flooding_does_as_well(
  earshot: [Pack],
  everyone: Pack,
  position: Position,
  beats_left: Int,
  reached: Pack,
) {
  require is_within(position.warned, reached)
  require every dog in 0..earshot.size {
    is_within(audience(earshot, position.warned & position.can_bark, dog), reached)
  }

  require can_win(earshot, everyone, position, beats_left)
  claim can_win(earshot, everyone, Position { ..position, warned: reached }, beats_left - 1)

  flooded = Position { ..position, warned: reached }
  if not is_within(everyone, position.warned) {
    prove every barkers: Pack {
      if is_allowed(position, barkers)
          and can_win(earshot, everyone, after_beat(earshot, position, barkers), beats_left - 1) {
        can_win(earshot, everyone, flooded, beats_left - 1)
      }
    } by {
      prove every dog in 0..earshot.size {
        is_within(audience(earshot, barkers, dog), reached)
      } by {
        fewer_dogs_reach_less(earshot, barkers, position.warned & position.can_bark, dog)
      }

      only_barkers_reach(earshot, barkers, earshot.size, reached)
      more_never_hurts(
        earshot,
        everyone,
        after_beat(earshot, position, barkers),
        beats_left - 1,
        flooded,
        beats_left - 1,
      )
    }
  }
}

// Those whom these barkers would warn.
spec fn gain_of(earshot: [Pack], warned: Pack, barkers: Pack) -> Pack {
  reached_by(earshot, barkers, earshot.size) & ~jammed_by(earshot, barkers, earshot.size) & ~warned
}

// The chorus that's left of the barkers among the first n dogs, once those who warn nobody drop
// out.
spec fn without_idlers(earshot: [Pack], warned: Pack, barkers: Pack, n: Int) -> Chorus {
  if n <= 0 or n > max_dogs { return Chorus {} }
  chorus = without_idlers(earshot, warned, barkers, n - 1)
  listeners = audience(earshot, barkers, n - 1)
  if (listeners & gain_of(earshot, warned, barkers)) == 0 { return chorus }
  chorus.joined_by(n - 1, listeners & ~warned)
}

proof fn more_barkers_jam_more(earshot: [Pack], barkers: Pack, fewer: Int, n: Int) {
  require 0 <= fewer <= n
  decreases n
  claim is_within(jammed_by(earshot, barkers, fewer), jammed_by(earshot, barkers, n))

  if fewer < n { more_barkers_jam_more(earshot, barkers, fewer, n - 1) }
}

// The chorus reaches and confuses no more dogs than the barkers did, and warns all that they warn.
spec fn does_as_well(
  chorus: Chorus,
  reached: Pack,
  jammed: Pack,
  warned: Pack,
  gain: Pack,
) -> Bool {
  is_within(chorus.heard_once, reached & ~warned)
    and is_within(chorus.heard_more, jammed & ~warned)
    and is_within(reached & gain, chorus.heard_once)
}

proof fn one_more_barker(
  chorus: Chorus,
  reached: Pack,
  jammed: Pack,
  warned: Pack,
  gain: Pack,
  dog: DogId,
  listeners: Pack,
) {
  require does_as_well(chorus, reached, jammed, warned, gain)
  require (gain & (warned | jammed | (reached & listeners))) == 0
  claim does_as_well(
    if (listeners & gain) == 0 { chorus } else { chorus.joined_by(dog, listeners & ~warned) },
    reached | listeners,
    jammed | (reached & listeners),
    warned,
    gain,
  ) by bits
}

proof fn idlers_are_not_missed(earshot: [Pack], warned: Pack, barkers: Pack, n: Int) {
  require 0 <= n <= earshot.size <= max_dogs
  decreases n
  claim does_as_well(
    without_idlers(earshot, warned, barkers, n),
    reached_by(earshot, barkers, n),
    jammed_by(earshot, barkers, n),
    warned,
    gain_of(earshot, warned, barkers),
  )

  if n > 0 {
    idlers_are_not_missed(earshot, warned, barkers, n - 1)
    more_barkers_jam_more(earshot, barkers, n, earshot.size)
    one_more_barker(
      without_idlers(earshot, warned, barkers, n - 1),
      reached_by(earshot, barkers, n - 1),
      jammed_by(earshot, barkers, n - 1),
      warned,
      gain_of(earshot, warned, barkers),
      DogId(n - 1),
      audience(earshot, barkers, n - 1),
    )
  }
}

proof fn each_barker_reaches(earshot: [Pack], barkers: Pack, n: Int, dog: Int) {
  require 0 <= dog < n
  decreases n
  claim is_within(audience(earshot, barkers, dog), reached_by(earshot, barkers, n))

  if dog < n - 1 { each_barker_reaches(earshot, barkers, n - 1, dog) }
}

proof fn who_is_left(earshot: [Pack], warned: Pack, barkers: Pack, n: Int, dog: Int) {
  require 0 <= n <= earshot.size <= max_dogs
  require has(without_idlers(earshot, warned, barkers, n).barkers, dog)
  decreases n
  claim dog < n and (audience(earshot, barkers, dog) & gain_of(earshot, warned, barkers)) != 0

  if n > 0 and has(without_idlers(earshot, warned, barkers, n - 1).barkers, dog) {
    who_is_left(earshot, warned, barkers, n - 1, dog)
  }
}

// Dropping the idlers makes no new ones, even in a chorus that's half built.
proof fn no_idler_is_left(earshot: [Pack], warned: Pack, barkers: Pack, n: Int) {
  require 0 <= n <= earshot.size <= max_dogs

  spec chorus = without_idlers(earshot, warned, barkers, n)
  claim every dog in 0..earshot.size {
    if has(chorus.barkers, dog) { (earshot[dog] & chorus.heard_once) != 0 }
  } by {
    idlers_are_not_missed(earshot, warned, barkers, n)
    who_is_left(earshot, warned, barkers, n, dog)
    each_barker_reaches(earshot, barkers, n, dog)
  }
}

// Every beat that warns someone is in the list, without its idlers.
spec fn stands_for_all(choruses: [Chorus], earshot: [Pack], position: Position) -> Bool {
  every barkers: Pack {
    if is_allowed(position, barkers) and gain_of(earshot, position.warned, barkers) != 0 {
      choruses.has(without_idlers(earshot, position.warned, barkers, earshot.size))
    }
  }
}

// A beat that warns nobody only spends breath and time, so a win needn't begin with one.
proof fn some_useful_beat_wins(
  earshot: [Pack],
  everyone: Pack,
  position: Position,
  beats_left: Int,
) {
  require can_win(earshot, everyone, position, beats_left)
  require not is_within(everyone, position.warned)
  decreases beats_left

  spec goal = any barkers: Pack {
    is_allowed(position, barkers)
      and gain_of(earshot, position.warned, barkers) != 0
      and can_win(earshot, everyone, after_beat(earshot, position, barkers), beats_left - 1)
  }

  claim goal

  prove every idle: Pack {
    if gain_of(earshot, position.warned, idle) == 0
        and can_win(earshot, everyone, after_beat(earshot, position, idle), beats_left - 1) {
      goal
    }
  } by {
    more_never_hurts(
      earshot,
      everyone,
      after_beat(earshot, position, idle),
      beats_left - 1,
      position,
      beats_left - 1,
    )
    some_useful_beat_wins(earshot, everyone, position, beats_left - 1)
    prove every barkers: Pack {
      if can_win(earshot, everyone, after_beat(earshot, position, barkers), beats_left - 2) {
        can_win(earshot, everyone, after_beat(earshot, position, barkers), beats_left - 1)
      }
    } by {
      next = after_beat(earshot, position, barkers)
      more_never_hurts(earshot, everyone, next, beats_left - 2, next, beats_left - 1)
    }
  }
}

proof fn only_barkers_are_left(earshot: [Pack], warned: Pack, barkers: Pack, n: Int) {
  require 0 <= n <= earshot.size <= max_dogs
  decreases n
  claim is_within(without_idlers(earshot, warned, barkers, n).barkers, barkers)

  if n > 0 { only_barkers_are_left(earshot, warned, barkers, n - 1) }
}

proof fn fewer_dogs_bark_less(some_dogs: Pack, pack: Pack) {
  require is_within(some_dogs, pack)
  claim some_dogs.count_ones() <= pack.count_ones() by bits
}

proof fn a_lean_beat_is_no_worse(
  earshot: [Pack],
  everyone: Pack,
  position: Position,
  barkers: Pack,
) {
  require earshot.size <= max_dogs, every listeners in earshot { is_within(listeners, everyone) }
  require is_within(position.warned, everyone), position.barks_left >= 0

  spec next = position.after(without_idlers(earshot, position.warned, barkers, earshot.size))
  claim is_no_worse(next, after_beat(earshot, position, barkers))
  claim is_within(next.warned, everyone)

  idlers_are_not_missed(earshot, position.warned, barkers, earshot.size)
  only_barkers_are_left(earshot, position.warned, barkers, earshot.size)
  only_barkers_reach(earshot, barkers, earshot.size, everyone)
  fewer_dogs_bark_less(
    without_idlers(earshot, position.warned, barkers, earshot.size).barkers,
    barkers,
  )
}

proof fn some_chorus_wins(
  earshot: [Pack],
  everyone: Pack,
  position: Position,
  beats_left: Int,
  choruses: [Chorus],
) {
  require earshot.size <= max_dogs, every listeners in earshot { is_within(listeners, everyone) }
  require is_winnable(earshot, everyone, position, beats_left), position.warned != everyone
  require stands_for_all(choruses, earshot, position)

  spec goal = any chorus in choruses {
    is_winnable(earshot, everyone, position.after(chorus), beats_left - 1)
  }

  claim goal

  some_useful_beat_wins(earshot, everyone, position, beats_left)
  prove every barkers: Pack {
    if is_allowed(position, barkers)
        and gain_of(earshot, position.warned, barkers) != 0
        and can_win(earshot, everyone, after_beat(earshot, position, barkers), beats_left - 1) {
      goal
    }
  } by {
    chorus = without_idlers(earshot, position.warned, barkers, earshot.size)
    a_lean_beat_is_no_worse(earshot, everyone, position, barkers)
    more_never_hurts(
      earshot,
      everyone,
      after_beat(earshot, position, barkers),
      beats_left - 1,
      position.after(chorus),
      beats_left - 1,
    )
  }
}
