// What it means for a position to be winnable, on bit masks, and why the search's shortcuts are
// safe.
part of solver

spec fn has(pack: Pack, dog: Int) -> Bool { has_bit32(pack, dog) }

spec fn is_within(some_dogs: Pack, pack: Pack) -> Bool { (some_dogs & ~pack) == 0 }

// Those who hear this dog, if it's one of the barkers.
spec fn audience(earshot: [Pack], barkers: Pack, dog: Int) -> Pack {
  if has(barkers, dog) and 0 <= dog < earshot.size { earshot[dog] } else { 0 }
}

// Those who hear at least one bark, counting only the barkers among the first n dogs.
spec fn reached_by(earshot: [Pack], barkers: Pack, n: Int) -> Pack {
  if n <= 0 { return 0 }
  reached_by(earshot, barkers, n - 1) | audience(earshot, barkers, n - 1)
}

// The same, for at least two barks.
spec fn jammed_by(earshot: [Pack], barkers: Pack, n: Int) -> Pack {
  if n <= 0 { return 0 }
  jammed_by(earshot, barkers, n - 1)
    | (reached_by(earshot, barkers, n - 1) & audience(earshot, barkers, n - 1))
}

spec fn after_beat(earshot: [Pack], position: Position, barkers: Pack) -> Position {
  n = earshot.size
  Position {
    warned: position.warned | (reached_by(earshot, barkers, n) & ~jammed_by(earshot, barkers, n)),
    can_bark: position.can_bark & (~barkers | position.can_bark_twice),
    can_bark_twice: position.can_bark_twice & ~barkers,
  }
}

spec fn is_allowed(position: Position, barkers: Pack) -> Bool {
  is_within(barkers, position.warned & position.can_bark)
}

// This tries every set of barkers on every beat.
spec fn can_win(earshot: [Pack], everyone: Pack, position: Position, beats_left: Int) -> Bool {
  decreases beats_left

  if is_within(everyone, position.warned) { return true }
  if beats_left <= 0 { return false }
  any barkers: Pack {
    is_allowed(position, barkers)
      and can_win(earshot, everyone, after_beat(earshot, position, barkers), beats_left - 1)
  }
}

// The search only has to be right about positions whose warned dogs are the town's own.
spec fn is_winnable(earshot: [Pack], everyone: Pack, position: Position, beats_left: Int) -> Bool {
  is_within(position.warned, everyone) and can_win(earshot, everyone, position, beats_left)
}

spec fn is_no_worse(better: Position, worse: Position) -> Bool {
  is_within(worse.warned, better.warned)
    and is_within(worse.can_bark, better.can_bark)
    and is_within(worse.can_bark_twice, better.can_bark_twice)
}

// More warned dogs, more breath and more time never lose a game.
proof fn more_never_hurts(
  earshot: [Pack],
  everyone: Pack,
  worse: Position,
  beats_left: Int,
  better: Position,
  more_beats: Int,
) {
  require is_no_worse(better, worse), beats_left <= more_beats
  require can_win(earshot, everyone, worse, beats_left)
  decreases beats_left
  claim can_win(earshot, everyone, better, more_beats)

  if is_within(everyone, worse.warned) {
    prove is_within(everyone, better.warned)
  } else {
    prove every barkers: Pack {
      if is_allowed(worse, barkers)
          and can_win(earshot, everyone, after_beat(earshot, worse, barkers), beats_left - 1) {
        can_win(earshot, everyone, better, more_beats)
      }
    } by {
      prove is_allowed(better, barkers)
      more_never_hurts(
        earshot,
        everyone,
        after_beat(earshot, worse, barkers),
        beats_left - 1,
        after_beat(earshot, better, barkers),
        more_beats - 1,
      )
    }
  }
}

proof fn only_barkers_reach(earshot: [Pack], barkers: Pack, n: Int, reached: Pack) {
  require every dog in 0..n { is_within(audience(earshot, barkers, dog), reached) }
  decreases n
  claim is_within(reached_by(earshot, barkers, n), reached)

  if n > 0 { only_barkers_reach(earshot, barkers, n - 1, reached) }
}

// A beat on which every dog barks for free, and no barks collide, does as well as any real one.
proof fn flooding_does_as_well(
  earshot: [Pack],
  everyone: Pack,
  position: Position,
  beats_left: Int,
  reached: Pack,
) {
  require is_within(position.warned, reached)
  require every dog in 0..earshot.size {
    is_within(audience(earshot, position.warned & position.can_bark, dog), reached)
  }

  require can_win(earshot, everyone, position, beats_left)
  claim can_win(earshot, everyone, Position { ..position, warned: reached }, beats_left - 1)

  flooded = Position { ..position, warned: reached }
  if is_within(everyone, position.warned) {
    prove is_within(everyone, reached)
  } else {
    prove every barkers: Pack {
      if is_allowed(position, barkers)
          and can_win(earshot, everyone, after_beat(earshot, position, barkers), beats_left - 1) {
        can_win(earshot, everyone, flooded, beats_left - 1)
      }
    } by {
      prove every dog in 0..earshot.size {
        if has(barkers, dog) { has(position.warned & position.can_bark, dog) }
      }

      only_barkers_reach(earshot, barkers, earshot.size, reached)
      more_never_hurts(
        earshot,
        everyone,
        after_beat(earshot, position, barkers),
        beats_left - 1,
        flooded,
        beats_left - 1,
      )
    }
  }
}
