// One attempt at a puzzle: the player's beats, against the hawk's deadline.
import ./alarm { Alarm, Beat, barks_in, is_safe, is_win_from }
import ./puzzle { Puzzle }
import ./solver { finish_with_fewest_barks }
import ./town { DogId }

pub type Outcome = playing | saved | too_late

pub type GameOver {}

pub type Game { pub readonly puzzle: Puzzle, pub readonly alarm: Alarm }
  // The player is in the town that the solution saves, and gets no beat after the hawk lands.
  claim @alarm.town == @puzzle.solution.town
  claim @alarm.beats.size <= @puzzle.solution.beats.size

pub fn Game.new(puzzle: Puzzle) -> Game {
  claim identical(result.puzzle, puzzle) and result.alarm.beats.is_empty()

  Game { puzzle, alarm: Alarm.new(puzzle.solution.town) }
}

pub fn Game.beats_left(self) -> Size { @puzzle.last_beat() - @alarm.beats.size }

pub fn Game.outcome(self) -> Outcome {
  claim (result is :saved) == is_safe(@alarm)

  // The hawk never lands before the solution's last beat is over.
  claim (result is :too_late)
    == (not is_safe(@alarm) and @alarm.beats.size == @puzzle.solution.beats.size)

  if @alarm.is_everyone_warned() {
    :saved
  } else if @beats_left() == 0 {
    :too_late
  } else {
    :playing
  }
}

// The dogs that can bark on the next beat. There are none once the game is over.
pub fn Game.ready(self) -> List<DogId> {
  claim every dog: DogId {
    result.has(dog) == (@outcome() is :playing and @alarm.refusal(dog) is none)
  }

  if @outcome() is not :playing { return [] }
  @alarm.town.everyone().filter(dog => @alarm.refusal(dog) is none)
}

pub fn Game.bark(edit self, beat: Beat) {
  claim succeeds
    == ((old self).outcome() is :playing
      and every dog in beat { (old @alarm).refusal(dog) is none })
  claim identical(@alarm.beats, if succeeds { old @alarm.beats + [beat] } else { old @alarm.beats })
  claim identical(@puzzle, old @puzzle)

  if @outcome() is not :playing { fail GameOver {} }
  @alarm.bark(beat)
}

// Plays the beats from the start. Returns none if the rules don't allow them all.
pub fn Game.replay(puzzle: Puzzle, beats: [Beat]) -> Game? {
  claim if result is some(game) {
    identical(game.puzzle, puzzle) and identical(game.alarm.beats, beats)
  }

  // No game that could have been played is refused.
  claim every played: Game {
    if identical(played.puzzle, puzzle) and identical(played.alarm.beats, beats) {
      result is not none
    }
  }

  var game = Game.new(puzzle)
  for at, beat in beats {
    invariant identical(game.puzzle, puzzle) and identical(game.alarm.beats, beats[..at])

    prove every played: Game {
      if identical(played.puzzle, puzzle) and identical(played.alarm.beats, beats) {
        game.outcome() is :playing and every dog in beat { game.alarm.refusal(dog) is none }
      }
    } by {
      each_beat_was_allowed(played, game)
    }

    game.bark(beat) catch _ { return none }
  }

  game
}

// Takes back all but the first beats.
pub fn Game.go_back(edit self, beats_kept: Size) {
  require beats_kept <= @alarm.beats.size
  claim identical(@alarm.beats, (old @alarm.beats)[..beats_kept])
  claim identical(@puzzle, old @puzzle)

  @alarm.go_back(beats_kept)
}

// Some way of playing on from the first of the player's beats warns everyone before the hawk lands.
pub spec fn can_be_saved(game: Game, beats_kept: Int) -> Bool {
  0 <= beats_kept <= game.alarm.beats.size and any win: Alarm {
    is_win_from(win, game.alarm.town, game.alarm.beats[..beats_kept])
      and win.beats.size <= game.puzzle.solution.beats.size
  }
}

// A way to win that begins with the first `beats_kept` of the player's own beats.
pub data Plan { beats_kept: Size, win: Alarm }

// Finds a way to win that takes back as few beats as possible, and then spends the fewest barks.
pub fn Game.plan(self) -> Plan {
  claim result.win.town == @alarm.town and is_safe(result.win)
  claim result.beats_kept <= result.win.beats.size <= @puzzle.solution.beats.size
  claim result.beats_kept <= @alarm.beats.size
  claim identical(result.win.beats[..result.beats_kept], @alarm.beats[..result.beats_kept])
  claim can_be_saved(self, result.beats_kept)
  claim every more in result.beats_kept + 1..@alarm.beats.size + 1 { not can_be_saved(self, more) }
  claim every other: Alarm {
    if is_win_from(other, @alarm.town, @alarm.beats[..result.beats_kept])
        and other.beats.size <= @puzzle.solution.beats.size {
      barks_in(result.win.beats) <= barks_in(other.beats)
    }
  }

  for beats_kept in reverse 1..=@alarm.beats.size {
    if finish_with_fewest_barks(@alarm.after(beats_kept), @puzzle.last_beat()) is some(win) {
      return Plan { beats_kept, win }
    }
  }

  Plan { beats_kept: 0, win: @puzzle.solution }
}

// The harm that a hint must never do. A player who plays the plan's next beat has it accepted,
// hasn't lost, and can still win.
pub proof fn a_plan_never_leads_to_a_loss(game: Game, next: Game) {
  spec played = game.alarm.beats.size

  require can_be_saved(game, played), not is_safe(game.alarm)

  claim game.outcome() is :playing
  claim if game.plan() returns plan {
    played < plan.win.beats.size
      and every dog in plan.win.beats[played] { game.alarm.refusal(dog) is none }
  }

  claim if game.plan() returns plan {
    if identical(next.puzzle, game.puzzle)
        and played < plan.win.beats.size
        and identical(next.alarm.beats, game.alarm.beats + [plan.win.beats[played]]) {
      can_be_saved(next, played + 1) and next.outcome() is not :too_late
    }
  }

  prove every win: Alarm {
    if is_win_from(win, game.alarm.town, game.alarm.beats) and played < win.beats.size {
      every dog in win.beats[played] { game.alarm.refusal(dog) is none }
    }
  }
}

// No beat follows a win, since a win that early would have left a beat to spare.
proof fn each_beat_was_allowed(played: Game, earlier: Game) {
  spec at = earlier.alarm.beats.size

  require identical(played.puzzle, earlier.puzzle), at < played.alarm.beats.size
  require identical(earlier.alarm.beats, played.alarm.beats[..at])

  claim earlier.outcome() is :playing
  claim every dog in played.alarm.beats[at] { earlier.alarm.refusal(dog) is none }
}
