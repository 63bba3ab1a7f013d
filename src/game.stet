// One attempt at a puzzle: the player's beats, against the hawk's deadline.
import ./alarm { Alarm, Beat, is_safe }
import ./puzzle { Puzzle }
import ./solver { finish }

pub type Outcome = playing | saved | too_late

pub type GameOver {}

pub type Game { pub readonly puzzle: Puzzle, pub readonly alarm: Alarm }
  // The player is in the town that the solution saves, and gets no beat after the hawk lands.
  claim @alarm.town == @puzzle.solution.town
  claim @alarm.beats.size <= @puzzle.solution.beats.size

pub fn Game.new(puzzle: Puzzle) -> Game {
  claim identical(result.puzzle, puzzle) and result.alarm.beats.is_empty()

  Game { puzzle, alarm: Alarm.new(puzzle.solution.town) }
}

pub fn Game.beats_left(self) -> Size { @puzzle.last_beat() - @alarm.beats.size }

pub fn Game.outcome(self) -> Outcome {
  claim (result is :saved) == is_safe(@alarm)

  // The hawk never lands before the solution's last beat is over.
  claim (result is :too_late)
    == (not is_safe(@alarm) and @alarm.beats.size == @puzzle.solution.beats.size)

  if @alarm.is_everyone_warned() {
    :saved
  } else if @beats_left() == 0 {
    :too_late
  } else {
    :playing
  }
}

pub fn Game.bark(edit self, beat: Beat) {
  claim succeeds
    == ((old self).outcome() is :playing
      and every dog in beat { (old @alarm).refusal(dog) is none })
  claim identical(@alarm.beats, if succeeds { old @alarm.beats + [beat] } else { old @alarm.beats })
  claim identical(@puzzle, old @puzzle)

  if @outcome() is not :playing { fail GameOver {} }
  @alarm.bark(beat)
}

// Takes back all but the first beats.
pub fn Game.go_back(edit self, beats_kept: Size) {
  require beats_kept <= @alarm.beats.size
  claim identical(@alarm.beats, (old @alarm.beats)[..beats_kept])
  claim identical(@puzzle, old @puzzle)

  @alarm.go_back(beats_kept)
}

// A way to win that begins with the first `beats_kept` of the player's own beats.
pub data Plan { beats_kept: Size, win: Alarm }

// Finds a way to win that takes back as few beats as possible.
pub fn Game.plan(self) -> Plan {
  claim result.win.town == @alarm.town and is_safe(result.win)
  claim result.beats_kept <= result.win.beats.size <= @puzzle.solution.beats.size
  claim result.beats_kept <= @alarm.beats.size
  claim identical(result.win.beats[..result.beats_kept], @alarm.beats[..result.beats_kept])

  for beats_kept in reverse 1..=@alarm.beats.size {
    if finish(@alarm.after(beats_kept), @puzzle.last_beat()) is some(win) {
      return Plan { beats_kept, win }
    }
  }

  Plan { beats_kept: 0, win: @puzzle.solution }
}
