// The levels, and the choice of a town that's worth playing at each.
import random
import ./alarm { Alarm, barks_are_few, barks_in, is_safe, is_win_from }
import ./landscape { Plot, random_town }
import ./solver { Habit, can_win_by_habit, finish, finish_with_fewest_barks }
import ./town { Town }

pub const last_level = 5

pub type Level = Int where 1 <= it <= last_level

// Says which town is meant. Towns at different levels have nothing in common, even if they share a
// number.
pub data Address { level: Level, town_number: u32 }

pub fn Address.new(level: Level, town_number: u32) -> Address { Address { level, town_number } }

pub data Lesson {
  title: Text,
  advice: Text,
  plot: Plot,
  fewest_beats: Size,
  most_beats: Size,
  defeats: List<Habit>,  // None of these can save the town in time, which makes the advice true.
}

const lessons: List<Lesson> = [
  Lesson {
    title: "Take Turns",
    advice: "If every dog barks on every beat that it can, the hawk wins.",
    plot: Plot { columns: 4, rows: 3, dog_count: 9, ridge_count: 1 },
    fewest_beats: 3,
    most_beats: 3,
    defeats: [:all_at_once],
  },
  Lesson {
    title: "Second Wind",
    advice: "Some dog will have to bark twice.",
    plot: Plot { columns: 5, rows: 3, dog_count: 13, ridge_count: 2 },
    fewest_beats: 4,
    most_beats: 4,
    defeats: [:all_at_once, :one_bark_each],
  },
  Lesson {
    title: "The Long Way Round",
    advice: "Warning as many dogs as you can on each beat won't be enough.",
    plot: Plot { columns: 5, rows: 4, dog_count: 17, ridge_count: 3 },
    fewest_beats: 4,
    most_beats: 5,
    defeats: [:all_at_once, :greedy],
  },
  Lesson {
    title: "Crosstalk",
    advice: "There's no time to be polite. Some calls will have to collide.",
    plot: Plot { columns: 6, rows: 4, dog_count: 21, ridge_count: 3 },
    fewest_beats: 5,
    most_beats: 6,
    defeats: [:all_at_once, :no_collisions],
  },
  Lesson {
    title: "The Whole Prairie",
    advice: "You'll need every trick that you've learned.",
    plot: Plot { columns: 6, rows: 5, dog_count: 26, ridge_count: 4 },
    fewest_beats: 5,
    most_beats: 7,
    defeats: [:all_at_once, :one_bark_each, :greedy, :no_collisions],
  },
]

pub fn lesson(level: Level) -> Lesson { lessons[level - 1] }

// A town, and a game in which it was saved at par. That game is an Alarm, so it kept every rule.
pub type Puzzle { pub readonly solution: Alarm }
  // Every town can be saved before the hawk lands.
  claim is_safe(@solution)
  // There's no beat to spare.
  claim every game: Alarm {
    if is_win_from(game, @solution.town, []) { game.beats.size >= @solution.beats.size }
  }
  // Par can't be beaten.
  claim every game: Alarm {
    if is_win_from(game, @solution.town, []) and game.beats.size <= @solution.beats.size {
      barks_in(game.beats) >= barks_in(@solution.beats)
    }
  }

// Returns none if the town can't be saved in that many beats.
pub fn Puzzle.of(town: Town, most_beats: Size) -> Puzzle? {
  claim if result is some(puzzle) {
    puzzle.solution.town == town and puzzle.solution.beats.size <= most_beats
  }

  claim every game: Alarm {
    if is_win_from(game, town, []) and game.beats.size <= most_beats { result is not none }
  }

  prove every game: Alarm { barks_in(game.beats) <= Int.max_value() } by {
    barks_are_few(game.beats)
  }

  start = Alarm.new(town)
  quickest = try finish(start, most_beats)
  Puzzle { solution: try finish_with_fewest_barks(start, quickest.beats.size) }
}

// The hawk lands as soon as this beat is over.
pub fn Puzzle.last_beat(self) -> Size { @solution.beats.size }

// The fewest barks that save the town in time.
pub fn Puzzle.par(self) -> Int {
  claim result == barks_in(@solution.beats)

  @solution.bark_count()
}

fn teaches(town: Town, last_beat: Size, lesson: Lesson) -> Bool {
  last_beat >= lesson.fewest_beats
    and town.ridges.any(ridge => ridge.parts_two_of(town.dogs))
    and not lesson.defeats.any(habit => can_win_by_habit(town, habit, last_beat))
}

// The same address always gives the same puzzle. Saved stars rest on that, so if a lesson's advice
// turns out false, reword it and leave the choice of towns alone.
pub fn generate(address: Address) -> Puzzle {
  wanted = lesson(address.level)
  var rng = random.stream(address.town_number, address.level)
  loop {
    // Most towns are passed over, so par is only worked out for the one that's chosen.
    town = random_town(wanted.plot, edit rng)
    quickest = finish(Alarm.new(town), wanted.most_beats) else continue
    if teaches(town, quickest.beats.size, wanted) {
      return Puzzle.of(town, wanted.most_beats) else panic("the town was just saved")
    }
  }
}
