import crc
import ./model { Model }
import ./samples { sketch, triangle }
import ./town { Spot }

expect lessons.size == last_level
expect Puzzle.of(triangle(), 9)?.last_beat() == 3
expect Puzzle.of(triangle(), 9)?.par() == 3
expect Puzzle.of(triangle(), 2) is none
expect Puzzle.of(sketch(["0 1"]), 9) is none

test "each level's towns take the beats that it says, and no habit that it defeats saves them" {
  level = Level(each(1..=last_level))
  wanted = lesson(level)
  puzzle = generate(Address(level, each<u32>(0, 1, u32.max_value())))
  town = puzzle.solution.town
  expect town.dogs.size == wanted.plot.dog_count
  flat = Town { ..town, ridges: [] }
  expect town.everyone()
    .any(a => town.everyone().any(b => flat.hears(a, b) and not town.hears(a, b)))
  expect wanted.fewest_beats <= puzzle.last_beat() <= wanted.most_beats
  expect Puzzle.of(town, puzzle.last_beat() - 1) is none
  for habit in wanted.defeats { expect not can_win_by_habit(town, habit, puzzle.last_beat()) }
}

// What the advice tells the player won't work. This is written out here, apart from `lessons`.
fn habits_ruled_out(advice: Str) -> List<Habit> {
  match advice {
    "If every dog barks on every beat that it can, the hawk wins." => [:all_at_once]
    "Some dog will have to bark twice." => [:one_bark_each]
    "Warning as many dogs as you can on each beat won't be enough." => [:greedy]
    "There's no time to be polite. Some calls will have to collide." => [:no_collisions]
    "You'll need every trick that you've learned." => copy Habit.all
    else => panic("this advice is new, so say here what it promises")
  }
}

test "by the model, the advice is true, the hawk leaves no beat to spare, and par is right" {
  set_time_limit(120s)
  (level, dog_count, fewest, most) =
    each((1, 9, 3, 3), (2, 13, 4, 4), (3, 17, 4, 5), (4, 21, 5, 6), (5, 26, 5, 7))
  puzzle = generate(Address(Level(level), u32(each(0..6))))
  start = Model.new(puzzle.solution.town)
  expect start.dogs().size == dog_count and fewest <= puzzle.last_beat() <= most
  expect start.fewest_beats(most) == puzzle.last_beat()
  expect start.fewest_barks(puzzle.last_beat()) == puzzle.par()
  for habit in habits_ruled_out(lesson(Level(level)).advice) + [:all_at_once] {
    expect start.fewest_beats(puzzle.last_beat(), habit) is none
  }
}

// This uses no Habit, so that it checks the sentence and not the search's idea of it.
test "a player who does just what level 1 warns against loses, in any town" (number: u32) {
  expect lesson(1).advice == "If every dog barks on every beat that it can, the hawk wins."
  puzzle = generate(Address(1, number))
  var now = Model.new(puzzle.solution.town)
  for _ in 0..puzzle.last_beat() {
    now.bark(now.dogs().filter(dog => now.is_warned[dog] and now.breath[dog] > 0))
  }

  expect now.is_warned.has(false)
}

test "a town's number brings back the same town" {
  expect generate(Address(1, 7)).solution.town == generate(Address(1, 7)).solution.town
  expect generate(Address(1, 7)).solution.town != generate(Address(1, 8)).solution.town
}

fn place(spot: Spot) -> Text { "{spot.x},{spot.y}" }

// All that a player would know a puzzle by. The solution is left out, since any that's as short
// would do.
fn description(puzzle: Puzzle) -> Text {
  town = puzzle.solution.town
  dogs = town.dogs.map(dog => "{place(dog.mound)}:{dog.breath}")
  ridges = town.ridges.map(ridge => "{place(ridge.one_side)}^{place(ridge.other_side)}")
  "{dogs.join(" ")}; {ridges.join(" ")}; lookout {town.lookout}; {puzzle.last_beat()} beats\n"
}

// Players note down town numbers and pass them on. If this fails, their numbers now lead to other
// towns, so mend the code and not the checksums.
test "town numbers give the towns that they always have" {
  set_time_limit(120s)
  (level, checksum) =
    each((1, 3760272795), (2, 491390280), (3, 996742018), (4, 1045901451), (5, 1978515861))
  numbers: [u32] = [0, 1, 2, 7, 99_999, u32.max_value()]
  descriptions = numbers.map(number => description(generate(Address(Level(level), number))))
  expect crc.crc32(0, descriptions.join("")) == checksum
}
