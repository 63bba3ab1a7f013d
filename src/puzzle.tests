import crc
import ./samples { sketch, triangle }
import ./town { Spot }

expect lessons.size == last_level
expect Puzzle.of(triangle(), 9)?.last_beat() == 3
expect Puzzle.of(triangle(), 2) is none
expect Puzzle.of(sketch(["0 1"]), 9) is none

test "each level's towns take the beats that it says, and no habit that it defeats saves them" {
  level = Level(each(1..=last_level))
  wanted = lesson(level)
  puzzle = generate(level, each<u32>(0, 1, u32.max_value()))
  town = puzzle.solution.town
  expect town.dogs.size == wanted.plot.dog_count
  flat = Town { ..town, ridges: [] }
  expect town.everyone()
    .any(a => town.everyone().any(b => flat.hears(a, b) and not town.hears(a, b)))
  expect wanted.fewest_beats <= puzzle.last_beat() <= wanted.most_beats
  expect Puzzle.of(town, puzzle.last_beat() - 1) is none
  for habit in wanted.defeats { expect not can_win_by_habit(town, habit, puzzle.last_beat()) }
}

test "a town's number brings back the same town" {
  expect generate(1, 7).solution.town == generate(1, 7).solution.town
  expect generate(1, 7).solution.town != generate(1, 8).solution.town
}

fn place(spot: Spot) -> Text { "{spot.x},{spot.y}" }

// All that a player would know a puzzle by. The solution is left out, since any that's as short
// would do.
fn description(puzzle: Puzzle) -> Text {
  town = puzzle.solution.town
  dogs = town.dogs.map(dog => "{place(dog.mound)}:{dog.breath}")
  ridges = town.ridges.map(ridge => "{place(ridge.one_side)}^{place(ridge.other_side)}")
  "{dogs.join(" ")}; {ridges.join(" ")}; lookout {town.lookout}; {puzzle.last_beat()} beats\n"
}

// Players note down town numbers and pass them on. If this fails, their numbers now lead to other
// towns, so mend the code and not the checksums.
test "town numbers give the towns that they always have" {
  set_time_limit(120s)
  (level, checksum) =
    each((1, 3760272795), (2, 491390280), (3, 996742018), (4, 1045901451), (5, 1978515861))
  numbers: [u32] = [0, 1, 2, 7, 99_999, u32.max_value()]
  descriptions = numbers.map(number => description(generate(Level(level), number)))
  expect crc.crc32(0, descriptions.join("")) == checksum
}
