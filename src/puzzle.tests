import ./samples { sketch, triangle }

expect lessons.size == last_level
expect Puzzle.of(triangle(), 9)?.last_beat() == 3
expect Puzzle.of(triangle(), 2) is none
expect Puzzle.of(sketch(["0 1"]), 9) is none

test "each level's towns take the beats that it says, and no habit that it defeats saves them" {
  level = Level(each(1..=last_level))
  wanted = lesson(level)
  puzzle = generate(level, each<u32>(0, 1, u32.max_value()))
  town = puzzle.solution.town
  expect town.dogs.size == wanted.plot.dog_count
  flat = Town { ..town, ridges: [] }
  expect town.everyone()
    .any(a => town.everyone().any(b => flat.hears(a, b) and not town.hears(a, b)))
  expect wanted.fewest_beats <= puzzle.last_beat() <= wanted.most_beats
  expect Puzzle.of(town, puzzle.last_beat() - 1) is none
  for habit in wanted.defeats { expect not can_win_by_habit(town, habit, puzzle.last_beat()) }
}

test "a town's number brings back the same town" {
  expect generate(1, 7).solution.town == generate(1, 7).solution.town
  expect generate(1, 7).solution.town != generate(1, 8).solution.town
}
