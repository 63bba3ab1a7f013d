import random
import ./alarm { Refusal }
import ./model { Model }
import ./puzzle { Address, Level, generate, last_level }
import ./random_play { played_at_random }
import ./samples { beat, triangle }

fn game_after(beats: [Str]) -> Game {
  var game = Game.new(Puzzle.of(triangle(), 9) else panic("the triangle can be saved"))
  for letters in beats { game.bark(beat(letters)) }
  game
}

expect game_after(["A", "B"]).outcome() == :playing
expect game_after(["A", "C", "B"]).outcome() == :saved
expect game_after(["A", "B", "B"]).outcome() == :too_late
expect game_after(["A", "B", "B", "C"]) fails GameOver {}
expect game_after(["A", "B", "C", "B"]) fails GameOver {}
expect game_after(["B"]) fails Refusal.not_warned(1)

test "a lost game can be taken back and won" {
  var game = game_after(["A", "B", "B"])
  game.go_back(2)
  game.bark(beat("C"))
  expect game.outcome() == :saved
}

test "a plan keeps every beat that it can" {
  expect game_after(["A", "BC"]).plan().beats_kept == 2
  expect game_after(["A", "B", "B"]).plan().beats_kept == 2
  expect game_after(["A", "", "B"]).plan().beats_kept == 1
  expect game_after([""]).plan().beats_kept == 0
}

test "a player who asks for a plan on every beat wins, and never has to go back" {
  var game = Game.new(generate(Address(Level(each(1..=last_level)), each<u32>(1, 2, 3))))
  while game.outcome() is :playing {
    plan = game.plan()
    expect plan.beats_kept == game.alarm.beats.size
    game.bark(plan.win.beats[plan.beats_kept])
  }

  expect game.outcome() == :saved and game.beats_left() == 0
  expect game.alarm.bark_count() == game.puzzle.par()
}

test "after any play, a plan spends the fewest barks that the model can" (seed: u32) {
  var rng = random.new(seed), game = Game.new(generate(Address(Level(rng.between(1, 3)), seed)))
  var model = Model.new(game.alarm.town), spent = 0
  careless = played_at_random(game.alarm.town, game.beats_left(), edit rng, chance: 0.8)
  for barkers in careless.beats {
    fewest = model.fewest_barks(game.beats_left()) else break
    plan = game.plan()
    expect plan.beats_kept == game.alarm.beats.size and plan.win.bark_count() == spent + fewest

    game.bark(barkers)
    model.bark(barkers.keys())
    spent += barkers.size
  }
}
