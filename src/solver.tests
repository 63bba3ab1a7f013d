import random
import ./landscape { Plot, random_town }
import ./model { Model, model_after }
import ./puzzle { Address, Level, generate, last_level }
import ./random_play { played_at_random, played_by }
import ./samples { beat, largest_plot, played, sketch, triangle }

// Plays each set of the dogs that can bark, including none.
fn every_next_beat(alarm: Alarm) -> List<Alarm> {
  var choices: List<List<DogId>> = [[]]
  for dog in alarm.town.everyone().filter(dog => alarm.refusal(dog) is none) {
    choices.append(choices.map(others => others + [dog]))
  }

  choices.map(barkers => {
    var next = alarm
    next.bark(Set.of(barkers))
    next
  })
}

// The slow and obvious search.
fn can_win_plainly(alarm: Alarm, last_beat: Int) -> Bool {
  if alarm.is_everyone_warned() { return true }
  alarm.beats.size < last_beat
    and every_next_beat(alarm).any(next => can_win_plainly(next, last_beat))
}

// Three rows of three, with any breath, lookout and ridges.
fn small_town(edit rng: random.Rng) -> Town {
  rows = ["x x x", " x x x", "x x x"].map(row => {
    row.bytes.map(cell => if cell == 'x' { "011122"[rng.below(6)] } else { cell }).utf8_lossy()
  })

  ridges = rng.sample<Str>(["AB", "BD", "BE", "CE", "DE", "DH", "EH", "EI", "FI"], rng.below(4))
  Town { ..sketch(rows.map(row => row[..]), ridges), lookout: DogId(rng.below(9)) }
}

// A small town after up to two beats, with up to three barkers on each.
fn small_game(seed: Int) -> Alarm {
  var rng = random.new(seed)
  town = small_town(edit rng)
  played_by(town, seed % 3, ready => rng.sample(ready, 1 + rng.below(3)))
}

test "agrees with trying everything, from the start and from partway through" {
  var wins = 0, losses = 0
  for seed in 0..120 {
    alarm = small_game(seed)
    fewest =
      [0, 1, 2, 3, 4].first_where(last => last >= alarm.beats.size and can_win_plainly(alarm, last))
    expect finish(alarm, 4).map(done => done.beats.size) == fewest
    if fewest is none { losses += 1 } else { wins += 1 }
  }

  expect wins >= 30 and losses >= 30
}

// Tries every way of playing on, idle and silent beats included.
fn fewest_barks_plainly(alarm: Alarm, last_beat: Int) -> Int? {
  if alarm.is_everyone_warned() { return alarm.beats.flat_map(beat => beat.keys()).size }
  if alarm.beats.size == last_beat { return none }
  every_next_beat(alarm).filter_map(next => fewest_barks_plainly(next, last_beat)).min()
}

test "spends no more barks than trying everything does" {
  set_time_limit(120s)
  var savings = 0
  for seed in 0..120 {
    alarm = small_game(seed)
    fewest = fewest_barks_plainly(alarm, 4)
    expect finish_with_fewest_barks(alarm, 4).map(done => done.bark_count()) == fewest
    if finish(alarm, 4).map(done => done.bark_count()) != fewest { savings += 1 }
  }

  expect savings > 0
}

test "a limit on barks counts those that were already spent" {
  expect finish(played(triangle(), ["A", "BC"]), 3, most_barks: 4) is not none
  expect finish(played(triangle(), ["A", "BC"]), 3, most_barks: 3) is none
  expect finish(played(triangle(), ["A", "BC", "B"]), 3, most_barks: 3) is none
}

test "dogs take turns when their barks would collide" {
  expect finish(played(triangle(), []), 2) is none
  expect finish(played(triangle(), []), 9)?.beats == [beat("A"), beat("B"), beat("C")]
}

test "a dog barks again if it has the breath" {
  expect finish(played(triangle(), ["A", "BC"]), 3)?.beats == [beat("A"), beat("BC"), beat("B")]
  expect finish(played(sketch(["  1", " 1 1", "0 0 0"]), ["A", "BC"]), 9) is none
}

expect finish(played(sketch(["1"]), []), 0)?.beats == []
expect finish(played(sketch(["1 1"], ridges: ["AB"]), []), 9) is none
expect finish(played(sketch(["1 1"]), ["A", ""]), 1) is none

expect can_win_by_habit(sketch(["1 1 0"]), each(Habit.all), 2)

test "barking all at once loses a town that can be saved" {
  // B and C both reach E, and neither has the breath to try again.
  fork = sketch(["  1", " 1 1", "0 0 0"])
  expect finish(Alarm.new(fork), 3) is not none
  expect not can_win_by_habit(fork, :all_at_once, 3)
}

test "a greedy player can win by wasting a bark, which rules out a tempting beat later" {
  rows: [Str] = ["  2   1", " 1 1 2 1", "1 2 2 1 1", "   1 1   1", "1 1 1 0"]
  town = Town { ..sketch(rows, ridges: ["JM"]), lookout: 1 }
  expect Model.new(town).fewest_beats(5) == 5 and Model.new(town).fewest_beats(5, :greedy) == 5
  expect can_win_by_habit(town, :greedy, 5)
}

// Like `can_win_plainly`, but for a player who keeps to a habit.
fn can_win_plainly_by(habit: Habit, alarm: Alarm, last_beat: Int) -> Bool {
  if alarm.is_everyone_warned() { return true }
  if alarm.beats.size == last_beat { return false }

  outcomes = every_next_beat(alarm)
  now = alarm.beats.size
  most = outcomes.map(next => next.news(now).warned.size).max()
  needed = alarm.town.everyone().filter(barker => {
    alarm.refusal(barker) is none
      and alarm.town.everyone()
        .any(dog => alarm.town.hears(dog, barker) and not alarm.is_warned(dog))
  })

  outcomes.any(next => {
    news = next.news(now)
    is_allowed = match habit {
      :all_at_once => news.barkers == needed
      :one_bark_each => not alarm.beats.any(earlier => earlier.has_any(next.beats[now]))
      :greedy => news.warned.size == most
      :no_collisions => news.confused.is_empty()
    }

    is_allowed and can_win_plainly_by(habit, next, last_beat)
  })
}

test "agrees with trying everything that a habit allows" {
  habit = each(Habit.all)
  for seed in 0..60 {
    var rng = random.new(seed)
    town = small_town(edit rng)
    expect can_win_by_habit(town, habit, 3) == can_win_plainly_by(habit, Alarm.new(town), 3)
  }
}

// That the shortcuts lose no win is only proved for a player who may play any beat. These habits
// limit the beats, so the search has to try each one that they allow.
test "the search tries just the beats that a habit allows, in any position" (seed: u32) {
  var rng = random.new(seed)
  town = random_town(Plot { ..largest_plot, ridge_count: 1 }, edit rng)
  game = played_at_random(town, 5, edit rng)
  for at in 0..game.beats.size {
    alarm = game.after(at)
    model = model_after(town, alarm.beats)
    for habit in [Habit.all_at_once, Habit.greedy, Habit.no_collisions] {
      tried = Search.new(town, habit).choices(position_of(alarm)).map(chorus => chorus.barkers)
      allowed = model.choices(habit).map(barkers => pack_where(town, dog => barkers.has(dog)))

      // A silent beat changes nothing but the time, so it's left out.
      expect tried.filter(pack => pack != 0).sorted() == allowed.filter(pack => pack != 0).sorted()
    }
  }
}

test "agrees with the model partway through games of 26 dogs and 7 beats" {
  set_time_limit(120s)
  puzzle = generate(Address(last_level, each<u32>(0, 4, 8)))
  town = puzzle.solution.town
  expect town.dogs.size == 26 and puzzle.last_beat() == 7

  var wins = 0, losses = 0
  for seed in 0..40 {
    var rng = random.new(seed)
    alarm = played_at_random(town, 1 + seed % 4, edit rng)
    model = model_after(town, alarm.beats)
    fewest = model.fewest_beats(7 - alarm.beats.size)
    expect finish(alarm, 7).map(done => done.beats.size - alarm.beats.size) == fewest
    expect finish_with_fewest_barks(alarm, 7).map(done => done.bark_count() - alarm.bark_count())
      == model.fewest_barks(7 - alarm.beats.size)
    if fewest is none { losses += 1 } else { wins += 1 }
  }

  expect wins >= 5 and losses >= 5
}

test "agrees with the model on how soon each habit saves the towns of every level" {
  set_time_limit(120s)
  beat_counts = List.filled_by(9, count => count)
  var winners = Set<Habit>()
  for level in 1..=last_level {
    for number in u32(1)..5 {
      town = generate(Address(Level(level), number)).solution.town
      for habit in Habit.all {
        fewest = Model.new(town).fewest_beats(8, habit)
        expect beat_counts.first_where(count => can_win_by_habit(town, habit, count)) == fewest
        if fewest is not none { winners.add(habit) }
      }
    }
  }

  expect winners.size == Habit.all.size
}
