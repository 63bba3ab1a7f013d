import random
import ./samples { beat, played, sketch, triangle }

// The slow and obvious search: it tries every set of the dogs that can bark, including none.
fn can_win_plainly(alarm: Alarm, last_beat: Int) -> Bool {
  if alarm.is_everyone_warned() { return true }
  if alarm.beats.size == last_beat { return false }

  var choices: List<List<DogId>> = [[]]
  for dog in alarm.town.everyone().filter(dog => alarm.refusal(dog) is none) {
    choices.append(choices.map(others => others + [dog]))
  }

  for barkers in choices {
    var next = alarm
    next.bark(Set.of(barkers))
    if can_win_plainly(next, last_beat) { return true }
  }

  false
}

// Three rows of three, with any breath, lookout and ridges.
fn small_town(edit rng: random.Rng) -> Town {
  rows = ["x x x", " x x x", "x x x"].map(row => {
    row.bytes.map(cell => if cell == 'x' { "011122"[rng.below(6)] } else { cell }).utf8_lossy()
  })

  ridges = rng.sample<Str>(["AB", "BD", "BE", "CE", "DE", "DH", "EH", "EI", "FI"], rng.below(4))
  Town { ..sketch(rows.map(row => row[..]), ridges), lookout: DogId(rng.below(9)) }
}

test "agrees with trying everything, from the start and from partway through" {
  var wins = 0, losses = 0
  for seed in 0..120 {
    var rng = random.new(seed)
    var alarm = Alarm.new(small_town(edit rng))
    for _ in 0..seed % 3 {
      ready = alarm.town.everyone().filter(dog => alarm.refusal(dog) is none)
      alarm.bark(Set.of(rng.sample(ready, 1 + rng.below(3))))
    }

    fewest =
      [0, 1, 2, 3, 4].first_where(last => last >= alarm.beats.size and can_win_plainly(alarm, last))
    expect finish(alarm, 4).map(done => done.beats.size) == fewest
    if fewest is none { losses += 1 } else { wins += 1 }
  }

  expect wins >= 30 and losses >= 30
}

test "dogs take turns when their barks would collide" {
  expect finish(played(triangle(), []), 2) is none
  expect finish(played(triangle(), []), 9)?.beats == [beat("A"), beat("B"), beat("C")]
}

test "a dog barks again if it has the breath" {
  expect finish(played(triangle(), ["A", "BC"]), 3)?.beats == [beat("A"), beat("BC"), beat("B")]
  expect finish(played(sketch(["  1", " 1 1", "0 0 0"]), ["A", "BC"]), 9) is none
}

expect finish(played(sketch(["1"]), []), 0)?.beats == []
expect finish(played(sketch(["1 1"], ridges: ["AB"]), []), 9) is none
expect finish(played(sketch(["1 1"]), ["A", ""]), 1) is none
