// Careless games, for tests that need positions which good play never reaches.
import random { Rng }
import ./alarm { Alarm }
import ./town { DogId, Town }

// On each beat, `choose` is given the dogs that can bark, and returns those that do.
pub fn played_by(town: Town, beat_count: Int, choose: fn([DogId]) -> List<DogId>) -> Alarm {
  var alarm = Alarm.new(town)
  for _ in 0..beat_count {
    ready = town.everyone().filter(dog => alarm.refusal(dog) is none)
    alarm.bark(Set.of(choose(ready)))
  }

  alarm
}

// On each beat, each dog that can bark does so with this chance.
pub fn played_at_random(town: Town, beat_count: Int, edit rng: Rng, chance: F64 = 0.7) -> Alarm {
  played_by(town, beat_count, ready => ready.filter(_ => rng.chance(chance)))
}
