// How the warning spreads. An Alarm keeps only who barked on each beat, and works out the rest from
// that, so there's no second record of who's warned that could fall out of step.
import ./town { DogId, Town, max_dogs }

// The dogs that bark together on one beat.
pub type Beat = Set<DogId>

pub type Hearing = silence | one_bark | collision

pub type Refusal = no_such_dog(DogId) | not_warned(DogId) | out_of_breath(DogId)

pub type Alarm { pub readonly town: Town, pub readonly beats: List<Beat> }
  // No dog barks until the beat after it was warned.
  claim every at, beat in @beats {
    every barker in beat { has_been_told(@town, @beats[..at], barker) }
  }
  // Only the town's own dogs bark.
  claim every beat in @beats {
    every barker in beat { barker < @town.dogs.size }
  }
  // No dog barks more often than its breath allows.
  claim every dog in 0..@town.dogs.size {
    @beats.count(beat => beat.has(dog)) <= @town.dogs[dog].breath
  }

// The specification's rule: the lookout saw the hawk, and anyone else needs a beat on which exactly
// one bark reaches it.
pub spec fn has_been_told(town: Town, beats: [Beat], dog: DogId) -> Bool {
  dog == town.lookout or any beat in beats { beat.count(barker => town.hears(dog, barker)) == 1 }
}

pub spec fn is_safe(alarm: Alarm) -> Bool {
  every dog in 0..alarm.town.dogs.size { has_been_told(alarm.town, alarm.beats, dog) }
}

pub spec fn barks_in(beats: [Beat]) -> Int { beats.sum(beat => beat.size) }

pub proof fn barks_are_few(beats: [Beat]) {
  claim 0 <= barks_in(beats) <= max_dogs * beats.size

  prove every beat in beats { beat.size <= max_dogs } by {
    pigeonhole_in_range(beat.keys(), dog => Int(dog), 0, max_dogs)
  }
}

// The game begins with these beats in this town, and warns everyone. Every Alarm keeps the rules,
// so `every game: Alarm` covers all that a player could do.
pub spec fn is_win_from(game: Alarm, town: Town, beats: [Beat]) -> Bool {
  game.town == town
    and beats.size <= game.beats.size
    and identical(game.beats[..beats.size], beats)
    and is_safe(game)
}

pub fn hearing(town: Town, beat: Beat, listener: DogId) -> Hearing {
  match beat.count(barker => town.hears(listener, barker)) {
    0 => :silence
    1 => :one_bark
    else => :collision
  }
}

pub fn Alarm.new(take town: Town) -> Alarm {
  claim result.town == old town and result.beats.is_empty()

  Alarm { town, beats: [] }
}

pub fn Alarm.is_warned(self, dog: DogId) -> Bool {
  claim result == has_been_told(@town, @beats, dog)

  dog == @town.lookout or @beats.any(beat => hearing(@town, beat, dog) is :one_bark)
}

pub fn Alarm.is_everyone_warned(self) -> Bool {
  claim result == is_safe(self)

  @town.everyone().all(dog => @is_warned(dog))
}

pub fn Alarm.breath_left(self, dog: DogId) -> Int {
  require dog < @town.dogs.size

  @town.dogs[dog].breath - @beats.count(beat => beat.has(dog))
}

// Every bark counts, even one that warned nobody.
pub fn Alarm.bark_count(self) -> Int {
  claim result == barks_in(@beats)

  @beats.sum(beat => beat.size)
}

// Says why a dog can't bark on the next beat, or returns none if it can.
pub fn Alarm.refusal(self, dog: DogId) -> Refusal? {
  claim (result == :no_such_dog(dog)) == (dog >= @town.dogs.size)
  claim if dog < @town.dogs.size {
    is_told = has_been_told(@town, @beats, dog)
    has_breath = @beats.count(beat => beat.has(dog)) < @town.dogs[dog].breath
    (result is none) == (is_told and has_breath)
      and (result == :not_warned(dog)) == not is_told
      and (result == :out_of_breath(dog)) == (is_told and not has_breath)
  }

  if dog >= @town.dogs.size { return :no_such_dog(dog) }
  if not @is_warned(dog) { return :not_warned(dog) }
  if @breath_left(dog) == 0 { return :out_of_breath(dog) }
  none
}

// Plays one beat. If any of the dogs can't bark, none of them does.
pub fn Alarm.bark(edit self, beat: Beat) {
  claim succeeds == every dog in beat {
    dog < @town.dogs.size
      and has_been_told(@town, old @beats, dog)
      and (old @beats).count(earlier => earlier.has(dog)) < @town.dogs[dog].breath
  }

  claim identical(@beats, if succeeds { old @beats + [beat] } else { old @beats })
  claim @town == old @town

  for dog in beat {
    if @refusal(dog) is some(reason) { fail reason }
  }

  @beats.push(beat)
}

// Takes back all but the first beats.
pub fn Alarm.go_back(edit self, beats_kept: Size) {
  require beats_kept <= @beats.size
  claim @town == old @town and identical(@beats, (old @beats)[..beats_kept])

  @beats.truncate(beats_kept)
}

// Returns the alarm as it was when only this many beats had been played.
pub fn Alarm.after(self, beat_count: Size) -> Alarm {
  require beat_count <= @beats.size
  claim result.town == @town and identical(result.beats, @beats[..beat_count])

  Alarm { town: @town, beats: copy @beats[..beat_count] }
}

// What came of one beat. Dogs that were warned already are left out, as they had nothing to lose.
pub data News { barkers: List<DogId>, warned: List<DogId>, confused: List<DogId> }

// `at` counts beats from 0.
pub fn Alarm.news(self, at: Size) -> News {
  require at < @beats.size
  claim every dog: DogId { result.barkers.has(dog) == @beats[at].has(dog) }
  claim every dog: DogId {
    needs_warning = dog < @town.dogs.size and not has_been_told(@town, @beats[..at], dog)
    barks_heard = @beats[at].count(barker => @town.hears(dog, barker))
    result.warned.has(dog) == (needs_warning and barks_heard == 1)
      and result.confused.has(dog) == (needs_warning and barks_heard >= 2)
  }

  before = @after(at)
  beat = @beats[at]
  listeners = @town.everyone().filter(dog => not before.is_warned(dog))
  News {
    barkers: @town.everyone().filter(dog => beat.has(dog)),
    warned: listeners.filter(dog => hearing(@town, beat, dog) is :one_bark),
    confused: listeners.filter(dog => hearing(@town, beat, dog) is :collision),
  }
}

// The harm that the game is named for: two barks together never teach a dog anything.
pub proof fn two_barks_cancel(town: Town, beat: Beat, listener: DogId, a: DogId, b: DogId) {
  require a != b and beat.has(a) and beat.has(b)
  require town.hears(listener, a) and town.hears(listener, b)
  claim hearing(town, beat, listener) is :collision
}
