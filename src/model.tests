// The rules once more, as SPEC.md, README.md and NOTES.md give them, for the tests to compare with.
// It keeps state where Alarm keeps history, and has to stay apart from the game's code: it uses a
// Town's fields, and none of its methods.
import ./alarm { Beat }
import ./solver { Habit }
import ./town { DogId, Town }

pub data Model {
  earshot: List<List<DogId>>,  // For each dog, those who hear it.
  is_warned: List<Bool>,
  breath: List<Int>,
}

const steps_around = [(-2, 0), (2, 0), (-1, -1), (1, -1), (-1, 1), (1, 1)]

pub fn are_neighbors(town: Town, a: DogId, b: DogId) -> Bool {
  (here, there) = (town.dogs[a].mound, town.dogs[b].mound)
  steps_around.has((there.x - here.x, there.y - here.y))
}

fn are_parted(town: Town, a: DogId, b: DogId) -> Bool {
  town.ridges.any(ridge => {
    sides = [ridge.one_side, ridge.other_side]
    sides.has(town.dogs[a].mound) and sides.has(town.dogs[b].mound)
  })
}

pub fn Model.new(town: Town) -> Model {
  dogs = List.filled_by(town.dogs.size, at => DogId(at))
  Model {
    earshot: dogs.map(
      a => dogs.filter(b => are_neighbors(town, a, b) and not are_parted(town, a, b))
    ),
    is_warned: dogs.map(dog => dog == town.lookout),
    breath: town.dogs.map(dog => Int(dog.breath)),
  }
}

pub fn Model.dogs(self) -> List<DogId> { List.filled_by(@breath.size, at => DogId(at)) }

// For each dog, how many of the barks reach it while it needs the warning.
pub fn Model.barks_heard(self, barkers: [DogId]) -> List<Int> {
  var heard = List.filled(@breath.size, 0)
  for barker in barkers {
    for listener in @earshot[barker] {
      if not @is_warned[listener] { heard[listener] += 1 }
    }
  }

  heard
}

pub fn Model.bark(edit self, barkers: [DogId]) {
  for dog, count in @barks_heard(barkers) {
    if count == 1 { @is_warned[dog] = true }
  }

  for barker in barkers { @breath[barker] -= 1 }
}

pub fn model_after(town: Town, beats: [Beat]) -> Model {
  var model = Model.new(town)
  for beat in beats { model.bark(beat.keys()) }
  model
}

// The dogs that can bark, and that someone who needs the warning would hear.
fn Model.helpers(self) -> List<DogId> {
  @dogs().filter(dog => {
    @is_warned[dog] and @breath[dog] > 0 and @earshot[dog].any(listener => not @is_warned[listener])
  })
}

pub fn Model.choices(self, habit: Habit?) -> List<List<DogId>> {
  if habit is some(:all_at_once) { return [@helpers()] }
  var choices: List<List<DogId>> = [[]]
  for dog in @helpers() { choices.append(choices.map(others => others + [dog])) }

  if habit is some(:no_collisions) {
    choices.retain(barkers => @barks_heard(barkers).all(count => count <= 1))
  } else if habit is some(:greedy) {
    most = choices.map(barkers => @barks_heard(barkers).count(count => count == 1)).max()
    choices.retain(barkers => @barks_heard(barkers).count(count => count == 1) == most)
  }

  choices
}

// The state that a beat leads to. A dog that's no more help is given no breath, so that states
// which differ only in that count as one.
fn Model.after(self, barkers: [DogId]) -> Model {
  var next = copy self
  next.bark(barkers)
  for dog, listeners in @earshot {
    if listeners.all(listener => next.is_warned[listener]) { next.breath[dog] = 0 }
  }

  next
}

fn Model.next_states(self, habit: Habit?) -> List<Model> {
  @choices(habit).map(barkers => @after(barkers))
}

// Tries every choice on every beat, breadth first, with none of the solver's shortcuts. Returns
// none if no way of playing warns everyone within the limit.
pub fn Model.fewest_beats(self, limit: Int, habit: Habit? = none) -> Int? {
  var start = copy self
  if habit is some(:one_bark_each) { start.breath = @breath.map(barks => min(barks, 1)) }

  var states: List<Model> = [start], seen = Set<(List<Bool>, List<Int>)>()
  for beat_count in 0..=limit {
    if states.any(state => not state.is_warned.has(false)) { return beat_count }
    if beat_count == limit { break }
    states = states.flat_map(state => {
      state.next_states(habit).filter(next => seen.add((next.is_warned, next.breath)))
    })
  }

  none
}

// Plays every choice for that many beats, and keeps the cheapest way to each state. Returns none if
// no way of playing warns everyone.
pub fn Model.fewest_barks(self, beat_count: Int) -> Int? {
  var costs = Map.of_pairs([((@is_warned, @breath), 0)])
  for _ in 0..beat_count {
    for (is_warned, breath), spent in replace(edit costs, Map()) {
      state = Model { earshot: @earshot, is_warned, breath }
      for barkers in state.choices(none) {
        next = state.after(barkers)
        edit cost = costs.get_or_insert((next.is_warned, next.breath), spent + barkers.size)
        cost = min(cost, spent + barkers.size)
      }
    }
  }

  costs.filter_map((state, cost) => if state.0.has(false) { none } else { cost }).min()
}

// The word that each shortcut stands for. It's kept apart from the `Word` table, so that a slip
// there fails a test.
pub table spelled_out(line: Str) -> Str? {
  "u"  => "undo"
  "r"  => "restart"
  "w"  => "wait"
  "m"  => "map"
  "s"  => "scores"
  "q"  => "quit"
  else => none
}
