// The rules once more, written from SPEC.md and NOTES.md for the tests to compare with. It keeps
// state where Alarm keeps history, and has to stay apart from the game's code: it uses a Town's
// fields, and none of its methods.
import ./town { DogId, Town }

pub data Model {
  earshot: List<List<DogId>>,  // For each dog, those who hear it.
  is_warned: List<Bool>,
  breath: List<Int>,
}

const steps_around = [(-2, 0), (2, 0), (-1, -1), (1, -1), (-1, 1), (1, 1)]

pub fn are_neighbors(town: Town, a: DogId, b: DogId) -> Bool {
  (here, there) = (town.dogs[a].mound, town.dogs[b].mound)
  steps_around.has((there.x - here.x, there.y - here.y))
}

fn are_parted(town: Town, a: DogId, b: DogId) -> Bool {
  town.ridges.any(ridge => {
    sides = [ridge.one_side, ridge.other_side]
    sides.has(town.dogs[a].mound) and sides.has(town.dogs[b].mound)
  })
}

pub fn Model.new(town: Town) -> Model {
  dogs = List.filled_by(town.dogs.size, at => DogId(at))
  Model {
    earshot: dogs.map(
      a => dogs.filter(b => are_neighbors(town, a, b) and not are_parted(town, a, b))
    ),
    is_warned: dogs.map(dog => dog == town.lookout),
    breath: town.dogs.map(dog => Int(dog.breath)),
  }
}

pub fn Model.dogs(self) -> List<DogId> { List.filled_by(@breath.size, at => DogId(at)) }

// For each dog, how many of the barks reach it while it needs the warning.
pub fn Model.barks_heard(self, barkers: [DogId]) -> List<Int> {
  var heard = List.filled(@breath.size, 0)
  for barker in barkers {
    for listener in @earshot[barker] {
      if not @is_warned[listener] { heard[listener] += 1 }
    }
  }

  heard
}

pub fn Model.bark(edit self, barkers: [DogId]) {
  for dog, count in @barks_heard(barkers) {
    if count == 1 { @is_warned[dog] = true }
  }

  for barker in barkers { @breath[barker] -= 1 }
}
