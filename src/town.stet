// The lie of the land: where the mounds and ridges are, and so who can hear whom.

// Each dog is named by a letter, which is what limits a town's size.
pub const max_dogs = 26

// A dog's position in its town's list. Dog 0 is A.
pub type DogId = Int where 0 <= it < max_dogs

// How many barks a dog has for the whole game.
pub type Breath = Int where 0 <= it <= 2

// A place for a mound. Mounds are laid like bricks, so x counts half steps: those in one row are 2
// apart, and each row is shifted by 1 from the row above.
pub data Spot { x: Coordinate, y: Coordinate }

// This is far more than fits on a screen. The bound keeps distances from overflowing.
pub type Coordinate = Int where 0 <= it < 100

// A stretch of ridge that runs between two neighboring spots.
pub data Ridge { one_side: Spot, other_side: Spot }

pub data Dog { mound: Spot, breath: Breath }

pub data Town { dogs: List<Dog>, ridges: List<Ridge>, lookout: DogId }
  where lookout < dogs.size <= max_dogs

pub fn name(dog: DogId) -> Char { Char(u8(dog) + 'A') }

// Returns the dog that a letter names, in either case.
pub fn dog_named(letter: u8) -> DogId? {
  claim every dog: DogId {
    (result == dog) == (Int(letter) - dog == 'a' or Int(letter) - dog == 'A')
  }

  DogId.of(Int(letter.lower_ascii()) - 'a')
}

pub fn Spot.is_next_to(self, other: Spot) -> Bool {
  across = (@x - other.x).abs()
  down = (@y - other.y).abs()
  (across == 2 and down == 0) or (across == 1 and down == 1)
}

pub fn Ridge.parts(self, a: Spot, b: Spot) -> Bool {
  (@one_side == a and @other_side == b) or (@one_side == b and @other_side == a)
}

pub fn Ridge.parts_two_of(self, dogs: [Dog]) -> Bool {
  dogs.any(dog => dog.mound == @one_side) and dogs.any(dog => dog.mound == @other_side)
}

// Lists every dog, in the order of their names.
pub fn Town.everyone(self) -> List<DogId> {
  claim result.size == @dogs.size
  claim every at, dog in result { dog == at }

  List.filled_by(@dogs.size, at => DogId(at))
}

// The six spots around this one: left and right in its row, and two in each of the rows next to it.
spec fn is_around(spot: Spot, other: Spot) -> Bool {
  (other.x - spot.x, other.y - spot.y) is (-2, 0) | (2, 0) | (-1, -1) | (1, -1) | (-1, 1) | (1, 1)
}

spec fn touches(ridge: Ridge, spot: Spot) -> Bool {
  spot == ridge.one_side or spot == ridge.other_side
}

// A bark carries to the next mounds, unless a ridge is in the way. A dog that isn't in the town
// neither hears nor is heard.
pub fn Town.hears(self, listener: DogId, barker: DogId) -> Bool {
  claim result
    == (listener < @dogs.size
      and barker < @dogs.size
      and is_around(@dogs[barker].mound, @dogs[listener].mound)
      and not any ridge in @ridges {
        touches(ridge, @dogs[barker].mound) and touches(ridge, @dogs[listener].mound)
      })

  if listener >= @dogs.size or barker >= @dogs.size { return false }
  here = @dogs[listener].mound
  there = @dogs[barker].mound
  here.is_next_to(there) and not @ridges.any(ridge => ridge.parts(here, there))
}

// The map joins two mounds by one line with no arrow, which is only right if this holds.
pub proof fn hearing_is_mutual(town: Town, a: DogId, b: DogId) {
  claim town.hears(a, b) == town.hears(b, a)
  claim not town.hears(a, a)
}
