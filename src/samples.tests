// Towns for the tests, and a short way to write dogs' names.
import ./alarm { Alarm }
import ./puzzle { last_level, lesson }
import ./town { Breath, Dog, DogId, Ridge, Spot, Town, dog_named }

// Reads a town from rows in which each digit is a dog's breath, and its column is the mound's x.
// Dogs are named in reading order, and A is the lookout. A ridge such as "BC" parts B from C.
pub fn sketch(rows: [Str], ridges: [Str] = []) -> Town {
  var dogs = List<Dog>()
  for y, row in rows {
    for x, cell in row.bytes {
      if cell.to_digit(10) is some(breath) {
        dogs.push(Dog { mound: Spot { x, y }, breath: Breath(breath) })
      }
    }
  }

  Town {
    ridges: ridges.map(pair => Ridge {
      one_side: dogs[id(pair[0])].mound,
      other_side: dogs[id(pair[1])].mound,
    }),
    dogs,
    lookout: 0,
  }
}

pub fn id(letter: u8) -> DogId { dog_named(letter) else panic("a dog's name is a letter") }

pub fn ids(letters: Str) -> List<DogId> { letters.bytes.map(letter => id(letter)) }

//   A
//  B C
// D E F    Only B reaches D, and only C reaches F, but both of them reach E.
pub fn triangle() -> Town { sketch(["  1", " 2 1", "0 0 0"]) }

// Its towns have a dog for every letter.
pub const largest_plot = lesson(last_level).plot

pub fn beat(letters: Str) -> Set<DogId> { Set.of(ids(letters)) }

// Plays the beats, each of which is written as its barkers' names.
pub fn played(town: Town, beats: [Str]) -> Alarm {
  var alarm = Alarm.new(town)
  for letters in beats { alarm.bark(beat(letters)) }
  alarm
}
