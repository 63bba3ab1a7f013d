// Makes up towns at random. Most of them make poor puzzles, and it's for the caller to choose.
import random { Rng }
import ./town { Breath, Coordinate, Dog, DogId, Ridge, Spot, Town }

pub data Plot { columns: Size, rows: Size, dog_count: Size, ridge_count: Size }

// The six ways to the next spot, clockwise from the east.
const directions = [(2, 0), (1, 1), (-1, 1), (-2, 0), (-1, -1), (1, -1)]

// One of these is drawn for each dog. Most have a single bark, so that a wasted one hurts.
const breaths: [Breath] = [0, 1, 1, 1, 1, 1, 2, 2]

// Lists the plot's spots in reading order.
fn Plot.spots(self) -> List<Spot> {
  var spots = List<Spot>()
  for y in 0..@rows {
    for column in 0..@columns { spots.push(Spot { x: 2 * column + y % 2, y }) }
  }

  spots
}

// Returns none at the edge of the plot.
fn step(spots: [Spot], from: Spot, direction: Int) -> Spot? {
  (across, down) = directions[direction.floor_mod(6)]
  spot = Spot { x: try Coordinate.of(from.x + across), y: try Coordinate.of(from.y + down) }
  if spots.has(spot) { spot } else { none }
}

// Walks between the spots, with `left` on one hand and the next spot in `direction` on the other.
// Each stretch leaves one of the two behind, and taking them in turn keeps the ridge straight.
fn ridge_line(spots: [Spot], edit rng: Rng) -> List<Ridge> {
  var left = spots[rng.below(spots.size)], direction = rng.below(6)
  var keeps_left = rng.chance(0.5), line = List<Ridge>()
  for _ in 0..rng.between(2, 4) {
    right = step(spots, left, direction) else break
    line.push(Ridge { one_side: left, other_side: right })
    if keeps_left {
      direction += 1
    } else {
      left = step(spots, left, direction + 1) else break
      direction -= 1
    }

    if rng.chance(0.75) { keeps_left = not keeps_left }
  }

  line
}

// A ridge that parts nobody is only scenery, so this draws a few and keeps the one that parts most.
fn blocking_ridge_line(spots: [Spot], dogs: [Dog], edit rng: Rng) -> List<Ridge> {
  lines = List.filled_by(6, _ => ridge_line(spots, edit rng))
  best = lines.max_by(line => line.count(ridge => ridge.parts_two_of(dogs)))
  best else panic("there are lines to choose from")
}

pub fn random_town(plot: Plot, edit rng: Rng) -> Town {
  spots = plot.spots()
  mounds = rng.sample(spots, plot.dog_count).sorted_by(spot => (spot.y, spot.x))
  var dogs = List<Dog>(), ridges = List<Ridge>()
  for mound in mounds {
    dogs.push(Dog { mound, breath: breaths[rng.below(breaths.size)] })
  }

  for _ in 0..plot.ridge_count { ridges.append(blocking_ridge_line(spots, dogs, edit rng)) }

  Town { lookout: DogId(rng.below(dogs.size)), dogs, ridges }
}
