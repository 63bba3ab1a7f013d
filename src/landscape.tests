import ./samples { largest_plot }

test "each dog has its own mound, and each ridge runs between neighboring spots" (seed: u32) {
  var rng = random.new(seed)
  town = random_town(largest_plot, edit rng)
  expect Set.of(town.dogs.map(dog => (dog.mound.x, dog.mound.y))).size == 26
  expect town.ridges.all(ridge => ridge.one_side.is_next_to(ridge.other_side))
}

test "a ridge is unbroken" (seed: u32) {
  var rng = random.new(seed)
  line = ridge_line(largest_plot.spots(), edit rng)
  for at in 1..line.size {
    // Two stretches meet if they cross two sides of one triangle of spots.
    (a, b) = (line[at - 1], line[at])
    expect (a.one_side == b.one_side and a.other_side.is_next_to(b.other_side))
      or (a.other_side == b.other_side and a.one_side.is_next_to(b.one_side))
  }
}
