test "each dog has its own mound, and each ridge runs between neighboring spots" (seed: u32) {
  var rng = random.new(seed)
  town = random_town(Plot { columns: 6, rows: 5, dog_count: 26, ridge_count: 4 }, edit rng)
  expect Set.of(town.dogs.map(dog => (dog.mound.x, dog.mound.y))).size == 26
  expect town.ridges.all(ridge => ridge.one_side.is_next_to(ridge.other_side))
}

test "a ridge is unbroken" (seed: u32) {
  var rng = random.new(seed)
  line = ridge_line(Plot { columns: 6, rows: 5, dog_count: 0, ridge_count: 0 }.spots(), edit rng)
  for at in 1..line.size {
    // Two stretches meet if they cross two sides of one triangle of spots.
    (a, b) = (line[at - 1], line[at])
    expect (a.one_side == b.one_side and a.other_side.is_next_to(b.other_side))
      or (a.other_side == b.other_side and a.one_side.is_next_to(b.one_side))
  }
}
