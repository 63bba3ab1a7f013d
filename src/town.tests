import ./samples { id, ids, sketch, triangle }

fn Town.heard_by(self, letter: u8) -> List<DogId> {
  @everyone().filter(dog => @hears(dog, id(letter)))
}

test "a bark reaches the six mounds around it, and no further" {
  town = sketch(["   1", "1 1 1 1", " 1 1 1", "1 1 1 1", "   1"])
  expect town.heard_by('G') == ids("CDFHJK")
  expect town.heard_by('A') == ids("CD")
}

test "a ridge stops a bark both ways, and only between its two sides" {
  town = sketch([" 1", "1 1"], ridges: ["AB"])
  expect town.heard_by('A') == ids("C")
  expect town.heard_by('B') == ids("C")
  expect town.heard_by('C') == ids("AB")
}

test "a bark doesn't carry over an empty spot" { expect sketch(["1   1"]).heard_by('A').is_empty() }

expect triangle().heard_by('Z').is_empty()
expect name(0) == 'A' and name(25) == 'Z'
expect dog_named('c') == 2 and dog_named('Z') == 25
expect dog_named(each('@', '[', '`', '{', '1', 200)) is none
