import ./samples { beat, id, ids, played, sketch, triangle }

fn Alarm.warned(self) -> List<DogId> { @town.everyone().filter(dog => @is_warned(dog)) }

expect played(triangle(), []).warned() == ids("A")
expect played(triangle(), ["A"]).warned() == ids("ABC")
expect played(triangle(), ["A", ""]).warned() == ids("ABC")

test "two barks cancel only where both are heard, and a later one still gets through" {
  var alarm = played(triangle(), ["A", "BC"])
  expect alarm.news(1) == News { barkers: ids("BC"), warned: ids("DF"), confused: ids("E") }
  expect not alarm.is_everyone_warned()

  alarm.bark(beat("B"))
  expect alarm.news(2) == News { barkers: ids("B"), warned: ids("E"), confused: [] }
  expect alarm.is_everyone_warned()
}

test "three barks collide too" {
  town = sketch([" 1 1", "1 0 1"])
  alarm = played(sketch([" 2 1", "1 1 0", " 0"]), ["A", "ABCD"])
  expect hearing(town, beat("ABC"), id('D')) is :collision
  expect alarm.news(1).confused == ids("EF")
}

test "a refused beat names the dog, and costs nobody a bark" {
  var alarm = played(triangle(), ["A"])
  expect alarm.bark(beat("BD")) fails Refusal.not_warned(3)
  expect alarm.bark(beat("BA")) fails Refusal.out_of_breath(0)
  expect alarm.bark(beat("BG")) fails Refusal.no_such_dog(6)
  expect alarm.beats.size == 1 and alarm.breath_left(id('B')) == 2
}

expect played(triangle(), ["AB"]) fails Refusal.not_warned(1)
expect played(triangle(), ["A", "B", "B", "B"]) fails Refusal.out_of_breath(1)
expect played(triangle(), ["A", "B", "D"]) fails Refusal.out_of_breath(3)

test "going back restores breath and forgets warnings" {
  alarm = played(triangle(), ["A", "BC"]).after(1)
  expect alarm.warned() == ids("ABC") and alarm.breath_left(id('C')) == 1
}
