import ./narration { scores }
import ./puzzle { Level }

test "scores are listed by level and then number" {
  var card = Scorecard.new()
  for (level, number) in [(2, 1), (1, 10), (5, 0), (1, 9)] {
    _ = card.note_win(Address(Level(level), u32(number)), level == 1)
  }

  expect scores(card) == """
    Level 1, town 9: 3 stars
    Level 1, town 10: 3 stars
    Level 2, town 1: 2 stars
    Level 5, town 0: 2 stars
    Total: 10 stars
    """
}

test "a large total is written in plain digits" {
  var card = Scorecard.new()
  for town_number in u32(0)..400 { _ = card.note_win(Address(1, town_number), true) }
  expect scores(card).ends_with("Level 1, town 399: 3 stars\nTotal: 1200 stars")
}
