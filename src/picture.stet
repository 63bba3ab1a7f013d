// Draws the town as text. A mound is four characters wide, such as [A2], and a line joins two
// mounds if their dogs hear each other.
import ./alarm { Alarm, News }
import ./town { DogId, Ridge, Spot, name }

pub const legend = """
  [A2] warned, 2 barks left   (b1) not warned   !C1! just warned   >d1< collision
  ---- in earshot             **** a bark       ^^^^ ridge
  """

// Color only repeats what the characters say.
pub type Look = plain | colored

// What a character is part of, and the ANSI style that it gets in color.
table Ink     | style: Str {
  blank       | "0"
  ridge       | "33"
  earshot     | "2"
  bark        | "1;36"
  unwarned    | "0"
  warned      | "32"
  just_warned | "1;7;32"
  collision   | "1;7;31"
}

data Cell { symbol: u8, ink: Ink }

type Canvas { rows: List<List<Cell>> = [] }

fn Canvas.write(edit self, column: Int, row: Int, text: Str, ink: Ink) {
  @rows.grow_to(row + 1, [])
  @rows[row].grow_to(column + text.size, Cell { symbol: ' ', ink: :blank })
  for offset, symbol in text.bytes { @rows[row][column + offset] = Cell { symbol, ink } }
}

fn row_text(row: [Cell], look: Look) -> Text {
  var text = ""
  for run in row.chunks_by(cell => cell.ink) {
    symbols = run.map(cell => cell.symbol).utf8_lossy()
    text.add(
      if look is :colored { "\u{1b}[{run[0].ink.style}m{symbols}\u{1b}[0m" } else { symbols }
    )
  }

  text
}

// Where a mound's label begins. The margin leaves room for a ridge that passes outside it.
fn corner(spot: Spot) -> (Int, Int) { (4 + 4 * spot.x, 1 + 4 * spot.y) }

type Way = east | southeast | southwest

// Returns whichever of two neighbors comes first in reading order, and the way from it to the
// other.
fn span(a: Spot, b: Spot) -> (Spot, Way) {
  (first, second) = if (a.y, a.x) < (b.y, b.x) { (a, b) } else { (b, a) }
  (
    first,
    if first.y == second.y { :east } else if first.x < second.x { :southeast } else { :southwest },
  )
}

fn Canvas.draw_line(edit self, a: Spot, b: Spot, ink: Ink) {
  (first, way) = span(a, b)
  (column, row) = corner(first)
  is_bark = ink is :bark
  match way {
    :east => @write(column + 4, row, if is_bark { "****" } else { "----" }, ink)
    :southeast => for n in 1..=3 {
      @write(column + 2 + n, row + n, if is_bark { "*" } else { `\` }, ink)
    }
    :southwest => for n in 1..=3 {
      @write(column + 1 - n, row + n, if is_bark { "*" } else { "/" }, ink)
    }
  }
}

// A stretch of ridge lies across the line that it blocks. It runs from the middle of the triangle
// of spots on one side to the middle of the one on the other, where the next stretch begins.
fn Canvas.draw_ridge(edit self, ridge: Ridge) {
  (first, way) = span(ridge.one_side, ridge.other_side)
  (column, row) = corner(first)
  peaks = match way {
    :east => [(5, -1), (5, 0), (5, 1)]
    :southeast => [(5, 1), (3, 2), (1, 3)]
    :southwest => [(-3, 1), (-1, 2), (1, 3)]
  }

  for (across, down) in peaks { @write(column + across, row + down, "^^", :ridge) }
}

fn Canvas.draw_mound(edit self, alarm: Alarm, dog: DogId, news: News) {
  (column, row) = corner(alarm.town.dogs[dog].mound)
  letter = if alarm.is_warned(dog) { name(dog) } else { name(dog).lower_ascii() }
  inside = "{letter}{alarm.breath_left(dog)}"
  if news.confused.has(dog) {
    @write(column, row, ">{inside}<", :collision)
  } else if news.warned.has(dog) {
    @write(column, row, "!{inside}!", :just_warned)
  } else if alarm.is_warned(dog) {
    @write(column, row, "[{inside}]", :warned)
  } else {
    @write(column, row, "({inside})", :unwarned)
  }
}

// Whether a bark went this way to a dog that needed it.
fn did_carry(news: News, barker: DogId, listener: DogId) -> Bool {
  news.barkers.has(barker) and (news.warned.has(listener) or news.confused.has(listener))
}

// Draws the alarm as it stands, with the news marked on it.
pub fn draw(alarm: Alarm, news: News, look: Look = :plain) -> Text {
  town = alarm.town
  var canvas = Canvas {}
  for ridge in town.ridges { canvas.draw_ridge(ridge) }
  for a in town.everyone() {
    canvas.draw_mound(alarm, a, news)
    for b in town.everyone().filter(b => a < b and town.hears(a, b)) {
      ink: Ink = if did_carry(news, a, b) or did_carry(news, b, a) { :bark } else { :earshot }
      canvas.draw_line(town.dogs[a].mound, town.dogs[b].mound, ink)
    }
  }

  lines = canvas.rows.map(row => row_text(row, look))
  lines.join("\n").trim_chars("\n")
}
