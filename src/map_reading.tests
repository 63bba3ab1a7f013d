// Reads a map as a player would, and compares it with the model.
import ./alarm { Beat }
import ./model { Model, are_neighbors }
import ./town { DogId, Town, dog_named }

// A way from one dog's name to the next. Its cells and its end are offsets from the first name.
data Trail { stroke: Text, cells: List<(Int, Int)>, end: (Int, Int), ridge_cell: (Int, Int) }

const trails: List<Trail> = [
  Trail { stroke: "-", cells: [(3, 0), (4, 0), (5, 0), (6, 0)], end: (8, 0), ridge_cell: (4, 0) },
  Trail { stroke: `\`, cells: [(2, 1), (3, 2), (4, 3)], end: (4, 4), ridge_cell: (3, 2) },
  Trail { stroke: "/", cells: [(-1, 1), (-2, 2), (-3, 3)], end: (-4, 4), ridge_cell: (-2, 2) },
]

type Link = line | bark | ridge

// Each link is listed under both orders of its two dogs.
data Reading { labels: Map<DogId, Text> = Map(), links: Map<(DogId, DogId), Link> = Map() }

fn symbol_at(rows: [Str], x: Int, y: Int) -> u8 { rows.get(y)?.get(x) else ' ' }

fn link_along(rows: [Str], x: Int, y: Int, trail: Trail) -> Link? {
  symbols = trail.cells.map(((across, down)) => symbol_at(rows, x + across, y + down))
  if symbols.all(symbol => symbol == trail.stroke[0]) { return :line }
  if symbols.all(symbol => symbol == '*') { return :bark }
  expect symbols.all(symbol => symbol is ' ' | '^')
  if symbol_at(rows, x + trail.ridge_cell.0, y + trail.ridge_cell.1) == '^' { :ridge } else { none }
}

fn read_map(picture: Str) -> Reading {
  rows = picture.lines()
  var reading = Reading {}
  for y, row in rows {
    for x, symbol in row.bytes {
      dog = dog_named(symbol) else continue
      expect reading.labels.put(dog, row[x - 1..x + 3]) is none
      for trail in trails {
        link = link_along(rows, x, y, trail) else continue
        if dog_named(symbol_at(rows, x + trail.end.0, y + trail.end.1)) is some(other) {
          reading.links[(dog, other)] = link
          reading.links[(other, dog)] = link
        } else {
          expect link is :ridge  // Only a ridge may lie beside an empty spot.
        }
      }
    }
  }

  reading
}

fn label(now: Model, dog: DogId, barks_heard: Int) -> Text {
  letter = "abcdefghijklmnopqrstuvwxyz"[dog..dog + 1]
  inside = "{letter}{now.breath[dog]}"
  if barks_heard >= 2 { return ">{inside}<" }
  if barks_heard == 1 { return "!{inside.upper_ascii()}!" }
  if now.is_warned[dog] { "[{inside.upper_ascii()}]" } else { "({inside})" }
}

// Expects every label, line, bark and ridge between the dogs to be right for a game of these beats.
pub fn expect_true_map(picture: Str, town: Town, beats: [Beat]) {
  var now = Model.new(town), barkers = List<DogId>(), heard = now.barks_heard([])
  for beat in beats {
    barkers = beat.keys()
    heard = now.barks_heard(barkers)
    now.bark(barkers)
  }

  var truth = Reading {}
  for a in now.dogs() {
    truth.labels[a] = label(now, a, heard[a])
    for b in now.dogs().filter(b => are_neighbors(town, a, b)) {
      was_needed = (barkers.has(a) and heard[b] > 0) or (barkers.has(b) and heard[a] > 0)
      truth.links[(a, b)] = if not now.earshot[a].has(b) {
        :ridge
      } else if was_needed {
        :bark
      } else {
        :line
      }
    }
  }

  expect read_map(picture) == truth
  expect picture.count(">") == heard.count(count => count >= 2)
  expect picture.lines().all(line => line.size <= 80)
}
