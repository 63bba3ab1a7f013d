import ./puzzle { Level, generate, last_level }
import ./samples { played, sketch, triangle }

const no_news = News { barkers: [], warned: [], confused: [] }

// The margin is left out.
fn unindented(picture: Str) -> Text {
  picture.lines().map(line => line.trim_prefix("    ")).join("\n")
}

test "shows the barks, who they warned and where they collided" {
  alarm = played(triangle(), ["A", "BC"])
  expect unindented(draw(alarm, alarm.news(1))).replace(`\`, "%") == """
            [A0]
            /  %
           /    %
          /      %
        [B1]----[C0]
        *  *    *  *
       *    *  *    *
      *      **      *
    !D0!---->e0<----!F0!
    """
}

test "a ridge replaces the lines that it blocks" {
  alarm = played(sketch([" 1 1", "2 0"], ridges: ["AB", "AD", "CD"]), [])
  expect unindented(draw(alarm, no_news)) == """
             ^^
        [A1] ^^ (b1)
        /    ^^ /
       /   ^^  /
      /  ^^   /
    (c2) ^^ (d0)
         ^^
    """
}

// Follows the lines on a picture as a player would, and lists the pairs of names that they join.
fn joined_pairs(picture: Str) -> Set<(DogId, DogId)> {
  rows = picture.lines()
  var pairs = Set<(DogId, DogId)>()
  for y, row in rows {
    for x, symbol in row.bytes {
      dog = town.dog_named(symbol) else continue

      // Each trail has its symbol, its cells, and then where it leaves the next dog's name.
      trails = [
        ('-', [(3, 0), (4, 0), (6, 0)], (8, 0)),
        ('\\', [(2, 1), (3, 2), (4, 3)], (4, 4)),
        ('/', [(-1, 1), (-2, 2), (-3, 3)], (-4, 4)),
      ]
      for (stroke, cells, (across, down)) in trails {
        if cells.all(
          ((dx, dy)) => rows.get(y + dy)?.get(x + dx) is some(c) and (Char(c) == stroke or c == '*')
        ) {
          other = town.dog_named(rows[y + down][x + across]) else panic("a line leads nowhere")
          pairs.add((dog, other))
          pairs.add((other, dog))
        }
      }
    }
  }

  pairs
}

test "on every beat, the lines and labels match the game, and the map fits 80 columns" {
  solution = generate(Level(each(1..=last_level)), u32(each(0..4))).solution
  everyone = solution.town.everyone()
  for at in 0..solution.beats.size {
    alarm = solution.after(at + 1)
    news = alarm.news(at)
    picture = draw(alarm, news)
    pairs = joined_pairs(picture)
    expect picture.lines().all(line => line.size <= 80)
    expect picture.count(">") == news.confused.size
    for dog in everyone {
      expect everyone.all(other => pairs.has((dog, other)) == alarm.town.hears(dog, other))
      expect picture.contains("{name(dog)}{alarm.breath_left(dog)}") == alarm.is_warned(dog)
      expect picture.contains(">{name(dog).lower_ascii()}") == news.confused.has(dog)
    }
  }
}

test "color changes none of the characters" {
  alarm = played(triangle(), ["A", "BC"])
  var picture = draw(alarm, alarm.news(1), :colored)
  expect picture.contains("\u{1b}[1;7;31m>e0<\u{1b}[0m")
  for ink in Ink.all { picture = picture.replace("\u{1b}[{ink.style}m", "") }
  expect picture == draw(alarm, alarm.news(1))
}
