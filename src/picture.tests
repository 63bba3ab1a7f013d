import random
import ./landscape { random_town }
import ./map_reading { expect_true_map }
import ./puzzle { Address, Level, generate, last_level }
import ./random_play { played_at_random }
import ./samples { largest_plot, played, sketch, triangle }
import ./town { Town }

const no_news = News { barkers: [], warned: [], confused: [] }

// The margin is left out.
fn unindented(picture: Str) -> Text {
  picture.lines().map(line => line.trim_prefix("    ")).join("\n")
}

test "shows the barks, who they warned and where they collided" {
  alarm = played(triangle(), ["A", "BC"])
  expect unindented(draw(alarm, alarm.news(1))).replace(`\`, "%") == """
            [A0]
            /  %
           /    %
          /      %
        [B1]----[C0]
        *  *    *  *
       *    *  *    *
      *      **      *
    !D0!---->e0<----!F0!
    """
}

test "a ridge replaces the lines that it blocks" {
  alarm = played(sketch([" 1 1", "2 0"], ridges: ["AB", "AD", "CD"]), [])
  expect unindented(draw(alarm, no_news)) == """
             ^^
        [A1] ^^ (b1)
        /    ^^ /
       /   ^^  /
      /  ^^   /
    (c2) ^^ (d0)
         ^^
    """
}

test "a bark is marked whichever way it goes, but not on its way to a dog that was warned" {
  ring = Town { ..sketch([" 0 0", "0 2 0", " 0 0"]), lookout: 3 }
  first = played(ring, ["D"])
  expect unindented(draw(first, first.news(0))).replace(`\`, "%") == """
        !A0!----!B0!
        /  *    *  %
       /    *  *    %
      /      **      %
    !C0!****[D1]****!E0!
       %    *  *    /
        %  *    *  /
         %*      */
        !F0!----!G0!
    """

  again = played(ring, ["D", "D"])
  expect not draw(again, again.news(1)).contains("*")
}

fn expect_true_maps(game: Alarm) {
  for at in 0..game.beats.size {
    alarm = game.after(at + 1)
    expect_true_map(draw(alarm, alarm.news(at)), alarm.town, alarm.beats)
  }
}

test "on every beat of a winning game, the map tells the truth and fits 80 columns" {
  set_time_limit(120s)
  expect_true_maps(generate(Address(Level(each(1..=last_level)), u32(each(0..4)))).solution)
}

test "so does the map of any town, however badly it's played" (seed: u32) {
  var rng = random.new(seed)
  town = random_town(largest_plot, edit rng)
  expect_true_maps(played_at_random(town, 5, edit rng))
}

test "color changes none of the characters" {
  alarm = played(triangle(), ["A", "BC"])
  var picture = draw(alarm, alarm.news(1), :colored)
  expect picture.contains("\u{1b}[1;7;31m>e0<\u{1b}[0m")
  for ink in Ink.all { picture = picture.replace("\u{1b}[{ink.style}m", "") }
  expect picture == draw(alarm, alarm.news(1))
}
