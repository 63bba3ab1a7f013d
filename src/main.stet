// bark [--level N] [--town N]
//
// Passes each line of standard input to the session, and prints its answer.
import cli
import io
import system
import ./command { parse }
import ./narration { introduction }
import ./picture { Look }
import ./puzzle { Level }
import ./session { Session }

// Towns that are chosen at random have numbers up to this, so that they're easy to pass on.
const random_towns = 99_999

// One Bark at a Time: warn a prairie dog town before the hawk lands.
data Options {
  level: Level = 1,  // start at this level
  town: u32?,        // play the town with this number, and not a random one
}

Options is cli.Cli { level as "-l --level N", town as "-t --town N" }

fn look() -> Look {
  is_unwanted = (Env.get("NO_COLOR") is some(value) and not value.is_empty())
    or (Env.get("TERM") is some(kind) and kind == "dumb")
  if Terminal.is_terminal(:output) and not is_unwanted { :colored } else { :plain }
}

fn play(edit session: Session) {
  Console.print(introduction)
  Console.print(session.opening())
  var input = io.stdin()
  while input.read_line() is some(line) {
    command = parse(line.utf8_lossy())
    Console.print(session.respond(command))
    if command is :word(:quit) { return }
  }
}

fn main() -> u8 {
  options = cli.read<Options>("bark") catch e { return cli.report(e) }
  town_number = options.town else u32(1 + Random.below(random_towns))
  var session = Session.new(options.level, town_number, look())
  play(edit session) catch e { return io.report(2, "bark: {e}") }
  0
}
