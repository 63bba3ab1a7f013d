// bark [--level N] [--town N] [--save FILE]
//
// Passes each line of standard input to the session, and prints its answer.
import cli
import io
import system
import ./alarm { is_safe }
import ./game { Game }
import ./narration { introduction }
import ./picture { Look }
import ./puzzle { Address, Level, generate }
import ./save_file { SaveError, SaveFile }
import ./session { Save, Session }

// Towns that are chosen at random have numbers up to this, so that they're easy to pass on.
const random_towns = 99_999

// One Bark at a Time: warn a prairie dog town before the hawk lands.
data Options {
  level: Level?,    // start at this level (1 by default)
  town: u32?,       // play the town with this number, and not a random one
  save: cli.File?,  // keep stars, help and the game so far in this file, and resume from it
}

Options is cli.Cli {
  level as "-l --level N", town as "-t --town N", save as "--save FILE"
}

// An option that's left out matches any address.
fn Options.matches(self, address: Address) -> Bool {
  (@level is none or @level == address.level) and (@town is none or @town == address.town_number)
}

fn look() -> Look {
  is_unwanted = (Env.get("NO_COLOR") is some(value) and not value.is_empty())
    or (Env.get("TERM") is some(kind) and kind == "dumb")
  if Terminal.is_terminal(:output) and not is_unwanted { :colored } else { :plain }
}

// Each option that's given names the saved address.
spec fn asks_for(options: Options, address: Address) -> Bool {
  (options.level else address.level) == address.level
    and (options.town else address.town_number) == address.town_number
}

fn start(options: Options, saved: Save?) -> Session {
  // Options that all match my save never cost me a beat, a star or my town.
  claim if succeeds and saved is some(kept) and asks_for(options, kept.address) {
    identical(result.save(), kept)
  }

  // Whatever the options, I never lose a star, my help or a beat of an unfinished game.
  claim if succeeds and saved is some(kept) { identical(result.save().card, kept.card) }
  claim if saved is some(kept) {
    every played: Game {
      if identical(played.puzzle, generate(kept.address))
          and identical(played.alarm.beats, kept.beats) {
        is_unfinished = kept.beats.size > 0 and not is_safe(played.alarm)

        // That's the only reason to refuse a save that a game could have written.
        fails == (is_unfinished and not asks_for(options, kept.address))
          and if succeeds and is_unfinished { identical(result.save(), kept) }
      }
    }
  }

  // No option is ever passed over in favor of the save.
  claim if succeeds and options.level is some(asked) { result.save().address.level == asked }
  claim if succeeds and options.town is some(asked) { result.save().address.town_number == asked }

  address = Address(options.level else 1, options.town else u32(1 + Random.below(random_towns)))
  save = saved else return Session.new(address, look())
  var session = Session.resume(save, look()) else fail SaveError.illegal_beats
  if options.matches(save.address) { return session }
  if session.is_unfinished() { fail SaveError.unfinished(save.address) }
  _ = session.move_to(address)
  session
}

// Saves the session, and then prints. The text is flushed so that the save is never more than one
// reply ahead of the screen. Returns false if it was lost, and then play has to stop.
fn show(text: Str, session: Session, edit file: SaveFile?) -> Bool {
  if edit file is some(kept) { kept.keep(session.save()) }
  Console.print(text)
  file is none or Stdout.flush() is :done
}

fn play(options: Options) {
  // If the game refuses to start, nothing is printed and the save isn't written.
  claim before Console.print(_) { start returned _ }
  claim before SaveFile.keep(_, _) { start returned _ }

  var file: SaveFile? = none, saved: Save? = none
  if options.save is some(name) { (file, saved) = SaveFile.open(name.path()) }
  var session = start(options, saved)
  if not show("{introduction}\n{session.opening()}", session, edit file) { return }
  var input = io.stdin()
  while input.read_line() is some(line) {
    command = session.read(line.utf8_lossy())
    reply = session.respond(command)
    if not show(reply, session, edit file) or command is :word(:quit) { return }
  }
}

fn main() -> u8 {
  options = cli.read<Options>("bark") catch e { return cli.report(e) }
  play(options) catch e {
    return match e {
      io.Error(reason) => io.report(2, "bark: {reason}")
      SaveError(reason) => {
        name = options.save else panic("only a save file fails this way")
        io.report(2, "bark: {name} {reason}")
      }
    }
  }

  0
}
