// The options, and which game a sitting begins with. Nothing here reads or writes a file.
import cli
import ./alarm { is_safe }
import ./game { Game }
import ./picture { Look }
import ./puzzle { Address, Level, generate }
import ./session { Save, Session }

// Towns that are chosen at random have numbers up to this, so that they're easy to pass on.
const random_towns = 99_999

// One Bark at a Time: warn a prairie dog town before the hawk lands.
pub data Options {
  level: Level?,    // start at this level (1 by default)
  town: u32?,       // play the town with this number, and not a random one
  save: cli.File?,  // keep stars, help and the game so far in this file, and resume from it
}

pub Options is cli.Cli {
  level as "-l --level N", town as "-t --town N", save as "--save FILE"
}

pub type StartError =
  | illegal_beats
  | unfinished(Address)  // The options ask for another town, which would replace this game.

// Each message follows the name of the save.
pub StartError is Shown {
  fn text(self) -> LogLine {
    match self {
      :illegal_beats => "holds beats that the rules don't allow"
      :unfinished(address) => {
        advice: LogLine =
          "Leave out --level and --town to resume it. Typing restart there gives it up."
        "holds an unfinished game at level {address.level}, town {address.town_number}. {advice}"
      }
    }
  }
}

// An option that's left out matches any address.
fn Options.matches(self, address: Address) -> Bool {
  (@level is none or @level == address.level) and (@town is none or @town == address.town_number)
}

// Where play begins if it doesn't resume. A missing level is 1, and a missing town is random.
fn Options.fresh_address(self) -> Address {
  Address(@level else 1, @town else u32(1 + Random.below(random_towns)))
}

// Starts with no stars and no help, which is never refused.
pub fn start_afresh(options: Options, look: Look) -> Session {
  claim if options.level is some(asked) { result.save().address.level == asked }
  claim if options.town is some(asked) { result.save().address.town_number == asked }

  Session.new(options.fresh_address(), look)
}

// Each option that's given names the saved address.
spec fn asks_for(options: Options, address: Address) -> Bool {
  (options.level else address.level) == address.level
    and (options.town else address.town_number) == address.town_number
}

// Decides what becomes of the save, if there is one yet. Its game is resumed if the options match
// it. If they don't, play moves to the town that they ask for, with the save's stars and help.
//
// It fails if that move would drop an unfinished game, or if the save's beats break the rules.
pub fn start(options: Options, saved: Save?, look: Look) -> Session {
  // Options that all match my save never cost me a beat, a star or my town.
  claim if succeeds and saved is some(kept) and asks_for(options, kept.address) {
    identical(result.save(), kept)
  }

  // Whatever the options, I never lose a star, my help or a beat of an unfinished game.
  claim if succeeds and saved is some(kept) { identical(result.save().card, kept.card) }
  claim if saved is some(kept) {
    every played: Game {
      if identical(played.puzzle, generate(kept.address))
          and identical(played.alarm.beats, kept.beats) {
        is_unfinished = kept.beats.size > 0 and not is_safe(played.alarm)

        // That's the only reason to refuse a save that a game could have written.
        fails == (is_unfinished and not asks_for(options, kept.address))
          and if succeeds and is_unfinished { identical(result.save(), kept) }
      }
    }
  }

  // No option is ever passed over in favor of the save.
  claim if succeeds and options.level is some(asked) { result.save().address.level == asked }
  claim if succeeds and options.town is some(asked) { result.save().address.town_number == asked }

  save = saved else return start_afresh(options, look)
  var session = Session.resume(save, look) else fail StartError.illegal_beats
  if options.matches(save.address) { return session }
  if session.is_unfinished() { fail StartError.unfinished(save.address) }
  session.move_to(options.fresh_address())
  session
}
