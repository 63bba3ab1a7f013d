// bark [--level N] [--town N] [--save FILE]
//
// Passes each line of standard input to the session, and prints its answer.
import cli
import io
import system
import ./narration { introduction }
import ./picture { Look }
import ./save_file { SaveError, SaveFile }
import ./session { Session }
import ./startup { Options, StartError, start, start_afresh }

fn look() -> Look {
  is_unwanted = (Env.get("NO_COLOR") is some(value) and not value.is_empty())
    or (Env.get("TERM") is some(kind) and kind == "dumb")
  if Terminal.is_terminal(:output) and not is_unwanted { :colored } else { :plain }
}

// Gives `show` the opening, and then the reply to each line. Play stops if it returns false.
fn play<E>(take session: Session, show: fn(Str, Session) -> Bool fails E) {
  if not show("{introduction}\n{session.opening()}", session) { return }
  var input = io.stdin()
  while input.read_line() is some(line) {
    command = session.read(line.utf8_lossy())
    reply = session.respond(command)
    if not show(reply, session) or command is :word(:quit) { return }
  }
}

fn play_without_save(options: Options) {
  play(start_afresh(options, look()), (text, _) => {
    Console.print(text)
    true
  })
}

// The session is saved before each reply, and the reply is flushed, so that the save is never more
// than one reply ahead of the screen. If a reply is lost, play has to stop.
fn play_with_save(options: Options, path: Path) {
  // If the game refuses to start, nothing is printed and the save isn't written.
  claim before Console.print(_) { start returned _ }
  claim before SaveFile.keep(_, _) { start returned _ }

  var (file, saved) = SaveFile.open(path)
  play(start(options, saved, look()), (text, session) => {
    file.keep(session.save())
    Console.print(text)
    Stdout.flush() is :done
  })
}

fn main() -> u8 {
  options = cli.read<Options>("bark") catch e { return cli.report(e) }
  if options.save is some(name) {
    play_with_save(options, name.path()) catch e {
      return match e {
        io.Error(reason) => io.report(2, "bark: {reason}")
        SaveError(reason) => io.report(2, "bark: {name} {reason}")
        StartError(reason) => io.report(2, "bark: {name} {reason}")
      }
    }
  } else {
    play_without_save(options) catch e { return io.report(2, "bark: {e}") }
  }

  0
}
