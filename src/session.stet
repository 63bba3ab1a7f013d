// One sitting at the game. It takes a command and returns what to print, and uses no ports.
import ./alarm { Beat, Refusal }
import ./command { Command }
import ./game { Game, GameOver }
import ./narration { answer, explain, help, hint, prompt, scene }
import ./picture { Look }
import ./puzzle { Level, generate, last_level, lesson }

pub type Session { level: Level, town_number: u32, game: Game, look: Look }

pub fn Session.new(level: Level, town_number: u32, look: Look = :plain) -> Session {
  Session { level, town_number, game: Game.new(generate(level, town_number)), look }
}

pub fn Session.opening(self) -> Text {
  taught = lesson(@level)
  heading = "Level {@level} of {last_level}: {taught.title} (town {@town_number})"
  "\n{heading}\n{taught.advice}\n{scene(@game, @look)}"
}

fn Session.bark(edit self, beat: Beat) -> Text {
  @game.bark(beat) catch e {
    return match e {
      Refusal(reason) => explain(reason)
      GameOver(_) => prompt(@game)
    }
  }

  scene(@game, @look)
}

fn Session.undo(edit self) -> Text {
  if @game.alarm.beats.is_empty() { return "There's no beat to take back." }
  @game.go_back(@game.alarm.beats.size - 1)
  scene(@game, @look)
}

fn Session.restart(edit self) -> Text {
  @game.go_back(0)
  scene(@game, @look)
}

fn Session.move_to(edit self, level: Level, town_number: u32) -> Text {
  self = Session.new(level, town_number, @look)
  @opening()
}

fn Session.next_level(edit self) -> Text {
  if Level.of(@level + 1) is some(level) { return @move_to(level, @town_number) }
  "That was the last level, but the prairie is wide.\n{@move_to(@level, @town_number +% 1)}"
}

pub fn Session.respond(edit self, command: Command) -> Text {
  match command {
    :bark(beat) => @bark(beat)
    :word(:wait) => @bark(Set())
    :word(:undo) => @undo()
    :word(:restart) => @restart()
    :word(:hint) => hint(@game)
    :word(:answer) => answer(@game.puzzle.solution)
    :word(:map) => scene(@game, @look)
    :word(:new) => @move_to(@level, @town_number +% 1)
    :word(:next) => @next_level()
    :word(:help) => help()
    :word(:quit) => "Keep an eye on the sky."
    :blank => prompt(@game)
    :unknown => "Type each barker's letter once, as in \"b d\", or type help."
  }
}
