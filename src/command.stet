// Reads what the player types.
import ./alarm { Beat }
import ./town { DogId, dog_named }

pub table Word | meaning: Str {
  wait         | "let a beat pass in silence"
  undo         | "take back the last beat"
  restart      | "take back every beat"
  hint         | "suggest a beat, or say how far to go back"
  answer       | "show a schedule that saves the town"
  map          | "show the town again"
  new          | "play another town at this level"
  next         | "go on to the next level"
  help         | "show the rules and this list"
  quit         | "leave the game"
}

pub type Command = bark(Beat) | word(Word) | blank | unknown

const separators = ascii_set(" \t,")

// A command's word wins over dogs that spell it. Those can still be typed with spaces, as "m a p".
pub fn parse(line: Str) -> Command {
  text = line.trim().lower_ascii()
  if Word.from_name(text) is some(word) { return :word(word) }
  if text == "?" { return :word(:help) }
  if text == "exit" { return :word(:quit) }

  var beat = Set<DogId>()
  for letter in text.bytes {
    if separators.has(letter) { continue }
    dog = dog_named(letter) else return :unknown
    if beat.has(dog) { return :unknown }
    beat.add(dog)
  }

  if beat.is_empty() { :blank } else { :bark(beat) }
}
