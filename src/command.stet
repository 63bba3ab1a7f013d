// Reads what the player types.
import ./alarm { Beat }
import ./town { DogId, dog_named }

pub table Word | meaning: Str {
  wait         | "let a beat pass in silence"
  undo         | "take back the last beat"
  restart      | "take back every beat"
  hint         | "suggest a beat, or say how far to go back"
  answer       | "show a schedule that saves the town"
  map          | "show the town again"
  scores       | "list the stars that each town has earned"
  new          | "play another town at this level"
  next         | "go on to the next level"
  help         | "show the rules and this list"
  quit         | "leave the game"
}

pub type Command = bark(Beat) | word(Word) | blank | unknown

const separators = ascii_set(" \t,")

// Reads dogs' names, each of which is one letter.
fn barkers(letters: Str) -> Command {
  var beat = Set<DogId>()
  for letter in letters.bytes {
    dog = dog_named(letter) else return :unknown
    if beat.has(dog) { return :unknown }
    beat.add(dog)
  }

  if beat.is_empty() { :blank } else { :bark(beat) }
}

// A word on its own is a command, or else dogs run together, as in "bd". Several words are a list
// of dogs, as in "b d" or "B, C and H", so "m a p" makes three bark and "d bark" makes none.
pub fn parse(line: Str) -> Command {
  text = line.trim().lower_ascii()
  words = text.split_in(separators).filter(word => not word.is_empty())
  if words is [lone_word] {
    if Word.from_name(lone_word) is some(word) { return :word(word) }
    if lone_word == "?" { return :word(:help) }
    if lone_word == "exit" { return :word(:quit) }
    return barkers(lone_word)
  }

  names = words.filter(word => word != "and")
  if names.all(name => name.size == 1) { barkers(names.join("")) } else { :unknown }
}
