// Reads what the player types.
import ./alarm { Beat }
import ./town { DogId, dog_named }

pub table Word | shortcut: Str? | meaning: Str {
  wait         | "w"            | "let a beat pass in silence"
  undo         | "u"            | "take back the last beat"
  restart      | "r"            | "take back every beat"
  hint         | none           | "suggest a beat, or say how far to go back"
  answer       | none           | "show a schedule that saves the town"
  map          | "m"            | "show the town again"
  scores       | "s"            | "list the stars that each town has earned"
  new          | none           | "play another town at this level"
  next         | none           | "go on to the next level"
  help         | none           | "show the rules and this list"
  quit         | "q"            | "leave the game, as exit does too"
}

pub type Command =
  | bark(Beat)
  | word(Word)
  | ambiguous(DogId, Word)  // a shortcut whose letter also names a dog that's ready
  | blank
  | unknown

const separators = ascii_set(" \t,")

// Reads dogs' names, each of which is one letter.
fn barkers(letters: Str) -> Command {
  var beat = Set<DogId>()
  for letter in letters.bytes {
    dog = dog_named(letter) else return :unknown
    if beat.has(dog) { return :unknown }
    beat.add(dog)
  }

  if beat.is_empty() { :blank } else { :bark(beat) }
}

// A word on its own is a command, or else dogs run together, as in "bd". Several words are a list
// of dogs, as in "b d" or "B, C and H", so "m a p" makes three bark and "d bark" makes none.
pub fn parse(line: Str, ready: [DogId] = []) -> Command {
  // A shortcut's letter also names a dog, who may have to bark alone. Hints print dogs as capitals,
  // so shortcuts are looked for before the line is lowercased.
  typed = line.trim()
  for word in Word.all {
    if word.shortcut != typed { continue }
    if dog_named(typed[0]) is some(dog) and ready.has(dog) { return :ambiguous(dog, word) }
    return :word(word)
  }

  text = typed.lower_ascii()
  words = text.split_in(separators).filter(word => not word.is_empty())
  if words is [lone_word] {
    if Word.from_name(lone_word) is some(word) { return :word(word) }
    if lone_word == "?" { return :word(:help) }
    if lone_word == "exit" { return :word(:quit) }
    return barkers(lone_word)
  }

  names = words.filter(word => word != "and")
  if names.all(name => name.size == 1) { barkers(names.join("")) } else { :unknown }
}

fn are_both(word: Word, shortcut: Str, spelling: Str) -> Bool {
  parse(shortcut) == :word(word) and parse(spelling) == :word(word)
}

// Unless its dog is ready, a shortcut gives the very command that its word does.
const shortcuts_are_their_words = are_both(:undo, "u", "undo")
  and are_both(:restart, "r", "restart")
  and are_both(:wait, "w", "wait")
  and are_both(:map, "m", "map")
  and are_both(:scores, "s", "scores")
  and are_both(:quit, "q", "quit")

claim shortcuts_are_their_words
