// Reads what the player types.
import ./alarm { Beat }
import ./town { DogId, dog_named }

// An alias is read just as the name is. A shortcut has a rule of its own, in `parse_shortcut`.
pub table Word | alias: Str? | shortcut: Str? | meaning: Str {
  wait         | none        | "w"            | "let a beat pass in silence"
  undo         | none        | "u"            | "take back the last beat"
  restart      | none        | "r"            | "take back every beat"
  hint         | none        | none           | "suggest a beat, or say how far to go back"
  answer       | none        | none           | "show a schedule that saves the town"
  map          | none        | "m"            | "show the town again"
  scores       | none        | "s"            | "list the stars that each town has earned"
  new          | none        | none           | "play another town at this level"
  next         | none        | none           | "go on to the next level"
  help         | "?"         | none           | "show the rules and this list"
  quit         | "exit"      | "q"            | "leave the game"
}

pub type Command =
  | bark(Beat)
  | word(Word)
  | ambiguous(DogId, Word)  // a shortcut whose letter also names a dog that's ready
  | blank
  | unknown

const separators = ascii_set(" \t,")

// Reads dogs' names, each of which is one letter.
fn parse_dogs(letters: Str) -> Command {
  var beat = Set<DogId>()
  for letter in letters.bytes {
    dog = dog_named(letter) else return :unknown
    if beat.has(dog) { return :unknown }
    beat.add(dog)
  }

  if beat.is_empty() { :blank } else { :bark(beat) }
}

// A word on its own is a command, or else dogs run together, as in "bd". Several words are a list
// of dogs, as in "b d" or "B, C and H", so "m a p" makes three bark and "d bark" makes none.
fn parse_words(typed: Str) -> Command {
  text = typed.lower_ascii()
  words = text.split_in(separators).filter(word => not word.is_empty())
  if words is [lone_word] {
    if Word.from_name(lone_word) is some(word) { return :word(word) }
    if Word.all.first_where(word => word.alias == lone_word) is some(word) { return :word(word) }
    return parse_dogs(lone_word)
  }

  names = words.filter(word => word != "and")
  if names.all(name => name.size == 1) { parse_dogs(names.join("")) } else { :unknown }
}

// A shortcut's letter also names a dog, who may have to bark alone. So only the lowercase letter is
// a shortcut, since hints print dogs as capitals, and even that is ambiguous while its dog is
// ready.
fn parse_shortcut(typed: Str, ready: [DogId]) -> Command? {
  for word in Word.all {
    if word.shortcut != typed { continue }
    if dog_named(typed[0]) is some(dog) and ready.has(dog) { return :ambiguous(dog, word) }
    return :word(word)
  }

  none
}

// A line is a shortcut if it can be, and otherwise it's a command's word or some dogs. `ready`
// lists the dogs that can bark now, and only decides whether a shortcut is ambiguous.
pub fn parse(line: Str, ready: [DogId]) -> Command {
  typed = line.trim()
  parse_shortcut(typed, ready) else parse_words(typed)
}

fn both_parse_as(word: Word, shortcut: Str, spelling: Str) -> Bool {
  parse(shortcut, ready: []) == :word(word) and parse(spelling, ready: []) == :word(word)
}

// Unless its dog is ready, a shortcut gives the very command that its word does.
//
// This is a constant so that the build works it out by running `parse`, and the prover doesn't have
// to reason about splitting text. The claim below is what fails if it comes out false.
const shortcuts_are_their_words = both_parse_as(:undo, "u", "undo")
  and both_parse_as(:restart, "r", "restart")
  and both_parse_as(:wait, "w", "wait")
  and both_parse_as(:map, "m", "map")
  and both_parse_as(:scores, "s", "scores")
  and both_parse_as(:quit, "q", "quit")

claim shortcuts_are_their_words
