import ./narration { help, listed }
import ./samples { beat }
import ./town { name }

// What a line means while no dog is ready.
fn meaning(line: Str) -> Command { parse(line, ready: []) }

expect meaning(each("ac", "A C", " c,a ", "a,\tC")) == :bark(beat("AC"))
expect meaning(each("map", " MAP ", "map,")) == :word(:map)
expect meaning("m a p") == :bark(beat("AMP"))
expect meaning(each("b and c", "B, AND C")) == :bark(beat("BC"))
expect meaning(each("and", "a n d", "a, d and n")) == :bark(beat("ADN"))
expect meaning(each("d bark", "undo b", "go back", "bc h", "b and b")) == :unknown
expect meaning("?") == :word(:help) and meaning("exit") == :word(:quit)
expect meaning(each("", "  ", ",")) == :blank
expect meaning(each("aa", "a A", "a1", "é", "a-c")) == :unknown

test "a shortcut is a lowercase letter with only spaces around it" {
  (letter, word) = each(
    ("u", Word.undo),
    ("r", Word.restart),
    ("w", Word.wait),
    ("m", Word.map),
    ("s", Word.scores),
    ("q", Word.quit),
  )
  for line in ["{letter}", "  {letter} ", "\t{letter}\r"] { expect meaning(line) == :word(word) }
  for line in [letter.upper_ascii(), "{letter},", "and {letter}"] {
    expect meaning(line) == :bark(beat(letter))
  }

  expect meaning("d {letter}") == :bark(beat("d{letter}"))
  expect meaning("{letter}{letter}") == :unknown and meaning("{letter} 2") == :unknown
}

test "every other letter is a dog, even the first of hint, answer, new and next" {
  for letter in "abcdefghijklnoptvxyz".chars {
    expect meaning("{letter}") == :bark(beat("{letter}"))
  }
}

test "any dogs can be typed as the game lists them, or with spaces between" (dogs: Set<DogId>) {
  if dogs.is_empty() { return }
  expect meaning(listed(dogs.keys())) == :bark(dogs)
  expect meaning(dogs.map(dog => "{name(dog)}").join(each(" ", ",", ", ", " and "))) == :bark(dogs)
}

// The harm: a word that I typed beside some names is taken for more dogs, and they bark too.
test "among several words, a dog only barks if its letter stands alone" (
  named: Set<DogId>,
  spelling: List<DogId>,
  is_first: Bool,
) {
  if named.is_empty() or spelling.size < 2 { return }
  names = named.map(dog => "{name(dog)}").join(" ")
  word = spelling.map(dog => "{name(dog)}").join("")
  command = meaning(if is_first { "{word} {names}" } else { "{names} {word}" })
  expect command == if word == "AND" { :bark(named) } else { :unknown }
}

test "each word that wins over its dogs is named by help, and spaces make those dogs bark" {
  words: List<Text> = Word.all.map(word => "{word.name}") + ["exit"]
  word = words[each(0..words.size)]
  dogs = beat(word)
  expect parse(each("{word}", word.upper_ascii()), dogs.keys()) is :word(_)
  expect help().words().has(word)
  expect parse(dogs.map(dog => "{name(dog).lower_ascii()}").join(" "), dogs.keys()) == :bark(dogs)
}
