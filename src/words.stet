// Confirmation words, such as "amber-otter", which two people compare by eye.

const adjectives: [Str] = [
  "amber", "brave", "calm", "dusty", "eager", "fuzzy", "golden", "happy",
  "icy", "jolly", "kind", "lucky", "mellow", "noble", "orange", "proud",
  "quick", "royal", "silver", "tiny", "urban", "velvet", "wild", "young",
  "zesty", "blue", "crimson", "gentle", "humble", "polar", "smart", "witty",
]

const animals: [Str] = [
  "ant", "badger", "camel", "dolphin", "eagle", "fox", "giraffe", "heron",
  "iguana", "jaguar", "koala", "lobster", "moose", "newt", "otter", "panda",
  "quail", "rabbit", "salmon", "tiger", "urchin", "viper", "walrus", "yak",
  "zebra", "bison", "crab", "duck", "gecko", "hippo", "penguin", "turtle",
]

pub const count = adjectives.size * animals.size

pub type Word = Int where 0 <= it < count

pub fn spell(word: Word) -> Text {
  "{adjectives[word / animals.size]}-{animals[word % animals.size]}"
}

pub fn parse(text: Str) -> Word? {
  (adjective, animal) = text.cut('-')
  Word((try adjectives.find(adjective)) * animals.size + try animals.find(try animal))
}

// Returns a free word, or none if they're all taken. Each is as likely as any other, so nobody can
// steer the choice by holding the words around it.
pub fn pick(is_free: pure fn(Word) -> Bool) -> Word? {
  claim if result is some(word) { is_free(word) }
  claim if result is none {
    every word: Word { not is_free(word) }
  }

  var untried = List.filled_by(count, i => Word(i))
  while not untried.is_empty() {
    invariant every word: Word { untried.has(word) or not is_free(word) }

    word = untried.swap_remove(Random.below(untried.size))
    if is_free(word) { return word }
  }

  none
}
