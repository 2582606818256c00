import clock { FakeRandom }

const all_words = List.filled_by(count, i => Word(i))

test "no two words are spelled alike" {
  expect Set.of(all_words.map(word => spell(word))).size == 1024
  expect spell(14) == "amber-otter"
}

test "the last free word is found, and after that there's none" (last: Word, seed: u64) {
  with Random = FakeRandom { seed } {
    expect pick(word => word == last) == last
    expect pick(_ => false) is none
  }
}

test "holding a long run of words doesn't steer others to the word after it" {
  with Random = FakeRandom {} {
    picks = List.filled_by(200, _ => pick(word => word >= 499))
    expect picks.count(word => word == 499) <= 5
  }
}

type RunLength = Int where 0 <= it <= 128

// At least 512 words are free, so a fair pick breaks the limit in under one run in a million.
test "whichever words are taken, no free one is favored" (runs: [(Word, RunLength); 4]) {
  with Random = FakeRandom {} {
    picks = List.filled_by(300, _ => {
      pick(word => not runs.any(((start, length)) => start <= word < start + length))
    })

    for word in picks { expect picks.count(other => other == word) < 10 }
  }
}

test "every word reads back" {
  expect all_words.all(word => parse(spell(word)) == word)
  expect parse(each("", "amber", "amber-", "otter-amber", "amber-otter-")) is none
}
