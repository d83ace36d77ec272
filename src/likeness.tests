import ./plain_report

fn words(text: Str) -> List<Text> { text.words().map(word => Text(word)) }

expect edit_distance(words("k i t t e n"), words("s i t t i n g"), 9) == 3
expect edit_distance(words("a b c d"), words("b c d a"), 9) == 2
expect edit_distance([], words("a b"), 9) == 2

expect score(words("the dog bit the man"), words("the dog bit the man"), 0) == 100
expect score(words("the dog bit the man"), words("the man bit the dog"), 0) == 60
expect score(words("close the lid"), words("close the top lid"), 0) == 75
expect score(words("close the top lid"), words("close the lid"), 0) == 75
expect score(words("close the lid"), [], 0) == 0

expect ceiling_by_size(words("a b c"), words("w x y z")) == 75
expect ceiling_by_size(words("w x y z"), words("a b c")) == 75
expect ceiling_by_words(words("a b c d"), words("d c b x y"), Set.of(words("a b c d"))) == 60

test "one edit in a long sentence isn't rounded up to a repeat" {
  expect score(words("a ".repeat(300)), words("a ".repeat(301)), 0) == 99
}

type Word = red | green | blue

test "a score is the plain version's, unless it's below the lowest" (a: List<Word>, b: List<Word>) {
  first = words("red") + a.map(word => Text(word.name))
  second = b.map(word => Text(word.name))
  expected = plain_report.new_score(first, second)
  for lowest in [0, 75, expected, min(expected + 1, 100)] {
    expect score(first, second, lowest) == if expected >= lowest { some(expected) } else { none }
  }
}
