fn words(text: Str) -> List<Text> { text.words().map(word => Text(word)) }

expect edit_distance(words("k i t t e n"), words("s i t t i n g")) == 3
expect edit_distance(words("a b c d"), words("b c d a")) == 2
expect edit_distance([], words("a b")) == 2

expect score(words("the dog bit the man"), words("the dog bit the man")) == 100
expect score(words("the dog bit the man"), words("the man bit the dog")) == 60
expect score(words("close the lid"), words("close the top lid")) == 75
expect score(words("close the top lid"), words("close the lid")) == 75
expect score(words("close the lid"), []) == 0

test "one edit in a long sentence isn't rounded up to a repeat" {
  expect score(words("a ".repeat(300)), words("a ".repeat(301))) == 99
}
