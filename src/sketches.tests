fn words(text: Str) -> List<Text> { text.words().map(word => Text(word)) }

expect ceiling_by_pairs(words("a b c d"), words("a b c d")) == 100
expect ceiling_by_pairs(words("a b c d"), words("x b c d")) == 75
expect ceiling_by_pairs(words("a b c d"), words("a b x c d")) == 80
expect ceiling_by_pairs(words("a b c d"), words("d c b a")) == 25
expect ceiling_by_pairs(words("1 23"), words("12 3")) == 0
