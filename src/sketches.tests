fn words(text: Str) -> List<Text> { text.words().map(word => Text(word)) }

expect ceiling_by_pairs(words("a b c d"), words("a b c d")) == 100
expect ceiling_by_pairs(words("a b c d"), words("x b c d")) == 75
expect ceiling_by_pairs(words("a b c d"), words("a b x c d")) == 80
expect ceiling_by_pairs(words("a b c d"), words("d c b a")) == 25
expect ceiling_by_pairs(words("1 23"), words("12 3")) == 0

fn sketched(a: Str, b: Str) -> Int { ceiling_by_sketch(Sketch(words(a)), Sketch(words(b))) }

expect sketched("a b c d", "a b c d") == 100
expect sketched("a b c d", "a b x c d") == 80
expect sketched("a b c d", "a x y d") == 50
expect sketched("a", "") == 0

// All five pairs are lacking, but one happens to share its bit with a pair of the other's.
expect sketched("a b c d", "d c b a") == 50
