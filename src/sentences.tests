expect billable_words("Press <b>Start</b>, then wait.") == ["press", "start", "then", "wait"]
expect billable_words("un<i>believ</i>able") == ["unbelievable"]
expect billable_words("«Don't» re-use it—ever … - !") == ["don't", "re-use", "it", "ever"]
expect billable_words("(-5), C#, 50%, $1,200.50.") == ["-5", "c#", "50%", "$1,200.50"]
expect billable_words("CAFE<b>\u{301}</b>\u{a0}Café") == ["café", "café"]
expect billable_words("<hr/> * * *") == []

test "sentences keep their line numbers" {
  expect parse("\u{feff}One.\r\n \r\n Two <b>more</b> ") == [
    Sentence { line: 1, text: "One.", words: ["one"] },
    Sentence { line: 3, text: "Two <b>more</b>", words: ["two", "more"] },
  ]
}

table Piece | text: Str           | is_tag: Bool {
  letter    | "a"                 | false
  sigma     | "Σ"                 | false
  accent    | "\u{301}"           | false
  space     | " "                 | false
  stop      | "."                 | false
  quote     | "'"                 | false
  less      | "<"                 | false
  start     | "<b>"               | true
  end       | "</b>"              | true
  link      | `<a title="a > b">` | true
}

test "tags never change the words" (pieces: List<Piece>) {
  tagged = pieces.map(piece => piece.text).join("")
  plain = pieces.filter(piece => not piece.is_tag).map(piece => piece.text).join("")
  expect billable_words(tagged) == billable_words(plain)
}
