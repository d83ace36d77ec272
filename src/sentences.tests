import ./word_rules { Piece }

test "sentences keep their line numbers" {
  expect parse("\u{feff}One.\r\n \r\n Two <b>more</b> ") == [
    Sentence { line_number: 1, text: "One.", words: ["one"] },
    Sentence { line_number: 3, text: " Two <b>more</b> ", words: ["two", "more"] },
  ]
}

test "a tag in front of a file's byte-order mark changes no word" {
  expect parse("<p>\u{feff}«One» more.</p>")[0].words == ["one", "more"]
}

table LineEnd | text: Str {
  lf          | "\n"
  cr_lf       | "\r\n"
  cr          | "\r"
}

test "each line is read alone and keeps its number, however it ends" (
  written: List<(List<Piece>, LineEnd)>,
) {
  var file = "", expected = List<(Int, Words)>()
  for at, (pieces, end) in written {
    // The space keeps an empty line's LF apart from a CR before it.
    line = " " + pieces.map(piece => piece.text).join("")
    file += line + end.text
    if not line.is_blank() { expected.push((at + 1, billable_words(line))) }
  }

  expect parse(file).map(sentence => (sentence.line_number, sentence.words)) == expected
}
