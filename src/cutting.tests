fn cut_up(line: Str) -> List<Sentence> { cut(sentences.from_lines([line], :line)) }
fn texts(line: Str) -> List<Text> { cut_up(line).map(sentence => sentence.text) }

expect texts("One. Two!\tÖl?  \t Да... Ωx") == ["One. ", "Two!\t", "Öl? ", " \t Да... ", "Ωx"]
expect texts("Ask Dr. Smith") == ["Ask Dr. ", "Smith"]
expect texts(". A. B") == [". ", "A. ", "B"]

test "nothing else is cut" {
  line = each(
    "3.5 e.g. the No. 5 pump.Two",
    `"Stop." Then. "Go`,
    "Dr.\u{a0}Smith. \u{a0}Go.\u{a0} On",
    "One; Two: Three… Four。 Five",
    "One. Ⅷ. Ⓐ. ǅ. א",
    "One.\u{200e} Two. \u{200e}Three",
    "One. \t ",
    ".",
  )
  expect cut_up(line) == sentences.from_lines([line], :line)
}

test "lines keep their numbers, and the sentences of one that's cut are numbered from 1" {
  expect cut(sentences.from_lines(["One. Two", "", "Three."], :entry)) == [
    Sentence { unit: :entry, line_number: 1, place: 1, text: "One. ", words: ["one"] },
    Sentence { unit: :entry, line_number: 1, place: 2, text: "Two", words: ["two"] },
    Sentence { unit: :entry, line_number: 3, text: "Three.", words: ["three"] },
  ]
}

test "a formatting tag prevents no cut, and a layout tag makes one as a space does" {
  expect texts("<b>One.</b> <i>Two.</i>") == ["<b>One.</b> ", "<i>Two.</i>"]
  expect texts("<b>One. </b>Two.<i>Three") == ["<b>One. ", "</b>Two.<i>Three"]
  expect texts("<p>One.</p><p>Two.<br/>Three.</p>") == ["<p>One.</p>", "<p>Two.<br/>", "Three.</p>"]
}

test "prose in angle brackets is cut, and a tag never is" {
  expect texts("<sign here. Then wait>") == ["<sign here. ", "Then wait>"]
  line = each(`<a title="One. Two">x`, "<td a=One. Two>x", "<y and. Then z = 3 >")
  expect texts(line) == [line]
}

test "any character may be beside a cut, and only an uppercase letter may follow one" {
  set_time_limit(120s)
  for code in 0..0x110000 {
    c = Char.of(u32(code)) else continue
    if unicode.category(c) is :unassigned | :private_use { continue }
    line = "{c}. A{c}. {c}"
    found = cut_up(line)
    expect found.size == if unicode.category(c).label == "Lu" { 3 } else { 2 }
    expect found.sum(sentence => sentence.words.size) == word_rules.billable_words(line).size
  }
}

type Kind = text | formatting | layout

table Piece  | text: Str                | kind: Kind {
  end        | ". A"                    | :text
  stop       | "."                      | :text
  question   | "?\t"                    | :text
  space      | " "                      | :text
  no_break   | "\u{a0}"                 | :text
  capital    | "Σ"                      | :text
  letter     | "a"                      | :text
  accent     | "\u{301}"                | :text
  digit      | "5"                      | :text
  euro       | "€"                      | :text
  greater    | ">"                      | :text
  equals     | "="                      | :text
  quote      | "'"                      | :text
  like_name  | "<y "                    | :text
  like_value | "<y a='"                 | :text
  start      | "<b>"                    | :formatting
  link       | `<a title="No. Go > 1">` | :formatting
  line_break | "<br/>"                  | :layout
  cell       | "<td a='No! Go'>"        | :layout
}

fn written(drawn: [Piece]) -> Text { drawn.map(piece => piece.text).join("") }

fn billed(line: Str) -> List<word_rules.Words> {
  cut_up(line).map(sentence => sentence.words).filter(words => not words.is_empty())
}

test "tags change no sentence's words" (drawn: List<Piece>) {
  plain = drawn.map(piece => match piece.kind {
    :text => piece.text
    :formatting => ""
    :layout => " "
  })

  expect billed(written(drawn)) == billed(plain.join(""))
}

test "no text or word is lost, and each sentence is read as a line would be" (drawn: List<Piece>) {
  line = "x{written(drawn)}"
  found = cut_up(line)
  expect texts(line).join("") == line
  expect found.sum(sentence => sentence.words.size) == word_rules.billable_words(line).size
  for sentence in found {
    expect sentence.words == word_rules.billable_words(sentence.text)
    expect texts(sentence.text) == [sentence.text]
  }
}
