expect billable_words("Press <b>Start</b>, then wait.") == ["press", "start", "then", "wait"]
expect billable_words("un<i>believ</i>able") == ["unbelievable"]
expect billable_words("«Don't» re-use it—ever … - !") == ["don't", "re-use", "it", "ever"]
expect billable_words("(-5), C#, 50%, $1,200.50.") == ["-5", "c#", "50%", "$1,200.50"]
expect billable_words("CAFE<b>\u{301}</b>\u{a0}Café") == ["café", "café"]
expect billable_words("<hr/> * * *") == []

test "a sentence in capitals has the same words" {
  expect billable_words("DIE STRASSE IST GROSS.") == billable_words("Die Straße ist groß.")
  expect billable_words("OPEN THE FILE") == billable_words("Open the \u{fb01}le")
}

test "a soft hyphen or a direction mark changes no word" {
  expect billable_words("Close the con\u{ad}tainer.") == ["close", "the", "container"]
  expect billable_words("Stop the pump now.\u{200f}") == ["stop", "the", "pump", "now"]
}

fn every_char() -> List<Char> {
  List.filled_by(0x110000, code => Char.of(u32(code))).filter_map(c => c)
}

test "no invisible character changes a word, wherever it's put" {
  line = "«Cafe\u{301}» - re-use it."
  for invisible in every_char().filter(unicode.is_default_ignorable) {
    for size in 0..=line.size {
      before = line.first_bytes(size)
      expect billable_words("{before}{invisible}{line[before.size..]}") == ["café", "re-use", "it"]
    }
  }
}

test "a link after text that begins like a tag changes no word" {
  words = billable_words(`If x <y set a="1 now and then stop`)
  expect words.size == 9
  expect billable_words(`If x <y set a="1 now and <a href="u">then</a> stop`) == words
}

pub table Piece | text: Str               | is_formatting: Bool {
  letter        | "a"                     | false
  sigma         | "Σ"                     | false
  accent        | "\u{301}"               | false
  space         | " "                     | false
  stop          | "."                     | false
  quote         | "'"                     | false
  less          | "<"                     | false
  greater       | ">"                     | false
  double        | `"`                     | false
  equals        | "="                     | false
  digit         | "5"                     | false
  euro          | "€"                     | false
  line_break    | "<br>"                  | false
  like_name     | "<y "                   | false
  like_value    | `<y a="`                | false
  like_single   | "<y a='"                | false
  start         | "<b>"                   | true
  end           | "</b>"                  | true
  link          | `<a title="a > b">`     | true
  single        | "<a href='u'>"          | true
  holder        | `<ph text="<b> <c d"/>` | true
}

test "formatting tags never change the words" (pieces: List<Piece>) {
  tagged = pieces.map(piece => piece.text).join("")
  plain = pieces.filter(piece => not piece.is_formatting).map(piece => piece.text).join("")
  expect billable_words(tagged) == billable_words(plain)
}

test "each sign, and no other symbol or punctuation, joins a word that it stands apart from" {
  for c in every_char().filter(unicode.is_punctuation_or_symbol) {
    sign = if c == '%' or unicode.category(c).label is "Sc" | "Sm" { "{c}" } else { "" }
    expect billable_words("{c} 5 {c} x") == ["{sign}5{sign}", "x"]
  }
}

// What a line may have between two spaces, and what has to be left of it to compare.
table Token      | text: Str       | compared: Str | is_word: Bool {
  word           | "«Take»,"       | "take"        | true
  whole          | "5."            | "5"           | true
  fraction       | ".5"            | ".5"          | true
  bracketed      | "(.05)"         | ".05"         | true
  after_stops    | "...9"          | ".9"          | true
  tagged         | ".<i>\u{200e}5" | ".5"          | true
  stop_apart     | ".(5)"          | "5"           | true
  stop_letter    | ".NET"          | "net"         | true
  stop_arabic    | ".\u{665}"      | "\u{665}"     | true
  negative       | "(–.5)"         | "-.5"         | true
  range          | "5–6–"          | "5-6-"        | true
  price          | "5€."           | "5€"          | true
  euro           | "€."            | "€"           | false
  percent        | "(<b>%</b>)"    | "%"           | false
  several        | ">*=©$"         | ">=$"         | false
  struck_through | "=\u{338}"      | "≠"           | false
  dashes         | "–-"            | ""            | false
  others         | "#•°^‰"         | ""            | false
}

table Gap  | text: Str {
  space    | " "
  no_break | "\u{a0}"
  em_dash  | "—"
  cells    | "</td><td>"
}

test "every part of an amount is compared, and only words are billed" (
  written: List<(Token, Gap)>,
) {
  // Nothing that's compared is lost or moved, and a new word starts at each word but the first.
  var expected = "", size = 0
  for (token, _) in written {
    if token.is_word and size > 0 { expected += " " }
    if token.is_word { size += 1 }
    expected += token.compared
  }

  words = billable_words(written.map(((token, gap)) => "{token.text}{gap.text}").join(""))
  expect words.size == size
  if size > 0 { expect words.join(" ") == expected }
}
