import ./matching { Match }
import ./tags
import ./word_rules

fn counted(memory: Str, job: Str) -> List<Count> {
  old_count(sentences.parse(memory), sentences.parse(job))
}

test "the old count ignores order, bills tags and misses repeats in the job" {
  expect counted("Dog bites man.", "Man bites dog.\n<b>Stop</b>\n<b>Stop</b>") == [
    Count { words: 3, band: :exact, matched: Match { source: 0, score: 100 } },
    Count { words: 3, band: :unmatched, matched: none },
    Count { words: 3, band: :unmatched, matched: none },
  ]
}

test "both counts put every score in the same band" {
  job = List.filled_by(101, shared => "a ".repeat(shared) + "b ".repeat(100 - shared))
  for score, count in counted("a ".repeat(100), job.join("\n")) {
    expect count.band == Band.for_score(score)
  }
}

table Piece | text: Str {
  letter    | "É"
  digit     | "½"
  accent    | "\u{301}"
  space     | " "
  no_break  | "\u{a0}"
  dash      | "—"
  hyphen    | "-"
  stop      | "."
  sign      | "$"
  less      | "<"
}

test "both counts find as many words where there are no tags" (pieces: List<Piece>) {
  job = sentences.parse(pieces.map(piece => piece.text).join(""))
  expect old_count([], job).map(count => count.words) == job.map(sentence => sentence.words.size)
}

// To the old module, only a tag is one word that's apart from the letters that it touches.
fn is_old_tag(spelling: Str) -> Bool {
  count = Quoting.count(["x {spelling} x"], ["x{spelling}x"])[0]
  count.words == 3 and count.band == :exact
}

fn is_new_tag(spelling: Str) -> Bool { tags.strip(spelling) is "" | " " }

// Of the old module's tags, these are text in the new count.
fn is_prose(tag: Str) -> Bool {
  not tag.has('=')
    and tag.trim_suffix(">").trim_suffix("/").trim_chars(blanks).find_in(blanks) is not none
}

const blanks = ascii_set(" \t")

fn should_be_new_tag(spelling: Str) -> Bool { is_old_tag(spelling) and not is_prose(spelling) }

// The two differ on a quote that never ends, so such a spelling is compared with that quote ended.
fn agree_on(spelling: Str) -> Bool {
  for ending in ["", `">`, "'>"] {
    if is_new_tag(spelling + ending) { return should_be_new_tag(spelling + ending) }
  }

  not should_be_new_tag(spelling)
}

// These reach every part of a tag, and the endings tell any two parts apart.
const tag_starts: List<Text> = [
  "<",
  "</",
  "<a",
  "</a",
  "<1",
  "<a/",
  "<1/",
  "<a ",
  "<a /",
  "<a b",
  "<a b=c",
  "<a b=",
  "<a b= ",
  `<a b="`,
  "<a b='",
  `<a b="c"`,
]

const tag_endings: List<Text> = [
  ">",
  "/>",
  "1>",
  "a>",
  "/a>",
  "->",
  "!>",
  `">`,
  "'>",
  `">">`,
  "'>'>",
  `=">">`,
]

test "prose aside, both counts take the same spellings as tags, whichever character comes next" {
  start = each(tag_starts)
  chars = List.filled_by(128, code => Char(u8(code))) + "é٣\u{a0}".char_list()

  // A second `<` has its own tests, below.
  for char in chars.filter(char => char != '<') {
    spellings = tag_endings.map(ending => "{start}{char}{ending}")
    expect spellings.filter(spelling => not agree_on(spelling)) == []
  }
}

table TagPiece | text: Str {
  letter       | "a"
  digit        | "1"
  space        | " "
  slash        | "/"
  equals       | "="
  double       | `"`
  single       | "'"
  greater      | ">"
  value        | ` b="c > d"`
}

type TagPieces = List<TagPiece> where it.size <= 12

test "prose aside, both counts take the same longer spellings as tags" (pieces: TagPieces) {
  body = pieces.map(piece => piece.text).join("")
  for start in ["<", "<a "] { expect agree_on("{start}{body}>") }
}

const value_pieces: List<Text> = ["", "<", ">", "/", "'", "<b", " c"]

test "both counts let a quoted value hold what looks like a tag" {
  start = each(value_pieces) + each(value_pieces)
  for third in value_pieces {
    for fourth in value_pieces {
      spelling = "<a title=\"{start}{third}{fourth}\">"
      expect is_old_tag(spelling) and is_new_tag(spelling)
    }
  }
}

test "the counts differ on a quote that never ends, and on a tag inside what begins like one" {
  for (line, old_words, new_words) in [
    (`<a href="u>`, 1, 2),
    (`If x <y set a="1 now and <a href="u">then</a> stop`, 6, 9),
    ("<y and <b>z</b> >", 5, 3),
    ("<y a=<b>z</b> >", 5, 0),
    (`<ph text="<a href=">`, 1, 3),
  ] {
    expect (counted("", line)[0].words, word_rules.billable_words(line).size)
      == (old_words, new_words)
  }
}

test "an answer that doesn't fit is refused" {
  Quoting.count.answer_next(
    each(
      [],
      [Count { words: 1, band: :exact, matched: none }],
      [Count { words: 1, band: :exact, matched: Match { source: 1, score: 100 } }],
      [Count { words: 1, band: :exact, matched: Match { source: 0, score: 99 } }],
      [Count { words: 1, band: :unmatched, matched: Match { source: 0, score: 50 } }],
    )
  )
  expect counted("Stop.", "Stop.") fails :wrong_count
}

test "the old rate function prices the bands' totals" {
  totals = [BandTotal { band: :exact, words: 10 }, BandTotal { band: :unmatched, words: 100 }]
  expect Quoting.price(totals, 0.125) == Price { weighted_words: 102.50, amount: 12.81 }
}

test "a price that's too large to hold is refused" {
  totals = [BandTotal { band: :unmatched, words: 100_000 }]
  expect Quoting.price(totals, 9_000_000_000_000) fails :too_large
}
