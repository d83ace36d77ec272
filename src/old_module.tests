import ./matching { Match }

fn counted(memory: Str, job: Str) -> List<Count> {
  old_count(sentences.parse(memory), sentences.parse(job))
}

test "the old count ignores order, bills tags and misses repeats in the job" {
  expect counted("Dog bites man.", "Man bites dog.\n<b>Stop</b>\n<b>Stop</b>") == [
    Count { words: 3, band: :exact, matched: Match { source: 0, score: 100 } },
    Count { words: 3, band: :unmatched, matched: none },
    Count { words: 3, band: :unmatched, matched: none },
  ]
}

test "both counts put every score in the same band" {
  job = List.filled_by(101, shared => "a ".repeat(shared) + "b ".repeat(100 - shared))
  for score, count in counted("a ".repeat(100), job.join("\n")) {
    expect count.band == Band.for_score(score)
  }
}

table Piece | text: Str {
  letter    | "É"
  digit     | "½"
  accent    | "\u{301}"
  space     | " "
  no_break  | "\u{a0}"
  dash      | "—"
  hyphen    | "-"
  stop      | "."
  sign      | "$"
  less      | "<"
}

test "both counts find as many words where there are no tags" (pieces: List<Piece>) {
  job = sentences.parse(pieces.map(piece => piece.text).join(""))
  expect old_count([], job).map(count => count.words) == job.map(sentence => sentence.words.size)
}

test "an answer that doesn't fit is refused" {
  Quoting.count.answer_next(
    each(
      [],
      [Count { words: 1, band: :exact, matched: none }],
      [Count { words: 1, band: :exact, matched: Match { source: 1, score: 100 } }],
      [Count { words: 1, band: :exact, matched: Match { source: 0, score: 99 } }],
      [Count { words: 1, band: :unmatched, matched: Match { source: 0, score: 50 } }],
    )
  )
  expect counted("Stop.", "Stop.") fails :wrong_count
}

test "the old rate function prices the bands' totals" {
  totals = [BandTotal { band: :exact, words: 10 }, BandTotal { band: :unmatched, words: 100 }]
  expect Quoting.price(totals, 0.125) == Price { weighted_words: 102.50, amount: 12.81 }
}

test "a price that's too large to hold is refused" {
  totals = [BandTotal { band: :unmatched, words: 100_000 }]
  expect Quoting.price(totals, 9_000_000_000_000) fails :too_large
}
