// A slow, plain version of the whole command, written from SPEC.md, NOTES.md and README.md. It
// shares no code with the program or the old module. It doesn't line up its columns.
import ./drafts { Draft, Paragraph }

// The band's lowest score, the percent that it pays, and its label.
const rate_card: List<(Int, Int, Text)> = [
  (100, 25, "100%"),
  (95, 40, "95-99%"),
  (85, 60, "85-94%"),
  (75, 80, "75-84%"),
  (0, 100, "no match"),
]

data Line { file: Text, number: Text, text: Text, words: List<Text>, with_tags: List<Text> }
data Bill { words: Int, paid: Int, matched: Text }

fn with_tags(draft: Draft) -> List<Text> {
  var items = draft.words()
  for (at, tag) in draft.tags { items.insert(Int(at) % (items.size + 1), tag.text) }
  items
}

pub fn file_text(written: [Draft]) -> Text {
  written.map(draft => with_tags(draft).join(" ")).join("\n")
}

fn line_of(file: Str, number: Str, text: Str, draft: Draft) -> Line {
  Line { file, number, text, words: draft.words(), with_tags: with_tags(draft) }
}

fn lines(file: Str, written: [Draft]) -> List<Line> {
  var found = List<Line>()
  for at, draft in written {
    found.push(line_of(file, "{at + 1}", with_tags(draft).join(" "), draft))
  }

  found.filter(line => not line.with_tags.is_empty())
}

// Its words are in capitals, and it may have tags before the first of them and on either side of
// its stop.
fn sentence_text(draft: Draft) -> Text {
  items =
    with_tags(draft).map(item => if item.starts_with("<") { item } else { item.upper_ascii() })
  stop = [".", "!", "?"][draft.edits.size]
  if draft.tags.size % 2 == 1 and items[items.size - 1].starts_with("<") {
    items[..items.size - 1].join(" ") + stop + items[items.size - 1]
  } else {
    items.join(" ") + stop
  }
}

fn with_words(paragraph: Paragraph) -> List<Draft> {
  paragraph.filter(draft => draft.length is not :blank)
}

pub fn paragraphs_text(written: [Paragraph]) -> Text {
  written.map(paragraph => with_words(paragraph).map(sentence_text).join("\t ")).join("\n")
}

fn sentences(file: Str, written: [Paragraph]) -> List<Line> {
  var found = List<Line>()
  for at, paragraph in written {
    for place, draft in with_words(paragraph) {
      number = if with_words(paragraph).size == 1 { "{at + 1}" } else { "{at + 1}.{place + 1}" }
      found.push(line_of(file, number, sentence_text(draft), draft))
    }
  }

  found
}

fn old_score(a: [Text], b: [Text]) -> Int {
  var unused = copy b
  for word in a {
    if unused.find(word) is some(at) { _ = unused.remove(at) }
  }

  100 * (b.size - unused.size) / max(a.size, b.size)
}

pub fn new_score(a: [Text], b: [Text]) -> Int {
  if a.is_empty() { return 0 }
  var edits = List.filled_by(a.size + 1, i => List.filled_by(b.size + 1, j => Int(i) + j))
  for i, word in a {
    for j, other in b {
      cheapest = min(edits[i][j], min(edits[i + 1][j], edits[i][j + 1]))
      edits[i + 1][j + 1] = if word == other { edits[i][j] } else { cheapest + 1 }
    }
  }

  longest = max(a.size, b.size)
  100 * (longest - edits[a.size][b.size]) / longest
}

fn bill(words: Int, sources: [Line], score: fn(Line) -> Int) -> Bill {
  var best = 74, matched = "none"
  for source in sources {
    if score(source) > best {
      best = score(source)
      matched = "{best}% {source.file} line {source.number} {source.text}"
    }
  }

  Bill { words, paid: rate_card.filter(band => best >= band.0)[0].1, matched }
}

fn number(units: Int, is_hundredths: Bool) -> Text {
  if is_hundredths { "{units / 100}.{(units % 100).zero_pad(2)}" } else { "{units}" }
}

fn row(label: Str, bills: [(Bill, Bill)], is_hundredths: Bool, total: fn([Bill]) -> Int) -> Text {
  (was, now) = (total(bills.map(pair => pair.0)), total(bills.map(pair => pair.1)))
  sign = if now > was { "+" } else if now < was { "-" } else { "" }
  change = number((now - was).abs(), is_hundredths)
  "{label} {number(was, is_hundredths)} {number(now, is_hundredths)} {sign}{change}\n"
}

fn weighted(bills: [Bill]) -> Int { bills.sum(one => one.words * one.paid) }

fn summary(bills: [(Bill, Bill)], rate_cents: Int) -> Text {
  var out = ""
  for (_, paid, label) in rate_card {
    out += row(
      "{label} {paid}%",
      bills,
      false,
      all => all.filter(one => one.paid == paid).sum(one => one.words),
    )
  }

  out
    + row("Words", bills, false, all => all.sum(one => one.words))
    + row("Weighted words", bills, true, weighted)
    + row("Price", bills, true, all => (weighted(all) * rate_cents + 50) / 100)
}

fn Bill.text(self) -> Text { "{@words.with_noun("word", "words")} paid at {@paid}%" }

pub fn report(memory: [Draft], job: [Draft], rate_cents: Int) -> Text {
  report_on(lines("memory", memory), lines("job", job), rate_cents)
}

pub fn split_report(memory: [Paragraph], job: [Paragraph], rate_cents: Int) -> Text {
  report_on(sentences("memory", memory), sentences("job", job), rate_cents)
}

fn report_on(translated: [Line], job: [Line], rate_cents: Int) -> Text {
  var seen = copy translated, bills = List<(Bill, Bill)>()
  var moved = List<Text>(), resized = List<Text>()
  for line in job {
    was = bill(line.with_tags.size, translated, other => old_score(line.with_tags, other.with_tags))
    now = bill(line.words.size, seen, other => new_score(line.words, other.words))
    entry = "\nLine {line.number}: was {was.text()}, now {now.text()}\n"
      + "sentence {line.text}\nold match {was.matched}\nnew match {now.matched}\n"
    if was.paid != now.paid {
      moved.push(entry)
    } else if was.words != now.words {
      resized.push(entry)
    }

    bills.push((was, now))
    seen.push(line)
  }

  "Match Paid Old New Change\n{summary(bills, rate_cents)}"
    + "\nSentences that moved to a different rate: {moved.size}\n{moved.join("")}"
    + "\nSentences with the same rate and a different word count: {resized.size}\n"
    + resized.join("")
}
