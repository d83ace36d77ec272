// A slow, plain version of the whole command, written from SPEC.md, NOTES.md and README.md. It
// shares no code with the program or the old module. It doesn't line up its columns.
import ./drafts { Draft }

// The band's lowest score, the percent that it pays, and its label.
const rate_card: List<(Int, Int, Text)> = [
  (100, 25, "100%"),
  (95, 40, "95-99%"),
  (85, 60, "85-94%"),
  (75, 80, "75-84%"),
  (0, 100, "no match"),
]

data Line { file: Text, number: Int, words: List<Text>, with_tags: List<Text> }
data Bill { words: Int, paid: Int, matched: Text }

fn with_tags(draft: Draft) -> List<Text> {
  var items = draft.words()
  for (at, tag) in draft.tags { items.insert(Int(at) % (items.size + 1), tag.text) }
  items
}

pub fn file_text(written: [Draft]) -> Text {
  written.map(draft => with_tags(draft).join(" ")).join("\n")
}

fn lines(file: Str, written: [Draft]) -> List<Line> {
  var found = List<Line>()
  for at, draft in written {
    found.push(Line { file, number: at + 1, words: draft.words(), with_tags: with_tags(draft) })
  }

  found.filter(line => not line.with_tags.is_empty())
}

fn old_score(a: [Text], b: [Text]) -> Int {
  var unused = copy b
  for word in a {
    if unused.find(word) is some(at) { _ = unused.remove(at) }
  }

  100 * (b.size - unused.size) / max(a.size, b.size)
}

fn new_score(a: [Text], b: [Text]) -> Int {
  if a.is_empty() { return 0 }
  var edits = List.filled_by(a.size + 1, i => List.filled_by(b.size + 1, j => Int(i) + j))
  for i, word in a {
    for j, other in b {
      cheapest = min(edits[i][j], min(edits[i + 1][j], edits[i][j + 1]))
      edits[i + 1][j + 1] = if word == other { edits[i][j] } else { cheapest + 1 }
    }
  }

  longest = max(a.size, b.size)
  100 * (longest - edits[a.size][b.size]) / longest
}

fn bill(words: Int, sources: [Line], score: fn(Line) -> Int) -> Bill {
  var best = 74, matched = "none"
  for source in sources {
    if score(source) > best {
      best = score(source)
      matched = "{best}% {source.file} line {source.number} {source.with_tags.join(" ")}"
    }
  }

  Bill { words, paid: rate_card.filter(band => best >= band.0)[0].1, matched }
}

fn number(units: Int, is_hundredths: Bool) -> Text {
  if is_hundredths { "{units / 100}.{(units % 100).zero_pad(2)}" } else { "{units}" }
}

fn row(label: Str, bills: [(Bill, Bill)], is_hundredths: Bool, total: fn([Bill]) -> Int) -> Text {
  (was, now) = (total(bills.map(pair => pair.0)), total(bills.map(pair => pair.1)))
  sign = if now > was { "+" } else if now < was { "-" } else { "" }
  change = number((now - was).abs(), is_hundredths)
  "{label} {number(was, is_hundredths)} {number(now, is_hundredths)} {sign}{change}\n"
}

fn weighted(bills: [Bill]) -> Int { bills.sum(one => one.words * one.paid) }

fn summary(bills: [(Bill, Bill)], rate_cents: Int) -> Text {
  var out = ""
  for (_, paid, label) in rate_card {
    out += row(
      "{label} {paid}%",
      bills,
      false,
      all => all.filter(one => one.paid == paid).sum(one => one.words),
    )
  }

  out
    + row("Words", bills, false, all => all.sum(one => one.words))
    + row("Weighted words", bills, true, weighted)
    + row("Price", bills, true, all => (weighted(all) * rate_cents + 50) / 100)
}

fn Bill.text(self) -> Text { "{@words.with_noun("word", "words")} paid at {@paid}%" }

pub fn report(memory: [Draft], job: [Draft], rate_cents: Int) -> Text {
  translated = lines("memory", memory)
  var seen = copy translated, bills = List<(Bill, Bill)>()
  var moved = List<Text>(), resized = List<Text>()
  for line in lines("job", job) {
    was = bill(line.with_tags.size, translated, other => old_score(line.with_tags, other.with_tags))
    now = bill(line.words.size, seen, other => new_score(line.words, other.words))
    entry = "\nLine {line.number}: was {was.text()}, now {now.text()}\n"
      + "sentence {line.with_tags.join(" ")}\nold match {was.matched}\nnew match {now.matched}\n"
    if was.paid != now.paid {
      moved.push(entry)
    } else if was.words != now.words {
      resized.push(entry)
    }

    bills.push((was, now))
    seen.push(line)
  }

  "Match Paid Old New Change\n{summary(bills, rate_cents)}"
    + "\nSentences that moved to a different rate: {moved.size}\n{moved.join("")}"
    + "\nSentences with the same rate and a different word count: {resized.size}\n"
    + resized.join("")
}
