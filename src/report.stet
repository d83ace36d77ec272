// Lays a comparison out as text.
import unicode
import ./bands { Band }
import ./comparison { Comparison }
import ./counts { Change, Count }
import ./old_module { Amount }
import ./sentences { Sentence }

pub fn text(compared: Comparison) -> Text {
  // Every sentence that moved to a different rate is shown.
  claim every at in 0..compared.job.size {
    if compared.before.counts[at].band != compared.after.counts[at].band {
      result.contains(entry(compared, at))
    }
  }

  summary(compared) + section(compared, :moved) + section(compared, :resized)
}

fn summary(compared: Comparison) -> Text {
  before = compared.before
  after = compared.after
  var rows: List<List<Text>> = [["Match", "Paid", "Old", "New", "Change"]]
  for at, band in Band.all {
    paid = "{compared.percent_paid(band)}%"
    rows.push(words_row(band.label, paid, before.totals[at].words, after.totals[at].words))
  }

  rows.push(words_row("Words", "", before.words(), after.words()))
  rows.push(amount_row("Weighted words", before.price.weighted_words, after.price.weighted_words))
  rows.push(amount_row("Price", before.price.amount, after.price.amount))
  unicode.format_table(rows, [:left, :right, :right, :right, :right])
}

fn words_row(label: Str, paid: Str, before: Int, after: Int) -> List<Text> {
  [label, paid, "{before}", "{after}", "{plus_if(after > before)}{after - before}"]
}

fn amount_row(label: Str, before: Amount, after: Amount) -> List<Text> {
  [label, "", "{before}", "{after}", "{plus_if(after > before)}{after - before}"]
}

fn plus_if(has_risen: Bool) -> Str {
  if has_risen { "+" } else { "" }
}

table heading(kind: Change) -> Str {
  :moved   => "Sentences that moved to a different rate"
  :resized => "Sentences with the same rate and a different word count"
}

fn section(compared: Comparison, kind: Change) -> Text {
  claim every at in counts.changed(compared.before.counts, compared.after.counts, kind) {
    result.contains(entry(compared, at))
  }

  positions = counts.changed(compared.before.counts, compared.after.counts, kind)
  var out = "\n{heading(kind)}: {positions.size}\n"
  for done, at in positions {
    invariant every i in 0..done {
      entry(compared, positions[i]) returns _ and out.contains(entry(compared, positions[i]))
    }

    out.add(entry(compared, at))
  }

  out
}

// The sentence is lined up with its matches, so that their differences are easy to see.
fn entry(compared: Comparison, at: Size) -> Text {
  sentence = compared.job[at]
  before = compared.before.counts[at]
  after = compared.after.counts[at]
  rows: List<List<Text>> = [
    ["  sentence", "", "", shown(sentence)],
    match_row(compared, "  old match", before),
    match_row(compared, "  new match", after),
  ]
  "\n{sentence.unit.title} {number(sentence)}: "
    + "was {billing(compared, before)}, now {billing(compared, after)}\n"
    + unicode.format_table(rows, [:left, :right])
}

fn billing(compared: Comparison, count: Count) -> Text {
  "{count.words.with_noun("word", "words")} paid at {compared.percent_paid(count.band)}%"
}

fn match_row(compared: Comparison, label: Str, count: Count) -> List<Text> {
  // It shows the sentence that was matched, and says which file and line that's from.
  claim match count.matched {
    none => result == [label, "none"]
    some(found) => (compared.memory + compared.job).get(found.source) is some(origin)
      and result == [
        label,
        "{found.score}%",
        "{if found.source < compared.memory.size { "memory" } else { "job" }} "
          + "{origin.unit.name} {origin.line_number}"
          + if origin.place is some(place) { ".{place}" } else { "" },
        shown(origin),
      ]
  }

  matched = count.matched else return [label, "none"]
  (file, source) = if matched.source < compared.memory.size {
    ("memory", compared.memory[matched.source])
  } else {
    ("job", compared.job[matched.source - compared.memory.size])
  }

  [label, "{matched.score}%", "{file} {source.unit.name} {number(source)}", shown(source)]
}

fn number(sentence: Sentence) -> Text {
  if sentence.place is some(place) {
    "{sentence.line_number}.{place}"
  } else {
    "{sentence.line_number}"
  }
}

// A table shows each control character as U+FFFD, which a tab doesn't deserve.
fn shown(sentence: Sentence) -> Text { unicode.trim(sentence.text).replace("\t", " ") }
