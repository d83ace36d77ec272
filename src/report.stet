// Lays a comparison out as text.
import unicode
import ./bands { Band }
import ./comparison { Comparison }
import ./old_module { Amount }

pub fn text(compared: Comparison) -> Text { summary(compared) }

fn summary(compared: Comparison) -> Text {
  before = compared.before
  after = compared.after
  var rows: List<List<Text>> = [["Match", "Paid", "Old", "New", "Change"]]
  for at, band in Band.all {
    paid = "{compared.percent_paid(band)}%"
    rows.push(words_row(band.label, paid, before.totals[at].words, after.totals[at].words))
  }

  rows.push(words_row("Words", "", before.words(), after.words()))
  rows.push(amount_row("Weighted words", before.price.weighted_words, after.price.weighted_words))
  rows.push(amount_row("Price", before.price.amount, after.price.amount))
  unicode.format_table(rows, [:left, :right, :right, :right, :right])
}

fn words_row(label: Str, paid: Str, before: Int, after: Int) -> List<Text> {
  [label, paid, "{before}", "{after}", "{plus_if(after > before)}{after - before}"]
}

fn amount_row(label: Str, before: Amount, after: Amount) -> List<Text> {
  [label, "", "{before}", "{after}", "{plus_if(after > before)}{after - before}"]
}

fn plus_if(has_risen: Bool) -> Str {
  if has_risen { "+" } else { "" }
}
