import ./drafts { Draft, Drafts }

table Opening | text: Str {
  nothing     | ""
  like_name   | "if x <y "
  like_value  | `if x <y set a="1 `
  like_single | "if x <y set a='1 "
}

fn plain(draft: Draft, opening: Opening) -> Text {
  if draft.length is :blank { "" } else { opening.text + draft.words().join(" ") }
}

// A tag may land anywhere, even inside a word or another tag.
fn tagged(draft: Draft, opening: Opening) -> Text {
  var line = plain(draft, opening)
  for (at, tag) in draft.tags { line.insert(Int(at) % (line.size + 1), tag.text) }
  line
}

fn new_quote(memory: Drafts, job: Drafts, write: fn(Draft) -> Text) -> Quote {
  translated = sentences.parse(memory.map(write).join("\n"))
  compare(translated, sentences.parse(job.map(write).join("\n")), 0.125).after
}

fn Quote.billed(self) -> List<(Size, Band)> {
  @counts.filter(count => count.words > 0).map(count => (count.words, count.band))
}

test "tags in a job and its memory change neither the new bands nor the new price" (
  memory: Drafts,
  job: Drafts,
  opening: Opening,
) {
  without_tags = new_quote(memory, job, draft => plain(draft, opening))
  with_tags = new_quote(memory, job, draft => tagged(draft, opening))
  expect with_tags.billed() == without_tags.billed()
  expect with_tags.totals == without_tags.totals
  expect with_tags.price == without_tags.price
}
