import random
import ./plain_report

fn closest(earlier: [Str], sentence: Str) -> Match? {
  var seen = Seen()
  for text in earlier { seen.add(word_rules.billable_words(text)) }
  seen.closest(word_rules.billable_words(sentence))
}

expect closest([], "a b c d") is none
expect closest(["..."], "...") is none
expect closest(["a b x y", "d c b a"], "a b c d") is none
expect closest(["a b c x", "a b c d e"], "a b c d") == Match { source: 1, score: 80 }
expect closest(["a b c d", "a b c d"], "a b c d") == Match { source: 0, score: 100 }

test "a tie goes to the earlier sentence, even if it lacks the rarest word" {
  expect closest(["x b c d", "a b c x", "b c d x x"], "a b c d") == Match { source: 0, score: 75 }
}

test "a catalog's line is the match only if its own part makes it closer than the first line" {
  catalog = List.filled_by(100, n => "part {n} is in stock")
  lines = catalog.map(line => line[..])
  expect closest(lines, "part 70 is in stock now") == Match { source: 70, score: 83 }
  expect closest(lines, "part 100 is in stock") == Match { source: 0, score: 80 }
}

fn expect_as_a_full_search(job: [Words]) {
  var seen = Seen()
  for words in job {
    var expected: Match? = none
    for source, other in seen.sentences {
      score = plain_report.new_score(words, other)
      if score > (expected?.score else 74) { expected = Match { source, score } }
    }

    expect seen.closest(words) == expected
    seen.add(words)
  }
}

type Word = red | green | blue

test "the index finds what a full search does" (job: List<List<Word>>) {
  expect_as_a_full_search(job.map(sentence => sentence.map(word => Text(word.name))))
}

test "it does so for long lines, each an edited copy of an earlier one" (seed: u64) {
  var rng = random.new(seed)
  known_words = [2, 20, 2_000][rng.below(3)]
  var job: List<Words> = [List.filled_by(140 + rng.below(60), _ => "{rng.below(known_words)}")]
  for _ in 0..5 {
    var words = copy job[rng.below(job.size)]
    for _ in 0..rng.below([3, 70][rng.below(2)]) {
      if rng.below(3) > 0 { _ = words.remove(rng.below(words.size)) }
      if rng.below(3) > 0 {
        words.insert(rng.below(words.size + 1), "{rng.below(known_words)}")
      }
    }

    job.push(words)
  }

  expect_as_a_full_search(job)
}

test "it does so for a form that's filled in with small numbers, where ties are common" (
  seed: u64,
) {
  var rng = random.new(seed)
  form = List.filled_by(4 + rng.below(9), at => if rng.below(2) == 0 { "label{at}" } else { "" })
  below = 2 + rng.below(6)
  expect_as_a_full_search(List.filled_by(60, _ => {
    var words = form.map(word => if word.is_empty() { "{rng.below(below)}" } else { word })
    if rng.below(4) == 0 { _ = words.remove(rng.below(words.size)) }
    words
  }))
}
