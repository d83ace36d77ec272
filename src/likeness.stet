// The new measure of how alike two sentences are.

pub type Percent = Int where 0 <= it <= 100

// The textbook definition of edit distance, between a's first i words and b's first j.
pub spec fn distance(a: [Text], b: [Text], i: Int, j: Int) -> Int {
  require 0 <= i <= a.size, 0 <= j <= b.size
  claim max(i - j, j - i) <= result <= max(i, j)
  decreases i + j

  if i == 0 or j == 0 { return i + j }
  replaced = distance(a, b, i - 1, j - 1) + if a[i - 1] == b[j - 1] { 0 } else { 1 }
  deleted = distance(a, b, i - 1, j) + 1
  inserted = distance(a, b, i, j - 1) + 1
  min(replaced, min(deleted, inserted))
}

// A sentence with no words is like no other.
pub spec fn true_score(a: [Text], b: [Text]) -> Int {
  if a.size == 0 { return 0 }
  longest = max(a.size, b.size)
  100 * (longest - distance(a, b, a.size, b.size)) / longest
}

// The share of the longer sentence that needs no edit. It's rounded down, so that even one edit in
// a very long sentence keeps it below 100.
pub fn score(a: [Text], b: [Text]) -> Percent {
  require not a.is_empty()
  claim result == true_score(a, b)

  longest = max(a.size, b.size)
  100 * (longest - edit_distance(a, b)) / longest
}

// The most that two sentences can score if no more than `shared` of their words can be kept.
pub fn ceiling(shared: Size, longest: Size) -> Int { 100 * shared / longest }

// The fewest words to insert, delete or replace to turn a into b.
fn edit_distance(a: [Text], b: [Text]) -> Int {
  claim result == distance(a, b, a.size, b.size)

  var row = List.filled_by(b.size + 1, j => Int(j))
  for i, word in a {
    // The row has the distance from a's first i words to each start of b.
    invariant every k in 0..=b.size { row[k] == distance(a, b, i, k) }

    var diagonal = row[0]
    row[0] = i + 1
    for j, other in b {
      invariant row.size == b.size + 1 and diagonal == distance(a, b, i, j)

      // The row is overwritten in place, so it's new up to j.
      invariant every k in 0..=j { row[k] == distance(a, b, i + 1, k) }

      // After that, it's still the previous row.
      invariant every k in j + 1..=b.size { row[k] == distance(a, b, i, k) }

      replaced = diagonal + if word == other { 0 } else { 1 }
      diagonal = row[j + 1]
      row[j + 1] = min(replaced, min(row[j], diagonal) + 1)
    }
  }

  row[b.size]
}

// Only a true repeat scores 100, and every repeat does.
pub proof fn only_repeats_score_100(a: [Text], b: [Text]) {
  claim (true_score(a, b) >= 100) == (a.size > 0 and a == b)

  no_edits_means_equal(a, b, min(a.size, b.size))
}

proof fn no_edits_means_equal(a: [Text], b: [Text], size: Int) {
  require 0 <= size <= min(a.size, b.size)
  claim (distance(a, b, size, size) == 0) == every k in 0..size { a[k] == b[k] }

  if size > 0 { no_edits_means_equal(a, b, size - 1) }
}

// Only words that both sentences have can be kept, and `may_be_shared` accepts all of those.
pub proof fn score_is_limited(a: [Text], b: [Text], may_be_shared: fn(Text) -> Bool) {
  require a.size > 0,
    every word in a {
      if b.has(word) { may_be_shared(word) }
    }

  claim true_score(a, b) <= 100 * min(a.size, b.size) / max(a.size, b.size)
  claim true_score(a, b) <= 100 * b.count(may_be_shared) / max(a.size, b.size)
  claim true_score(a, b) <= 100 * a.count(may_be_shared) / a.size

  kept_words_are_shared(a, b, a.size, b.size, may_be_shared)
}

proof fn kept_words_are_shared(
  a: [Text],
  b: [Text],
  i: Int,
  j: Int,
  may_be_shared: fn(Text) -> Bool,
) {
  require 0 <= i <= a.size, 0 <= j <= b.size
  require every word in a {
    if b.has(word) { may_be_shared(word) }
  }

  claim max(i, j) - distance(a, b, i, j) <= a[..i].count(may_be_shared)
  claim max(i, j) - distance(a, b, i, j) <= b[..j].count(may_be_shared)
  decreases i + j

  if i > 0 and j > 0 {
    kept_words_are_shared(a, b, i - 1, j - 1, may_be_shared)
    kept_words_are_shared(a, b, i - 1, j, may_be_shared)
    kept_words_are_shared(a, b, i, j - 1, may_be_shared)
  }
}

// `other` scores no more than `stand_in` if `a` has none of the words where it differs.
pub proof fn unshared_words_earn_nothing(a: [Text], other: [Text], stand_in: [Text]) {
  require other.size == stand_in.size
  require every at, word in other { word == stand_in[at] or not a.has(word) }
  claim true_score(a, other) <= true_score(a, stand_in)

  unshared_words_save_no_edit(a, other, stand_in, a.size, other.size)
}

proof fn unshared_words_save_no_edit(a: [Text], other: [Text], stand_in: [Text], i: Int, j: Int) {
  require 0 <= i <= a.size, 0 <= j <= other.size, other.size == stand_in.size
  require every at, word in other { word == stand_in[at] or not a.has(word) }
  claim distance(a, stand_in, i, j) <= distance(a, other, i, j)
  decreases i + j

  if i > 0 and j > 0 {
    unshared_words_save_no_edit(a, other, stand_in, i - 1, j - 1)
    unshared_words_save_no_edit(a, other, stand_in, i - 1, j)
    unshared_words_save_no_edit(a, other, stand_in, i, j - 1)
  }
}
