// The new measure of how alike two sentences are.

pub type Percent = Int where 0 <= it <= 100

// The textbook definition of edit distance, between a's first i words and b's first j.
pub spec fn distance(a: [Text], b: [Text], i: Int, j: Int) -> Int {
  require 0 <= i <= a.size, 0 <= j <= b.size
  claim max(i - j, j - i) <= result <= max(i, j)
  decreases i + j

  if i == 0 or j == 0 { return i + j }
  replaced = distance(a, b, i - 1, j - 1) + if a[i - 1] == b[j - 1] { 0 } else { 1 }
  deleted = distance(a, b, i - 1, j) + 1
  inserted = distance(a, b, i, j - 1) + 1
  min(replaced, min(deleted, inserted))
}

// A sentence with no words is like no other.
pub spec fn true_score(a: [Text], b: [Text]) -> Int {
  if a.size == 0 { return 0 }
  longest = max(a.size, b.size)
  100 * (longest - distance(a, b, a.size, b.size)) / longest
}

// The share of the longer sentence that needs no edit. It's rounded down, so that even one edit in
// a very long sentence keeps it below 100. Returns none if it's below `lowest`.
pub fn score(a: [Text], b: [Text], lowest: Percent) -> Percent? {
  require not a.is_empty()
  claim match result {
    some(found) => found == true_score(a, b) and found >= lowest
    none => true_score(a, b) < lowest
  }

  longest = max(a.size, b.size)
  edits = try edit_distance(a, b, most_edits(longest, lowest))
  score_after(edits, longest)
}

// The score that this many edits leave, if the longer sentence has `longest` words.
pub fn score_after(edits: Int, longest: Size) -> Int { 100 * (longest - edits) / longest }

// The most edits that leave a score of `lowest`.
pub fn most_edits(longest: Size, lowest: Percent) -> Size { longest * (100 - lowest) / 100 }

// A ceiling is a number that two sentences' score can't be above, and that costs less to find.
// Each word that one has more than the other costs an edit.
pub fn ceiling_by_size(a: [Text], b: [Text]) -> Int {
  require not a.is_empty()
  claim true_score(a, b) <= result <= 100

  longest = max(a.size, b.size)
  score_after(longest - min(a.size, b.size), longest)
}

// Only those of b's words that a has too can be kept. `vocabulary` is the set of a's words.
pub fn ceiling_by_words(a: [Text], b: [Text], vocabulary: Set<Text>) -> Int {
  require not a.is_empty()
  proved require every word in a { vocabulary.has(word) }
  claim true_score(a, b) <= result

  proof shared_words_limit_score(a, b, word => vocabulary.has(word))
  longest = max(a.size, b.size)
  score_after(longest - b.count(word => vocabulary.has(word)), longest)
}

// A shift pairs a's first i words with b's first i + shift. Its reach is the largest i for which
// those are within this many edits. If there's none, it's below every i that the shift has.
spec fn is_reach(a: [Text], b: [Text], shift: Int, edits: Int, reach: Int) -> Bool {
  every i in max(0, -shift)..=min(a.size, b.size - shift) {
    (distance(a, b, i, i + shift) <= edits) == (i <= reach)
  }
}

// The fewest words to insert, delete or replace to turn a into b, or none if that's over `limit`.
// This is Ukkonen's method, whose work grows with the square of the edits and not of the words.
fn edit_distance(a: [Text], b: [Text], limit: Size) -> Int? {
  spec needed = distance(a, b, a.size, b.size)
  claim result == if needed <= limit { some(needed) } else { none }

  goal = b.size - a.size
  if goal.abs() > limit { return none }

  // Each shift's reach is at `middle + shift`.
  middle = limit + 1
  var reaches = List.filled(2 * middle + 1, -1)
  for edits in 0..limit + 1 {
    // Fewer edits weren't enough, so the first number that gets to the end is the distance.
    invariant reaches.size == 2 * middle + 1 and needed >= edits
    invariant every slot, reach in reaches {
      if (slot - middle - goal).abs() <= limit - edits + 1 {
        is_reach(a, b, slot - middle, edits - 1, reach)
      }
    }

    // An edit changes the shift by one at most, and those that are left have to get it to `goal`.
    spare = limit - edits
    low = max(-edits, goal - spare)
    high = min(edits, goal + spare)
    var below = reaches[middle + low - 1]
    spec before = reaches
    for shift in low..high + 1 {
      // The reaches are overwritten in place, so they're new from `low` up to this shift.
      invariant every slot, reach in reaches {
        if low <= slot - middle < shift {
          is_reach(a, b, slot - middle, edits, reach)
        } else {
          reach == before[slot]
        }
      }

      here = reaches[middle + shift]
      above = reaches[middle + shift + 1]
      reaches[middle + shift] = extended(a, b, shift, edits, below, here, above)
      below = here
    }

    if reaches[middle + goal] >= a.size { return edits }
  }

  none
}

// A shift's reach with one more edit, given its own and those of the shifts on either side.
fn extended(
  a: [Text],
  b: [Text],
  shift: Int,
  edits: Int,
  below: Int,
  here: Int,
  above: Int,
) -> Int {
  proved require -edits <= shift <= edits
  proved require is_reach(a, b, shift - 1, edits - 1, below)
  proved require is_reach(a, b, shift, edits - 1, here)
  proved require is_reach(a, b, shift + 1, edits - 1, above)
  claim is_reach(a, b, shift, edits, result)

  // The edit inserts, replaces or deletes a word. Those that then match cost nothing.
  edited = max(below, max(here, above) + 1)
  start = max(0, -shift)
  end = min(a.size, b.size - shift)
  var reach = min(max(start, edited), end)
  while reach < end and a[reach] == b[reach + shift] { reach += 1 }
  reach
}

// Only a true repeat scores 100, and every repeat does.
pub proof fn only_repeats_score_100(a: [Text], b: [Text]) {
  claim (true_score(a, b) >= 100) == (a.size > 0 and a == b)

  no_edits_means_equal(a, b, min(a.size, b.size))
}

proof fn no_edits_means_equal(a: [Text], b: [Text], size: Int) {
  require 0 <= size <= min(a.size, b.size)
  claim (distance(a, b, size, size) == 0) == every k in 0..size { a[k] == b[k] }

  if size > 0 { no_edits_means_equal(a, b, size - 1) }
}

// Only words that both sentences have can be kept, and `may_be_shared` accepts all of those.
pub proof fn shared_words_limit_score(a: [Text], b: [Text], may_be_shared: fn(Text) -> Bool) {
  require a.size > 0,
    every word in a {
      if b.has(word) { may_be_shared(word) }
    }

  claim true_score(a, b) <= 100 * min(a.size, b.size) / max(a.size, b.size)
  claim true_score(a, b) <= 100 * b.count(may_be_shared) / max(a.size, b.size)
  claim true_score(a, b) <= 100 * a.count(may_be_shared) / max(a.size, b.size)

  kept_words_are_shared(a, b, a.size, b.size, may_be_shared)
}

proof fn kept_words_are_shared(
  a: [Text],
  b: [Text],
  i: Int,
  j: Int,
  may_be_shared: fn(Text) -> Bool,
) {
  require 0 <= i <= a.size, 0 <= j <= b.size
  require every word in a {
    if b.has(word) { may_be_shared(word) }
  }

  claim max(i, j) - distance(a, b, i, j) <= a[..i].count(may_be_shared)
  claim max(i, j) - distance(a, b, i, j) <= b[..j].count(may_be_shared)
  decreases i + j

  if i > 0 and j > 0 {
    kept_words_are_shared(a, b, i - 1, j - 1, may_be_shared)
    kept_words_are_shared(a, b, i - 1, j, may_be_shared)
    kept_words_are_shared(a, b, i, j - 1, may_be_shared)
  }
}

// `other` scores no more than `stand_in` if `a` has none of the words where it differs.
pub proof fn unshared_words_earn_nothing(a: [Text], other: [Text], stand_in: [Text]) {
  require other.size == stand_in.size
  require every at, word in other { word == stand_in[at] or not a.has(word) }
  claim true_score(a, other) <= true_score(a, stand_in)

  unshared_words_save_no_edit(a, other, stand_in, a.size, other.size)
}

proof fn unshared_words_save_no_edit(a: [Text], other: [Text], stand_in: [Text], i: Int, j: Int) {
  require 0 <= i <= a.size, 0 <= j <= other.size, other.size == stand_in.size
  require every at, word in other { word == stand_in[at] or not a.has(word) }
  claim distance(a, stand_in, i, j) <= distance(a, other, i, j)
  decreases i + j

  if i > 0 and j > 0 {
    unshared_words_save_no_edit(a, other, stand_in, i - 1, j - 1)
    unshared_words_save_no_edit(a, other, stand_in, i - 1, j)
    unshared_words_save_no_edit(a, other, stand_in, i, j - 1)
  }
}
