// Quick ceilings on a score, from the hashes of a sentence's words. Two that happen to have the
// same hash can only raise a ceiling, so no match is ever lost that way.
import fnv
import splitmix
import ./likeness

// There's an empty word before the first, and after the last.
fn word_at(words: [Text], at: Int) -> Str { words.get(at) else "" }

fn pair_hash(first: Str, second: Str) -> u64 {
  splitmix.mix(fnv.hash_64(second, splitmix.mix(fnv.hash_64(first))))
}

spec fn are_pair_hashes(hashes: [u64], words: [Text]) -> Bool {
  hashes.size == words.size + 1 and every at, hash in hashes {
    hash == pair_hash(word_at(words, at - 1), word_at(words, at))
  }
}

// A hash for each two words that are next to each other.
fn pair_hashes(words: [Text]) -> List<u64> {
  claim are_pair_hashes(result, words)

  List.filled_by(words.size + 1, at => pair_hash(word_at(words, at - 1), word_at(words, at)))
}

// Long texts share most of their words, but few of their pairs. An edit parts two pairs at most.
pub fn ceiling_by_pairs(a: [Text], b: [Text]) -> Int {
  require not a.is_empty()
  claim likeness.true_score(a, b) <= result

  (own, others) = (pair_hashes(a), pair_hashes(b))
  known = Set.of(others)
  proof lacking_pairs_need_edits(a, b, own, others, hash => not known.has(hash))
  ceiling(own.count(hash => not known.has(hash)).ceil_div(2), max(a.size, b.size))
}

fn ceiling(edits: Int, longest: Size) -> Int { 100 * (longest - edits) / longest }

proof fn lacking_pairs_need_edits(
  a: [Text],
  b: [Text],
  own: [u64],
  others: [u64],
  is_lacking: fn(u64) -> Bool,
) {
  require are_pair_hashes(own, a), are_pair_hashes(others, b)
  require every hash in others { not is_lacking(hash) }
  claim own.count(is_lacking) <= 2 * likeness.distance(a, b, a.size, b.size)

  an_edit_parts_two_pairs(a, b, own, others, is_lacking, a.size, b.size)
}

// If the last words differ, their edit has yet to part its second pair.
proof fn an_edit_parts_two_pairs(
  a: [Text],
  b: [Text],
  own: [u64],
  others: [u64],
  is_lacking: fn(u64) -> Bool,
  i: Int,
  j: Int,
) {
  require are_pair_hashes(own, a), are_pair_hashes(others, b), 0 <= i <= a.size, 0 <= j <= b.size
  require every hash in others { not is_lacking(hash) }
  claim own[..i].count(is_lacking) + Int(word_at(a, i - 1) != word_at(b, j - 1))
    <= 2 * likeness.distance(a, b, i, j)
  decreases i + j

  if i > 0 and j > 0 {
    an_edit_parts_two_pairs(a, b, own, others, is_lacking, i - 1, j - 1)
    an_edit_parts_two_pairs(a, b, own, others, is_lacking, i - 1, j)
    an_edit_parts_two_pairs(a, b, own, others, is_lacking, i, j - 1)
  }
}
