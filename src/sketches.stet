// Quick ceilings on a score, from the hashes of a sentence's words. Two that happen to have the
// same hash can only raise a ceiling, so no match is ever lost that way.
import fnv
import splitmix
import ./likeness

// A set of hashes, as 256 bits. Each hash has one of them, which it may share with others.
type Bits = [u64; 4]

// A sentence's words and its pairs of words, in a form that takes nanoseconds to compare. It says
// little about a line that has hundreds of them.
pub type Sketch { size: Size, words: Bits, pairs: Bits }

pub spec fn Sketch.is_of(self, words: [Text]) -> Bool {
  @size == words.size
    and @words == bits_of(words.map(word_hash))
    and @pairs == bits_of(all_pairs(words))
}

pub fn Sketch.new(words: [Text]) -> Sketch {
  claim result.is_of(words)

  Sketch {
    size: words.size,
    words: to_bits(words.map(word_hash)),
    pairs: to_bits(pair_hashes(words)),
  }
}

// Each word that the other sentence lacks costs an edit, and each pair that it lacks half of one.
pub fn ceiling_by_sketch(own: Sketch, other: Sketch) -> Int {
  longest = max(own.size, other.size)
  edits_by_words = longest - own.size + lacking(own.words, other.words)
  edits_by_pairs = lacking(own.pairs, other.pairs).ceil_div(2)
  likeness.score_after(max(edits_by_words, edits_by_pairs), longest)
}

pub proof fn sketches_limit_score(a: [Text], b: [Text], own: Sketch, other: Sketch) {
  require a.size > 0, own.is_of(a), other.is_of(b)
  claim likeness.true_score(a, b) <= ceiling_by_sketch(own, other)

  bits_have_their_hashes(b.map(word_hash))
  lacking_bits_are_lacking_hashes(a.map(word_hash), other.words)
  likeness.shared_words_limit_score(a, b, word => has(other.words, word_hash(word)))
  prove a.count(word => has(other.words, word_hash(word)))
    <= a.size - lacking(own.words, other.words)

  bits_have_their_hashes(all_pairs(b))
  lacking_bits_are_lacking_hashes(all_pairs(a), other.pairs)
  lacking_pairs_need_edits(a, b, hash => not has(other.pairs, hash))
  prove likeness.true_score(a, b)
    <= likeness.score_after(lacking(own.pairs, other.pairs).ceil_div(2), max(a.size, b.size))
  prove likeness.true_score(a, b)
    <= 100 * (a.size - lacking(own.words, other.words)) / max(a.size, b.size)
}

fn word_hash(word: Str) -> u64 { splitmix.mix(fnv.hash_64(word)) }

// The start and the end of a sentence count as words, whose hash is 0.
spec fn hash_at(words: [Text], at: Int) -> u64 {
  if 0 <= at < words.size { word_hash(words[at]) } else { 0 }
}

// The factor tells "a b" from "b a", which a plain sum wouldn't. It's odd so that no bit is lost.
fn pair_hash(first: u64, second: u64) -> u64 { splitmix.mix(first *% 3 +% second) }

spec fn all_pairs(words: [Text]) -> [u64] {
  range_list(0, words.size + 1).map(at => pair_hash(hash_at(words, at - 1), hash_at(words, at)))
}

// A hash for each two words that are next to each other.
fn pair_hashes(words: [Text]) -> List<u64> {
  claim result == all_pairs(words)

  hashes = words.map(word_hash)
  List.filled_by(words.size + 1, at => pair_hash(hashes.get(at - 1) else 0, hashes.get(at) else 0))
}

// Long texts share most of their words, but few of their pairs. An edit parts two pairs at most.
pub fn ceiling_by_pairs(a: [Text], b: [Text]) -> Int {
  require not a.is_empty()
  claim likeness.true_score(a, b) <= result

  known = Set.of(pair_hashes(b))
  proof lacking_pairs_need_edits(a, b, hash => not known.has(hash))
  edits = pair_hashes(a).count(hash => not known.has(hash)).ceil_div(2)
  likeness.score_after(edits, max(a.size, b.size))
}

proof fn lacking_pairs_need_edits(a: [Text], b: [Text], is_lacking: fn(u64) -> Bool) {
  require every hash in all_pairs(b) { not is_lacking(hash) }
  claim all_pairs(a).count(is_lacking) <= 2 * likeness.distance(a, b, a.size, b.size)

  an_edit_parts_two_pairs(a, b, is_lacking, a.size, b.size)
}

// If the last words differ, their edit has yet to part its second pair.
proof fn an_edit_parts_two_pairs(
  a: [Text],
  b: [Text],
  is_lacking: fn(u64) -> Bool,
  i: Int,
  j: Int,
) {
  require 0 <= i <= a.size, 0 <= j <= b.size
  require every hash in all_pairs(b) { not is_lacking(hash) }
  claim all_pairs(a)[..i].count(is_lacking) + Int(hash_at(a, i - 1) != hash_at(b, j - 1))
    <= 2 * likeness.distance(a, b, i, j)
  decreases i + j

  if i > 0 and j > 0 {
    an_edit_parts_two_pairs(a, b, is_lacking, i - 1, j - 1)
    an_edit_parts_two_pairs(a, b, is_lacking, i - 1, j)
    an_edit_parts_two_pairs(a, b, is_lacking, i, j - 1)
    spec last = all_pairs(a)[i - 1]
    prove if a[i - 1] == b[j - 1] and hash_at(a, i - 2) == hash_at(b, j - 2) {
      last == all_pairs(b)[j - 1] and not is_lacking(last)
    }
  }
}

fn has(bits: Bits, hash: u64) -> Bool { (bits[hash >> 62] & bit(hash)) != 0 }

fn bit(hash: u64) -> u64 { u64(1) << (hash & 63) }

fn with_hash(bits: Bits, hash: u64) -> Bits {
  var more = bits
  more[hash >> 62] |= bit(hash)
  more
}

spec fn bits_of(hashes: [u64]) -> Bits {
  last = hashes.last() else return [0; 4]
  with_hash(bits_of(hashes[..hashes.size - 1]), last)
}

fn to_bits(hashes: [u64]) -> Bits {
  claim result == bits_of(hashes)

  var bits: Bits = [0; 4]
  for hash in hashes { bits = with_hash(bits, hash) }

  bits
}

// How many of a's bits b lacks.
fn lacking(a: Bits, b: Bits) -> Int {
  (a[0] & ~b[0]).count_ones()
    + (a[1] & ~b[1]).count_ones()
    + (a[2] & ~b[2]).count_ones()
    + (a[3] & ~b[3]).count_ones()
}

proof fn one_bit_counts_once(a: u64, b: u64, hash: u64) {
  claim ((a | bit(hash)) & ~b).count_ones() <= (a & ~b).count_ones() + Int((b & bit(hash)) == 0)
}

proof fn bits_have_their_hashes(hashes: [u64]) {
  claim every hash in hashes { has(bits_of(hashes), hash) }

  if hashes.size > 0 { bits_have_their_hashes(hashes[..hashes.size - 1]) }
}

proof fn lacking_bits_are_lacking_hashes(hashes: [u64], other: Bits) {
  claim lacking(bits_of(hashes), other) <= hashes.count(hash => not has(other, hash))

  if hashes.last() is some(last) {
    spec earlier = hashes[..hashes.size - 1]
    lacking_bits_are_lacking_hashes(earlier, other)
    one_bit_counts_once(bits_of(earlier)[last >> 62], other[last >> 62], last)
  }
}
