// Finds the closest of the sentences that have been seen, without comparing with them all.
//
// A sentence is passed over once it's shown that it can't beat the best match so far. These are the
// ways of showing that, in the order that a sentence meets them, with the jobs that each is for.
// They only save time, and none changes which match is found.
//
// The indexes keep most sentences from coming up at all:
// 1. Its stand-in scores as well (`closest`). This is for catalogs.
// 2. It lacks the rarest words (`closest_stand_in`). This is for prose.
//
// One that does come up meets ceilings on its score, with the cheapest first:
// 3. By its sketch (`passes_sketch`). This is for forms and tables, where no word is rare.
// 4. By its size (`passes_ceilings`). This is for lines of unlike lengths.
// 5. By its words (`passes_ceilings`). This is for long lines on different subjects.
// 6. By its pairs of words (`passes_ceilings`). This is for chapters, which share most words.
//
// 7. Last, its edits are counted, but only while it can still win (`likeness.score`). This is for
//    near copies of a long line, which pass every ceiling.
import ./bands { Band }
import ./likeness { Percent }
import ./sketches { Sketch }
import ./word_rules { Words }

// `source` is the matched sentence's position, in the order that they were seen.
pub data Match { source: Size, score: Percent }

// The positions of the sentences that are listed under each word, in order.
type Index = Map<Text, List<Size>>

// A word is rare until it's listed this often. Any number would give the same matches.
const rare_listings = 32

// A catalog has thousands of sentences that differ only in rare words, such as a part's number. The
// first with each such pattern stands in for the others, which can only beat it by their own words.
pub type Seen {
  pub readonly sentences: List<Words>,
  sketches: List<Sketch>,  // One for each sentence.
  stand_ins: List<Size>,  // For each sentence, the first with its pattern, which may be itself.
  patterns: Map<List<Text?>, Size>,  // A pattern has none in place of each rare word.
  holders: Index,  // Each stand-in, under all its words.
  variants: Index,  // Each other sentence, under the words where it differs from its stand-in.
}
  claim @stand_ins.size == @sentences.size and @sketches.size == @sentences.size
  claim every position, sketch in @sketches { sketch.is_of(@sentences[position]) }
  claim every position, first in @stand_ins { first <= position and @stand_ins[first] == first }
  claim every pattern, first in @patterns {
    @stand_ins.get(first) == first and @sentences[first].size == pattern.size
  }

  claim has_holders(@holders, @sentences, @stand_ins) and is_in_order(@holders, @sentences.size)
  claim has_variants(@variants, @sentences, @stand_ins) and is_in_order(@variants, @sentences.size)

spec fn lists(index: Index, word: Text, position: Int) -> Bool {
  index.get(word) is some(positions) and any listed in positions { listed == position }
}

spec fn has_holders(holders: Index, indexed: [Words], stand_ins: [Size]) -> Bool {
  every position, words in indexed {
    if stand_ins.get(position) == position {
      every word in words { lists(holders, word, position) }
    }
  }
}

spec fn has_variants(variants: Index, indexed: [Words], stand_ins: [Size]) -> Bool {
  every position, words in indexed {
    stand_ins.get(position) is some(first)
      and first < indexed.size
      and indexed[first].size == words.size
      and every at, word in words {
        word == indexed[first][at] or lists(variants, word, position)
      }
  }
}

spec fn is_in_order(index: Index, limit: Int) -> Bool {
  every _, positions in index {
    every j in 0..positions.size {
      positions[j] < limit and every i in 0..j { positions[i] <= positions[j] }
    }
  }
}

pub fn Seen.new() -> Seen {
  Seen {
    sentences: [],
    sketches: [],
    stand_ins: [],
    patterns: Map(),
    holders: Map(),
    variants: Map(),
  }
}

pub fn Seen.add(edit self, words: Words) {
  claim @sentences == old @sentences + [words]

  position = @sentences.size
  pattern: List<Text?> = words.map(word => if @is_rare(word) { none } else { some(word) })
  if @patterns.get(pattern) is some(first) {
    var own_words = List<Text>()
    for at, word in words {
      invariant every done in 0..at {
        words[done] == @sentences[first][done] or own_words.has(words[done])
      }

      if word != @sentences[first][at] { own_words.push(word) }
    }

    list_under(edit @variants, own_words, position)
    @stand_ins.push(first)
  } else {
    list_under(edit @holders, words, position)
    @patterns[pattern] = position
    @stand_ins.push(position)
  }

  @sentences.push(words)
  @sketches.push(Sketch(words))
}

fn Seen.is_rare(self, word: Text) -> Bool {
  (@holders.get(word)?.size else 0) + (@variants.get(word)?.size else 0) < rare_listings
}

fn list_under(edit index: Index, words: [Text], position: Size) {
  proved require is_in_order(index, position)
  claim is_in_order(index, position + 1)
  claim every word in words { lists(index, word, position) }
  claim every word, positions in old index {
    every listed in positions { lists(index, word, listed) }
  }

  for at, word in words {
    invariant is_in_order(index, position + 1)
    invariant every done in 0..at { lists(index, words[done], position) }
    invariant every other, before in old index {
      every listed in before { lists(index, other, listed) }
    }

    edit positions = index.get_or_insert(word, [])
    if positions.last() != position { positions.push(position) }
  }
}

// The higher score wins, and then the earlier sentence. A score that earns no discount never does.
fn score_to_win(source: Size, best: Match?) -> Int {
  rival = best else return Band.low.lowest_score
  if source < rival.source { rival.score } else { rival.score + 1 }
}

fn beats(source: Size, score: Int, best: Match?) -> Bool { score >= score_to_win(source, best) }

// True if the sentence at `source` has no better right to be the match than `best` has.
pub spec fn yields_to(earlier: [Words], words: Words, source: Int, best: Match?) -> Bool {
  require 0 <= source < earlier.size

  score = likeness.true_score(words, earlier[source])
  match best {
    none => score < 75
    some(winner) => if source < winner.source {
      score < winner.score
    } else {
      score <= winner.score
    }
  }
}

pub spec fn is_earned(earlier: [Words], words: Words, best: Match?) -> Bool {
  if best is some(found) {
    found.source < earlier.size
      and 75 <= found.score
      and found.score == likeness.true_score(words, earlier[found.source])
  }
}

pub spec fn is_closest(earlier: [Words], words: Words, best: Match?) -> Bool {
  is_earned(earlier, words, best)
    and every source in 0..earlier.size { yields_to(earlier, words, source, best) }
}

// Returns none if no sentence is close enough to earn a discount.
pub fn Seen.closest(self, words: Words) -> Match? {
  claim is_closest(@sentences, words, result)

  vocabulary = Set.of(words)
  sketch = Sketch(words)
  var best = @closest_stand_in(words, vocabulary, sketch)
  rivals = @variants_with_any(words)
  for at, source in rivals {
    invariant is_earned(@sentences, words, best)
    invariant every done in 0..at { yields_to(@sentences, words, rivals[done], best) }
    invariant every other, first in @stand_ins {
      if first == other { yields_to(@sentences, words, other, best) }
    }

    if @passes_sketch(best, source, words, sketch) {
      best = @challenge(best, source, words, vocabulary)
    }
  }

  // Any other sentence scores no more than its stand-in, which came before it.
  prove every other, first in @stand_ins { yields_to(@sentences, words, other, best) } by {
    if every word in words { not lists(@variants, word, other) } {
      likeness.unshared_words_earn_nothing(words, @sentences[other], @sentences[first])
    }
  }

  best
}

// Gives each of them once, however many of the words it's listed under.
fn Seen.variants_with_any(self, words: Words) -> List<Size> {
  claim every source in result { source < @sentences.size }
  claim if words.is_empty() { result.is_empty() }
  claim every word in words {
    every source in 0..@sentences.size {
      if lists(@variants, word, source) { result.has(source) }
    }
  }

  var found = Set<Size>()
  for at, word in words {
    invariant every done in 0..at {
      every source in 0..@sentences.size {
        if lists(@variants, words[done], source) { found.has(source) }
      }
    }

    if @variants.get(word) is some(sources) { found.extend(sources) }
  }

  found.keys()
}

fn Seen.closest_stand_in(self, words: Words, vocabulary: Set<Text>, sketch: Sketch) -> Match? {
  proved require every word in words { vocabulary.has(word) }
  proved require sketch.is_of(words)
  claim is_earned(@sentences, words, result)
  claim every other, first in @stand_ins {
    if first == other { yields_to(@sentences, words, other, result) }
  }

  var best: Match? = none, compared = Set<Size>()
  rarest_first = words.sorted_by(word => @holders.get(word)?.size else 0)
  for tried, word in rarest_first {
    // The best match so far has its true score, and no stand-in that has come up beats it.
    invariant is_earned(@sentences, words, best)
    invariant every other, first in @stand_ins {
      if compared.has(other)
          or (first == other
            and any done in 0..tried { @sentences[other].has(rarest_first[done]) }) {
        yields_to(@sentences, words, other, best)
      }
    }

    // A sentence that hasn't come up yet lacks all the words that were tried, and each costs it an
    // edit. So the long lists of the common words are seldom read.
    ceiling = likeness.score_after(tried, words.size)
    holders = @holders.get(word) else continue
    prove every other, first in @stand_ins {
      first != other
        or yields_to(@sentences, words, other, best)
        or likeness.true_score(words, @sentences[other]) <= ceiling
    } by {
      lacking_words_lowers_score(words, rarest_first, tried, @sentences[other])
    }

    spec best_before = best
    for at, source in holders {
      invariant is_earned(@sentences, words, best)
      invariant every other in 0..@sentences.size {
        if compared.has(other) or yields_to(@sentences, words, other, best_before) {
          yields_to(@sentences, words, other, best)
        }
      }

      invariant every done in 0..at { yields_to(@sentences, words, holders[done], best) }

      if not beats(source, ceiling, best) { break }
      if not @passes_sketch(best, source, words, sketch) or compared.has(source) { continue }
      compared.add(source)
      best = @challenge(best, source, words, vocabulary)
    }
  }

  prove every other, first in @stand_ins {
    if first == other { yields_to(@sentences, words, other, best) }
  } by {
    if words.size > 0 {
      lacking_words_lowers_score(words, rarest_first, words.size, @sentences[other])
    }
  }

  best
}

// If no word is rare, the index's lists are long, and nearly all that they hold have to lose here.
inline fn Seen.passes_sketch(
  self,
  best: Match?,
  source: Size,
  words: Words,
  sketch: Sketch,
) -> Bool {
  proved require source < @sentences.size and words.size > 0 and sketch.is_of(words)
  claim result or yields_to(@sentences, words, source, best)

  proof sketches.sketches_limit_score(words, @sentences[source], sketch, @sketches[source])
  beats(source, sketches.ceiling_by_sketch(sketch, @sketches[source]), best)
}

// Returns the better of `best` and the sentence at `source`.
fn Seen.challenge(self, best: Match?, source: Size, words: Words, vocabulary: Set<Text>) -> Match? {
  proved require source < @sentences.size and words.size > 0
  proved require every word in words { vocabulary.has(word) }
  proved require is_earned(@sentences, words, best)
  claim is_earned(@sentences, words, result)
  claim every other in 0..@sentences.size {
    if other == source or yields_to(@sentences, words, other, best) {
      yields_to(@sentences, words, other, result)
    }
  }

  other = @sentences[source]
  lowest = score_to_win(source, best)
  if not passes_ceilings(words, vocabulary, other, lowest) { return best }
  score = likeness.score(words, other, lowest) else return best
  Match { source, score }
}

// Returns false if a ceiling shows that `other` scores below `lowest`.
fn passes_ceilings(words: Words, vocabulary: Set<Text>, other: Words, lowest: Int) -> Bool {
  proved require words.size > 0 and lowest >= 0
  proved require every word in words { vocabulary.has(word) }
  claim if result { lowest <= 100 } else { likeness.true_score(words, other) < lowest }

  if likeness.ceiling_by_size(words, other) < lowest { return false }
  if is_quick_to_score(max(words.size, other.size), lowest) { return true }
  likeness.ceiling_by_words(words, other, vocabulary) >= lowest
    and sketches.ceiling_by_pairs(words, other) >= lowest
}

// Looking a word up in a set costs about as much as this many steps of the edit distance. Any
// number would give the same matches.
const steps_per_lookup = 8

// True if counting the edits costs no more than the ceilings by words and pairs would. Those look
// up each word, while the count's steps grow with the square of the edits that are allowed. So the
// two break even where the edits are the square root of the lookups' cost.
fn is_quick_to_score(longest: Size, lowest: Percent) -> Bool {
  likeness.most_edits(longest, lowest) <= (steps_per_lookup * longest).isqrt()
}

proof fn lacking_words_lowers_score(words: [Text], sorted: [Text], tried: Int, other: [Text]) {
  require is_permutation(words, sorted), 0 <= tried <= words.size, words.size > 0
  claim (any done in 0..tried { other.has(sorted[done]) })
    or likeness.true_score(words, other) <= 100 * (words.size - tried) / words.size

  if every done in 0..tried { not other.has(sorted[done]) } {
    likeness.shared_words_limit_score(words, other, word => other.has(word))
    count_range(sorted[..tried], word => other.has(word))
  }
}
