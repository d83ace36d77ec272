// Finds the closest of the sentences that have been seen, without comparing with them all.
import ./bands { Band }
import ./likeness { Percent }
import ./sentences { Words }

// `source` is the matched sentence's position, in the order that they were seen.
pub data Match { source: Size, score: Percent }

pub type Seen {
  pub readonly sentences: List<Words>,
  holders: Map<Text, List<Size>>,  // The positions of the sentences that have each word, in order.
}
  claim is_index(@holders, @sentences)
  claim is_in_order(@holders, @sentences.size)

spec fn lists(holders: Map<Text, List<Size>>, word: Text, position: Int) -> Bool {
  holders.get(word) is some(positions) and any listed in positions { listed == position }
}

spec fn is_index(holders: Map<Text, List<Size>>, indexed: [Words]) -> Bool {
  every position, words in indexed {
    every word in words { lists(holders, word, position) }
  }
}

spec fn is_in_order(holders: Map<Text, List<Size>>, limit: Int) -> Bool {
  every _, positions in holders {
    every j in 0..positions.size {
      positions[j] < limit and every i in 0..j { positions[i] <= positions[j] }
    }
  }
}

pub fn Seen.new() -> Seen { Seen { sentences: [], holders: Map() } }

pub fn Seen.add(edit self, words: Words) {
  claim @sentences == old @sentences + [words]

  position = @sentences.size
  for at, word in words {
    invariant is_index(@holders, @sentences) and is_in_order(@holders, position + 1)
    invariant every done in 0..at { lists(@holders, words[done], position) }

    edit holders = @holders.get_or_insert(word, [])
    if holders.last() != position { holders.push(position) }
  }

  @sentences.push(words)
}

// The higher score wins, and then the earlier sentence. A score that earns no discount never does.
fn beats(source: Size, score: Int, best: Match?) -> Bool {
  rival = best else return score >= Band.low.lowest_score
  score > rival.score or (score == rival.score and source < rival.source)
}

// True if the sentence at `source` has no better right to be the match than `best` has.
pub spec fn yields_to(earlier: [Words], words: Words, source: Int, best: Match?) -> Bool {
  require 0 <= source < earlier.size

  score = likeness.true_score(words, earlier[source])
  match best {
    none => score < 75
    some(winner) => if source < winner.source {
      score < winner.score
    } else {
      score <= winner.score
    }
  }
}

pub spec fn is_earned(earlier: [Words], words: Words, best: Match?) -> Bool {
  if best is some(found) {
    found.source < earlier.size
      and 75 <= found.score
      and found.score == likeness.true_score(words, earlier[found.source])
  }
}

pub spec fn is_closest(earlier: [Words], words: Words, best: Match?) -> Bool {
  is_earned(earlier, words, best)
    and every source in 0..earlier.size { yields_to(earlier, words, source, best) }
}

// Returns none if no sentence is close enough to earn a discount.
pub fn Seen.closest(self, words: Words) -> Match? {
  claim is_closest(@sentences, words, result)

  var best: Match? = none, compared = Set<Size>()
  vocabulary = Set.of(words)
  rarest_first = words.sorted_by(word => @holders.get(word)?.size else 0)
  for tried, word in rarest_first {
    invariant is_earned(@sentences, words, best)
    invariant every other in 0..@sentences.size {
      if compared.has(other) or any done in 0..tried { @sentences[other].has(rarest_first[done]) } {
        yields_to(@sentences, words, other, best)
      }
    }

    // A sentence that hasn't come up yet lacks all the words that were tried, and each costs it an
    // edit. So the long lists of the common words are seldom read.
    ceiling = likeness.ceiling(words.size - tried, words.size)
    holders = @holders.get(word) else continue
    prove every other in 0..@sentences.size {
      yields_to(@sentences, words, other, best)
        or likeness.true_score(words, @sentences[other]) <= ceiling
    } by {
      lacking_words_lowers_score(words, rarest_first, tried, @sentences[other])
    }

    spec best_before = best
    for at, source in holders {
      invariant is_earned(@sentences, words, best)
      invariant every other in 0..@sentences.size {
        if compared.has(other) or yields_to(@sentences, words, other, best_before) {
          yields_to(@sentences, words, other, best)
        }
      }

      invariant every done in 0..at { compared.has(holders[done]) }

      if not beats(source, ceiling, best) { break }
      if compared.has(source) { continue }
      compared.add(source)
      best = @challenge(best, source, words, vocabulary)
    }
  }

  prove every other in 0..@sentences.size { yields_to(@sentences, words, other, best) } by {
    if words.size > 0 {
      lacking_words_lowers_score(words, rarest_first, words.size, @sentences[other])
    }
  }

  best
}

// Returns the better of `best` and the sentence at `source`. Most sentences lose on their length or
// on the words that they share, which cost much less to find than the edit distance.
fn Seen.challenge(self, best: Match?, source: Size, words: Words, vocabulary: Set<Text>) -> Match? {
  proved require source < @sentences.size and words.size > 0
  proved require every word in words { vocabulary.has(word) }
  proved require is_earned(@sentences, words, best)
  claim is_earned(@sentences, words, result)
  claim every other in 0..@sentences.size {
    if other == source or yields_to(@sentences, words, other, best) {
      yields_to(@sentences, words, other, result)
    }
  }

  other = @sentences[source]
  proof likeness.score_is_limited(words, other, word => vocabulary.has(word))
  longest = max(words.size, other.size)
  shortest = min(words.size, other.size)
  if not beats(source, likeness.ceiling(shortest, longest), best) { return best }

  shared = other.count(word => vocabulary.has(word))
  if not beats(source, likeness.ceiling(shared, longest), best) { return best }

  score = likeness.score(words, other)
  if beats(source, score, best) { Match { source, score } } else { best }
}

proof fn lacking_words_lowers_score(words: [Text], sorted: [Text], tried: Int, other: [Text]) {
  require is_permutation(words, sorted), 0 <= tried <= words.size, words.size > 0
  claim (any done in 0..tried { other.has(sorted[done]) })
    or likeness.true_score(words, other) <= 100 * (words.size - tried) / words.size

  if every done in 0..tried { not other.has(sorted[done]) } {
    likeness.score_is_limited(words, other, word => other.has(word))
    count_join(sorted[..tried], sorted[tried..], word => other.has(word))
    count_range(sorted[..tried], word => other.has(word))
  }
}
