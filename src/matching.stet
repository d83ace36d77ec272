// Finds the closest of the sentences that have been seen, without comparing with them all.
import ./bands { Band }
import ./likeness { Percent }
import ./sentences { Words }

// `source` is the matched sentence's position, in the order that they were seen.
pub data Match { source: Size, score: Percent }

pub type Seen {
  pub readonly sentences: List<Words>,
  holders: Map<Text, List<Size>>,  // The positions of the sentences that have each word, in order.
}

pub fn Seen.new() -> Seen { Seen { sentences: [], holders: Map() } }

pub fn Seen.add(edit self, words: Words) {
  position = @sentences.size
  for word in words {
    edit holders = @holders.get_or_insert(word, [])
    if holders.last() != position { holders.push(position) }
  }

  @sentences.push(words)
}

// The higher score wins, and then the earlier sentence. A score that earns no discount never does.
fn beats(source: Size, score: Int, best: Match?) -> Bool {
  rival = best else return score >= Band.low.lowest_score
  score > rival.score or (score == rival.score and source < rival.source)
}

// Returns none if no sentence is close enough to earn a discount.
pub fn Seen.closest(self, words: Words) -> Match? {
  var best: Match? = none, compared = Set<Size>()
  vocabulary = Set.of(words)
  rarest_first = words.sorted_by(word => @holders.get(word)?.size else 0)
  for tried, word in rarest_first {
    // A sentence that hasn't come up yet lacks all the words that were tried, and each costs it an
    // edit. So the long lists of the common words are seldom read.
    ceiling = likeness.ceiling(words.size - tried, words.size)
    holders = @holders.get(word) else continue
    for source in holders {
      if not beats(source, ceiling, best) { break }
      if compared.has(source) { continue }
      compared.add(source)
      best = @challenge(best, source, words, vocabulary)
    }
  }

  best
}

// Returns the better of `best` and the sentence at `source`. Most sentences lose on their length or
// on the words that they share, which cost much less to find than the edit distance.
fn Seen.challenge(self, best: Match?, source: Size, words: Words, vocabulary: Set<Text>) -> Match? {
  other = @sentences[source]
  longest = max(words.size, other.size)
  shortest = min(words.size, other.size)
  if not beats(source, likeness.ceiling(shortest, longest), best) { return best }

  shared = other.count(word => vocabulary.has(word))
  if not beats(source, likeness.ceiling(shared, longest), best) { return best }

  score = likeness.score(words, other)
  if beats(source, score, best) { Match { source, score } } else { best }
}
