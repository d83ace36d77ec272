// The new count, and the totals that either count is priced by.
part counts_wording

import ./bands { Band }
import ./likeness
import ./matching { Match, Seen }
import ./sentences { Sentence }
import ./word_rules { Words }

// How one sentence is billed. A match's `source` is a position in the memory followed by the job.
pub data Count { words: Size, band: Band, matched: Match? }

// All that the job's sentence at this position may be compared with.
spec fn earlier(memory: [Sentence], job: [Sentence], at: Int) -> [Words] {
  require 0 <= at <= job.size

  memory.map(entry => entry.words) + job[..at].map(sentence => sentence.words)
}

spec fn is_fair(count: Count, words: Words, seen: [Words]) -> Bool {
  count.words == words.size
    and matching.is_closest(seen, words, count.matched)
    and count.band == Band.for_score(count.matched?.score else 0)
}

proof fn only_repeats_are_exact(count: Count, words: Words, seen: [Words]) {
  require is_fair(count, words, seen)
  claim (count.band == :exact) == (words.size > 0 and seen.has(words))

  prove every at in 0..seen.size {
    (likeness.true_score(words, seen[at]) >= 100) == (words.size > 0 and words == seen[at])
  } by {
    likeness.only_repeats_score_100(words, seen[at])
  }
}

pub spec fn is_recount(counts: [Count], memory: [Sentence], job: [Sentence]) -> Bool {
  counts.size == job.size
    and every at in 0..job.size { is_fair(counts[at], job[at].words, earlier(memory, job, at)) }
}

pub fn recount(memory: [Sentence], job: [Sentence]) -> List<Count> {
  claim is_recount(result, memory, job)

  // No discount comes from a later sentence, or from the sentence itself.
  claim every at, count in result {
    if count.band != :unmatched {
      count.matched is some(found) and found.source < memory.size + at
    }
  }

  // A first appearance is never paid as a repeat, and every later one is.
  claim every at, sentence in job {
    (result[at].band == :exact)
      == (sentence.words.size > 0 and earlier(memory, job, at).has(sentence.words))
  } by {
    only_repeats_are_exact(result[at], sentence.words, earlier(memory, job, at))
  }

  var seen = Seen(), counts = List<Count>()
  for at, entry in memory {
    invariant seen.sentences == memory[..at].map(done => done.words)

    seen.add(entry.words)
  }

  for at, sentence in job {
    invariant counts.size == at and seen.sentences == earlier(memory, job, at)

    matched = seen.closest(sentence.words)
    band = if matched is some(found) { Band.for_score(found.score) } else { Band.unmatched }
    counts.push(Count { words: sentence.words.size, band, matched })
    seen.add(sentence.words)
  }

  counts
}

pub data BandTotal { band: Band, words: Int }

// There's a total for each band, in the order of Band.all.
pub spec fn are_totals(sums: [BandTotal], counts: [Count]) -> Bool {
  sums.map(total => total.band) == Band.all and every total in sums {
    total.words == counts.filter(count => count.band == total.band).sum(count => count.words)
  }
}

pub fn totals(counts: [Count]) -> List<BandTotal> {
  claim are_totals(result, counts)

  // No word is lost, or billed twice.
  claim result.sum(total => total.words) == counts.sum(count => count.words)

  proof bands_add_up(counts)
  sums = Band.all.map(band => BandTotal { band, words: counts.sum(count => count.words_in(band)) })

  // The five totals are the five terms of bands_add_up.
  prove sums == [sums[0], sums[1], sums[2], sums[3], sums[4]]
  prove sums[0].words == counts.sum(count => count.words_in(:exact))
  prove sums[1].words == counts.sum(count => count.words_in(:high))
  prove sums[2].words == counts.sum(count => count.words_in(:medium))
  prove sums[3].words == counts.sum(count => count.words_in(:low))
  prove sums[4].words == counts.sum(count => count.words_in(:unmatched))
  sums
}

fn Count.words_in(self, band: Band) -> Int {
  if @band == band { @words } else { 0 }
}

proof fn bands_add_up(counts: [Count]) {
  claim counts.sum(count => count.words)
    == counts.sum(count => count.words_in(:exact))
      + counts.sum(count => count.words_in(:high))
      + counts.sum(count => count.words_in(:medium))
      + counts.sum(count => count.words_in(:low))
      + counts.sum(count => count.words_in(:unmatched))
}

pub type Change = moved | resized

// A sentence that's only resized keeps its rate, but is billed for another number of words.
fn change(before: Count, after: Count) -> Change? {
  if before.band != after.band { return :moved }
  if before.words != after.words { :resized } else { none }
}

// Returns the positions of the sentences that changed in this way.
pub fn changed(before: [Count], after: [Count], kind: Change) -> List<Size> {
  require before.size == after.size
  claim every at in 0..before.size {
    result.has(at) == match kind {
      :moved => before[at].band != after[at].band
      :resized => before[at].band == after[at].band and before[at].words != after[at].words
    }
  }

  // None is listed twice.
  claim every i in 1..result.size { result[i - 1] < result[i] }

  var positions = List<Size>()
  for at, count in before {
    if change(count, after[at]) == kind { positions.push(at) }
  }

  positions
}
