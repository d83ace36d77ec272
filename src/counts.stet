// The new count, and the totals that either count is priced by.
import ./bands { Band }
import ./matching { Match, Seen }
import ./sentences { Sentence }

// How one sentence is billed. A match's `source` is a position in the memory followed by the job.
pub data Count { words: Size, band: Band, matched: Match? }

pub fn recount(memory: [Sentence], job: [Sentence]) -> List<Count> {
  var seen = Seen(), counts = List<Count>()
  for sentence in memory { seen.add(sentence.words) }

  for sentence in job {
    matched = seen.closest(sentence.words)
    band = if matched is some(found) { Band.for_score(found.score) } else { Band.unmatched }
    counts.push(Count { words: sentence.words.size, band, matched })
    seen.add(sentence.words)
  }

  counts
}

pub data BandTotal { band: Band, words: Int }

// Returns a total for each band, in the order of Band.all.
pub fn totals(counts: [Count]) -> List<BandTotal> {
  Band.all.map(band => BandTotal { band, words: words_in(counts, band) })
}

fn words_in(counts: [Count], band: Band) -> Int {
  counts.sum(count => if count.band == band { count.words } else { 0 })
}

pub type Change = moved | resized

// A sentence that's only resized keeps its rate, but is billed for another number of words.
fn change(before: Count, after: Count) -> Change? {
  if before.band != after.band { return :moved }
  if before.words != after.words { :resized } else { none }
}

// Returns the positions of the sentences that changed in this way.
pub fn changed(before: [Count], after: [Count], kind: Change) -> List<Size> {
  require before.size == after.size

  var positions = List<Size>()
  for at, count in before {
    if change(count, after[at]) == kind { positions.push(at) }
  }

  positions
}
