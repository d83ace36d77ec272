// The new count, and the totals that either count is priced by.
import ./bands { Band }
import ./matching { Match, Seen }
import ./sentences { Sentence }

// How one sentence is billed. A match's `source` is a position in the memory followed by the job.
pub data Count { words: Size, band: Band, matched: Match? }

pub fn recount(memory: [Sentence], job: [Sentence]) -> List<Count> {
  var seen = Seen(), counts = List<Count>()
  for sentence in memory { seen.add(sentence.words) }

  for sentence in job {
    matched = seen.closest(sentence.words)
    band = if matched is some(found) { Band.for_score(found.score) } else { Band.unmatched }
    counts.push(Count { words: sentence.words.size, band, matched })
    seen.add(sentence.words)
  }

  counts
}

pub data BandTotal { band: Band, words: Int }

// Returns a total for each band, in the order of Band.all.
pub fn totals(counts: [Count]) -> List<BandTotal> {
  Band.all.map(band => BandTotal { band, words: words_in(counts, band) })
}

fn words_in(counts: [Count], band: Band) -> Int {
  counts.sum(count => if count.band == band { count.words } else { 0 })
}
