// Calls the old Python quoting module, legacy/quoting.py. old_module.py answers the port.
import ./bands { Band }
import ./counts { BandTotal, Count }
import ./likeness { Percent }
import ./sentences { Sentence }

pub type Fraction = Decimal(6)
pub type Rate = Fraction where it >= 0, "can't be negative"
pub type Amount = Decimal(2)
pub data Price { weighted_words: Amount, amount: Amount }

pub table Problem | message: LogLine {
  wrong_count     | "the old module's count doesn't fit the job, the memory or the bands"
  too_large       | "the price is too large to hold"
}

pub port Quoting {
  count(memory: [Text], job: [Text]) readonly -> List<Count>
  price(totals: [BandTotal], rate: Rate) readonly -> Price fails Problem
  percent_paid(band: Band) readonly -> Percent
}

// True if the old module gave these counts for this memory and job, with their tags.
pub spec fn has_counted(memory: [Sentence], job: [Sentence], counted: [Count]) -> Bool {
  any Quoting.count(entries, lines) returned answer {
    entries == memory.map(entry => entry.text)
      and lines == job.map(sentence => sentence.text)
      and answer == counted
  }
}

// True if the old rate function gave this price for these totals at this rate.
pub spec fn has_priced(totals: [BandTotal], rate: Rate, price: Price) -> Bool {
  any Quoting.price(asked_totals, asked_rate) returned answer {
    asked_totals == totals and asked_rate == rate and answer == price
  }
}

// Returns the old count of each sentence in the job. Nothing is proved about Python, so its answer
// is checked, which also notices if a score's band there is no longer its band here.
pub fn old_count(memory: [Sentence], job: [Sentence]) -> List<Count> {
  claim if succeeds { result.size == job.size and has_counted(memory, job, result) }

  answer = Quoting.count(memory.map(entry => entry.text), job.map(sentence => sentence.text))
  if answer.size != job.size or not answer.all(count => is_consistent(count, memory.size)) {
    fail Problem.wrong_count
  }

  answer
}

fn is_consistent(count: Count, memory_size: Size) -> Bool {
  matched = count.matched else return count.band == :unmatched
  matched.source < memory_size
    and count.band != :unmatched
    and count.band == Band.for_score(matched.score)
}
