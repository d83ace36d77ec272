// A job's old and new counts, each priced by the old rate function.
import ./bands { Band }
import ./counts { BandTotal, Count }
import ./likeness { Percent }
import ./old_module { Price, Quoting, Rate }
import ./sentences { Sentence }

pub data Quote { counts: List<Count>, totals: List<BandTotal>, price: Price }

pub fn Quote.words(self) -> Int { @totals.sum(total => total.words) }

pub data Comparison {
  memory: List<Sentence>,
  job: List<Sentence>,
  before: Quote,
  after: Quote,
  percents_paid: List<Percent>,  // In the order of Band.all.
}

fn quote(take counted: List<Count>, rate: Rate) -> Quote {
  totals = counts.totals(counted)
  price = Quoting.price(totals, rate)
  Quote { counts: counted, totals, price }
}

pub fn compare(take memory: List<Sentence>, take job: List<Sentence>, rate: Rate) -> Comparison {
  before = quote(old_module.old_count(memory, job), rate)
  after = quote(counts.recount(memory, job), rate)
  percents_paid = Band.all.map(band => Quoting.percent_paid(band))
  Comparison { memory, job, before, after, percents_paid }
}

pub fn Comparison.percent_paid(self, band: Band) -> Percent { @percents_paid[Int(band)] }
