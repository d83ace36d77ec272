// A job's old and new counts, each priced by the old rate function.
import ./bands { Band }
import ./counts { BandTotal, Count }
import ./cutting
import ./likeness { Percent }
import ./old_module { Price, Quoting, Rate }
import ./sentences { Sentence, Unit }

pub type Quote {
  pub readonly counts: List<Count>,
  pub readonly totals: List<BandTotal>,
  pub readonly price: Price,
}
  claim counts.are_totals(@totals, @counts)
  claim @totals.sum(total => total.words) == @counts.sum(count => count.words)

pub fn Quote.words(self) -> Int {
  claim result == @counts.sum(count => count.words)

  @totals.sum(total => total.words)
}

pub type Comparison {
  pub readonly memory: List<Sentence>,
  pub readonly job: List<Sentence>,
  pub readonly before: Quote,
  pub readonly after: Quote,
  percents_paid: List<Percent>,  // In the order of Band.all.
}
  claim @before.counts.size == @job.size
  claim counts.is_recount(@after.counts, @memory, @job)
  // The new count's bands hold each of the job's billable words once.
  claim @after.totals.sum(total => total.words) == @job.sum(sentence => sentence.words.size)

fn quote(take counted: List<Count>, rate: Rate) -> Quote {
  totals = counts.totals(counted)
  price = Quoting.price(totals, rate)
  Quote { counts: counted, totals, price }
}

pub fn compare(take memory: List<Sentence>, take job: List<Sentence>, rate: Rate) -> Comparison {
  claim if succeeds { result.memory == old memory and result.job == old job }
  claim if succeeds {
    old_module.has_counted(result.memory, result.job, result.before.counts)
  }

  // Both counts are priced by the old rate function.
  claim if succeeds {
    old_module.has_priced(result.before.totals, rate, result.before.price)
  }

  claim if succeeds {
    old_module.has_priced(result.after.totals, rate, result.after.price)
  }

  before = quote(old_module.old_count(memory, job), rate)
  after = quote(counts.recount(memory, job), rate)
  percents_paid = Band.all.map(band => Quoting.percent_paid(band))
  Comparison { memory, job, before, after, percents_paid }
}

pub fn Comparison.percent_paid(self, band: Band) -> Percent { @percents_paid[Int(band)] }

// Changing the formatting tags of a whole job and its memory changes no sentence's size or band in
// the new count. So the rate function is given the same totals to price. The lines may come
// from any kinds of file, and may be cut into sentences.
pub proof fn tags_change_no_total(
  a: Comparison,
  b: Comparison,
  memories: (List<Text>, List<Text>),
  jobs: (List<Text>, List<Text>),
  memory_units: (Unit, Unit),
  job_units: (Unit, Unit),
  should_cut: Bool,
) {
  require a.memory == cutting.cut_if(should_cut, sentences.from_lines(memories.0, memory_units.0))
  require b.memory == cutting.cut_if(should_cut, sentences.from_lines(memories.1, memory_units.1))
  require a.job == cutting.cut_if(should_cut, sentences.from_lines(jobs.0, job_units.0))
  require b.job == cutting.cut_if(should_cut, sentences.from_lines(jobs.1, job_units.1))
  require sentences.differ_only_in_tags(memories.0, memories.1)
  require sentences.differ_only_in_tags(jobs.0, jobs.1)
  claim counts.billing(a.after.counts) == counts.billing(b.after.counts)
  claim a.after.totals == b.after.totals

  cutting.tags_change_no_wording(memories.0, memories.1, memory_units, should_cut)
  cutting.tags_change_no_wording(jobs.0, jobs.1, job_units, should_cut)
  counts.wording_decides_billing(a.recount(), b.recount(), a.job.size, b.job.size)
  prove every at, total in a.after.totals { b.after.totals[at] == total } by {
    counts.billing_decides_total(a.after.counts, total.band)
    counts.billing_decides_total(b.after.counts, total.band)
  }
}

spec fn Comparison.recount(self) -> counts.Recount {
  counts.Recount { memory: @memory, job: @job, counts: @after.counts }
}
