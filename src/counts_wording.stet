// The proof that the new count depends on nothing but the wording of the memory and the job.
part of counts

// The size and band of each sentence that has words to bill.
pub spec fn billing(counts: [Count]) -> [(Size, Band)] {
  counts.filter(count => count.words > 0).map(count => (count.words, count.band))
}

pub spec data Recount { memory: List<Sentence>, job: List<Sentence>, counts: List<Count> }

pub spec fn Recount.is_right(self) -> Bool { is_recount(@counts, @memory, @job) }

// Compares a's first i sentences with b's first j.
pub proof fn wording_decides_billing(a: Recount, b: Recount, i: Int, j: Int) {
  require a.is_right(), b.is_right(), 0 <= i <= a.job.size, 0 <= j <= b.job.size
  require sentences.wording(a.memory) == sentences.wording(b.memory)
  require sentences.wording(a.job[..i]) == sentences.wording(b.job[..j])
  claim billing(a.counts[..i]) == billing(b.counts[..j])
  decreases i + j

  if i > 0 { splits_off_the_last(a, i) }
  if j > 0 { splits_off_the_last(b, j) }
  if i > 0 and a.job[i - 1].words.size == 0 {
    wording_decides_billing(a, b, i - 1, j)
  } else if j > 0 and b.job[j - 1].words.size == 0 {
    wording_decides_billing(a, b, i, j - 1)
  } else if i > 0 and j > 0 {
    wording_decides_billing(a, b, i - 1, j - 1)
    wording_decides_band(
      a.counts[i - 1],
      b.counts[j - 1],
      a.job[i - 1].words,
      earlier(a.memory, a.job, i - 1),
      earlier(b.memory, b.job, j - 1),
    )
  }
}

proof fn splits_off_the_last(counted: Recount, size: Int) {
  require counted.is_right(), 0 < size <= counted.job.size

  spec at = size - 1
  spec words = counted.job[at].words
  spec count = counted.counts[at]
  claim sentences.wording(counted.job[..size])
    == sentences.wording(counted.job[..at]) + if words.size > 0 { [words] } else { [] }
  claim billing(counted.counts[..size])
    == billing(counted.counts[..at]) + if words.size > 0 { [(count.words, count.band)] } else { [] }
  claim earlier(counted.memory, counted.job, at).filter(other => other.size > 0)
    == sentences.wording(counted.memory) + sentences.wording(counted.job[..at])
}

proof fn wording_decides_band(a: Count, b: Count, words: Words, seen_a: [Words], seen_b: [Words]) {
  require is_fair(a, words, seen_a), is_fair(b, words, seen_b)
  require seen_a.filter(other => other.size > 0) == seen_b.filter(other => other.size > 0)
  claim a.band == b.band

  // a's match has words, so b has seen it too.
  scores_as_well(a, b, words, seen_a, seen_b)

  // Likewise, a has seen b's.
  scores_as_well(b, a, words, seen_b, seen_a)
}

proof fn scores_as_well(a: Count, b: Count, words: Words, seen_a: [Words], seen_b: [Words]) {
  require is_fair(a, words, seen_a), is_fair(b, words, seen_b)
  require seen_a.filter(other => other.size > 0) == seen_b.filter(other => other.size > 0)
  claim (b.matched?.score else 0) >= (a.matched?.score else 0)
}

pub proof fn billing_decides_total(counts: [Count], band: Band) {
  claim counts.filter(count => count.band == band).sum(count => count.words)
    == billing(counts).sum(((words, its_band)) => if its_band == band { words } else { 0 })
}
