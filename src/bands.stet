// The old module's rate bands, under its names. What each one pays is known only to that module.
import ./likeness { Percent }

pub table Band | lowest_score: Percent | label: Str {
  exact        | 100                   | "100%"
  high         | 95                    | "95-99%"
  medium       | 85                    | "85-94%"
  low          | 75                    | "75-84%"
  unmatched    | 0                     | "no match"
}

pub fn Band.for_score(score: Percent) -> Band {
  claim match result {
    :exact => score == 100
    :high => 95 <= score <= 99
    :medium => 85 <= score <= 94
    :low => 75 <= score <= 84
    :unmatched => score < 75
  }

  Band.all.first_where(band => score >= band.lowest_score) else panic("the last band starts at 0")
}

expect [0, 74].all(score => Band.for_score(score) == :unmatched)
expect [75, 84].all(score => Band.for_score(score) == :low)
expect [85, 94].all(score => Band.for_score(score) == :medium)
expect [95, 99].all(score => Band.for_score(score) == :high)
expect Band.for_score(100) == :exact
