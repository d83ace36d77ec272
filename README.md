# Weighted Word Count Recount
Prices a translation job by two word counts, and shows which sentences moved to a different rate.

- **The old count,** legacy/quoting.py, compares each sentence with the translation memory by the
  words that they share in any order. It counts formatting tags as words.
- **The new count** uses word-level edit distance, ignores tags, and also compares each sentence
  with the earlier ones in the job.

The old module's rate function prices both.

## Running it
`stet build` writes tmp/main, and the folder main.foreign that has to stay beside it. Building needs
Python 3.11 or later and a C compiler.

The job and the optional memory are UTF-8 text, with one source sentence on each line. `--rate` is
the full price of one word.

```
$ tmp/main example/job.txt --memory example/memory.txt --rate 0.12
Match           Paid    Old    New  Change
100%             25%      9      6      -3
95-99%           40%      0      0       0
85-94%           60%      0      9      +9
75-84%           80%      8      0      -8
no match        100%     18     18       0
Words                    35     33      -2
Weighted words        26.65  24.90   -1.75
Price                  3.20   2.99   -0.21

Sentences that moved to a different rate: 3

Line 1: was 9 words paid at 25%, now 9 words paid at 100%
  sentence                        Open the valve before you turn off the pump.
  old match  100%  memory line 1  Turn off the pump before you open the valve.
  new match  none

Line 2: was 8 words paid at 80%, now 6 words paid at 25%
  sentence                        Press <b>Start</b> to begin the cycle.
  old match   75%  memory line 2  Press Start to begin the cycle.
  new match  100%  memory line 2  Press Start to begin the cycle.

Line 4: was 9 words paid at 100%, now 9 words paid at 60%
  sentence                     Rinse the filter in warm water once a month.
  old match  none
  new match   88%  job line 3  Rinse the filter in warm water once a week.

Sentences with the same rate and a different word count: 0
```

It exits with 2 for a wrong option or a failed read or write, and with 1 if the price is too large to
hold or the old module's count is refused.

## How sure it is
**Proved,** for every run that finishes:
- Each sentence's words go to exactly one band, and the bands' totals add up to all the words counted.
- In the new count, a discount comes only from the memory or an earlier sentence of the job. A
  sentence is paid as a repeat if, and only if, the same words came before in the same order.
- The new count's match is the closest of those sentences by edit distance, and its score decides the
  band. No match of 75% or more is missed.
- Adding or removing tags changes none of a sentence's words, even in the middle of a word or after
  text that begins like a tag. It leaves out a tag whose loose quote ends a value that was left open
  before it, as in `<y a='1 <a href=it's>`. Which spellings are tags is only tested.
- A sentence is picked as moved if, and only if, its band changed. Printing it is only tested.

**Checked on every run:** the old module gives one count for each sentence, each of its matches is in
the memory, and it puts each match's score in the band that the new count would.

**Only tested:** splitting text into sentences and words, all of the Python and so the prices, and
the code that joins these parts and prints the report.
