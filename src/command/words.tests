// Which spellings are compared as the same word.
import server/scenarios { CommandResult }
import ../main { recount }

test "a decimal point or an en dash changes an amount" with scenarios {
  memory = """
    Take 5 mg daily
    Store at 5 degrees

    """
  job = """
    Take (.5 mg) daily
    Store at –5 degrees
    Store at -5 degrees.

    """
  expected = """
    Match           Paid   Old   New  Change
    100%             25%     8     4      -4
    95-99%           40%     0     0       0
    85-94%           60%     0     0       0
    75-84%           80%     4     8      +4
    no match        100%     0     0       0
    Words                   12    12       0
    Weighted words        5.20  7.40   +2.20
    Price                 0.52  0.74   +0.22

    Sentences that moved to a different rate: 3

    Line 1: was 4 words paid at 25%, now 4 words paid at 80%
      sentence                        Take (.5 mg) daily
      old match  100%  memory line 1  Take 5 mg daily
      new match   75%  memory line 1  Take 5 mg daily

    Line 2: was 4 words paid at 25%, now 4 words paid at 80%
      sentence                        Store at –5 degrees
      old match  100%  memory line 2  Store at 5 degrees
      new match   75%  memory line 2  Store at 5 degrees

    Line 3: was 4 words paid at 80%, now 4 words paid at 25%
      sentence                        Store at -5 degrees.
      old match   75%  memory line 2  Store at 5 degrees
      new match  100%  job line 2     Store at –5 degrees

    Sentences with the same rate and a different word count: 0

    """
  outcome = recount("job --memory memory --rate 0.10", [("job", job), ("memory", memory)])
  expect outcome == CommandResult { stdout: expected }
}

test "a sign is compared as part of the word before it" with scenarios {
  memory = """
    The fee is 5 $.
    Stop if x < 5
    Stop if x = 5

    """
  job = """
    The fee is 5 €.
    The fee is 5€
    Stop if x > 5
    Stop if x ≠ 5

    """
  expected = """
    Match           Paid   Old    New  Change
    100%             25%    12      4      -8
    95-99%           40%     0      0       0
    85-94%           60%     0      0       0
    75-84%           80%     4     12      +8
    no match        100%     0      0       0
    Words                   16     16       0
    Weighted words        6.20  10.60   +4.40
    Price                 0.62   1.06   +0.44

    Sentences that moved to a different rate: 4

    Line 1: was 4 words paid at 25%, now 4 words paid at 80%
      sentence                        The fee is 5 €.
      old match  100%  memory line 1  The fee is 5 $.
      new match   75%  memory line 1  The fee is 5 $.

    Line 2: was 4 words paid at 80%, now 4 words paid at 25%
      sentence                        The fee is 5€
      old match   75%  memory line 1  The fee is 5 $.
      new match  100%  job line 1     The fee is 5 €.

    Line 3: was 4 words paid at 25%, now 4 words paid at 80%
      sentence                        Stop if x > 5
      old match  100%  memory line 2  Stop if x < 5
      new match   75%  memory line 2  Stop if x < 5

    Line 4: was 4 words paid at 25%, now 4 words paid at 80%
      sentence                        Stop if x ≠ 5
      old match  100%  memory line 2  Stop if x < 5
      new match   75%  memory line 2  Stop if x < 5

    Sentences with the same rate and a different word count: 0

    """
  outcome = recount("job --memory memory --rate 0.10", [("job", job), ("memory", memory)])
  expect outcome == CommandResult { stdout: expected }
}

test "a leading sign joins the first word, and signs alone aren't billed" with scenarios {
  memory = """
    5 mm is allowed
    Add 50% more slowly
    Take .5 mg

    """
  job = """
    ± 5 mm is allowed
    ±5 mm is allowed
    • Add 50 <b>%</b> more – slowly
    + = €
    Take .<i>5</i> mg

    """
  expected = """
    Match           Paid    Old   New  Change
    100%             25%      4    11      +7
    95-99%           40%      0     0       0
    85-94%           60%      0     0       0
    75-84%           80%      4     4       0
    no match        100%     11     0     -11
    Words                    19    15      -4
    Weighted words        15.20  5.95   -9.25
    Price                  1.52  0.60   -0.92

    Sentences that moved to a different rate: 4

    Line 1: was 4 words paid at 25%, now 4 words paid at 80%
      sentence                        ± 5 mm is allowed
      old match  100%  memory line 1  5 mm is allowed
      new match   75%  memory line 1  5 mm is allowed

    Line 2: was 4 words paid at 80%, now 4 words paid at 25%
      sentence                        ±5 mm is allowed
      old match   75%  memory line 1  5 mm is allowed
      new match  100%  job line 1     ± 5 mm is allowed

    Line 3: was 6 words paid at 100%, now 4 words paid at 25%
      sentence                        • Add 50 <b>%</b> more – slowly
      old match  none
      new match  100%  memory line 2  Add 50% more slowly

    Line 5: was 5 words paid at 100%, now 3 words paid at 25%
      sentence                        Take .<i>5</i> mg
      old match  none
      new match  100%  memory line 3  Take .5 mg

    Sentences with the same rate and a different word count: 0

    """
  outcome = recount("job --memory memory --rate 0.10", [("job", job), ("memory", memory)])
  expect outcome == CommandResult { stdout: expected }
}

test "case and invisible characters are ignored, however the lines end" with scenarios {
  job = "\u{feff}Die Straße ist groß.\r\rDIE STRASSE IST GROSS!\r\n"
    + "Close the con\u{ad}tainer.\n \nClose the container.\r"
  expected = """
    Match           Paid    Old   New  Change
    100%             25%      0     7      +7
    95-99%           40%      0     0       0
    85-94%           60%      0     0       0
    75-84%           80%      0     0       0
    no match        100%     14     7      -7
    Words                    14    14       0
    Weighted words        14.00  8.75   -5.25
    Price                  1.40  0.88   -0.52

    Sentences that moved to a different rate: 2

    Line 3: was 4 words paid at 100%, now 4 words paid at 25%
      sentence                     DIE STRASSE IST GROSS!
      old match  none
      new match  100%  job line 1  Die Straße ist groß.

    Line 6: was 3 words paid at 100%, now 3 words paid at 25%
      sentence                     Close the container.
      old match  none
      new match  100%  job line 4  Close the con\u{ad}tainer.

    Sentences with the same rate and a different word count: 0

    """
  outcome = recount("job.txt --rate 0.10", [("job.txt", job)])
  expect outcome == CommandResult { stdout: expected }
}

test "a curly apostrophe changes a word, a unit's case doesn't, and &nbsp; parts none"
    with scenarios {
  job = """
    <tmx file name> is missing.
    Don’t open the <b>valve</b>.
    Hello&nbsp;there <b>friend</b>
    Set it to <b>5 mW</b>.

    """
  memory = """
    Don't open the valve.
    Set it to 5 MW.

    """
  expected = """
    Match           Paid    Old    New  Change
    100%             25%      0      5      +5
    95-99%           40%      0      0       0
    85-94%           60%      0      0       0
    75-84%           80%      0      4      +4
    no match        100%     20      7     -13
    Words                    20     16      -4
    Weighted words        20.00  11.45   -8.55
    Price                  2.00   1.15   -0.85

    Sentences that moved to a different rate: 2

    Line 2: was 6 words paid at 100%, now 4 words paid at 80%
      sentence                        Don’t open the <b>valve</b>.
      old match  none
      new match   75%  memory line 1  Don't open the valve.

    Line 4: was 7 words paid at 100%, now 5 words paid at 25%
      sentence                        Set it to <b>5 mW</b>.
      old match  none
      new match  100%  memory line 2  Set it to 5 MW.

    Sentences with the same rate and a different word count: 2

    Line 1: was 3 words paid at 100%, now 5 words paid at 100%
      sentence           <tmx file name> is missing.
      old match  none
      new match  none

    Line 3: was 4 words paid at 100%, now 2 words paid at 100%
      sentence           Hello&nbsp;there <b>friend</b>
      old match  none
      new match  none

    """
  outcome =
    recount("job.txt --memory memory.txt --rate 0.10", [("job.txt", job), ("memory.txt", memory)])
  expect outcome == CommandResult { stdout: expected }
}
