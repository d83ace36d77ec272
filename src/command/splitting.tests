// Cutting lines, segments and entries into sentences, with --split.
import server/scenarios { CommandResult }
import ../drafts { Paragraphs }
import ../main { recount, squeezed, tmx_memory, xliff_job }
import ../plain_report

test "with --split, each sentence of a paragraph is matched by both counts" with scenarios {
  job = """
    Open the main valve. Turn off the pump before you leave! Is the filter clean?

    """
  memory = """
    Open the main valve.
    Before you leave turn off the pump.

    """
  expected = """
    Match           Paid   Old    New  Change
    100%             25%    11      4      -7
    95-99%           40%     0      0       0
    85-94%           60%     0      0       0
    75-84%           80%     0      0       0
    no match        100%     4     11      +7
    Words                   15     15       0
    Weighted words        6.75  12.00   +5.25
    Price                 0.68   1.20   +0.52

    Sentences that moved to a different rate: 1

    Line 1.2: was 7 words paid at 25%, now 7 words paid at 100%
      sentence                        Turn off the pump before you leave!
      old match  100%  memory line 2  Before you leave turn off the pump.
      new match  none

    Sentences with the same rate and a different word count: 0

    """
  outcome = recount("job.txt --memory memory.txt --rate 0.10 --split", [
    ("job.txt", job),
    ("memory.txt", memory),
  ])
  expect outcome == CommandResult { stdout: expected }
}

test "without --split, a paragraph is one sentence" with scenarios {
  job = """
    Open the main valve. Turn off the pump before you leave! Is the filter clean?

    """
  memory = """
    Open the main valve.
    Before you leave turn off the pump.

    """
  expected = """
    Match           Paid    Old    New  Change
    100%             25%      0      0       0
    95-99%           40%      0      0       0
    85-94%           60%      0      0       0
    75-84%           80%      0      0       0
    no match        100%     15     15       0
    Words                    15     15       0
    Weighted words        15.00  15.00    0.00
    Price                  1.50   1.50    0.00

    Sentences that moved to a different rate: 0

    Sentences with the same rate and a different word count: 0

    """
  outcome =
    recount("job.txt --memory memory.txt --rate 0.10", [("job.txt", job), ("memory.txt", memory)])
  expect outcome == CommandResult { stdout: expected }
}

test "a sentence can repeat an earlier one of its own line" with scenarios {
  job = """
    Rinse the filter. Dry it well.  Rinse the filter.

    Dry it well.
    Is it dry?\tÖffnen Sie das Ventil! Öffnen Sie das Ventil.

    """
  expected = """
    Match           Paid    Old    New  Change
    100%             25%      0     10     +10
    95-99%           40%      0      0       0
    85-94%           60%      0      0       0
    75-84%           80%      0      0       0
    no match        100%     23     13     -10
    Words                    23     23       0
    Weighted words        23.00  15.50   -7.50
    Price                  2.30   1.55   -0.75

    Sentences that moved to a different rate: 3

    Line 1.3: was 3 words paid at 100%, now 3 words paid at 25%
      sentence                       Rinse the filter.
      old match  none
      new match  100%  job line 1.1  Rinse the filter.

    Line 3: was 3 words paid at 100%, now 3 words paid at 25%
      sentence                       Dry it well.
      old match  none
      new match  100%  job line 1.2  Dry it well.

    Line 4.3: was 4 words paid at 100%, now 4 words paid at 25%
      sentence                       Öffnen Sie das Ventil.
      old match  none
      new match  100%  job line 4.2  Öffnen Sie das Ventil!

    Sentences with the same rate and a different word count: 0

    """
  outcome = recount("job.txt --split --rate 0.10", [("job.txt", job)])
  expect outcome == CommandResult { stdout: expected }
}

test "only a stop, spaces and an uppercase letter make a cut" with scenarios {
  job = """
    Use 3.5 bar, e.g. the mark on dial No. 5 of pump.Two
    Use 3.5 bar, e.g. the mark on dial No. 5 of pump.Two
    Ask Dr. Smith. Ask Dr. Jones.
    Ask Dr.\u{a0}Brown today.
    Ask Dr.\u{a0}Brown today.
    Say "Stop." Then wait... Say "Stop." Then wait.

    """
  expected = """
    Match           Paid    Old    New  Change
    100%             25%      0     22     +22
    95-99%           40%      0      0       0
    85-94%           60%      0      0       0
    75-84%           80%      0      0       0
    no match        100%     46     24     -22
    Words                    46     46       0
    Weighted words        46.00  29.50  -16.50
    Price                  4.60   2.95   -1.65

    Sentences that moved to a different rate: 4

    Line 2: was 12 words paid at 100%, now 12 words paid at 25%
      sentence                     Use 3.5 bar, e.g. the mark on dial No. 5 of pump.Two
      old match  none
      new match  100%  job line 1  Use 3.5 bar, e.g. the mark on dial No. 5 of pump.Two

    Line 3.3: was 2 words paid at 100%, now 2 words paid at 25%
      sentence                       Ask Dr.
      old match  none
      new match  100%  job line 3.1  Ask Dr.

    Line 5: was 4 words paid at 100%, now 4 words paid at 25%
      sentence                     Ask Dr.\u{a0}Brown today.
      old match  none
      new match  100%  job line 4  Ask Dr.\u{a0}Brown today.

    Line 6.2: was 4 words paid at 100%, now 4 words paid at 25%
      sentence                       Say "Stop." Then wait.
      old match  none
      new match  100%  job line 6.1  Say "Stop." Then wait...

    Sentences with the same rate and a different word count: 0

    """
  outcome = recount("job.txt --split --rate 0.10", [("job.txt", job)])
  expect outcome == CommandResult { stdout: expected }
}

test "the memory is cut too" with scenarios {
  job = """
    Close the lid. Press the <b>red</b> button twice. Wait for the green light to come on.

    """
  memory = """
    Close the lid.
    Press the red button twice. Wait for the amber light to come on.

    """
  expected = """
    Match           Paid    Old   New  Change
    100%             25%      3     8      +5
    95-99%           40%      0     0       0
    85-94%           60%      8     8       0
    75-84%           80%      0     0       0
    no match        100%      7     0      -7
    Words                    18    16      -2
    Weighted words        12.55  6.80   -5.75
    Price                  1.26  0.68   -0.58

    Sentences that moved to a different rate: 1

    Line 1.2: was 7 words paid at 100%, now 5 words paid at 25%
      sentence                          Press the <b>red</b> button twice.
      old match  none
      new match  100%  memory line 2.1  Press the red button twice.

    Sentences with the same rate and a different word count: 0

    """
  outcome = recount("job.txt --memory memory.txt --split --rate 0.10", [
    ("job.txt", job),
    ("memory.txt", memory),
  ])
  expect outcome == CommandResult { stdout: expected }
}

test "a segment is locked, and an entry usable, as a whole" with scenarios {
  units = """
    <trans-unit id="a" translate="no"><source>Drain the tank. Check the seal.</source></trans-unit>
    <trans-unit id="b"><source>Check the seal.
      Start the pump after the fan. Check the seal.</source><target>Eins. Zwei. Drei.</target></trans-unit>
    """
  entries = """
    <tu><tuv xml:lang="en"><seg>Check the seal. Drain the tank.</seg></tuv><tuv xml:lang="fr"><seg>Vérifiez le joint. Videz la cuve.</seg></tuv></tu>
    <tu><tuv xml:lang="en"><seg>Stand back. Start the fan after the pump.</seg></tuv><tuv xml:lang="de"><seg>Zurücktreten und den Lüfter nach der Pumpe starten.</seg></tuv></tu>
    """
  expected = """
    Match           Paid   Old   New  Change
    100%             25%     6     3      -3
    95-99%           40%     0     0       0
    85-94%           60%     0     0       0
    75-84%           80%     0     0       0
    no match        100%     6     9      +3
    Words                   12    12       0
    Weighted words        7.50  9.75   +2.25
    Price                 0.75  0.98   +0.23

    Sentences that moved to a different rate: 2

    Segment 2.2: was 6 words paid at 25%, now 6 words paid at 100%
      sentence                           Start the pump after the fan.
      old match  100%  memory entry 2.2  Start the fan after the pump.
      new match  none

    Segment 2.3: was 3 words paid at 100%, now 3 words paid at 25%
      sentence                          Check the seal.
      old match  none
      new match  100%  job segment 2.1  Check the seal.

    Sentences with the same rate and a different word count: 0

    """
  job = xliff_job(units, source: "en", target: "de")
  memory = tmx_memory(entries)
  outcome = recount("job.xlf --memory memory.tmx --split --rate 0.10", [
    ("job.xlf", job),
    ("memory.tmx", memory),
  ])
  expect outcome == CommandResult { stdout: expected }
}

test "a cut is made beside a tag, and never inside one" with scenarios {
  job = """
    <b>Stop now.</b> <a title="No. Go">Stop</a> now.
    <li>Close the lid.</li><li>Close the lid.</li>

    """
  expected = """
    Match           Paid    Old   New  Change
    100%             25%      0     5      +5
    95-99%           40%      0     0       0
    85-94%           60%      0     0       0
    75-84%           80%      0     0       0
    no match        100%     18     5     -13
    Words                    18    10      -8
    Weighted words        18.00  6.25  -11.75
    Price                  1.80  0.63   -1.17

    Sentences that moved to a different rate: 2

    Line 1.2: was 4 words paid at 100%, now 2 words paid at 25%
      sentence                       <a title="No. Go">Stop</a> now.
      old match  none
      new match  100%  job line 1.1  <b>Stop now.</b>

    Line 2.2: was 5 words paid at 100%, now 3 words paid at 25%
      sentence                       <li>Close the lid.</li>
      old match  none
      new match  100%  job line 2.1  <li>Close the lid.</li>

    Sentences with the same rate and a different word count: 2

    Line 1.1: was 4 words paid at 100%, now 2 words paid at 100%
      sentence           <b>Stop now.</b>
      old match  none
      new match  none

    Line 2.1: was 5 words paid at 100%, now 3 words paid at 100%
      sentence           <li>Close the lid.</li>
      old match  none
      new match  none

    """
  outcome = recount("job.txt --rate 0.10 --split", [("job.txt", job)])
  expect outcome == CommandResult { stdout: expected }
}

test "with --split, codes and tags beside a stop change nothing in the new count" with scenarios {
  (source, line) = each(
    ("Stop now. Stop now.", "Stop now. Stop now."),
    ("<g>Stop now.</g>\n<g>Stop</g> now.", "<b>Stop now.</b> <a title='No. Go'>Stop</a> now."),
    ("Stop now.<x ctype='lb'/>Stop now.", "<li>Stop now.</li><li>Stop now.</li>"),
  )
  xml = "<xliff><file><trans-unit><source>{source}</source></trans-unit></file></xliff>"
  for name in ["job", "job.xlf"] {
    printed = recount("{name} --rate 1 --split", [("job", line), ("job.xlf", xml)]).stdout
    new_column = printed.lines()[1..9].map(row => row.words().list().reversed()[1])
    expect new_column == ["2", "0", "0", "0", "2", "4", "2.50", "2.50"]
  }
}

test "with --split, the report says what a plain version's does" (
  memory: Paragraphs,
  job: Paragraphs,
) with scenarios {
  outcome = recount("job --memory memory --rate 0.13 --split", [
    ("job", plain_report.paragraphs_text(job)),
    ("memory", plain_report.paragraphs_text(memory)),
  ])
  expect outcome.exit_code == 0 and outcome.stderr == ""
  expect squeezed(outcome.stdout) == plain_report.split_report(memory, job, 13)
}
