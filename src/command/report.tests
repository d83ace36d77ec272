// The report's bands, prices and changed sentences.
import server/scenarios { CommandResult }
import ../drafts { Drafts }
import ../main { recount, squeezed }
import ../plain_report

test "both counts are priced, and the moved sentences are shown beside their matches"
    with scenarios {
  job = "The man bit the dog.\nClose the <b>top</b> lid.\n\nClose the side lid.\nStop.\n"
  memory = "The dog bit the man.\n"
  expected = """
    Match           Paid    Old    New  Change
    100%             25%      5      0      -5
    95-99%           40%      0      0       0
    85-94%           60%      0      0       0
    75-84%           80%      0      4      +4
    no match        100%     11     10      -1
    Words                    16     14      -2
    Weighted words        12.25  13.20   +0.95
    Price                  1.23   1.32   +0.09

    Sentences that moved to a different rate: 2

    Line 1: was 5 words paid at 25%, now 5 words paid at 100%
      sentence                        The man bit the dog.
      old match  100%  memory line 1  The dog bit the man.
      new match  none

    Line 4: was 4 words paid at 100%, now 4 words paid at 80%
      sentence                     Close the side lid.
      old match  none
      new match   75%  job line 2  Close the <b>top</b> lid.

    Sentences with the same rate and a different word count: 1

    Line 2: was 6 words paid at 100%, now 4 words paid at 100%
      sentence           Close the <b>top</b> lid.
      old match  none
      new match  none

    """
  outcome = recount("job --memory memory --rate 0.10", [("job", job), ("memory", memory)])
  expect outcome == CommandResult { stdout: expected }
}

test "each band pays its share, and a changed score in the same band isn't a move" with scenarios {
  job = """
    Before you start the pump check that the main valve is open and that the filter is clean and cold.<x/>
    After the cycle ends wait for the amber light and then lift the lid slowly with both your hands.<x/>
    Press the big red button on the side.
    Drain the tank.

    """
  memory = """
    Before you start the pump check that the main valve is open and that the filter is clean and dry.
    After the cycle ends wait for the green light and then lift the lid slowly with both your hands.
    Press the red big button on the side.
    Drain the pipe.

    """
  expected = """
    Match           Paid    Old    New  Change
    100%             25%      8      0      -8
    95-99%           40%      0     20     +20
    85-94%           60%     41     19     -22
    75-84%           80%      0      8      +8
    no match        100%      3      3       0
    Words                    52     50      -2
    Weighted words        29.60  28.80   -0.80
    Price                  2.96   2.88   -0.08

    Sentences that moved to a different rate: 2

    Line 1: was 21 words paid at 60%, now 20 words paid at 40%
      sentence                       Before you start the pump check that the main valve is open and that the filter is clean and cold.<x/>
      old match  90%  memory line 1  Before you start the pump check that the main valve is open and that the filter is clean and dry.
      new match  95%  memory line 1  Before you start the pump check that the main valve is open and that the filter is clean and dry.

    Line 3: was 8 words paid at 25%, now 8 words paid at 80%
      sentence                        Press the big red button on the side.
      old match  100%  memory line 3  Press the red big button on the side.
      new match   75%  memory line 3  Press the red big button on the side.

    Sentences with the same rate and a different word count: 1

    Line 2: was 20 words paid at 60%, now 19 words paid at 60%
      sentence                       After the cycle ends wait for the amber light and then lift the lid slowly with both your hands.<x/>
      old match  90%  memory line 2  After the cycle ends wait for the green light and then lift the lid slowly with both your hands.
      new match  94%  memory line 2  After the cycle ends wait for the green light and then lift the lid slowly with both your hands.

    """
  outcome =
    recount("job.txt --memory memory.txt --rate 0.10", [("job.txt", job), ("memory.txt", memory)])
  expect outcome == CommandResult { stdout: expected }
}

test "an empty job costs nothing, and needs no memory" with scenarios {
  outcome = recount("job --rate 0.10", [("job", "")])
  expect outcome.exit_code == 0
  expect outcome.stdout.lines()[8].words().list() == ["Price", "0.00", "0.00", "0.00"]
}

test "a sentence can't send escape codes to the terminal" with scenarios {
  outcome = recount("job --rate 1", [("job", "a\tb \u{1b}[2J\n".repeat(2))])
  expect outcome.stdout.count("a b \u{fffd}[2J\n") == 2
}

test "the report says what a plain version's does" (memory: Drafts, job: Drafts, rate_cents: u8)
    with scenarios {
  rate = "{rate_cents / 100}.{(rate_cents % 100).zero_pad(2)}"
  outcome = recount("job --memory memory --rate {rate}", [
    ("job", plain_report.file_text(job)),
    ("memory", plain_report.file_text(memory)),
  ])
  expect outcome.exit_code == 0 and outcome.stderr == ""
  expect squeezed(outcome.stdout) == plain_report.report(memory, job, rate_cents)
}
