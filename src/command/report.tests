// The report's bands, prices and changed sentences.
import server/scenarios { CommandResult }
import ../drafts { Drafts }
import ../main { recount, squeezed }
import ../plain_report

test "both counts are priced, and the moved sentences are shown beside their matches"
    with scenarios {
  job = "The man bit the dog.\nClose the <b>top</b> lid.\n\nClose the side lid.\nStop.\n"
  memory = "The dog bit the man.\n"
  expected = """
    Match           Paid    Old    New  Change
    100%             25%      5      0      -5
    95-99%           40%      0      0       0
    85-94%           60%      0      0       0
    75-84%           80%      0      4      +4
    no match        100%     11     10      -1
    Words                    16     14      -2
    Weighted words        12.25  13.20   +0.95
    Price                  1.23   1.32   +0.09

    Sentences that moved to a different rate: 2

    Line 1: was 5 words paid at 25%, now 5 words paid at 100%
      sentence                        The man bit the dog.
      old match  100%  memory line 1  The dog bit the man.
      new match  none

    Line 4: was 4 words paid at 100%, now 4 words paid at 80%
      sentence                     Close the side lid.
      old match  none
      new match   75%  job line 2  Close the <b>top</b> lid.

    Sentences with the same rate and a different word count: 1

    Line 2: was 6 words paid at 100%, now 4 words paid at 100%
      sentence           Close the <b>top</b> lid.
      old match  none
      new match  none

    """
  outcome = recount("job --memory memory --rate 0.10", [("job", job), ("memory", memory)])
  expect outcome == CommandResult { stdout: expected }
}

test "an empty job costs nothing, and needs no memory" with scenarios {
  outcome = recount("job --rate 0.10", [("job", "")])
  expect outcome.exit_code == 0
  expect outcome.stdout.lines()[8].words().list() == ["Price", "0.00", "0.00", "0.00"]
}

test "a sentence can't send escape codes to the terminal" with scenarios {
  outcome = recount("job --rate 1", [("job", "a\tb \u{1b}[2J\n".repeat(2))])
  expect outcome.stdout.count("a b \u{fffd}[2J\n") == 2
}

test "the report says what a plain version's does" (memory: Drafts, job: Drafts, rate_cents: u8)
    with scenarios {
  rate = "{rate_cents / 100}.{(rate_cents % 100).zero_pad(2)}"
  outcome = recount("job --memory memory --rate {rate}", [
    ("job", plain_report.file_text(job)),
    ("memory", plain_report.file_text(memory)),
  ])
  expect outcome.exit_code == 0 and outcome.stderr == ""
  expect squeezed(outcome.stdout) == plain_report.report(memory, job, rate_cents)
}
