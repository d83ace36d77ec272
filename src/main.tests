// What the tests in command/ share. They run the real main, with the real Python module, on a
// simulated machine.
import server/scenarios { CommandResult, run_command }
import ./drafts { Drafts }
import ./plain_report

// Each file's name and content.
pub type Files = List<(Str, [u8])>

// Runs the command on a new machine that has just these files.
pub fn recount(arguments: Str, files: Files) -> CommandResult {
  var outcome = CommandResult {}
  scenarios.run(main, autostart: false, files: files, () => outcome = run_command(arguments))
  outcome
}

pub fn expect_refusal(outcome: CommandResult, mention: Str = "") {
  expect outcome.exit_code == 2 and outcome.stdout == ""
  expect outcome.stderr.starts_with("recount: ") and outcome.stderr.contains(mention)
}

// A report without the spaces that line up its columns.
pub fn squeezed(printed: Str) -> Text {
  printed.lines().map(line => line.words().list().join(" ") + "\n").join("")
}

pub const xml_declaration = `<?xml version="1.0" encoding="UTF-8"?>` + "\n"
pub const tmx_doctype = `<!DOCTYPE tmx SYSTEM "tmx14.dtd">` + "\n"

// An XLIFF 1.2 file that holds these units.
pub fn xliff_job(
  units: Str,
  source: Str = "en-US",
  target: Str = "de-DE",
  prolog: Str = xml_declaration,
) -> Text {
  """
    {prolog}<xliff version="1.2" xmlns="urn:oasis:names:tc:xliff:document:1.2"><file
      original="manual.html" datatype="html"
      source-language="{source}" target-language="{target}"><body>
    {units}
    </body></file>
    </xliff>

    """
}

// A TMX file that holds these entries. `source` is the language that its header gives.
pub fn tmx_memory(entries: Str, source: Str = "en", prolog: Str = xml_declaration) -> Text {
  """
    {prolog}<tmx version="1.4">
    <header srclang="{source}" segtype="sentence" datatype="html"/>
    <body>
    {entries}
    </body>
    </tmx>

    """
}

test "both counts are priced, and the moved sentences are shown beside their matches"
    with scenarios {
  job = "The man bit the dog.\nClose the <b>top</b> lid.\n\nClose the side lid.\nStop.\n"
  memory = "The dog bit the man.\n"
  expected = """
    Match           Paid    Old    New  Change
    100%             25%      5      0      -5
    95-99%           40%      0      0       0
    85-94%           60%      0      0       0
    75-84%           80%      0      4      +4
    no match        100%     11     10      -1
    Words                    16     14      -2
    Weighted words        12.25  13.20   +0.95
    Price                  1.23   1.32   +0.09

    Sentences that moved to a different rate: 2

    Line 1: was 5 words paid at 25%, now 5 words paid at 100%
      sentence                        The man bit the dog.
      old match  100%  memory line 1  The dog bit the man.
      new match  none

    Line 4: was 4 words paid at 100%, now 4 words paid at 80%
      sentence                     Close the side lid.
      old match  none
      new match   75%  job line 2  Close the <b>top</b> lid.

    Sentences with the same rate and a different word count: 1

    Line 2: was 6 words paid at 100%, now 4 words paid at 100%
      sentence           Close the <b>top</b> lid.
      old match  none
      new match  none

    """
  outcome = recount("job --memory memory --rate 0.10", [("job", job), ("memory", memory)])
  expect outcome == CommandResult { stdout: expected }
}

test "the report says what a plain version's does" (memory: Drafts, job: Drafts, rate_cents: u8)
    with scenarios {
  rate = "{rate_cents / 100}.{(rate_cents % 100).zero_pad(2)}"
  outcome = recount("job --memory memory --rate {rate}", [
    ("job", plain_report.file_text(job)),
    ("memory", plain_report.file_text(memory)),
  ])
  expect outcome.exit_code == 0 and outcome.stderr == ""
  expect squeezed(outcome.stdout) == plain_report.report(memory, job, rate_cents)
}

test "a sentence can't send escape codes to the terminal" with scenarios {
  outcome = recount("job --rate 1", [("job", "a\tb \u{1b}[2J\n".repeat(2))])
  expect outcome.stdout.count("a b \u{fffd}[2J\n") == 2
}

test "an empty job costs nothing, and needs no memory" with scenarios {
  outcome = recount("job --rate 0.10", [("job", "")])
  expect outcome.exit_code == 0
  expect outcome.stdout.lines()[8].words().list() == ["Price", "0.00", "0.00", "0.00"]
}

test "a decimal point or an en dash changes an amount" with scenarios {
  memory = """
    Take 5 mg daily
    Store at 5 degrees

    """
  job = """
    Take (.5 mg) daily
    Store at –5 degrees
    Store at -5 degrees.

    """
  expected = """
    Match           Paid   Old   New  Change
    100%             25%     8     4      -4
    95-99%           40%     0     0       0
    85-94%           60%     0     0       0
    75-84%           80%     4     8      +4
    no match        100%     0     0       0
    Words                   12    12       0
    Weighted words        5.20  7.40   +2.20
    Price                 0.52  0.74   +0.22

    Sentences that moved to a different rate: 3

    Line 1: was 4 words paid at 25%, now 4 words paid at 80%
      sentence                        Take (.5 mg) daily
      old match  100%  memory line 1  Take 5 mg daily
      new match   75%  memory line 1  Take 5 mg daily

    Line 2: was 4 words paid at 25%, now 4 words paid at 80%
      sentence                        Store at –5 degrees
      old match  100%  memory line 2  Store at 5 degrees
      new match   75%  memory line 2  Store at 5 degrees

    Line 3: was 4 words paid at 80%, now 4 words paid at 25%
      sentence                        Store at -5 degrees.
      old match   75%  memory line 2  Store at 5 degrees
      new match  100%  job line 2     Store at –5 degrees

    Sentences with the same rate and a different word count: 0

    """
  outcome = recount("job --memory memory --rate 0.10", [("job", job), ("memory", memory)])
  expect outcome == CommandResult { stdout: expected }
}

test "a sign is compared as part of the word before it" with scenarios {
  memory = """
    The fee is 5 $.
    Stop if x < 5
    Stop if x = 5

    """
  job = """
    The fee is 5 €.
    The fee is 5€
    Stop if x > 5
    Stop if x ≠ 5

    """
  expected = """
    Match           Paid   Old    New  Change
    100%             25%    12      4      -8
    95-99%           40%     0      0       0
    85-94%           60%     0      0       0
    75-84%           80%     4     12      +8
    no match        100%     0      0       0
    Words                   16     16       0
    Weighted words        6.20  10.60   +4.40
    Price                 0.62   1.06   +0.44

    Sentences that moved to a different rate: 4

    Line 1: was 4 words paid at 25%, now 4 words paid at 80%
      sentence                        The fee is 5 €.
      old match  100%  memory line 1  The fee is 5 $.
      new match   75%  memory line 1  The fee is 5 $.

    Line 2: was 4 words paid at 80%, now 4 words paid at 25%
      sentence                        The fee is 5€
      old match   75%  memory line 1  The fee is 5 $.
      new match  100%  job line 1     The fee is 5 €.

    Line 3: was 4 words paid at 25%, now 4 words paid at 80%
      sentence                        Stop if x > 5
      old match  100%  memory line 2  Stop if x < 5
      new match   75%  memory line 2  Stop if x < 5

    Line 4: was 4 words paid at 25%, now 4 words paid at 80%
      sentence                        Stop if x ≠ 5
      old match  100%  memory line 2  Stop if x < 5
      new match   75%  memory line 2  Stop if x < 5

    Sentences with the same rate and a different word count: 0

    """
  outcome = recount("job --memory memory --rate 0.10", [("job", job), ("memory", memory)])
  expect outcome == CommandResult { stdout: expected }
}

test "a leading sign joins the first word, and signs alone aren't billed" with scenarios {
  memory = """
    5 mm is allowed
    Add 50% more slowly
    Take .5 mg

    """
  job = """
    ± 5 mm is allowed
    ±5 mm is allowed
    • Add 50 <b>%</b> more – slowly
    + = €
    Take .<i>5</i> mg

    """
  expected = """
    Match           Paid    Old   New  Change
    100%             25%      4    11      +7
    95-99%           40%      0     0       0
    85-94%           60%      0     0       0
    75-84%           80%      4     4       0
    no match        100%     11     0     -11
    Words                    19    15      -4
    Weighted words        15.20  5.95   -9.25
    Price                  1.52  0.60   -0.92

    Sentences that moved to a different rate: 4

    Line 1: was 4 words paid at 25%, now 4 words paid at 80%
      sentence                        ± 5 mm is allowed
      old match  100%  memory line 1  5 mm is allowed
      new match   75%  memory line 1  5 mm is allowed

    Line 2: was 4 words paid at 80%, now 4 words paid at 25%
      sentence                        ±5 mm is allowed
      old match   75%  memory line 1  5 mm is allowed
      new match  100%  job line 1     ± 5 mm is allowed

    Line 3: was 6 words paid at 100%, now 4 words paid at 25%
      sentence                        • Add 50 <b>%</b> more – slowly
      old match  none
      new match  100%  memory line 2  Add 50% more slowly

    Line 5: was 5 words paid at 100%, now 3 words paid at 25%
      sentence                        Take .<i>5</i> mg
      old match  none
      new match  100%  memory line 3  Take .5 mg

    Sentences with the same rate and a different word count: 0

    """
  outcome = recount("job --memory memory --rate 0.10", [("job", job), ("memory", memory)])
  expect outcome == CommandResult { stdout: expected }
}

test "the end of a file's name gives its format, in any case" {
  for name in ["a.xlf", "a.b.XLIFF", "a.tmx/b.SdlXliff", ".mqxliff", "a.mxliff", "a.TXLF"] {
    expect format_of(name) == :xliff
  }

  for name in ["a.tmx", "a.xlf.TMX"] { expect format_of(name) == :tmx }
  for name in ["xlf", "tmx", "a.xlf.txt", "a.xlf2", "a.xml", "a.tmx/b"] {
    expect format_of(name) == :plain
  }
}
