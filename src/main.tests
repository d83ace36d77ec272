// What the tests in command/ share. They run the real main, with the real Python module, on a
// simulated machine.
import server/scenarios { CommandResult, run_command }
import ./drafts { Drafts, Paragraphs }
import ./plain_report
import ./xml_drafts { Dialect, Encoding, Entries, Units }

// Each file's name and content.
pub type Files = List<(Str, [u8])>

// Runs the command on a new machine that has just these files.
pub fn recount(arguments: Str, files: Files) -> CommandResult {
  var outcome = CommandResult {}
  scenarios.run(main, autostart: false, files: files, () => outcome = run_command(arguments))
  outcome
}

pub fn expect_refusal(outcome: CommandResult, mention: Str = "") {
  expect outcome.exit_code == 2 and outcome.stdout == ""
  expect outcome.stderr.starts_with("recount: ") and outcome.stderr.contains(mention)
}

// A report without the spaces that line up its columns.
fn squeezed(printed: Str) -> Text {
  printed.lines().map(line => line.words().list().join(" ") + "\n").join("")
}

pub const xml_declaration = `<?xml version="1.0" encoding="UTF-8"?>` + "\n"
pub const tmx_doctype = `<!DOCTYPE tmx SYSTEM "tmx14.dtd">` + "\n"

// An XLIFF 1.2 file that holds these units.
pub fn xliff_job(
  units: Str,
  source: Str = "en-US",
  target: Str = "de-DE",
  prolog: Str = xml_declaration,
) -> Text {
  """
    {prolog}<xliff version="1.2" xmlns="urn:oasis:names:tc:xliff:document:1.2"><file
      original="manual.html" datatype="html"
      source-language="{source}" target-language="{target}"><body>
    {units}
    </body></file>
    </xliff>

    """
}

// A TMX file that holds these entries. `source` is the language that its header gives.
pub fn tmx_memory(entries: Str, source: Str = "en", prolog: Str = xml_declaration) -> Text {
  """
    {prolog}<tmx version="1.4">
    <header srclang="{source}" segtype="sentence" datatype="html"/>
    <body>
    {entries}
    </body>
    </tmx>

    """
}

test "both counts are priced, and the moved sentences are shown beside their matches"
    with scenarios {
  job = "The man bit the dog.\nClose the <b>top</b> lid.\n\nClose the side lid.\nStop.\n"
  memory = "The dog bit the man.\n"
  expected = """
    Match           Paid    Old    New  Change
    100%             25%      5      0      -5
    95-99%           40%      0      0       0
    85-94%           60%      0      0       0
    75-84%           80%      0      4      +4
    no match        100%     11     10      -1
    Words                    16     14      -2
    Weighted words        12.25  13.20   +0.95
    Price                  1.23   1.32   +0.09

    Sentences that moved to a different rate: 2

    Line 1: was 5 words paid at 25%, now 5 words paid at 100%
      sentence                        The man bit the dog.
      old match  100%  memory line 1  The dog bit the man.
      new match  none

    Line 4: was 4 words paid at 100%, now 4 words paid at 80%
      sentence                     Close the side lid.
      old match  none
      new match   75%  job line 2  Close the <b>top</b> lid.

    Sentences with the same rate and a different word count: 1

    Line 2: was 6 words paid at 100%, now 4 words paid at 100%
      sentence           Close the <b>top</b> lid.
      old match  none
      new match  none

    """
  outcome = recount("job --memory memory --rate 0.10", [("job", job), ("memory", memory)])
  expect outcome == CommandResult { stdout: expected }
}

test "the report says what a plain version's does" (memory: Drafts, job: Drafts, rate_cents: u8)
    with scenarios {
  rate = "{rate_cents / 100}.{(rate_cents % 100).zero_pad(2)}"
  outcome = recount("job --memory memory --rate {rate}", [
    ("job", plain_report.file_text(job)),
    ("memory", plain_report.file_text(memory)),
  ])
  expect outcome.exit_code == 0 and outcome.stderr == ""
  expect squeezed(outcome.stdout) == plain_report.report(memory, job, rate_cents)
}

test "with --split, the report says what a plain version's does" (
  memory: Paragraphs,
  job: Paragraphs,
) with scenarios {
  outcome = recount("job --memory memory --rate 0.13 --split", [
    ("job", plain_report.paragraphs_text(job)),
    ("memory", plain_report.paragraphs_text(memory)),
  ])
  expect outcome.exit_code == 0 and outcome.stderr == ""
  expect squeezed(outcome.stdout) == plain_report.split_report(memory, job, 13)
}

test "XLIFF and TMX get the report of plain files of their unlocked segments and usable entries" (
  memory: Entries,
  job: Units,
  dialect: Dialect,
  encodings: (Encoding, Encoding),
) with scenarios {
  from_plain = recount("job --memory memory --rate 0.125", [
    ("job", xml_drafts.plain_job(job)),
    ("memory", xml_drafts.plain_memory(memory)),
  ])
  from_xml = recount("job.xlf --memory memory.tmx --rate 0.125", [
    ("job.xlf", encodings.1.encode(xml_drafts.xliff(job, dialect))),
    ("memory.tmx", encodings.0.encode(xml_drafts.tmx(memory))),
  ])
  if not memory.is_empty() and memory.all(entry => entry.translation is :other_language) {
    expect_refusal(from_xml, "--to")
    return
  }

  expect from_xml.exit_code == 0 and from_xml.stderr == ""
  expect squeezed(from_xml.stdout)
    == squeezed(from_plain.stdout)
      .replace("\nLine ", "\nSegment ")
      .replace("job line", "job segment")
      .replace("memory line", "memory entry")
}

test "a sentence can't send escape codes to the terminal" with scenarios {
  outcome = recount("job --rate 1", [("job", "a\tb \u{1b}[2J\n".repeat(2))])
  expect outcome.stdout.count("a b \u{fffd}[2J\n") == 2
}

test "an empty job costs nothing, and needs no memory" with scenarios {
  outcome = recount("job --rate 0.10", [("job", "")])
  expect outcome.exit_code == 0
  expect outcome.stdout.lines()[8].words().list() == ["Price", "0.00", "0.00", "0.00"]
}

test "each word of a list, or between line breaks, is paid for" with scenarios {
  job = """
    <li>One</li><li>Two</li>
    Name<br/>Address<br/>Phone

    """
  expected = """
    Match           Paid    Old   New  Change
    100%             25%      0     0       0
    95-99%           40%      0     0       0
    85-94%           60%      0     0       0
    75-84%           80%      0     0       0
    no match        100%     11     5      -6
    Words                    11     5      -6
    Weighted words        11.00  5.00   -6.00
    Price                  1.10  0.50   -0.60

    Sentences that moved to a different rate: 0

    Sentences with the same rate and a different word count: 2

    Line 1: was 6 words paid at 100%, now 2 words paid at 100%
      sentence           <li>One</li><li>Two</li>
      old match  none
      new match  none

    Line 2: was 5 words paid at 100%, now 3 words paid at 100%
      sentence           Name<br/>Address<br/>Phone
      old match  none
      new match  none

    """
  outcome = recount("job --rate 0.10", [("job", job)])
  expect outcome == CommandResult { stdout: expected }
}

test "only layout tags part words, in the job and in the memory" with scenarios {
  memory = """
    Voltage 230 V
    <h2>Open</h2><p>the valve</p>

    """
  job = """
    <TR><td class="k">Voltage</td><td>230 V</td></TR>
    Open<BR />the val<b>ve</b>
    Open the v<ph id="1"/>al<link>v<h7>e

    """
  expected = """
    Match           Paid    Old   New  Change
    100%             25%      0     9      +9
    95-99%           40%      0     0       0
    85-94%           60%      0     0       0
    75-84%           80%      0     0       0
    no match        100%     25     0     -25
    Words                    25     9     -16
    Weighted words        25.00  2.25  -22.75
    Price                  2.50  0.23   -2.27

    Sentences that moved to a different rate: 3

    Line 1: was 9 words paid at 100%, now 3 words paid at 25%
      sentence                        <TR><td class="k">Voltage</td><td>230 V</td></TR>
      old match  none
      new match  100%  memory line 1  Voltage 230 V

    Line 2: was 7 words paid at 100%, now 3 words paid at 25%
      sentence                        Open<BR />the val<b>ve</b>
      old match  none
      new match  100%  memory line 2  <h2>Open</h2><p>the valve</p>

    Line 3: was 9 words paid at 100%, now 3 words paid at 25%
      sentence                        Open the v<ph id="1"/>al<link>v<h7>e
      old match  none
      new match  100%  memory line 2  <h2>Open</h2><p>the valve</p>

    Sentences with the same rate and a different word count: 0

    """
  outcome = recount("job --memory memory --rate 0.10", [("job", job), ("memory", memory)])
  expect outcome == CommandResult { stdout: expected }
}

test "prose in angle brackets is paid for, even with a tag inside it" with scenarios {
  job = """
    Dear <insert customer name>, welcome.
    if x <y and z > 2
    Dear <insert <a href="u">customer</a> name>, welcome.

    """
  expected = """
    Match           Paid    Old    New  Change
    100%             25%      0      5      +5
    95-99%           40%      0      0       0
    85-94%           60%      0      0       0
    75-84%           80%      0      0       0
    no match        100%     14     11      -3
    Words                    14     16      +2
    Weighted words        14.00  12.25   -1.75
    Price                  1.40   1.23   -0.17

    Sentences that moved to a different rate: 1

    Line 3: was 7 words paid at 100%, now 5 words paid at 25%
      sentence                     Dear <insert <a href="u">customer</a> name>, welcome.
      old match  none
      new match  100%  job line 1  Dear <insert customer name>, welcome.

    Sentences with the same rate and a different word count: 2

    Line 1: was 3 words paid at 100%, now 5 words paid at 100%
      sentence           Dear <insert customer name>, welcome.
      old match  none
      new match  none

    Line 2: was 4 words paid at 100%, now 6 words paid at 100%
      sentence           if x <y and z > 2
      old match  none
      new match  none

    """
  outcome = recount("job --rate 0.10", [("job", job)])
  expect outcome == CommandResult { stdout: expected }
}

test "a tag has nothing after its name, or else an equals sign" with scenarios {
  memory = """
    Get the file

    """
  job = """
    Get <a href=u download>the</a> fi<x />le
    Press <Enter> now
    <td nowrap>Total</td>

    """
  expected = """
    Match           Paid    Old   New  Change
    100%             25%      0     3      +3
    95-99%           40%      0     0       0
    85-94%           60%      0     0       0
    75-84%           80%      0     0       0
    no match        100%     13     4      -9
    Words                    13     7      -6
    Weighted words        13.00  4.75   -8.25
    Price                  1.30  0.48   -0.82

    Sentences that moved to a different rate: 1

    Line 1: was 7 words paid at 100%, now 3 words paid at 25%
      sentence                        Get <a href=u download>the</a> fi<x />le
      old match  none
      new match  100%  memory line 1  Get the file

    Sentences with the same rate and a different word count: 2

    Line 2: was 3 words paid at 100%, now 2 words paid at 100%
      sentence           Press <Enter> now
      old match  none
      new match  none

    Line 3: was 3 words paid at 100%, now 2 words paid at 100%
      sentence           <td nowrap>Total</td>
      old match  none
      new match  none

    """
  outcome = recount("job --memory memory --rate 0.10", [("job", job), ("memory", memory)])
  expect outcome == CommandResult { stdout: expected }
}

test "a decimal point or an en dash changes an amount" with scenarios {
  memory = """
    Take 5 mg daily
    Store at 5 degrees

    """
  job = """
    Take (.5 mg) daily
    Store at –5 degrees
    Store at -5 degrees.

    """
  expected = """
    Match           Paid   Old   New  Change
    100%             25%     8     4      -4
    95-99%           40%     0     0       0
    85-94%           60%     0     0       0
    75-84%           80%     4     8      +4
    no match        100%     0     0       0
    Words                   12    12       0
    Weighted words        5.20  7.40   +2.20
    Price                 0.52  0.74   +0.22

    Sentences that moved to a different rate: 3

    Line 1: was 4 words paid at 25%, now 4 words paid at 80%
      sentence                        Take (.5 mg) daily
      old match  100%  memory line 1  Take 5 mg daily
      new match   75%  memory line 1  Take 5 mg daily

    Line 2: was 4 words paid at 25%, now 4 words paid at 80%
      sentence                        Store at –5 degrees
      old match  100%  memory line 2  Store at 5 degrees
      new match   75%  memory line 2  Store at 5 degrees

    Line 3: was 4 words paid at 80%, now 4 words paid at 25%
      sentence                        Store at -5 degrees.
      old match   75%  memory line 2  Store at 5 degrees
      new match  100%  job line 2     Store at –5 degrees

    Sentences with the same rate and a different word count: 0

    """
  outcome = recount("job --memory memory --rate 0.10", [("job", job), ("memory", memory)])
  expect outcome == CommandResult { stdout: expected }
}

test "a sign is compared as part of the word before it" with scenarios {
  memory = """
    The fee is 5 $.
    Stop if x < 5
    Stop if x = 5

    """
  job = """
    The fee is 5 €.
    The fee is 5€
    Stop if x > 5
    Stop if x ≠ 5

    """
  expected = """
    Match           Paid   Old    New  Change
    100%             25%    12      4      -8
    95-99%           40%     0      0       0
    85-94%           60%     0      0       0
    75-84%           80%     4     12      +8
    no match        100%     0      0       0
    Words                   16     16       0
    Weighted words        6.20  10.60   +4.40
    Price                 0.62   1.06   +0.44

    Sentences that moved to a different rate: 4

    Line 1: was 4 words paid at 25%, now 4 words paid at 80%
      sentence                        The fee is 5 €.
      old match  100%  memory line 1  The fee is 5 $.
      new match   75%  memory line 1  The fee is 5 $.

    Line 2: was 4 words paid at 80%, now 4 words paid at 25%
      sentence                        The fee is 5€
      old match   75%  memory line 1  The fee is 5 $.
      new match  100%  job line 1     The fee is 5 €.

    Line 3: was 4 words paid at 25%, now 4 words paid at 80%
      sentence                        Stop if x > 5
      old match  100%  memory line 2  Stop if x < 5
      new match   75%  memory line 2  Stop if x < 5

    Line 4: was 4 words paid at 25%, now 4 words paid at 80%
      sentence                        Stop if x ≠ 5
      old match  100%  memory line 2  Stop if x < 5
      new match   75%  memory line 2  Stop if x < 5

    Sentences with the same rate and a different word count: 0

    """
  outcome = recount("job --memory memory --rate 0.10", [("job", job), ("memory", memory)])
  expect outcome == CommandResult { stdout: expected }
}

test "a leading sign joins the first word, and signs alone aren't billed" with scenarios {
  memory = """
    5 mm is allowed
    Add 50% more slowly
    Take .5 mg

    """
  job = """
    ± 5 mm is allowed
    ±5 mm is allowed
    • Add 50 <b>%</b> more – slowly
    + = €
    Take .<i>5</i> mg

    """
  expected = """
    Match           Paid    Old   New  Change
    100%             25%      4    11      +7
    95-99%           40%      0     0       0
    85-94%           60%      0     0       0
    75-84%           80%      4     4       0
    no match        100%     11     0     -11
    Words                    19    15      -4
    Weighted words        15.20  5.95   -9.25
    Price                  1.52  0.60   -0.92

    Sentences that moved to a different rate: 4

    Line 1: was 4 words paid at 25%, now 4 words paid at 80%
      sentence                        ± 5 mm is allowed
      old match  100%  memory line 1  5 mm is allowed
      new match   75%  memory line 1  5 mm is allowed

    Line 2: was 4 words paid at 80%, now 4 words paid at 25%
      sentence                        ±5 mm is allowed
      old match   75%  memory line 1  5 mm is allowed
      new match  100%  job line 1     ± 5 mm is allowed

    Line 3: was 6 words paid at 100%, now 4 words paid at 25%
      sentence                        • Add 50 <b>%</b> more – slowly
      old match  none
      new match  100%  memory line 2  Add 50% more slowly

    Line 5: was 5 words paid at 100%, now 3 words paid at 25%
      sentence                        Take .<i>5</i> mg
      old match  none
      new match  100%  memory line 3  Take .5 mg

    Sentences with the same rate and a different word count: 0

    """
  outcome = recount("job --memory memory --rate 0.10", [("job", job), ("memory", memory)])
  expect outcome == CommandResult { stdout: expected }
}

test "the end of a file's name gives its format, in any case" {
  for name in ["a.xlf", "a.b.XLIFF", "a.tmx/b.SdlXliff", ".mqxliff", "a.mxliff", "a.TXLF"] {
    expect format_of(name) == :xliff
  }

  for name in ["a.tmx", "a.xlf.TMX"] { expect format_of(name) == :tmx }
  for name in ["xlf", "tmx", "a.xlf.txt", "a.xlf2", "a.xml", "a.tmx/b"] {
    expect format_of(name) == :plain
  }
}

test "locked segments take numbers, and are neither billed nor matched" with scenarios {
  units = """
    <group translate="no">
    <trans-unit id="1"><source>Open the valve.</source></trans-unit>
    <trans-unit id="2" translate="yes">
      <source>Open the valve. Close the lid.</source>
      <seg-source><g id="1"><mrk mtype="seg" mid="1">Open the valve.</mrk> <mrk mtype="seg" mid="2">Close the <mrk mtype="term">lid</mrk>.</mrk></g></seg-source>
      <target><mrk mtype="seg" mid="1">Ventil öffnen.</mrk></target></trans-unit>
    </group>
    <trans-unit id="3"><source/></trans-unit>
    <trans-unit id="4"><source>Open the valve.</source></trans-unit>
    <trans-unit id="5" translate="no"><source>Close the lid.</source></trans-unit>
    <trans-unit id="6"><source>Close the lid!</source></trans-unit>
    """
  expected = """
    Match           Paid    Old   New  Change
    100%             25%      0     6      +6
    95-99%           40%      0     0       0
    85-94%           60%      0     0       0
    75-84%           80%      0     0       0
    no match        100%     12     6      -6
    Words                    12    12       0
    Weighted words        12.00  7.50   -4.50
    Price                  1.20  0.75   -0.45

    Sentences that moved to a different rate: 2

    Segment 5: was 3 words paid at 100%, now 3 words paid at 25%
      sentence                        Open the valve.
      old match  none
      new match  100%  job segment 2  Open the valve.

    Segment 7: was 3 words paid at 100%, now 3 words paid at 25%
      sentence                        Close the lid!
      old match  none
      new match  100%  job segment 3  Close the lid.

    Sentences with the same rate and a different word count: 0

    """
  job = xliff_job(units)
  outcome = recount("JOB.SDLXLIFF --rate 0.10", [("JOB.SDLXLIFF", job)])
  expect outcome == CommandResult { stdout: expected }
}

test "an XLIFF 2 job is matched with a plain memory" with scenarios {
  job = """
    <?xml version="1.0" encoding="UTF-8"?>
    <xliff version="2.0" xmlns="urn:oasis:names:tc:xliff:document:2.0" srcLang="en" trgLang="fr">
    <file id="f">
    <unit id="1">
      <notes><note>From the cover.</note></notes>
      <segment><source>Open the val<pc id="1">ve</pc>.</source>
      <target>Ouvrez la vanne.</target></segment>
      <ignorable><source> not billed </source></ignorable>
      <segment><source>Name<ph id="2" type="fmt" subType="xlf:lb"/>Address<ph id="3"/></source></segment></unit>
    <unit id="2" translate="no"><segment><source>Model 300 Pro</source></segment></unit>
    <unit id="3">
      <segment><source><sc id="4"/>Name address<ec startRef="4"/></source></segment></unit>
    </file>
    </xliff>

    """
  memory = """

    Open the valve.

    """
  expected = """
    Match           Paid    Old   New  Change
    100%             25%      0     5      +5
    95-99%           40%      0     0       0
    85-94%           60%      0     0       0
    75-84%           80%      0     0       0
    no match        100%     14     2     -12
    Words                    14     7      -7
    Weighted words        14.00  3.25  -10.75
    Price                  1.40  0.33   -1.07

    Sentences that moved to a different rate: 2

    Segment 1: was 6 words paid at 100%, now 3 words paid at 25%
      sentence                        Open the val<g>ve</g>.
      old match  none
      new match  100%  memory line 2  Open the valve.

    Segment 4: was 4 words paid at 100%, now 2 words paid at 25%
      sentence                        <g>Name address</g>
      old match  none
      new match  100%  job segment 2  Name<br/>Address<x/>

    Sentences with the same rate and a different word count: 1

    Segment 2: was 4 words paid at 100%, now 2 words paid at 100%
      sentence           Name<br/>Address<x/>
      old match  none
      new match  none

    """
  outcome = recount("job.xliff --memory memory.txt --rate 0.10", [
    ("job.xliff", job),
    ("memory.txt", memory),
  ])
  expect outcome == CommandResult { stdout: expected }
}

test "targets, notes and suggested matches aren't billed" with scenarios {
  units = """
    <trans-unit id="a">
      <source>Press <g id="1" ctype="bold">Start</g> to begin the cycle.</source>
      <target>Drücken Sie Start.</target>
      <note>Keep this short.</note></trans-unit>
    <trans-unit id="b">
      <source>Rinse the filter in warm water once a week.</source>
      <alt-trans><source>Rinse the filter.</source>
      <target>Filter spülen.</target></alt-trans></trans-unit>
    <trans-unit id="c"><source>Rinse the filter in warm
        water once a month.</source></trans-unit>
    """
  entries = """
    <tu>
      <tuv xml:lang="en-US"><seg>Close the lid.</seg></tuv>
      <tuv xml:lang="de-DE"><seg>Deckel schließen.</seg></tuv></tu>
    <tu>
      <note>Checked by the client.</note>
      <tuv xml:lang="de-DE"><seg>Mit Start beginnt der Zyklus.</seg></tuv>
      <tuv xml:lang="EN-us"><seg>Press Start to begin the cycle.</seg></tuv></tu>
    """
  expected = """
    Match           Paid    Old    New  Change
    100%             25%      0      6      +6
    95-99%           40%      0      0       0
    85-94%           60%      0      9      +9
    75-84%           80%      8      0      -8
    no match        100%     18      9      -9
    Words                    26     24      -2
    Weighted words        24.40  15.90   -8.50
    Price                  2.93   1.91   -1.02

    Sentences that moved to a different rate: 2

    Segment 1: was 8 words paid at 80%, now 6 words paid at 25%
      sentence                         Press <g>Start</g> to begin the cycle.
      old match   75%  memory entry 2  Press Start to begin the cycle.
      new match  100%  memory entry 2  Press Start to begin the cycle.

    Segment 3: was 9 words paid at 100%, now 9 words paid at 60%
      sentence                        Rinse the filter in warm water once a month.
      old match  none
      new match   88%  job segment 2  Rinse the filter in warm water once a week.

    Sentences with the same rate and a different word count: 0

    """
  job = xliff_job(units)
  memory = tmx_memory(entries, source: "en-US", prolog: xml_declaration + tmx_doctype)
  outcome =
    recount("job.xlf --memory memory.tmx --rate 0.12", [("job.xlf", job), ("memory.tmx", memory)])
  expect outcome == CommandResult { stdout: expected }
}

test "codes become tags, in the job and in the memory" with scenarios {
  units = """
    <trans-unit id="1">
      <source>Ask <bpt id="1">&lt;a href="rd.html"&gt;</bpt>R&amp;D<ept id="1">&lt;/a&gt;</ept> at the caf&#233;<!-- or the desk --><ph id="2">\{image: <sub>a cup of tea</sub>}</ph></source>
    </trans-unit>
    <trans-unit id="2">
      <source>One<ph id="1">&lt;/b&gt;&lt;BR /&gt;</ph>two<x id="2" ctype="lb"/>thr<x id="3"/>ee</source>
    </trans-unit>
    <trans-unit id="3">
      <source><![CDATA[Dear <b>Ann</b>, sign <your name> here]]></source>
    </trans-unit>
    """
  entries = """
    <tu>
      <tuv xml:lang="en"><seg>Ask <hi>R&amp;D</hi> at the café</seg></tuv>
      <tuv xml:lang="de"><seg>Fragen Sie im Café</seg></tuv></tu>
    <tu>
      <tuv xml:lang="en"><seg>One<ph type="lb"/>two three</seg></tuv>
      <tuv xml:lang="de"><seg>Eins zwei drei</seg></tuv></tu>
    """
  expected = """
    Match           Paid    Old   New  Change
    100%             25%      0     8      +8
    95-99%           40%      0     0       0
    85-94%           60%      8     0      -8
    75-84%           80%      0     0       0
    no match        100%     14     6      -8
    Words                    22    14      -8
    Weighted words        18.80  8.00  -10.80
    Price                  1.88  0.80   -1.08

    Sentences that moved to a different rate: 2

    Segment 1: was 8 words paid at 60%, now 5 words paid at 25%
      sentence                         Ask <g>R&D</g> at the café<x/>
      old match   87%  memory entry 1  Ask <g>R&D</g> at the café
      new match  100%  memory entry 1  Ask <g>R&D</g> at the café

    Segment 2: was 7 words paid at 100%, now 3 words paid at 25%
      sentence                         One<br/>two<br/>thr<x/>ee
      old match  none
      new match  100%  memory entry 2  One<br/>two three

    Sentences with the same rate and a different word count: 1

    Segment 3: was 7 words paid at 100%, now 6 words paid at 100%
      sentence           Dear <b>Ann</b>, sign <your name> here
      old match  none
      new match  none

    """
  job = xliff_job(units)
  memory = tmx_memory(entries)
  outcome =
    recount("job.xlf --memory memory.tmx --rate 0.10", [("job.xlf", job), ("memory.tmx", memory)])
  expect outcome == CommandResult { stdout: expected }
}

test "with --split, each sentence of a paragraph is matched by both counts" with scenarios {
  job = """
    Open the main valve. Turn off the pump before you leave! Is the filter clean?

    """
  memory = """
    Open the main valve.
    Before you leave turn off the pump.

    """
  expected = """
    Match           Paid   Old    New  Change
    100%             25%    11      4      -7
    95-99%           40%     0      0       0
    85-94%           60%     0      0       0
    75-84%           80%     0      0       0
    no match        100%     4     11      +7
    Words                   15     15       0
    Weighted words        6.75  12.00   +5.25
    Price                 0.68   1.20   +0.52

    Sentences that moved to a different rate: 1

    Line 1.2: was 7 words paid at 25%, now 7 words paid at 100%
      sentence                        Turn off the pump before you leave!
      old match  100%  memory line 2  Before you leave turn off the pump.
      new match  none

    Sentences with the same rate and a different word count: 0

    """
  outcome = recount("job.txt --memory memory.txt --rate 0.10 --split", [
    ("job.txt", job),
    ("memory.txt", memory),
  ])
  expect outcome == CommandResult { stdout: expected }
}

test "without --split, a paragraph is one sentence" with scenarios {
  job = """
    Open the main valve. Turn off the pump before you leave! Is the filter clean?

    """
  memory = """
    Open the main valve.
    Before you leave turn off the pump.

    """
  expected = """
    Match           Paid    Old    New  Change
    100%             25%      0      0       0
    95-99%           40%      0      0       0
    85-94%           60%      0      0       0
    75-84%           80%      0      0       0
    no match        100%     15     15       0
    Words                    15     15       0
    Weighted words        15.00  15.00    0.00
    Price                  1.50   1.50    0.00

    Sentences that moved to a different rate: 0

    Sentences with the same rate and a different word count: 0

    """
  outcome =
    recount("job.txt --memory memory.txt --rate 0.10", [("job.txt", job), ("memory.txt", memory)])
  expect outcome == CommandResult { stdout: expected }
}

test "a sentence can repeat an earlier one of its own line" with scenarios {
  job = """
    Rinse the filter. Dry it well.  Rinse the filter.

    Dry it well.
    Is it dry?\tÖffnen Sie das Ventil! Öffnen Sie das Ventil.

    """
  expected = """
    Match           Paid    Old    New  Change
    100%             25%      0     10     +10
    95-99%           40%      0      0       0
    85-94%           60%      0      0       0
    75-84%           80%      0      0       0
    no match        100%     23     13     -10
    Words                    23     23       0
    Weighted words        23.00  15.50   -7.50
    Price                  2.30   1.55   -0.75

    Sentences that moved to a different rate: 3

    Line 1.3: was 3 words paid at 100%, now 3 words paid at 25%
      sentence                       Rinse the filter.
      old match  none
      new match  100%  job line 1.1  Rinse the filter.

    Line 3: was 3 words paid at 100%, now 3 words paid at 25%
      sentence                       Dry it well.
      old match  none
      new match  100%  job line 1.2  Dry it well.

    Line 4.3: was 4 words paid at 100%, now 4 words paid at 25%
      sentence                       Öffnen Sie das Ventil.
      old match  none
      new match  100%  job line 4.2  Öffnen Sie das Ventil!

    Sentences with the same rate and a different word count: 0

    """
  outcome = recount("job.txt --split --rate 0.10", [("job.txt", job)])
  expect outcome == CommandResult { stdout: expected }
}

test "only a stop, spaces and an uppercase letter make a cut" with scenarios {
  job = """
    Use 3.5 bar, e.g. the mark on dial No. 5 of pump.Two
    Use 3.5 bar, e.g. the mark on dial No. 5 of pump.Two
    Ask Dr. Smith. Ask Dr. Jones.
    Ask Dr.\u{a0}Brown today.
    Ask Dr.\u{a0}Brown today.
    Say "Stop." Then wait... Say "Stop." Then wait.

    """
  expected = """
    Match           Paid    Old    New  Change
    100%             25%      0     22     +22
    95-99%           40%      0      0       0
    85-94%           60%      0      0       0
    75-84%           80%      0      0       0
    no match        100%     46     24     -22
    Words                    46     46       0
    Weighted words        46.00  29.50  -16.50
    Price                  4.60   2.95   -1.65

    Sentences that moved to a different rate: 4

    Line 2: was 12 words paid at 100%, now 12 words paid at 25%
      sentence                     Use 3.5 bar, e.g. the mark on dial No. 5 of pump.Two
      old match  none
      new match  100%  job line 1  Use 3.5 bar, e.g. the mark on dial No. 5 of pump.Two

    Line 3.3: was 2 words paid at 100%, now 2 words paid at 25%
      sentence                       Ask Dr.
      old match  none
      new match  100%  job line 3.1  Ask Dr.

    Line 5: was 4 words paid at 100%, now 4 words paid at 25%
      sentence                     Ask Dr.\u{a0}Brown today.
      old match  none
      new match  100%  job line 4  Ask Dr.\u{a0}Brown today.

    Line 6.2: was 4 words paid at 100%, now 4 words paid at 25%
      sentence                       Say "Stop." Then wait.
      old match  none
      new match  100%  job line 6.1  Say "Stop." Then wait...

    Sentences with the same rate and a different word count: 0

    """
  outcome = recount("job.txt --split --rate 0.10", [("job.txt", job)])
  expect outcome == CommandResult { stdout: expected }
}

test "the memory is cut too" with scenarios {
  job = """
    Close the lid. Press the <b>red</b> button twice. Wait for the green light to come on.

    """
  memory = """
    Close the lid.
    Press the red button twice. Wait for the amber light to come on.

    """
  expected = """
    Match           Paid    Old   New  Change
    100%             25%      3     8      +5
    95-99%           40%      0     0       0
    85-94%           60%      8     8       0
    75-84%           80%      0     0       0
    no match        100%      7     0      -7
    Words                    18    16      -2
    Weighted words        12.55  6.80   -5.75
    Price                  1.26  0.68   -0.58

    Sentences that moved to a different rate: 1

    Line 1.2: was 7 words paid at 100%, now 5 words paid at 25%
      sentence                          Press the <b>red</b> button twice.
      old match  none
      new match  100%  memory line 2.1  Press the red button twice.

    Sentences with the same rate and a different word count: 0

    """
  outcome = recount("job.txt --memory memory.txt --split --rate 0.10", [
    ("job.txt", job),
    ("memory.txt", memory),
  ])
  expect outcome == CommandResult { stdout: expected }
}

test "a segment is locked, and an entry usable, as a whole" with scenarios {
  units = """
    <trans-unit id="a" translate="no"><source>Drain the tank. Check the seal.</source></trans-unit>
    <trans-unit id="b"><source>Check the seal.
      Start the pump after the fan. Check the seal.</source><target>Eins. Zwei. Drei.</target></trans-unit>
    """
  entries = """
    <tu><tuv xml:lang="en"><seg>Check the seal. Drain the tank.</seg></tuv><tuv xml:lang="fr"><seg>Vérifiez le joint. Videz la cuve.</seg></tuv></tu>
    <tu><tuv xml:lang="en"><seg>Stand back. Start the fan after the pump.</seg></tuv><tuv xml:lang="de"><seg>Zurücktreten und den Lüfter nach der Pumpe starten.</seg></tuv></tu>
    """
  expected = """
    Match           Paid   Old   New  Change
    100%             25%     6     3      -3
    95-99%           40%     0     0       0
    85-94%           60%     0     0       0
    75-84%           80%     0     0       0
    no match        100%     6     9      +3
    Words                   12    12       0
    Weighted words        7.50  9.75   +2.25
    Price                 0.75  0.98   +0.23

    Sentences that moved to a different rate: 2

    Segment 2.2: was 6 words paid at 25%, now 6 words paid at 100%
      sentence                           Start the pump after the fan.
      old match  100%  memory entry 2.2  Start the fan after the pump.
      new match  none

    Segment 2.3: was 3 words paid at 100%, now 3 words paid at 25%
      sentence                          Check the seal.
      old match  none
      new match  100%  job segment 2.1  Check the seal.

    Sentences with the same rate and a different word count: 0

    """
  job = xliff_job(units, source: "en", target: "de")
  memory = tmx_memory(entries)
  outcome = recount("job.xlf --memory memory.tmx --split --rate 0.10", [
    ("job.xlf", job),
    ("memory.tmx", memory),
  ])
  expect outcome == CommandResult { stdout: expected }
}

test "with --split, codes and tags beside a stop change nothing in the new count" with scenarios {
  (source, line) = each(
    ("Stop now. Stop now.", "Stop now. Stop now."),
    ("<g>Stop now.</g>\n<g>Stop</g> now.", "<b>Stop now.</b> <a title='No. Go'>Stop</a> now."),
    ("Stop now.<x ctype='lb'/>Stop now.", "<li>Stop now.</li><li>Stop now.</li>"),
  )
  xml = "<xliff><file><trans-unit><source>{source}</source></trans-unit></file></xliff>"
  for name in ["job", "job.xlf"] {
    printed = recount("{name} --rate 1 --split", [("job", line), ("job.xlf", xml)]).stdout
    new_column = printed.lines()[1..9].map(row => row.words().list().reversed()[1])
    expect new_column == ["2", "0", "0", "0", "2", "4", "2.50", "2.50"]
  }
}

test "a job that ends in .mxliff is XLIFF" with scenarios {
  units = """
    <trans-unit id="1"><source>Open the valve slowly.</source>
      <target>Ventil langsam öffnen.</target></trans-unit>
    <trans-unit id="2"><source>Open the valve slowly.</source>
      <target>Ventil langsam öffnen.</target></trans-unit>
    """
  entries = """
    <tu><tuv xml:lang="en"><seg>Open the valve slowly.</seg></tuv>
      <tuv xml:lang="de-DE"><seg></seg></tuv></tu>
    <tu><tuv xml:lang="en"><seg>Open the valve slowly.</seg></tuv>
      <tuv xml:lang="fr"><seg>Ouvrez la vanne lentement.</seg></tuv></tu>
    """
  expected = """
    Match           Paid   Old   New  Change
    100%             25%     0     4      +4
    95-99%           40%     0     0       0
    85-94%           60%     0     0       0
    75-84%           80%     0     0       0
    no match        100%     8     4      -4
    Words                    8     8       0
    Weighted words        8.00  5.00   -3.00
    Price                 0.80  0.50   -0.30

    Sentences that moved to a different rate: 1

    Segment 2: was 4 words paid at 100%, now 4 words paid at 25%
      sentence                        Open the valve slowly.
      old match  none
      new match  100%  job segment 1  Open the valve slowly.

    Sentences with the same rate and a different word count: 0

    """
  job = xliff_job(units, source: "en")
  memory = tmx_memory(entries)
  outcome = recount("job.MXLIFF --memory memory.tmx --rate 0.10", [
    ("job.MXLIFF", job),
    ("memory.tmx", memory),
  ])
  expect outcome == CommandResult { stdout: expected }
}

test "a plain file may begin with another tag, or mention a root later" with scenarios {
  job = """
    <xliff:g id="n">5</xliff:g> files were copied.

    """
  memory = """
    Export <tmx> first. 5 files were copied.
    5 files were copied.

    """
  expected = """
    Match           Paid   Old   New  Change
    100%             25%     0     4      +4
    95-99%           40%     0     0       0
    85-94%           60%     0     0       0
    75-84%           80%     0     0       0
    no match        100%     6     0      -6
    Words                    6     4      -2
    Weighted words        6.00  1.00   -5.00
    Price                 0.60  0.10   -0.50

    Sentences that moved to a different rate: 1

    Line 1: was 6 words paid at 100%, now 4 words paid at 25%
      sentence                        <xliff:g id="n">5</xliff:g> files were copied.
      old match  none
      new match  100%  memory line 2  5 files were copied.

    Sentences with the same rate and a different word count: 0

    """
  outcome = recount("job.txt --memory memory.txt --rate 0.10 --split --split", [
    ("job.txt", job),
    ("memory.txt", memory),
  ])
  expect outcome == CommandResult { stdout: expected }
}
