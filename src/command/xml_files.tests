// Which files are XLIFF and TMX, and what's billed and matched in them.
import server/scenarios { CommandResult }
import ../main {
  expect_refusal, recount, squeezed, tmx_doctype, tmx_memory, xliff_job, xml_declaration,
}
import ../xml_drafts { Dialect, Encoding, Entries, Units }

test "a job that ends in .mxliff is XLIFF" with scenarios {
  units = """
    <trans-unit id="1"><source>Open the valve slowly.</source>
      <target>Ventil langsam öffnen.</target></trans-unit>
    <trans-unit id="2"><source>Open the valve slowly.</source>
      <target>Ventil langsam öffnen.</target></trans-unit>
    """
  entries = """
    <tu><tuv xml:lang="en"><seg>Open the valve slowly.</seg></tuv>
      <tuv xml:lang="de-DE"><seg></seg></tuv></tu>
    <tu><tuv xml:lang="en"><seg>Open the valve slowly.</seg></tuv>
      <tuv xml:lang="fr"><seg>Ouvrez la vanne lentement.</seg></tuv></tu>
    """
  expected = """
    Match           Paid   Old   New  Change
    100%             25%     0     4      +4
    95-99%           40%     0     0       0
    85-94%           60%     0     0       0
    75-84%           80%     0     0       0
    no match        100%     8     4      -4
    Words                    8     8       0
    Weighted words        8.00  5.00   -3.00
    Price                 0.80  0.50   -0.30

    Sentences that moved to a different rate: 1

    Segment 2: was 4 words paid at 100%, now 4 words paid at 25%
      sentence                        Open the valve slowly.
      old match  none
      new match  100%  job segment 1  Open the valve slowly.

    Sentences with the same rate and a different word count: 0

    """
  job = xliff_job(units, source: "en")
  memory = tmx_memory(entries)
  outcome = recount("job.MXLIFF --memory memory.tmx --rate 0.10", [
    ("job.MXLIFF", job),
    ("memory.tmx", memory),
  ])
  expect outcome == CommandResult { stdout: expected }
}

test "a plain file may begin with another tag, or mention a root later" with scenarios {
  job = """
    <xliff:g id="n">5</xliff:g> files were copied.

    """
  memory = """
    Export <tmx> first. 5 files were copied.
    5 files were copied.

    """
  expected = """
    Match           Paid   Old   New  Change
    100%             25%     0     4      +4
    95-99%           40%     0     0       0
    85-94%           60%     0     0       0
    75-84%           80%     0     0       0
    no match        100%     6     0      -6
    Words                    6     4      -2
    Weighted words        6.00  1.00   -5.00
    Price                 0.60  0.10   -0.50

    Sentences that moved to a different rate: 1

    Line 1: was 6 words paid at 100%, now 4 words paid at 25%
      sentence                        <xliff:g id="n">5</xliff:g> files were copied.
      old match  none
      new match  100%  memory line 2  5 files were copied.

    Sentences with the same rate and a different word count: 0

    """
  outcome = recount("job.txt --memory memory.txt --rate 0.10 --split --split", [
    ("job.txt", job),
    ("memory.txt", memory),
  ])
  expect outcome == CommandResult { stdout: expected }
}

test "targets, notes and suggested matches aren't billed" with scenarios {
  units = """
    <trans-unit id="a">
      <source>Press <g id="1" ctype="bold">Start</g> to begin the cycle.</source>
      <target>Drücken Sie Start.</target>
      <note>Keep this short.</note></trans-unit>
    <trans-unit id="b">
      <source>Rinse the filter in warm water once a week.</source>
      <alt-trans><source>Rinse the filter.</source>
      <target>Filter spülen.</target></alt-trans></trans-unit>
    <trans-unit id="c"><source>Rinse the filter in warm
        water once a month.</source></trans-unit>
    """
  entries = """
    <tu>
      <tuv xml:lang="en-US"><seg>Close the lid.</seg></tuv>
      <tuv xml:lang="de-DE"><seg>Deckel schließen.</seg></tuv></tu>
    <tu>
      <note>Checked by the client.</note>
      <tuv xml:lang="de-DE"><seg>Mit Start beginnt der Zyklus.</seg></tuv>
      <tuv xml:lang="EN-us"><seg>Press Start to begin the cycle.</seg></tuv></tu>
    """
  expected = """
    Match           Paid    Old    New  Change
    100%             25%      0      6      +6
    95-99%           40%      0      0       0
    85-94%           60%      0      9      +9
    75-84%           80%      8      0      -8
    no match        100%     18      9      -9
    Words                    26     24      -2
    Weighted words        24.40  15.90   -8.50
    Price                  2.93   1.91   -1.02

    Sentences that moved to a different rate: 2

    Segment 1: was 8 words paid at 80%, now 6 words paid at 25%
      sentence                         Press <g>Start</g> to begin the cycle.
      old match   75%  memory entry 2  Press Start to begin the cycle.
      new match  100%  memory entry 2  Press Start to begin the cycle.

    Segment 3: was 9 words paid at 100%, now 9 words paid at 60%
      sentence                        Rinse the filter in warm water once a month.
      old match  none
      new match   88%  job segment 2  Rinse the filter in warm water once a week.

    Sentences with the same rate and a different word count: 0

    """
  job = xliff_job(units)
  memory = tmx_memory(entries, source: "en-US", prolog: xml_declaration + tmx_doctype)
  outcome =
    recount("job.xlf --memory memory.tmx --rate 0.12", [("job.xlf", job), ("memory.tmx", memory)])
  expect outcome == CommandResult { stdout: expected }
}

test "locked segments take numbers, and are neither billed nor matched" with scenarios {
  units = """
    <group translate="no">
    <trans-unit id="1"><source>Open the valve.</source></trans-unit>
    <trans-unit id="2" translate="yes">
      <source>Open the valve. Close the lid.</source>
      <seg-source><g id="1"><mrk mtype="seg" mid="1">Open the valve.</mrk> <mrk mtype="seg" mid="2">Close the <mrk mtype="term">lid</mrk>.</mrk></g></seg-source>
      <target><mrk mtype="seg" mid="1">Ventil öffnen.</mrk></target></trans-unit>
    </group>
    <trans-unit id="3"><source/></trans-unit>
    <trans-unit id="4"><source>Open the valve.</source></trans-unit>
    <trans-unit id="5" translate="no"><source>Close the lid.</source></trans-unit>
    <trans-unit id="6"><source>Close the lid!</source></trans-unit>
    """
  expected = """
    Match           Paid    Old   New  Change
    100%             25%      0     6      +6
    95-99%           40%      0     0       0
    85-94%           60%      0     0       0
    75-84%           80%      0     0       0
    no match        100%     12     6      -6
    Words                    12    12       0
    Weighted words        12.00  7.50   -4.50
    Price                  1.20  0.75   -0.45

    Sentences that moved to a different rate: 2

    Segment 5: was 3 words paid at 100%, now 3 words paid at 25%
      sentence                        Open the valve.
      old match  none
      new match  100%  job segment 2  Open the valve.

    Segment 7: was 3 words paid at 100%, now 3 words paid at 25%
      sentence                        Close the lid!
      old match  none
      new match  100%  job segment 3  Close the lid.

    Sentences with the same rate and a different word count: 0

    """
  job = xliff_job(units)
  outcome = recount("JOB.SDLXLIFF --rate 0.10", [("JOB.SDLXLIFF", job)])
  expect outcome == CommandResult { stdout: expected }
}

test "an approved segment is billed, and an entry that copies its source earns a discount"
    with scenarios {
  job = """
    <xliff version="1.2"><file source-language="en" target-language="de"><body>
    <trans-unit id="1" approved="yes"><source>Open the <g id="1">valve</g>.</source><target state="final">Ventil öffnen.</target></trans-unit>
    </body></file></xliff>

    """
  memory = """
    <tmx version="1.1"><header srclang="en"/><body>
    <tu><tuv lang="EN"><seg>Open the valve.</seg></tuv><tuv lang="DE"><seg>Open the valve.</seg></tuv></tu>
    </body></tmx>

    """
  expected = """
    Match           Paid   Old   New  Change
    100%             25%     0     3      +3
    95-99%           40%     0     0       0
    85-94%           60%     0     0       0
    75-84%           80%     0     0       0
    no match        100%     5     0      -5
    Words                    5     3      -2
    Weighted words        5.00  0.75   -4.25
    Price                 0.50  0.08   -0.42

    Sentences that moved to a different rate: 1

    Segment 1: was 5 words paid at 100%, now 3 words paid at 25%
      sentence                         Open the <g>valve</g>.
      old match  none
      new match  100%  memory entry 1  Open the valve.

    Sentences with the same rate and a different word count: 0

    """
  outcome =
    recount("job.xlf --memory memory.tmx --rate 0.10", [("job.xlf", job), ("memory.tmx", memory)])
  expect outcome == CommandResult { stdout: expected }
}

test "XLIFF with no segment costs nothing" with scenarios {
  job =
    `<xliff version="1.2"><file source-language="en" target-language="de"><body/></file></xliff>`
  expected = """
    Match           Paid   Old   New  Change
    100%             25%     0     0       0
    95-99%           40%     0     0       0
    85-94%           60%     0     0       0
    75-84%           80%     0     0       0
    no match        100%     0     0       0
    Words                    0     0       0
    Weighted words        0.00  0.00    0.00
    Price                 0.00  0.00    0.00

    Sentences that moved to a different rate: 0

    Sentences with the same rate and a different word count: 0

    """
  outcome = recount("job.xlf --rate 0.10", [("job.xlf", job)])
  expect outcome == CommandResult { stdout: expected }
}

test "codes become tags, in the job and in the memory" with scenarios {
  units = """
    <trans-unit id="1">
      <source>Ask <bpt id="1">&lt;a href="rd.html"&gt;</bpt>R&amp;D<ept id="1">&lt;/a&gt;</ept> at the caf&#233;<!-- or the desk --><ph id="2">\{image: <sub>a cup of tea</sub>}</ph></source>
    </trans-unit>
    <trans-unit id="2">
      <source>One<ph id="1">&lt;/b&gt;&lt;BR /&gt;</ph>two<x id="2" ctype="lb"/>thr<x id="3"/>ee</source>
    </trans-unit>
    <trans-unit id="3">
      <source><![CDATA[Dear <b>Ann</b>, sign <your name> here]]></source>
    </trans-unit>
    """
  entries = """
    <tu>
      <tuv xml:lang="en"><seg>Ask <hi>R&amp;D</hi> at the café</seg></tuv>
      <tuv xml:lang="de"><seg>Fragen Sie im Café</seg></tuv></tu>
    <tu>
      <tuv xml:lang="en"><seg>One<ph type="lb"/>two three</seg></tuv>
      <tuv xml:lang="de"><seg>Eins zwei drei</seg></tuv></tu>
    """
  expected = """
    Match           Paid    Old   New  Change
    100%             25%      0     8      +8
    95-99%           40%      0     0       0
    85-94%           60%      8     0      -8
    75-84%           80%      0     0       0
    no match        100%     14     6      -8
    Words                    22    14      -8
    Weighted words        18.80  8.00  -10.80
    Price                  1.88  0.80   -1.08

    Sentences that moved to a different rate: 2

    Segment 1: was 8 words paid at 60%, now 5 words paid at 25%
      sentence                         Ask <g>R&D</g> at the café<x/>
      old match   87%  memory entry 1  Ask <g>R&D</g> at the café
      new match  100%  memory entry 1  Ask <g>R&D</g> at the café

    Segment 2: was 7 words paid at 100%, now 3 words paid at 25%
      sentence                         One<br/>two<br/>thr<x/>ee
      old match  none
      new match  100%  memory entry 2  One<br/>two three

    Sentences with the same rate and a different word count: 1

    Segment 3: was 7 words paid at 100%, now 6 words paid at 100%
      sentence           Dear <b>Ann</b>, sign <your name> here
      old match  none
      new match  none

    """
  job = xliff_job(units)
  memory = tmx_memory(entries)
  outcome =
    recount("job.xlf --memory memory.tmx --rate 0.10", [("job.xlf", job), ("memory.tmx", memory)])
  expect outcome == CommandResult { stdout: expected }
}

test "an XLIFF 2 job is matched with a plain memory" with scenarios {
  job = """
    <?xml version="1.0" encoding="UTF-8"?>
    <xliff version="2.0" xmlns="urn:oasis:names:tc:xliff:document:2.0" srcLang="en" trgLang="fr">
    <file id="f">
    <unit id="1">
      <notes><note>From the cover.</note></notes>
      <segment><source>Open the val<pc id="1">ve</pc>.</source>
      <target>Ouvrez la vanne.</target></segment>
      <ignorable><source> not billed </source></ignorable>
      <segment><source>Name<ph id="2" type="fmt" subType="xlf:lb"/>Address<ph id="3"/></source></segment></unit>
    <unit id="2" translate="no"><segment><source>Model 300 Pro</source></segment></unit>
    <unit id="3">
      <segment><source><sc id="4"/>Name address<ec startRef="4"/></source></segment></unit>
    </file>
    </xliff>

    """
  memory = """

    Open the valve.

    """
  expected = """
    Match           Paid    Old   New  Change
    100%             25%      0     5      +5
    95-99%           40%      0     0       0
    85-94%           60%      0     0       0
    75-84%           80%      0     0       0
    no match        100%     14     2     -12
    Words                    14     7      -7
    Weighted words        14.00  3.25  -10.75
    Price                  1.40  0.33   -1.07

    Sentences that moved to a different rate: 2

    Segment 1: was 6 words paid at 100%, now 3 words paid at 25%
      sentence                        Open the val<g>ve</g>.
      old match  none
      new match  100%  memory line 2  Open the valve.

    Segment 4: was 4 words paid at 100%, now 2 words paid at 25%
      sentence                        <g>Name address</g>
      old match  none
      new match  100%  job segment 2  Name<br/>Address<x/>

    Sentences with the same rate and a different word count: 1

    Segment 2: was 4 words paid at 100%, now 2 words paid at 100%
      sentence           Name<br/>Address<x/>
      old match  none
      new match  none

    """
  outcome = recount("job.xliff --memory memory.txt --rate 0.10", [
    ("job.xliff", job),
    ("memory.txt", memory),
  ])
  expect outcome == CommandResult { stdout: expected }
}

test "XLIFF and TMX get the report of plain files of their unlocked segments and usable entries" (
  memory: Entries,
  job: Units,
  dialect: Dialect,
  encodings: (Encoding, Encoding),
) with scenarios {
  from_plain = recount("job --memory memory --rate 0.125", [
    ("job", xml_drafts.plain_job(job)),
    ("memory", xml_drafts.plain_memory(memory)),
  ])
  from_xml = recount("job.xlf --memory memory.tmx --rate 0.125", [
    ("job.xlf", encodings.1.encode(xml_drafts.xliff(job, dialect))),
    ("memory.tmx", encodings.0.encode(xml_drafts.tmx(memory))),
  ])
  if not memory.is_empty() and memory.all(entry => entry.translation is :other_language) {
    expect_refusal(from_xml, "--to")
    return
  }

  expect from_xml.exit_code == 0 and from_xml.stderr == ""
  expect squeezed(from_xml.stdout)
    == squeezed(from_plain.stdout)
      .replace("\nLine ", "\nSegment ")
      .replace("job line", "job segment")
      .replace("memory line", "memory entry")
}
