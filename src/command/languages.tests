// Which languages a TMX memory is read in. refusals.tests has those that it's refused for.
import server/scenarios { CommandResult }
import ../main { Files, recount, tmx_memory, xliff_job }

test "options give the languages of a plain job" with scenarios {
  job = """
    Open the valve.
    Close the lid.
    Turn off the pump.
    Rinse the filter.

    """
  entries = """
    <tu>
      <tuv xml:lang="en-US"><seg>Open the valve.</seg></tuv>
      <tuv xml:lang="fr-FR"><seg>Ouvrez la vanne.</seg></tuv></tu>
    <tu>
      <tuv xml:lang="en-US"><seg>Close the lid.</seg></tuv>
      <tuv xml:lang="de-DE"><seg> <ph>&lt;b&gt;</ph> </seg></tuv></tu>
    <tu>
      <tuv xml:lang="en-GB"><seg>Turn off the pump.</seg></tuv>
      <tuv xml:lang="de-DE"><seg>Pumpe ausschalten.</seg></tuv></tu>
    <tu>
      <tuv xml:lang="en"><seg>Rinse the <hi>filter</hi>.</seg></tuv>
      <tuv xml:lang="fr-FR"><seg>Rincez le filtre.</seg></tuv>
      <tuv xml:lang="de-AT"><seg>Filter spülen.</seg></tuv></tu>
    """
  expected = """
    Match           Paid    Old    New  Change
    100%             25%      0      3      +3
    95-99%           40%      0      0       0
    85-94%           60%      0      0       0
    75-84%           80%      0      0       0
    no match        100%     13     10      -3
    Words                    13     13       0
    Weighted words        13.00  10.75   -2.25
    Price                  1.30   1.08   -0.22

    Sentences that moved to a different rate: 1

    Line 4: was 3 words paid at 100%, now 3 words paid at 25%
      sentence                         Rinse the filter.
      old match  none
      new match  100%  memory entry 4  Rinse the <g>filter</g>.

    Sentences with the same rate and a different word count: 0

    """
  memory = tmx_memory(entries, source: "*all*")
  outcome = recount("job.txt --memory memory.TMX --from en-US --to de --rate 0.10", [
    ("job.txt", job),
    ("memory.TMX", memory),
  ])
  expect outcome == CommandResult { stdout: expected }
}

test "the job's languages come before the memory's header" with scenarios {
  units = """
    <trans-unit id="1"><source>Ventil <g id="1">jetzt</g> öffnen.</source></trans-unit>
    <trans-unit id="2"><source>Deckel jetzt schließen.</source></trans-unit>
    """
  entries = """
    <tu>
      <tuv xml:lang="en-US"><seg>Close the lid now.</seg></tuv>
      <tuv xml:lang="de-DE"><seg>Deckel jetzt schließen.</seg></tuv></tu>
    <tu>
      <tuv xml:lang="en-US"><seg>Open the valve now.</seg></tuv>
      <tuv xml:lang="de-DE"><seg>Ventil jetzt öffnen.</seg></tuv>
      <tuv xml:lang="fr-FR"><seg>Ouvrez la vanne.</seg></tuv></tu>
    """
  expected = """
    Match           Paid   Old   New  Change
    100%             25%     0     3      +3
    95-99%           40%     0     0       0
    85-94%           60%     0     0       0
    75-84%           80%     0     0       0
    no match        100%     8     3      -5
    Words                    8     6      -2
    Weighted words        8.00  3.75   -4.25
    Price                 0.80  0.38   -0.42

    Sentences that moved to a different rate: 1

    Segment 1: was 5 words paid at 100%, now 3 words paid at 25%
      sentence                         Ventil <g>jetzt</g> öffnen.
      old match  none
      new match  100%  memory entry 2  Ventil jetzt öffnen.

    Sentences with the same rate and a different word count: 0

    """
  job = xliff_job(units, source: "de", target: "fr")
  memory = tmx_memory(entries, source: "en-US")
  outcome =
    recount("job.xlf --memory memory.tmx --rate 0.10", [("job.xlf", job), ("memory.tmx", memory)])
  expect outcome == CommandResult { stdout: expected }
}

test "each option comes before the job's language, and only a TMX memory heeds it" with scenarios {
  job = "<xliff srcLang='en' trgLang='de'><file><unit><segment><source>Stop<x/></source>"
    + "</segment></unit></file></xliff>"
  entries = [("en", "de"), ("en", "fr"), ("nl", "de"), ("nl", "fr")].map(((source, target)) => {
    "<tu><tuv xml:lang='{source}'><seg>Stop</seg></tuv>"
      + "<tuv xml:lang='{target}'><seg>a</seg></tuv></tu>"
  })

  memory = "<tmx><body>{entries.join("")}</body></tmx>"
  files: Files = [("job.xlf", job), ("memory.tmx", memory), ("memory", "Stop")]
  for at, options in ["--from= --to=", "--to fr", "--from nl", "--from NL-be --to fr"] {
    expect recount("job.xlf --memory memory.tmx --rate 1 {options}", files).stdout
      .contains("new match  100%  memory entry {at + 1}  Stop\n")
    expect recount("job.xlf --memory memory --rate 1 {options}", files).stdout
      .contains("new match  100%  memory line 1  Stop\n")
  }
}
