// What the command refuses, and how it says so.
import server/scenarios { CommandResult }
import ../main {
  Files, expect_refusal, recount, tmx_doctype, tmx_memory, xliff_job, xml_declaration,
}
import ../xml_drafts { Dialect, Encoding, Entries, Preambles, Units }

// Options.

test "a bad rate or file is refused" with scenarios {
  files: Files = [("job", "Stop.\n"), ("latin1", [0xa3])]
  for arguments in [
    "job",
    "job --rate=-0.1",
    "job --rate free",
    "job --rate 0.0000001",
    "latin1 --rate 1",
    "job --rate 1 --memory latin1",
  ] {
    expect_refusal(recount(arguments, files))
  }

  expect recount("job --rate 1 --memory x", files)
    == CommandResult { exit_code: 2, stderr: "recount: \"x\": no such file or folder\n" }
}

test "a second memory or rate is refused" with scenarios {
  sentence = "Open the valve slowly.\n"
  files: Files = [("job.txt", sentence), ("a.txt", sentence), ("b.txt", "Close the lid.\n")]
  expect_refusal(recount("job.txt --memory a.txt --memory=b.txt --rate 0.10", files), "--memory")
  expect_refusal(recount("job.txt --rate 0.10 --rate 0.10", files), "--rate")
}

test "an option's value can't be given twice, however it's written, and --split can"
    with scenarios {
  files: Files = [("job", "Go. Stop."), ("memory", "Stop. Go.")]
  once = "job --split --memory memory --rate 1 --from en --to de"
  quoted = recount(once, files)
  expect quoted.exit_code == 0
  expect recount("--split {once} --split", files) == quoted
  for (option, value) in [
    ("--memory", "memory"),
    ("--memory", "job"),
    ("--rate", "1"),
    ("--rate", "2"),
    ("--from", "en"),
    ("--from", "fr"),
    ("--to", "de"),
    ("--to", "fr"),
  ] {
    for again in ["{option} {value}", "{option}={value}"] {
      expect_refusal(recount("{again} {once}", files), option)
      expect_refusal(recount("{once} {again}", files), option)
    }
  }

  expect_refusal(recount("{once} --to=", files), "--to")
  expect_refusal(recount("--from= {once}", files), "--from")
}

test "--split takes no value" with scenarios {
  expect_refusal(recount("job --rate 1 --split=yes", [("job", "Stop.")]), "--split")
}

test "a price that's too large is refused" with scenarios {
  expect recount("job --rate 9000000000000", [("job", "a ".repeat(20_000))])
    == CommandResult { exit_code: 1, stderr: "recount: the price is too large to hold\n" }
}

// Files that can't be read as their names say.

test "a memory in UTF-16 is refused, even with no byte-order mark" with scenarios {
  memory = "S\u{0}t\u{0}o\u{0}p\u{0}.\u{0}\n\u{0}"
  expect_refusal(recount("job --rate 1 --memory memory", [("job", "Stop.\n"), ("memory", memory)]))
}

test "an XLIFF job that's cut short is refused" with scenarios {
  units = `<trans-unit id="1"><source>Open the valve.</source></trans-unit>`
  job = xliff_job(units).cut_text("</body>").0
  expect_refusal(recount("cut.xlf --rate 0.10", [("cut.xlf", job)]), "cut.xlf")
}

test "a memory that can't be used is named" with scenarios {
  memory = each(
    "<tmx><header srclang='en'/><body>",
    "<xliff/>",
    "<tmx/>",
    "<tmx><header srclang='en'/><body><tu/></body></tmx>",
  )
  files: Files = [("job", "Stop."), ("old.tmx", memory)]
  expect_refusal(recount("job --memory old.tmx --rate 1", files), "old.tmx")
}

// Files with the wrong names.

test "a job that's named as TMX, or a memory as XLIFF, is refused" with scenarios {
  content = each("<xliff/>", "<tmx><header srclang='en'/></tmx>", "Stop.")
  files: Files = [("job", "Stop."), ("a.tmx", content), ("a.xlf", content)]
  expect recount("a.tmx --rate 1", files)
    == CommandResult { exit_code: 2, stderr: "recount: a.tmx: a job can't be TMX\n" }
  expect recount("job --memory a.xlf --rate 1", files)
    == CommandResult { exit_code: 2, stderr: "recount: a.xlf: a memory can't be XLIFF\n" }
}

test "an empty TMX memory is refused as a job" with scenarios {
  job = `<tmx version="1.4"><header srclang="en"/><body/></tmx>`
  expect_refusal(recount("job.tmx --rate 0.10", [("job.tmx", job)]), "job.tmx")
}

test "XLIFF under another name is refused" with scenarios {
  units = """
    <trans-unit id="1"><source>Open the valve slowly.</source>
      <target>Ventil langsam öffnen.</target></trans-unit>
    """
  job = xliff_job(units, source: "en", prolog: "\u{feff}{xml_declaration}<!-- exported -->\n")
  expect_refusal(recount("job.xml --rate 0.10", [("job.xml", job)]), "job.xml")
}

test "TMX under another name is refused" with scenarios {
  units = """
    <trans-unit id="1"><source>Open the valve slowly.</source>
      <target>Ventil langsam öffnen.</target></trans-unit>
    """
  entries = `<tu><tuv xml:lang="en"><seg>Open the valve slowly.</seg></tuv></tu>`
  job = xliff_job(units, source: "en")
  memory = tmx_memory(entries, prolog: tmx_doctype)
  outcome =
    recount("job.txlf --memory memory.xml --rate 0.10", [("job.txlf", job), ("memory.xml", memory)])
  expect_refusal(outcome, "memory.xml")
}

test "whatever its name, XLIFF or TMX is read as that or refused, and never as plain text" (
  memory: Entries,
  job: Units,
  dialect: Dialect,
  preambles: Preambles,
  has_prefix: Bool,
  encoding: Encoding?,
) with scenarios {
  for (option, root, ending, xml) in [
    ("", "xliff", ".xlf", xml_drafts.xliff(job, dialect)),
    ("job --from en --memory ", "tmx", ".tmx", xml_drafts.tmx(memory)),
  ] {
    text = preambles.map(preamble => preamble.text).join("")
      + if has_prefix { xml_drafts.prefixed(xml, root) } else { xml }
    bytes = (encoding else :utf8).encode(if encoding is none { "\u{feff}{text}" } else { text })
    right = recount("{option}a{ending} --rate 1", [("job", "w0 w1 w2 w3"), ("a{ending}", bytes)])
    for name in ["a.mxliff", "a.TXLF", "a.xml", "a.txt", "a{ending}.bak", "unnamed"] {
      outcome = recount("{option}{name} --rate 1", [("job", "w0 w1 w2 w3"), (name, bytes)])
      if name is not "a.mxliff" | "a.TXLF" {
        expect_refusal(outcome, name)
        expect_refusal(outcome, "end in {ending}")
      } else if root == "xliff" {
        expect outcome.exit_code == right.exit_code and outcome.stdout == right.stdout
      } else {
        expect_refusal(outcome, "a memory can't be XLIFF")
      }
    }
  }
}

// Languages.

test "a job whose files disagree on a language is refused, even with no memory" with scenarios {
  job = "<xliff><file target-language='de'/><file target-language='fr'/></xliff>"
  expect_refusal(recount("two.xlf --rate 1", [("two.xlf", job)]), "two.xlf")
}

test "a job whose files agree on just their source language is refused" with scenarios {
  job = """
    <xliff version="1.2">
    <file source-language="en" target-language="de"><body/></file>
    <file source-language="en" target-language="fr"><body/></file>
    </xliff>

    """
  expect_refusal(recount("two.xlf --rate 0.10", [("two.xlf", job)]), "two.xlf")
}

test "a memory whose source language is unknown is refused" with scenarios {
  job = """
    Open the valve.

    """
  entries = """
    <tu>
      <tuv xml:lang="en-US"><seg>Open the valve.</seg></tuv>
      <tuv xml:lang="fr-FR"><seg>Ouvrez la vanne.</seg></tuv></tu>
    """
  memory = tmx_memory(entries, source: "*all*")
  outcome =
    recount("job.txt --memory memory.tmx --rate 0.10", [("job.txt", job), ("memory.tmx", memory)])
  expect_refusal(outcome, "--from")
}

test "a memory with no entry in both of the job's languages is refused" with scenarios {
  units = `<trans-unit id="1"><source>Open the valve slowly.</source></trans-unit>`
  entries = """
    <tu><tuv xml:lang="en"><seg>Open the valve slowly.</seg></tuv>
      <tuv xml:lang="zh-Hans-CN"><seg>慢慢打开阀门。</seg></tuv></tu>
    <tu><tuv xml:lang="fr"><seg>Ouvrez.</seg></tuv>
      <tuv xml:lang="zh-CN"><seg>打开。</seg></tuv></tu>
    """
  job = xliff_job(units, source: "en", target: "zh-CN")
  memory = tmx_memory(entries)
  outcome =
    recount("job.xlf --memory memory.tmx --rate 0.10", [("job.xlf", job), ("memory.tmx", memory)])
  expect_refusal(outcome, "--to")
}

test "a memory with nothing in the language of --to is refused, and named" with scenarios {
  memory = "<tmx><header srclang='en'/><body><tu><tuv xml:lang='en'><seg>Stop.</seg></tuv>"
    + "<tuv xml:lang='de-DE'><seg>Halt.</seg></tuv></tu></body></tmx>"
  outcome =
    recount("job --memory old.tmx --to ger --rate 1", [("job", "Stop."), ("old.tmx", memory)])
  expect_refusal(outcome, "old.tmx")
  expect_refusal(outcome, "--to")
}
