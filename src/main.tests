// What the tests in command/ share. They run the real main, with the real Python module, on a
// simulated machine.
import server/scenarios { CommandResult, run_command }

// Each file's name and content.
pub type Files = List<(Str, [u8])>

// Runs the command on a new machine that has just these files.
pub fn recount(arguments: Str, files: Files) -> CommandResult {
  var outcome = CommandResult {}
  scenarios.run(main, autostart: false, files: files, () => outcome = run_command(arguments))
  outcome
}

pub fn expect_refusal(outcome: CommandResult, mention: Str = "") {
  expect outcome.exit_code == 2 and outcome.stdout == ""
  expect outcome.stderr.starts_with("recount: ") and outcome.stderr.contains(mention)
}

// A report without the spaces that line up its columns.
pub fn squeezed(printed: Str) -> Text {
  printed.lines().map(line => line.words().list().join(" ") + "\n").join("")
}

pub const xml_declaration = `<?xml version="1.0" encoding="UTF-8"?>` + "\n"
pub const tmx_doctype = `<!DOCTYPE tmx SYSTEM "tmx14.dtd">` + "\n"

// An XLIFF 1.2 file that holds these units.
pub fn xliff_job(
  units: Str,
  source: Str = "en-US",
  target: Str = "de-DE",
  prolog: Str = xml_declaration,
) -> Text {
  """
    {prolog}<xliff version="1.2" xmlns="urn:oasis:names:tc:xliff:document:1.2"><file
      original="manual.html" datatype="html"
      source-language="{source}" target-language="{target}"><body>
    {units}
    </body></file>
    </xliff>

    """
}

// A TMX file that holds these entries. `source` is the language that its header gives.
pub fn tmx_memory(entries: Str, source: Str = "en", prolog: Str = xml_declaration) -> Text {
  """
    {prolog}<tmx version="1.4">
    <header srclang="{source}" segtype="sentence" datatype="html"/>
    <body>
    {entries}
    </body>
    </tmx>

    """
}
