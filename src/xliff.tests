fn billed(content: Str) -> List<(Int, Text)> {
  job = read("<xliff xmlns='urn:xliff' xmlns:my='my'>{content}</xliff>")
  job.billed().map(sentence => (sentence.line_number, sentence.text))
}

fn billed_in_unit(content: Str) -> List<(Int, Text)> {
  billed("<file><body><trans-unit>{content}</trans-unit></body></file>")
}

test "only a unit's own source is billed" {
  others = """
    <target><mrk mtype="seg">target</mrk></target><note>note</note><my:source>tool</my:source>
    <alt-trans><source>match</source><seg-source><mrk mtype="seg">match</mrk></seg-source></alt-trans>
    <my:history><trans-unit><source>old</source></trans-unit></my:history>
    """
  expect billed_in_unit("{others}<source>own</source>{others}") == [(1, "own")]
  expect billed_in_unit(others) == []
}

test "units are found in groups and binary units, and nowhere else" {
  unit = "<trans-unit><source>a</source></trans-unit>"
  file = "<file><header>{unit}</header><body><my:group>{unit}</my:group>"
    + "<group><note>{unit}</note><group/><group>{unit}</group></group>"
    + "<bin-unit translate='no'>{unit}</bin-unit></body></file>"
  expect billed(file + file) == [(1, "a"), (2, "a"), (3, "a"), (4, "a")]
}

test "the marks of a seg-source take the place of the source, if there are any" {
  marks = """
    <seg-source>between <g><mrk mtype="x"><mrk mtype="seg">a <g>b</g></mrk></mrk></g><x/>
    <mrk mtype="seg"/><mrk mtype="seg">c <mrk mtype="seg">d</mrk></mrk></seg-source>
    """
  expect billed_in_unit("<source>own</source>{marks}") == [(1, "a <g>b</g>"), (3, "c d")]
  expect billed_in_unit("{marks}<source>own</source>") == [(1, "a <g>b</g>"), (3, "c d")]

  unmarked = each("", "a <mrk mtype='term'>b</mrk>", "<ph><sub><mrk mtype='seg'>a</mrk></sub></ph>")
  expect billed_in_unit("<source>own</source><seg-source>{unmarked}</seg-source>") == [(1, "own")]
}

test "XLIFF 2 bills the source of each segment, and nothing else" {
  file = """
    <file><skeleton><segment><source>skeleton</source></segment></skeleton><group><unit>
      <my:matches><my:match><source>match</source><target>target</target></my:match></my:matches>
      <notes><note>note</note></notes><originalData><data>data</data></originalData>
      <segment><source>a</source><target>target</target></segment>
      <ignorable><source>ignorable</source></ignorable>
      <segment translate="no"><source><mrk translate="no">b</mrk></source></segment>
    </unit></group></file>
    """
  expect billed(file) == [(1, "a"), (2, "b")]
}

test "the nearest translate attribute decides whether a segment is locked" {
  said = List.filled_by(4, _ => Text(each("", "translate='yes'", "translate='no'")))
  body = each("body", "group")
  unit = if body == "body" {
    "<trans-unit {said[3]}><source>a</source></trans-unit>"
  } else {
    "<unit {said[3]}><segment><source>a</source></segment></unit>"
  }

  groups = "<group {said[1]}><group {said[2]}>{unit}</group></group>"
  next = "<file><unit my:translate='no'><segment><source>b</source></segment></unit></file>"
  is_locked = said.last_where(text => not text.is_empty()) is some("translate='no'")
  expect billed("<file {said[0]}><{body}>{groups}</{body}></file>{next}")
    == if is_locked { [(2, "b")] } else { [(1, "a"), (2, "b")] }
}

// The languages of a job whose files each declare one of these.
fn languages_of(attribute: Str, tags: [Str]) -> Languages {
  files = tags.map(tag => "<file {attribute}='{tag}'/>").join("")
  read("<xliff><file/>{files}</xliff>").languages
}

test "a job has the most specific of the languages that it declares" {
  expect read("<xliff srcLang='en' trgLang='fr'><file/></xliff>").languages
    == Languages { source: "en", target: "fr" }
  expect languages_of("source-language", [""]) == Languages {}
  expect languages_of("source-language", ["en", "en-US", "", "EN"]) == Languages { source: "en-US" }
  expect languages_of("target-language", ["de-AT", "de"]) == Languages { target: "de-AT" }
}

test "a job is refused if any two of its files declare languages that don't match" {
  attribute = each("source-language", "target-language")
  expect languages_of(attribute, ["en", "de"]) fails Problem { .. }
  expect languages_of(attribute, ["en", "en-US", "en-GB"]) fails Problem { .. }
  expect languages_of(attribute, ["en-US", "en", "en-GB"]) fails Problem { .. }
}
