fn usable(header: Str, body: Str, wanted: Languages) -> List<(Int, Text)> {
  memory = read("<tmx><header {header}><note>note</note></header><body>{body}</body></tmx>")
  memory.usable(wanted).map(sentence => (sentence.line_number, sentence.text))
}

fn tu(variants: [(Str, Str)]) -> Text {
  written = variants.map(((language, content)) => {
    "<tuv xml:lang='{language}'><note>note</note><seg>{content}</seg><prop>prop</prop></tuv>"
  })

  "<tu srclang='fr'><note>note</note>{written.join("")}</tu>"
}

const en_de = Languages { source: "en", target: "de" }

test "an entry's sentence is its first in the source language" {
  body = tu([("de", "a"), ("EN-gb", "b"), ("en", "c")]) + tu([("en", ""), ("en", "d"), ("de", "e")])
  expect usable("", body, en_de) == [(1, "b")]
}

test "an entry is usable only if it has a word in the target language" {
  body = "<tu/><note/>"
    + tu([("en", "a")])
    + tu([("en", "b"), ("fr", "mot")])
    + tu([("en", "c"), ("de", " € … &lt;b&gt;<ph>Wort</ph>")])
    + tu([("de", "Wort")])
    + "<tu><tuv xml:lang='en'><seg>d</seg></tuv><tuv xml:lang='de'><note>Wort</note></tuv></tu>"
    + tu([("de", ""), ("en", "e"), ("de-AT", "5")])
  expect usable("", body, en_de) == [(7, "e")]
  expect usable("", body, Languages { source: "en" }) == [(3, "b"), (7, "e")]
}

test "a sentence isn't its own translation, even if it's in both languages" {
  body = tu([("en", "a")]) + tu([("en", "b"), ("en-GB", "c")]) + tu([("en-GB", "d"), ("en", "e")])
  expect usable("", body, Languages { source: "en-US", target: "en-GB" }) == [(2, "b"), (3, "e")]
}

test "the header gives the source language, unless it's known already" {
  body = tu([("en", "a"), ("de", "b")])
  expect usable("srclang='de'", body, Languages {}) == [(1, "b")]
  expect usable("srclang='de'", body, en_de) == [(1, "a")]
}

test "old TMX has lang for xml:lang" {
  body = "<tu><tuv lang='EN'><seg>a</seg></tuv><tuv lang='DE'><seg>b</seg></tuv></tu>"
  expect usable("", body, en_de) == [(1, "a")]
}

test "a memory whose source language is unknown is refused, even if it's empty" {
  header = each("", "srclang=''", "srclang='*all*'", "srclang='*ALL*'")
  expect usable(header, each("", tu([("en", "a"), ("de", "b")])), Languages {
    target: "de",
  }) fails Problem { message: "its source language is unknown, so give one with --from" }
}

test "a memory is refused if it has entries, and none has the source language" {
  expect usable(
    "srclang='de'",
    each("<tu/>", tu([("de", "a"), ("fr", "b")])),
    en_de,
  ) fails Problem { message: "it has no entry in en, so give its source language with --from" }
  expect usable("", "", en_de) == []
}

test "a memory is refused if a target language is wanted, and no entry has it beside the source" {
  body = each(tu([("en", "")]), tu([("en", "a"), ("fr", "b")]) + tu([("fr", "b"), ("de", "c")]))
  expect usable("", body, en_de) fails Problem {
    message: "it has no entry from en into de, so give its target language with --to",
  }

  expect usable("", tu([("en", "")]), Languages { source: "en" }) == []
}

test "a blank text saves a memory from refusal, and still earns nothing" {
  body =
    each(tu([("en", "a"), ("de", "")]), tu([("de", "a"), ("en", "")]), tu([("en", ""), ("de", "")]))
  expect usable("", body + tu([("en", "b"), ("fr", "c")]), en_de) == []
}

test "a text that's in both languages needs another beside it" {
  wanted = Languages { source: "en-US", target: "en-GB" }
  expect usable("", tu([("en", "a")]), wanted) fails Problem { .. }
  expect usable("", tu([("en", "a"), ("en-US", "b")]), wanted) == []
}
