import ./xml_drafts { Encoding }

// The names of the root's children.
fn children(file: [u8]) -> List<Text> {
  text = decode(file)
  var document = open(text, "tmx"), names = List<Text>()
  while document.next_child(1) { names.push(document.name()) }
  names
}

test "UTF-8 and UTF-16 are read alike, whatever the declaration says" {
  text = `<?xml version="1.0" encoding="` + each("UTF-8", "UTF-16") + `"?><tmx><é𐐀/></tmx>`
  expect children("\u{feff}{text}") == ["é𐐀"]
  for encoding in Encoding.all { expect children(encoding.encode(text)) == ["é𐐀"] }
}

test "any other encoding is refused, and so is damaged UTF-16" {
  start = Encoding.utf16_big.encode("<tmx>")
  end = copy Encoding.utf16_big.encode("</tmx>")[2..]
  expect children(start + end) == []
  expect children(concat([start, [0xd8, 0], end])) fails Problem { .. }
  expect children(concat([start, end, [0]])) fails Problem { .. }
  expect children(each(Encoding.utf16_little, :utf16_big).encode("<tmx/>")[2..]) fails Problem {
    ..,
  }

  expect children(concat(["<tmx>", [0xe9], "</tmx>"])) fails Problem { .. }
}

test "U+FFFD isn't damage if it's what the file says" {
  for encoding in Encoding.all {
    expect children(encoding.encode("<tmx>\u{fffd}</tmx>")) == []
  }
}

test "XML that isn't well formed is refused, even in what's skipped" {
  for text in [
    "",
    "Stop.",
    "<tmx>",
    "\n<?xml version='1.0'?><tmx/>",
    "<!DOCTYPE tmx [ junk ]><tmx/>",
    "<tmx/><tmx/>",
    "<tmx></tmx>x",
    "<tmx><a/></tmx><!--",
    "<tmx><a><b></a></b></tmx>",
    "<tmx><a>R&D</a></tmx>",
    "<tmx><a>&nbsp;</a></tmx>",
    "<tmx><a>&#0;</a></tmx>",
    "<tmx><a>\u{1b}</a></tmx>",
    "<tmx><a><b c=d/></a></tmx>",
    "<tmx><a><b c='1' c='2'/></a></tmx>",
    "<tmx><my:a/></tmx>",
    "<tmx><a my:b='1'/></tmx>",
    "<tmx><a xmlns:my='m'/><my:a/></tmx>",
    "<tmx><a></ab></tmx>",
    "<tmx><1/></tmx>",
    "<tmx><a b='1'c='2'/></tmx>",
    "<tmx><a b='<'/></tmx>",
    "<tmx>]]></tmx>",
    "<tmx><!-- a -- b --></tmx>",
    "<tmx>&#xd800;</tmx>",
    "<tmx>&#4294967361;</tmx>",
    "<tmx>&#X41;</tmx>",
    "<tmx>&amp</tmx>",
    "<tmx>\u{fffe}</tmx>",
    "<![CDATA[a]]><tmx/>",
  ] {
    expect children(text) fails Problem { .. }
  }
}

test "a file that's cut short anywhere is refused" {
  text = `<?xml version="1.0"?><!DOCTYPE tmx [<!-- a -->]><tmx><a b="c">&lt;<![CDATA[d]]></a></tmx>`
  expect children(text) == ["a"]
  for size in 0..text.size { expect children(text[..size]) fails Problem { .. } }
}

test "the root has to have the name that was promised" {
  expect children(each("<xliff/>", "<TMX/>", "<a><tmx/></a>")) fails Problem {
    message: "its root element isn't tmx",
  }
}

test "only elements in the root's namespace, or in none, have names" {
  expect children(`<t:tmx xmlns:t="t" xmlns:my="m"><t:a/><b/><my:c/><d xmlns="t"/></t:tmx>`)
    == ["a", "b", "", "d"]
}

test "a DOCTYPE is allowed, and the entities that it declares aren't" {
  doctype = `<!DOCTYPE tmx SYSTEM "tmx14.dtd" [<!ENTITY e "]>"><!ENTITY f SYSTEM "secret">]>`
  expect children("{doctype}<tmx><a>&amp;</a></tmx>") == ["a"]
  expect children("{doctype}<tmx>{each("&e;", "&f;", "<a b='&e;'/>")}</tmx>") fails Problem { .. }

  expect children(`<!DOCTYPE tmx [<!ENTITY % e SYSTEM "secret"> %e;]><tmx/>`) fails Problem { .. }
}

test "a namespace lasts as long as the element that gives it" {
  expect children(`<tmx xmlns="t"><a xmlns="m"/><b/><c><d xmlns="m"></d></c><e xmlns=""/></tmx>`)
    == ["", "b", "c", "e"]
}

test "attributes and text are decoded" {
  var document = open(`<tmx a = '"&apos;&#x3c;>' b="'">&quot;&gt;<c>&#66560;</c>]]</tmx >`, "tmx")
  expect document.attribute("a") == `"'<>` and document.attribute("b") == "'"
  expect document.content() == `">𐐀]]`
}

test "a damaged file is read or refused, and never panics" (edits: List<(u8, u8)>) {
  start = `<?xml version="1.0"?><!DOCTYPE tmx SYSTEM "a" [<!ATTLIST a b CDATA "c">]>`
  var file = concat([start, `<tmx xmlns:p="u"><p:a b='&#x41;'/>&lt;<![CDATA[]]><!----></tmx>`])
  for (at, from) in edits.first_items(3) { file[Int(at) % file.size] = file[Int(from) % file.size] }
  _ = children(file) catch _ { return }
}
