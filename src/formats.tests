import ./xml_drafts { Encoding }

test "the end of a file's name gives its format, in any case" {
  for name in ["a.xlf", "a.b.XLIFF", "a.tmx/b.SdlXliff", ".mqxliff", "a.mxliff", "a.TXLF"] {
    expect by_name(name) == :xliff
  }

  for name in ["a.tmx", "a.xlf.TMX"] { expect by_name(name) == :tmx }
  for name in ["xlf", "tmx", "a.xlf.txt", "a.xlf2", "a.xml", "a.tmx/b"] {
    expect by_name(name) == :plain
  }
}

test "the start of the root's tag gives the format, whatever follows" {
  start = each("<tmx>", "<tmx/>", "<tmx\n/>", "<a:tmx >", "<tmx a = 1", "<!--<a>--> <?xml?><tmx>")
  expect by_content(concat([start, [0xe9, 0], "</a>"])) == :tmx
  expect by_content(concat([Encoding.utf16_big.encode(start), [0xd8, 0, 0]])) == :tmx
}

test "any other text is plain" {
  for text in [
    "",
    "<tmx",
    "<tmx/a>",
    "<TMX>",
    "<tmxs>",
    "<tmx-1>",
    "< tmx>",
    "</tmx>",
    "<1:tmx>",
    "<a:b:tmx>",
    "<a><tmx>",
    "<tmx file name> is missing.",
    `<xliff:g id="n">5</xliff:g>`,
    "Export <tmx> first.",
    "<!-- a --> Export\n<tmx>",
    "<!-- <tmx>",
    "<?a <tmx>",
    "<!DOCTYPE a [<tmx>",
    "<!DOCTYPE a '><tmx>",
  ] {
    expect by_content(text) == :plain
  }
}
