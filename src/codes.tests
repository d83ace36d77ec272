import ./word_rules

fn line_of(content: Str) -> Text {
  text = "<seg xmlns:my='my'>{content}</seg>"
  var document = documents.open(text, "seg")
  read_line(edit document)
}

expect line_of("R&amp;D caf&#233;&#x21;<!-- no --><?no?><![CDATA[ <b>&amp;]]>")
  == "R&D café! <b>&amp;"

expect line_of("\n a \t\r\n<!-- no --> b&#13;&#10;&#9;c<mrk> </mrk> d\u{a0}\u{a0}e ")
  == "a b c d\u{a0}\u{a0}e"

const code_tags: List<(Text, Text)> = [
  ("bpt", "<g>"),
  ("bx", "<g>"),
  ("sc", "<g>"),
  ("ept", "</g>"),
  ("ex", "</g>"),
  ("ec", "</g>"),
  ("ph", "<x/>"),
  ("x", "<x/>"),
  ("it", "<x/>"),
  ("ut", "<x/>"),
]

test "a code loses its content and attributes" {
  for (name, tag) in code_tags {
    expect line_of("a<{name} id='1'/>b") == "a{tag}b"
    expect line_of("a<{name} type='bold'>&lt;b> one <sub>two <ph/></sub></{name}>b") == "a{tag}b"
  }
}

test "a code that's marked as a line break becomes one" {
  for (name, tag) in code_tags {
    for mark in ["ctype='lb'", "type='lb'", "subType='xlf:lb'"] {
      expect line_of("a<{name} {mark}>lost</{name}>b") == "a<br/>b"
    }

    expect line_of("a<{name} ctype='pb' subType='lb' my:type='lb' id='lb'/>b") == "a{tag}b"
  }
}

test "a code that holds a layout tag becomes a line break" {
  for (name, tag) in code_tags {
    for content in ["<br>", "</b></P>", "see <b> <li\n class='k'> x", "<td\r\n/>"] {
      expect line_of("a<{name}><![CDATA[{content}]]></{name}>b") == "a<br/>b"
    }

    for content in ["br", " \n", "<brand>", "<p", "<p and q>", "&lt;br>", "<img alt='a<br>b'>"] {
      expect line_of("a<{name}><![CDATA[{content}]]></{name}>b") == "a{tag}b"
    }
  }

  expect line_of("a<ph>&lt;p title='<sub>Tea</sub>'&gt;</ph>b") == "a<br/>b"
}

test "g, pc and hi keep their content between tags, and other elements leave just that" {
  for name in ["g", "pc", "hi"] {
    expect line_of("<{name} ctype='lb'>a<mrk>b<{name}/></mrk>c</{name}>") == "<g>ab<g></g>c</g>"
  }

  for name in ["mrk", "sm", "cp", "sub", "br", "my:ph", "my:g"] {
    expect line_of("a<{name} type='lb'>b<x/></{name}>c") == "ab<x/>c"
  }
}

table Piece  | text: Str                                 | is_formatting: Bool {
  letter     | "a"                                       | false
  digit      | "5"                                       | false
  euro       | "€"                                       | false
  accent     | "&#x301;"                                 | false
  space      | " "                                       | false
  line_end   | "\n"                                      | false
  slash      | "/"                                       | false
  less       | "&lt;"                                    | false
  greater    | "&gt;"                                    | false
  quote      | "'"                                       | false
  like_name  | "&lt;p"                                   | false
  like_value | "&lt;y a='"                               | false
  line_break | "<x ctype='lb'/>"                         | false
  bold       | "&lt;b&gt;"                               | true
  start      | "<bpt>&lt;a\nhref='u'&gt;</bpt>"          | true
  end        | "<ec/>"                                   | true
  picture    | "<ph>&lt;img alt='a&lt;br&gt;b'&gt;</ph>" | true
  footnote   | "<it>note <sub>one two</sub></it>"        | true
}

test "formatting tags, and codes that stand for them, never change the words" (
  written: List<(Piece, Bool)>,
) {
  tagged = written.map(((piece, is_wrapped)) => {
    if is_wrapped { "<g>{piece.text}</g>" } else { "{piece.text}" }
  })

  plain = written.filter(((piece, _)) => not piece.is_formatting).map(((piece, _)) => piece.text)
  expect word_rules.billable_words(line_of(tagged.join("")))
    == word_rules.billable_words(line_of(plain.join("")))
}
