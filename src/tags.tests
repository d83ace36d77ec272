import ./old_module { Quoting }

table Tag       | text: Str {
  start         | "<b>"
  end           | "</b>"
  empty         | "<ph/>"
  spaced        | "<PH />"
  numbered      | "<12>"
  numbered_end  | "</12>"
  numbered_only | "<3/>"
  prefixed      | "<w:r-1_x>"
  attributes    | `<a href=/x?y=1 download title = "it's é">`
  brackets      | `<ph text="<b>" note='1 > 0'/>`
  link          | `<a href="u">`
  single_quoted | "<a href='u'>"
  greater       | `<a title="> 1" note='>'>`
  two_equals    | `<if test==">">`
  less          | `<img alt="<< Back, if 1 < 2">`
  comparison    | `<a title="if a <b or c <d then it's small" href="u">`
  address       | `<a title="Ann <ann@example.com>">`
  holds_prose   | `<a title="Dear <your name>" b="<y " c="<y /">`
  padded        | "</b \t>"
  late_equals   | "<a download /href=u>"
  holds_a_link  | `<ph text="<a href='u'>"/>`
}

const plain_texts: List<Text> = [
  "",
  "if a < b and c > d",
  "if x <y, or x <z then it's \"small\"",
  "from <5 to >9",
  "<ann@example.com> <https://example.com>",
  "<> </> <<>> <é>",
  "an unfinished <b",
  `<color=red> <c.red> <1 /> <!-- note --> {1} [b]`,
  `If x <y set a="1 now and then stop`,
  "If x <y set a='1 now and then stop if z > 2",
  `If x <y set a="1" and b = '2', or if x <z set a="3`,
  "Dear <insert customer name>, if x <y and z > 2 then a = 1",
  `<it's> <if it's "so"> </b c> <td nowrap> <x y/> <x / > <x //> <x\té>`,
  "<insert <your name> here>",
]

test "text that only looks like a tag is kept" {
  for text in plain_texts { expect strip(text) == text }
}

test "a tag leaves no trace, wherever it's put" {
  tag = each(Tag.all).text
  for text in plain_texts {
    for size in 0..=text.size {
      before = text.first_bytes(size)
      expect strip("{before}{tag}{text[before.size..]}{tag}") == text
    }
  }
}

test "a tag inside another leaves no trace either" {
  outer = each(Tag.all).text
  for inner in Tag.all {
    for size in 0..=outer.size {
      before = outer.first_bytes(size)
      expect strip("a{before}{inner.text}{outer[before.size..]}b") == "ab"
    }
  }
}

test "the old module bills each of these tags as one word" {
  expect Quoting.count([], ["x{each(Tag.all).text}x"])[0].words == 3
}

test "a loose quote is part of a tag, unless it ends a value around that tag" {
  expect strip(`x <y <a href=it's>z`) == "x <y z"
  expect strip(`x <y a="1 <a href=it's>z`) == `x <y a="1 z`
  expect strip(`x <y a='1 <a href=it's>z`) == "x z"
  expect strip(`x <y a='1 <td a=it's>z`) == "x z"
}

test "a tag is text if a tag in one of its values opens a quote that never ends" {
  expect strip(`<ph text="<a href=">x<b>`) == `<ph text="<a href=">x`
}

test "any line can be stripped" (line: Text) { expect strip(line).size <= line.size }

// These are copied from the requirements, to check layout_names.
const required_layout_names = "br hr p div blockquote pre title h1 h2 h3 h4 h5 h6 ul ol li dl dt dd table caption tr th td option"

fn spellings(name: Str) -> List<Text> {
  var found = List<Text>()
  for written in [Text(name), name.upper_ascii(), name[..1].upper_ascii() + name[1..]] {
    for ending in [">", "/>", " >", "\t/>", ` class="k">`, "\ta=it's>", ` title="<b>1 > 0<br>"/>`] {
      found += ["<{written}{ending}", "</{written}{ending}"]
    }
  }

  found
}

test "a tag leaves a space if, and only if, its whole name is a layout tag's" {
  required = required_layout_names.words().list()
  for near in required {
    longer = ["x", "1", ":a", "-a", "_"].map(suffix => "{near}{suffix}")
    for name in longer + [Text(near), Text(near[..1]), "w:{near}", "h0", "h7", "tbody", "span"] {
      for tag in spellings(name) {
        expect strip("a{tag}b") == if required.has(name) { "a b" } else { "ab" }
      }
    }
  }

  expect layout_names.size == required.size
}

test "a layout tag does just what a space would, even inside a tag or what begins like one" {
  tag = each(spellings("td"))
  for text in plain_texts + Tag.all.map(outer => Text(outer.text)) + ["<li>", "<ahref=u>"] {
    for size in 0..=text.size {
      before = text.first_bytes(size)
      after = text[before.size..]

      // A loose quote ends a value that's still open, which has its own test above.
      is_in_value = before.cut_last('\'') is (head, some(_)) and head.trim_end().ends_with("=")
      if is_in_value and tag.has('\'') { continue }
      expect strip("{before}{tag}{after}") == strip("{before} {after}")
    }
  }
}

expect ends("") == []
expect ends("<b>a</b> é<i>") == [4, 9, 10, 11]
expect ends("a<br/><b><p>b") == [1, 6, 12, 13]
expect ends("<y <b>z>") == [1, 2, 3, 7, 8]
expect ends("a<y<br>b=1>c") == [1, 12]

test "each byte that's kept is traced to its place in the line, wherever a tag is put" {
  tag = each(Tag.all).text
  for text in plain_texts {
    for size in 0..=text.size {
      before = text.first_bytes(size)
      expected =
        List.filled_by(text.size, at => at + 1 + if at < before.size { 0 } else { tag.size })
      expect ends("{before}{tag}{text[before.size..]}{tag}") == expected
    }
  }
}
