table Tag       | text: Str {
  start         | "<b>"
  end           | "</b>"
  empty         | "<br/>"
  spaced        | "<BR />"
  numbered      | "<12>"
  numbered_end  | "</12>"
  numbered_only | "<3/>"
  prefixed      | "<w:r-1_x>"
  attributes    | `<a href=/x?y=1 download title = "it's é">`
  brackets      | `<ph text="<b>" note='1 > 0'/>`
}

const plain_texts: List<Text> = [
  "",
  "if a < b and c > d",
  "if x <y, or x <z then it's \"small\"",
  "from <5 to >9",
  "<ann@example.com> <https://example.com>",
  "<> </> <<>> <é>",
  "an unfinished <b",
]

test "text that only looks like a tag is kept" {
  for text in plain_texts { expect strip(text) == text }
}

test "a tag leaves no trace, wherever it's put" {
  tag = each(Tag.all).text
  for text in plain_texts {
    for size in 0..=text.size {
      before = text.first_bytes(size)
      expect strip("{before}{tag}{text[before.size..]}{tag}") == text
    }
  }
}

test "any line can be stripped" (line: Text) { expect strip(line).size <= line.size }
