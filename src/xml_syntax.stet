// The small pieces of XML 1.0. Each reader fails unless its piece is well formed.
import scan { Scanner }

pub const spaces = ascii_set(" \t\r\n")

pub fn is_char(c: Char) -> Bool {
  Int(c) is 0x9 | 0xa | 0xd | 0x20..=0xfffd | 0x10000..=0x10ffff
}

fn is_name_start(c: Char) -> Bool {
  c is 'a'..='z' | 'A'..='Z' | '_' | ':'
    or Int(c) is 0xc0..=0xd6 | 0xd8..=0xf6 | 0xf8..=0x2ff | 0x370..=0x37d | 0x37f..=0x1fff
    or Int(c) is 0x200c..=0x200d | 0x2070..=0x218f | 0x2c00..=0x2fef | 0x3001..=0xd7ff
    or Int(c) is 0xf900..=0xfdcf | 0xfdf0..=0xfffd | 0x10000..=0xeffff
}

pub fn is_name_char(c: Char) -> Bool {
  is_name_start(c) or c is '0'..='9' | '.' | '-' or Int(c) is 0xb7 | 0x300..=0x36f | 0x203f..=0x2040
}

pub fn read_name(edit input: Scanner) -> Text {
  if not (input.peek() is some(c) and is_name_start(c)) { fail input.error("expected a name") }
  input.eat_chars_while(is_name_char)
}

// Returns a name's prefix, which may be empty, and the rest.
pub fn split_name(name: Str) -> (Str, Str) {
  if name.cut(':') is (prefix, some(rest)) { (prefix, rest) } else { ("", name) }
}

pub fn read_mark(edit input: Scanner, mark: Str) {
  if not input.eat(mark) { fail input.error("expected {mark}") }
}

pub fn read_space(edit input: Scanner) {
  if input.eat_while(spaces).is_empty() { fail input.error("expected a space") }
}

// Returns the text before `end`, and moves past both.
pub fn read_until(edit input: Scanner, end: Str) -> Text {
  text = Text(input.eat_until_text(end))
  read_mark(edit input, end)
  text
}

// Returns what's between a pair of quotes, as it's written.
pub fn read_literal(edit input: Scanner) -> Text {
  quote = if input.peek() is some('\'') { "'" } else { `"` }
  read_mark(edit input, quote)
  read_until(edit input, quote)
}

const value_stops = ascii_set(`<&"'`)

// Returns an attribute's value, decoded.
pub fn read_value(edit input: Scanner) -> Text {
  quote = if input.peek() is some('\'') { "'" } else { `"` }
  read_mark(edit input, quote)
  var value = ""
  loop {
    value.add(input.eat_until_one_of(value_stops))
    if input.eat(quote) { return value }
    match input.next() {
      some('&') => value.push_char(read_reference(edit input))
      some(other_quote) if other_quote != '<' => value.push_char(other_quote)
      else => fail input.error("expected {quote}")
    }
  }
}

// Reads what follows a `&`. It knows no entities but XML's own five, whatever a DOCTYPE declares.
pub fn read_reference(edit input: Scanner) -> Char {
  start = input.offset()
  found = if input.eat("#") {
    radix = if input.eat("x") { 16 } else { 10 }
    numbered(input.eat_chars_while(is_name_char), radix)
  } else {
    entity(input.eat_chars_while(is_name_char))
  }

  if found is some(c) and is_char(c) and input.eat(";") { return c }
  fail input.error_at(start, "expected a character's number, or amp, lt, gt, quot or apos")
}

fn numbered(digits: Str, radix: Int) -> Char? {
  number = try digits.parse_digits(radix)
  Char.of(try u32.of(number))
}

table entity(name: Str) -> Char? {
  "amp"  => '&'
  "lt"   => '<'
  "gt"   => '>'
  "quot" => '"'
  "apos" => '\''
  else   => none
}

// Skips a comment or a processing instruction, if one comes next.
pub fn skip_remark(edit input: Scanner) -> Bool {
  if input.eat("<!--") {
    _ = read_until(edit input, "--")
    read_mark(edit input, ">")
    return true
  }

  if not input.eat("<?") { return false }
  if read_name(edit input).equals_no_case_ascii("xml") {
    fail input.error("an XML declaration has to come first")
  }

  if not input.rest.starts_with("?>") { read_space(edit input) }
  _ = read_until(edit input, "?>")
  true
}

pub fn skip_spaces_and_remarks(edit input: Scanner) {
  input.skip_while(spaces)
  while skip_remark(edit input) { input.skip_while(spaces) }
}
