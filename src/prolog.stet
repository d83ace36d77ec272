// Checks and skips what comes before an XML file's root, and fails unless it's well formed. Nothing
// in it is acted on. formats.stet has a lenient reader, which only looks for the root's name.
import scan { Scanner }
import ./xml_syntax as syntax

pub fn skip(edit input: Scanner) {
  _ = input.eat("\u{feff}")
  if input.rest.strip_prefix("<?xml") is some(rest)
      and rest.get(0) is some(' ' | '\t' | '\r' | '\n') {
    skip_xml_declaration(edit input)
  }

  syntax.skip_spaces_and_remarks(edit input)
  if input.eat("<!DOCTYPE") { skip_doctype(edit input) }
  syntax.skip_spaces_and_remarks(edit input)
}

const digits = ascii_set("0123456789")

const encoding_chars =
  ascii_set_where(c => c is 'a'..='z' | 'A'..='Z' | '0'..='9' | '.' | '_' | '-')

fn skip_xml_declaration(edit input: Scanner) {
  syntax.read_mark(edit input, "<?xml")
  version = read_setting(edit input, "version") else fail input.error("expected version")
  encoding = read_setting(edit input, "encoding") else "UTF-8"
  standalone = read_setting(edit input, "standalone") else "no"
  is_valid = version.strip_prefix("1.") is some(minor)
    and is_made_of(minor, digits)
    and is_made_of(encoding, encoding_chars)
    and encoding[0].is_letter()
    and standalone is "yes" | "no"
  if not is_valid { fail input.error("the XML declaration has a wrong value") }
  input.expect_token("?>")
}

fn is_made_of(text: [u8], set: AsciiSet) -> Bool {
  not text.is_empty() and text.all(b => set.has(b))
}

fn read_setting(edit input: Scanner, name: Str) -> Text? {
  if not eat_spaced(edit input, name) { return none }
  input.expect_token("=")
  input.skip_while(syntax.spaces)
  syntax.read_literal(edit input)
}

// Moves past the word and the space that has to come before it, if it's next.
fn eat_spaced(edit input: Scanner, word: Str) -> Bool {
  if not input.rest.trim_start().starts_with(word) { return false }
  syntax.read_space(edit input)
  input.eat(word)
}

fn skip_doctype(edit input: Scanner) {
  syntax.read_space(edit input)
  _ = syntax.read_name(edit input)
  literals = if eat_spaced(edit input, "PUBLIC") {
    2
  } else if eat_spaced(edit input, "SYSTEM") {
    1
  } else {
    0
  }

  for _ in 0..literals {
    syntax.read_space(edit input)
    _ = syntax.read_literal(edit input)
  }

  if input.eat_token("[") {
    loop {
      syntax.skip_spaces_and_remarks(edit input)
      if input.eat("]") { break }
      if input.peek() is some('%') { fail input.error("the DOCTYPE uses an entity") }
      skip_declaration(edit input)
    }
  }

  input.expect_token(">")
}

// Takes a declaration's names, literals and marks in any order.
fn skip_declaration(edit input: Scanner) {
  syntax.read_mark(edit input, "<!")
  kind = syntax.read_name(edit input)
  if kind is not "ELEMENT" | "ATTLIST" | "ENTITY" | "NOTATION" {
    fail input.error("expected a declaration")
  }

  syntax.read_space(edit input)
  if kind == "ENTITY" and input.eat("%") { syntax.read_space(edit input) }
  loop {
    _ = input.eat_chars_while(c => syntax.is_name_char(c) or c.is_space() or is_mark(c))
    if input.eat(">") { return }

    // An attribute's default may use no entity that the attribute itself couldn't.
    _ = if kind == "ATTLIST" {
      syntax.read_value(edit input)
    } else {
      syntax.read_literal(edit input)
    }
  }
}

fn is_mark(c: Char) -> Bool { c is '(' | ')' | '|' | ',' | '?' | '*' | '+' | '#' }
