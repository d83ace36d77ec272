// Checks what the XML reader passes over before the root: where the XML declaration is, and what
// the DOCTYPE holds. Nothing in a DOCTYPE is acted on.
import scan { Scanner }
import xml

const spaces = ascii_set(" \t\r\n")
const declaration_kinds: List<Text> = ["ELEMENT", "ATTLIST", "ENTITY", "NOTATION"]

// `markup` is one of the things that come before the document's root.
pub fn is_allowed(markup: Str, document: Str) -> Bool {
  if markup.words().first() is some("<?xml") {
    return document.trim_prefix("\u{feff}").starts_with(markup)
  }

  doctype = markup.strip_prefix("<!DOCTYPE") else return true
  var input = scan.new(doctype)
  xml.is_valid_text(doctype)
    and eat_space(edit input)
    and eat_name(edit input)
    and eat_external_id(edit input)
    and (not input.eat_token("[") or eat_subset(edit input))
    and input.eat_token(">")
}

fn eat_space(edit input: Scanner) -> Bool { not input.eat_while(spaces).is_empty() }

fn eat_name(edit input: Scanner) -> Bool {
  if input.peek() is some('0'..='9' | '.' | '-') { return false }
  not input.eat_chars_while(is_name_char).is_empty()
}

fn is_name_char(c: Char) -> Bool {
  c is 'a'..='z' | 'A'..='Z' | '0'..='9' | '.' | '-' | '_' | ':' or Int(c) > 127
}

fn eat_literal(edit input: Scanner) -> Bool {
  quote = if input.peek() is some('"') { `"` } else { "'" }
  if not input.eat(quote) { return false }
  _ = input.eat_until_text(quote)
  input.eat(quote)
}

fn eat_external_id(edit input: Scanner) -> Bool {
  literals = if input.eat_token("PUBLIC") { 2 } else if input.eat_token("SYSTEM") { 1 } else { 0 }
  for _ in 0..literals {
    if not (eat_space(edit input) and eat_literal(edit input)) { return false }
  }

  true
}

// Reads up to the `]`. A parameter entity, such as %name;, isn't among the things that it takes.
fn eat_subset(edit input: Scanner) -> Bool {
  while not input.eat_token("]") {
    has_ended = if input.eat("<!--") {
      _ = input.eat_until_text("--")
      input.eat("-->")
    } else if input.eat("<?") {
      _ = input.eat_until_text("?>")
      input.eat("?>")
    } else {
      input.eat("<!") and eat_declaration(edit input)
    }

    if not has_ended { return false }
  }

  true
}

// Takes a declaration's names, literals and marks in any order.
fn eat_declaration(edit input: Scanner) -> Bool {
  kind = input.eat_chars_while(is_name_char)
  if not (declaration_kinds.has(kind) and eat_space(edit input)) { return false }
  if kind == "ENTITY" and input.eat("%") and not eat_space(edit input) { return false }
  loop {
    _ = input.eat_chars_while(c => is_name_char(c) or c.is_space() or is_mark(c))
    if input.eat(">") { return true }
    start = input.offset()
    if not eat_literal(edit input) { return false }
    if kind == "ATTLIST" and not is_attribute_value(input.text_since(start)) { return false }
  }
}

fn is_mark(c: Char) -> Bool { c is '(' | ')' | '|' | ',' | '?' | '*' | '+' | '#' }

// An attribute's default may use no entity that the attribute itself couldn't.
fn is_attribute_value(literal: Str) -> Bool {
  _ = xml.read_all("<a b={literal}/>", xml.Limits {}) catch _ { return false }
  true
}
