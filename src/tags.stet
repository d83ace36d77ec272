// Removes formatting tags, such as <b>, </b>, <x id="1"/> and <2>, in one pass over a line, and
// reads each layout tag, such as <br/>, as a space. Text that only begins like a tag, as in "x <y",
// "<your name>" or "<ann@example.com>", is kept.
//
// A tag may be put anywhere, even in the middle of such text. So every `<` starts a new candidate,
// and if that turns out to be a tag, the candidate before it carries on from where it was.
part tags_grammar, tags_model

// Tags with these names lay text out. All others are formatting tags.
const layout_names: List<Text> = [
  "br", "hr", "p", "div", "blockquote", "pre", "title", "h1", "h2", "h3", "h4", "h5", "h6",
  "ul", "ol", "li", "dl", "dt", "dd", "table", "caption", "tr", "th", "td", "option",
]

const name_ends = ascii_set(" \t/>")

fn is_layout_tag(tag: [u8]) -> Bool {
  require not tag.is_empty()
  claim result == has_layout_name(tag)

  body = tag[if tag.get(1) is some('/') { 2 } else { 1 }..]
  size = body.find_in(name_ends) else return false
  layout_names.any(name => body[..size].equals_no_case_ascii(name))
}

// How much of a tag has been read.
type Place =
  | outside
  | opened         // <
  | end_opened     // </
  | in_name        // <a
  | in_number      // <1
  | self_closing   // <a/
  | after_name     // <a and a space
  | spaced_slash   // <a /
  | before_equals  // <a href, which is prose unless an `=` follows
  | in_attributes  // <a href=u
  | before_value   // <a href=
  | in_quotes(u8)  // <a href="

// Returns :outside if the byte ends the tag, or shows that it isn't one.
fn Place.after(self, byte: u8) -> Place {
  match (self, byte) {
    (:in_quotes(quote), _) => if byte == quote { :in_attributes } else { self }
    (_, '>') => :outside
    (:opened, '/') => :end_opened
    (:opened | :end_opened | :in_name, 'a'..='z' | 'A'..='Z') => :in_name
    (:opened | :end_opened | :in_number, '0'..='9') => :in_number
    (:in_name, '0'..='9' | ':' | '_' | '-') => :in_name
    (:in_name | :in_number, '/') => :self_closing
    (:in_name | :after_name, ' ' | '\t') => :after_name
    (:after_name, '/') => :spaced_slash
    (:after_name | :spaced_slash | :before_equals, '=') => :before_value
    (:after_name | :spaced_slash | :before_equals, _) => :before_equals
    (:in_attributes, '=') | (:before_value, '=' | ' ' | '\t') => :before_value
    (:before_value, '"' | '\'') => :in_quotes(byte)
    (:in_attributes | :before_value, _) => :in_attributes
    else => :outside
  }
}

fn Place.is_closed_by(self, byte: u8) -> Bool {
  byte == '>'
    and self is :in_name | :in_number | :self_closing | :after_name | :spaced_slash | :in_attributes
      | :before_value
}

// A quote that neither begins nor ends a value, as in <a href=it's>.
fn Place.is_loose_quote(self, byte: u8) -> Bool {
  self is :after_name | :spaced_slash | :before_equals | :in_attributes and byte is '"' | '\''
}

// Text that may yet turn out to be a tag. If it doesn't, its `<` rules out the candidates around it
// too, back to the nearest one that has it in a quoted value.
data Candidate {
  start: Size,  // Where its `<` is in the text that's kept.
  place: Place,
  survivors: Size,  // How many candidates are left if it isn't a tag.
}

// A formatting tag leaves nothing behind, or marking up half a word would make two of it.
pub fn strip(line: Str) -> Text {
  claim result.bytes == stripped(line.bytes)

  var kept = List<u8>(), open = List<Candidate>()
  for at, byte in line.bytes {
    invariant scanned(line.bytes[..at]) == as_scan(kept, open)

    _ = read_byte(edit kept, edit open, byte)
  }

  kept.into_text() else panic("a tag begins and ends with ASCII, so no character is cut")
}

// For each byte that `strip` leaves, returns the offset in the line just after it. For the space of
// a layout tag, that's the end of the tag.
pub fn ends(line: Str) -> List<Size> {
  claim result.size == stripped(line.bytes).size

  // The line up to there leaves just the text up to that byte, so no offset is inside a tag.
  claim every at, end in result {
    end <= line.size and stripped(line.bytes[..end]) == stripped(line.bytes)[..at + 1]
  }

  var kept = List<u8>(), open = List<Candidate>(), found = List<Size>()
  for at, byte in line.bytes {
    invariant scanned(line.bytes[..at]) == as_scan(kept, open) and found.size == kept.size
    invariant every done, end in found {
      end <= at and stripped(line.bytes[..end]) == kept[..done + 1]
    }

    if read_byte(edit kept, edit open, byte) {
      found.truncate(kept.size - 1)
      found.push(at + 1)
    } else {
      found.truncate(kept.size)
    }
  }

  found
}

// Returns false if the byte ends a formatting tag, and so leaves nothing in its place.
fn read_byte(edit kept: List<u8>, edit open: List<Candidate>, byte: u8) -> Bool {
  proved require as_scan(kept, open).is_valid()
  claim as_scan(kept, open) == as_scan(old kept, old open).after(byte)
  claim if result {
    kept.size > 0 and kept[..kept.size - 1].is_prefix_of(old kept)
  } else {
    kept.is_prefix_of(old kept)
  }

  if byte == '<' {
    is_quoted = open.last() is some(outer) and outer.place is :in_quotes(_)
    survivors = if is_quoted { open.size } else { open.last()?.survivors else 0 }
    open.push(Candidate { start: kept.size, place: :opened, survivors })
    kept.push(byte)
  } else if open.last() is some(latest) and latest.place.is_closed_by(byte) {
    kept.push(byte)
    is_layout = is_layout_tag(kept[latest.start..])
    kept.truncate(latest.start)
    _ = open.pop()
    if not is_layout { return false }
    keep_byte(edit kept, edit open, ' ')
  } else {
    keep_byte(edit kept, edit open, byte)
  }

  true
}

// Reads a byte that neither begins a candidate nor ends a tag.
fn keep_byte(edit kept: List<u8>, edit open: List<Candidate>, byte: u8) {
  proved require as_scan(kept, open).is_valid()
  claim as_scan(kept, open) == as_scan(old kept, old open).keeping(byte)

  kept.push(byte)
  latest = open.pop() else return
  place = latest.place.after(byte)
  around = if latest.survivors == 0 { Place.outside } else { open[latest.survivors - 1].place }
  if place is :outside or (latest.place.is_loose_quote(byte) and around == :in_quotes(byte)) {
    open.truncate(latest.survivors)
    if latest.survivors > 0 { open[latest.survivors - 1].place = around.after(byte) }
  } else {
    open.push(Candidate { ..latest, place })
  }
}

// What's left of a line with no formatting tags, and a space for each layout tag.
pub spec fn stripped(line: [u8]) -> [u8] { scanned(line).kept }

// True of one formatting tag, or of several in a row.
pub spec fn is_markup(text: [u8]) -> Bool { stripped(text).size == 0 }

// True of one layout tag, well formed or not.
pub spec fn is_layout_markup(text: [u8]) -> Bool {
  if text.last() is not some('>') { return false }
  unclosed = scanned(text[..text.size - 1])
  unclosed.open.size == 1 and unclosed.may_vanish() and stripped(text) == [' ']
}

// True if the text ends inside the quotes of what may yet be a tag, as <a title="x does.
pub spec fn leaves_a_value_open(text: [u8]) -> Bool { scanned(text).survivors() > 0 }

// True if a loose quote in the markup would end a value that was left open before it, as in
// <y a='1 <a href=it's>. That reads as one tag, just as <a title="if x <y then"> does.
pub spec fn ends_an_open_value(before: [u8], markup: [u8]) -> Bool {
  any at, byte in markup {
    scanned(markup[..at]).place().is_loose_quote(byte)
      and scanned(before).place_at(scanned(before).survivors()) == :in_quotes(byte)
  }
}

pub proof fn markup_leaves_no_trace(before: [u8], markup: [u8], after: [u8]) {
  require is_markup(markup), not ends_an_open_value(before, markup)
  claim stripped(before + markup + after) == stripped(before + after)

  scans_on_top(before, markup, markup.size)
  carries_on_alike(before + markup, before, after)
}

pub proof fn layout_markup_reads_as_a_space(before: [u8], markup: [u8], after: [u8]) {
  require is_layout_markup(markup), not ends_an_open_value(before, markup)
  claim stripped(before + markup + after) == stripped(before + [' '] + after)

  scans_on_top(before, markup, markup.size - 1)
  prove scanned(before + markup) == scanned(before + [' '])
  carries_on_alike(before + markup, before + [' '], after)
}
