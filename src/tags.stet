// Removes inline formatting tags, such as <b>, </b>, <x id="1"/> and <2>, in one pass over a line.
// Text that only begins like a tag, as in "x <y" or "<ann@example.com>", is kept.

// How much of a tag has been read.
type Place =
  | outside
  | opened         // <
  | end_opened     // </
  | in_name        // <a
  | in_number      // <1
  | self_closing   // <a/
  | in_attributes  // <a href
  | before_value   // <a href=
  | in_quotes(u8)  // <a href="

// Returns :outside if the byte ends the tag, or shows that it isn't one.
fn Place.after(self, byte: u8) -> Place {
  match (self, byte) {
    (:in_quotes(quote), _) => if byte == quote { :in_attributes } else { self }
    (_, '<') => :opened
    (_, '>') => :outside
    (:opened, '/') => :end_opened
    (:opened | :end_opened | :in_name, 'a'..='z' | 'A'..='Z') => :in_name
    (:opened | :end_opened | :in_number, '0'..='9') => :in_number
    (:in_name, '0'..='9' | ':' | '_' | '-') => :in_name
    (:in_name | :in_number, '/') => :self_closing
    (:in_name, ' ' | '\t') => :in_attributes
    (:in_attributes, '=') | (:before_value, ' ' | '\t') => :before_value
    (:before_value, '"' | '\'') => :in_quotes(byte)
    (:in_attributes | :before_value, _) => :in_attributes
    else => :outside
  }
}

fn Place.is_closed_by(self, byte: u8) -> Bool {
  byte == '>' and self is :in_name | :in_number | :self_closing | :in_attributes | :before_value
}

// A tag leaves nothing behind, not even a space, or marking up half a word would make two of it.
pub fn strip(line: Str) -> Text {
  claim result.bytes == stripped(line.bytes)

  // What follows the latest `<` is pending, since it may turn out to be a tag.
  var kept = List<u8>(), pending = List<u8>(), place = Place.outside
  for at, byte in line.bytes {
    invariant scanned(line.bytes[..at]) == Scan { kept, pending, place }

    next = place.after(byte)
    if place.is_closed_by(byte) {
      pending.clear()
    } else {
      if next is :opened {
        kept.extend(pending)
        pending.clear()
      }

      pending.push(byte)
    }

    place = next
  }

  kept.extend(pending)
  kept.into_text() else panic("a tag begins and ends with ASCII, so no character is cut")
}

spec data Scan { kept: List<u8>, pending: List<u8>, place: Place }

spec fn scanned(line: [u8]) -> Scan {
  byte = line.last() else return Scan { kept: [], pending: [], place: :outside }
  scan = scanned(line[..line.size - 1])
  place = scan.place.after(byte)
  if scan.place.is_closed_by(byte) { return Scan { kept: scan.kept, pending: [], place } }
  if place is :opened {
    return Scan { kept: scan.kept + scan.pending, pending: [byte], place }
  }

  Scan { kept: scan.kept, pending: scan.pending + [byte], place }
}

pub spec fn stripped(line: [u8]) -> [u8] { scanned(line).kept + scanned(line).pending }

// True of one tag, or of several in a row.
pub spec fn is_markup(text: [u8]) -> Bool {
  text.first() == '<' and stripped(text).size == 0 and ends_outside_a_tag(text)
}

pub spec fn ends_outside_a_tag(text: [u8]) -> Bool { scanned(text).place is :outside }

pub proof fn markup_leaves_no_trace(before: [u8], markup: [u8], after: [u8]) {
  require ends_outside_a_tag(before), is_markup(markup)
  claim stripped(before + markup + after) == stripped(before + after)

  strips_in_parts(before, markup)
  strips_in_parts(before + markup, after)
  strips_in_parts(before, after)
}

proof fn strips_in_parts(before: [u8], after: [u8]) {
  require ends_outside_a_tag(before)
  claim stripped(before + after) == stripped(before) + stripped(after)
  claim scanned(before + after).place == scanned(after).place
  claim ends_outside_a_tag(after) or scanned(before + after).pending == scanned(after).pending
  claim ends_outside_a_tag(after)
    or scanned(before + after).kept == stripped(before) + scanned(after).kept

  if after.size > 0 { strips_in_parts(before, after[..after.size - 1]) }
}
