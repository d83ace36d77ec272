// Removes inline formatting tags, such as <b>, </b>, <x id="1"/> and <2>, in one pass over a line.
// Text that only begins like a tag, as in "x <y" or "<ann@example.com>", is kept.

// How much of a tag has been read.
type Place =
  | outside
  | opened         // <
  | end_opened     // </
  | in_name        // <a
  | in_number      // <1
  | self_closing   // <a/
  | in_attributes  // <a href
  | before_value   // <a href=
  | in_quotes(u8)  // <a href="

// Returns :outside if the byte ends the tag, or shows that it isn't one.
fn Place.after(self, byte: u8) -> Place {
  match (self, byte) {
    (:in_quotes(quote), _) => if byte == quote { :in_attributes } else { self }
    (_, '<') => :opened
    (_, '>') => :outside
    (:opened, '/') => :end_opened
    (:opened | :end_opened | :in_name, 'a'..='z' | 'A'..='Z') => :in_name
    (:opened | :end_opened | :in_number, '0'..='9') => :in_number
    (:in_name, '0'..='9' | ':' | '_' | '-') => :in_name
    (:in_name | :in_number, '/') => :self_closing
    (:in_name, ' ' | '\t') => :in_attributes
    (:in_attributes, '=') | (:before_value, ' ' | '\t') => :before_value
    (:before_value, '"' | '\'') => :in_quotes(byte)
    (:in_attributes | :before_value, _) => :in_attributes
    else => :outside
  }
}

fn Place.is_closed_by(self, byte: u8) -> Bool {
  byte == '>' and self is :in_name | :in_number | :self_closing | :in_attributes | :before_value
}

// A tag leaves nothing behind, not even a space, or marking up half a word would make two of it.
pub fn strip(line: Str) -> Text {
  // What follows the latest `<` is pending, since it may turn out to be a tag.
  var kept = List<u8>(), pending = List<u8>(), place = Place.outside
  for byte in line.bytes {
    next = place.after(byte)
    if place.is_closed_by(byte) {
      pending.clear()
    } else {
      if next is :opened {
        kept.extend(pending)
        pending.clear()
      }

      pending.push(byte)
    }

    place = next
  }

  kept.extend(pending)
  kept.into_text() else panic("a tag begins and ends with ASCII, so no character is cut")
}
