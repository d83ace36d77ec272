// Reads an XLIFF or TMX file as XML, an element at a time. Nothing here recurses, or builds a tree,
// so a file may be as deep or as long as it likes.
import xml
import ./prolog

// Why a file is refused.
pub data Problem { message: Text }

pub type Document {
  reader: xml.Reader,
  namespace: Text,  // The root's.
}

pub fn decode(file: [u8]) -> Text {
  text = match file.be16(0) {
    some(0xfffe) => from_utf16(file, high: 1)
    some(0xfeff) => from_utf16(file, high: 0)
    else => (copy file).into_text()
  }

  text else fail Problem { message: "it isn't UTF-8, or UTF-16 with a byte-order mark" }
}

// `high` is the place of each unit's high byte.
fn from_utf16(file: [u8], high: Int) -> Text? {
  if file.size % 2 != 0 { return none }
  units =
    List.filled_by(file.size / 2, at => u16(file[2 * at + high]) * 256 + file[2 * at + 1 - high])
  text = Text.from_utf16(units)

  // Half of a surrogate pair has been replaced, and so doesn't come back.
  if text.to_utf16() == units { text } else { none }
}

// Starts at the root, which has to have this name. The reader knows no entities but XML's own five.
pub fn open(text: Str, root: Str) -> Document {
  limits = xml.Limits { max_depth: Int.max_value(), max_attributes: Int.max_value() }
  var reader = xml.new_reader(text, limits)
  _ = reader.next() catch e { fail malformed(e) }
  if not reader.skipped.all(markup => prolog.is_allowed(markup.source, text)) {
    fail Problem { message: "its declaration or DOCTYPE isn't well formed, or uses an entity" }
  }

  if reader.local_name != root { fail Problem { message: "its root element isn't {root}" } }
  namespace = copy reader.uri
  Document { reader, namespace }
}

fn malformed(error: xml.ParseError) -> Problem {
  Problem { message: "it isn't well-formed XML: {error}" }
}

// How many elements are open.
pub fn Document.depth(self) -> Int { @reader.depth() }

// Moves to the next child of the element at this depth, past all that's left of the last one.
// Returns false once that element has ended. The root only ends if the whole file is well formed.
pub fn Document.next_child(edit self, depth: Int) -> Bool {
  @reader.next_child(depth) catch e { fail malformed(e) }
}

// The name of the element that has just begun. It's empty for another format's, such as a tool's.
pub fn Document.name(self) -> Str {
  if @reader.uri.is_empty() or @reader.uri == @namespace { @reader.local_name } else { "" }
}

pub fn Document.attribute(self, name: Str) -> Str? { @reader.attribute(name) }

// Moves to whatever comes next inside the root.
pub fn Document.next(edit self) -> xml.EventKind {
  event = @reader.next() catch e { fail malformed(e) }
  event else panic("a file that ends inside its root isn't well formed")
}

// The text that was just reached, decoded.
pub fn Document.text(self) -> Str { @reader.text() }

// Reads to the end of the element that has just begun, and returns all the text in it, decoded.
pub fn Document.content(edit self) -> Text {
  @reader.inner_text() catch e { fail malformed(e) }
}
