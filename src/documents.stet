// Reads an XLIFF or TMX file as XML, an element at a time. Nothing here recurses, or builds a tree,
// so a file may be as deep or as long as it likes.
import scan { Scanner }
import ./prolog
import ./xml_syntax as syntax

// Why a file is refused.
pub data Problem { message: Text }

pub type Event = open | close | text(Text)

// An element that hasn't ended, and the prefixes that it gives a namespace.
data Element { name: Text, prefixes: List<Text> }

pub type Document {
  input: Scanner,
  open: List<Element> = [],
  // Each prefix's namespaces, with the innermost last. The default one's prefix is empty.
  namespaces: Map<Text, List<Text>> = Map.of_pairs([("", [""]), ("xml", ["xml"])]),
  root_namespace: Text = "",
  attributes: Map<Text, Text> = Map(),  // The latest start tag's.
  is_self_closed: Bool = false,         // The latest tag ended with `/>`, and is still in `open`.
}

pub fn decode(file: [u8]) -> Text {
  Decoded { text, is_damaged } = decode_leniently(file)
  if is_damaged {
    fail Problem { message: "it isn't UTF-8, or UTF-16 with a byte-order mark" }
  }

  text
}

// If the file is damaged, `text` has all that could be read of it.
pub data Decoded { text: Text, is_damaged: Bool }

// A file is UTF-16 if it has that byte-order mark, and otherwise UTF-8.
pub fn decode_leniently(file: [u8]) -> Decoded {
  if utf16_units(file) is some(units) {
    text = Text.from_utf16(units)

    // Half of a surrogate pair has been replaced, and so doesn't come back.
    has_half_a_pair = text.contains("\u{fffd}") and text.to_utf16() != units
    return Decoded { text, is_damaged: has_half_a_pair or file.size % 2 == 1 }
  }

  text = file.utf8() else return Decoded { text: file.utf8_lossy(), is_damaged: true }
  Decoded { text, is_damaged: false }
}

// Returns none unless the file has UTF-16's byte-order mark.
fn utf16_units(file: [u8]) -> List<u16>? {
  // This is the place of each unit's high byte.
  high = match file.be16(0) {
    some(0xfffe) => 1
    some(0xfeff) => 0
    else => return none
  }

  List.filled_by(file.size / 2, at => u16(file[2 * at + high]) * 256 + file[2 * at + 1 - high])
}

// Starts at the root, which has to have this name.
pub fn open(text: Str, root: Str) -> Document {
  var document = Document { input: scan.new(text) }
  document.read_to_root() catch e { fail malformed(e) }
  if document.name() != root { fail Problem { message: "its root element isn't {root}" } }
  document
}

fn malformed(error: scan.ParseError) -> Problem {
  Problem { message: "it isn't well-formed XML: {error}" }
}

// How many elements are open.
pub fn Document.depth(self) -> Int { @open.size }

// The name of the element that has just begun. It's empty for another format's, such as a tool's.
pub fn Document.name(self) -> Str {
  (prefix, name) = syntax.split_name(@open[@open.size - 1].name)
  is_own = @namespace(prefix) is some(found) and (found.is_empty() or found == @root_namespace)
  if is_own { name } else { "" }
}

pub fn Document.attribute(self, name: Str) -> Str? { try @attributes.get(name) }

// Moves to whatever comes next inside the root, which only ends if the whole file is well formed.
pub fn Document.next(edit self) -> Event {
  @read_event() catch e { fail malformed(e) }
}

// Moves to the next child of the element at this depth, past all that's left of the last one.
// Returns false once that element has ended.
pub fn Document.next_child(edit self, depth: Int) -> Bool {
  while @open.size >= depth {
    if @next() is :open and @open.size == depth + 1 { return true }
  }

  false
}

// Reads to the end of the element that has just begun, and returns all the text in it, decoded.
pub fn Document.content(edit self) -> Text {
  depth = @open.size
  var content = ""
  while @open.size >= depth {
    if @next() is :text(text) { content.add(text) }
  }

  content
}

fn Document.read_to_root(edit self) {
  var checked = copy @input
  _ = checked.eat_chars_while(syntax.is_char)
  if not checked.is_at_end() { fail checked.error("XML doesn't allow this character") }

  prolog.skip(edit @input)
  syntax.read_mark(edit @input, "<")
  @read_start_tag()
  (prefix, _) = syntax.split_name(@open[0].name)
  @root_namespace = @namespace(prefix) else panic("a tag's prefix is checked as it's read")
}

const text_ends = ascii_set("<&")

fn Document.read_event(edit self) -> Event {
  if @is_self_closed { return @close() }
  while syntax.skip_remark(edit @input) {}
  if @input.eat("</") {
    name = @open[@open.size - 1].name
    if not (@input.eat(name) and @input.eat_token(">")) { fail @input.error("expected </{name}>") }
    return @close()
  }

  if @input.eat("<![CDATA[") { return :text(syntax.read_until(edit @input, "]]>")) }
  if @input.eat("&") { return :text("{syntax.read_reference(edit @input)}") }
  if @input.eat("<") {
    @read_start_tag()
    return :open
  }

  text = Text(@input.eat_until_one_of(text_ends))
  if text.is_empty() { fail @input.error("the file ends too soon") }
  if text.contains("]]>") { fail @input.error("]]> ends no CDATA") }
  :text(text)
}

// Reads what follows the tag's `<`.
fn Document.read_start_tag(edit self) {
  var element = Element { name: syntax.read_name(edit @input), prefixes: [] }
  @attributes = read_attributes(edit @input)
  @is_self_closed = @input.eat_token("/>")
  if not @is_self_closed { @input.expect_token(">") }

  for name, value in @attributes {
    prefix = if name == "xmlns" { "" } else { name.strip_prefix("xmlns:") else continue }
    @namespaces.get_or_insert(prefix, []).push(value)
    element.prefixes.push(prefix)
  }

  is_declared = @has_namespace(element.name)
    and @attributes.all((name, _) => name.starts_with("xmlns:") or @has_namespace(name))
  if not is_declared { fail @input.error("a prefix isn't declared") }
  @open.push(element)
}

fn read_attributes(edit input: Scanner) -> Map<Text, Text> {
  var attributes = Map<Text, Text>()
  while not input.eat_while(syntax.spaces).is_empty() and input.peek() is not some('/' | '>') {
    name = syntax.read_name(edit input)
    if attributes.has(name) { fail input.error("an attribute is repeated") }
    input.expect_token("=")
    input.skip_while(syntax.spaces)
    attributes[name] = syntax.read_value(edit input)
  }

  attributes
}

fn Document.close(edit self) -> Event {
  element = @open.pop() else panic("nothing is read after the root")
  for prefix in element.prefixes { _ = @namespaces.get_or_insert(prefix, []).pop() }
  @is_self_closed = false
  if @open.is_empty() {
    syntax.skip_spaces_and_remarks(edit @input)
    @input.expect_end()
  }

  :close
}

fn Document.namespace(self, prefix: Str) -> Str? { try (try @namespaces.get(prefix)).last() }

fn Document.has_namespace(self, name: Str) -> Bool {
  @namespace(syntax.split_name(name).0) is not none
}
