// What a well-formed tag is, said without the scanner. The other claims take the scanner's word for
// what markup is, so they'd also hold of one that removed nothing, or everything.
part of tags

// <b>, </b>, <br/>, <12> or <a href="u" download>. As in XML, it has no second `<`.
pub spec fn is_well_formed(tag: [u8]) -> Bool {
  tag.size >= 3
    and tag[0] == '<'
    and tag[tag.size - 1] == '>'
    and not tag[1..].has('<')
    and is_body(tag[if tag[1] == '/' { 2 } else { 1 }..tag.size - 1])
}

spec fn is_body(text: [u8]) -> Bool {
  match text.first() {
    some('0'..='9') => ends_number(text[1..])
    some('a'..='z' | 'A'..='Z') => ends_name(text[1..])
    else => false
  }
}

spec fn ends_number(text: [u8]) -> Bool {
  match text.first() {
    none => true
    some('0'..='9') => ends_number(text[1..])
    else => text == ['/']
  }
}

spec fn ends_name(text: [u8]) -> Bool {
  match text.first() {
    none => true
    some('a'..='z' | 'A'..='Z' | '0'..='9' | ':' | '_' | '-') => ends_name(text[1..])
    some(' ' | '\t') => is_padding(text[1..]) or sets_an_attribute(text[1..])
    else => text == ['/']
  }
}

// Spaces or tabs, and then perhaps a closing `/`.
spec fn is_padding(text: [u8]) -> Bool {
  match text.first() {
    none => true
    some(' ' | '\t') => is_padding(text[1..])
    else => text == ['/']
  }
}

spec fn sets_an_attribute(text: [u8]) -> Bool { text.has('=') and is_attributes(text, false) }

// Each quote begins a value after an `=`, or is part of one.
spec fn is_attributes(text: [u8], follows_equals: Bool) -> Bool {
  decreases text.size

  first = text.first() else return true
  rest = text[1..]
  match first {
    '>' => false
    '"' | '\'' => follows_equals and ends_value(rest, first)
    ' ' | '\t' => is_attributes(rest, follows_equals)
    else => is_attributes(rest, first == '=')
  }
}

spec fn ends_value(text: [u8], quote: u8) -> Bool {
  decreases text.size

  first = text.first() else return false
  if first == quote { is_attributes(text[1..], false) } else { ends_value(text[1..], quote) }
}

pub spec fn has_layout_name(tag: [u8]) -> Bool {
  any name in layout_names { is_named(tag, name.bytes) }
}

// It goes by the whole name, in any case.
spec fn is_named(tag: [u8], name: [u8]) -> Bool {
  start = if tag.get(1) is some('/') { 2 } else { 1 }
  tag.get(start + name.size) is some(' ' | '\t' | '/' | '>')
    and tag[start..start + name.size].equals_no_case_ascii(name)
}

// What a line is read as having in the tag's place.
pub spec fn replacement(tag: [u8]) -> [u8] {
  if has_layout_name(tag) { [' '] } else { [] }
}

// A well-formed tag can go anywhere, whatever is around it.
pub proof fn a_tag_reads_as_its_replacement(before: [u8], tag: [u8], after: [u8]) {
  require is_well_formed(tag)
  claim stripped(before + tag + after) == stripped(before + replacement(tag) + after)

  start = if tag[1] == '/' { before + ['<'] + ['/'] } else { before + ['<'] }
  body = tag[if tag[1] == '/' { 2 } else { 1 }..tag.size - 1]
  reads_to_the_end(scanned(before), start, body)
  carries_on_alike(before + tag, before + replacement(tag), after)
}

// Nothing is lost before a line's first `<`, or after its last `>`.
pub proof fn text_around_tags_is_kept(before: [u8], middle: [u8], after: [u8]) {
  require not before.has('<'), not after.has('>')
  claim stripped(before + middle + after) == before + stripped(middle) + after

  keeps_the_start(before)
  starts_afresh(before, middle)
  keeps_the_end(before + middle, after)
}

// Angle brackets that have no `=`, and aren't just a name or a number, are kept with all that they
// hold. That's so anywhere but in a quoted value, which goes with its tag.
pub proof fn bracketed_prose_is_kept(before: [u8], prose: [u8], after: [u8]) {
  spec bracketed = ['<'] + prose + ['>']

  require not prose.has('<'), not prose.has('>'), not prose.has('='), not is_well_formed(bracketed)
  require not leaves_a_value_open(before)

  claim stripped(before + bracketed + after) == stripped(before) + bracketed + stripped(after)

  if prose.first() is some('/') {
    reads_as_prose(before + ['<'] + ['/'], prose[1..])
  } else {
    reads_as_prose(before + ['<'], prose)
  }

  starts_afresh(before + bracketed, after)
}

spec fn Place.is_completed_by(self, rest: [u8]) -> Bool {
  match self {
    :outside => false
    :opened | :end_opened => is_body(rest)
    :in_name => ends_name(rest)
    :in_number => ends_number(rest)
    :self_closing => rest.size == 0
    :after_name => is_padding(rest) or sets_an_attribute(rest)
    :spaced_slash => rest.size == 0 or sets_an_attribute(rest)
    :before_equals => sets_an_attribute(rest)
    :in_attributes => is_attributes(rest, false)
    :before_value => is_attributes(rest, true)
    :in_quotes(quote) => ends_value(rest, quote)
  }
}

proof fn reads_to_the_end(outer: Scan, done: [u8], rest: [u8]) {
  require outer.is_valid(), outer.kept.is_prefix_of(scanned(done).kept)
  require scanned(done).open
    == outer.open + [
      Opening {
        start: outer.kept.size,
        place: scanned(done).place(),
        survivors: outer.survivors(),
      },
    ]
  require scanned(done).place().is_completed_by(rest), not rest.has('<')

  spec tag = scanned(done).kept[outer.kept.size..] + rest + ['>']
  claim scanned(done + rest + ['>'])
    == if has_layout_name(tag) { outer.keeping(' ') } else { outer }

  decreases rest.size

  if rest.first() is some(byte) { reads_to_the_end(outer, done + [byte], rest[1..]) }
}

proof fn reads_as_prose(done: [u8], rest: [u8]) {
  require not rest.has('<'), not rest.has('>'), not rest.has('='), not leaves_a_value_open(done)
  require scanned(done).place() is not :in_attributes | :before_value
  require not scanned(done).place().is_completed_by(rest)
  require not (scanned(done).place() is :opened and rest.first() is some('/'))
  claim scanned(done + rest + ['>']) == Scan { kept: stripped(done) + rest + ['>'], open: [] }
  decreases rest.size

  if rest.first() is some(byte) { reads_as_prose(done + [byte], rest[1..]) }
}

proof fn keeps_the_start(text: [u8]) {
  require not text.has('<')
  claim scanned(text) == Scan { kept: text, open: [] }

  if text.size > 0 { keeps_the_start(text[..text.size - 1]) }
}

proof fn starts_afresh(before: [u8], rest: [u8]) {
  require scanned(before).open.size == 0
  claim scanned(before + rest) == scanned(before).under(scanned(rest))

  if rest.last() is some(byte) {
    starts_afresh(before, rest[..rest.size - 1])
    steps_after_text(stripped(before), scanned(rest[..rest.size - 1]), byte)
  }
}

proof fn steps_after_text(kept: [u8], inner: Scan, byte: u8) {
  require inner.is_valid(), Scan { kept, open: [] }.under(inner).is_valid()
  claim Scan { kept, open: [] }.under(inner).after(byte)
    == Scan { kept, open: [] }.under(inner.after(byte))
}

proof fn keeps_the_end(done: [u8], rest: [u8]) {
  require not rest.has('>')
  claim stripped(done + rest) == stripped(done) + rest

  if rest.size > 0 { keeps_the_end(done, rest[..rest.size - 1]) }
}
