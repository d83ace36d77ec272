// The proofs that tags change the words of no line, and so the wording of no file.
part of sentences

// Adding or removing formatting tags changes no word, even in the middle of one. Any other change
// of them is a series of those.
pub proof fn tags_change_no_word(plain: Str, tagged: Str, before: [u8], markup: [u8], after: [u8]) {
  require plain.bytes == before + after, tagged.bytes == before + markup + after
  require (tags.is_well_formed(markup) and not tags.has_layout_name(markup))
    or (tags.is_markup(markup) and not tags.ends_an_open_value(before, markup))
  claim if billable_words(tagged) returns with_tags {
    if billable_words(plain) returns without_tags { with_tags == without_tags }
  }

  if tags.is_well_formed(markup) and not tags.has_layout_name(markup) {
    tags.a_tag_reads_as_its_replacement(before, markup, after)
  } else {
    tags.markup_leaves_no_trace(before, markup, after)
  }
}

pub proof fn a_layout_tag_is_a_space(
  spaced: Str,
  tagged: Str,
  before: [u8],
  tag: [u8],
  after: [u8],
) {
  require spaced.bytes == before + [' '] + after, tagged.bytes == before + tag + after
  require (tags.is_well_formed(tag) and tags.has_layout_name(tag))
    or (tags.is_layout_markup(tag) and not tags.ends_an_open_value(before, tag))
  claim if billable_words(tagged) returns with_tag {
    if billable_words(spaced) returns with_space { with_tag == with_space }
  }

  if tags.is_well_formed(tag) and tags.has_layout_name(tag) {
    tags.a_tag_reads_as_its_replacement(before, tag, after)
  } else {
    tags.layout_markup_reads_as_a_space(before, tag, after)
  }
}

// A layout tag is the same as a space here.
pub spec fn differ_only_in_tags(a: [Text], b: [Text]) -> Bool {
  a.size == b.size
    and every at, line in a { tags.stripped(line.bytes) == tags.stripped(b[at].bytes) }
}

// The files may have different numbers of sentences, since a tag makes one of a blank line.
pub proof fn tags_change_no_wording(a: [Text], b: [Text], units: (Unit, Unit)) {
  require differ_only_in_tags(a, b)
  claim if from_lines(a, units.0) returns from_a {
    if from_lines(b, units.1) returns from_b {
      wording(from_a) == wording(from_b) and plain_texts(from_a) == plain_texts(from_b)
    }
  }

  prove if from_lines(a, units.0) returns _ and from_lines(b, units.1) returns _ {
    a.map(billable_words) == b.map(billable_words)
  }

  if from_lines(a, units.0) returns _ and from_lines(b, units.1) returns _ {
    the_same_lines_have_words(a, b, a.size)
  }
}

proof fn the_same_lines_have_words(a: [Text], b: [Text], size: Int) {
  require differ_only_in_tags(a, b), 0 <= size <= a.size
  require every line in a { billable_words(line) returns _ }
  require every line in b { billable_words(line) returns _ }
  claim a[..size]
      .filter(line => billable_words(line).size > 0)
      .map(line => tags.stripped(line.bytes))
    == b[..size]
      .filter(line => billable_words(line).size > 0)
      .map(line => tags.stripped(line.bytes))
  decreases size

  if size > 0 {
    the_same_lines_have_words(a, b, size - 1)
    prove billable_words(a[size - 1]) == billable_words(b[size - 1])
  }
}
