// The proof that tags change the words of no sentence, whether or not the lines are cut.
part of cutting

pub proof fn tags_change_no_wording(a: [Text], b: [Text], units: (Unit, Unit), should_cut: Bool) {
  require sentences.differ_only_in_tags(a, b)
  claim if sentences.from_lines(a, units.0) returns lines_a
      and sentences.from_lines(b, units.1) returns lines_b {
    if cut_if(should_cut, lines_a) returns from_a and cut_if(should_cut, lines_b) returns from_b {
      sentences.wording(from_a) == sentences.wording(from_b)
    }
  }

  sentences.tags_change_no_wording(a, b, units)
  if should_cut
      and sentences.from_lines(a, units.0) returns lines_a
      and sentences.from_lines(b, units.1) returns lines_b
      and cut(lines_a) returns _
      and cut(lines_b) returns _ {
    are_cut_alike(lines_a, lines_b)
  }
}

proof fn are_cut_alike(a: [Sentence], b: [Sentence]) {
  require every line in a { cut_line(line) returns _ }, every line in b { cut_line(line) returns _ }
  require sentences.wording(a) == sentences.wording(b),
    sentences.plain_texts(a) == sentences.plain_texts(b)
  claim sentences.wording(a.flat_map(cut_line)) == sentences.wording(b.flat_map(cut_line))
  decreases a.size + b.size

  if a.size > 0 { splits_off_the_last(a) }
  if b.size > 0 { splits_off_the_last(b) }
  if a.last() is some(line) and line.words.size == 0 {
    are_cut_alike(a[..a.size - 1], b)
  } else if b.last() is some(line) and line.words.size == 0 {
    are_cut_alike(a, b[..b.size - 1])
  } else if a.size > 0 and b.size > 0 {
    are_cut_alike(a[..a.size - 1], b[..b.size - 1])
  }
}

proof fn splits_off_the_last(lines: [Sentence]) {
  require lines.size > 0, every line in lines { cut_line(line) returns _ }

  spec rest = lines[..lines.size - 1]
  spec last = lines[lines.size - 1]
  claim sentences.wording(lines)
    == sentences.wording(rest) + if last.words.size > 0 { [last.words] } else { [] }
  claim sentences.plain_texts(lines)
    == sentences.plain_texts(rest)
      + if last.words.size > 0 { [tags.stripped(last.text.bytes)] } else { [] }
  claim sentences.wording(lines.flat_map(cut_line))
    == sentences.wording(rest.flat_map(cut_line))
      + if last.words.size > 0 { sentences.wording(cut_line(last)) } else { [] }
}
