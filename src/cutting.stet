// Cuts lines into sentences, for --split.
//
// The cuts are found in what's left of a line without its tags. Otherwise a tag next to a full stop
// would change the new count, and a cut inside a tag would make words of it.
part cutting_wording

import unicode
import ./sentences { Sentence, Unit }
import ./tags
import ./word_rules { Words }

const stops = ascii_set(".!?")
const gaps = ascii_set(" \t")

pub fn cut_if(should_cut: Bool, take lines: List<Sentence>) -> List<Sentence> {
  claim result == if should_cut { cut(old lines) } else { old lines }
  claim result.sum(sentence => sentence.words.size) == (old lines).sum(line => line.words.size)

  if should_cut { cut(lines) } else { lines }
}

fn cut(lines: [Sentence]) -> List<Sentence> {
  claim result == lines.flat_map(cut_line) and every line in lines { cut_line(line) returns _ }
  claim result.sum(sentence => sentence.words.size) == lines.sum(line => line.words.size)

  lines.flat_map(cut_line)
}

fn cut_line(line: Sentence) -> List<Sentence> {
  claim result.size == 1 + cut_offsets(tags.stripped(line.text.bytes)).size
  claim if result.size == 1 {
    result[0] == line
  } else {
    every at, sentence in result {
      sentence.unit == line.unit
        and sentence.line_number == line.line_number
        and sentence.place == at + 1
    }
  }

  // Each sentence but the last ends at its cut, in the text as it was written too.
  claim every at, end in cut_offsets(tags.stripped(line.text.bytes)) {
    tags.stripped(result[..at + 1].flat_map(sentence => sentence.text.bytes))
      == tags.stripped(line.text.bytes)[..end]
  }

  // Their words come from the same cuts, in the text without its tags.
  claim if result.size > 1 {
    result.map(sentence => sentence.words)
      == words_between(tags.strip(line.text), find_cuts(tags.strip(line.text)))
  }

  // No text is lost or repeated, and no word is either.
  claim result.flat_map(sentence => sentence.text.bytes) == line.text.bytes
  claim result.sum(sentence => sentence.words.size) == line.words.size

  plain = tags.strip(line.text)
  cuts = find_cuts(plain)
  if cuts.is_empty() { return [line] }

  ends = tags.ends(line.text)
  texts = pieces(line.text, cuts.map(at => ends[at - 1]))
  wording = words_between(plain, cuts)
  if wording.sum(words => words.size) != line.words.size {
    panic("a cut comes after a space, so it parts no word")
  }

  found = List.filled_by(texts.size, at => Sentence {
    unit: line.unit,
    line_number: line.line_number,
    place: at + 1,
    text: texts[at],
    words: wording[at],
  })

  proof flat_map_same(found, sentence => sentence.text.bytes, texts, piece => piece.bytes)
  prove every done in 0..=found.size {
    found[..done].flat_map(sentence => sentence.text.bytes)
      == texts[..done].flat_map(piece => piece.bytes)
  }

  found
}

// Each cut comes just after the first space or tab that follows a sentence's stop.
spec fn cut_offsets(plain: [u8]) -> [Int] {
  range_list(0, plain.size).filter(at => is_cut(plain, at))
}

spec fn is_cut(plain: [u8], at: Int) -> Bool {
  2 <= at < plain.size and plain[at - 2] is '.' | '!' | '?' and any next in at..plain.size {
    (every gap in at - 1..next { plain[gap] is ' ' | '\t' })
      and plain[next] is not ' ' | '\t'
      and plain.decode_char(next) is some((letter, _))
      and unicode.category(letter) is :uppercase_letter
  }
}

fn find_cuts(plain: Str) -> List<Size> {
  claim result == cut_offsets(plain.bytes)

  var cuts = List<Size>()
  for at in 2..plain.size {
    invariant cuts == range_list(0, at).filter(done => is_cut(plain.bytes, done))

    if is_between_sentences(plain, at) { cuts.push(at) }
  }

  cuts
}

fn is_between_sentences(plain: Str, at: Size) -> Bool {
  require 2 <= at < plain.size
  claim result == is_cut(plain.bytes, at)

  if not stops.has(plain[at - 2]) or not gaps.has(plain[at - 1]) { return false }
  (next, _) = plain.bytes.decode_char(plain.bytes.skip(at, gaps)) else return false
  unicode.category(next) is :uppercase_letter
}

fn words_between(plain: Str, cuts: [Size]) -> List<Words> {
  pieces(plain, cuts).map(piece => word_rules.plain_words(piece))
}

fn pieces(text: Str, cuts: [Size]) -> List<Text> {
  claim result.size == cuts.size + 1
  claim result.flat_map(piece => piece.bytes) == text.bytes
  claim every at, end in cuts {
    end <= text.size and result[..at + 1].flat_map(piece => piece.bytes) == text.bytes[..end]
  }

  var found = List<Text>(), start = 0
  for at, end in cuts {
    invariant found.size == at
      and start <= text.size
      and found.flat_map(piece => piece.bytes) == text.bytes[..start]
    invariant every done in 0..at {
      cuts[done] <= text.size
        and found[..done + 1].flat_map(piece => piece.bytes) == text.bytes[..cuts[done]]
    }

    found.push(text[start..end])
    start = end
  }

  found.push(text[start..])
  found
}
