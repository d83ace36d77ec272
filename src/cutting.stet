// Cuts lines into sentences, for --split.
//
// The cuts are found in what's left of a line without its tags. Otherwise a tag next to a full stop
// would change the new count, and a cut inside a tag would make words of it.
import unicode
import ./sentences { Sentence }
import ./tags

const stops = ascii_set(".!?")
const gaps = ascii_set(" \t")

pub fn cut(lines: [Sentence]) -> List<Sentence> { lines.flat_map(cut_line) }

fn cut_line(line: Sentence) -> List<Sentence> {
  plain = tags.strip(line.text)
  cuts = find_cuts(plain)
  if cuts.is_empty() { return [line] }

  ends = tags.ends(line.text)
  texts = pieces(line.text, cuts.map(at => ends[at - 1]))
  wording = pieces(plain, cuts).map(piece => sentences.plain_words(piece))
  if wording.sum(words => words.size) != line.words.size {
    panic("a cut comes after a space, so it parts no word")
  }

  List.filled_by(texts.size, at => Sentence {
    unit: line.unit,
    line: line.line,
    place: at + 1,
    text: texts[at],
    words: wording[at],
  })
}

// Each cut comes just after the first space or tab that follows a sentence's stop.
fn find_cuts(plain: Str) -> List<Size> {
  var cuts = List<Size>()
  for at in 2..plain.size {
    if stops.has(plain[at - 2]) and gaps.has(plain[at - 1]) and is_before_capital(plain, at) {
      cuts.push(at)
    }
  }

  cuts
}

fn is_before_capital(plain: Str, at: Size) -> Bool {
  (next, _) = plain.bytes.decode_char(plain.bytes.skip(at, gaps)) else return false
  unicode.category(next) is :uppercase_letter
}

fn pieces(text: Str, cuts: [Size]) -> List<Text> {
  var found = List<Text>(), start = 0
  for end in cuts {
    found.push(text[start..end])
    start = end
  }

  found.push(text[start..])
  found
}
