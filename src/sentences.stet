// Turns a file's lines into numbered sentences.
part sentences_wording

import unicode
import ./tags
import ./word_rules { Words, billable_words }

// What a file calls the parts that are each read as one line.
pub table Unit | title: Str {
  line         | "Line"
  segment      | "Segment"
  entry        | "Entry"
}

// `text` is just as it was written, with its tags and any spaces at its ends.
pub data Sentence {
  unit: Unit = :line,
  line_number: Int,
  place: Int? = none,  // Its number within the line, from 1, if the line was cut.
  text: Text,
  words: Words,
}

// The words of each sentence that has any.
pub spec fn wording(sentences: [Sentence]) -> [Words] {
  sentences.map(sentence => sentence.words).filter(words => words.size > 0)
}

// The text of each of those, without its tags.
pub spec fn plain_texts(sentences: [Sentence]) -> [List<u8>] {
  sentences
    .filter(sentence => sentence.words.size > 0)
    .map(sentence => tags.stripped(sentence.text.bytes))
}

pub fn parse(file: Str) -> List<Sentence> { from_lines(lines(file), :line) }

// Each line that isn't blank is a sentence.
pub fn from_lines(written: [Text], unit: Unit) -> List<Sentence> {
  claim result.map(sentence => sentence.line_number - 1)
    == range_list(0, written.size).filter(index => not is_blank(written[index]))
  claim every sentence in result {
    written.get(sentence.line_number - 1) is some(line)
      and sentence.unit == unit
      and sentence.text == line
      and sentence.words == billable_words(line)
  }

  // No word is lost with the lines that are skipped.
  claim wording(result) == written.map(billable_words).filter(words => words.size > 0)
  claim plain_texts(result)
    == written.filter(line => billable_words(line).size > 0).map(line => tags.stripped(line.bytes))
  claim every line in written { billable_words(line) returns _ }

  var sentences = List<Sentence>()
  for index, line in written {
    invariant wording(sentences)
      == written[..index].map(billable_words).filter(words => words.size > 0)

    words = billable_words(line)
    if is_blank(line) {
      proof a_blank_line_has_no_words(line)
      continue
    }

    sentences.push(Sentence { unit, line_number: index + 1, text: line, words })
  }

  sentences
}

// A line ends with LF, CR LF or CR.
fn lines(file: Str) -> List<Text> {
  file.replace("\r\n", "\n").replace("\r", "\n").lines().map(line => Text(line))
}

fn is_blank(line: Str) -> Bool { unicode.trim(line).is_empty() }

proof fn a_blank_line_has_no_words(line: Str) {
  require is_blank(line)
  claim if billable_words(line) returns words { words.size == 0 }

  tags.text_around_tags_is_kept(line.bytes, [], [])
}
