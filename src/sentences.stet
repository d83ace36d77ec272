// Splits a file into sentences, and a sentence into the words that are billed and compared.
part sentences_wording

import unicode
import ./tags

pub type Words = List<Text>

// What a file calls the parts that are each read as one line.
pub table Unit | title: Str {
  line         | "Line"
  segment      | "Segment"
  entry        | "Entry"
}

// `text` is just as it was written, with its tags and any spaces at its ends.
pub data Sentence {
  unit: Unit = :line,
  line_number: Int,
  place: Int? = none,  // Its number within the line, from 1, if the line was cut.
  text: Text,
  words: Words,
}

// The words of each sentence that has any.
pub spec fn wording(sentences: [Sentence]) -> [Words] {
  sentences.map(sentence => sentence.words).filter(words => words.size > 0)
}

// The text of each of those, without its tags.
pub spec fn plain_texts(sentences: [Sentence]) -> [List<u8>] {
  sentences
    .filter(sentence => sentence.words.size > 0)
    .map(sentence => tags.stripped(sentence.text.bytes))
}

pub fn parse(file: Str) -> List<Sentence> { from_lines(lines(file), :line) }

// Each line that isn't blank is a sentence.
pub fn from_lines(written: [Text], unit: Unit) -> List<Sentence> {
  claim result.map(sentence => sentence.line_number - 1)
    == range_list(0, written.size).filter(index => not is_blank(written[index]))
  claim every sentence in result {
    written.get(sentence.line_number - 1) is some(line)
      and sentence.unit == unit
      and sentence.text == line
      and sentence.words == billable_words(line)
  }

  // No word is lost with the lines that are skipped.
  claim wording(result) == written.map(billable_words).filter(words => words.size > 0)
  claim plain_texts(result)
    == written.filter(line => billable_words(line).size > 0).map(line => tags.stripped(line.bytes))
  claim every line in written { billable_words(line) returns _ }

  var sentences = List<Sentence>()
  for index, line in written {
    invariant every done in 0..index { billable_words(written[done]) returns _ }
    invariant wording(sentences)
      == written[..index].map(billable_words).filter(words => words.size > 0)
    invariant plain_texts(sentences)
      == written[..index]
        .filter(done => billable_words(done).size > 0)
        .map(done => tags.stripped(done.bytes))

    words = billable_words(line)
    if is_blank(line) {
      proof a_blank_line_has_no_words(line)
      continue
    }

    sentences.push(Sentence { unit, line_number: index + 1, text: line, words })
  }

  sentences
}

// A line ends with LF, CR LF or CR.
fn lines(file: Str) -> List<Text> {
  file.replace("\r\n", "\n").replace("\r", "\n").lines().map(line => Text(line))
}

fn is_blank(line: Str) -> Bool { unicode.trim(line).is_empty() }

pub fn billable_words(line: Str) -> Words { plain_words(tags.strip(line)) }

// For text whose tags have been stripped already.
pub fn plain_words(plain: Str) -> Words { split_words(unicode.trim(plain)) }

proof fn a_blank_line_has_no_words(line: Str) {
  require is_blank(line)
  claim if billable_words(line) returns words { words.size == 0 }

  tags.text_around_tags_is_kept(line.bytes, [], [])
}

// This follows the old module's idea of a word, so that in ordinary text only tags make the two
// counts differ in size.
fn split_words(plain: Str) -> Words {
  claim if plain.is_empty() { result.is_empty() }

  // A sign on its own is never billed, and no word is lost by joining signs to it.
  claim result.size == pieces(comparable(plain)).count(is_word)

  text = comparable(plain)
  var words = Words(), leading_signs = ""
  for piece in pieces(text) {
    if is_word(piece) {
      words.push(without_punctuation(piece))
    } else if edit words.last() is some(word) {
      word += signs(piece)
    } else {
      leading_signs += signs(piece)
    }
  }

  if edit words.first() is some(word) { word.insert(0, leading_signs) }
  words
}

// Gives one spelling to texts that are compared as the same.
fn comparable(plain: Str) -> Text {
  visible = Text.from_chars(plain.char_list().filter(c => not unicode.is_default_ignorable(c)))

  // U+2ADC is the one sign that normalizing takes apart, into another sign and a stroke.
  unicode.name_key(visible).replace("–", "-").replace("\u{2add}\u{338}", "\u{2adc}")
}

fn pieces(text: Str) -> List<Str> { unicode.split_where(text, c => c.is_space() or c == '—') }

fn is_word(piece: Str) -> Bool { piece.char_list().any(is_letter_or_number) }

fn without_punctuation(piece: Str) -> Text {
  (leading, rest) = unicode.split_prefix_where(piece, is_punctuation)
  (word, _) = unicode.split_suffix_where(rest, is_punctuation)
  has_decimal_point = leading.ends_with(".") and word.get(0) is some('0'..='9')
  if has_decimal_point { ".{word}" } else { word }
}

fn signs(piece: Str) -> Text { Text.from_chars(piece.char_list().filter(is_sign)) }

fn is_sign(c: Char) -> Bool {
  c == '%' or unicode.category(c) is :currency_symbol | :math_symbol
}

fn is_letter_or_number(c: Char) -> Bool {
  unicode.is_letter(c) or unicode.category(c).label.starts_with("N")
}

// The marks in "-5", "C#" and "50%" belong to the word.
fn is_punctuation(c: Char) -> Bool {
  unicode.category(c).label.starts_with("P") and c is not '-' | '#' | '%'
}
