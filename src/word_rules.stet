// What a word is. Splits a line into the words that are billed, spelled as they're compared.
import unicode
import ./tags

pub type Words = List<Text>

pub fn billable_words(line: Str) -> Words { plain_words(tags.strip(line)) }

// For text whose tags have been stripped already.
pub fn plain_words(plain: Str) -> Words { split_words(unicode.trim(plain)) }

// This follows the old module's idea of a word, so that in ordinary text only tags make the two
// counts differ in size.
fn split_words(plain: Str) -> Words {
  claim if plain.is_empty() { result.is_empty() }

  // A sign on its own is never billed, and no word is lost by joining signs to it.
  claim result.size == pieces(comparable(plain)).count(is_word)

  text = comparable(plain)
  var words = Words(), leading_signs = ""
  for piece in pieces(text) {
    if is_word(piece) {
      words.push(without_punctuation(piece))
    } else if edit words.last() is some(word) {
      word += signs(piece)
    } else {
      leading_signs += signs(piece)
    }
  }

  if edit words.first() is some(word) { word.insert(0, leading_signs) }
  words
}

// Gives one spelling to texts that are compared as the same.
fn comparable(plain: Str) -> Text {
  visible = Text.from_chars(plain.char_list().filter(c => not unicode.is_default_ignorable(c)))

  // U+2ADC is the one sign that normalizing takes apart, into another sign and a stroke.
  unicode.name_key(visible).replace("–", "-").replace("\u{2add}\u{338}", "\u{2adc}")
}

fn pieces(text: Str) -> List<Str> { unicode.split_where(text, c => c.is_space() or c == '—') }

fn is_word(piece: Str) -> Bool { piece.char_list().any(is_letter_or_number) }

fn without_punctuation(piece: Str) -> Text {
  (leading, rest) = unicode.split_prefix_where(piece, is_punctuation)
  (word, _) = unicode.split_suffix_where(rest, is_punctuation)
  has_decimal_point = leading.ends_with(".") and word.get(0) is some('0'..='9')
  if has_decimal_point { ".{word}" } else { word }
}

fn signs(piece: Str) -> Text { Text.from_chars(piece.char_list().filter(is_sign)) }

fn is_sign(c: Char) -> Bool {
  c == '%' or unicode.category(c) is :currency_symbol | :math_symbol
}

fn is_letter_or_number(c: Char) -> Bool {
  unicode.is_letter(c) or unicode.category(c).label.starts_with("N")
}

// The marks in "-5", "C#" and "50%" belong to the word.
fn is_punctuation(c: Char) -> Bool {
  unicode.category(c).label.starts_with("P") and c is not '-' | '#' | '%'
}
