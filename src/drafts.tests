// Generated lines for tests. Each is a few edits away from one sentence, so that matches are common
// in every band.

pub table Length | words: Size {
  blank          | 0
  short          | 4
  medium         | 8
  long           | 20
}

pub table Tag | text: Str {
  start       | "<b>"
  end         | "</b>"
  numbered    | "<1/>"
  link        | `<a href="u" title='1 > 0'>`
}

pub type Position = Int where 0 <= it < 4
pub type Edit = replace(Position) | insert(Position) | move_to_end(Position)
pub type Edits = List<Edit> where it.size <= 2
pub type Tags = List<(u8, Tag)> where it.size <= 3
pub data Draft { length: Length, edits: Edits, tags: Tags }
pub type Drafts = List<Draft> where it.size <= 6
pub type Paragraph = List<Draft> where it.size <= 3
pub type Paragraphs = List<Paragraph> where it.size <= 3

pub fn Draft.words(self) -> List<Text> {
  var words = List.filled_by(@length.words, n => "w{n}")
  if words.is_empty() { return words }
  for change in @edits {
    match change {
      :replace(at) => words[at] = "other"
      :insert(at) => words.insert(at, "extra")
      :move_to_end(at) => {
        moved = words.remove(at)
        words.push(moved)
      }
    }
  }

  words
}
