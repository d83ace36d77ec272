// Reads a TMX memory, and picks the entries that may earn a discount.
import unicode
import ./codes
import ./documents { Document, Problem }
import ./languages { Languages }
import ./sentences { Sentence }
import ./word_rules

// An entry's text in one language.
pub data Variant { language: Text?, line: Text }
pub type Entry = List<Variant>
pub data Memory { source_language: Text?, entries: List<Entry> }

pub fn read(file: [u8]) -> Memory {
  text = documents.decode(file)
  var document = documents.open(text, "tmx"), memory = Memory { source_language: none, entries: [] }
  while document.next_child(1) {
    match document.name() {
      "header" => memory.source_language = header_language(document)
      "body" => while document.next_child(2) {
        if document.name() == "tu" { memory.entries.push(read_entry(edit document)) }
      }
      else => {}
    }
  }

  memory
}

fn header_language(document: Document) -> Text? {
  language = try languages.named(document.attribute("srclang"))
  if language.equals_no_case_ascii("*all*") { none } else { language }
}

fn read_entry(edit document: Document) -> Entry {
  depth = document.depth()
  var entry = Entry()
  while document.next_child(depth) {
    if document.name() == "tuv" { entry.push(read_variant(edit document)) }
  }

  entry
}

fn read_variant(edit document: Document) -> Variant {
  depth = document.depth()
  language = languages.named(document.attribute("xml:lang") else document.attribute("lang"))
  while document.next_child(depth) {
    if document.name() == "seg" {
      return Variant { language, line: codes.read_line(edit document) }
    }
  }

  Variant { language, line: "" }
}

// Returns the sentences that may earn a discount, or refuses the memory for its languages.
pub fn Memory.usable(self, wanted: Languages) -> List<Sentence> {
  spec known = wanted.source else @source_language
  claim succeeds == (known is some(language) and is_accepted(@entries, language, wanted.target))
  claim if succeeds and known is some(language) {
    are_the_translated(result, @entries, language, wanted.target)
  }

  source = @choose_source(wanted)
  check_languages(@entries, source, wanted.target)
  pick_translated(@entries, source, wanted.target)
}

fn Memory.choose_source(self, wanted: Languages) -> Text {
  wanted.source
    else @source_language
    else fail Problem { message: "its source language is unknown, so give one with --from" }
}

// Refuses entries that seem to be in other languages than the job, since they'd earn nothing.
fn check_languages(entries: [Entry], source: Str, target: Text?) {
  claim succeeds == is_accepted(entries, source, target)

  if entries.is_empty() { return }
  if not entries.any(entry => entry.any(variant => variant.is_in(source))) {
    fail Problem { message: "it has no entry in {source}, so give its source language with --from" }
  }

  wanted = target else return
  if not entries.any(entry => has_source_and_target(entry, source, wanted)) {
    fail Problem {
      message: "it has no entry from {source} into {wanted}, so give its target language with --to",
    }
  }
}

spec fn is_accepted(entries: [Entry], source: Str, target: Text?) -> Bool {
  entries.is_empty() or any entry in entries { has_languages(entry, source, target) }
}

// True if one of the entry's texts is in the source language, and another in any target language
// that's wanted. They may be blank.
spec fn has_languages(entry: Entry, source: Str, target: Text?) -> Bool {
  any at, variant in entry {
    variant.is_in(source)
      and if target is some(wanted) {
        any other_at, other in entry { other_at != at and other.is_in(wanted) }
      }
  }
}

fn has_source_and_target(entry: Entry, source: Str, target: Str) -> Bool {
  claim result == has_languages(entry, source, target)

  first = entry.find_where(variant => variant.is_in(source)) else return false

  // A text in en is in both en-US and en-GB, so the first may have to be the target.
  may_be_target = entry[first].is_in(target)
  for at, other in entry {
    if at != first and (other.is_in(target) or (may_be_target and other.is_in(source))) {
      return true
    }
  }

  false
}

// An unusable entry is read as a blank line, which takes a number and does nothing else.
fn pick_translated(entries: [Entry], source: Str, target: Text?) -> List<Sentence> {
  claim are_the_translated(result, entries, source, target)

  lines = entries.map(entry => usable_line(entry, source, target))

  // Without this step, only the longer search proves that no usable entry is left out.
  prove every at, line in lines {
    unicode.trim(line).is_empty()
      == not (translated(entries[at], source, target) is some(found)
        and not unicode.trim(found).is_empty())
  }

  sentences.from_lines(lines, :entry)
}

spec fn are_the_translated(
  picked: [Sentence],
  entries: [Entry],
  source: Str,
  target: Text?,
) -> Bool {
  // Only a sentence that has been translated earns a discount, under its entry's number.
  are_translated = every sentence in picked {
    sentence.unit == :entry
      and entries.get(sentence.line_number - 1) is some(entry)
      and translated(entry, source, target) is some(line)
      and sentence.text == line
      and sentence.words == word_rules.billable_words(line)
  }

  // Each of those is there, in order, unless it's blank.
  expected_positions = range_list(0, entries.size).filter(at => {
    translated(entries[at], source, target) is some(line) and not unicode.trim(line).is_empty()
  })

  are_translated and picked.map(sentence => sentence.line_number - 1) == expected_positions
}

// The entry's first line in the source language, if another has a word in the target language.
spec fn translated(entry: Entry, source: Str, target: Text?) -> Text? {
  first = try entry.find_where(variant => variant.is_in(source))
  has_translation = any at, other in entry {
    at != first
      and (if target is some(wanted) { other.is_in(wanted) })
      and if word_rules.billable_words(other.line) returns words { words.size > 0 }
  }

  if has_translation { entry[first].line } else { none }
}

// With no target language, any will do.
fn usable_line(entry: Entry, source: Str, target: Text?) -> Text {
  claim result == (translated(entry, source, target) else "")

  first = entry.find_where(variant => variant.is_in(source)) else return ""
  for at, other in entry {
    if at != first and other.is_translation(target) { return entry[first].line }
  }

  ""
}

fn Variant.is_in(self, wanted: Str) -> Bool {
  @language is some(language) and languages.matches(language, wanted)
}

fn Variant.is_translation(self, target: Text?) -> Bool {
  if target is some(wanted) and not @is_in(wanted) { return false }
  not word_rules.billable_words(@line).is_empty()
}
