// Reads the segments of an XLIFF 1.2 or 2 job.
import unicode
import ./codes
import ./documents { Document, Problem }
import ./languages { Languages }
import ./sentences { Sentence }
import ./word_rules

pub data Segment { line: Text, is_locked: Bool }
pub data Job { segments: List<Segment>, languages: Languages }

// It only looks inside the elements that are named here, so it never meets a target, a note or a
// suggested match, even one that has a `source` of its own.
pub fn read(file: [u8]) -> Job {
  text = documents.decode(file)
  var document = documents.open(text, "xliff"), segments = List<Segment>()
  var declared: List<Languages> = [declared_languages(document, "srcLang", "trgLang")]
  var locks: List<Bool> = [false]  // For each element that's open, whether it's locked.
  while locks.last() is some(is_locked) {
    if not document.next_child(locks.size) {
      _ = locks.pop()
      continue
    }

    match document.name() {
      "file" => {
        declared.push(declared_languages(document, "source-language", "target-language"))
        locks.push(own_lock(document) else is_locked)
      }
      "group" | "unit" => locks.push(own_lock(document) else is_locked)
      "body" | "bin-unit" => locks.push(is_locked)
      "trans-unit" =>
        segments.append(read_segments(edit document, own_lock(document) else is_locked))
      "segment" => segments.append(read_segments(edit document, is_locked))
      else => {}
    }
  }

  source = agreed(declared.filter_map(pair => pair.source))
  target = agreed(declared.filter_map(pair => pair.target))
  Job { segments, languages: Languages { source, target } }
}

fn declared_languages(document: Document, source: Str, target: Str) -> Languages {
  Languages {
    source: languages.named(document.attribute(source)),
    target: languages.named(document.attribute(target)),
  }
}

// Returns the most specific, since whatever matches that one matches them all.
fn agreed(declared: [Text]) -> Text? {
  claim succeeds == every a in declared {
    every b in declared { languages.matches(a, b) }
  }

  distinct = Set.of(declared).keys()
  if not distinct.all(a => distinct.all(b => languages.matches(a, b))) {
    fail Problem { message: "its files declare languages that don't match" }
  }

  declared.max_by(tag => tag.size)
}

fn own_lock(document: Document) -> Bool? {
  document.attribute("translate").map(value => value == "no")
}

// Reads a `trans-unit` of XLIFF 1.2, or a `segment` of XLIFF 2.
fn read_segments(edit document: Document, is_locked: Bool) -> List<Segment> {
  depth = document.depth()
  var source = List<Text>(), marked = List<Text>()
  while document.next_child(depth) {
    match document.name() {
      "source" if source.is_empty() => source.push(codes.read_line(edit document))
      "seg-source" => marked.append(read_marks(edit document))
      else => {}
    }
  }

  lines = if marked.is_empty() { source } else { marked }
  lines.map(line => Segment { line, is_locked })
}

// A segment's mark may be inside other elements, such as a `g` around several sentences.
fn read_marks(edit document: Document) -> List<Text> {
  top = document.depth()
  var lines = List<Text>(), depth = top
  while depth >= top {
    if not document.next_child(depth) {
      depth -= 1
    } else if document.name() == "mrk" and document.attribute("mtype") is some("seg") {
      lines.push(codes.read_line(edit document))
    } else if not codes.is_code(document.name()) {
      depth += 1
    }
  }

  lines
}

// A locked segment is read as a blank line, which takes a number and does nothing else.
pub fn Job.billed(self) -> List<Sentence> {
  // Only unlocked segments are billed or matched, each under its own number.
  claim every sentence in result {
    sentence.unit == :segment
      and @segments.get(sentence.line_number - 1) is some(segment)
      and not segment.is_locked
      and sentence.text == segment.line
      and sentence.words == word_rules.billable_words(segment.line)
  }

  // Each is billed once, in order, unless it's blank.
  claim result.map(sentence => sentence.line_number - 1)
    == range_list(0, @segments.size).filter(at => {
      not @segments[at].is_locked and not unicode.trim(@segments[at].line).is_empty()
    })

  lines = @segments.map(segment => if segment.is_locked { Text() } else { segment.line })
  sentences.from_lines(lines, :segment)
}
