// Turns a segment or an entry into one line, with a plain tag in place of each code.
import ./documents { Document }
import ./tags
import ./xml_syntax { spaces }

// What an element leaves in the line, before and after its content. A code leaves no content.
pub table Role | start: Str | end: Str | is_code: Bool {
  opening      | "<g>"      | ""       | true
  closing      | "</g>"     | ""       | true
  standalone   | "<x/>"     | ""       | true
  wrapper      | "<g>"      | "</g>"   | false
  other        | ""         | ""       | false
}

table role_of(name: Str) -> Role {
  "bpt" or "bx" or "sc"       => :opening
  "ept" or "ex" or "ec"       => :closing
  "ph" or "x" or "it" or "ut" => :standalone
  "g" or "pc" or "hi"         => :wrapper
  else                        => :other
}

const line_break = "<br/>"

// So what's proved of the tags in a line holds for the ones that are put there.
pub proof fn codes_become_tags(role: Role) {
  claim every tag in [role.start, role.end] {
    tag.is_empty() or (tags.is_well_formed(tag.bytes) and not tags.has_layout_name(tag.bytes))
  }

  claim tags.is_well_formed(line_break.bytes) and tags.has_layout_name(line_break.bytes)
}

pub fn is_code(name: Str) -> Bool { role_of(name).is_code }

// Reads to the end of the element that has just begun.
pub fn read_line(edit document: Document) -> Text {
  var line = "", open = List<Role>()
  loop {
    match document.next() {
      :text(text) => line.add(text)
      :open => {
        role = role_of(document.name())
        if role.is_code {
          line.add(read_code(edit document, role))
        } else {
          line.add(role.start)
          open.push(role)
        }
      }
      :close => {
        role = open.pop() else return with_single_spaces(line)
        line.add(role.end)
      }
    }
  }
}

fn read_code(edit document: Document, role: Role) -> Text {
  is_marked = document.attribute("ctype") is some("lb")
    or document.attribute("type") is some("lb")
    or document.attribute("subType") is some("xlf:lb")
  content = document.content()
  if is_marked or holds_a_layout_tag(content) { line_break } else { role.start }
}

// The new count reads a tab in a tag as it does a space, so only a layout tag can leave a space
// here. One inside a formatting tag, as in <img alt="a<br>b">, leaves none, as in a plain file.
fn holds_a_layout_tag(content: Str) -> Bool {
  tags.strip(content.split_in(spaces).join("\t")).has(' ')
}

// It has none at either end, where a line's aren't read anyway.
fn with_single_spaces(text: Str) -> Text {
  text.split_in(spaces).filter(piece => not piece.is_empty()).join(" ")
}
