// Writes generated lines as XLIFF and TMX, among text that mustn't be billed or matched. It goes by
// the requirements, and shares no code with the readers.
import ./drafts { Draft, Tag }

pub type Translate = unsaid | yes | no
pub data Unit { draft: Draft, on_group: Translate, on_unit: Translate }
pub type Units = List<Unit> where it.size <= 5
pub type Dialect = sources | marks | version_2

pub table Translation | language: Str | content: Str       | is_usable: Bool {
  wanted              | "de"          | "Wort"             | true
  regional            | "DE-at"       | "<hi>5</hi>"       | true
  other_language      | "fr"          | "mot"              | false
  wordless            | "de"          | "<ph>Wort</ph> € " | false
}

pub data Entry { draft: Draft, translation: Translation, is_source_first: Bool }
pub type Entries = List<Entry> where it.size <= 5

pub type Encoding = utf8 | utf16_little | utf16_big

// UTF-16 gets a byte-order mark.
pub fn Encoding.encode(self, text: Str) -> List<u8> {
  if self is :utf8 { return copy text.bytes }
  var bytes = List<u8>()
  for unit in "\u{feff}{text}".to_utf16() {
    if self is :utf16_big { bytes.put_be16(unit) } else { bytes.put_le16(unit) }
  }

  bytes
}

// A code for each tag, and the tag that it's read as.
table code(tag: Tag) -> (Str, Str) {
  :start    => ("<bpt id='1'>&lt;b&gt;</bpt>", "<g>")
  :end      => ("<ec startRef='1'/>", "</g>")
  :numbered => ("<ph>a <sub>foot note</sub></ph>", "<x/>")
  :link     => ("<it><![CDATA[<a title='<p>'>]]></it>", "<x/>")
}

fn written(draft: Draft, gap: Str, write: fn(Tag) -> Text) -> Text {
  var items = draft.words()
  for (at, tag) in draft.tags { items.insert(Int(at) % (items.size + 1), write(tag)) }
  items.join(gap)
}

fn as_xml(draft: Draft) -> Text { written(draft, "\r\n\t<!-- note --> ", tag => code(tag).0) }
fn as_line(draft: Draft) -> Text { written(draft, " ", tag => code(tag).1) }

// This would match the drafts, if it were ever read.
const decoy = "w0 w1 w2 w3"

fn Translate.attribute(self) -> Text {
  if self is :unsaid { "" } else { " translate='{@name}'" }
}

fn Unit.xml(self, dialect: Dialect) -> Text {
  (own, content) = (@on_unit.attribute(), as_xml(@draft))
  pair = "<source>{decoy}</source><target>{decoy}</target>"
  rest = "<target>{decoy}</target><note>{decoy}</note><alt-trans>{pair}</alt-trans></trans-unit>"
  unit = match dialect {
    :sources => "<trans-unit{own}><source>{content}</source>{rest}"
    :marks => "<trans-unit{own}><source>{decoy}</source>"
      + "<seg-source><g><mrk mtype='seg'>{content}</mrk></g></seg-source>{rest}"
    :version_2 => "<unit{own}><m:matches xmlns:m='m'><m:match>{pair}</m:match></m:matches>"
      + "<notes><note>{decoy}</note></notes><ignorable>{pair}</ignorable>"
      + "<segment><source>{content}</source><target>{decoy}</target></segment></unit>"
  }

  "<group{@on_group.attribute()}>{unit}</group>\n"
}

pub fn xliff(units: [Unit], dialect: Dialect) -> Text {
  body = units.map(unit => unit.xml(dialect)).join("")
  if dialect is :version_2 {
    "<xliff srcLang='en' trgLang='de'><file>{body}</file></xliff>"
  } else {
    "<xliff><file source-language='en' target-language='de'><body>{body}</body></file></xliff>"
  }
}

pub fn tmx(entries: [Entry]) -> Text {
  body = entries.map(entry => {
    source = "<tuv xml:lang='en-US'><seg>{as_xml(entry.draft)}</seg></tuv>"
    target =
      "<tuv xml:lang='{entry.translation.language}'><seg>{entry.translation.content}</seg></tuv>"
    variants = if entry.is_source_first { source + target } else { target + source }
    "<tu><note>{decoy}</note>{variants}</tu>\n"
  })

  "<tmx><header srclang='fr'/><body>{body.join("")}</body></tmx>"
}

// What may come before a root. Some of it isn't well formed, or only in some orders.
pub table Preamble | text: Str {
  space            | " \t\r\n"
  declaration      | `<?xml version="1.0"?>`
  instruction      | "<?tool it's > <a> ?>"
  comment          | "<!-- it's -- <a> ]> -->"
  doctype          | `<!DOCTYPE a SYSTEM "it's>[">`
  subset           | `<!DOCTYPE a [<!-- it's ]> --><?b "?><!ENTITY % c '"]><a>'> %c; ] >`
}

pub type Preambles = List<Preamble> where it.size <= 4

// Gives a document's root a prefix.
pub fn prefixed(xml: Str, root: Str) -> Text {
  xml.replace("<{root}", "<é.1:{root}\nxmlns:é.1='u'").replace("</{root}", "</é.1:{root}")
}

// The plain files have a blank line for each locked segment and unusable entry.
pub fn plain_job(units: [Unit]) -> Text {
  lines = units.map(unit => {
    is_locked = (unit.on_group, unit.on_unit) is (_, :no) | (:no, :unsaid)
    if is_locked { Text() } else { as_line(unit.draft) }
  })

  lines.join("\n")
}

pub fn plain_memory(entries: [Entry]) -> Text {
  lines = entries.map(entry => if entry.translation.is_usable { as_line(entry.draft) } else { "" })
  lines.join("\n")
}
