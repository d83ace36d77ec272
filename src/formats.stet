// Tells a file's format, by its name or by how it begins.
import scan { Scanner }
import ./documents
import ./xml_syntax as syntax

pub type Format = plain | xliff | tmx

pub fn by_name(name: Str) -> Format {
  match name.lower_ascii().cut_last('.').1 {
    some("xlf" | "xliff" | "sdlxliff" | "mqxliff" | "mxliff" | "txlf") => :xliff
    some("tmx") => :tmx
    else => :plain
  }
}

// Goes by the element that the file begins with, whatever its prefix. The rest may be anything.
pub fn by_content(file: [u8]) -> Format {
  name = first_element(documents.decode_leniently(file).text) catch _ { return :plain }
  match syntax.split_name(name).1 {
    "xliff" => :xliff
    "tmx" => :tmx
    else => :plain
  }
}

// Returns the name in the start tag that follows the prolog, and fails if there's none.
//
// This is more lenient than `prolog.skip`, so that damaged XLIFF isn't billed as plain text. It
// takes the prolog's parts in any order, and only looks for where each one ends.
fn first_element(text: Str) -> Text {
  var input = scan.new(text)
  _ = input.eat("\u{feff}")
  loop {
    input.skip_while(syntax.spaces)
    if input.eat("<!DOCTYPE") {
      skip_doctype_leniently(edit input)
    } else if not skip_remark_leniently(edit input) {
      break
    }
  }

  syntax.read_mark(edit input, "<")
  name = syntax.read_name(edit input)
  input.skip_while(syntax.spaces)
  if not input.eat(">") and not input.eat("/>") {
    // Without an attribute, it's prose in angle brackets.
    _ = syntax.read_name(edit input)
    input.expect_token("=")
  }

  name
}

fn skip_remark_leniently(edit input: Scanner) -> Bool {
  end = if input.eat("<!--") { "-->" } else if input.eat("<?") { "?>" } else { return false }
  _ = syntax.read_until(edit input, end)
  true
}

fn skip_doctype_leniently(edit input: Scanner) {
  var is_in_subset = false
  loop {
    while skip_remark_leniently(edit input) {}
    c = input.next() else fail input.error("the DOCTYPE never ends")
    match c {
      '"' => _ = syntax.read_until(edit input, `"`)
      '\'' => _ = syntax.read_until(edit input, "'")
      '[' => is_in_subset = true
      ']' => is_in_subset = false
      '>' if not is_in_subset => return
      else => {}
    }
  }
}
