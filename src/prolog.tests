import ./documents

fn is_allowed(start: Str) -> Bool {
  text = "{start}<tmx/>"
  _ = documents.open(text, "tmx") catch _ { return false }
  true
}

test "a DOCTYPE may name and declare anything" {
  for rest in [
    "tmx",
    `t:mx SYSTEM "tmx14.dtd" `,
    `xliff PUBLIC "-//XLIFF//DTD XLIFF//EN"` + "\r\n'xliff.dtd'[]",
    `tmx [ <!-- it's ] --> <?tool a>b?> <!ELEMENT é (#PCDATA|a)*> <!NOTATION n SYSTEM "n"> ] `,
    `tmx [<!ENTITY e "]>'&f;"><!ENTITY % p SYSTEM '%20'><!ATTLIST a b (c|d) #FIXED "&amp;">]`,
  ] {
    expect is_allowed("<!DOCTYPE {rest}>")
  }
}

test "a DOCTYPE may not be garbled, or use an entity" {
  for rest in [
    "",
    "1tmx",
    "tmx junk",
    "tmx SYSTEM",
    `tmx SYSTEM"a"`,
    `tmx PUBLIC "a"`,
    "tmx SYSTEM '\u{1}'",
    "tmx [",
    "tmx [] junk",
    "tmx [<!-- a -- b -->]",
    "tmx [<!JUNK a>]",
    "tmx [<!ENTITY e 'a' <!ENTITY f 'b'>]",
    "tmx [<!ENTITY % p ''>%p;]",
    "tmx [<!ENTITY % p 'ANY'><!ELEMENT a %p;>]",
    "tmx [<!ENTITY e 'no'><!ATTLIST a translate CDATA '&e;'>]",
  ] {
    expect not is_allowed("<!DOCTYPE {rest}>")
  }
}

test "the XML declaration comes first, with its settings in order" {
  expect is_allowed("<?xml\nversion = '1.1' encoding='utf-8' standalone='yes' ?> <!--a--><?b?>")
  expect is_allowed("<?xml-stylesheet href='a'?>")
  for start in [
    "<?xml?>",
    "<?XML version='1.0'?>",
    "<?xml version='one'?>",
    "<?xml encoding='utf-8'?>",
    "<?xml version='1.0'encoding='utf-8'?>",
    "<?xml version='1.0' encoding=''?>",
    "<?xml version='1.0' standalone='maybe'?>",
    "<?xml version='1.0' standalone='no' encoding='utf-8'?>",
    "<!--a--><?xml version='1.0'?>",
  ] {
    expect not is_allowed(start)
  }
}
