// Compares language tags, such as en and en-US.

// The languages that are translated from and to, as far as they're known.
pub data Languages { source: Text? = none, target: Text? = none }

// An empty tag names no language.
pub fn named(tag: Str?) -> Text? {
  name = try tag
  if name.is_empty() { none } else { name }
}

// en matches en-US and en-GB, which don't match each other.
pub fn matches(a: Str, b: Str) -> Bool {
  a.equals_no_case_ascii(b) or narrows(a, b) or narrows(b, a)
}

fn narrows(long: [u8], short: [u8]) -> Bool {
  long.size > short.size + 1
    and long[short.size] == '-'
    and long[..short.size].equals_no_case_ascii(short)
}
