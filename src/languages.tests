test "a language matches itself, and itself plus a hyphen and more" {
  for (a, b) in [("en", "EN"), ("en", "en-US"), ("EN-us", "en-US"), ("zh-hant", "zh-Hant-TW")] {
    expect matches(a, b) and matches(b, a)
  }

  for (a, b) in [
    ("en-GB", "en-US"),
    ("en", "eng"),
    ("en", "en-"),
    ("en", "en_US"),
    ("en-U", "en-US"),
  ] {
    expect not matches(a, b) and not matches(b, a)
  }
}
