test "segments and entries are called so, and blank ones take a number" {
  memory = sentences.from_lines(["", "Open the valve."], :entry)
  job = sentences.from_lines(["", "", "Open the <g>valve</g>.", "Stop.", "Stop."], :segment)
  printed = text(comparison.compare(memory, job, 1))
  expect printed.contains("\nSegment 3: was 5 words paid at 100%, now 3 words paid at 25%\n")
  expect printed.contains("  new match  100%  memory entry 2  Open the valve.\n")
  expect printed.contains("  new match  100%  job segment 4  Stop.\n")
}

test "white space at a sentence's ends isn't shown, and changes neither count" {
  spaces = List.filled_by(0x3001, code => Char.of(u32(code))).filter_map(c => c)
  padding = Text.from_chars(spaces.filter(c => c.is_space()))
  reports = [Text(), padding].map(ends => {
    memory = sentences.from_lines(["{ends}Open the valve.{ends}"], :line)
    job = sentences.from_lines(
      ["{ends}<b>Open</b> the valve.{ends}", "{ends}The valve open"],
      :line,
    )
    text(comparison.compare(memory, job, 1))
  })

  expect reports[0].count("100%  memory line 1  Open the valve.\n") == 2
  expect reports[1] == reports[0]
}
