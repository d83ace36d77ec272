test "segments and entries are called so, and blank ones take a number" {
  memory = sentences.from_lines(["", "Open the valve."], :entry)
  job = sentences.from_lines(["", "", "Open the <g>valve</g>.", "Stop.", "Stop."], :segment)
  printed = text(comparison.compare(memory, job, 1))
  expect printed.contains("\nSegment 3: was 5 words paid at 100%, now 3 words paid at 25%\n")
  expect printed.contains("  new match  100%  memory entry 2  Open the valve.\n")
  expect printed.contains("  new match  100%  job segment 4  Stop.\n")
}
