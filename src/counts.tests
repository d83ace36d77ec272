fn counted(memory: Str, job: Str) -> List<Count> {
  recount(sentences.parse(memory), sentences.parse(job))
}

test "the first appearance is paid in full, and later ones point back to it" {
  expect counted("", "Close the top lid.\nClose the <b>top</b> lid!\nClose the side lid.") == [
    Count { words: 4, band: :unmatched, matched: none },
    Count { words: 4, band: :exact, matched: Match { source: 0, score: 100 } },
    Count { words: 4, band: :low, matched: Match { source: 0, score: 75 } },
  ]
}

test "a closer sentence in the job beats the memory, which wins a tie" {
  counts = counted("Stop.\na b c d", "a b c x\na b c x\na b c y")
  expect counts.map(count => count.matched?.source) == [1, 2, 1]
}

test "each sentence's words go to its band alone" {
  counts = counted("a b c d e f g", "a b c d e f x\nStop now.\nStop now.\nStop now.\n<hr/>")
  expect totals(counts).map(total => (total.band, total.words))
    == [(:exact, 4), (:high, 0), (:medium, 7), (:low, 0), (:unmatched, 2)]
}

test "a sentence has moved only if its band has changed" {
  was = Count { words: 5, band: :low, matched: Match { source: 0, score: 80 } }
  after = [
    Count { ..was, matched: Match { source: 1, score: 83 } },
    Count { ..was, words: 4 },
    Count { words: 4, band: :unmatched, matched: none },
  ]
  expect changed([was, was, was], after, :moved) == [2]
  expect changed([was, was, was], after, :resized) == [1]
}

test "a file whose lines end in CR alone has its repeats and matches found" {
  counts = counted("Stop.\rOpen the door.\r", "Close the lid.\rClose the lid.\rOpen the door.\r")
  expect counts.map(count => count.band) == [:unmatched, :exact, :exact]
}
