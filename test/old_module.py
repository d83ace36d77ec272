#!/usr/bin/env python3
"""Pins down what the old quoting module does, faults included."""

import random
import sys
import unittest
from collections import Counter
from decimal import Decimal
from pathlib import Path

sys.dont_write_bytecode = True
sys.path.insert(0, str(Path(__file__).resolve().parent.parent / "legacy"))
import quoting


class OldModule(unittest.TestCase):
    def test_tags_are_words(self):
        self.assertEqual(
            quoting.words('Press <a title="1 > 0">Start</a>, if x < 5.'),
            ["press", '<a title="1 > 0">', "start", "</a>", "if", "x", "5"],
        )

    def test_order_is_ignored(self):
        memory = quoting.Memory(["The dog bit the man."])
        self.assertEqual(memory.count("The man bit the dog."), (5, "exact", 0, 100))

    def test_a_sentence_without_words_matches_nothing(self):
        self.assertEqual(quoting.Memory(["..."]).count("..."), (0, "unmatched", None, None))

    def assert_as_a_full_search(self, sentence, memory):
        scores = [
            100 * (Counter(sentence) & Counter(entry)).total() // max(len(sentence), len(entry))
            for entry in memory
        ]
        best = max(scores)
        expected = (scores.index(best), best) if best >= 75 else (None, None)
        counted = quoting.Memory(map(" ".join, memory)).count(" ".join(sentence))
        self.assertEqual((counted.source, counted.score), expected)

    def test_the_index_finds_what_a_full_search_does(self):
        rng = random.Random(1)
        for _ in range(2000):
            sentence, *memory = [rng.choices("abcd", k=rng.randint(1, 9)) for _ in range(12)]
            self.assert_as_a_full_search(sentence, memory)

    def test_long_entries_can_tie_without_sharing_as_many_words(self):
        rng = random.Random(1)
        for _ in range(50):
            sentence, *memory = [rng.choices("abcd", k=rng.randint(254, 257)) for _ in range(30)]
            self.assert_as_a_full_search(sentence, memory)

    def test_every_entry_of_a_large_memory_is_found(self):
        entries = [f"part {n} in stock" for n in range(10_000)]
        memory = quoting.Memory(entries * 2)
        self.assertEqual([memory.count(entry).source for entry in entries], list(range(10_000)))

    def test_each_band_pays_its_share(self):
        prices = [quoting.price({band: 100}, Decimal(1)) for band in quoting.BANDS]
        self.assertEqual(prices, [25, 40, 60, 80, 100])

    def test_half_a_cent_rounds_up(self):
        self.assertEqual(quoting.price({"exact": 1}, Decimal("0.1")), Decimal("0.03"))


unittest.main()
