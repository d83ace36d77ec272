"""The old quoting module: counts a job's words against a translation memory, and prices them.

It judges likeness by shared words in any order, and counts each inline tag as a word. The recount
exists to show what those two habits cost, so they're not to be mended here.
"""

import re
import unicodedata
from collections import Counter, defaultdict, namedtuple
from decimal import MAX_PREC, ROUND_HALF_UP, Decimal, localcontext

Band = namedtuple("Band", "lowest_score percent_paid")

BANDS = {
    "exact": Band(100, 25),
    "high": Band(95, 40),
    "medium": Band(85, 60),
    "low": Band(75, 80),
    "unmatched": Band(0, 100),
}

# `source` is a position in the memory. It and `score` are None for an unmatched sentence.
Counted = namedtuple("Counted", "words band source score")

TAG = re.compile(
    r"""(</?(?:
        [0-9]+/?
        | [A-Za-z][A-Za-z0-9:_-]*
          (?: / | [ \t] (?: =[ \t]*"[^"]*" | =[ \t]*'[^']*' | [^<>] )*+ )?
    )>)""",
    re.VERBOSE,
)


def _without_punctuation(piece):
    marks = [c for c in piece if unicodedata.category(c)[0] == "P" and c not in "-#%"]
    return piece.strip("".join(marks))


def words(sentence):
    """Splits a sentence into its tags and its lowercase words."""
    found = []
    for position, part in enumerate(TAG.split(sentence)):
        if position % 2 == 1:
            found.append(part)
            continue
        for piece in unicodedata.normalize("NFC", part.lower()).replace("—", " ").split():
            if any(c.isalnum() for c in piece):
                found.append(_without_punctuation(piece))
    return found


def _bag(sentence_words):
    """Numbers a word's later uses, so that a set can hold all of them."""
    uses = Counter(sentence_words)
    return frozenset((word, n) if n else word for word in uses for n in range(uses[word]))


def band_for(score):
    return next(name for name, band in BANDS.items() if score >= band.lowest_score)


class _Shelf:
    """Entries with the same number of words, which are compared with a sentence all at once.

    A set of them is an int, with a bit for each.
    """

    CAPACITY = 4096  # Even a word that's used once costs a bit for each entry before its own.

    def __init__(self):
        self._positions = []
        self._holders = defaultdict(int)

    def is_full(self):
        return len(self._positions) == self.CAPACITY

    def add(self, position, bag):
        entry = 1 << len(self._positions)
        self._positions.append(position)
        for word in bag:
            self._holders[word] |= entry

    def matches(self, bag, longest, lowest_score):
        """Yields each score from the lowest up, with the first entry that scores that or more."""
        # Each entry's count of shared words, in binary: digits[n] has those whose nth digit is 1.
        digits = [0] * longest.bit_length()
        for carry in map(self._holders.get, bag):
            place = 0
            while carry:
                digits[place], carry = digits[place] ^ carry, digits[place] & carry
                place += 1

        for score in range(lowest_score, 101):
            needed = (score * longest + 99) // 100
            enough = -1  # All of them.
            for place, digit in enumerate(digits):
                enough = enough & digit if needed >> place & 1 else enough | digit
            if not enough:
                return
            yield score, self._positions[(enough & -enough).bit_length() - 1]


class Memory:
    """The sentences that have been translated already."""

    def __init__(self, sentences):
        sentences = list(sentences)
        self._size = len(sentences)
        self._shelves = defaultdict(lambda: [_Shelf()])  # By their entries' number of words.
        for position, sentence in enumerate(sentences):
            if bag := _bag(words(sentence)):
                shelves = self._shelves[len(bag)]
                if shelves[-1].is_full():
                    shelves.append(_Shelf())
                shelves[-1].add(position, bag)

    def count(self, sentence):
        """Bands a sentence by the first of the entries that share the most words with it."""
        bag = _bag(words(sentence))
        best = (BANDS["low"].lowest_score, -self._size)  # Any match beats this.
        for size, shelves in self._shelves.items():
            longest = max(len(bag), size)
            if 100 * min(len(bag), size) // longest < best[0]:
                continue
            for shelf in shelves:
                for score, position in shelf.matches(bag, longest, best[0]):
                    best = max(best, (score, -position))

        score, source = best[0], -best[1]
        if source == self._size:
            return Counted(len(bag), "unmatched", None, None)
        return Counted(len(bag), band_for(score), source, score)


def weighted_words(words_by_band):
    """Returns the number of full-rate words that would cost the same."""
    hundredths = sum(count * BANDS[band].percent_paid for band, count in words_by_band.items())
    return Decimal(hundredths).scaleb(-2)


def price(words_by_band, word_rate):
    """The rate function. `word_rate` is a Decimal, and only the total is rounded."""
    with localcontext(prec=MAX_PREC):
        return (weighted_words(words_by_band) * word_rate).quantize(Decimal("0.01"), ROUND_HALF_UP)
