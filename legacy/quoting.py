"""The old quoting module: counts a job's words against a translation memory, and prices them.

It judges likeness by shared words in any order, and counts each inline tag as a word. The recount
exists to show what those two habits cost, so they're not to be mended here.
"""

import re
import unicodedata
from collections import Counter, defaultdict, namedtuple
from decimal import MAX_PREC, ROUND_HALF_UP, Decimal, localcontext

Band = namedtuple("Band", "lowest_score percent_paid")

BANDS = {
    "exact": Band(100, 25),
    "high": Band(95, 40),
    "medium": Band(85, 60),
    "low": Band(75, 80),
    "unmatched": Band(0, 100),
}

# `source` is a position in the memory. It and `score` are None for an unmatched sentence.
Counted = namedtuple("Counted", "words band source score")

TAG = re.compile(
    r"""(</?(?:
        [0-9]+/?
        | [A-Za-z][A-Za-z0-9:_-]*
          (?: / | [ \t] (?: =[ \t]*"[^"]*" | =[ \t]*'[^']*' | [^<>] )*+ )?
    )>)""",
    re.VERBOSE,
)


def _without_punctuation(piece):
    marks = [c for c in piece if unicodedata.category(c)[0] == "P" and c not in "-#%"]
    return piece.strip("".join(marks))


def words(sentence):
    """Splits a sentence into its tags and its lowercase words."""
    found = []
    for position, part in enumerate(TAG.split(sentence)):
        if position % 2 == 1:
            found.append(part)
            continue
        for piece in unicodedata.normalize("NFC", part.lower()).replace("—", " ").split():
            if any(c.isalnum() for c in piece):
                found.append(_without_punctuation(piece))
    return found


def _bag(sentence_words):
    """Numbers a word's later uses, so that a set can hold all of them."""
    uses = Counter(sentence_words)
    return frozenset((word, n) if n else word for word in uses for n in range(uses[word]))


def band_for(score):
    return next(name for name, band in BANDS.items() if score >= band.lowest_score)


class Memory:
    """The sentences that have been translated already."""

    def __init__(self, sentences):
        self._bags = [_bag(words(sentence)) for sentence in sentences]
        self._holders = defaultdict(list)
        for position, bag in enumerate(self._bags):
            for word in bag:
                self._holders[word].append(position)

    def count(self, sentence):
        """Bands a sentence by the first of the entries that share the most words with it."""
        bag = _bag(words(sentence))
        best = (BANDS["low"].lowest_score, -len(self._bags))  # Any match beats this.
        rarest_first = sorted((self._holders.get(word, ()) for word in bag), key=len)
        for tried, holders in enumerate(rarest_first):
            # An entry that hasn't come up yet lacks all the words that were tried.
            ceiling = 100 * (len(bag) - tried) // len(bag)
            for position in holders:
                if (ceiling, -position) <= best:
                    break
                other = self._bags[position]
                best = max(best, (100 * len(bag & other) // max(len(bag), len(other)), -position))

        score, source = best[0], -best[1]
        if source == len(self._bags):
            return Counted(len(bag), "unmatched", None, None)
        return Counted(len(bag), band_for(score), source, score)


def weighted_words(words_by_band):
    """Returns the number of full-rate words that would cost the same."""
    hundredths = sum(count * BANDS[band].percent_paid for band, count in words_by_band.items())
    return Decimal(hundredths).scaleb(-2)


def price(words_by_band, word_rate):
    """The rate function. `word_rate` is a Decimal, and only the total is rounded."""
    with localcontext(prec=MAX_PREC):
        return (weighted_words(words_by_band) * word_rate).quantize(Decimal("0.01"), ROUND_HALF_UP)
