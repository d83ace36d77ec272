"""The Python side of old_module.stet. It only converts values to and from legacy/quoting.py."""

import quoting
from stet import Band, Count, Match, Price, Problem

MAX_CENTS = 2**63 - 1  # The most that an Amount holds.


def count(memory, job):
    translated = quoting.Memory(memory)
    return [
        Count(words, Band[band], None if source is None else Match(source, score))
        for words, band, source, score in map(translated.count, job)
    ]


def price(totals, rate):
    words_by_band = {total.band.name: total.words for total in totals}
    amount = quoting.price(words_by_band, rate)
    if amount * 100 > MAX_CENTS:
        raise Problem.too_large()
    return Price(quoting.weighted_words(words_by_band), amount)


def percent_paid(band):
    return quoting.BANDS[band.name].percent_paid
