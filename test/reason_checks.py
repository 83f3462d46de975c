"""Checks the key's reasons for leaving lights out against what the view of the whole passage shows."""
import collections
import itertools
import re

import model
from quiz_checks import ANSWER_TIME, entries_of, least_gap, look_alikes


def read_reasons(harbor, key):
    return {light: reason for light, entry in entries_of(harbor, key)
            for reason in re.findall(r"^   no question: (.+)", entry, re.M)}


def check_reasons(view, questions, shown, key):
    """Places are read off the picture, so it skips a reason that two pixels would change."""
    reasons, met = read_reasons(view.harbor, key), collections.Counter()
    assert set(reasons) == set(view.harbor.lights) - {question.light for question in questions}
    for light, reason in reasons.items():
        gaps = gaps_around(view, light)
        expected = {first_reason(view, shown, light, gaps, *errors) for errors in itertools.product((-2, 2), repeat=2)}
        if len(expected) == 1:
            assert expected == {reason}, (light, expected, reason)
            met[reason.split(" (")[0]] += 1
    return met


def gaps_around(view, light):
    """How far each other lamp is from it as a tick starts, across or up, and how near it comes in the tick."""
    gaps = {}
    for (other, tick), lamp in view.lamps.items():
        if other != light and (own := view.lamps.get((light, tick))):
            first, last = ([a - b for a, b in zip(own.place(at / 10), lamp.place(at / 10))] for at in (tick, tick + 1))
            if min(first[0], last[0]) < 25 and max(first[0], last[0]) > -25:
                gaps[other, tick] = max(map(abs, first)), least_gap(own, lamp, tick)
    return gaps


def first_reason(view, shown, light, gaps, edge_error, gap_error):
    harbor, period = view.harbor, model.period(light.rhythm)
    if not any((light, tick) in shown for tick in range(harbor.end)):
        return "never visible"
    if light.rhythm == "F":
        return "fixed"

    pictured = [abs(view.x_of(light.place, tick) - 600) <= 570 + edge_error and shown.get((light, tick))
                for tick in range(harbor.end)]
    length = 2 * period + max(2 * period, 80) + ANSWER_TIME
    chances = [range(first, first + length) for first in range(-harbor.phase(light) % period, harbor.end, period)
               if pictured[first] and pictured[first:first + length] == [pictured[first]] * length]
    if not chances:
        return "never in the picture in one color for long enough"

    mimicked = {(twin, chance) for twin in look_alikes(harbor, light) for chance in chances
                if any(shown.get((twin, tick)) == pictured[tick] for tick in chance)}
    remaining = set(chances) - {chance for _, chance in mimicked}
    if not remaining:
        return f"a look-alike spoils every such chance ({names(harbor, mimicked)})"

    crowded = {(other, chance) for (other, tick), (apart, nearest) in gaps.items() for chance in remaining
               if tick in chance and (apart < 20 + gap_error or tick >= chance[2 * period] and nearest < 19 + gap_error)}
    if remaining == {chance for _, chance in crowded}:
        return f"another light crowds its ring at every remaining chance ({names(harbor, crowded)})"
    return "other questions take its time"


def names(harbor, spoiled):
    return ", ".join(light.name for light in harbor.lights if light in dict(spoiled))
