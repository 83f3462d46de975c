"""Checks a lesson that's shortened by --within against a plain model, and against the whole lesson."""
import collections
import dataclasses
import itertools
import math
import re
import types

import chart_checks
import model
import quiz_checks
import reason_checks
import svg
from model import as_clock
from view_checks import TOLERANCE


def screen_for(questions):
    """The tick of the passage that each tick of the lesson shows, or None for a card."""
    needed = {tick for each in questions
              for tick in range(max(each.start - 2 * model.period(each.light.rhythm) - 30, 0), each.ticks.stop)}
    screen = []
    for last, tick in itertools.pairwise([-1] + sorted(needed)):
        gap = range(last + 1, tick)
        screen += [*(gap if len(gap) <= 50 else [None] * 20), tick]
    return screen


def choose(questions, limit):
    kept = []
    for may_repeat, question in itertools.product((False, True), questions):
        repeats = any(each.light.rhythm.split()[0] == question.light.rhythm.split()[0] for each in kept)
        if question not in kept and (may_repeat or not repeats) and len(screen_for(kept + [question])) <= limit:
            kept.append(question)
    return [question for question in questions if question in kept]


class Cut:
    """What a whole lesson should become, given a limit that's shorter than its passage."""

    def __init__(self, view, questions, shown, key, limit):
        self.view, self.questions, self.shown, self.key, self.limit = view, questions, shown, key, limit
        self.harbor, self.kept = view.harbor, choose(questions, limit)
        self.screen = screen_for(self.kept)
        self.scenes = [list(ticks) for is_card, ticks in itertools.groupby(self.screen, lambda tick: tick is None)
                       if not is_card]

    def outcome(self):
        """The exit code, the output and the error."""
        if not self.kept:
            lengths = [len(screen_for([question])) for question in self.questions]
            hint = f"; the shortest needs {as_clock(min(lengths))}" if lengths else ""
            return 1, "", f"harbor-lights: no question fits in {as_clock(self.limit)}{hint}\n"
        lights, total = self.harbor.lights, len(self.questions)
        seen = sum(any((light, tick) in self.shown for tick in self.screen) for light in lights)
        asked = f"{len(self.kept)} of {total} question{'s' * (total != 1)}"
        return 0, f"Harbor: {seen} of {len(lights)} light{'s' * (len(lights) != 1)} seen, {asked} in {as_clock(len(self.screen))}\n", ""


def check_files(cut, folder):
    """Returns a count of the cases that it met."""
    sheet, key = ((folder / name).read_text("utf-8") for name in ("questions.txt", "answers.txt"))
    renumbered = [dataclasses.replace(each, number=number) for number, each in enumerate(cut.kept, 1)]
    as_played = [dataclasses.replace(each, start=cut.screen.index(each.start), answered=cut.screen.index(each.answered))
                 for each in renumbered]
    assert quiz_checks.read_questions(cut.harbor, sheet, key) == as_played
    check_key(cut, key)

    root = svg.load(folder / "view.svg")
    check_scenes(cut, root)
    strip = types.SimpleNamespace(root=root, texts=list(root.below("text")), end=len(cut.screen))
    quiz_checks.check_panel(strip, as_played)
    quiz_checks.check_timeline(strip, as_played)
    assert [text.text for text in strip.texts if text.place()[1] == 699] == ["0:00", as_clock(strip.end)]

    chart = chart_checks.Chart(folder / "chart.svg", cut.harbor)
    chart_checks.check_places(chart)
    chart_checks.check_lights(chart)
    chart_checks.check_labels(chart)
    chart_checks.check_numbers(chart, renumbered)
    chart_checks.check_boat(chart, cut.view, cut.screen)
    chart_checks.check_stretches(chart, cut.scenes)
    return collections.Counter({
        "cut between scenes": len(cut.scenes) - 1,
        "cut at the start": cut.screen[0] is None,
        "question dropped": len(cut.questions) - len(cut.kept),
    })


def check_key(cut, key):
    listed = re.findall(r"^Scene \d+ plays from (\S+) to (\S+), and is (\S+) to (\S+) of the passage$", key, re.M)
    for times, ticks in zip(listed, cut.scenes, strict=True):
        start = cut.screen.index(ticks[0])
        assert times == tuple(map(as_clock, (start, start + len(ticks), ticks[0], ticks[-1] + 1)))

    reasons = {question.light: f"left out to fit {as_clock(cut.limit)}" for question in cut.questions
               if all(question.light != each.light for each in cut.kept)}
    assert reason_checks.read_reasons(cut.harbor, key) == reasons | reason_checks.read_reasons(cut.harbor, cut.key)
    for light, entry in quiz_checks.entries_of(cut.harbor, key):
        colors = {now: color for color, *times in re.findall(r"shows (\w+) from (\S+) to (\S+)", entry)
                  for now in range(*map(quiz_checks.as_tick, times))}
        assert colors == {now: cut.shown[light, tick] for now, tick in enumerate(cut.screen) if (light, tick) in cut.shown}


def check_scenes(cut, root):
    """All that moves or flashes is as in the whole view, and a card has no lamp or ring."""
    rings = [node.line[1] for node in cut.view.root.below() if node.get("class") == "ring"]
    dropped = [ring for ring, question in zip(rings, cut.questions) if question not in cut.kept]
    whole, short = [node for node in moving_parts(cut.view.root) if node not in dropped], moving_parts(root)
    cards = [text for text in root.below("text") if text.text.startswith("Sailing")]
    lit = [node for node in root.below() if node.get("class") in ("lamp", "ring")]
    for now, tick in enumerate(cut.screen):
        time = (now + 0.25) / 10
        words = [card.text for card in cards if card.is_displayed(time)]
        if tick is None:
            coming = next(tick for tick in cut.screen[now:] if tick is not None)
            assert words == [f"Sailing on to {as_clock(coming)}"] and not any(node.is_displayed(time) for node in lit), now
            continue
        assert not words, now
        for ours, theirs in zip(values_of(short, time), values_of(whole, (tick + 0.25) / 10), strict=True):
            assert abs(ours - theirs) < 0.11, now

    # Then it holds its last moment, with the lights still flashing.
    end, skipped = len(cut.screen) / 10, (cut.screen[-1] + 1 - len(cut.screen)) / 10
    last = [[node for node in nodes if node.is_displayed(time - 0.05)] for nodes, time in [(short, end), (whole, end + skipped)]]
    for time in [end + 0.025 + step * 0.3 for step in range(40)]:
        assert last[0] == [node for node in short if node.is_displayed(time)]
        for ours, theirs in zip(*last, strict=True):
            for name, change in ours.animations.items():
                expected = theirs.value(name, (time if change.repeats else end) + skipped)
                assert all(abs(a - b) < 0.11 for a, b in zip(change.at(time), expected, strict=True)), time


def moving_parts(root):
    """All but the timeline's marker."""
    return [node for node in root.below() if node.animations and node.line[1].get("transform") != "translate(64 699)"]


def values_of(nodes, time):
    return [value for node in nodes if node.is_displayed(time) for name in node.animations for value in node.value(name, time)]
