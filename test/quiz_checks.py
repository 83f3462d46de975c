"""Checks the question sheet and the key against the model, and against the view."""
import math
import re
from dataclasses import dataclass

import model
import svg
from view_checks import TOLERANCE

ANSWER_TIME = 40


@dataclass
class Question:
    number: int
    start: int
    answered: int
    degrees: int  # To starboard.
    prompt: str
    color: str
    options: list
    answer: str
    light: model.Light

    @property
    def ticks(self):
        return range(self.start, self.answered + ANSWER_TIME)


def as_tick(clock):
    minutes, seconds = clock.split(":")
    return 600 * int(minutes) + round(10 * float(seconds))


def read_questions(harbor, sheet, key):
    asked = re.findall(r"^(\d+)\. (\S+) to (\S+), (.+)\n   (.+ (\w+) light.+)\n   (.+)", sheet, re.M)
    answers = re.findall(r"^(\d+)\. (\S+) to (\S+): (.+ is the (.+) (?:beacon|buoy).+)", key, re.M)
    assert ("There are no questions" in sheet) == ("There are no questions" in key) == (not asked)
    assert [row[:3] for row in asked] == [row[:3] for row in answers]
    questions = []
    for (number, start, end, side, prompt, color, options), (*_, answer, name) in zip(asked, answers):
        size, _, hand = side.replace("dead ahead", "0° to port").partition("° to ")
        degrees = int(size) * {"port": -1, "starboard": 1}[hand]
        [light] = [light for light in harbor.lights if light.name == name]
        questions.append(Question(int(number), as_tick(start), as_tick(end), degrees, prompt, color,
                                  options.split("    "), answer, light))
    assert [question.number for question in questions] == list(range(1, len(questions) + 1))
    return questions


def entries_of(harbor, key):
    return zip(harbor.lights, filter(None, key.split("(darkness)\n")[1].strip().split("\n\n")), strict=True)


def check_key(view, key):
    """Returns the color that the key says each light shows, by light and tick. That's astern too."""
    harbor, shown = view.harbor, {}
    assert f"visibility {harbor.visibility}M:" in key
    assert f"Visibility {harbor.visibility}M" in [text.text for text in view.texts]
    for light, entry in entries_of(harbor, key):
        spells = model.SPELLS[light.rhythm]
        beats = " + ".join(f"{lit:g} + ({dark:g})" for lit, dark in zip(spells[::2], spells[1::2]))
        described = [f"{light.name}: {light.label()}", "always lit" if light.rhythm == "F" else beats]
        described += [f"{model.COLORS[letter]} sector {first:05.1f}° to {(first + width) % 360:05.1f}°"
                      for letter, first, width in light.sectors if width < 360]
        lines = entry.split("\n   no question: ")[0].split("\n   ")
        assert lines[:len(described)] == described
        for _, color, _, start, _, end in map(str.split, lines[len(described):]):
            shown.update({(light, tick): color for tick in range(as_tick(start), as_tick(end))})

        for tick in range(harbor.end):
            if (light, tick) in shown:
                assert not harbor.obstacle_at(light, tick) and not harbor.obstacle_at(light, tick + 1)
                assert shown[light, tick] == light.color_toward(harbor.boat(tick)), (light, tick)
            else:
                assert not harbor.is_surely_visible(light, tick), (light, tick)
            if 0 <= view.x_of(light.place, tick) <= 1200:
                assert ((light, tick) in shown) == ((light, tick) in view.lamps), (light, tick)
    return shown


def look_alikes(harbor, light):
    return [other for other in harbor.lights
            if other != light and model.look_alike(light.rhythm, other.rhythm)]


def check_timing(view, questions, shown):
    harbor, rings = view.harbor, list(view.displayed("ring"))
    assert len({(question.light, question.color) for question in questions}) == len(questions)
    for question, (ringed, ring) in zip(questions, rings, strict=True):
        light, start, period = question.light, question.start, model.period(question.light.rhythm)
        assert light.rhythm != "F" and (start + harbor.phase(light)) % period == 0
        assert question.answered - start == max(2 * period, 80) and ringed == list(question.ticks)
        assert abs(question.degrees - view.off_bow(light.place, start)) < 0.6 + TOLERANCE / 10

        twins = look_alikes(harbor, light)
        for tick in range(start - 2 * period, question.ticks.stop):
            spot = view.lamps[light, tick].place(tick / 10)
            assert 0 < spot[0] < 1200 and shown[light, tick] == question.color, (light, tick)
            assert all(shown.get((twin, tick)) != question.color for twin in twins), (light, tick)
            assert tick < start or math.dist(ring.place(tick / 10), spot) < TOLERANCE, (light, tick)
            for other in harbor.lights:
                if other != light and (other, tick) in view.lamps:
                    lamp = view.lamps[other, tick]
                    assert math.dist(lamp.place(tick / 10), spot) > ring.number("r"), (other, tick)
                    assert tick < start or least_gap(ring, lamp, tick) > ring.number("r"), (other, tick)


def least_gap(one, other, tick):
    """Both move in a straight line from one tick to the next."""
    ends = [[a - b for a, b in zip(one.place(time), other.place(time))] for time in (tick / 10, (tick + 1) / 10)]
    return math.sqrt(model.squared_distance((0, 0), *ends))


def check_nothing_is_skipped(view, questions, shown):
    """A light that plainly could be asked about is, unless another question takes up that time."""
    harbor = view.harbor
    asked = {(question.light, question.color) for question in questions}
    busy = {tick for question in questions for tick in question.ticks}
    for light in harbor.lights:
        period, twins, since = model.period(light.rhythm), look_alikes(harbor, light), 0
        for tick in range(harbor.end):
            color, x = shown.get((light, tick)), view.x_of(light.place, tick)
            is_plain = color and light.rhythm != "F" and (light, color) not in asked and 40 < x < 1160
            is_plain = is_plain and not any(
                (shown[other, tick] == color and other in twins)
                or abs(view.x_of(other.place, tick) - x) < 25
                for other in harbor.lights if other != light and (other, tick) in shown
            )
            if not is_plain or color != shown.get((light, tick - 1)):
                since = tick + 1
            start = tick + 1 - max(2 * period, 80) - ANSWER_TIME
            if start - 2 * period >= since and (start + harbor.phase(light)) % period == 0:
                span = range(start, tick + 1)
                assert not busy.isdisjoint(span) or is_swept_past(view, light, span), (light, start)


def is_swept_past(view, light, span):
    return any(least_gap(view.lamps[light, tick], view.lamps[other, tick], tick) < 21
               for tick in span for other in view.harbor.lights
               if other != light and (other, tick) in view.lamps)


def check_choices(question):
    """Just one of four choices fits the light, and the key gives that one."""
    light, fitting = question.light, []
    for name, option in zip("ABCD", question.options, strict=True):
        marker, notation, letter, *period = option.split()
        assert marker == f"{name}." and model.COLORS[letter] == question.color
        rhythm = " ".join([notation] + period)
        if model.look_alike(light.rhythm, rhythm):
            fitting.append((rhythm, option))
    [(rhythm, option)] = fitting
    sector = f", in its {question.color} sector" if len(light.sectors) > 1 else ""
    assert rhythm == light.rhythm
    assert question.answer == f"{option} is the {light.name} {light.kind}{sector}."


def check_panel(view, questions):
    """Below the picture is the sheet's question while it's open, and only then the key's answer."""
    texts = [text for text in view.texts if 570 < text.anchor()[1] < 690]
    frames = [box for box in view.root.below("rect") if box.paint("stroke") != "none"]
    changes = [0] + [tick for each in questions for tick in (each.start, each.answered, each.ticks.stop)]
    for tick in {tick for change in changes + [view.end] for tick in (change - 1, change)}:
        if not 0 <= tick < view.end:
            continue
        words = [text for text in texts if text.is_displayed(tick / 10)]
        framed = [text.text for box in frames if box.is_displayed(tick / 10)
                  for text in words if is_inside(text, box)]
        coming = [each for each in questions if tick < each.ticks.stop]
        if coming and tick >= coming[0].start:
            now = coming[0]
            answer = [now.answer] if tick >= now.answered else []
            assert [text.text for text in words] == [f"{now.number}. {now.prompt}"] + now.options + answer
            assert framed == [text.split(" is the ")[0] for text in answer], now
        else:
            [notice] = words
            expected = "the last question" if questions else "no questions"
            expected = f"Question {coming[0].number} of {len(questions)}" if coming else expected
            assert expected in notice.text and not framed


def is_inside(text, box):
    (x, y), (left, top) = text.anchor(), box.anchor()
    return 0 < x - left < box.number("width") and 0 < y - top < box.number("height")


def check_timeline(view, questions):
    """Its marker crosses each question's mark while that question is up."""
    [marker] = [dot for dot in view.root.below("circle") if dot.place()[1] == 699]
    _, *marks = [path for path in view.root.below("path") if path.place()[1] == 699]
    for question, mark in zip(questions, marks, strict=True):
        left, _, right = svg.numbers(mark.get("d"))
        for x, tick in [(left, question.start), (right, question.ticks.stop)]:
            assert math.dist(mark.place(0, (x, 0)), marker.place(tick / 10)) < TOLERANCE, question
