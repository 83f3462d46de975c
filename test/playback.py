#!/usr/bin/env python3
"""Plays back the views of random harbors, and checks them against a plain model of the spec.

Each light has a period of its own, which identifies it in the picture. Fl 4s and Fl 4.1s are
look-alikes.
"""
import math
import os
import random
import re
import subprocess

import svg

RHYTHMS = {4: "Fl", 4.1: "Fl", 10: "Fl(3)", 2: "Iso", 6: "Oc", 15: "Q(9)"}
TWINS = {4: 4.1, 4.1: 4}
PASSAGE = 200


def side(a, b, c):
    return (b[0] - a[0]) * (c[1] - a[1]) > (b[1] - a[1]) * (c[0] - a[0])


class Harbor:
    """The boat, the islands and the lights keep to separate lanes, so that none is refused."""

    def __init__(self, rng):
        self.visibility = rng.choice([10, 3, 0.8])
        self.stops = [(rng.randint(-150, 150), y) for y in (0, 500, 1000)]
        self.lights = {
            period: ((rng.choice([-1, 1]) * rng.randint(500, 700), rng.randint(400, 2000)),
                     rng.choice([0.6, 1, 4]))
            for period in RHYTHMS
        }
        self.islands = [
            [(sign * rng.randint(200, 450), y + rng.randint(0, 250)) for _ in range(3)]
            for sign in (-1, 1) for y in (400, 1100)
        ]

    def text(self):
        lines = [f"fog: {self.visibility}M", "course:"]
        lines += [f" {at} {x},{y}" for at, (x, y) in zip(("0:00", "1:40", "3:20"), self.stops)]
        lines += ["land: 9m " + " ".join(f"{x},{y}" for x, y in land) for land in self.islands]
        for period, ((x, y), miles) in self.lights.items():
            lines.append(f"beacon {period}: {x},{y} {RHYTHMS[period]} {period}s {miles}M")
        return "\n".join(lines)

    def boat(self, time):
        leg, gone = divmod(time, 100)
        return [a + (b - a) * gone / 100 for a, b in zip(*self.stops[int(leg):int(leg) + 2])]

    def is_visible(self, period, time):
        (lamp, charted), boat = self.lights[period], self.boat(time)
        miles = math.dist(lamp, boat) / 1852
        if 0.05 ** (miles / self.visibility) / miles**2 < 0.05 ** (charted / 10) / charted**2:
            return False
        return not any(
            side(boat, lamp, a) != side(boat, lamp, b) and side(a, b, boat) != side(a, b, lamp)
            for land in self.islands for a, b in zip(land, land[1:] + land[:1])
        )


def displayed(view, kind):
    """Yields each lamp or ring, with the ticks in which it's displayed."""
    for node in view.below():
        if node.get("class") == kind:
            yield [tick for tick in range(PASSAGE * 10) if node.is_displayed(tick / 10)], node


def x_at(node, time):
    return node.place(time)[0]


def check_lamps(harbor, view):
    """Returns each lamp that's displayed, by its period and tick."""
    compass = next(text for text in view.below("text") if text.text == "000")
    lamps = {}
    for ticks, lamp in displayed(view, "lamp"):
        lamps.update({(lamp.animations["opacity"].length, tick): lamp for tick in ticks})

    for tick in range(1, PASSAGE * 10 - 1):
        time = tick / 10
        boat, north = harbor.boat(time), x_at(compass, time)
        for period, (lamp, _) in harbor.lights.items():
            bearing = math.degrees(math.atan2(lamp[0] - boat[0], lamp[1] - boat[1]))
            x = (north + 10 * bearing + 1200) % 3600 - 1200
            # The hundredths of a second allow for the boat's place being in whole centimeters.
            if (period, tick) in lamps:
                assert all(harbor.is_visible(period, time + at) for at in (0.01, 0.09)), time
                assert abs(x_at(lamps[period, tick], time) - x) < 1.5, (period, time)
            elif 0 <= x <= 1200:
                moments = [time + step / 100 for step in range(-1, 12)]
                assert not all(harbor.is_visible(period, at) for at in moments), (period, time)
    return lamps


def check_questions(view, lamps, key):
    answers = re.findall(r"^\d+\. (\d+):([\d.]+) to .* is the ([\d.]+) beacon", key, re.M)
    rings = list(displayed(view, "ring"))
    assert len(rings) == len(answers)
    for (ticks, ring), (minute, second, name) in zip(rings, answers):
        period = float(name)
        assert ticks[0] == int(minute) * 600 + round(float(second) * 10)
        for tick in range(ticks[0] - round(20 * period), ticks[-1] + 1):
            x = x_at(lamps[period, tick], tick / 10)
            assert 0 < x < 1200 and (TWINS.get(period), tick) not in lamps, (period, tick)
            assert tick not in ticks or abs(x_at(ring, tick / 10) - x) < 1.5, (period, tick)
    return len(rings)


questions = 0
for seed in range(20):
    print("harbor", seed)
    harbor = Harbor(random.Random(seed))
    with open("harbor", "w") as file:
        file.write(harbor.text())
    subprocess.run([os.environ["PROGRAM"], "harbor", "out"], check=True)
    svg.load("out/chart.svg")
    view = svg.load("out/view.svg")
    with open("out/answers.txt", encoding="utf-8") as file:
        questions += check_questions(view, check_lamps(harbor, view), file.read())
assert questions >= 20, questions
