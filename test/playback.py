#!/usr/bin/env python3
"""Plays back the lessons of random harbors, and checks them against a plain model of the spec."""
import collections
import multiprocessing
import os
import random
import re
import subprocess

import harbors
import model
import svg
import view_checks


def check_questions(view, key):
    answers = re.findall(r"^\d+\. (\d+):([\d.]+) to .* is the (.+) (?:beacon|buoy)", key, re.M)
    rings = list(view.displayed("ring"))
    assert len(rings) == len(answers)
    for (ticks, ring), (minute, second, name) in zip(rings, answers):
        [light] = [light for light in view.harbor.lights if light.name == name]
        color = light.color_toward(view.harbor.boat(ticks[0]))
        twins = [other for other in view.harbor.lights
                 if other != light and model.look_alike(light.rhythm, other.rhythm)]
        assert ticks[0] == int(minute) * 600 + round(float(second) * 10)
        for tick in range(ticks[0] - 2 * model.period(light.rhythm), ticks[-1] + 1):
            x = view.lamps[light, tick].place(tick / 10)[0]
            assert 0 < x < 1200, (light, tick)
            assert not any((twin, tick) in view.lamps
                           and twin.color_toward(view.harbor.boat(tick)) == color for twin in twins)
            assert tick < ticks[0] or abs(ring.place(tick / 10)[0] - x) < 1.5, (light, tick)
    return len(rings)


def check_harbor(make, seed):
    """Returns a count of the cases that it met."""
    harbor, folder = make(random.Random(seed)), f"{make.__name__}-{seed}"
    with open(f"{folder}.harbor", "w") as file:
        file.write(harbors.describe(harbor))
    try:
        subprocess.run([os.environ["PROGRAM"], f"{folder}.harbor", folder], check=True)
        svg.load(f"{folder}/chart.svg")
        view = view_checks.View(f"{folder}/view.svg", harbor)
        view_checks.check_compass(view)
        view_checks.check_lamps(view)
        view_checks.check_land(view)
        met = view_checks.check_what_shows(view)
        with open(f"{folder}/answers.txt", encoding="utf-8") as file:
            met[f"questions {make.__name__}"] = check_questions(view, file.read())
        return met
    except Exception as error:
        raise AssertionError(f"in {folder}:\n{harbors.describe(harbor)}") from error


# Checks that never met these cases would pass for nothing.
CASES = [
    "questions in_lanes", "questions winding", "shown from land", "hidden by range",
    "hidden by land", "hidden by its own land", "hidden by a dark sector",
]

if __name__ == "__main__":
    jobs = [(harbors.in_lanes, seed) for seed in range(20)]
    jobs += [(harbors.winding, seed) for seed in range(int(os.environ.get("HARBORS", 40)))]
    with multiprocessing.Pool(4) as pool:
        met = sum(pool.starmap(check_harbor, jobs, 1), collections.Counter())
    print(met)
    assert all(met[case] >= 20 for case in CASES)
