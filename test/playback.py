"""Plays back the lessons of random harbors, and checks them against a plain model of the spec.

The playback_*.py scripts say which harbors to play.
"""
import collections
import multiprocessing
import os
import pathlib
import random
import subprocess

import chart_checks
import choice_checks
import harbors
import land_checks
import model
import quiz_checks
import reason_checks
import view_checks
import within_checks


def check_lesson(harbor, folder, seed):
    """Checks all four files, with written choices and then shortened too. Counts the cases that it met."""
    assert run_program(harbor, folder, folder / "plain")[::2] == (0, "")
    harbors.write_choices(random.Random(seed), harbor)
    assert run_program(harbor, folder, folder)[::2] == (0, "")

    view = view_checks.View(folder / "view.svg", harbor)
    view_checks.check_compass(view)
    view_checks.check_lamps(view)
    view_checks.check_layers(view)
    view_checks.check_land(view)
    view_checks.check_fog_hides_land(view)
    met = view_checks.check_what_shows(view) + view_checks.check_towers(view) + land_checks.check_order(view)

    sheet, key = ((folder / name).read_text("utf-8") for name in ("questions.txt", "answers.txt"))
    questions = quiz_checks.read_questions(harbor, sheet, key)
    shown = quiz_checks.check_key(view, key)
    quiz_checks.check_timing(view, questions, shown)
    quiz_checks.check_nothing_is_skipped(view, questions, shown)
    met += reason_checks.check_reasons(view, questions, shown, key)
    quiz_checks.check_panel(view, questions)
    quiz_checks.check_timeline(view, questions)
    met += choice_checks.check_written(harbor, questions, folder, folder / "plain")
    for question in questions:
        quiz_checks.check_choices(question)
        met[f"asked {folder.parent}"] += 1
        met[f"asked to {'port' if question.degrees < 0 else 'starboard'}"] += 1
        met["asked in a sector"] += len(question.light.sectors) > 1

    chart = chart_checks.Chart(folder / "chart.svg", harbor)
    chart_checks.check_places(chart)
    chart_checks.check_numbers(chart, questions)
    chart_checks.check_boat(chart, view, range(harbor.end))
    chart_checks.check_stretches(chart, [])
    chart_checks.check_lights(chart)
    chart_checks.check_sectors(chart)
    chart_checks.check_legend(chart)
    met += chart_checks.check_labels(chart) + chart_checks.check_far_colors(chart)
    met += chart_checks.check_arrows(chart) + chart_checks.check_sector_limits(chart)

    # The limit is within a second of what some of the questions need.
    rng = random.Random(seed)
    some = [question for question in questions if rng.random() < 0.7]
    seconds = len(within_checks.screen_for(some)) // 10 + rng.choice([0, 1])
    limit = min(10 * max(seconds, 1), harbor.end - 10)
    return met + check_within(within_checks.Cut(view, questions, shown, key, limit), folder)


def check_chart_alone(harbor, folder, _seed):
    assert run_program(harbor, folder, folder)[::2] == (0, "")
    chart = chart_checks.Chart(folder / "chart.svg", harbor)
    chart_checks.check_places(chart)
    chart_checks.check_lights(chart)
    return chart_checks.check_labels(chart) + chart_checks.check_sector_limits(chart)


def check_within(cut, folder):
    short = folder / "short"
    assert run_program(cut.harbor, folder, short, "--within", model.as_clock(cut.limit)) == cut.outcome()
    if cut.kept:
        return within_checks.check_files(cut, short)
    assert not short.exists()
    return collections.Counter(["no question fits"])


def run_program(harbor, folder, *arguments):
    (folder / "harbor").write_text(harbors.describe(harbor))
    ended = subprocess.run([os.environ["PROGRAM"], folder / "harbor", *arguments], capture_output=True, text=True)
    return ended.returncode, ended.stdout, ended.stderr


def check_hits(harbor, folder):
    """Takes away each light that the boat hits, once the program has refused it. Counts them."""
    met = collections.Counter()
    while hit := harbor.first_hit():
        tick, light = hit
        refusal = f"harbor-lights: the boat hits {light.name} at {model.as_clock(tick)}\n"
        assert run_program(harbor, folder, folder) == (1, "", refusal)
        assert os.listdir(folder) == ["harbor"]
        harbor.lights.remove(light)
        met["refused for a hit"] += 1
    return met


def run(make, check, seed):
    harbor, folder = make(random.Random(seed)), pathlib.Path(make.__name__, str(seed))
    folder.mkdir(parents=True, exist_ok=True)
    try:
        return check_hits(harbor, folder) + check(harbor, folder, seed)
    except Exception as error:
        raise AssertionError(f"in {folder}:\n{harbors.describe(harbor)}") from error


def play(batches, cases):
    """A batch is a maker of harbors, how many to make, and the check for them. Each of the cases has to come up
    often, since checks that never met it would pass for nothing."""
    jobs = [(make, check, seed) for make, count, check in batches for seed in range(count)]
    with multiprocessing.Pool(4) as pool:
        met = sum(pool.starmap(run, jobs, 1), collections.Counter())
    print(met)
    assert not [case for case in cases if met[case] < 20]
