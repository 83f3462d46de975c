"""Checks the chart against the model, the view's compass and the question sheet."""
import math

import model
import svg
from view_checks import TOLERANCE

INKS = {"W": "yellow", "R": "red", "G": "green", "Y": "orange"}


class Chart:
    """Takes its scale from the course and the shores as they're drawn, with north up."""

    def __init__(self, path, harbor):
        self.harbor, self.root = harbor, svg.load(path)
        [track] = self.root.below("polyline")
        self.matches = list(zip([place for _, place in harbor.stops], track.corners(), strict=True))
        shores = list(self.root.below("polygon"))  # Each is painted three times.
        for land, shore in zip(harbor.lands * 3, shores, strict=True):
            self.matches += zip(land.corners, shore.corners(), strict=True)
        first = self.matches[0]
        far = max(self.matches, key=lambda each: math.dist(each[0], harbor.boat(0)))
        self.scale = math.dist(first[1], far[1]) / math.dist(first[0], far[0])

    def spot(self, place):
        (east, north), (x, y) = self.matches[0]
        return x + self.scale * (place[0] - east), y - self.scale * (place[1] - north)

    def is_at(self, spot, place):
        return math.dist(spot, self.spot(place)) < TOLERANCE

    def paths(self, start):
        return [path for path in self.root.below("path") if path.get("d").startswith(start)]

    def texts(self, words):
        return [text for text in self.root.below("text") if text.text == words]


def bearing_on_paper(origin, target):
    return model.bearing((origin[0], -origin[1]), (target[0], -target[1]))


def check_numbers(chart, questions):
    """Each is where its question is asked, or has a line from there. None hides another, or a light."""
    covered = [chart.spot(light.place) for light in chart.harbor.lights]
    lines = [[line.place(0, (line.number(f"x{end}"), line.number(f"y{end}"))) for end in "12"]
             for line in chart.root.below("line")]
    for question in questions:
        [number] = chart.texts(str(question.number))
        spot = number.place()
        [origin] = [start for start, end in lines if end == spot] or [spot]
        assert chart.is_at(origin, chart.harbor.boat(question.start)), question
        assert 38 < spot[0] < 862 and 68 < spot[1] < 892, question
        assert all(math.dist(spot, other) > 16 for other in covered), question
        covered.append(spot)


def check_places(chart):
    assert all(chart.is_at(spot, place) for place, spot in chart.matches)
    for tick, place in chart.harbor.stops:
        [time] = chart.texts(f"{tick // 600}:{tick % 600 // 10:02}")
        assert math.dist(time.place(), chart.spot(place)) < 40, tick

    [bar] = chart.paths("M24 812v6h")
    [meters] = [int(text.text[:-2]) for text in chart.root.below("text") if text.text.endswith(" m")]
    assert abs(svg.numbers(bar.get("d"))[3] - 100 * meters * chart.scale) < TOLERANCE


def check_boat(chart, view):
    """It's on the course, on time, and points where the view looks."""
    [hull] = chart.paths("M0 -13")
    for tick in range(chart.harbor.end + 100):
        held, spot = min(tick, chart.harbor.end), hull.place(tick / 10)
        assert chart.is_at(spot, chart.harbor.boat(held)), tick
        heading = bearing_on_paper(spot, hull.place(tick / 10, (0, -13)))
        assert abs(model.turn(heading, view.headings[held])) < 1, tick


def check_lights(chart):
    flares, strips = chart.paths("M2 2L"), chart.paths("M2 31h")
    for light, flare, strip in zip(chart.harbor.lights, flares, strips, strict=True):
        x, y = flare.place()
        assert chart.is_at((x, y), light.place) and 30 < x < 870 and 60 < y < 900, light
        letters = list({letter for letter, _, _ in light.sectors})
        assert svg.hue(flare.paint("fill")) == (INKS[letters[0]] if len(letters) == 1 else "purple")
        assert svg.hue(strip.paint("stroke")) == model.COLORS[letters[0] if len(letters) == 1 else "W"]

        # Its name and label are beside its symbol, and again above its strip of flashes.
        beside, listed = chart.texts(light.name)
        for name in (beside, listed):
            assert [text.text for text in name.line[1].below("text")] == [light.name, light.label()]
        assert abs(beside.place()[0] - x) < 4 * len(max(light.name, light.label(), key=len)) + 16
        assert abs(beside.place()[1] - y) < 31 and listed.place() == strip.place()

        widths, spells = svg.numbers(strip.get("d"))[2:], model.SPELLS[light.rhythm]
        del widths[2::3]
        for width, spell in zip(widths, spells, strict=True):
            assert abs(width - 266 * spell / sum(spells)) < 0.1, light


def check_sectors(chart):
    """A boat that's under an arc sees the arc's color."""
    arcs = [path for path in chart.paths("M") if "A" in path.get("d") and path.paint("fill") == "none"]
    sectors = [(light, *sector) for light in chart.harbor.lights
               for sector in light.sectors if sector[2] < 360]
    for (light, letter, first, width), arc in zip(sectors, arcs, strict=True):
        x, y, radius, _, _, is_large, is_clockwise, *end = svg.numbers(arc.get("d"))
        assert svg.hue(arc.paint("stroke")) == INKS[letter]
        assert is_clockwise and is_large == (width > 180)
        for spot, edge in [((x, y), first), (end, first + width)]:
            spot, lamp = arc.place(0, spot), chart.spot(light.place)
            assert abs(math.dist(spot, lamp) - radius) < TOLERANCE
            assert abs(model.turn(bearing_on_paper(spot, lamp), edge)) < 1, light
