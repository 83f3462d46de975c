"""Checks the chart against the model, the view's compass and the question sheet."""
import collections
import itertools
import math

import model
import svg
from view_checks import TOLERANCE

INKS = {"W": "yellow", "R": "red", "G": "green", "Y": "orange"}
CENTER, HALF_SIDE = (450, 480), 420
FLARE, ARROW = "M2 2L", "M0 -9L"


class Chart:
    """It should frame the course and the lights that aren't far, with north up."""

    def __init__(self, path, harbor):
        self.harbor, self.root = harbor, svg.load(path)
        [self.legend] = [group for group in self.root.below("g") if group.get("class") == "key"]
        [track] = self.root.below("polyline")
        self.matches = list(zip([place for _, place in harbor.stops], track.corners(), strict=True))
        shores = list(self.root.below("polygon"))  # Each is painted three times.
        for land, shore in zip(harbor.lands * 3, shores, strict=True):
            self.matches += zip(land.corners, shore.corners(), strict=True)

        self.far = harbor.far_lights()
        framed = [place for _, place in harbor.stops]
        framed += [light.place for light in harbor.lights if light not in self.far]
        self.center = [(min(axis) + max(axis)) / 2 for axis in zip(*framed)]
        self.scale = 740 / max(10_000, *(max(axis) - min(axis) for axis in zip(*framed)))
        self.marks = dict(zip(harbor.lights, self.paths((FLARE, ARROW)), strict=True))
        self.lines = [ends_of(line) for line in self.root.below("line")]
        self.boxes = [rect for rect in self.root.below("rect") if rect.get("fill-opacity")]
        self.words = {text: extent(text) for text in self.root.below("text") if inset(text.anchor()) > 0}

    def spot(self, place):
        east, north = (self.scale * (a - b) for a, b in zip(place, self.center))
        return CENTER[0] + east, CENTER[1] - north

    def is_at(self, spot, place):
        return math.dist(spot, self.spot(place)) < TOLERANCE

    def paths(self, start):
        return [path for path in self.root.below("path")
                if path.get("d").startswith(start) and self.legend not in path.line]

    def texts(self, words):
        return [text for text in self.root.below("text") if text.text == words]


def bearing_on_paper(origin, target):
    return model.bearing((origin[0], -origin[1]), (target[0], -target[1]))


def inset(spot):
    """How far inside the chart's edge it is."""
    return HALF_SIDE - max(abs(a - b) for a, b in zip(spot, CENTER))


def along(spot, degrees, pixels):
    return spot[0] + pixels * math.sin(math.radians(degrees)), spot[1] - pixels * math.cos(math.radians(degrees))


def spots_on_chart(lamp, degrees):
    """Every ten pixels along a line out from the lamp, wherever that's on the chart."""
    spots = [along(lamp, degrees, max(math.dist(lamp, CENTER) + step, 0)) for step in range(-600, 600, 10)]
    return [spot for spot in spots if inset(spot) > 0]


def ends_of(line):
    return [line.place(0, (line.number(f"x{end}"), line.number(f"y{end}"))) for end in "12"]


def extent(text):
    """The area of a line of print. An area is a center and a size."""
    size = float(text.paint("font-size")) * (1.1 if text.get("font-weight") else 1)
    width = size * sum(0.9 if each in "MWmw" else 0.7 if each.isupper() else 0.3 if each in " .()il" else 0.5
                       for each in text.text)
    x, y = text.anchor()
    return (x + width / 2 * (text.paint("text-anchor") != "middle"), y - 0.3 * size), (width, size)


def distance_to(spot, area):
    return math.hypot(*(max(abs(a - b) - length / 2, 0) for a, b, length in zip(spot, *area)))


def overlap(one, other):
    return all(2 * abs(a - b) < length + other_length for a, length, b, other_length in zip(*one, *other))


def is_on_chart(area):
    (x, y), (width, height) = area
    return inset((x - width / 2, y - height / 2)) > 0 and inset((x + width / 2, y + height / 2)) > 0


def check_numbers(chart, questions):
    """Each is where its question is asked, or has a line from there. None hides another, or a light."""
    covered = [mark.place() for mark in chart.marks.values()]
    for question in questions:
        [number] = chart.texts(str(question.number))
        spot = number.place()
        [origin] = [start for start, end in chart.lines if end == spot] or [spot]
        assert chart.is_at(origin, chart.harbor.boat(question.start)), question
        assert 38 < spot[0] < 862 and 68 < spot[1] < 892, question
        assert all(math.dist(spot, other) > 16 for other in covered), question
        covered.append(spot)


def check_places(chart):
    assert all(chart.is_at(spot, place) for place, spot in chart.matches)
    for tick, place in chart.harbor.stops:
        [time] = chart.texts(f"{tick // 600}:{tick % 600 // 10:02}")
        has_line = any(chart.is_at(start, place) and distance_to(end, extent(time)) < 10 for start, end in chart.lines)
        assert has_line or math.dist(time.place(), chart.spot(place)) < 40, tick

    [bar] = chart.paths("M24 812v6h")
    [meters] = [int(text.text[:-2]) for text in chart.root.below("text") if text.text.endswith(" m")]
    assert abs(svg.numbers(bar.get("d"))[3] - 100 * meters * chart.scale) < TOLERANCE


def check_boat(chart, view, screen):
    """It's on the course, on time, and points where the view looks, for each tick of the passage that's played."""
    [hull] = chart.paths("M0 -13")
    for tick, held in enumerate([*screen] + [screen[-1] + 1] * 100):
        spot = hull.place(tick / 10)
        if held is None:  # During a card, it's at the end of one scene or the start of the next.
            ends = [at + 1 for at in screen[:tick] if at is not None][-1:] + [at for at in screen[tick:] if at is not None][:1]
            assert any(chart.is_at(spot, chart.harbor.boat(at)) for at in ends), tick
            continue
        assert chart.is_at(spot, chart.harbor.boat(held)), tick
        heading = bearing_on_paper(spot, hull.place(tick / 10, (0, -13)))
        assert abs(model.turn(heading, view.headings[held])) < 1, tick


def check_stretches(chart, scenes):
    """Each scene's mark follows the course from its start to its end."""
    marks = [group.children[0] for group in chart.root.below("g") if group.get("class") == "played"]
    for ticks, mark in zip(scenes, marks, strict=True):
        corners = [mark.place(0, corner) for corner in svg.pairs(svg.numbers(mark.get("d")))]
        assert chart.is_at(corners[0], chart.harbor.boat(ticks[0]))
        assert chart.is_at(corners[-1], chart.harbor.boat(ticks[-1] + 1))
        for tick in ticks[::10]:
            spot = chart.spot(chart.harbor.boat(tick))
            assert any(model.squared_distance(spot, *leg) < TOLERANCE**2 for leg in itertools.pairwise(corners)), tick


def words_with(name):
    return [text.text for text in name.line[1].below("text")]


def check_lights(chart):
    for (light, mark), strip in zip(chart.marks.items(), chart.paths("M2 31h"), strict=True):
        letters = list({letter for letter, _, _ in light.sectors})
        assert svg.hue(mark.paint("fill")) == (INKS[letters[0]] if len(letters) == 1 else "purple")
        assert svg.hue(strip.paint("stroke")) == model.COLORS[letters[0] if len(letters) == 1 else "W"]

        # Its name and label are beside its symbol, and again above its strip of flashes.
        beside, listed = chart.texts(light.name)
        assert words_with(listed) == [light.name, light.label()] and listed.place() == strip.place()
        if inset(chart.spot(light.place)) >= 0:
            assert mark.get("d").startswith(FLARE) and chart.is_at(mark.place(), light.place), light
            assert words_with(beside) == [light.name, light.label()]

        widths, spells = svg.numbers(strip.get("d"))[2:], model.SPELLS[light.rhythm]
        del widths[2::3]
        for width, spell in zip(widths, spells, strict=True):
            assert abs(width - 266 * spell / sum(spells)) < 0.1, light


def check_box(chart, words, anchor, lines):
    """The box around some words is joined to the anchor by one of the lines. It's wholly on the chart, and covers
    no light, no other box and no other words."""
    def area_of(rect):
        return rect.place(), (rect.number("width"), rect.number("height"))

    label = words.line[1]
    [rect] = label.below("rect")
    box = center, (width, height) = area_of(rect)
    assert any(start == anchor and overlap(box, (end, (1, 1))) for start, end in lines), words.text
    assert math.dist(rect.anchor(), (center[0] - width / 2, center[1] - height / 2)) < 0.2, words.text
    assert is_on_chart(box), words.text
    assert not any(overlap(box, (mark.place(), (18, 18))) for mark in chart.marks.values()), words.text
    assert not any(overlap(box, area_of(other)) for other in chart.boxes if other is not rect), words.text

    # The size of words is only estimated, so they have to keep a little way off.
    with_margin = center, (width + 10, height + 4)
    assert not any(overlap(with_margin, area) for text, area in chart.words.items() if label not in text.line), words.text


def check_labels(chart):
    """It's plain whose each light's label is, and it covers no light or other words. Counts those with lines."""
    met = collections.Counter()
    for light, mark in chart.marks.items():
        name, _ = chart.texts(light.name)
        own, label = mark.place(), {text: extent(text) for text in name.line[1].below("text")}
        others = [other.place() for other in chart.marks.values() if other is not mark]

        def gap(spot):
            return min(distance_to(spot, area) for area in label.values())

        if any(name.line[1].below("rect")):
            check_box(chart, name, own, chart.lines)
            met["label with a line"] += 1
        else:
            assert abs(name.place()[0] - own[0]) < max(width for _, (width, _) in label.values()) * 0.75 + 16, light
            assert abs(name.place()[1] - own[1]) < 31, light
            for other in others:
                assert gap(other) > 1.4 * gap(own), light
                assert math.dist(other, name.place()) > 1.4 * math.dist(own, name.place()), light
            met["label beside its light"] += 1

        covered = [(spot, (18, 18)) for spot in [own] + others] + [((x + 12, y + 12), (12, 12)) for x, y in others]
        covered += [area for text, area in chart.words.items() if text not in label]
        assert all(map(is_on_chart, label.values())), light
        assert not any(overlap(*pair) for pair in itertools.product(label.values(), covered)), light
    return met


def check_legend(chart):
    """It's below the chart, and shows each thing as the chart draws it."""
    def shapes(node):
        return [path.get("d") for path in node.line[1].below("path")]

    entries = {text.text: text for text in chart.legend.below("text")}
    assert all(910 < text.anchor()[1] < svg.numbers(chart.root.get("viewBox"))[3] for text in entries.values())
    for light, mark in chart.marks.items():
        letter, *others = {letter for letter, _, _ in light.sectors}
        meaning = "light of several colors" if others else f"{model.COLORS[letter]} light ({letter})"
        [sample] = entries[meaning].line[1].below("path")
        assert sample.paint("fill") == mark.paint("fill"), light
        if mark.get("d").startswith(FLARE):
            assert shapes(entries[light.kind]) == shapes(mark)[1:], light
        else:
            assert shapes(entries["light beyond the edge"]) == shapes(mark), light

    [hull] = chart.paths("M0 -13")
    wedge, sample = shapes(entries["the boat, with a wedge for what the view takes in"])
    assert sample == hull.get("d") and round(bearing_on_paper((0, 0), svg.numbers(wedge)[-2:])) == 60


def check_arrows(chart):
    """Each light that's off the chart has one, which points to it. Counts the cases that it met."""
    met = collections.Counter()
    for light, arrow in chart.marks.items():
        if inset(chart.spot(light.place)) >= 0:
            met["far, in place"] += light in chart.far
            continue

        spot, direction = arrow.place(), model.bearing(chart.center, light.place)
        assert arrow.get("d").startswith(ARROW), light
        for start, end in [(CENTER, spot), (spot, arrow.place(0, (0, -9)))]:
            assert abs(model.turn(bearing_on_paper(start, end), direction)) < 0.1, light

        # It's as far out as the other marks let it be. The scale bar and the north arrow are in two corners.
        others = [mark.place() for mark in chart.marks.values() if mark is not arrow]
        assert inset(spot) > 9 and all(math.dist(spot, other) > 17 for other in others), light
        assert inset(spot) < 12 or spot[1] > 800 or any(math.dist(spot, other) < 35 for other in others), light
        met["far, at the edge" if inset(spot) < 12 else "far, behind another mark"] += 1

        name, _ = chart.texts(light.name)
        miles = math.dist(chart.center, light.place) / 185_200
        assert words_with(name) == [light.name, light.label(), f"{miles:.1f}M off"]
        [line] = [(start, end) for start, end in chart.lines if start == spot]
        check_box(chart, name, spot, [line])
    return met


def check_sector_limits(chart):
    """Each lies on its true line, and is drawn wherever that's on the chart."""
    paths = [path for path in chart.paths("M") if path.get("stroke-dasharray") == "3 3"]
    sectors = [(light, *sector) for light in chart.harbor.lights for sector in light.sectors if sector[2] < 360]
    met = collections.Counter()
    for (light, _, first, width), path in zip(sectors, paths, strict=True):
        lamp = chart.spot(light.place)
        strokes = [[path.place(0, point) for point in svg.pairs(svg.numbers(stroke))]
                   for stroke in path.get("d").split("M")]
        limits = [limit for stroke in strokes for limit in itertools.pairwise(stroke)]
        for degrees, limit in zip((first, first + width), limits, strict=True):
            assert all(math.dist(end, along(lamp, degrees + 180, math.dist(lamp, end))) < TOLERANCE for end in limit), light
            if crossing := spots_on_chart(lamp, degrees + 180):
                assert all(model.squared_distance(spot, *limit) < TOLERANCE**2 for spot in crossing), light
                met["far, with a limit on the chart"] += light in chart.far
                met["limit longer than the chart's side"] += light not in chart.far and math.dist(lamp, crossing[-1]) > 840
    return met


def check_far_colors(chart):
    """A far light's limit has a band of the true color on each lit side, and a label that says so."""
    bands, labels = ([group for group in chart.root.below("g") if group.get("class") == kind]
                     for kind in ("bands", "limit"))
    labeled, met = [], collections.Counter()
    for painted, label in zip(bands, labels, strict=True):
        (owner, sides), [line], [dot] = (label.below(tag) for tag in ("text", "line", "circle"))
        [light] = [light for light in chart.far if owner.text == f"limit of {light.name}"]
        lamp, spot = chart.spot(light.place), dot.place()
        edge = min(edges_of(light), key=lambda edge: abs(model.turn(edge, bearing_on_paper(spot, lamp))))
        on_limit = along(lamp, edge + 180, math.dist(lamp, spot))
        assert inset(spot) >= 0 and math.dist(spot, on_limit) < TOLERANCE, light
        labeled.append((light, edge))

        def seen_from(spot):
            return light.color_toward([light.place[0] + spot[0] - lamp[0], light.place[1] - spot[1] + lamp[1]])

        words = [side.split(" to ") for side in sides.text.split(", ")]
        ways = [45 * "N NE E SE S SW W NW".split().index(point) for _, point in words]
        assert abs(ways[0] - ways[1]) == 180 and 67 < abs(model.turn(edge, ways[0])) < 113, light
        assert [color for color, _ in words] == [seen_from(along(on_limit, way, 0.001)) or "dark" for way in ways]
        for color, band in zip([color for color, _ in words if color != "dark"], painted.children, strict=True):
            start, end, *outer = [band.place(0, corner) for corner in svg.pairs(svg.numbers(band.get("d")))]
            assert svg.hue(band.paint("fill")) == INKS[color[0].upper()] and seen_from(outer[0]) == color, light
            assert model.squared_distance(spot, start, end) < TOLERANCE**2, light
            assert inset(end) < 0 and (inset(start) < 0 or math.dist(start, lamp) < TOLERANCE), light
            met["far, with a band of color"] += 1

        check_box(chart, owner, spot, [ends_of(line)])

    for light in chart.far:
        for edge in edges_of(light):
            assert labeled.count((light, edge)) == 1 or not spots_on_chart(chart.spot(light.place), edge + 180), light
    return met


def edges_of(light):
    return {edge % 360 for _, first, width in light.sectors if width < 360 for edge in (first, first + width)}


def check_sectors(chart):
    """A boat that's under an arc sees the arc's color."""
    arcs = [path for path in chart.paths("M") if "A" in path.get("d") and path.paint("fill") == "none"]
    sectors = [(light, *sector) for light in chart.harbor.lights
               for sector in light.sectors if sector[2] < 360]
    for (light, letter, first, width), arc in zip(sectors, arcs, strict=True):
        x, y, radius, _, _, is_large, is_clockwise, *end = svg.numbers(arc.get("d"))
        assert svg.hue(arc.paint("stroke")) == INKS[letter]
        assert is_clockwise and is_large == (width > 180)
        for spot, edge in [((x, y), first), (end, first + width)]:
            spot, lamp = arc.place(0, spot), chart.spot(light.place)
            assert abs(math.dist(spot, lamp) - radius) < TOLERANCE
            assert abs(model.turn(bearing_on_paper(spot, lamp), edge)) < 1, light
