"""Checks what's in the view, tick by tick, against the model."""
import collections
import itertools
import math

import model
import svg

TOLERANCE = 1.5  # In pixels, of which a degree has ten.


class View:
    """A saved view, with the heading that its compass gives and the lamps that it displays."""

    def __init__(self, path, harbor):
        self.harbor, self.root, self.end = harbor, svg.load(path), harbor.end
        self.texts = list(self.root.below("text"))
        north = next(text for text in self.texts if text.text == "000")
        self.headings = [(600 - north.anchor(tick / 10)[0]) / 10 for tick in range(harbor.end + 1)]
        by_period = {model.period(light.rhythm): light for light in harbor.lights if light.rhythm != "F"}
        by_period[None] = next((light for light in harbor.lights if light.rhythm == "F"), None)

        self.appearances, self.lamps = [], {}
        for ticks, lamp in self.displayed("lamp"):
            flashing = lamp.animations.get("opacity")
            light = by_period[flashing and round(10 * flashing.length)]
            self.appearances.append((light, ticks, lamp))
            assert not any((light, tick) in self.lamps for tick in ticks)
            self.lamps.update({(light, tick): lamp for tick in ticks})

    def displayed(self, kind):
        """Yields each lamp or ring, with the ticks in which it's displayed."""
        for node in self.root.below():
            if node.get("class") == kind:
                yield [tick for tick in range(self.harbor.end) if node.is_displayed(tick / 10)], node

    def towers(self):
        """Each light's tower or buoy, once for each time that it comes into sight."""
        groups = [group for group in self.root.below("g") if group.get("class") == "structure"]
        return {light: list(group.below("polygon")) for light, group in zip(self.harbor.lights, groups, strict=True)}

    def silhouettes(self, index):
        """The shape of each part of a land, once for each circle that the boat turns."""
        return [shape for group in self.root.below("g") if group.get("id") == f"land-{index}"
                for shape in group.below("polygon")]

    def off_bow(self, place, tick):
        return model.turn(self.headings[tick], model.bearing(self.harbor.boat(tick), place))

    def x_of(self, place, tick):
        return 600 + 10 * self.off_bow(place, tick)


def check_compass(view):
    marks = [text for text in view.texts if text.number("y") == 67]
    for tick, heading in enumerate(view.headings):
        steady = view.harbor.steady_heading(tick)
        assert steady is None or 10 * abs(model.turn(steady, heading)) < TOLERANCE, tick
        if tick % 50 == 0:
            placed = [(mark.anchor(tick / 10)[0], int(mark.text)) for mark in marks]
            errors = [x - 600 - 10 * model.turn(heading, degrees)
                      for x, degrees in placed if -5 < x < 1205]
            assert len(errors) in (12, 13) and max(map(abs, errors)) < TOLERANCE, tick


def check_what_shows(view):
    """A light is displayed just when it can be seen. Counts the reasons for those that can't."""
    harbor, reasons = view.harbor, collections.Counter()
    for light in harbor.lights:
        for tick in range(harbor.end):
            if (light, tick) in view.lamps:
                assert not harbor.obstacle_at(light, tick), (light, tick)
                assert not harbor.obstacle(light, harbor.stretch(tick, 2)[1]), (light, tick)
                assert not harbor.obstacle_at(light, tick + 1), (light, tick)
                reasons["shown from land"] += any(land.holds(light.place) for land in harbor.lands)
            elif 0 <= view.x_of(light.place, tick) <= 1200:
                assert not harbor.is_surely_visible(light, tick), (light, tick)
                reasons[f"hidden by {harbor.obstacle_at(light, tick)}"] += 1
    return reasons


def check_lamps(view):
    """Each is on its bearing and at its height, and its glow and reflection match it."""
    harbor = view.harbor
    for light, ticks, lamp in view.appearances:
        glows = [node for node in lamp.switched[0].below() if node.tag != "g"]
        assert [glow.tag for glow in glows] == ["ellipse", "circle", "circle"]
        [color] = {svg.hue(glow.paint("fill")) for glow in glows}
        for tick in ticks:
            boat, (x, y) = harbor.boat(tick), lamp.place(tick / 10)
            assert color == light.color_toward(boat), (light, tick)
            for drawn_x in (x, glows[0].place(tick / 10)[0]):
                assert abs(drawn_x - view.x_of(light.place, tick)) < TOLERANCE, (light, tick)

            assert glows[2].place(tick / 10, (glows[2].number("r"), 0))[0] - x > 1, (light, tick)

            # Heights are three times too large, and only those near the horizon aren't squeezed.
            rise = 30 * math.degrees(math.atan2(100 * (light.height - 3), math.dist(boat, light.place)))
            assert abs(340 - y - rise) < TOLERANCE if abs(rise) < 25 else 100 <= y <= 470, (light, tick)

        # The lights go on flashing after the passage, so this may run past its end.
        for step in range(2 * ticks[0], 2 * (ticks[0] + 2 * model.period(light.rhythm))):
            time = (step + 0.5) / 20
            for glow in glows:
                assert (glow.opacity(time) > 0) == harbor.is_lit(light, time), (light, time)

        later = harbor.end / 10 + 60
        assert lamp.is_displayed(later) == (ticks[-1] == harbor.end - 1)
        assert math.dist(lamp.place(later), lamp.place((ticks[-1] + 1) / 10)) < 0.1


def check_towers(view):
    """A tower or buoy is there unless land or fog hides it, lit or not. Counts why those aren't lit."""
    harbor, met = view.harbor, collections.Counter()
    for light, shapes in view.towers().items():
        for tick in range(harbor.end):
            shown = [shape for shape in shapes if shape.is_displayed(tick / 10)]
            clarity = 0.05 ** (math.dist(harbor.boat(tick), light.place) / 185_200 / harbor.visibility)
            if shown:
                [tower] = shown
                assert not any(harbor.land_before(light, harbor.boat(at)) for at in (tick, tick + 1)), (light, tick)
                if tick % 5 == 0 or not tower.is_displayed((tick - 1) / 10):
                    check_tower(view, light, tower, tick)
                    assert abs(tower.opacity(tick / 10) - clarity) < 0.15, (light, tick)
                    met[f"tower, with its light hidden by {harbor.obstacle_at(light, tick)}"] += 1
            else:
                assert (light, tick) not in view.lamps, (light, tick)
                if clarity > 0.005 and 0 <= view.x_of(light.place, tick) <= 1200:
                    assert any(harbor.land_before(light, boat) for boat in harbor.stretch(tick, 16)), (light, tick)
    return met


def check_tower(view, light, tower, tick):
    """It's on its bearing, right under its lamp, and on its footing."""
    left_foot, left, right, right_foot = tower.corners(tick / 10)
    top = [(a + b) / 2 for a, b in zip(left, right)]
    assert abs(top[0] - view.x_of(light.place, tick)) < TOLERANCE, (light, tick)
    if lamp := view.lamps.get((light, tick)):
        assert math.dist(top, lamp.place(tick / 10)) < TOLERANCE, (light, tick)
    for foot in (left_foot, right_foot):
        assert foot[1] >= top[1], (light, tick)
        assert not 0 <= top[0] <= 1200 or is_on_footing(view, light, tick, foot, top), (light, tick)


def is_on_footing(view, light, tick, foot, top):
    """That's the skyline of the land that holds it, as it's drawn just then, or else the water."""
    harbor = view.harbor
    outlines = [shape.corners(tick / 10) for index, land in enumerate(harbor.lands)
                if land.holds(light.place) for shape in view.silhouettes(index)]
    if not outlines:
        dip = 30 * math.degrees(math.atan2(300, math.dist(harbor.boat(tick), light.place)))
        return abs(foot[1] - 340 - dip) < TOLERANCE if dip < 25 else 360 < foot[1] <= 470

    for corners in outlines:
        # A tower at the very end of its land may overhang the water. A lamp that's below the skyline has none.
        skyline = [(x, max(y, top[1])) for x, y in corners[:len(corners) // 2]]
        overhang = abs(foot[0] - top[0])
        skyline = [(skyline[0][0] - overhang, skyline[0][1]), *skyline, (skyline[-1][0] + overhang, skyline[-1][1])]
        if any(model.squared_distance(foot, start, end) < TOLERANCE**2 for start, end in itertools.pairwise(skyline)
               if start[0] - TOLERANCE < foot[0] < end[0] + TOLERANCE):
            return True
    return False


def check_layers(view):
    """The sky, the sea, the land and the towers are all painted before any light or ring."""
    nodes = list(view.root.below())
    backdrop = [at for at, node in enumerate(nodes)
                if node.tag == "polygon" or node.tag == "rect" and node.get("fill", "").startswith("url")]
    assert not any(node.get("class") in ("lamp", "ring") for node in nodes[:backdrop[-1]])


def check_land(view):
    """Each land covers just the bearings that its shore does, so that lights go out at its edge."""
    harbor = view.harbor
    for index, land in enumerate(harbor.lands):
        shapes = view.silhouettes(index)
        for tick in range(0, harbor.end + 1, 3):
            drawn = []
            for shape in shapes:
                xs = shape.value("points", tick / 10)[::2]
                drawn.append([shape.place(tick / 10, (x, 0))[0] for x in (min(xs), max(xs))])

            shore = []
            for corners in land.edges():
                first, last = (view.off_bow(corner, tick) for corner in corners)
                last = first + model.turn(first, last)
                shore.append(sorted([600 + 10 * first, 600 + 10 * last]))
            shore += [[left + lap, right + lap] for left, right in shore for lap in (-3600, 3600)]
            assert is_within(drawn, shore) and is_within(shore, drawn), (land, tick)

            # Only thick fog swallows it.
            miles = min(math.dist(harbor.boat(tick), corner) for corner in land.corners) / 185_200
            if shapes and miles < harbor.visibility / 4:
                assert max(shape.opacity(tick / 10) for shape in shapes) > 0.9, (land, tick)


def check_fog_hides_land(view):
    """At each keyframe, land is drawn only on bearings where its shore is within the visibility."""
    harbor = view.harbor
    for index, land in enumerate(harbor.lands):
        for motion in {shape.get("points"): shape.animations["points"] for shape in view.silhouettes(index)}.values():
            for key, values in zip(motion.keys, motion.values):
                boat, corners = harbor.boat(round(key * harbor.end)), svg.pairs(values)
                for (x, top), (_, foot) in zip(corners, reversed(corners)):
                    # The bearing was rounded to a hundredth of a degree.
                    limits = (harbor.limit_of_sight(boat, x / 10 + error) for error in (0, -0.01, 0.01))
                    assert top >= foot or any(any(land.crossings(boat, end)) for end in limits), (land, key)


def is_within(spans, others):
    """Whether the others cover as much of the spans as is in the picture."""
    for left, right in spans:
        covered_to = max(left, 0)
        for start, end in sorted(others):
            if start - TOLERANCE <= covered_to:
                covered_to = max(covered_to, end)
        if covered_to + TOLERANCE < min(right, 1200):
            return False
    return True
