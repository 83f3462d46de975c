"""Checks what's in the view, tick by tick, against the model."""
import collections
import math

import model
import svg

TOLERANCE = 1.5  # In pixels, of which a degree has ten.


class View:
    """A saved view, with the heading that its compass gives and the lamps that it displays."""

    def __init__(self, path, harbor):
        self.harbor, self.root = harbor, svg.load(path)
        self.texts = list(self.root.below("text"))
        north = next(text for text in self.texts if text.text == "000")
        self.headings = [(600 - north.anchor(tick / 10)[0]) / 10 for tick in range(harbor.end + 1)]
        by_period = {model.period(light.rhythm): light for light in harbor.lights if light.rhythm != "F"}
        by_period[None] = next((light for light in harbor.lights if light.rhythm == "F"), None)

        self.appearances, self.lamps = [], {}
        for ticks, lamp in self.displayed("lamp"):
            flashing = lamp.animations.get("opacity")
            light = by_period[flashing and round(10 * flashing.length)]
            self.appearances.append((light, ticks, lamp))
            assert not any((light, tick) in self.lamps for tick in ticks)
            self.lamps.update({(light, tick): lamp for tick in ticks})

    def displayed(self, kind):
        """Yields each lamp or ring, with the ticks in which it's displayed."""
        for node in self.root.below():
            if node.get("class") == kind:
                yield [tick for tick in range(self.harbor.end) if node.is_displayed(tick / 10)], node

    def off_bow(self, place, tick):
        return model.turn(self.headings[tick], model.bearing(self.harbor.boat(tick), place))

    def x_of(self, place, tick):
        return 600 + 10 * self.off_bow(place, tick)


def check_compass(view):
    marks = [text for text in view.texts if text.number("y") == 67]
    for tick, heading in enumerate(view.headings):
        steady = view.harbor.steady_heading(tick)
        assert steady is None or 10 * abs(model.turn(steady, heading)) < TOLERANCE, tick
        if tick % 50 == 0:
            placed = [(mark.anchor(tick / 10)[0], int(mark.text)) for mark in marks]
            errors = [x - 600 - 10 * model.turn(heading, degrees) for x, degrees in placed if -5 < x < 1205]
            assert len(errors) in (12, 13) and max(map(abs, errors)) < TOLERANCE, tick


def check_what_shows(view):
    """A light is displayed just when it can be seen. Counts the reasons for those that can't."""
    harbor, reasons = view.harbor, collections.Counter()
    for light in harbor.lights:
        for tick in range(harbor.end):
            if (light, tick) in view.lamps:
                assert not harbor.obstacle_at(light, tick), (light, tick)
                assert not harbor.obstacle(light, harbor.stretch(tick, 2)[1]), (light, tick)
                assert not harbor.obstacle_at(light, tick + 1), (light, tick)
                reasons["shown from land"] += any(land.holds(light.place) for land in harbor.lands)
            elif 0 <= view.x_of(light.place, tick) <= 1200:
                assert not harbor.is_surely_visible(light, tick), (light, tick)
                reasons[f"hidden by {harbor.obstacle_at(light, tick)}"] += 1
    return reasons


def check_lamps(view):
    """Each is on its bearing and at its height, and its glow and reflection match it."""
    harbor = view.harbor
    for light, ticks, lamp in view.appearances:
        glows = [node for node in lamp.switched[0].below() if node.tag != "g"]
        assert [glow.tag for glow in glows] == ["ellipse", "circle", "circle"]
        [color] = {svg.hue(glow.paint("fill")) for glow in glows}
        for tick in ticks:
            boat, (x, y) = harbor.boat(tick), lamp.place(tick / 10)
            assert color == light.color_toward(boat), (light, tick)
            for drawn_x in (x, glows[0].place(tick / 10)[0]):
                assert abs(drawn_x - view.x_of(light.place, tick)) < TOLERANCE, (light, tick)

            # Heights are three times too large, and only those near the horizon aren't squeezed.
            rise = 30 * math.degrees(math.atan2(100 * (light.height - 3), math.dist(boat, light.place)))
            assert abs(340 - y - rise) < TOLERANCE if abs(rise) < 25 else 100 <= y <= 470, (light, tick)

        # The lights go on flashing after the passage, so this may run past its end.
        for step in range(2 * ticks[0], 2 * (ticks[0] + 2 * model.period(light.rhythm))):
            time = (step + 0.5) / 20
            for glow in glows:
                assert (glow.opacity(time) > 0) == harbor.is_lit(light, time), (light, time)

        later = harbor.end / 10 + 60
        assert lamp.is_displayed(later) == (ticks[-1] == harbor.end - 1)
        assert math.dist(lamp.place(later), lamp.place((ticks[-1] + 1) / 10)) < 0.1
