"""Checks that the nearer land is in front. Lands are blended so that the darkest shows."""
import collections
import itertools
import math
from dataclasses import dataclass

import model


@dataclass
class Strip:
    """What one shape paints in a column of the picture."""
    top: float
    darkness: float


class Layer:
    """A shape of land at one moment, in a pale coat and then a dark one."""

    def __init__(self, coat, time):
        self.coat, self.time, corners = coat, time, coat.corners(time)
        self.skyline, self.waterline = corners[:len(corners) // 2], corners[::-1][:len(corners) // 2]

    def strip(self, x):
        left, right = self.skyline[0][0], self.skyline[-1][0]
        if not left < x < right or level_at(self.waterline, x) - level_at(self.skyline, x) < 0.5:
            return None
        return Strip(level_at(self.skyline, x), self.darkness((x - left) / (right - left)))

    def darkness(self, share):
        """The dark coat's opacity, at that share of the way across it."""
        inside = itertools.takewhile(lambda node: "darken" not in node.get("style", ""), self.coat.line)
        opacity = math.prod(math.prod(node.value("opacity", self.time)) for node in inside)
        if stops := self.coat.gradient("fill"):
            opacity *= level_at([(stop.number("offset"), *stop.value("stop-opacity", self.time)) for stop in stops], share)
        return opacity


def level_at(points, x):
    for (x0, y0), (x1, y1) in itertools.pairwise(points):
        if x <= x1:
            return y0 if x <= x0 else y0 + (y1 - y0) * (x - x0) / (x1 - x0)
    return points[-1][1]


def dark_coats(view, index):
    return [shape for copy in view.root.below("use") if copy.get("href").split("-")[:2] == ["#land", str(index)]
            for shape in copy.below("polygon")]


def shores_toward(harbor, tick, degrees):
    """Each time that a line of sight crosses a shore within the visibility: how many meters off, and whose."""
    boat = harbor.boat(tick)
    return sorted((1852 * harbor.visibility * part / whole, index) for index, land in enumerate(harbor.lands)
                  for part, whole in land.crossings(boat, harbor.limit_of_sight(boat, degrees)))


def is_settled(harbor, tick, degrees, shores):
    """Land is drawn in columns and keyframes, so the same shores have to lie a few degrees and seconds away."""
    ticks = {max(tick - 20, 0), tick, min(tick + 20, harbor.end)}
    for when, error in itertools.product(ticks, (-3.5, 0, 3.5)):
        near = shores_toward(harbor, when, degrees + error)
        if [index for _, index in near] != [index for _, index in shores]:
            return False
    return True


def check_order(view):
    """Counts the cases that it met."""
    harbor, met = view.harbor, collections.Counter()
    coats = [dark_coats(view, index) for index in range(len(harbor.lands))]
    for tick in range(0, harbor.end if len(coats) > 1 else 0, 100):
        layers = [[Layer(coat, tick / 10) for coat in each] for each in coats]
        for x in range(20, 1200, 40):
            degrees = view.headings[tick] + (x - 600) / 10
            shores = shores_toward(harbor, tick, degrees)
            if len({index for _, index in shores}) > 1 and is_settled(harbor, tick, degrees, shores):
                strips = [[strip for layer in each if (strip := layer.strip(x))] for each in layers]
                met += check_column(harbor, shores, strips, (tick, degrees))
    return met


def check_column(harbor, shores, strips, where):
    met = collections.Counter()
    for near, far in itertools.permutations({index for _, index in shores if strips[index]}, 2):
        ours, theirs = ([meters for meters, index in shores if index == land] for land in (near, far))
        if theirs[0] < 1.3 * ours[0] + 30:
            continue
        behind = max(strip.darkness for strip in strips[far])
        in_front = [strip for strip in strips[near] if strip.darkness > behind + 0.01]
        assert in_front, where
        met["land in front of another"] += 1

        # Where the same land lies beyond the other too, only its nearer part is in front.
        before = [meters for meters in ours if meters < theirs[0]]
        if len(before) % 2 == 0 and ours[len(before):] and ours[len(before)] > 1.3 * theirs[0] + 30:
            highest = min(highest_level(harbor.lands[near].height, meters) for meters in before)
            assert all(strip.top > highest - 1 for strip in in_front), where
            met["land between two parts of another"] += 1
    return met


def highest_level(height, meters):
    """Heights are three times too large, less some squeezing when they're far from the horizon."""
    rise = 30 * math.degrees(math.atan2(height - model.EYE_HEIGHT, meters))
    return 340 - (rise if rise > 0 else max(0.9 * rise, -45))
