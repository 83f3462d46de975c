"""A plain model of SPEC.md and NOTES.md. Places are in centimeters, and times in ticks."""
import functools
import itertools
import math
import statistics
from dataclasses import dataclass
from fractions import Fraction

COLORS = {"W": "white", "R": "red", "G": "green", "Y": "yellow"}
EYE_HEIGHT = 3

# Each flash and dark spell in seconds, worked out by hand.
SPELLS = {
    "F": [1, 0],
    "Q": [0.3, 0.7],
    "VQ": [0.2, 0.3],
    "Iso 2s": [1, 1],
    "Fl 4s": [0.5, 3.5],
    "Fl 4.1s": [0.5, 3.6],
    "Fl(3) 5.2s": [0.3, 0.7, 0.3, 0.7, 0.3, 2.9],
    "Q(2) 5s": [0.3, 0.7, 0.3, 3.7],
    "Fl(2) 5.5s": [0.5, 1, 0.5, 3.5],
    "Oc 6s": [5, 1],
    "Oc(2) 6.5s": [4.5, 0.5, 1, 0.5],
    "Mo(A) 7s": [0.5, 0.5, 1.5, 4.5],
    "Fl(3) 10s": [0.5, 1, 0.5, 1, 0.5, 6.5],
    "Q(9) 15s": [0.3, 0.7] * 8 + [0.3, 6.7],
    # The program may offer these as wrong choices.
    "Fl 3s": [0.5, 2.5],
    "Iso 4s": [2, 2],
    "Fl(2) 6s": [0.5, 1, 0.5, 4],
    "LFl 10s": [2, 8],
    "Oc(2) 10s": [6.5, 1, 1.5, 1],
    "VQ(9) 10s": [0.2, 0.3] * 8 + [0.2, 5.8],
    "Fl(4) 12s": [0.5, 1] * 3 + [0.5, 7],
}


def period(rhythm):
    return round(10 * sum(SPELLS[rhythm]))


def as_clock(tick):
    return f"{tick // 600}:{tick % 600 / 10:04.1f}".removesuffix(".0")


def look_alike(rhythm, other):
    ours, theirs = SPELLS[rhythm], SPELLS[other]
    paces = [period(rhythm) * len(theirs), period(other) * len(ours)]
    ours, theirs = ours * len(theirs), theirs * len(ours)
    flash_alike = any(
        all(max(pair) <= 2 * min(pair) for pair in zip(ours, theirs[shift:] + theirs[:shift]))
        for shift in range(0, len(theirs), 2)
    )
    return max(paces) <= 1.25 * min(paces) and (flash_alike or rhythm.split()[0] == other.split()[0])


class FinePoint(tuple):
    """The boat's place, which may be between centimeters. It also keeps its exact fractions."""

    def __new__(cls, x, y, parts):
        self = super().__new__(cls, (x / parts, y / parts))
        self.exact = x, y, parts
        return self


def exactly(place):
    """Its x and y in parts of a centimeter, and how many of those make one."""
    return place.exact if isinstance(place, FinePoint) else (*place, 1)


def bearing(origin, target):
    return math.degrees(math.atan2(target[0] - origin[0], target[1] - origin[1])) % 360


def turn(start, end):
    return (end - start + 180) % 360 - 180


def squared_distance(place, start, end):
    """From a place to the nearest point between two others, exactly."""
    (x, y), (east, north) = ([a - b for a, b in zip(each, start)] for each in (place, end))
    share = min(max(Fraction(x * east + y * north) / (east**2 + north**2 or 1), 0), 1)
    return (x - share * east) ** 2 + (y - share * north) ** 2


@dataclass(eq=False)
class Land:
    height: int
    corners: list
    name: str = ""

    def edges(self):
        return zip(self.corners, self.corners[1:] + self.corners[:1])

    def crossings(self, start, end):
        """Yields how far along the line each shore is, as a part and a whole."""
        x, y, parts = exactly(start)
        east, north = end[0] * parts - x, end[1] * parts - y
        for (ax, ay), (bx, by) in self.edges():
            whole = east * (by - ay) - north * (bx - ax)
            part = (ax * parts - x) * (by - ay) - (ay * parts - y) * (bx - ax)
            along_shore = (ax * parts - x) * north - (ay * parts - y) * east
            if whole and 0 <= part / whole <= 1 and 0 <= along_shore / (whole * parts) <= 1:
                yield abs(part), abs(whole)

    @functools.cache
    def holds(self, place):
        crossings = list(self.crossings(place, (place[0] + 1, 10**8)))
        return len(crossings) % 2 == 1 or any(part == 0 for part, _ in crossings)


@dataclass(eq=False)
class Light:
    name: str
    kind: str
    place: tuple
    rhythm: str
    height: int
    miles: float
    sectors: list  # Each is a color's letter, a first bearing and a width in degrees.
    choices: tuple = ()  # The wrong ones that the instructor wrote.

    def label(self):
        notation, *period = self.rhythm.split()
        letters = "".join(each for each in COLORS if any(sector[0] == each for sector in self.sectors))
        extras = [f"{self.height}m", f"{self.miles}M"] if self.kind == "beacon" else []
        return " ".join([notation, letters] + period + extras)

    def color_toward(self, boat):
        x, y, parts = exactly(boat)
        seen_on = bearing((x, y), [parts * each for each in self.place])
        for letter, first, width in self.sectors:
            if (seen_on - first) % 360 < width:
                return COLORS[letter]
        return None


@dataclass(eq=False)
class Harbor:
    visibility: float
    stops: list  # Each is a tick and a place.
    lands: list
    lights: list

    @property
    def end(self):
        return self.stops[-1][0]

    @functools.cache
    def boat(self, tick):
        return self.boat_at(tick, 1)

    def boat_at(self, time, steps):
        """On the course as it's written, at a time in so many steps to a tick."""
        for (start, here), (end, there) in itertools.pairwise(self.stops):
            if time <= end * steps:
                gone, left = time - start * steps, end * steps - time
                return FinePoint(*(a * left + b * gone for a, b in zip(here, there)), gone + left)

    def first_hit(self):
        """The tick in which the boat first comes less than 2 m from a light, and that light."""
        for (start, here), (end, there) in itertools.pairwise(self.stops):
            near = [light for light in self.lights if squared_distance(light.place, here, there) < 200**2]
            for tick, light in itertools.product(range(start, end), near):
                reached = [a + (b - a) * Fraction(tick + 1 - start, end - start) for a, b in zip(here, there)]
                if squared_distance(light.place, here, reached) < 200**2:
                    return tick, light
        return None

    def far_lights(self):
        legs = list(itertools.pairwise(place for _, place in self.stops))
        squares = {light: min(squared_distance(light.place, *leg) for leg in legs) for light in self.lights}
        median = statistics.median_low(squares.values() or [0])
        return [light for light, square in squares.items() if square > 185_200**2 and square > 9 * median]

    def steady_heading(self, tick):
        """The way that the boat last went. It's None while the bow swings at a waypoint."""
        if any(abs(tick - at) < 80 for at, _ in self.stops[1:-1]):
            return None
        legs = [(start, bearing(here, there))
                for (start, here), (_, there) in itertools.pairwise(self.stops) if here != there]
        return ([legs[0][1]] + [heading for start, heading in legs if start <= tick])[-1]

    def limit_of_sight(self, boat, degrees):
        cm, angle = 185_200 * self.visibility, math.radians(degrees)
        return boat[0] + cm * math.sin(angle), boat[1] + cm * math.cos(angle)

    def phase(self, light):
        return 37 * self.lights.index(light)

    def is_lit(self, light, time):
        into_period = (time + self.phase(light) / 10) % (period(light.rhythm) / 10)
        return sum(end <= into_period for end in itertools.accumulate(SPELLS[light.rhythm])) % 2 == 0

    def obstacle(self, light, boat, spare_cm=0):
        """Why the light can't be seen from there, if it can't."""
        miles = max(math.dist(light.place, boat) + spare_cm, 1) / 185_200
        faintest = 0.05 ** (light.miles / 10) / light.miles**2
        if miles > light.miles or 0.05 ** (miles / self.visibility) / miles**2 < faintest:
            return "range"
        return self.land_before(light, boat) or (None if light.color_toward(boat) else "a dark sector")

    def land_before(self, light, boat):
        for land in self.lands:
            crossings = list(land.crossings(boat, light.place))
            for part, whole in crossings:
                if not land.holds(light.place):
                    return "land"
                if EYE_HEIGHT * (whole - part) + light.height * part <= land.height * whole:
                    return "its own land"
            if len({part / whole for part, whole in crossings if part < whole}) > 1:
                return "another part of its coast"
        return None

    @functools.cache
    def obstacle_at(self, light, tick):
        return self.obstacle(light, self.boat(tick))

    def is_surely_visible(self, light, tick):
        """All through the tick, and not by the last centimeter of a range that fog has shortened."""
        if self.obstacle_at(light, tick) or self.obstacle_at(light, tick + 1):
            return False
        return not any(self.obstacle(light, place, self.visibility < 10) for place in self.stretch(tick, 16))

    def stretch(self, tick, steps):
        return [self.boat_at(tick * steps + step, steps) for step in range(steps + 1)]
