"""Makes up harbors, and writes them as an instructor would.

Each light of a harbor has a rhythm of its own, whose period identifies it in the picture. Only those
that are made for the chart alone have more lights than that allows.
"""
import itertools
import math

from model import COLORS, SPELLS, Harbor, Land, Light, bearing, look_alike

ALL_ROUND_WHITE = [("W", 0, 360)]
USUAL_HEIGHTS = {"buoy": 3, "beacon": 10}
RHYTHMS = ["F", "Q", "VQ", "Iso 2s", "Fl 4s", "Fl 4.1s", "Q(2) 5s", "Fl(2) 5.5s", "Oc 6s",
           "Mo(A) 7s", "Fl(3) 10s", "Fl(3) 5.2s", "Oc(2) 6.5s"]


def meters(east, north):
    return 100 * east, 100 * north


def in_lanes(rng):
    """White beacons, two of them look-alikes, which islands hide in turn from a northbound boat."""
    visibility = rng.choice([10, 3, 0.8])
    stops = [(2 * y, meters(rng.randint(-150, 150), y)) for y in (0, 500, 1000)]
    lights = []
    for rhythm in ["Fl 4s", "Fl 4.1s", "Fl(3) 10s", "Iso 2s", "Oc 6s", "Q(9) 15s"]:
        place = meters(rng.choice([-1, 1]) * rng.randint(500, 700), rng.randint(400, 2000))
        miles = rng.choice([0.6, 1, 4])
        lights.append(Light(f"No. {len(lights)}", "beacon", place, rhythm, 10, miles, ALL_ROUND_WHITE))
    islands = [
        Land(9, [meters(sign * rng.randint(200, 450), y + rng.randint(0, 250)) for _ in range(3)])
        for sign in (-1, 1) for y in (400, 1100)
    ]
    return Harbor(visibility, stops, islands, lights)


def in_a_bay(rng):
    """One coast, whose two headlands hide the beacons behind them until the boat comes between."""
    stops = [(0, meters(rng.randint(-300, 300), -600)), (600, meters(0, -100)), (1000, meters(0, 300))]
    east = [(500, 900), (500, 100), (rng.randint(30, 200), 0), (700, -50), (700, 1100)]
    west = [(-700, 1100), (-700, -50), (-rng.randint(30, 200), 0), (-500, 100), (-500, 900)]
    lights = []
    for rhythm in rng.sample(RHYTHMS, 4):
        place = meters(rng.randint(-450, 450), rng.choice([900, 910, 1000]))
        lights.append(Light(f"No. {len(lights)}", "beacon", place, rhythm, 60, 9, ALL_ROUND_WHITE))
    coast = Land(rng.choice([2, 10]), [meters(*corner) for corner in east + west])
    return Harbor(rng.choice([10, 0.4, 0.2]), stops, [coast], lights)


def off_a_quay(rng):
    """A boat that closes a shore near the height of its eye, and runs along it, under low beacons."""
    off = rng.choice([5, 20, 40])
    stops = [(0, meters(rng.randint(-300, -100), -150)), (300, meters(-100, -off)), (600, meters(0, -off))]
    quay = Land(rng.randint(1, 6), [meters(-500, 0), meters(500, 0), meters(500, 400), meters(-500, 400)])
    lights = []
    for rhythm in rng.sample(RHYTHMS, 4):
        place, height = meters(rng.randint(100, 400), off * rng.randint(0, 5)), quay.height + rng.randint(1, 6)
        lights.append(Light(f"No. {len(lights)}", "beacon", place, rhythm, height, 5, ALL_ROUND_WHITE))
    return Harbor(10, stops, [quay, Land(1, [meters(30, -3), meters(60, -3), meters(45, -1)])], lights)


def isle_sound(rng):
    """A coast that's close aboard, and curves round behind an island."""
    coast = [(300, -200), (300, 1200), (-1500, 1200), (-1500, 2500), (1500, 2500), (1500, -200)]
    isle = [(-120, 650), (120, 650), (120, 900), (-120, 900)]
    lands = [Land(height, [meters(*corner) for corner in corners]) for height, corners in [(50, coast), (60, isle)]]
    return Harbor(1, [(0, meters(200, 0)), (1800, meters(200, 300))], lands, [])


def interlocking(rng):
    """Two coasts, each with a mole that reaches in front of the other, and an island among them."""
    heading, size = rng.uniform(0, 360), rng.choice([1, 2, 3])

    def place(east, north):
        return toward(toward((0, 0), heading + 90, size * east), heading, size * north)

    def coast(side, mole, back):
        tip, width = -rng.randint(50, 250), rng.choice([5, 20])
        corners = [(400, mole), (tip, mole), (tip, mole + width), (380, mole + width), (380, back), (-300, back),
                   (-300, back + 90), (400, back + 90)]
        return [place(side * east, north) for east, north in corners]

    isle = [place(east, north) for east, north in [(-150, 350), (150, 350), (100, 400), (-100, 420)]]
    shores = [coast(1, 100, 620), coast(-1, 200, 980), isle]
    starts = [rng.randrange(len(shore)) for shore in shores]
    lands = [Land(rng.choice([1, 2, 10, 60]), (shore[start:] + shore[:start])[::rng.choice([1, -1])])
             for shore, start in zip(shores, starts)]
    rng.shuffle(lands)
    stops = [(0, place(rng.randint(-100, 100), -50)), (400, place(0, 20))]
    beacon = Light("Mole", "beacon", place(0, 102), "Fl 4s", 70, 9, ALL_ROUND_WHITE)
    return Harbor(rng.choice([100, 10, 3, 1, 0.4]), stops, lands, [beacon])


def winding(rng):
    """A boat that goes any way, waits and turns sharply, among lights of every kind."""
    harbor = Harbor(rng.choice([10, 20, 3, 1, 0.4]), winding_course(rng), [], [])
    while len(harbor.lands) < 3:
        land = island(rng, ahead(rng, harbor))
        legs = itertools.pairwise(place for _, place in harbor.stops)
        if not land.holds(harbor.boat(0)) and not any(any(land.crossings(*leg)) for leg in legs):
            harbor.lands.append(land)
    for rhythm in rng.sample(RHYTHMS, 7):
        harbor.lights.append(any_light(rng, harbor, rhythm))
    return harbor


def close_shaves(rng):
    """A boat that hits some buoys and just misses others, with low lights beyond them."""
    harbor = Harbor(10, winding_course(rng), [], [])
    for rhythm in rng.sample(RHYTHMS, 11):
        place = toward(harbor.boat(rng.randrange(harbor.end)), rng.uniform(0, 360), rng.uniform(0, 7))
        place = ahead(rng, harbor) if len(harbor.lights) < 4 else place
        sectors = [(rng.choice("WRGY"), 0, 360)]
        harbor.lights.append(Light(f"No. {len(harbor.lights)}", "buoy", place, rhythm, 3, 2, sectors))
    return harbor


def far_flung(rng):
    """Up to half of its lights are miles off, often in one direction. Some fall inside the frame."""
    harbor = Harbor(10, winding_course(rng), [], [])
    direction = rng.choice([rng.uniform(0, 360), 45 * rng.randrange(8)])
    size = rng.choice([300, 900, 2500])
    if size == 300:  # A long last leg leaves the frame room on each side.
        harbor.stops.append((harbor.end + 3000, toward(harbor.stops[-1][1], direction + 90, 8000)))
    middle = harbor.boat(harbor.end * 2 // 3)
    for rhythm in rng.sample(RHYTHMS, rng.randint(7, 12)):
        place = toward(middle, rng.uniform(0, 360), size * rng.random())
        if len(harbor.lights) >= 6:
            degrees = direction + rng.choice([0, 0, rng.uniform(-3, 3), rng.uniform(0, 360)])
            place = toward(middle, degrees, rng.choice([2000, 3000, 9000, 60000]) * rng.uniform(1, 1.4))
        first = round(bearing(middle, place))
        sectors = rng.choice([[(rng.choice("WRGY"), 0, 360)], [("R", first % 360, 1), ("G", (first + 1) % 360, 200)]])
        harbor.lights.append(Light(f"Rock {len(harbor.lights)}", "beacon", place, rhythm, 40, 20, sectors))
    rng.shuffle(harbor.lights)
    return harbor


def along_edges(rng):
    """A slow boat that follows the edges of a shadow, two sectors and a range, or drifts across them."""
    way = rng.choice([(1, 2), (3, 4), (-2, 5), (7, -3), (-4, -3), (1, 1), (1, -1), (-1, -1), (0, -1)])
    heading, steps = bearing((0, 0), way), rng.randint(7, 20)
    origin = meters(rng.randint(-90_000, 90_000), rng.randint(-90_000, 90_000))

    def place(forward, aside=0):
        return (origin[0] + 100 * (forward * way[0] + aside * way[1]),
                origin[1] + 100 * (forward * way[1] - aside * way[0]))

    harbor = Harbor(rng.choice([10, 10, 1]), [(0, place(0)), (rng.choice([470, 910]), place(steps))], [], [])
    side, limit = rng.choice([-1, 1]), round(2 * heading) / 2
    harbor.lands.append(Land(20, [place(150), place(140, 20 * side), place(170, 30 * side)]))
    middle = place(steps // 2)
    for rhythm, (spot, miles, sectors) in zip(rng.sample(RHYTHMS, 4), [
        (place(200), 2, ALL_ROUND_WHITE),
        (toward(middle, limit, 100), 2, [("W", (limit - 9) % 360, 9), ("R", limit % 360, 9)]),
        (place(100), 2, [("G", (limit - rng.choice([0, 9])) % 360, 9)]),
        (toward(middle, heading - 90 * side, 926), 0.5, ALL_ROUND_WHITE),
    ]):
        harbor.lights.append(Light(f"No. {len(harbor.lights)}", "beacon", spot, rhythm, 10, miles, sectors))
    return harbor


def crowded(rng):
    """For the chart alone: a channel of up to 40 buoys in pairs, among islets with beacons and names."""
    heading, length = rng.choice([0, 90, rng.uniform(0, 360)]), rng.choice([2000, 7200])
    legs, pairs = rng.choice([1, 4, 20]), rng.randint(3, 20)
    harbor = Harbor(10, [(1200 * leg // legs, toward((0, 0), heading, length * leg / legs))
                         for leg in range(legs + 1)], [], [])

    def add(kind, place):
        name = rng.choice(["No.", "Inner Middle Ground", "NORTH MOLE"]) + f" {len(harbor.lights)}"
        sectors = rng.choice([[(rng.choice("WRGY"), 0, 360)]] * 9 + [[("R", rng.randrange(360), 40)]])
        harbor.lights.append(Light(name, kind, place, rng.choice(RHYTHMS), USUAL_HEIGHTS[kind], 2, sectors))

    spacing, width = rng.uniform(0.3, 1) * length / pairs, rng.choice([20, 60, 150])
    for pair, side in itertools.product(range(pairs), (-90, 90)):
        add("buoy", toward(toward((0, 0), heading, length - spacing * pair), heading + side, width))
    for islet in range(rng.randint(0, 3)):
        center = toward(harbor.boat(rng.randrange(harbor.end)), heading + rng.choice([-90, 90]), rng.uniform(300, 700))
        harbor.lands.append(Land(5, [toward(center, degrees, 100) for degrees in (0, 120, 240)], f"Islet {islet}"))
        add("beacon", center)
    for _ in range(rng.randint(0, 2)):
        add("beacon", toward((0, 0), rng.uniform(0, 360), 30_000))
    return harbor


def long_lead(rng):
    """For the chart alone: a beacon at one end of the chart, with sectors that the boat starts among."""
    degrees = 45 + 90 * rng.randrange(4) + rng.randint(-20, 20)
    sectors = [(letter, (degrees + first) % 360, 4) for letter, first in zip("GWR", (-6, -2, 2))]
    lead = Light("Lead", "beacon", toward((0, 0), degrees, 1400), "Oc 6s", 20, 7, sectors)
    return Harbor(10, [(0, (0, 0)), (100, toward((0, 0), degrees, 100))], [], [lead])


def toward(origin, degrees, distance):
    east, north = math.sin(math.radians(degrees)), math.cos(math.radians(degrees))
    return meters(round(origin[0] / 100 + distance * east), round(origin[1] / 100 + distance * north))


def winding_course(rng):
    tick, place = 0, meters(rng.randint(-5000, 5000), rng.randint(-5000, 5000))
    stops, heading = [(tick, place)], rng.uniform(0, 360)
    while tick < 1500 or place == stops[0][1]:
        seconds = rng.choice([1, 2, 5, 25, 35, 50])
        heading += rng.choice([-170, -90, -30, -5, 5, 30, 90, 180])
        tick, place = tick + 10 * seconds, toward(place, heading, seconds * rng.choice([0, 2, 5, 10]))
        stops.append((tick, place))
    return stops


def ahead(rng, harbor):
    """A place that's in the picture at some time, and may be close aboard later."""
    while True:
        tick = rng.randrange(harbor.end)
        if (heading := harbor.steady_heading(tick)) is not None:
            return toward(harbor.boat(tick), heading + rng.gauss(0, 25), rng.uniform(30, 800))


def island(rng, center):
    """Its corners are at uneven distances, so it has bays and spits."""
    size, first = rng.choice([30, 100, 300]), rng.uniform(0, 360)
    steps = rng.choice([range(0, 360, 120), range(0, 360, 45), range(360, 0, -60)])
    corners = [toward(center, first + step, size * rng.uniform(0.2, 1)) for step in steps]
    return Land(rng.choice([2, 10, 30]), corners)


def any_light(rng, harbor, rhythm):
    place = ahead(rng, harbor)
    if rng.random() < 0.4:
        place = toward(rng.choice(rng.choice(harbor.lands).corners), rng.uniform(0, 360), 12)
    ground = max([0] + [land.height for land in harbor.lands if land.holds(place)])
    kind = "beacon" if ground or rng.random() < 0.5 else "buoy"
    height = ground + rng.choice([1, 5, 30]) if kind == "beacon" else 3

    sectors = [(rng.choice("WWRGY"), 0, 360)]
    if rng.random() < 0.5:
        # The boat crosses some of their edges, and one gap between them is dark.
        crossed = round(bearing(harbor.boat(rng.randrange(harbor.end)), place))
        edges = [crossed + step / 2 for step in sorted(rng.sample(range(-60, 60), 4))]
        edges = [edges[0] - rng.choice([20, 200])] + edges + [edges[-1] + 50]
        sectors = [(rng.choice(list(COLORS)), first % 360, last - first)
                   for first, last in itertools.pairwise(edges)]
        del sectors[rng.randrange(len(sectors))]
    name = f"Mark {len(harbor.lights)} & <Co>"
    return Light(name, kind, place, rhythm, height, rng.choice([0.2, 0.4, 2, 9]), sectors)


def write_choices(rng, harbor):
    """Gives most lights some wrong choices, which may be charted or spares, or look like each other."""
    for light in harbor.lights:
        wrong = [rhythm for rhythm in SPELLS if not look_alike(light.rhythm, rhythm)]
        light.choices = tuple(rng.sample(wrong, rng.randint(0, 3)))


def describe(harbor):
    def position(place):
        return f"{place[0] // 100},{place[1] // 100}"

    lines = [f"fog: {harbor.visibility}M", "course:"]
    lines += [f" {tick // 600}:{tick % 600 // 10:02} {position(at)}" for tick, at in harbor.stops]
    lines += [f"land {land.name}: {land.height}m " + " ".join(map(position, land.corners)) for land in harbor.lands]
    for index, light in enumerate(harbor.lights):
        notation, *period = light.rhythm.split()
        letter, _, width = light.sectors[0]
        words = [position(light.place), notation] + [letter] * (width == 360) + period
        words += [f"{light.height}m"] * (light.height != USUAL_HEIGHTS[light.kind]) + [f"{light.miles}M"]
        words += [f"{letter} {first:g}-{(first + width) % 360:g}"
                  for letter, first, width in light.sectors if width < 360]
        lines.append(f"{light.kind} {light.name}: " + " ".join(words))
        if light.choices:  # Every other light's come before it.
            lines.insert(index % 2 * len(lines), f"choices {light.name}: " + " ".join(light.choices))
    return "\n".join(lines)
