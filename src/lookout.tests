import ./harbor_file
import ./samples { along_the_quay, high_quay, in_line, low_quay }

// The boat goes east at 1 m a tick, so a tick's number is where it starts.
const eastward = "course: 0:00 0,0  1:40 1000,0\n"

// When the light at that index shows, and in which color.
fn seen(text: Str, light: Int = 0) -> Text {
  trace = trace_all(harbor_file.parse(text))[light]
  trace.appearances()
    .map(shown => "{shown.color.letter} {shown.span.start}-{shown.span.end}")
    .join(", ")
}

test "an island hides a light, however tall, in every tick that touches its shadow" {
  expect seen(eastward + "beacon A: 500,1000 Q 900m 9M\nland: 1m 450,500 550,500 500,600")
    == "W 0-399, W 601-1000"
}

test "a shadow that falls between two ticks still hides the light" {
  expect seen(eastward + "buoy A: 500.5,1000 Q 9M\nland: 1m 500.4,10 500.6,10 500.5,11")
    == "W 0-500, W 501-1000"
}

test "land beyond a light doesn't hide it" {
  expect seen(eastward + "buoy A: 500,400 Q 9M\nland: 90m 0,500 1000,500 500,600") == "W 0-1000"
}

test "a beacon shines over its own shore, but not from the far side of its headland" {
  headland = "\nland: 20m -900,500 1900,500 1900,1010 -900,1010"
  expect seen(eastward + "beacon A: 500,{each(500, 520)} Q 30m 9M" + headland) == "W 0-1000"
  expect seen(eastward + "beacon A: 500,1000 Q 30m 9M" + headland) == ""
}

test "a beacon and its tower show over a shore that's below the eye, however near the boat is" {
  expect seen(low_quay) == "R 0-1800" and tower(low_quay) == "0-1800"
  expect seen(along_the_quay) == "R 0-1200"
}

test "a higher shore hides it only where the line to the eye is at or below the land's height" {
  expect seen(high_quay, light: 0) == "R 0-1200"
  expect seen(high_quay, light: 1) == ""
}

// The coast runs west from the beacon, round a bay, and back out as far as 500,500.
test "nor over another headland of the coast that it stands on" {
  coast = "land: 1m 900,990 900,1100 -900,1100 -900,500 500,500 -800,600 -800,990"
  expect seen(eastward + "beacon A: 500,{each(990, 1000)} Q 900m 9M\n" + coast) == "W 501-1000"
}

test "a light is lost at its range, and sooner in fog" {
  expect seen(eastward + "buoy A: 0,0 Q 0.5M") == "W 0-926"
  expect seen(eastward + "buoy A: 0,0 Q 0.5M\nfog: thick") == "W 0-199"
}

test "sectors go by the bearing from the boat to the light" {
  expect seen(eastward + "beacon A: 500.5,100 Q 9M G 000-045 R 315-360") == "G 401-501, R 501-600"
}

test "a light isn't lost as the boat arrives exactly on its sector's first limit" {
  for west in 1..100 {
    text = "course: 0:00 -{west},0  0:01 0,0\nbeacon A: 0,2000 Q 9M R 000-090"
    expect trace_all(harbor_file.parse(text))[0].sightings.all(sighting => sighting is not none)
  }
}

test "a light is placed by its angle off the bow" {
  trace = trace_all(harbor_file.parse(eastward + "buoy A: 500,-100 Q 9M"))[0]
  expect [0, 500, 999].map(tick => trace.sightings[tick]?.off_bow else -1) == [113, 900, 1686]
}

fn tower(text: Str) -> Text {
  harbor = harbor_file.parse(text)
  structure_spans(harbor, trace_all(harbor)[0]).map(span => "{span.start}-{span.end}").join(", ")
}

test "land hides a tower, which otherwise shows until it's abeam, lit or not" {
  beacon = "beacon A: 500,1000 Q {each("9M", "0.01M", "0.57M", "9M G 010-020")}"
  expect tower(eastward + beacon) == "0-501"
  expect tower(eastward + beacon + "\nland: 1m 350,500 450,500 410,510") == "0-199, 401-501"
}

// Twice the visibility is 370.4 m.
test "so does fog" {
  expect tower(eastward + "beacon A: 900,5 Q 0.01M\nfog: thick") == "530-901"
}

test "a light and its tower stay hidden while the line of sight touches a headland" {
  expect seen(in_line) == "" and tower(in_line) == ""
}

// It reaches 005 at 1:46.72.
test "a light changes once as the boat drifts across a sector's limit" {
  route = "course: 0:00 -87,-996  5:00 -9,-100\n"
  expect seen(route + "beacon Pier: 0,0 Oc 6s 12m 6M W 355-005 R 005-015")
    == "W 0-1068, R 1068-3000"
  expect seen(route + "beacon Pier: 0,0 Oc 6s 12m 6M W 355-005") == "W 0-1067"
}

// Only these limits pass through other whole centimeters.
test "a boat that runs right along a limit is in the sector that starts there" {
  eighth = each(0..8)
  (east, north) = [(0, 1), (1, 1), (1, 0), (1, -1), (0, -1), (-1, -1), (-1, 0), (-1, 1)][eighth]
  route = "course: 0:00 {-997 * east},{-997 * north}  0:07 {-13 * east},{-13 * north}\n"
  sectors = "W {(45 * eighth + 350) % 360}-{45 * eighth} R {45 * eighth}-{45 * eighth + 10}"
  expect seen(route + "beacon A: 0,0 Q 9M {sectors}") == "R 0-70"
}

// It comes 10 cm inside the range, for 13.608 m on each side of its middle.
test "a light comes and goes once as the boat grazes its range" {
  expect seen("course: 0:00 531.54,758.72  5:00 579.54,722.72\nbuoy A: 0,0 Q 0.5M") == "W 820-2180"
}

type Spot = Int where 1 <= it <= 10

// The model follows each line of sight to the shore's latitude, and sees whether it's on the spit.
test "a spit's shadow matches similar triangles" (
  lamp: (Spot, Spot),
  spit: (Spot, Spot),
  length: Spot,
) {
  (x, y) = (lamp.0 * 100, lamp.1 * 100 + 7)
  (west, north) = (spit.0 * 90, spit.1 * 60)
  east = west + length * 20
  text = "buoy A: {x},{y} Q 9M\nland: 5m {west},{north} {east},{north} {east},{north}"
  for tick, sighting in trace_all(harbor_file.parse(eastward + text))[0].sightings {
    first = tick * y + (x - tick) * north
    last = first + y - north
    expect (sighting is none) == (north < y and first <= east * y and last >= west * y)
  }
}

// The boat closes the shore from 11 m off, at a meter a tick. A rock of any height hides any lamp.
test "a beacon shows just while the line from its lamp to the eye is above its shore" (
  ground: Spot,
  tower_height: Spot,
  inland: Spot,
) {
  (route, lamp) = ("course: 0:00 0,-11  0:01 0,-1\n", ground + tower_height)
  text = "beacon A: 0,{inland} Q {lamp}m 9M\nland: {ground}m -50,0 50,0 0,90\n"
  for tick, sighting in trace_all(harbor_file.parse(route + text))[0].sightings {
    is_above = [11 - tick, 10 - tick].all(off => lamp * off + 3 * inland > ground * (off + inland))
    expect (sighting is not none) == is_above
  }

  expect seen(route + text + "land: 1m -1,-0.1 1,-0.1 0,-0.2") == ""
}
