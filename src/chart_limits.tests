import ./chart_paper { Projection }
import ./harbor_file

// A meter is a pixel, and 0,0 is the middle.
fn limits_of(beacon: Str) -> List<Limit> {
  harbor =
    harbor_file.parse("course: 0:00 0,-370  0:01 0,370\nbeacon A: {beacon}\nbuoy B: 9,0 Q 1M")
  crossing(chart_marks.place_all(Projection(harbor), harbor, [])[0])
}

test "a limit says what a boat on each side of it sees" {
  (beacon, sides) = each(
    ("0,9000 Q 9M G 350-000 R 000-010", "green to E, red to W"),
    ("9000,0 Q 9M W 090-180", "dark to S, white to N"),
    ("-9000,-9000 Q 9M Y 200-225", "yellow to NW, dark to SE"),
  )
  expect limits_of(beacon).map(limit => limit.describe_sides()).join("; ") == sides
}

test "only a far light's limits that cross the paper are listed" {
  expect limits_of("0,9000 Q 9M").is_empty()
  expect limits_of("0,9000 Q 9M G 010-180").is_empty()
  expect limits_of("0,300 Q 9M G 350-000").is_empty()
}

// A tenth of a degree is under 4 m wide at 2 km.
test "a band stays inside a sector that's narrower than it" {
  limits = limits_of("0,2300 Q 9M R 000-000.1")
  expect limits.size == 2
  for limit in limits {
    [band] = limit.bands() else panic("one side is lit")
    for corner in band.corners {
      expect 179.999 < limit.lamp.bearing_to(corner).floor_mod(360.0) < 180.101
    }
  }
}
