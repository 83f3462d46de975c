import ./chart_paper { Projection }
import ./harbor_file
import ./samples { long_lead }

fn first_mark(text: Str) -> Mark {
  harbor = harbor_file.parse(text)
  chart_marks.place_all(Projection(harbor), harbor, [])[0]
}

test "a sector that's seen when looking north to east lies south to west of its light" {
  mark = first_mark("course: 0:00 0,0  1:40 0,500\nbeacon A: 0,740 Iso 4s 5M G 000-090")
  expect draw(mark).text().contains("M420 145A95 95 0 0 1 325 50")
}

test "the limits of a light in one corner run across the course, and off the far corner" {
  lead = first_mark(long_lead)
  (first, last) = limits(lead.lamp, lead.light.sectors[each(0..3)])
  (near, far) = each(first, last).ends()
  expect near == lead.lamp and not (0.0 < far.x < side and 0.0 < far.y < side)
}

// A meter is a pixel, and 0,0 is the middle.
fn crossings_of(beacon: Str) -> List<Crossing> {
  crossings(first_mark("course: 0:00 0,-370  0:01 0,370\nbeacon A: {beacon}\nbuoy B: 9,0 Q 1M"))
}

test "a limit says what a boat on each side of it sees" {
  (beacon, sides) = each(
    ("0,9000 Q 9M G 350-000 R 000-010", "green to E, red to W"),
    ("9000,0 Q 9M W 090-180", "dark to S, white to N"),
    ("-9000,-9000 Q 9M Y 200-225", "yellow to NW, dark to SE"),
  )
  expect crossings_of(beacon).map(crossing => crossing.describe_sides()).join("; ") == sides
}

test "only a far light's limits that cross the paper are listed" {
  expect crossings_of("0,9000 Q 9M").is_empty()
  expect crossings_of("0,9000 Q 9M G 010-180").is_empty()
  expect crossings_of("0,300 Q 9M G 350-000").is_empty()
}

// A tenth of a degree is under 4 m wide at 2 km.
test "a band stays inside a sector that's narrower than it" {
  found = crossings_of("0,2300 Q 9M R 000-000.1")
  expect found.size == 2
  for crossing in found {
    [band] = crossing.bands() else panic("one side is lit")
    for corner in band.corners {
      expect 179.999 < crossing.limit.lamp.bearing_to(corner).floor_mod(360.0) < 180.101
    }
  }
}
