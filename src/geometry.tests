// A small grid makes points coincide and line up often.
type Near = Int where -4 <= it <= 4

fn point(at: (Near, Near)) -> Point { Point { x: at.0, y: at.1 } }

fn segment(from: (Near, Near), to: (Near, Near)) -> Segment {
  Segment { from: point(from), to: point(to) }
}

fn side(a: Point, b: Point, c: Point) -> Int {
  ((b.x - a.x) * (c.y - a.y) - (b.y - a.y) * (c.x - a.x)).sign()
}

fn is_between(a: Point, b: Point, c: Point) -> Bool {
  side(a, b, c) == 0 and (a.x - c.x) * (b.x - c.x) + (a.y - c.y) * (b.y - c.y) <= 0
}

fn meet(a: Point, b: Point, c: Point, d: Point) -> Bool {
  (side(a, b, c) * side(a, b, d) < 0 and side(c, d, a) * side(c, d, b) < 0)
    or is_between(a, b, c)
    or is_between(a, b, d)
    or is_between(c, d, a)
    or is_between(c, d, b)
}

test "a high wall is cleared just when it's wholly outside the fan's triangle" (
  places: [(Near, Near); 5],
) {
  [lamp, a, b, c, d] = places.map(place => point(place)) else panic("there are five")
  is_inside = (side(lamp, a, c) + side(a, b, c) + side(b, lamp, c)).abs() == 3
  is_struck = is_inside or meet(lamp, a, c, d) or meet(a, b, c, d) or meet(b, lamp, c, d)
  fan = Fan { lamp, height: 7, stretch: Segment { from: a, to: b }.stretch() }
  expect fan.clears(Segment { from: c, to: d }, 7) == not is_struck
  expect Segment { from: a, to: b }.touches(Segment { from: c, to: d }) == meet(a, b, c, d)
}

type Few = Int where 1 <= it <= 3

test "a fan to places between centimeters is cleared as it would be on a larger chart" (
  places: [(Near, Near); 5],
  parts: (Few, Few),
  top: Few,
) {
  [lamp, a, b, c, d] = places.map(place => point(place)) else panic("there are five")
  scale = parts.0 * parts.1
  stretch = Stretch {
    from: FinePoint { x: a.x, y: a.y, parts: parts.0 },
    to: FinePoint { x: b.x, y: b.y, parts: parts.1 },
  }

  enlarged = Segment { from: times(parts.1, a), to: times(parts.0, b) }.stretch()
  expect Fan { lamp, height: 6, stretch }.clears(Segment { from: c, to: d }, top + 3)
    == Fan { lamp: times(scale, lamp), height: 6, stretch: enlarged }.clears(
      Segment { from: times(scale, c), to: times(scale, d) },
      top + 3,
    )
  expect stretch.touches(Segment { from: c, to: d })
    == meet(times(parts.1, a), times(parts.0, b), times(scale, c), times(scale, d))
}

fn times(scale: Int, place: Point) -> Point { Point { x: scale * place.x, y: scale * place.y } }

test "a beam passes over a wall only while it's higher" {
  fan = Fan { lamp: point((0, 4)), height: 39, stretch: segment((0, -4), (0, -4)).stretch() }
  expect fan.clears(segment((-1, 2), (1, 2)), 29)
  expect not fan.clears(segment((-1, 2), (1, 2)), 30)
  expect not fan.clears(segment((-1, -2), (1, -2)), 29)
}

test "an outline encloses its inside and its edge, and not its bay" {
  corners = [(0, 0), (4, 0), (4, 4), (2, 2), (0, 4)].map(place => point(place))
  edges = outline(each(corners, corners.reversed()))
  expect [(1, 1), (1, 2), (2, 2), (4, 1), (2, 0)].all(place => encloses(edges, point(place)))
  expect not [(2, 3), (2, 4), (-1, 0), (-1, 2), (-1, 4)].any(place => encloses(edges, point(place)))
}

test "bearings run clockwise from north" {
  expect point((0, 0)).bearing_to(point((3, 0))) == 90.0
  expect point((0, 0)).bearing_to(point((-3, 0))) == 270.0
  expect turn(350.0, 10.0) == 20.0
  expect turn(10.0, 350.0) == -20.0
}
