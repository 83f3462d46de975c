// Exact plane geometry, so that no rounding lets a beam slip past a shore.

pub const cm_per_meter = 100
pub const meters_per_mile = 1852

// Centimeters east or north of the chart's origin, up to 100 km.
pub type Coordinate = Int where -10_000_000 <= it <= 10_000_000
pub type Height = Int where 1 <= it <= 5000  // Meters above the sea.

pub data Point { x: Coordinate, y: Coordinate }
pub data Segment { from: Point, to: Point }

pub fn Point.meters_to(self, other: Point) -> F64 {
  F64(other.x - @x).hypot(F64(other.y - @y)) / F64(cm_per_meter)
}

// From its nearest point.
pub fn Segment.meters_to(self, point: Point) -> F64 {
  along = Axis { x: @to.x - @from.x, y: @to.y - @from.y }
  if along.measure(point) <= along.measure(@from) { return @from.meters_to(point) }
  if along.measure(point) >= along.measure(@to) { return @to.meters_to(point) }
  left = across(@from, @to)
  area = F64((left.measure(point) - left.measure(@from)).abs()) / F64(cm_per_meter * cm_per_meter)
  area / @from.meters_to(@to)
}

// In degrees clockwise from north.
pub fn Point.bearing_to(self, other: Point) -> F64 {
  F64(other.x - @x).atan2(F64(other.y - @y)).to_degrees().floor_mod(360.0)
}

// The shorter turn from one bearing to another, which is positive to the right.
pub fn turn(from: F64, to: F64) -> F64 { (to - from + 180.0).floor_mod(360.0) - 180.0 }

// Joins the corners in order, and the last to the first.
pub fn outline(corners: [Point]) -> List<Segment> {
  List.filled_by(corners.size, at => Segment {
    from: corners[at],
    to: corners[(at + 1) % corners.size],
  })
}

// Whether the point is inside the closed outline, or on it.
pub fn encloses(edges: [Segment], point: Point) -> Bool {
  spot = Segment { from: point, to: point }
  edges.any(edge => edge.touches(spot)) or edges.count(edge => edge.passes_east_of(point)) % 2 == 1
}

fn Segment.passes_east_of(self, point: Point) -> Bool {
  if (@from.y > point.y) == (@to.y > point.y) { return false }
  left = across(@from, @to)
  (left.measure(point) > left.measure(@from)) == (@to.y > @from.y)
}

// It's 1 for a point to the left of the segment's line, -1 to its right, and 0 on it.
pub fn Segment.side_of(self, point: Point) -> Int {
  claim result
    == ((@to.x - @from.x) * (point.y - @from.y) - (@to.y - @from.y) * (point.x - @from.x)).sign()

  left = across(@from, @to)
  (left.measure(point) - left.measure(@from)).sign()
}

pub fn Segment.touches(self, other: Segment) -> Bool {
  claim result or are_apart(self, other)

  fan = Fan { lamp: @from, height: 1, stretch: self }
  if not fan.clears(other, 1) { return true }
  prove every at: Weights { not strikes(fan, other, 1, at) } by {
    no_beam_strikes_a_cleared_wall(fan, other, 1, at)
  }

  false
}

// Whether they have no point in common. A fan from a segment's own end is just that segment.
pub spec fn are_apart(one: Segment, other: Segment) -> Bool {
  every at: Weights {
    not strikes(Fan { lamp: one.from, height: 1, stretch: one }, other, 1, at)
  }
}

// All the beams from a lamp to a stretch of the boat's track. Each slopes down from the lamp's
// height to the sea.
pub data Fan { lamp: Point, height: Height, stretch: Segment }

// Whether every beam misses a wall that's `top` meters high. A wall as high as the lamp stops any
// beam that reaches it.
pub fn Fan.clears(self, wall: Segment, top: Height) -> Bool {
  // Two flat convex shapes that don't meet have a gap across one of their sides, or else they lie
  // on one line, and have a gap along it.
  @has_gap(wall, top, across(@stretch.from, @lamp))
    or @has_gap(wall, top, across(wall.from, wall.to))
    or @has_gap(wall, top, across(@stretch.to, @lamp))
    or @has_gap(wall, top, across(@stretch.from, @stretch.to))
    or @has_gap(wall, top, Axis { x: 1, y: 0 })
    or @has_gap(wall, top, Axis { x: 0, y: 1 })
}

type Offset = Int where -20_000_000 <= it <= 20_000_000
data Axis { x: Offset, y: Offset }

// Points to the left of the line from one point to the other.
fn across(from: Point, to: Point) -> Axis { Axis { x: from.y - to.y, y: to.x - from.x } }

fn Axis.measure(self, point: Point) -> Int { @x * point.x + @y * point.y }
fn Axis.reversed(self) -> Axis { Axis { x: -@x, y: -@y } }

fn Fan.has_gap(self, wall: Segment, top: Height, axis: Axis) -> Bool {
  @falls_short(wall, top, axis) or @falls_short(wall, top, axis.reversed())
}

// Whether, along the axis, all of the fan that's no higher than `top` comes before all of the wall.
fn Fan.falls_short(self, wall: Segment, top: Height, axis: Axis) -> Bool {
  start = min(axis.measure(wall.from), axis.measure(wall.to))
  boat = max(axis.measure(@stretch.from), axis.measure(@stretch.to)) - start
  lamp = axis.measure(@lamp) - start
  boat < 0 and top * lamp + (@height - top) * boat < 0
}

// Names a point of a fan and a point of a wall, each as a weighted average of its corners.
pub data Weights { lamp: Size, boat_from: Size, boat_to: Size, wall_from: Size, wall_to: Size }

// Whether those are the same point of the chart, with the beam no higher than `top` there.
pub spec fn strikes(fan: Fan, wall: Segment, top: Int, at: Weights) -> Bool {
  total = at.lamp + at.boat_from + at.boat_to
  total > 0
    and total == at.wall_from + at.wall_to
    and at.lamp * fan.lamp.x + at.boat_from * fan.stretch.from.x + at.boat_to * fan.stretch.to.x
      == at.wall_from * wall.from.x + at.wall_to * wall.to.x
    and at.lamp * fan.lamp.y + at.boat_from * fan.stretch.from.y + at.boat_to * fan.stretch.to.y
      == at.wall_from * wall.from.y + at.wall_to * wall.to.y
    and at.lamp * fan.height <= top * total
}

pub proof fn no_beam_strikes_a_cleared_wall(fan: Fan, wall: Segment, top: Height, at: Weights) {
  claim if fan.clears(wall, top) { not strikes(fan, wall, top, at) }

  gap_separates(fan, wall, top, at, across(fan.stretch.from, fan.lamp))
  gap_separates(fan, wall, top, at, across(wall.from, wall.to))
  gap_separates(fan, wall, top, at, across(fan.stretch.to, fan.lamp))
  gap_separates(fan, wall, top, at, across(fan.stretch.from, fan.stretch.to))
  gap_separates(fan, wall, top, at, Axis { x: 1, y: 0 })
  gap_separates(fan, wall, top, at, Axis { x: 0, y: 1 })
}

proof fn gap_separates(fan: Fan, wall: Segment, top: Height, at: Weights, axis: Axis) {
  claim if fan.has_gap(wall, top, axis) { not strikes(fan, wall, top, at) }

  shortfall_separates(fan, wall, top, at, axis)
  shortfall_separates(fan, wall, top, at, axis.reversed())
}

proof fn shortfall_separates(fan: Fan, wall: Segment, top: Height, at: Weights, axis: Axis) {
  claim if fan.falls_short(wall, top, axis) { not strikes(fan, wall, top, at) }

  if fan.falls_short(wall, top, axis) and strikes(fan, wall, top, at) {
    lamp = axis.measure(fan.lamp)
    from = axis.measure(fan.stretch.from)
    to = axis.measure(fan.stretch.to)
    start = min(axis.measure(wall.from), axis.measure(wall.to))
    on_beam = at.lamp * lamp + at.boat_from * from + at.boat_to * to
    on_wall = at.wall_from * axis.measure(wall.from) + at.wall_to * axis.measure(wall.to)
    afloat = at.boat_from + at.boat_to

    // One point has one measure, but the wall's is at least `start`, and the beam's is less.
    prove on_beam == on_wall
    prove on_wall >= (at.lamp + afloat) * start
    prove on_beam <= at.lamp * lamp + afloat * max(from, to)
  }
}
