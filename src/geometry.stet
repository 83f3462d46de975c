// Exact plane geometry, so that no rounding lets a beam slip past a shore.
import ./ticks

pub const cm_per_meter = 100
pub const meters_per_mile = 1852

// Centimeters east or north of the chart's origin.
pub type Coordinate = Int where -max_coordinate <= it <= max_coordinate
const max_coordinate = 100_000 * cm_per_meter

pub type Height = Int where 1 <= it <= 5000  // Meters above the sea.
pub const eye_height = 3
pub const any_height = 5000  // No beam passes over a wall that's so high.

// A place in whole centimeters, as a harbor file gives it.
pub data Point { x: Coordinate, y: Coordinate }
pub data Segment { from: Point, to: Point }

// A place that may lie between centimeters, at x / parts and y / parts. If the boat's were rounded,
// it would zigzag across any edge that the course follows.
pub data FinePoint { x: FineCoordinate, y: FineCoordinate, parts: Parts }
type FineCoordinate = Int where -max_fine_coordinate <= it <= max_fine_coordinate
type Parts = Int where 1 <= it <= max_parts

const max_parts = ticks.longest_passage  // On a leg, a centimeter has a part for each tick.
const max_fine_coordinate = max_coordinate * max_parts

// A segment between fine points, such as the boat's track during a tick.
pub data Stretch { from: FinePoint, to: FinePoint }

pub fn Point.fine(self) -> FinePoint { FinePoint { x: @x, y: @y, parts: 1 } }
pub fn Segment.stretch(self) -> Stretch { Stretch { from: @from.fine(), to: @to.fine() } }

// It's only for drawing.
pub fn FinePoint.rounded(self) -> Point { Point { x: @x / @parts, y: @y / @parts } }

// How far east and north a point is, in this one's parts of a centimeter.
pub fn FinePoint.offset_to(self, point: Point) -> (Int, Int) {
  (point.x * @parts - @x, point.y * @parts - @y)
}

pub fn FinePoint.meters_to(self, point: Point) -> F64 {
  (east, north) = @offset_to(point)
  F64(east).hypot(F64(north)) / F64(cm_per_meter * @parts)
}

// In degrees clockwise from north.
pub fn FinePoint.bearing_to(self, point: Point) -> F64 {
  (east, north) = @offset_to(point)
  F64(east).atan2(F64(north)).to_degrees().floor_mod(360.0)
}

pub fn Point.meters_to(self, other: Point) -> F64 { @fine().meters_to(other) }
pub fn Point.bearing_to(self, other: Point) -> F64 { @fine().bearing_to(other) }

// From its nearest point.
pub fn Segment.meters_to(self, point: Point) -> F64 {
  along = Axis { x: @to.x - @from.x, y: @to.y - @from.y }
  if along.measure(point) <= along.measure(@from) { return @from.meters_to(point) }
  if along.measure(point) >= along.measure(@to) { return @to.meters_to(point) }
  left = @left()
  area = F64((left.measure(point) - left.measure(@from)).abs()) / F64(cm_per_meter * cm_per_meter)
  area / @from.meters_to(@to)
}

// The shorter turn from one bearing to another, which is positive to the right.
pub fn turn(from: F64, to: F64) -> F64 { (to - from + 180.0).floor_mod(360.0) - 180.0 }

// Joins the corners in order, and the last to the first.
pub fn outline(corners: [Point]) -> List<Segment> {
  List.filled_by(corners.size, at => Segment {
    from: corners[at],
    to: corners[(at + 1) % corners.size],
  })
}

// Whether the point is inside the closed outline, or on it.
pub fn encloses(edges: [Segment], point: Point) -> Bool {
  spot = Segment { from: point, to: point }
  edges.any(edge => edge.touches(spot)) or edges.count(edge => edge.passes_east_of(point)) % 2 == 1
}

fn Segment.passes_east_of(self, point: Point) -> Bool {
  if (@from.y > point.y) == (@to.y > point.y) { return false }
  left = @left()
  (left.measure(point) > left.measure(@from)) == (@to.y > @from.y)
}

// It's 1 for a point to the left of the segment's line, -1 to its right, and 0 on it.
pub fn Segment.side_of(self, point: Point) -> Int {
  claim result
    == ((@to.x - @from.x) * (point.y - @from.y) - (@to.y - @from.y) * (point.x - @from.x)).sign()

  left = @left()
  Int((left.measure(point) - left.measure(@from)).sign())
}

// Both kinds of `touches` are inline, since `encloses` runs them on every edge of a shore.
pub inline fn Segment.touches(self, other: Segment) -> Bool {
  claim result or are_apart(self, other)

  if @stretch().touches(other) { return true }
  prove every at: Shares { not coincide(self, other, at) } by {
    coincidence_is_touching(self, other, at)
  }

  false
}

// If they don't touch, there's a gap to one side of one of them, or else they lie on one line, and
// have a gap along it.
pub inline fn Stretch.touches(self, edge: Segment) -> Bool {
  not (@has_gap(edge, eastward)
    or @has_gap(edge, northward)
    or @has_gap(edge, edge.left())
    or @has_gap(edge, left_of(@from, @to)))
}

inline fn Stretch.has_gap(self, edge: Segment, axis: Axis) -> Bool {
  @comes_before(edge, axis) or @comes_before(edge, axis.reversed())
}

inline fn Stretch.comes_before(self, edge: Segment, axis: Axis) -> Bool {
  start = min(axis.measure(edge.from), axis.measure(edge.to))
  axis.measure_parts(@from) < start * @from.parts and axis.measure_parts(@to) < start * @to.parts
}

// Whether they have no point in common.
pub spec fn are_apart(one: Segment, other: Segment) -> Bool {
  every at: Shares { not coincide(one, other, at) }
}

// Names a point of each of two segments, as a weighted average of its ends.
spec data Shares { from: Int, to: Int, other_from: Int, other_to: Int }

// Whether those are the same point.
spec fn coincide(one: Segment, other: Segment, at: Shares) -> Bool {
  at.from >= 0
    and at.to >= 0
    and at.other_from >= 0
    and at.other_to >= 0
    and at.from + at.to > 0
    and at.from + at.to == at.other_from + at.other_to
    and at.from * one.from.x + at.to * one.to.x
      == at.other_from * other.from.x + at.other_to * other.to.x
    and at.from * one.from.y + at.to * one.to.y
      == at.other_from * other.from.y + at.other_to * other.to.y
}

proof fn coincidence_is_touching(one: Segment, other: Segment, at: Shares) {
  claim if coincide(one, other, at) { one.stretch().touches(other) }

  // These are the four axes that `touches` tries.
  coincidence_leaves_no_gap(one, other, at, northward)
  coincidence_leaves_no_gap(one, other, at, eastward)
  coincidence_leaves_no_gap(one, other, at, other.left())
  coincidence_leaves_no_gap(one, other, at, one.left())
}

proof fn coincidence_leaves_no_gap(one: Segment, other: Segment, at: Shares, axis: Axis) {
  claim if coincide(one, other, at) { not one.stretch().has_gap(other, axis) }

  coincidence_overlaps(one, other, at, axis)
  coincidence_overlaps(one, other, at, axis.reversed())
}

proof fn coincidence_overlaps(one: Segment, other: Segment, at: Shares, axis: Axis) {
  claim if coincide(one, other, at) { not one.stretch().comes_before(other, axis) }

  if coincide(one, other, at) and one.stretch().comes_before(other, axis) {
    start = min(axis.measure(other.from), axis.measure(other.to))
    on_one = at.from * axis.measure(one.from) + at.to * axis.measure(one.to)
    on_other = at.other_from * axis.measure(other.from) + at.other_to * axis.measure(other.to)

    // One point has one measure.
    prove on_one == on_other

    // But the other's is at least `start`.
    prove on_other >= (at.from + at.to) * start

    // And this one's is less.
    prove on_one < (at.from + at.to) * start
  }
}

// All the beams from a lamp to a stretch of the boat's track. Each runs straight from the lamp to
// the eye.
pub data Fan { lamp: Point, height: Height, stretch: Stretch }

// Whether every beam misses a wall that's `top` meters high. A wall as high as the lamp stops any
// beam that reaches it, even one that rises to the eye.
pub fn Fan.clears(self, wall: Segment, top: Height) -> Bool {
  if top < min(@height, eye_height) { return true }

  // Two flat convex shapes that don't meet have a gap across one of their sides, or else they lie
  // on one line, and have a gap along it.
  @is_boxed_off(wall)
    or @has_gap(wall, top, left_of(@stretch.from, @lamp.fine()))
    or @has_gap(wall, top, wall.left())
    or @has_gap(wall, top, left_of(@stretch.to, @lamp.fine()))
    or @has_gap(wall, top, left_of(@stretch.from, @stretch.to))
    or @has_gap(wall, top, eastward)
    or @has_gap(wall, top, northward)
}

// This settles most walls, and much sooner than the wide arithmetic of a gap does.
inline fn Fan.is_boxed_off(self, wall: Segment) -> Bool {
  (from, to) = (@stretch.from, @stretch.to)
  (west, east) = (min(wall.from.x, wall.to.x), max(wall.from.x, wall.to.x))
  (south, north) = (min(wall.from.y, wall.to.y), max(wall.from.y, wall.to.y))
  (@lamp.x < west and from.x < west * from.parts and to.x < west * to.parts)
    or (@lamp.x > east and from.x > east * from.parts and to.x > east * to.parts)
    or (@lamp.y < south and from.y < south * from.parts and to.y < south * to.parts)
    or (@lamp.y > north and from.y > north * from.parts and to.y > north * to.parts)
}

// A direction to measure along. Its length is arbitrary, which keeps it in whole numbers.
data Axis { x: AxisComponent, y: AxisComponent }
type AxisComponent = Int where -max_component <= it <= max_component

// The largest come from `left_of`, as the difference of two fine coordinates times parts.
const max_component = 2 * max_fine_coordinate * max_parts

const eastward = Axis { x: 1, y: 0 }
const northward = Axis { x: 0, y: 1 }

// Points square to the left of the line from one place to the other.
fn left_of(from: FinePoint, to: FinePoint) -> Axis {
  Axis { x: from.y * to.parts - to.y * from.parts, y: to.x * from.parts - from.x * to.parts }
}

fn Segment.left(self) -> Axis { left_of(@from.fine(), @to.fine()) }

fn Axis.measure(self, point: Point) -> i128 { @measure_parts(point.fine()) }
fn Axis.measure_parts(self, place: FinePoint) -> i128 { i128(@x) * place.x + i128(@y) * place.y }
fn Axis.reversed(self) -> Axis { Axis { x: -@x, y: -@y } }

inline fn Fan.has_gap(self, wall: Segment, top: Height, axis: Axis) -> Bool {
  @falls_short(wall, top, axis) or @falls_short(wall, top, axis.reversed())
}

// Whether, along the axis, all of the fan that's no higher than `top` comes before all of the wall.
inline fn Fan.falls_short(self, wall: Segment, top: Height, axis: Axis) -> Bool {
  start = min(axis.measure(wall.from), axis.measure(wall.to))
  lamp = axis.measure(@lamp) - start
  @beam_falls_short(@stretch.from, top, axis, start, lamp)
    and @beam_falls_short(@stretch.to, top, axis, start, lamp)
}

inline fn Fan.beam_falls_short(
  self,
  end: FinePoint,
  top: Height,
  axis: Axis,
  start: i128,
  lamp: i128,
) -> Bool {
  boat = axis.measure_parts(end) - start * end.parts
  boat < 0
    and (lamp < 0
      or (top < @height and (top - eye_height) * end.parts * lamp + (@height - top) * boat < 0))
}

// Names a point of a fan and a point of a wall, each as a weighted average of its corners. A
// fine point's weight is for each of its parts.
pub spec data Weights { lamp: Int, boat_from: Int, boat_to: Int, wall_from: Int, wall_to: Int }

// Whether those are the same point of the chart, with the beam no higher than `top` there.
pub spec fn strikes(fan: Fan, wall: Segment, top: Int, at: Weights) -> Bool {
  afloat = at.boat_from * fan.stretch.from.parts + at.boat_to * fan.stretch.to.parts
  total = at.lamp + afloat
  at.lamp >= 0
    and at.boat_from >= 0
    and at.boat_to >= 0
    and at.wall_from >= 0
    and at.wall_to >= 0
    and total > 0
    and total == at.wall_from + at.wall_to
    and at.lamp * fan.lamp.x + at.boat_from * fan.stretch.from.x + at.boat_to * fan.stretch.to.x
      == at.wall_from * wall.from.x + at.wall_to * wall.to.x
    and at.lamp * fan.lamp.y + at.boat_from * fan.stretch.from.y + at.boat_to * fan.stretch.to.y
      == at.wall_from * wall.from.y + at.wall_to * wall.to.y
    and at.lamp * fan.height + afloat * 3 <= top * total
}

pub proof fn no_beam_strikes_a_cleared_wall(fan: Fan, wall: Segment, top: Height, at: Weights) {
  claim if fan.clears(wall, top) { not strikes(fan, wall, top, at) }

  gap_separates(fan, wall, top, at, left_of(fan.stretch.from, fan.lamp.fine()))
  gap_separates(fan, wall, top, at, wall.left())
  gap_separates(fan, wall, top, at, left_of(fan.stretch.to, fan.lamp.fine()))
  gap_separates(fan, wall, top, at, left_of(fan.stretch.from, fan.stretch.to))
  gap_separates(fan, wall, top, at, eastward)
  gap_separates(fan, wall, top, at, northward)
}

proof fn gap_separates(fan: Fan, wall: Segment, top: Height, at: Weights, axis: Axis) {
  claim if fan.has_gap(wall, top, axis) { not strikes(fan, wall, top, at) }

  shortfall_separates(fan, wall, top, at, axis)
  shortfall_separates(fan, wall, top, at, axis.reversed())
}

proof fn shortfall_separates(fan: Fan, wall: Segment, top: Height, at: Weights, axis: Axis) {
  claim if fan.falls_short(wall, top, axis) { not strikes(fan, wall, top, at) }

  if fan.falls_short(wall, top, axis) and strikes(fan, wall, top, at) {
    (from, to) = (fan.stretch.from, fan.stretch.to)
    start = min(axis.measure(wall.from), axis.measure(wall.to))
    lamp = axis.measure(fan.lamp) - start
    first = axis.measure_parts(from) - start * from.parts
    last = axis.measure_parts(to) - start * to.parts
    on_beam = at.lamp * axis.measure(fan.lamp)
      + at.boat_from * axis.measure_parts(from)
      + at.boat_to * axis.measure_parts(to)
    on_wall = at.wall_from * axis.measure(wall.from) + at.wall_to * axis.measure(wall.to)
    afloat = at.boat_from * from.parts + at.boat_to * to.parts

    // One point has one measure.
    prove on_beam == on_wall

    // But the wall's is at least `start`.
    prove on_wall >= (at.lamp + afloat) * start
    boat = at.boat_from * first + at.boat_to * last

    // The beam's is less, since these last two terms add up to less than 0.
    prove on_beam == (at.lamp + afloat) * start + at.lamp * lamp + boat

    // If the lamp is past `start`, the low part of the beam is too near the boat for that to tell.
    if lamp >= 0 {
      (margin, rise) = (fan.height - top, top - eye_height)
      prove at.boat_from * (rise * from.parts * lamp + margin * first)
          + at.boat_to * (rise * to.parts * lamp + margin * last)
        < 0
      prove margin * at.lamp * lamp <= rise * afloat * lamp
    }

    prove at.lamp * lamp + boat < 0
  }
}
