// The chart's square of paper: how a harbor is fitted into it, its inks, and places on it.
import markup
import ./animation { numbers }
import ./course { Waypoint }
import ./geometry { Coordinate, Point, Segment }
import ./harbor { Color, Harbor, Land }

pub const side = 840.0  // In pixels, as is all that's on paper.
const margin = 50.0

pub data Spot { x: F64, y: F64 }
pub const middle = Spot { x: side / 2.0, y: side / 2.0 }

pub const course_ink = "#a02c8c"

// A white light is drawn in yellow, as on a real chart.
pub table ink(color: Color) -> Str {
  :white  => "#f2c811"
  :red    => "#dc3128"
  :green  => "#12a150"
  :yellow => "#f08c00"
}

// For each light, whether it's over a mile from the course, and over three times as far as the
// median light.
pub fn far_lights(harbor: Harbor) -> List<Bool> {
  distances = harbor.lights.map(light => meters_off_course(harbor.course.waypoints, light.place))
  if distances.is_empty() { return [] }
  median = distances.sorted_by(meters => meters)[(distances.size - 1) / 2]
  limit = max(F64(geometry.meters_per_mile), 3.0 * median)
  distances.map(meters => meters > limit + 1e-9)  // Rounding mustn't put a tie over the limit.
}

fn meters_off_course(waypoints: [Waypoint], place: Point) -> F64 {
  var least = F64.infinity()
  for at in 1..waypoints.size {
    leg = Segment { from: waypoints[at - 1].place, to: waypoints[at].place }
    least = min(least, leg.meters_to(place))
  }

  least
}

pub type Projection { pub readonly center: Point, pub readonly pixels_per_meter: F64 }

// Frames the course and the lights that aren't far, and so all that can come between them. Land may
// run off the edge.
pub fn Projection.new(harbor: Harbor) -> Projection {
  var points = harbor.course.waypoints.map(waypoint => waypoint.place)
  for at, is_far in far_lights(harbor) {
    if not is_far { points.push(harbor.lights[at].place) }
  }

  var low = points[0], high = points[0]
  for point in points {
    low = Point { x: min(low.x, point.x), y: min(low.y, point.y) }
    high = Point { x: max(high.x, point.x), y: max(high.y, point.y) }
  }

  // Even a harbor that's a single point gets 100 meters of chart.
  meters = max(F64(max(high.x - low.x, high.y - low.y)) / F64(geometry.cm_per_meter), 100.0)
  Projection {
    center: Point { x: (low.x + high.x) / 2, y: (low.y + high.y) / 2 },
    pixels_per_meter: (side - 2.0 * margin) / meters,
  }
}

pub fn Projection.spot(self, point: Point) -> Spot {
  scale = @pixels_per_meter / F64(geometry.cm_per_meter)
  Spot {
    x: side / 2.0 + scale * F64(point.x - @center.x),
    y: side / 2.0 - scale * F64(point.y - @center.y),
  }
}

fn Projection.point(self, spot: Spot) -> Point? {
  scale = F64(geometry.cm_per_meter) / @pixels_per_meter
  east = try ((spot.x - side / 2.0) * scale).round().to_int()
  north = try ((side / 2.0 - spot.y) * scale).round().to_int()
  Point { x: try Coordinate.of(@center.x + east), y: try Coordinate.of(@center.y + north) }
}

// The spots of a grid that are on the land. It keeps far enough from the paper's edges for a name.
pub fn Projection.spots_ashore(self, land: Land) -> List<Spot> {
  var ashore = List<Spot>()
  for row in 2..=58 {
    for column in 4..=56 {
      spot = Spot { x: side * F64(column) / 60.0, y: side * F64(row) / 60.0 }
      if @point(spot) is some(point) and land.holds(point) { ashore.push(spot) }
    }
  }

  ashore
}

// A round number of meters, for the grid and the scale bar.
pub fn Projection.grid_step(self) -> Int {
  var power = 1
  loop {
    for step in [power, 2 * power, 5 * power] {
      if F64(step) * @pixels_per_meter >= 70.0 { return step }
    }

    power *= 10
  }
}

pub fn Spot.toward(self, bearing: F64, pixels: F64) -> Spot {
  Spot { x: @x + pixels * bearing.to_radians().sin(), y: @y - pixels * bearing.to_radians().cos() }
}

pub fn Spot.pixels_to(self, other: Spot) -> F64 { (other.x - @x).hypot(other.y - @y) }
pub fn Spot.bearing_to(self, other: Spot) -> F64 { (other.x - @x).atan2(@y - other.y).to_degrees() }

pub fn pair(spot: Spot) -> Text { numbers([spot.x, spot.y]) }

pub fn placed(spot: Spot, content: Html) -> Html {
  "\n<g transform='translate({pair(spot)})'>{content}</g>"
}

pub data Patch { center: Spot, width: F64, height: F64 }

pub fn Patch.grown(self, border: F64) -> Patch {
  Patch { ..self, width: @width + 2.0 * border, height: @height + 2.0 * border }
}

pub fn Patch.is_on_paper(self) -> Bool {
  2.0 * (@center.x - middle.x).abs() + @width <= side
    and 2.0 * (@center.y - middle.y).abs() + @height <= side
}

pub fn Patch.overlap(self, other: Patch) -> F64 {
  shared_length(@center.x, @width, other.center.x, other.width)
    * shared_length(@center.y, @height, other.center.y, other.height)
}

pub fn Patch.covered(self, others: [Patch]) -> F64 { others.sum(other => @overlap(other)) }

pub fn Patch.covers_any(self, others: [Patch]) -> Bool {
  others.any(other => @overlap(other) > 0.0)
}

pub fn Patch.nearest_to(self, spot: Spot) -> Spot {
  Spot {
    x: spot.x.clamp(@center.x - @width / 2.0, @center.x + @width / 2.0),
    y: spot.y.clamp(@center.y - @height / 2.0, @center.y + @height / 2.0),
  }
}

pub fn Patch.is_crossed(self, from: Spot, to: Spot) -> Bool {
  (across, down) = (to.x - from.x, to.y - from.y)
  (x, y) = (2.0 * @center.x - from.x - to.x, 2.0 * @center.y - from.y - to.y)

  // There's no gap between them across the paper, down it, or at right angles to the line.
  x.abs() < @width + across.abs()
    and y.abs() < @height + down.abs()
    and (across * y - down * x).abs() < across.abs() * @height + down.abs() * @width
}

fn shared_length(center: F64, length: F64, other_center: F64, other_length: F64) -> F64 {
  ((length + other_length) / 2.0 - (center - other_center).abs()).clamp(
    0.0,
    min(length, other_length),
  )
}
