// Fits a harbor into the chart's square, and finds room for its labels.
import ./course { Waypoint }
import ./geometry { Coordinate, Point, Segment }
import ./harbor { Harbor, Land }

pub const side = 840.0  // In pixels, as is all that's on paper.
const margin = 50.0

pub data Spot { x: F64, y: F64 }
pub const middle = Spot { x: side / 2.0, y: side / 2.0 }

// For each light, whether it's over a mile from the course, and over three times as far as the
// median light.
pub fn far_lights(harbor: Harbor) -> List<Bool> {
  distances = harbor.lights.map(light => meters_off_course(harbor.course.waypoints, light.place))
  if distances.is_empty() { return [] }
  median = distances.sorted_by(meters => meters)[(distances.size - 1) / 2]
  limit = max(F64(geometry.meters_per_mile), 3.0 * median)
  distances.map(meters => meters > limit + 1e-9)  // Rounding mustn't put a tie over the limit.
}

fn meters_off_course(waypoints: [Waypoint], place: Point) -> F64 {
  var least = F64.infinity()
  for at in 1..waypoints.size {
    leg = Segment { from: waypoints[at - 1].place, to: waypoints[at].place }
    least = min(least, leg.meters_to(place))
  }

  least
}

pub type Projection { pub readonly center: Point, pub readonly pixels_per_meter: F64 }

// Frames the course and the lights that aren't far, and so all that can come between them. Land may
// run off the edge.
pub fn Projection.new(harbor: Harbor) -> Projection {
  var points = harbor.course.waypoints.map(waypoint => waypoint.place)
  for at, is_far in far_lights(harbor) {
    if not is_far { points.push(harbor.lights[at].place) }
  }

  var low = points[0], high = points[0]
  for point in points {
    low = Point { x: min(low.x, point.x), y: min(low.y, point.y) }
    high = Point { x: max(high.x, point.x), y: max(high.y, point.y) }
  }

  // Even a harbor that's a single point gets 100 meters of chart.
  meters = max(F64(max(high.x - low.x, high.y - low.y)) / F64(geometry.cm_per_meter), 100.0)
  Projection {
    center: Point { x: (low.x + high.x) / 2, y: (low.y + high.y) / 2 },
    pixels_per_meter: (side - 2.0 * margin) / meters,
  }
}

pub fn Projection.spot(self, point: Point) -> Spot {
  scale = @pixels_per_meter / F64(geometry.cm_per_meter)
  Spot {
    x: side / 2.0 + scale * F64(point.x - @center.x),
    y: side / 2.0 - scale * F64(point.y - @center.y),
  }
}

fn Projection.point(self, spot: Spot) -> Point? {
  scale = F64(geometry.cm_per_meter) / @pixels_per_meter
  east = try ((spot.x - side / 2.0) * scale).round().to_int()
  north = try ((side / 2.0 - spot.y) * scale).round().to_int()
  Point { x: try Coordinate.of(@center.x + east), y: try Coordinate.of(@center.y + north) }
}

// A free spot for a name, near the middle of the part of the land that's on the chart.
pub fn Projection.inland(self, land: Land, width: F64, taken: [Patch]) -> Spot? {
  var ashore = List<Spot>()
  for row in 2..=58 {
    for column in 4..=56 {
      spot = Spot { x: side * F64(column) / 60.0, y: side * F64(row) / 60.0 }
      if @point(spot) is some(point) and land.holds(point) { ashore.push(spot) }
    }
  }

  x = ashore.sum(spot => spot.x) / F64(ashore.size)
  y = ashore.sum(spot => spot.y) / F64(ashore.size)
  ashore.min_by(spot => {
    name = Patch { center: spot, width, height: 16.0 }
    (name.covers_any(taken), (spot.x - x).hypot(spot.y - y))
  })
}

// A round number of meters, for the grid and the scale bar.
pub fn Projection.grid_step(self) -> Int {
  var power = 1
  loop {
    for step in [power, 2 * power, 5 * power] {
      if F64(step) * @pixels_per_meter >= 70.0 { return step }
    }

    power *= 10
  }
}

pub fn Spot.toward(self, bearing: F64, pixels: F64) -> Spot {
  Spot { x: @x + pixels * bearing.to_radians().sin(), y: @y - pixels * bearing.to_radians().cos() }
}

pub fn Spot.pixels_to(self, other: Spot) -> F64 { (other.x - @x).hypot(other.y - @y) }
pub fn Spot.bearing_to(self, other: Spot) -> F64 { (other.x - @x).atan2(@y - other.y).to_degrees() }

pub data Patch { center: Spot, width: F64, height: F64 }

fn Patch.overlap(self, other: Patch) -> F64 {
  shared_length(@center.x, @width, other.center.x, other.width)
    * shared_length(@center.y, @height, other.center.y, other.height)
}

fn Patch.covered(self, others: [Patch]) -> F64 { others.sum(other => @overlap(other)) }

pub fn Patch.covers_any(self, others: [Patch]) -> Bool {
  others.any(other => @overlap(other) > 0.0)
}

pub fn Patch.nearest_to(self, spot: Spot) -> Spot {
  Spot {
    x: spot.x.clamp(@center.x - @width / 2.0, @center.x + @width / 2.0),
    y: spot.y.clamp(@center.y - @height / 2.0, @center.y + @height / 2.0),
  }
}

fn Patch.is_crossed(self, from: Spot, to: Spot) -> Bool {
  (across, down) = (to.x - from.x, to.y - from.y)
  (x, y) = (2.0 * @center.x - from.x - to.x, 2.0 * @center.y - from.y - to.y)

  // There's no gap between them across the paper, down it, or at right angles to the line.
  x.abs() < @width + across.abs()
    and y.abs() < @height + down.abs()
    and (across * y - down * x).abs() < across.abs() * @height + down.abs() * @width
}

fn shared_length(center: F64, length: F64, other_center: F64, other_length: F64) -> F64 {
  ((length + other_length) / 2.0 - (center - other_center).abs()).clamp(
    0.0,
    min(length, other_length),
  )
}

// Takes the place beside the anchor that covers least of what's taken, of those that are wholly on
// the paper and that `suits` accepts.
pub fn place_beside(
  edit taken: List<Patch>,
  anchor: Spot,
  width: F64,
  height: F64,
  suits: fn(Patch) -> Bool,
) -> Patch? {
  sides = [
    (1.0, 0.0),
    (-1.0, 0.0),
    (0.0, -1.0),
    (0.0, 1.0),
    (1.0, -0.7),
    (-1.0, -0.7),
    (1.0, 0.7),
    (-1.0, 0.7),
  ]
  places = sides.map(((right, down)) => Patch {
    center: Spot {
      x: anchor.x + right * (width / 2.0 + 14.0),
      y: anchor.y + down * (height / 2.0 + 14.0),
    },
    width,
    height,
  })

  best = try places
    .filter(place => place.is_on_paper() and suits(place))
    .min_by(place => place.covered(taken).round())
  taken.push(best)
  best
}

fn Patch.is_on_paper(self) -> Bool {
  2.0 * (@center.x - middle.x).abs() + @width <= side
    and 2.0 * (@center.y - middle.y).abs() + @height <= side
}

// Whether a label is plainly nearer one spot than another, by its edge and by its middle.
pub fn Patch.is_plainly_nearer(self, own: Spot, other: Spot) -> Bool {
  other.pixels_to(@nearest_to(other)) >= 3.0 * own.pixels_to(@nearest_to(own))
    and other.pixels_to(@center) >= 1.5 * own.pixels_to(@center)
}

// Takes the wanted place for a time or a name, unless that would hide one of the marks. Then it
// takes one nearby that doesn't, if the paper has any.
pub fn place_aside(marks: [Patch], edit taken: List<Patch>, wanted: Patch) -> Patch {
  var best = wanted
  if wanted.covers_any(marks) {
    clear = clear_places(wanted, marks).sorted_by(place => wanted.center.pixels_to(place.center))
    best = clear.first_items(40).min_by(place => place.covers_any(taken)) else wanted
  }

  taken.push(best)
  best
}

// Takes the wanted place for a question's number, unless that would hide one of the marks, which
// are the lights, their labels and the other numbers. Then it takes the nearest free one.
pub fn place_number(edit marks: List<Patch>, edit taken: List<Patch>, wanted: Patch) -> Spot {
  var best = wanted
  if wanted.covers_any(marks) {
    best = all_places(wanted, 24.0, 24.0, coarse).min_by(place => {
      // Its line may have to cross a light, but had better go round a label, which is wider.
      detour = marks.sum(mark => if mark.is_crossed(wanted.center, place.center) {
        2.0 * mark.width
      } else {
        0.0
      })

      (
        place.covers_any(marks),
        place.covers_any(taken),
        wanted.center.pixels_to(place.center) + detour,
      )
    }) else panic("there are places")
  }

  marks.push(best)
  taken.push(best)
  best.center
}

// The spot that's farthest from all that's taken, and from the paper's edge.
pub fn clearest(spots: [Spot], taken: [Patch]) -> Spot {
  spots.max_by(spot => {
    var room = min(min(spot.x, side - spot.x), min(spot.y, side - spot.y))
    for patch in taken { room = min(room, spot.pixels_to(patch.nearest_to(spot))) }
    room
  }) else panic("there's a spot")
}

// A boxed label, with a line to it from what it names.
pub data Callout { anchor: Spot, box: Patch, end: Spot }

fn Callout.new(wanted: Patch, center: Spot) -> Callout {
  box = Patch { ..wanted, center }
  Callout { anchor: wanted.center, box, end: box.nearest_to(wanted.center) }
}

fn Patch.spaced(self) -> Patch { Patch { ..self, width: @width + 8.0, height: @height + 8.0 } }

// Takes a free place for each box, which is wanted at its anchor. An early box may be in the way of
// a later one's line, so each is placed again once the others are there.
pub fn place_boxes(
  edit marks: List<Patch>,
  edit taken: List<Patch>,
  wanted: [Patch],
) -> List<Callout> {
  var callouts = List<Callout>()
  for next in wanted {
    callouts.push(
      clear_callout(marks, taken, callouts, next) else squeezed_callout(marks, callouts, next)
    )
  }

  for next in wanted + wanted {
    earlier = callouts.remove(0)
    callouts.push(clear_callout(marks, taken, callouts, next) else earlier)
  }

  for callout in callouts {
    marks.push(callout.box.spaced())
    taken.push(callout.box.spaced())
    taken.append(callout.line_patches())
  }

  callouts
}

fn clear_callout(marks: [Patch], taken: [Patch], others: [Callout], wanted: Patch) -> Callout? {
  occupied = others.map(other => other.box.spaced()) + marks
  best = try clear_places(wanted.spaced(), occupied).min_by(place => {
    (place.covered(taken), Callout(wanted, place.center).tangle(marks, others))
  })

  Callout(wanted, best.center)
}

// With no room left, a box overlaps other boxes before it hides a mark.
fn squeezed_callout(marks: [Patch], others: [Callout], wanted: Patch) -> Callout {
  boxes = others.map(other => other.box)
  best = all_places(wanted, wanted.width / 2.0, wanted.height / 2.0, coarse).min_by(place => {
    (place.covered(marks), place.covered(boxes), wanted.center.pixels_to(place.center))
  }) else panic("there are places")

  Callout(wanted, best.center)
}

// How hard its line is to follow. That's its length, and so many pixels more for all that it meets.
// It may have to start inside a neighbor's mark, but it can lead away from that.
fn Callout.tangle(self, marks: [Patch], others: [Callout]) -> F64 {
  over_marks = marks.count(mark => mark.is_crossed(@anchor, @end) and @leads_toward(mark.center))
  over_boxes = others.count(other => {
    other.box.spaced().is_crossed(@anchor, @end)
      or @box.spaced().is_crossed(other.anchor, other.end)
  })

  over_lines = others.count(other => @separates_ends_of(other) and other.separates_ends_of(self))
  surroundings = Patch { ..@box, width: @box.width + 32.0, height: @box.height + 32.0 }
  near_marks = marks.count(mark => surroundings.overlap(mark) > 0.0)
  @anchor.pixels_to(@end)
    + F64(400 * (over_marks + over_boxes) + 100 * over_lines + 50 * near_marks)
}

fn Callout.leads_toward(self, spot: Spot) -> Bool {
  (@end.x - @anchor.x) * (spot.x - @anchor.x) + (@end.y - @anchor.y) * (spot.y - @anchor.y) > 0.0
}

fn Callout.separates_ends_of(self, other: Callout) -> Bool {
  @leftward(other.anchor) * @leftward(other.end) < 0.0
}

fn Callout.leftward(self, spot: Spot) -> F64 {
  (@end.y - @anchor.y) * (spot.x - @anchor.x) - (@end.x - @anchor.x) * (spot.y - @anchor.y)
}

// What its line covers, for later words to keep off.
fn Callout.line_patches(self) -> List<Patch> {
  var patches = List<Patch>(), out = 0.0
  while out < @anchor.pixels_to(@end) {
    patches.push(Patch {
      center: @anchor.toward(@anchor.bearing_to(@end), out),
      width: 8.0,
      height: 8.0,
    })

    out += 16.0
  }

  patches
}

// The steps of a grid across the paper. A fine one finds the gaps in a crowded chart.
const coarse = 33
const fine = 132

fn clear_places(patch: Patch, marks: [Patch]) -> List<Patch> {
  for steps in [coarse, fine] {
    var clear = List<Patch>()
    for row in all_places(patch, patch.width / 2.0, patch.height / 2.0, steps).chunks(steps + 1) {
      in_row = marks.filter(
        mark => 2.0 * (mark.center.y - row[0].center.y).abs() < mark.height + patch.height
      )
      clear.append(row.filter(place => not place.covers_any(in_row)))
    }

    if not clear.is_empty() { return clear }
  }

  []
}

// The patch at each point of a grid, which keeps so far from the paper's sides and from its ends.
fn all_places(patch: Patch, left: F64, top: F64, steps: Int) -> List<Patch> {
  var places = List<Patch>()
  for row in 0..=steps {
    for column in 0..=steps {
      x = left + (side - 2.0 * left) * F64(column) / F64(steps)
      y = top + (side - 2.0 * top) * F64(row) / F64(steps)
      places.push(Patch { ..patch, center: Spot { x, y } })
    }
  }

  places
}
