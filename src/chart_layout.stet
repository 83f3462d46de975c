// Fits a harbor into the chart's square, and finds room for its labels.
import ./geometry { Coordinate, Point }
import ./harbor { Harbor, Land }

pub const side = 840.0  // In pixels, as is all that's on paper.
const margin = 50.0

pub data Spot { x: F64, y: F64 }
pub type Projection { center: Point, pub readonly pixels_per_meter: F64 }

// Frames the course and the lights, and so all that can come between them. Land may run off the
// edge.
pub fn Projection.new(scene: Harbor) -> Projection {
  var points = scene.course.waypoints.map(waypoint => waypoint.place)
  for light in scene.lights { points.push(light.place) }

  var low = points[0], high = points[0]
  for point in points {
    low = Point { x: min(low.x, point.x), y: min(low.y, point.y) }
    high = Point { x: max(high.x, point.x), y: max(high.y, point.y) }
  }

  // Even a harbor that's a single point gets 100 meters of chart.
  meters = max(F64(max(high.x - low.x, high.y - low.y)) / F64(geometry.cm_per_meter), 100.0)
  Projection {
    center: Point { x: (low.x + high.x) / 2, y: (low.y + high.y) / 2 },
    pixels_per_meter: (side - 2.0 * margin) / meters,
  }
}

pub fn Projection.spot(self, point: Point) -> Spot {
  scale = @pixels_per_meter / F64(geometry.cm_per_meter)
  Spot {
    x: side / 2.0 + scale * F64(point.x - @center.x),
    y: side / 2.0 - scale * F64(point.y - @center.y),
  }
}

fn Projection.point(self, spot: Spot) -> Point? {
  scale = F64(geometry.cm_per_meter) / @pixels_per_meter
  east = try ((spot.x - side / 2.0) * scale).round().to_int()
  north = try ((side / 2.0 - spot.y) * scale).round().to_int()
  Point { x: try Coordinate.of(@center.x + east), y: try Coordinate.of(@center.y + north) }
}

// A free spot for a name, near the middle of the part of the land that's on the chart.
pub fn Projection.inland(self, land: Land, width: F64, taken: [Patch]) -> Spot? {
  var ashore = List<Spot>()
  for row in 2..=58 {
    for column in 4..=56 {
      spot = Spot { x: side * F64(column) / 60.0, y: side * F64(row) / 60.0 }
      if @point(spot) is some(point) and land.holds(point) { ashore.push(spot) }
    }
  }

  x = ashore.sum(spot => spot.x) / F64(ashore.size)
  y = ashore.sum(spot => spot.y) / F64(ashore.size)
  ashore.min_by(spot => {
    name = Patch { center: spot, width, height: 16.0 }
    (name.covers_any(taken), (spot.x - x).hypot(spot.y - y))
  })
}

// A round number of meters, for the grid and the scale bar.
pub fn Projection.grid_step(self) -> Int {
  var power = 1
  loop {
    for step in [power, 2 * power, 5 * power] {
      if F64(step) * @pixels_per_meter >= 70.0 { return step }
    }

    power *= 10
  }
}

pub fn Spot.toward(self, bearing: F64, pixels: F64) -> Spot {
  Spot { x: @x + pixels * bearing.to_radians().sin(), y: @y - pixels * bearing.to_radians().cos() }
}

pub data Patch { center: Spot, width: F64, height: F64 }

fn Patch.overlap(self, other: Patch) -> F64 {
  shared_length(@center.x, @width, other.center.x, other.width)
    * shared_length(@center.y, @height, other.center.y, other.height)
}

fn Patch.covers_any(self, others: [Patch]) -> Bool { others.any(other => @overlap(other) > 0.0) }

fn shared_length(middle: F64, length: F64, other_middle: F64, other_length: F64) -> F64 {
  ((length + other_length) / 2.0 - (middle - other_middle).abs()).clamp(
    0.0,
    min(length, other_length),
  )
}

// Takes the place beside the anchor that covers least of what's taken, and returns its center.
pub fn place_label(edit taken: List<Patch>, anchor: Spot, width: F64, height: F64) -> Spot {
  paper = Patch { center: Spot { x: side / 2.0, y: side / 2.0 }, width: side, height: side }
  sides = [
    (1.0, 0.0),
    (-1.0, 0.0),
    (0.0, -1.0),
    (0.0, 1.0),
    (1.0, -0.7),
    (-1.0, -0.7),
    (1.0, 0.7),
    (-1.0, 0.7),
  ]
  places = sides.map(((right, down)) => Patch {
    center: Spot {
      x: anchor.x + right * (width / 2.0 + 14.0),
      y: anchor.y + down * (height / 2.0 + 14.0),
    },
    width,
    height,
  })

  best = places.min_by(
    place => (taken.sum(other => place.overlap(other)) - 9.0 * place.overlap(paper)).round()
  ) else panic("there are eight places")
  taken.push(best)
  best.center
}

// Takes the wanted place for a question's number, unless that would hide one of the marks, which
// are the lights and the other numbers. Then it takes the nearest free one.
pub fn place_number(edit marks: List<Patch>, edit taken: List<Patch>, wanted: Patch) -> Spot {
  var best = wanted
  if wanted.covers_any(marks) {
    var places = List<Patch>()
    for row in 1..35 {
      for column in 1..35 {
        places.push(Patch {
          ..wanted,
          center: Spot { x: side * F64(column) / 35.0, y: side * F64(row) / 35.0 },
        })
      }
    }

    best = places.min_by(place => {
      distance = (place.center.x - wanted.center.x).hypot(place.center.y - wanted.center.y)
      (place.covers_any(marks), place.covers_any(taken), distance)
    }) else panic("there are places")
  }

  marks.push(best)
  taken.push(best)
  best.center
}
