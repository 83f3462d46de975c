// Fits a harbor into the chart's square, and finds room for its labels.
import ./geometry { Point }
import ./harbor { Harbor }

pub const side = 840.0  // In pixels, as is all that's on paper.
const margin = 50.0

pub data Spot { x: F64, y: F64 }
pub type Projection { center: Point, pub readonly pixels_per_meter: F64 }

pub fn Projection.new(scene: Harbor) -> Projection {
  var points = scene.course.waypoints.map(waypoint => waypoint.place)
  for light in scene.lights { points.push(light.place) }
  for land in scene.lands { points.append(land.shore.map(edge => edge.from)) }

  var low = points[0], high = points[0]
  for point in points {
    low = Point { x: min(low.x, point.x), y: min(low.y, point.y) }
    high = Point { x: max(high.x, point.x), y: max(high.y, point.y) }
  }

  // Even a harbor that's a single point gets 100 meters of chart.
  meters = max(F64(max(high.x - low.x, high.y - low.y)) / F64(geometry.cm_per_meter), 100.0)
  Projection {
    center: Point { x: (low.x + high.x) / 2, y: (low.y + high.y) / 2 },
    pixels_per_meter: (side - 2.0 * margin) / meters,
  }
}

pub fn Projection.spot(self, point: Point) -> Spot {
  scale = @pixels_per_meter / F64(geometry.cm_per_meter)
  Spot {
    x: side / 2.0 + scale * F64(point.x - @center.x),
    y: side / 2.0 - scale * F64(point.y - @center.y),
  }
}

// A round number of meters, for the grid and the scale bar.
pub fn Projection.grid_step(self) -> Int {
  var power = 1
  loop {
    for step in [power, 2 * power, 5 * power] {
      if F64(step) * @pixels_per_meter >= 70.0 { return step }
    }

    power *= 10
  }
}

pub fn Spot.toward(self, bearing: F64, pixels: F64) -> Spot {
  Spot { x: @x + pixels * bearing.to_radians().sin(), y: @y - pixels * bearing.to_radians().cos() }
}

pub data Patch { center: Spot, width: F64, height: F64 }

fn Patch.overlap(self, other: Patch) -> F64 {
  shared_length(@center.x, @width, other.center.x, other.width)
    * shared_length(@center.y, @height, other.center.y, other.height)
}

fn shared_length(middle: F64, length: F64, other_middle: F64, other_length: F64) -> F64 {
  ((length + other_length) / 2.0 - (middle - other_middle).abs()).clamp(
    0.0,
    min(length, other_length),
  )
}

// Takes the place beside the anchor that covers least of what's taken, and returns its center.
pub fn place_label(edit taken: List<Patch>, anchor: Spot, width: F64, height: F64) -> Spot {
  paper = Patch { center: Spot { x: side / 2.0, y: side / 2.0 }, width: side, height: side }
  sides = [
    (1.0, 0.0),
    (-1.0, 0.0),
    (0.0, -1.0),
    (0.0, 1.0),
    (1.0, -0.7),
    (-1.0, -0.7),
    (1.0, 0.7),
    (-1.0, 0.7),
  ]
  places = sides.map(((right, down)) => Patch {
    center: Spot {
      x: anchor.x + right * (width / 2.0 + 14.0),
      y: anchor.y + down * (height / 2.0 + 14.0),
    },
    width,
    height,
  })

  best = places.min_by(
    place => (taken.sum(other => place.overlap(other)) - 9.0 * place.overlap(paper)).round()
  ) else panic("there are eight places")
  taken.push(best)
  best.center
}
