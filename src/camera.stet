// Where things fall in the view. It's a panorama, so every degree of bearing is equally wide.
import ./animation { Motion }
import ./course { Course }
import ./geometry
import ./reel { Reel }

// The picture spans this many degrees on each side of the bow.
pub const half_view = 60
pub const pixels_per_degree = 10.0
const center = F64(half_view) * pixels_per_degree

const horizon = 340.0
const sky_room = 240.0
const sea_room = 130.0

// Pixels for a slope of one in one. It's three times life, so that far lights clear the horizon.
const vertical_scale = 1720.0

// The y of something `height` meters above the sea. Near things are squeezed to stay in the
// picture.
pub fn level(height: F64, meters_away: F64) -> F64 {
  rise = height - F64(geometry.eye_height)
  room = if rise > 0.0 { sky_room } else { sea_room }
  horizon - room * (rise * vertical_scale / room).atan2(meters_away).sin()
}

pub fn x(degrees_off_bow: F64) -> F64 { center + degrees_off_bow * pixels_per_degree }

// Slides what's drawn by its true bearing, so that the boat's heading is in the center.
pub fn turning(route: Course, film: Reel) -> Motion {
  Motion(route.span(), 1, tick => [x(-route.pose(tick).heading), 0.0]).played(film.scenes)
}

// Angles off the bow go on past a full circle, so a shape may come into the picture some whole
// circles from where it's drawn. Given its left and right ends over time, lists those x offsets.
pub fn laps(extents: [(F64, F64)]) -> List<F64> {
  edge = F64(half_view) + 5.0  // Labels overhang a little.
  var needed = Set<Int>()
  for (left, right) in extents {
    for lap in -whole_circles(edge + right)..=whole_circles(edge - left) { needed.add(lap) }
  }

  needed.map(lap => F64(lap) * 360.0 * pixels_per_degree)
}

fn whole_circles(degrees: F64) -> Int {
  (degrees / 360.0).floor().to_int() else panic("an angle is finite")
}

expect laps([(10.0, 20.0), (350.0, 355.0)]) == [0.0, -3600.0]
expect laps([(100.0, 200.0)]).is_empty()
expect level(3.0, 0.0) == horizon
expect level(5000.0, 0.0) == horizon - sky_room
