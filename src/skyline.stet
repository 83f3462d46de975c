// Draws land as a silhouette. It spans just the bearings that its shore does, so a light goes out
// as the land reaches it. Its hills are invented, and never rise above its charted height.
import markup
import math { pi }
import ./animation { Motion }
import ./camera
import ./course { Course }
import ./fog { Fog }
import ./geometry { Point, Position }
import ./harbor { Harbor, Land }
import ./reel { Reel }

const degrees_per_column = 2.0

// One headland sliding past another makes a column jump, which no number of keyframes would smooth.
const finest_step = 20

// The shape has a land's corners over the passage, and is drawn again at each of the laps.
pub type Silhouette { pub readonly land: Land, shape: Motion, laps: List<F64> }

pub fn silhouettes(scene: Harbor) -> List<Silhouette> {
  scene.lands.map(land => silhouette(scene, land))
}

// The y of the skyline as it's drawn, which is straight between columns and between keyframes.
// Beyond the land's end, it's the y of that end.
pub fn Silhouette.top(self, tick: Int, bearing: F64) -> F64 {
  values = @shape.at(tick)
  last = values.size / 2 - 2
  middle = (values[0] + values[last]) / 2.0 / camera.pixels_per_degree
  x = (middle + geometry.turn(middle, bearing)) * camera.pixels_per_degree
  if x <= values[0] { return values[1] }
  for at in 2..=last by 2 {
    if x <= values[at] {
      share = (x - values[at - 2]) / (values[at] - values[at - 2])
      return values[at - 1] + share * (values[at + 1] - values[at - 1])
    }
  }

  values[last + 1]
}

pub fn draw(scene: Harbor, film: Reel, lands: [Silhouette]) -> Html {
  layers = List.filled_by(lands.size, index => layer(scene, film, lands[index], index))
  camera.turning(scene.course, film)
    .transform("translate", "<g style='isolation:isolate'>{layers}</g>")
}

// Land looms up in the fog's color, and then darkens as it's seen more clearly. Where two lands
// overlap, the darker is the nearer, so they never need sorting.
fn layer(scene: Harbor, film: Reel, outline: Silhouette, index: Int) -> Html {
  land = outline.land
  shapes = animation.repeated(
    "silhouette",
    index,
    outline.laps,
    outline.shape.played(film.clips).polygon(),
  )
  looming = Motion(scene.course.span(), 1, tick => [min(6.0 * clarity(scene, land, tick), 1.0)])
  darkening = Motion(scene.course.span(), 1, tick => [clarity(scene, land, tick)])
  shade = darkening.played(film.clips).fade(animation.copy_of("land", index))
  painted: Html = """
    <g fill='#2b3950'><g id='land-{index}'>{shapes}</g></g>
    <g fill='#01030a'>{shade}</g>
    """
  "<g style='mix-blend-mode:darken'>{looming.played(film.clips).fade(painted)}</g>"
}

fn clarity(scene: Harbor, land: Land, tick: Int) -> F64 {
  scene.fog.transmission(nearest(land, scene.course.pose(tick).place))
}

fn silhouette(scene: Harbor, land: Land) -> Silhouette {
  route = scene.course
  spreads = bearings_spanned(route, land)
  widest = spreads.map(spread => spread.right - spread.left).max() else panic("a course has poses")
  columns = 16 + ((widest / degrees_per_column).ceil().to_int() else panic("an angle is finite"))

  // The ends are followed to the tick, since they're where lights go out.
  ends = Motion(route.span(), 1, tick => [
    spreads[tick].left * camera.pixels_per_degree,
    spreads[tick].right * camera.pixels_per_degree,
  ])
  shape = ends.detailed(
    finest_step,
    tick => corners(land, scene.fog, route.pose(tick).place, spreads[tick], columns),
  )
  off_bow = List.filled_by(spreads.size, tick => {
    heading = route.pose(tick).heading
    (spreads[tick].left - heading, spreads[tick].right - heading)
  })

  Silhouette { land, shape, laps: camera.laps(off_bow) }
}

// Like a heading, these bearings go on past north and never jump.
data Spread { left: F64, right: F64 }

fn bearings_spanned(route: Course, land: Land) -> List<Spread> {
  var spreads = List<Spread>(), first_corner = 0.0
  for pose in route.poses {
    first_corner += geometry.turn(first_corner, pose.place.bearing_to(land.shore[0].from))
    var bearing = first_corner, left = first_corner, right = first_corner
    for edge in land.shore {
      bearing += geometry.turn(bearing, pose.place.bearing_to(edge.to))
      left = min(left, bearing)
      right = max(right, bearing)
    }

    spreads.push(Spread { left, right })
  }

  spreads
}

// Goes along the skyline from left to right, and back along the waterline.
fn corners(land: Land, weather: Fog, boat: Position, spread: Spread, columns: Int) -> List<F64> {
  shore = land.shore.map(edge => (offset(boat, edge.from), offset(boat, edge.to)))
  var skyline = List<F64>(), waterline = List<F64>()
  for column in 0..=columns {
    // Columns crowd toward each end to round it off, and stop a hair short of only grazing it.
    across = 0.5 - 0.49999 * (pi * F64(column) / F64(columns)).cos()
    bearing = spread.left + (spread.right - spread.left) * across
    (top, foot) = profile(land, shore, weather, boat, bearing)
    skyline.extend([bearing * camera.pixels_per_degree, top])
    waterline.extend([foot, bearing * camera.pixels_per_degree])
  }

  skyline + waterline.reversed()
}

// The y of the land's top and of its foot on one bearing. Land is higher where it's deeper.
fn profile(
  land: Land,
  shore: [(Meters, Meters)],
  weather: Fog,
  boat: Position,
  bearing: F64,
) -> (F64, F64) {
  ahead = Meters { east: bearing.to_radians().sin(), north: bearing.to_radians().cos() }
  crossings =
    shore.filter_map(((from, to)) => crossing(from, to, ahead)).sorted_by(meters => meters)
  foot = camera.level(0.0, crossings.first() else F64.infinity())
  origin = offset(boat, Point { x: 0, y: 0 })
  slope_length = 4.0 * F64(land.height)
  var top = foot
  for at in 1..crossings.size by 2 {
    depth = crossings[at] - crossings[at - 1]
    crest = crossings[at - 1] + min(depth / 2.0, slope_length)
    share = (1.0 - (-depth / slope_length).exp()).sqrt()
      * hilliness(crest * ahead.east - origin.east, crest * ahead.north - origin.north)
    rise = foot - camera.level(F64(land.height) * share, crest)
    top = min(top, foot - rise * share_out_of_fog(weather, crossings[at - 1]))
  }

  (top, foot)
}

// A land has one shade, which is that of its nearest point, so its far parts taper into the fog.
// They start to at 60% of the visibility, as `looming` starts to fade, and are gone at its limit.
fn share_out_of_fog(weather: Fog, meters: F64) -> F64 {
  visibility = F64(fog.in_cm(weather.visibility)) / F64(geometry.cm_per_meter)
  ((1.0 - meters / visibility) / 0.4).clamp(0.0, 1.0)
}

fn hilliness(east: F64, north: F64) -> F64 {
  0.84 + 0.1 * (east / 110.0 + north / 170.0).sin() + 0.06 * (east / 47.0 - north / 61.0).sin()
}

data Meters { east: F64, north: F64 }

fn offset(from: Position, to: Point) -> Meters {
  (east, north) = from.offset_to(to)
  scale = F64(geometry.cm_per_meter * from.parts)
  Meters { east: F64(east) / scale, north: F64(north) / scale }
}

fn Meters.cross(self, other: Meters) -> F64 { @east * other.north - @north * other.east }

// How far off a line of sight crosses an edge, if it does.
fn crossing(from: Meters, to: Meters, ahead: Meters) -> F64? {
  if (ahead.cross(from) > 0.0) == (ahead.cross(to) > 0.0) { return none }
  meters = from.cross(to) / (ahead.cross(to) - ahead.cross(from))
  if meters > 0.0 { meters } else { none }
}

fn nearest(land: Land, boat: Position) -> F64 {
  var least = F64.infinity()
  for edge in land.shore { least = min(least, edge.meters_to(boat.rounded())) }
  least
}
