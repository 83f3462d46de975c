// Draws land as a silhouette. It spans just the bearings that its shore does, so a light goes out
// as the land reaches it. Its hills are invented, and never rise above its charted height.
import markup
import math { pi }
import ./animation { Motion }
import ./camera
import ./course { Course }
import ./fog { Fog }
import ./geometry { Fan, FinePoint, Point, Segment }
import ./harbor { Harbor, Land }
import ./reel { Reel }
import ./skyline_columns { Column, Columns }

const degrees_per_column = 2.0
const extra_columns = 17  // Even a narrow land needs enough to round off its ends.

pub type Silhouette { pub readonly land: Land, parts: List<Part> }

// The land behind a run of its shore. It's drawn again at each of the laps.
type Part { shore: List<Segment>, columns: Columns, laps: List<F64> }

pub fn silhouettes(harbor: Harbor) -> List<Silhouette> {
  List.filled_by(harbor.lands.size, index => Silhouette {
    land: harbor.lands[index],
    parts: runs_of_shore(harbor.lands, index).map(run => part_of(harbor, harbor.lands[index], run)),
  })
}

// The y of the skyline that a beacon stands on. That's of the part that its beam passes over, since
// another may rise far behind it.
pub fn Silhouette.top(self, tick: Int, bearing: F64, beam: Fan) -> F64? {
  @parts
    .filter_map(drawn => {
      if drawn.shore.all(edge => beam.clears(edge, geometry.any_height)) { return none }
      drawn.columns.top(tick, bearing)
    })
    .min()
}

// Land looms up in the fog's color. It all does so as one, or a far land would show through a near.
pub fn draw(harbor: Harbor, film: Reel, lands: [Silhouette]) -> Html {
  var layers = List<Html>()
  for index, outline in lands {
    drawn = List.filled_by(outline.parts.size, at => layer(film, outline.parts[at], [index, at]))
    layers.push("<g id='land-{index}'>{drawn}</g>")
  }

  looming = Motion(harbor.course.span(), 1, tick => {
    [min(6.0 * harbor.fog.transmission(nearest(harbor.lands, harbor.course.pose(tick).place)), 1.0)]
  })

  faded = looming.played(film.scenes).fade("<g style='isolation:isolate'>{layers}</g>")
  camera.turning(harbor.course, film).transform("translate", faded)
}

// Each column is shaded by its own distance. So where two parts overlap, the darker is the nearer,
// and they never need sorting.
fn layer(film: Reel, drawn: Part, indexes: [Int]) -> Html {
  gradient = animation.id("shade", indexes)
  outline = drawn.columns.outline().played(film.scenes).polygon()
  shapes = animation.repeated("silhouette", indexes, drawn.laps, outline)
  shades = drawn.columns.shades()
  stops = List.filled_by(shades.size, column => {
    shades[column].played(film.scenes).stop(share_across(column, shades.size), "#01030a")
  })

  """
    <linearGradient id='{gradient}'>{stops}</linearGradient>
    <g style='mix-blend-mode:darken'>
    <g fill='#2b3950'><g id='{animation.id("land", indexes)}'>{shapes}</g></g>
    <g fill='url(#{gradient})'>{animation.copy_of("land", indexes)}</g></g>
    """
}

// Even in the clearest air, land pales enough with distance to tell the nearer from the farther.
fn shade(weather: Fog, meters: F64) -> F64 {
  min(weather.transmission(meters), 0.3 + 0.7 / (1.0 + meters / 1000.0))
}

// The edges of a shore from `start` up to, but not including, `end`.
data Run { start: Int, end: Int }

// An island may be behind a mole and in front of the same coast, which one shade couldn't show. So
// the shore is cut wherever it has gone halfway round a point of another land. No line of sight can
// then find that land between two points of one run.
fn runs_of_shore(lands: [Land], index: Int) -> List<Run> {
  shore = lands[index].shore
  var landmarks = List<FinePoint>()
  for other, land in lands {
    if other == index { continue }
    for edge in land.shore {
      // A causeway may have both of its ends on this land.
      halfway = Point { x: (edge.from.x + edge.to.x) / 2, y: (edge.from.y + edge.to.y) / 2 }
      for point in [edge.from, halfway] {
        if not lands[index].holds(point) { landmarks.push(point.fine()) }
      }
    }
  }

  var runs = List<Run>(), start = 0
  while start < shore.size {
    var end = shore.size
    for landmark in landmarks {
      end = start + edges_within_half_circle(shore[start..end], landmark)
    }

    runs.push(Run { start, end })
    start = end
  }

  runs
}

fn edges_within_half_circle(edges: [Segment], from: FinePoint) -> Int {
  var spread = Spread(from.bearing_to(edges[0].from))
  for count, edge in edges {
    spread.extend(from.bearing_to(edge.to))
    if count > 0 and spread.right - spread.left >= 180.0 { return count }
  }

  edges.size
}

fn part_of(harbor: Harbor, land: Land, run: Run) -> Part {
  route = harbor.course
  shore = land.shore[run.start..run.end]
  spreads = bearings_spanned(route, shore)
  widest = spreads.map(spread => spread.right - spread.left).max() else panic("a course has poses")
  count =
    extra_columns + ((widest / degrees_per_column).ceil().to_int() else panic("an angle is finite"))

  // The ends are followed to the tick, since they're where lights go out.
  ends = Motion(route.span(), 1, tick => [
    spreads[tick].left * camera.pixels_per_degree,
    spreads[tick].right * camera.pixels_per_degree,
  ])
  columns = Columns(ends, count, tick => {
    columns_seen(land, run, harbor.fog, route.pose(tick).place, spreads[tick], count)
  })

  off_bow = List.filled_by(spreads.size, tick => {
    heading = route.pose(tick).heading
    (spreads[tick].left - heading, spreads[tick].right - heading)
  })

  Part { shore, columns, laps: camera.laps(off_bow) }
}

// The bearings that a run of shore has covered, and that of its last corner. Like a heading, they
// go on past north and never jump.
data Spread { left: F64, right: F64, last: F64 }

fn Spread.new(bearing: F64) -> Spread { Spread { left: bearing, right: bearing, last: bearing } }

fn Spread.extend(edit self, bearing: F64) {
  @last += geometry.turn(@last, bearing)
  @left = min(@left, @last)
  @right = max(@right, @last)
}

fn bearings_spanned(route: Course, edges: [Segment]) -> List<Spread> {
  var spreads = List<Spread>(), first_corner = 0.0
  for pose in route.poses {
    first_corner += geometry.turn(first_corner, pose.place.bearing_to(edges[0].from))
    var spread = Spread(first_corner)
    for edge in edges { spread.extend(pose.place.bearing_to(edge.to)) }
    spreads.push(spread)
  }

  spreads
}

// Columns crowd toward each end to round it off, and stop a hair short of only grazing it.
fn share_across(column: Int, count: Int) -> F64 {
  0.5 - 0.49999 * (pi * F64(column) / F64(count - 1)).cos()
}

// The run's columns as they're seen from the boat, from left to right.
fn columns_seen(
  land: Land,
  run: Run,
  weather: Fog,
  boat: FinePoint,
  spread: Spread,
  count: Int,
) -> List<Column> {
  shore = List.filled_by(land.shore.size, at => Edge {
    from: offset(boat, land.shore[at].from),
    to: offset(boat, land.shore[at].to),
    is_in_run: run.start <= at < run.end,
  })

  List.filled_by(count, column => {
    bearing = spread.left + (spread.right - spread.left) * share_across(column, count)
    column_on(land, shore, weather, boat, bearing)
  })
}

// An edge of a shore, as it lies from the boat.
data Edge { from: Meters, to: Meters, is_in_run: Bool }

// The column on one bearing, for the land that the line of sight enters or leaves by the run. Land
// is higher where it's deeper.
fn column_on(land: Land, shore: [Edge], weather: Fog, boat: FinePoint, bearing: F64) -> Column {
  ahead = Meters { east: bearing.to_radians().sin(), north: bearing.to_radians().cos() }
  crossings = shore
    .filter_map(edge => (try crossing(edge.from, edge.to, ahead), edge.is_in_run))
    .sorted_by(found => found.0)
  var ashore = List<(F64, F64)>()
  for at in 1..crossings.size by 2 {
    if crossings[at - 1].1 or crossings[at].1 {
      ashore.push((crossings[at - 1].0, crossings[at].0))
    }
  }

  meters = ashore.first()?.0 else F64.infinity()
  foot = camera.level(0.0, meters)
  origin = offset(boat, Point { x: 0, y: 0 })
  slope_length = 4.0 * F64(land.height)
  var top = foot
  for (near, far) in ashore {
    depth = far - near
    crest = near + min(depth / 2.0, slope_length)
    share = (1.0 - (-depth / slope_length).exp()).sqrt()
      * hilliness(crest * ahead.east - origin.east, crest * ahead.north - origin.north)
    rise = foot - camera.level(F64(land.height) * share, crest)
    top = min(top, foot - rise * share_out_of_fog(weather, near))
  }

  Column { x: bearing * camera.pixels_per_degree, top, foot, shade: shade(weather, meters) }
}

// Far land tapers into the fog, since near land keeps it from fading away.
// It starts to at 60% of the visibility, as `looming` starts to fade, and is gone at its limit.
fn share_out_of_fog(weather: Fog, meters: F64) -> F64 {
  visibility = F64(fog.in_cm(weather.visibility)) / F64(geometry.cm_per_meter)
  ((1.0 - meters / visibility) / 0.4).clamp(0.0, 1.0)
}

fn hilliness(east: F64, north: F64) -> F64 {
  0.84 + 0.1 * (east / 110.0 + north / 170.0).sin() + 0.06 * (east / 47.0 - north / 61.0).sin()
}

data Meters { east: F64, north: F64 }

fn offset(from: FinePoint, to: Point) -> Meters {
  (east, north) = from.offset_to(to)
  scale = F64(geometry.cm_per_meter * from.parts)
  Meters { east: F64(east) / scale, north: F64(north) / scale }
}

fn Meters.cross(self, other: Meters) -> F64 { @east * other.north - @north * other.east }

// How far off a line of sight crosses an edge, if it does.
fn crossing(from: Meters, to: Meters, ahead: Meters) -> F64? {
  if (ahead.cross(from) > 0.0) == (ahead.cross(to) > 0.0) { return none }
  meters = from.cross(to) / (ahead.cross(to) - ahead.cross(from))
  if meters > 0.0 { meters } else { none }
}

fn nearest(lands: [Land], boat: FinePoint) -> F64 {
  place = boat.rounded()
  var least = F64.infinity()
  for land in lands {
    for edge in land.shore { least = min(least, edge.meters_to(place)) }
  }

  least
}
