// Works out what can be seen from the deck. The pictures and the quiz all go by its answers.
import ./camera
import ./course { Pose }
import ./fog
import ./geometry { Fan, FinePoint, Height, Segment, Stretch, Weights, any_height }
import ./harbor { Bearing, Color, Harbor, Land, Light, full_circle }
import ./ticks { Span }

// A light is sighted in a tick only if it can be seen throughout it, whether or not it's flashing.
// `off_bow` is in tenths of a degree, to starboard, and each is a pixel. `level` is its y.
// Those are for the start of the tick, and the other two for its end.
pub data Sighting { color: Color, off_bow: i16, level: i16, last_off_bow: i16, last_level: i16 }

// The view draws no others.
pub fn Sighting.is_forward_of_beam(self) -> Bool { is_forward(@off_bow) }
fn is_forward(off_bow: Int) -> Bool { off_bow.abs() <= 900 }

// Leaves a margin, so that a ring around the light is in the picture too.
pub fn Sighting.is_in_picture(self) -> Bool { Int(@off_bow).abs() <= (camera.half_view - 3) * 10 }

// A light, and how it's seen in each tick of the passage.
pub data Trace { light: Light, sightings: List<Sighting?> }

// It covers the whole passage, and never has the light sighted beyond its charted range, beyond its
// reach in the harbor's fog, or behind land.
pub spec fn is_trace_of(harbor: Harbor, light: Light, trace: Trace) -> Bool {
  trace.light == light
    and trace.sightings.size == harbor.course.poses.size - 1
    and every tick, sighting in trace.sightings {
      if sighting is not none { may_show(harbor, light, tick) }
    }
}

pub fn trace_all(harbor: Harbor) -> List<Trace> {
  claim result.size == harbor.lights.size
  claim every at, trace in result { is_trace_of(harbor, harbor.lights[at], trace) }

  harbor.lights.map(light => follow(harbor, light))
}

fn follow(harbor: Harbor, light: Light) -> Trace {
  claim is_trace_of(harbor, light, result)

  reach = harbor.fog.reach(light.range)
  tops = harbor.lands.map(land => screen_height(land, light))
  var sightings = List<Sighting?>()
  for tick in 0..harbor.course.duration() {
    invariant sightings.size == tick
    invariant every past, sighting in sightings {
      if sighting is not none { may_show(harbor, light, past) }
    }

    stretch = harbor.course.stretch(tick)
    fan = Fan { lamp: light.place, height: light.height, stretch }

    // A stretch is farthest from the light at one of its ends.
    if is_near(light, stretch.from, reach)
        and is_near(light, stretch.to, reach)
        and is_open(fan, harbor.lands, tops) {
      earlier = if tick > 0 { sightings[tick - 1] } else { none }
      sightings.push(sight(light, harbor.course.pose(tick), harbor.course.pose(tick + 1), earlier))
    } else {
      sightings.push(none)
    }
  }

  Trace { light, sightings }
}

spec fn may_show(harbor: Harbor, light: Light, tick: Int) -> Bool {
  from = harbor.course.poses.get(tick)?.place else return false
  to = harbor.course.poses.get(tick + 1)?.place else return false
  fan = Fan { lamp: light.place, height: light.height, stretch: Stretch { from, to } }
  range = min(light.range.units * 1852, harbor.fog.reach(light.range))
  is_within(range, light, from) and is_within(range, light, to) and every land in harbor.lands {
    misses(fan, land.shore, if land.holds(light.place) { land.height } else { any_height })
      and never_comes_ashore(fan, land.shore)
  }
}

// A beam that came over land from the sea would have to leave it again to reach the boat, and so
// would cross the shore once from its left and once from its right.
spec fn never_comes_ashore(fan: Fan, shore: [Segment]) -> Bool {
  never_crosses_from(1, fan, shore) or never_crosses_from(-1, fan, shore)
}

spec fn never_crosses_from(side: Int, fan: Fan, shore: [Segment]) -> Bool {
  every edge in shore {
    if edge.side_of(fan.lamp) == side {
      every at: Weights { not geometry.strikes(fan, edge, any_height, at) }
    }
  }
}

spec fn is_within(range: Int, light: Light, boat: FinePoint) -> Bool {
  east = light.place.x * boat.parts - boat.x
  north = light.place.y * boat.parts - boat.y
  east * east + north * north <= (range * boat.parts) * (range * boat.parts)
}

spec fn misses(fan: Fan, shore: [Segment], top: Int) -> Bool {
  every edge in shore {
    every at: Weights { not geometry.strikes(fan, edge, top, at) }
  }
}

// Land hides a light however tall the light is, unless the light stands on it.
fn screen_height(land: Land, light: Light) -> Height {
  if land.holds(light.place) { land.height } else { any_height }
}

fn is_open(fan: Fan, lands: [Land], tops: [Height]) -> Bool {
  require tops.size == lands.size
  claim if result {
    every at, land in lands {
      misses(fan, land.shore, tops[at]) and never_comes_ashore(fan, land.shore)
    }
  }

  for at, land in lands {
    if not clears_shore(fan, land.shore, tops[at]) { return false }

    // Only a beam that may pass above this shore can have crossed it.
    if tops[at] != any_height and not only_leaves(fan, land.shore) { return false }
  }

  true
}

fn clears_shore(fan: Fan, shore: [Segment], top: Height) -> Bool {
  claim if result { misses(fan, shore, top) }

  for edge in shore {
    if not fan.clears(edge, top) { return false }
    prove every at: Weights { not geometry.strikes(fan, edge, top, at) } by {
      geometry.no_beam_strikes_a_cleared_wall(fan, edge, top, at)
    }
  }

  true
}

// A beacon shines out over its own shore, but a headland of the same coast hides it like any other.
fn only_leaves(fan: Fan, shore: [Segment]) -> Bool {
  claim if result { never_comes_ashore(fan, shore) }

  clears_from(1, fan, shore) or clears_from(-1, fan, shore)
}

fn clears_from(side: Int, fan: Fan, shore: [Segment]) -> Bool {
  claim if result { never_crosses_from(side, fan, shore) }

  clears_shore(fan, shore.filter(edge => edge.side_of(fan.lamp) == side), any_height)
}

fn is_near(light: Light, boat: FinePoint, reach: Int) -> Bool {
  claim result == is_within(reach, light, boat)

  (east, north) = boat.offset_to(light.place)
  limit = reach * boat.parts
  i128(east) * east + i128(north) * north <= i128(limit) * limit
}

// The color is that of the sector where the stretch starts. It's none if any of it is unlit. It
// starts where the sighting of the tick before ended, which saves working that out again.
fn sight(light: Light, from: Pose, to: Pose, earlier: Sighting?) -> Sighting? {
  first = from.place.bearing_to(light.place)
  last = to.place.bearing_to(light.place)
  unwrapped = last + 360.0 * ((first - last) / 360.0).round()
  for passed in in_tenths(min(first, unwrapped))..=in_tenths(max(first, unwrapped)) {
    _ = try light.color_on(as_bearing(passed))
  }

  color = try light.color_on(as_bearing(in_tenths(first)))
  Sighting {
    color,
    off_bow: earlier?.last_off_bow else i16(in_tenths(geometry.turn(from.heading, first))),
    level: earlier?.last_level else level_from(from.place, light),
    last_off_bow: i16(in_tenths(geometry.turn(to.heading, last))),
    last_level: level_from(to.place, light),
  }
}

fn level_from(boat: FinePoint, light: Light) -> i16 {
  level = camera.level(F64(light.height), boat.meters_to(light.place))
  i16(level.round().to_int() else panic("a level is in the picture"))
}

fn in_tenths(degrees: F64) -> Int {
  (degrees * 10.0).floor().to_int() else panic("an angle is finite")
}

fn as_bearing(tenths: Int) -> Bearing { tenths.floor_mod(full_circle) }

// A time for which a light is seen without a break, in one color.
pub data Appearance { color: Color, span: Span }

pub fn Trace.appearances(self) -> List<Appearance> {
  claim every shown in result {
    0 <= shown.span.start < shown.span.end <= @sightings.size
      and every tick in shown.span.start..shown.span.end { @sightings[tick]?.color == shown.color }
  }

  var found = List<Appearance>(), start = 0
  for tick, sighting in @sightings {
    invariant if tick < @sightings.size {
      every past in start..tick { @sightings[past]?.color == @sightings[tick]?.color }
    }

    end = tick + 1
    if end < @sightings.size and @sightings[end]?.color == sighting?.color { continue }
    if sighting is some(seen) {
      found.push(Appearance { color: seen.color, span: Span { start, end } })
    }

    start = end
  }

  found
}

// When a light's tower or buoy is forward of the beam, and neither land nor fog hides it. The
// light's sectors and range have no say.
pub fn structure_spans(harbor: Harbor, trace: Trace) -> List<Span> {
  light = trace.light
  faded_out = 2 * fog.in_cm(harbor.fog.visibility)  // By there, its opacity rounds to 0.
  tops = harbor.lands.map(land => screen_height(land, light))
  var spans = List<Span>()
  for tick, sighting in trace.sightings {
    pose = harbor.course.pose(tick)
    fan = Fan { lamp: light.place, height: light.height, stretch: harbor.course.stretch(tick) }
    shows = if sighting is some(seen) {
      seen.is_forward_of_beam()
    } else {
      is_near(light, pose.place, faded_out)
        and is_forward(in_tenths(geometry.turn(pose.heading, pose.place.bearing_to(light.place))))
        and is_open(fan, harbor.lands, tops)
    }

    if not shows { continue }
    if spans.last()?.end == tick {
      spans[spans.size - 1].end = tick + 1
    } else {
      spans.push(Span { start: tick, end: tick + 1 })
    }
  }

  spans
}
