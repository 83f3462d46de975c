// Where the boat is, and which way it points, at each tick.
import ./geometry { FinePoint, Point, Stretch }
import ./ticks { Span, Tick }

pub data Waypoint { time: Tick, place: Point }

pub type Waypoints = List<Waypoint>
  where it.size >= 2
    and it[0].time == 0
    and every at in 1..it.size { it[at - 1].time < it[at].time }

// The heading is in degrees. It goes on past 360 or below 0, so that it never jumps.
pub data Pose { place: FinePoint, heading: F64 }

pub type Course { pub readonly waypoints: Waypoints, pub readonly poses: List<Pose> }
  // The passage ends at the last waypoint, and the boat sails each leg straight and on time.
  claim @poses.size == @waypoints[@waypoints.size - 1].time + 1
  claim @poses[@poses.size - 1].place == @waypoints[@waypoints.size - 1].place.fine()
  claim every at in 1..@waypoints.size { sails_leg(@poses, @waypoints[at - 1], @waypoints[at]) }

spec fn sails_leg(poses: [Pose], from: Waypoint, to: Waypoint) -> Bool {
  to.time <= poses.size
    and every tick in from.time..to.time { is_on_time(poses[tick].place, from, to, tick) }
}

// Whether the place is exactly where a steady speed would put it.
spec fn is_on_time(place: FinePoint, from: Waypoint, to: Waypoint, tick: Int) -> Bool {
  (gone, left) = (tick - from.time, to.time - tick)
  place.x * (gone + left) == (from.place.x * left + to.place.x * gone) * place.parts
    and place.y * (gone + left) == (from.place.y * left + to.place.y * gone) * place.parts
}

// The bow swings for this many ticks on each side of a waypoint.
const swing = 80

pub fn Course.new(waypoints: Waypoints) -> Course {
  var poses = List<Pose>(), heading = first_heading(waypoints)
  for at in 1..waypoints.size {
    invariant poses.size == waypoints[at - 1].time
    invariant every past in 1..at { sails_leg(poses, waypoints[past - 1], waypoints[past]) }

    from = waypoints[at - 1]
    to = waypoints[at]
    if from.place != to.place {
      heading += geometry.turn(heading, from.place.bearing_to(to.place))
    }

    for tick in from.time..to.time { poses.push(Pose { place: between(from, to, tick), heading }) }
  }

  poses.push(Pose { place: waypoints[waypoints.size - 1].place.fine(), heading })
  eased =
    List.filled_by(poses.size, tick => Pose { ..poses[tick], heading: eased_heading(poses, tick) })
  Course { waypoints, poses: eased }
}

// A boat that waits at first already points where it will go. One that never moves points north.
fn first_heading(waypoints: Waypoints) -> F64 {
  start = waypoints[0].place
  next = waypoints.first_where(waypoint => waypoint.place != start) else return 0.0
  start.bearing_to(next.place)
}

fn between(from: Waypoint, to: Waypoint, tick: Int) -> FinePoint {
  claim if from.time <= tick < to.time { is_on_time(result, from, to, tick) }

  (gone, left) = (tick - from.time, to.time - tick)
  FinePoint {
    x: from.place.x * left + to.place.x * gone,
    y: from.place.y * left + to.place.y * gone,
    parts: gone + left,
  }
}

fn eased_heading(poses: [Pose], tick: Int) -> F64 {
  var total = 0.0, weights = 0.0
  for near in max(tick - swing, 0)..min(tick + swing, poses.size) {
    weight = F64(swing - (near - tick).abs())
    total += weight * poses[near].heading
    weights += weight
  }

  total / weights
}

pub fn Course.duration(self) -> Int { @poses.size - 1 }
pub fn Course.span(self) -> Span { Span { start: 0, end: @duration() } }

// There's a pose for the start of each tick, and one for the end of the passage.
pub fn Course.pose(self, tick: Int) -> Pose { @poses[tick] }

// The water that the boat covers during a tick.
pub fn Course.stretch(self, tick: Int) -> Stretch {
  Stretch { from: @poses[tick].place, to: @poses[tick + 1].place }
}
