// Keeps the boat from hitting a light.
import ./clearance { Offset, Pass }
import ./course { Waypoint }
import ./entries { Mistake }
import ./geometry
import ./harbor { Harbor, Light }
import ./ticks

const least_distance = 2 * geometry.cm_per_meter

// No leg of the course comes less than 2 m from any light.
pub spec fn misses_lights(harbor: Harbor) -> Bool {
  waypoints = harbor.course.waypoints
  every at in 1..waypoints.size {
    every light in harbor.lights {
      clearance.keeps_off(passing(light, waypoints[at - 1], waypoints[at]), 200)
    }
  }
}

// It goes by the legs and not the poses, whose rounding could refuse a pass of exactly 2 m.
pub fn check(harbor: Harbor) {
  claim succeeds == misses_lights(harbor)

  waypoints = harbor.course.waypoints
  for at in 1..waypoints.size {
    (from, to) = (waypoints[at - 1], waypoints[at])
    hit = harbor.lights.filter(light => passing(light, from, to).comes_within(least_distance))
    if hit.min_by(light => tick_of_hit(light, from, to)) is some(first) {
      time = ticks.as_clock(tick_of_hit(first, from, to))
      fail Mistake { line: none, message: "the boat hits {first.name} at {time}" }
    }
  }
}

fn tick_of_hit(light: Light, from: Waypoint, to: Waypoint) -> Int {
  from.time + passing(light, from, to).steps_before(least_distance, to.time - from.time)
}

fn passing(light: Light, from: Waypoint, to: Waypoint) -> Pass {
  Pass {
    from: Offset { x: from.place.x - light.place.x, y: from.place.y - light.place.y },
    to: Offset { x: to.place.x - light.place.x, y: to.place.y - light.place.y },
  }
}
