// Keeps the boat from running aground or hitting a light. Both go by the course as it's written.
import ./clearance { Offset, Pass }
import ./course { Course, Waypoint }
import ./entries { Mistake }
import ./geometry { Segment, Stretch }
import ./harbor { Harbor, Land, Light }
import ./ticks

// What's visible is worked out by the shores that a beam crosses, so the boat has to stay at sea.
pub spec fn stays_off(route: Course, land: Land) -> Bool {
  not land.holds(route.waypoints[0].place) and every at in 1..route.waypoints.size {
    every edge in land.shore {
      geometry.are_apart(edge, Segment {
        from: route.waypoints[at - 1].place,
        to: route.waypoints[at].place,
      })
    }
  }
}

pub fn check_land(route: Course, land: Land) {
  claim if succeeds { stays_off(route, land) }

  if land.holds(route.waypoints[0].place) { fail aground(land, 0) }
  for at in 1..route.waypoints.size {
    (from, to) = (route.waypoints[at - 1], route.waypoints[at])
    leg = Segment { from: from.place, to: to.place }
    if land.shore.any(edge => edge.touches(leg)) {
      fail aground(land, tick_aground(route, from, to, land))
    }
  }
}

// The first tick by whose end the part of the leg that's been sailed touches the shore.
fn tick_aground(route: Course, from: Waypoint, to: Waypoint, land: Land) -> Int {
  ticks_afloat = route.poses[from.time + 1..to.time + 1].partition_point(pose => {
    sailed = Stretch { from: from.place.fine(), to: pose.place }
    not land.shore.any(edge => sailed.touches(edge))
  })

  from.time + ticks_afloat
}

fn aground(land: Land, tick: Int) -> Mistake {
  place: Text = if land.name.is_empty() { "" } else { " on {land.name}" }
  Mistake { line: none, message: "the boat runs aground{place} at {ticks.as_clock(tick)}" }
}

const least_distance = 2 * geometry.cm_per_meter

// No leg of the course comes less than 2 m from any light.
pub spec fn misses_lights(harbor: Harbor) -> Bool {
  waypoints = harbor.course.waypoints
  every at in 1..waypoints.size {
    every light in harbor.lights {
      clearance.keeps_off(passing(light, waypoints[at - 1], waypoints[at]), 200)
    }
  }
}

pub fn check_lights(harbor: Harbor) {
  claim succeeds == misses_lights(harbor)

  waypoints = harbor.course.waypoints
  for at in 1..waypoints.size {
    (from, to) = (waypoints[at - 1], waypoints[at])
    hit = harbor.lights.filter(light => passing(light, from, to).comes_within(least_distance))
    if hit.min_by(light => tick_of_hit(light, from, to)) is some(first) {
      time = ticks.as_clock(tick_of_hit(first, from, to))
      fail Mistake { line: none, message: "the boat hits {first.name} at {time}" }
    }
  }
}

fn tick_of_hit(light: Light, from: Waypoint, to: Waypoint) -> Int {
  from.time + passing(light, from, to).steps_before(least_distance, to.time - from.time)
}

fn passing(light: Light, from: Waypoint, to: Waypoint) -> Pass {
  Pass {
    from: Offset { x: from.place.x - light.place.x, y: from.place.y - light.place.y },
    to: Offset { x: to.place.x - light.place.x, y: to.place.y - light.place.y },
  }
}
