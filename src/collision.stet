// Keeps the boat from hitting a light.
import ./clearance { Offset, Pass }
import ./course { Waypoint }
import ./harbor { Harbor, Light }

// No leg of the course comes less than 2 m from any light.
pub spec fn misses_lights(scene: Harbor) -> Bool {
  waypoints = scene.course.waypoints
  every at in 1..waypoints.size {
    every light in scene.lights {
      clearance.keeps_off(passing(light, waypoints[at - 1], waypoints[at]), 200)
    }
  }
}

fn passing(light: Light, from: Waypoint, to: Waypoint) -> Pass {
  Pass {
    from: Offset { x: from.place.x - light.place.x, y: from.place.y - light.place.y },
    to: Offset { x: to.place.x - light.place.x, y: to.place.y - light.place.y },
  }
}
