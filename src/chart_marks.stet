// Gives each light its one mark on the chart: a symbol in its place, or an arrow at the edge.
import ./chart_paper { Patch, Projection, Spot, middle, side }
import ./harbor { Harbor, Light }

// The lamp is at the light's true place, which may be off the paper. The patch is what's drawn.
pub data Mark { light: Light, placing: Placing, lamp: Spot, patch: Patch }
pub type Placing = framed | far_in_place | at_edge

const symbol_size = 26.0
const arrow_size = 18.0

// They're in the lights' order. Arrows keep off the fittings, such as the scale bar.
pub fn place_all(paper: Projection, harbor: Harbor, fittings: [Patch]) -> List<Mark> {
  are_far = chart_paper.far_lights(harbor)
  var marks = List<Mark>(), taken = copy fittings, off_paper = List<Int>()
  for at, light in harbor.lights {
    lamp = paper.spot(light.place)
    patch = Patch { center: lamp, width: symbol_size, height: symbol_size }
    marks.push(Mark {
      light,
      placing: if are_far[at] { :far_in_place } else { :framed },
      lamp,
      patch,
    })

    if outward(lamp) <= side / 2.0 { taken.push(patch) } else { off_paper.push(at) }
  }

  // Of two in one direction, the farther gets the outer place.
  for at in off_paper.sorted_by(at => -middle.pixels_to(marks[at].lamp)) {
    marks[at].placing = :at_edge
    marks[at].patch = place_arrow(marks[at].lamp, taken)
    taken.push(marks[at].patch)
  }

  marks
}

// How far a spot is from the middle, toward whichever edge it's nearest to crossing.
fn outward(spot: Spot) -> F64 { max((spot.x - middle.x).abs(), (spot.y - middle.y).abs()) }

// The outermost free place on the line to the lamp. If that's full, it shares the one at the edge.
fn place_arrow(lamp: Spot, taken: [Patch]) -> Patch {
  edge = side / 2.0 - arrow_size / 2.0 - 2.0
  var out = edge
  while out > arrow_size {
    if not arrow_at(lamp, out).covers_any(taken) { return arrow_at(lamp, out) }
    out -= 2.5
  }

  arrow_at(lamp, edge)
}

fn arrow_at(lamp: Spot, out: F64) -> Patch {
  center = middle.toward(middle.bearing_to(lamp), middle.pixels_to(lamp) * out / outward(lamp))
  Patch { center, width: arrow_size, height: arrow_size }
}
