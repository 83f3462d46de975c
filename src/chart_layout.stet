// Finds room on the chart for its labels.
import ./chart_paper { Patch, Spot, side }

// Takes the place beside the anchor that covers least of what's taken, of those that are wholly on
// the paper and that `suits` accepts.
pub fn place_beside(
  edit taken: List<Patch>,
  anchor: Spot,
  width: F64,
  height: F64,
  suits: fn(Patch) -> Bool,
) -> Patch? {
  sides = [
    (1.0, 0.0),
    (-1.0, 0.0),
    (0.0, -1.0),
    (0.0, 1.0),
    (1.0, -0.7),
    (-1.0, -0.7),
    (1.0, 0.7),
    (-1.0, 0.7),
  ]
  places = sides.map(((right, down)) => Patch {
    center: Spot {
      x: anchor.x + right * (width / 2.0 + 14.0),
      y: anchor.y + down * (height / 2.0 + 14.0),
    },
    width,
    height,
  })

  best = try places
    .filter(place => place.is_on_paper() and suits(place))
    .min_by(place => place.covered(taken).round())
  taken.push(best)
  best
}

// Whether a label is plainly nearer one spot than another, by its edge and by its middle.
pub fn is_plainly_nearer(label: Patch, own: Spot, other: Spot) -> Bool {
  other.pixels_to(label.nearest_to(other)) >= 3.0 * own.pixels_to(label.nearest_to(own))
    and other.pixels_to(label.center) >= 1.5 * own.pixels_to(label.center)
}

// Takes the wanted place for a time or a name, unless that would hide one of the marks. Then it
// takes one nearby that doesn't, if the paper has any.
pub fn place_aside(marks: [Patch], edit taken: List<Patch>, wanted: Patch) -> Patch {
  var best = wanted
  if wanted.covers_any(marks) {
    clear = clear_places(wanted, marks).sorted_by(place => wanted.center.pixels_to(place.center))
    best = clear.first_items(40).min_by(place => place.covers_any(taken)) else wanted
  }

  taken.push(best)
  best
}

// Takes the wanted place for a question's number, unless that would hide one of the marks, which
// are the lights, their labels and the other numbers. Then it takes the nearest free one.
pub fn place_number(edit marks: List<Patch>, edit taken: List<Patch>, wanted: Patch) -> Spot {
  var best = wanted
  if wanted.covers_any(marks) {
    best = all_places(wanted, 24.0, 24.0, coarse).min_by(place => {
      // Its line may have to cross a light, but had better go round a label, which is wider.
      detour = marks.sum(mark => if mark.is_crossed(wanted.center, place.center) {
        2.0 * mark.width
      } else {
        0.0
      })

      (
        place.covers_any(marks),
        place.covers_any(taken),
        wanted.center.pixels_to(place.center) + detour,
      )
    }) else panic("there are places")
  }

  marks.push(best)
  taken.push(best)
  best.center
}

// The spot that's farthest from all that's taken, and from the paper's edge.
pub fn clearest(spots: [Spot], taken: [Patch]) -> Spot {
  spots.max_by(spot => {
    var room = min(min(spot.x, side - spot.x), min(spot.y, side - spot.y))
    for patch in taken { room = min(room, spot.pixels_to(patch.nearest_to(spot))) }
    room
  }) else panic("there's a spot")
}

// A boxed label, with a line to it from what it names.
pub data Callout { anchor: Spot, box: Patch, end: Spot }

fn Callout.new(wanted: Patch, center: Spot) -> Callout {
  box = Patch { ..wanted, center }
  Callout { anchor: wanted.center, box, end: box.nearest_to(wanted.center) }
}

fn spaced(box: Patch) -> Patch { box.grown(4.0) }

// Takes a free place for each box, which is wanted at its anchor. An early box may be in the way of
// a later one's line, so each is placed again once the others are there.
pub fn place_boxes(
  edit marks: List<Patch>,
  edit taken: List<Patch>,
  wanted: [Patch],
) -> List<Callout> {
  var callouts = List<Callout>()
  for next in wanted {
    callouts.push(
      clear_callout(marks, taken, callouts, next) else squeezed_callout(marks, callouts, next)
    )
  }

  for next in wanted + wanted {
    earlier = callouts.remove(0)
    callouts.push(clear_callout(marks, taken, callouts, next) else earlier)
  }

  for callout in callouts {
    marks.push(spaced(callout.box))
    taken.push(spaced(callout.box))
    taken.append(callout.line_patches())
  }

  callouts
}

fn clear_callout(marks: [Patch], taken: [Patch], others: [Callout], wanted: Patch) -> Callout? {
  occupied = others.map(other => spaced(other.box)) + marks
  best = try clear_places(spaced(wanted), occupied).min_by(place => {
    (place.covered(taken), Callout(wanted, place.center).tangle(marks, others))
  })

  Callout(wanted, best.center)
}

// With no room left, a box overlaps other boxes before it hides a mark.
fn squeezed_callout(marks: [Patch], others: [Callout], wanted: Patch) -> Callout {
  boxes = others.map(other => other.box)
  best = all_places(wanted, wanted.width / 2.0, wanted.height / 2.0, coarse).min_by(place => {
    (place.covered(marks), place.covered(boxes), wanted.center.pixels_to(place.center))
  }) else panic("there are places")

  Callout(wanted, best.center)
}

// How hard its line is to follow. That's its length, and so many pixels more for all that it meets.
// It may have to start inside a neighbor's mark, but it can lead away from that.
fn Callout.tangle(self, marks: [Patch], others: [Callout]) -> F64 {
  over_marks = marks.count(mark => mark.is_crossed(@anchor, @end) and @leads_toward(mark.center))
  over_boxes = others.count(other => {
    spaced(other.box).is_crossed(@anchor, @end) or spaced(@box).is_crossed(other.anchor, other.end)
  })

  over_lines = others.count(other => @separates_ends_of(other) and other.separates_ends_of(self))
  surroundings = @box.grown(16.0)
  near_marks = marks.count(mark => surroundings.overlap(mark) > 0.0)
  @anchor.pixels_to(@end)
    + F64(400 * (over_marks + over_boxes) + 100 * over_lines + 50 * near_marks)
}

fn Callout.leads_toward(self, spot: Spot) -> Bool {
  (@end.x - @anchor.x) * (spot.x - @anchor.x) + (@end.y - @anchor.y) * (spot.y - @anchor.y) > 0.0
}

fn Callout.separates_ends_of(self, other: Callout) -> Bool {
  @leftward(other.anchor) * @leftward(other.end) < 0.0
}

fn Callout.leftward(self, spot: Spot) -> F64 {
  (@end.y - @anchor.y) * (spot.x - @anchor.x) - (@end.x - @anchor.x) * (spot.y - @anchor.y)
}

// What its line covers, for later words to keep off.
fn Callout.line_patches(self) -> List<Patch> {
  var patches = List<Patch>(), out = 0.0
  while out < @anchor.pixels_to(@end) {
    patches.push(Patch {
      center: @anchor.toward(@anchor.bearing_to(@end), out),
      width: 8.0,
      height: 8.0,
    })

    out += 16.0
  }

  patches
}

// The steps of a grid across the paper. A fine one finds the gaps in a crowded chart.
const coarse = 33
const fine = 132

fn clear_places(patch: Patch, marks: [Patch]) -> List<Patch> {
  for steps in [coarse, fine] {
    var clear = List<Patch>()
    for row in all_places(patch, patch.width / 2.0, patch.height / 2.0, steps).chunks(steps + 1) {
      in_row = marks.filter(
        mark => 2.0 * (mark.center.y - row[0].center.y).abs() < mark.height + patch.height
      )
      clear.append(row.filter(place => not place.covers_any(in_row)))
    }

    if not clear.is_empty() { return clear }
  }

  []
}

// The patch at each point of a grid, which keeps so far from the paper's sides and from its ends.
fn all_places(patch: Patch, left: F64, top: F64, steps: Int) -> List<Patch> {
  var places = List<Patch>()
  for row in 0..=steps {
    for column in 0..=steps {
      x = left + (side - 2.0 * left) * F64(column) / F64(steps)
      y = top + (side - 2.0 * top) * F64(row) / F64(steps)
      places.push(Patch { ..patch, center: Spot { x, y } })
    }
  }

  places
}
