// Finds room on the chart for words. A `wanted` patch has the size of the words, and is centered on
// what they name.
import ./chart_paper { Patch, Spot, side }

// What's on the paper so far. Looking for a place changes nothing, so the caller has to `protect`
// or `avoid` whatever it puts there. A patch may be in either list, or in both.
pub type Layout { protected: List<Patch>, avoided: List<Patch> }

pub fn Layout.new() -> Layout { Layout { protected: [], avoided: [] } }

// Later words never cover these, while the paper has room.
pub fn Layout.protect(edit self, patches: [Patch]) { @protected.extend(patches) }

// Later words may cover these, but prefer a place that covers less. One that's added twice counts
// twice.
pub fn Layout.avoid(edit self, patches: [Patch]) { @avoided.extend(patches) }

// The best of the eight places around what's named, if any is clear and `suits` accepts it.
pub fn Layout.place_beside(self, wanted: Patch, suits: fn(Patch) -> Bool) -> Patch? {
  sides = [
    (1.0, 0.0),
    (-1.0, 0.0),
    (0.0, -1.0),
    (0.0, 1.0),
    (1.0, -0.7),
    (-1.0, -0.7),
    (1.0, 0.7),
    (-1.0, 0.7),
  ]
  places = sides.map(((right, down)) => Patch {
    ..wanted,
    center: Spot {
      x: wanted.center.x + right * (wanted.width / 2.0 + 14.0),
      y: wanted.center.y + down * (wanted.height / 2.0 + 14.0),
    },
  })

  places
    .filter(place => place.is_on_paper() and not place.covers_any(@protected) and suits(place))
    .min_by(place => place.covered(@avoided).round())
}

// The wanted place, unless that covers what's protected. Then it's a clear one nearby, if the paper
// has any.
pub fn Layout.place_near(self, wanted: Patch) -> Patch {
  if not wanted.covers_any(@protected) { return wanted }
  clear = clear_places(wanted, @protected).sorted_by(place => wanted.center.pixels_to(place.center))
  clear.first_items(40).min_by(place => place.covers_any(@avoided)) else wanted
}

// It's like `place_near`, but also minds what the line to a question's number would cross.
pub fn Layout.place_for_number(self, wanted: Patch) -> Patch {
  if not wanted.covers_any(@protected) { return wanted }
  all_places(wanted, 24.0, 24.0, coarse).min_by(place => {
    // Its line may have to cross a light, but had better go round a label, which is wider.
    detour = @protected.sum(patch => {
      if patch.is_crossed(wanted.center, place.center) { 2.0 * patch.width } else { 0.0 }
    })

    length = wanted.center.pixels_to(place.center) + detour
    (place.covers_any(@protected), place.covers_any(@avoided), length)
  }) else panic("there are places")
}

// A place of that size, on the free spot that's nearest the middle of them all.
pub fn Layout.place_amid(self, spots: [Spot], width: F64, height: F64) -> Patch? {
  count = F64(spots.size)
  mean = Spot { x: spots.sum(spot => spot.x) / count, y: spots.sum(spot => spot.y) / count }
  spots
    .map(center => Patch { center, width, height })
    .min_by(place => (place.covers_any(@avoided), mean.pixels_to(place.center)))
}

// The spot that's farthest from all that's avoided, and from the paper's edge.
pub fn Layout.clearest(self, spots: [Spot]) -> Spot {
  spots.max_by(spot => {
    var room = min(min(spot.x, side - spot.x), min(spot.y, side - spot.y))
    for patch in @avoided { room = min(room, spot.pixels_to(patch.nearest_to(spot))) }
    room
  }) else panic("there's a spot")
}

// A boxed label, with a line to it from what it names.
pub data Callout { anchor: Spot, box: Patch, end: Spot }

fn Callout.new(wanted: Patch, center: Spot) -> Callout {
  box = Patch { ..wanted, center }
  Callout { anchor: wanted.center, box, end: box.nearest_to(wanted.center) }
}

fn spaced(box: Patch) -> Patch { box.grown(4.0) }

// Its box, and the space that other words leave around that.
pub fn Callout.room(self) -> Patch { spaced(@box) }

// A callout for each wanted box, in their order. An early box may be in the way of a later one's
// line, so each is placed twice more once the others are there.
pub fn Layout.callouts_for(self, wanted: [Patch]) -> List<Callout> {
  var callouts = List<Callout>()
  for next in wanted {
    callouts.push(@clear_callout(callouts, next) else @squeezed_callout(callouts, next))
  }

  for next in wanted + wanted {
    earlier = callouts.remove(0)
    callouts.push(@clear_callout(callouts, next) else earlier)
  }

  callouts
}

fn Layout.clear_callout(self, others: [Callout], wanted: Patch) -> Callout? {
  occupied = others.map(other => other.room()) + @protected
  best = try clear_places(spaced(wanted), occupied).min_by(place => {
    (place.covered(@avoided), Callout(wanted, place.center).tangle(@protected, others))
  })

  Callout(wanted, best.center)
}

// With no room left, a box overlaps other boxes before it covers what's protected.
fn Layout.squeezed_callout(self, others: [Callout], wanted: Patch) -> Callout {
  boxes = others.map(other => other.box)
  best = all_places(wanted, wanted.width / 2.0, wanted.height / 2.0, coarse).min_by(place => {
    (place.covered(@protected), place.covered(boxes), wanted.center.pixels_to(place.center))
  }) else panic("there are places")

  Callout(wanted, best.center)
}

// How hard its line is to follow. That's its length, and so many pixels more for all that it meets.
// It may have to start inside a neighbor's symbol, but it can lead away from that.
fn Callout.tangle(self, protected: [Patch], others: [Callout]) -> F64 {
  over_protected =
    protected.count(patch => patch.is_crossed(@anchor, @end) and @leads_toward(patch.center))
  over_boxes = others.count(other => {
    other.room().is_crossed(@anchor, @end) or @room().is_crossed(other.anchor, other.end)
  })

  over_lines = others.count(other => @separates_ends_of(other) and other.separates_ends_of(self))
  surroundings = @box.grown(16.0)
  near_protected = protected.count(patch => surroundings.overlap(patch) > 0.0)
  @anchor.pixels_to(@end)
    + F64(400 * (over_protected + over_boxes) + 100 * over_lines + 50 * near_protected)
}

fn Callout.leads_toward(self, spot: Spot) -> Bool {
  (@end.x - @anchor.x) * (spot.x - @anchor.x) + (@end.y - @anchor.y) * (spot.y - @anchor.y) > 0.0
}

fn Callout.separates_ends_of(self, other: Callout) -> Bool {
  @leftward(other.anchor) * @leftward(other.end) < 0.0
}

fn Callout.leftward(self, spot: Spot) -> F64 {
  (@end.y - @anchor.y) * (spot.x - @anchor.x) - (@end.x - @anchor.x) * (spot.y - @anchor.y)
}

// What its line covers, for later words to keep off.
pub fn Callout.line_patches(self) -> List<Patch> {
  var patches = List<Patch>(), out = 0.0
  while out < @anchor.pixels_to(@end) {
    patches.push(Patch {
      center: @anchor.toward(@anchor.bearing_to(@end), out),
      width: 8.0,
      height: 8.0,
    })

    out += 16.0
  }

  patches
}

// The steps of a grid across the paper. A fine one finds the gaps in a crowded chart.
const coarse = 33
const fine = 132

fn clear_places(patch: Patch, occupied: [Patch]) -> List<Patch> {
  for steps in [coarse, fine] {
    var clear = List<Patch>()
    for row in all_places(patch, patch.width / 2.0, patch.height / 2.0, steps).chunks(steps + 1) {
      in_row = occupied.filter(
        other => 2.0 * (other.center.y - row[0].center.y).abs() < other.height + patch.height
      )
      clear.append(row.filter(place => not place.covers_any(in_row)))
    }

    if not clear.is_empty() { return clear }
  }

  []
}

// The patch at each point of a grid, which keeps so far from the paper's sides and from its ends.
fn all_places(patch: Patch, left: F64, top: F64, steps: Int) -> List<Patch> {
  var places = List<Patch>()
  for row in 0..=steps {
    for column in 0..=steps {
      x = left + (side - 2.0 * left) * F64(column) / F64(steps)
      y = top + (side - 2.0 * top) * F64(row) / F64(steps)
      places.push(Patch { ..patch, center: Spot { x, y } })
    }
  }

  places
}
