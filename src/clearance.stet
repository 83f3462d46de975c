// Whether one thing keeps its distance as it passes another. It's exact, in any unit.
part proofs/clearance

pub type Length = Int where -20_000_000 <= it <= 20_000_000  // The chart's width in centimeters.

// Where the one is from the other.
pub data Offset { x: Length, y: Length }

// The offset changes steadily from the first to the second.
pub data Pass { from: Offset, to: Offset }

// Names a point of a pass, as a weighted average of its ends.
data Weights { from: Size, to: Size }

// No point of the pass is nearer than the distance.
pub spec fn keeps_off(pass: Pass, distance: Int) -> Bool {
  every at: Weights { not is_nearer(pass, distance, at) }
}

spec fn is_nearer(pass: Pass, distance: Int, at: Weights) -> Bool {
  x = at.from * pass.from.x + at.to * pass.to.x
  y = at.from * pass.from.y + at.to * pass.to.y
  limit = (at.from + at.to) * distance
  x * x + y * y < limit * limit
}

pub fn Pass.comes_within(self, distance: Length) -> Bool {
  claim result == not keeps_off(self, distance)

  proof room_runs_out_where_nearer(self, distance)
  @room(distance).runs_out()
}

// Cuts the pass into equal steps, and counts those before the first that comes within the distance.
pub fn Pass.steps_before(self, distance: Length, steps: Int) -> Int {
  require @comes_within(distance) and steps >= 1

  room = @room(distance)
  for gone in 1..steps {
    (before, after) = (i128(steps - gone), i128(gone))
    early = before * room.first + after * room.middle
    late = before * room.middle + after * room.last

    // Either this step ends within the distance, or it has gone by the nearest point.
    if before * early + after * late < 0 or late >= early { return gone - 1 }
  }

  steps - 1
}

// Along a pass, the square of the offset less that of a distance is a parabola. These are its
// control points, as for a Bézier curve.
data Room { first: Int, middle: Int, last: Int }

fn Pass.room(self, distance: Length) -> Room {
  Room {
    first: @from.dot(@from) - distance * distance,
    middle: @from.dot(@to) - distance * distance,
    last: @to.dot(@to) - distance * distance,
  }
}

fn Offset.dot(self, other: Offset) -> Int { @x * other.x + @y * other.y }

fn Room.runs_out(self) -> Bool {
  @first < 0 or @last < 0 or (@middle < 0 and i128(@middle) * @middle > i128(@first) * @last)
}
