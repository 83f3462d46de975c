// Whether one thing keeps its distance as it passes another. It's exact, in any unit.

pub type Length = Int where -20_000_000 <= it <= 20_000_000  // The chart's width in centimeters.

// Where the one is from the other.
pub data Offset { x: Length, y: Length }

// The offset changes steadily from the first to the second.
pub data Pass { from: Offset, to: Offset }

// Names a point of a pass, as a weighted average of its ends.
data Weights { from: Size, to: Size }

// No point of the pass is nearer than the distance.
pub spec fn keeps_off(pass: Pass, distance: Int) -> Bool {
  every at: Weights { not is_nearer(pass, distance, at) }
}

spec fn is_nearer(pass: Pass, distance: Int, at: Weights) -> Bool {
  x = at.from * pass.from.x + at.to * pass.to.x
  y = at.from * pass.from.y + at.to * pass.to.y
  limit = (at.from + at.to) * distance
  x * x + y * y < limit * limit
}
