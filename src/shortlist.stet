// Chooses the questions that a lesson keeps when time is short.
import ./reel { Reel }
import ./ticks { Span }

// A question, by the part of the passage that it needs played and its light's notation.
pub data Candidate { need: Span, notation: Text }

// Returns the positions of those that it keeps. A notation that isn't kept yet goes first.
pub fn choose(candidates: [Candidate], limit: Int) -> List<Int> {
  var kept = List<Int>(), notations = Set<Text>()
  for at, candidate in candidates {
    if not notations.has(candidate.notation)
        and reel_for(candidates, copy kept + [at]).length() <= limit {
      kept.push(at)
      notations.add(candidate.notation)
    }
  }

  for at in 0..candidates.size {
    if not kept.has(at) and reel_for(candidates, copy kept + [at]).length() <= limit {
      kept.push(at)
    }
  }

  kept
}

pub fn reel_for(candidates: [Candidate], kept: [Int]) -> Reel {
  var needs = List<Span>()
  for at, candidate in candidates {
    if kept.has(at) { needs.push(candidate.need) }
  }

  Reel(needs)
}
