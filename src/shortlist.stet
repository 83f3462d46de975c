// Chooses the questions that a lesson keeps when time is short.
import ./reel { Reel }
import ./ticks { Span }

part proofs/shortlist

// A question, by the part of the passage that it needs played and its light's notation.
pub data Candidate { need: Span, notation: Text }

pub spec fn are_in_order(candidates: [Candidate]) -> Bool {
  every at, candidate in candidates {
    0 <= candidate.need.start < candidate.need.end
      and every earlier in 0..at { candidates[earlier].need.end <= candidate.need.end }
  }
}

// How long a lesson of the candidates at those positions plays.
pub spec fn time_for(candidates: [Candidate], kept: [Int]) -> Int {
  reel.playing_time(needs_of(candidates, kept))
}

spec fn needs_of(candidates: [Candidate], kept: [Int]) -> [Span] {
  claim if are_in_order(candidates) {
    reel.are_in_order(result)
      and every need in result { need.end <= (candidates.last()?.need.end else 0) }
  }

  last = candidates.last() else return []
  earlier = needs_of(candidates[..candidates.size - 1], kept)
  if kept.has(candidates.size - 1) { earlier + [last.need] } else { earlier }
}

// Returns the positions of those that it keeps. A notation that isn't kept yet goes first.
pub fn choose(candidates: [Candidate], limit: Int) -> List<Int> {
  proved require are_in_order(candidates)
  claim every at in result { 0 <= at < candidates.size }
  claim result.is_empty() or time_for(candidates, result) <= limit

  // No question is dropped that would still fit.
  claim every at in 0..candidates.size {
    result.has(at) or time_for(candidates, result + [at]) > limit
  }

  var kept = List<Int>(), notations = Set<Text>()
  for at, candidate in candidates {
    if not notations.has(candidate.notation)
        and reel_for(candidates, copy kept + [at]).length() <= limit {
      kept.push(at)
      notations.add(candidate.notation)
    }
  }

  for at in 0..candidates.size {
    invariant every tried in 0..at {
      kept.has(tried) or time_for(candidates, kept + [tried]) > limit
    }

    prove every tried in 0..at {
      time_for(candidates, kept + [tried]) <= time_for(candidates, kept + [at] + [tried])
    } by {
      more_take_no_less_time(candidates, kept + [tried], kept + [at] + [tried])
    }

    if not kept.has(at) and reel_for(candidates, copy kept + [at]).length() <= limit {
      kept.push(at)
    }
  }

  kept
}

pub fn reel_for(candidates: [Candidate], kept: [Int]) -> Reel {
  proved require are_in_order(candidates)
  claim result.length() == time_for(candidates, kept)
  claim every at, candidate in candidates {
    if kept.has(at) {
      result.plays_through(candidate.need.start, candidate.need.end)
    }
  }

  var needs = List<Span>()
  for at, candidate in candidates {
    invariant needs == needs_of(candidates[..at], kept)
    invariant every past in 0..at {
      if kept.has(past) { needs.has(candidates[past].need) }
    }

    if kept.has(at) { needs.push(candidate.need) }
  }

  Reel(needs)
}
