// Why a question that didn't fit when it was tried can't fit once more are kept.
part of shortlist

proof fn more_take_no_less_time(candidates: [Candidate], fewer: [Int], more: [Int]) {
  require are_in_order(candidates) and every at in fewer { more.has(at) }
  claim time_for(candidates, fewer) <= time_for(candidates, more)

  // Long after the last scene, each lesson would have played just one more card.
  later = (candidates.last()?.need.end else 0) + 51
  more_arrive_no_sooner(candidates, fewer, more, later)
}

proof fn more_arrive_no_sooner(candidates: [Candidate], fewer: [Int], more: [Int], moment: Int) {
  require are_in_order(candidates) and moment >= 0 and every at in fewer { more.has(at) }
  claim reel.time_until(needs_of(candidates, fewer), moment)
    <= reel.time_until(needs_of(candidates, more), moment)

  if candidates.last() is some(last) {
    earlier = candidates[..candidates.size - 1]
    start = min(last.need.start, moment)
    more_arrive_no_sooner(earlier, fewer, more, moment)
    more_arrive_no_sooner(earlier, fewer, more, start)
    a_last_scene_saves_nothing(needs_of(earlier, fewer), start, last.need.end, moment)
  }
}

proof fn a_last_scene_saves_nothing(needs: [Span], start: Int, end: Int, moment: Int) {
  require 0 <= start <= min(end, moment)
    and every need in needs { 0 <= need.start < need.end <= end }
  claim reel.time_until(needs, moment)
    <= reel.time_until(needs, start) + end - start + reel.time_to_cross(moment - end)

  if needs.last() is some(last) and last.start > start {
    reached = min(last.start, moment)
    a_last_scene_saves_nothing(needs[..needs.size - 1], start, end, reached)
  }
}
