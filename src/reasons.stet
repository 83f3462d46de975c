// Works out why a light has no question.
part of quiz

// The lists index the traces. `left_out` has the time that the lesson had to fit.
pub type Reason =
  | never_visible
  | fixed
  | no_chance
  | look_alikes(List<Int>)
  | crowded(List<Int>)
  | time_taken
  | left_out(Int)

type Spoiling = look_alike | crowding

// The light could be asked about then, if it weren't fixed and there were no other lights.
spec fn is_chance(traces: [Trace], light: Int, chance: Question) -> Bool {
  trace = traces.get(light) else return false
  (period, span) = (trace.light.rhythm.period, chance.span)
  chance.light == light
    and (span.start + trace.light.phase) % period == 0
    and span.end - span.start == max(2 * period, 80) + 40
    and every tick in span.start - 2 * period..span.end { is_pictured(trace, chance.color, tick) }
}

spec fn is_pictured(trace: Trace, color: Color, tick: Int) -> Bool {
  trace.sightings.get(tick) is some(some(seen)) and seen.color == color and seen.is_in_picture()
}

spec fn spoils(traces: [Trace], way: Spoiling, rival: Int, chance: Question) -> Bool {
  trace = traces.get(chance.light) else return false
  other = traces.get(rival) else return false
  rival != chance.light
    and any tick in 0..chance.span.end { spoils_at(trace, other, way, tick, chance.span.start) }
}

// Whether what the other light does in a tick spoils a question that's asked at `start`.
spec fn spoils_at(trace: Trace, other: Trace, way: Spoiling, tick: Int, start: Int) -> Bool {
  some(some(seen)) = trace.sightings.get(tick) else return false
  some(some(rival)) = other.sightings.get(tick) else return false
  tick >= start - 2 * trace.light.rhythm.period and match way {
    :look_alike => rival.color == seen.color and trace.light.rhythm.resembles(other.light.rhythm)
    :crowding => crowds(rival, seen)
      or (tick >= start
        and rival.is_forward_of_beam()
        and not clearance.keeps_off(passing(rival, seen), ring_clearance))
  }
}

spec fn is_spoiled(traces: [Trace], way: Spoiling, chance: Question) -> Bool {
  any rival in 0..traces.size { spoils(traces, way, rival, chance) }
}

spec fn remains(traces: [Trace], light: Int, chance: Question) -> Bool {
  is_chance(traces, light, chance) and not is_spoiled(traces, :look_alike, chance)
}

proof fn lies_in_passage(traces: [Trace], light: Size, chance: Question) {
  require light < traces.size and is_chance(traces, light, chance)
  claim 2 * traces[light].light.rhythm.period <= chance.span.start
  claim chance.span.end <= traces[light].sightings.size
}

// The reasons go by the same rules as the quiz does.
proof fn only_spoiling_forbids(traces: [Trace], light: Size, chance: Question) {
  require light < traces.size and not traces[light].light.rhythm.is_fixed()
  claim (chance.light == light and may_ask(traces, chance))
    == (remains(traces, light, chance) and not is_spoiled(traces, :crowding, chance))
}

// The reason is the first that's true of the whole passage, and names just the lights to blame.
pub spec fn is_first_reason(traces: [Trace], light: Int, reason: Reason) -> Bool {
  trace = traces.get(light) else return false
  if every sighting in trace.sightings { sighting is none } { return reason is :never_visible }
  if trace.light.rhythm.is_fixed() { return reason is :fixed }
  if every chance: Question { not is_chance(traces, light, chance) } { return reason is :no_chance }
  if every chance: Question { not remains(traces, light, chance) } {
    return reason is :look_alikes(named) and every rival: Int {
      named.has(rival) == any chance: Question {
        is_chance(traces, light, chance) and spoils(traces, :look_alike, rival, chance)
      }
    }
  }

  if every chance: Question { not (chance.light == light and may_ask(traces, chance)) } {
    return reason is :crowded(named) and every rival: Int {
      named.has(rival) == any chance: Question {
        remains(traces, light, chance) and spoils(traces, :crowding, rival, chance)
      }
    }
  }

  reason is :time_taken
}

// It's for a light that `plan` doesn't ask about. So if the rules allow a question on it, `plan`'s
// claims leave only one cause, which is that it overlaps another.
pub fn why_unasked(traces: [Trace], light: Size) -> Reason {
  require light < traces.size
  claim is_first_reason(traces, light, result)

  trace = traces[light]
  if trace.sightings.all(sighting => sighting is none) { return :never_visible }
  if trace.light.rhythm.is_fixed() { return :fixed }

  var open = lone_chances(traces, light)
  if open.is_empty() { return :no_chance }
  twins = remove_spoiled(traces, light, :look_alike, edit open)
  if open.is_empty() { return :look_alikes(twins) }
  neighbors = remove_spoiled(traces, light, :crowding, edit open)
  prove every chance: Question {
    open.has(chance) == (chance.light == light and may_ask(traces, chance))
  } by {
    only_spoiling_forbids(traces, light, chance)
  }

  if open.is_empty() { :crowded(neighbors) } else { :time_taken }
}

fn lone_chances(traces: [Trace], light: Size) -> List<Question> {
  proved require light < traces.size
  claim every chance: Question { result.has(chance) == is_chance(traces, light, chance) }

  trace = traces[light]
  period = trace.light.rhythm.period
  var found = List<Question>(), since = 0, color = Color.white
  for tick, sighting in trace.sightings {
    invariant 0 <= since <= tick and not is_pictured(trace, color, since - 1)
    invariant every past in since..tick { is_pictured(trace, color, past) }
    invariant every chance: Question {
      found.has(chance) == (is_chance(traces, light, chance) and chance.span.end <= tick)
    }

    if sighting is some(seen) and seen.is_in_picture() {
      if seen.color != color { since = tick }
      color = seen.color
    } else {
      since = tick + 1
    }

    span = Span { start: tick + 1 - question_length(period), end: tick + 1 }
    if span.start >= since + 2 * period and (span.start + trace.light.phase) % period == 0 {
      found.push(Question { light, color, span })
    }
  }

  found
}

// Returns each light that spoils any of the chances, even one that another light spoils too.
fn remove_spoiled(
  traces: [Trace],
  light: Size,
  way: Spoiling,
  edit open: List<Question>,
) -> List<Int> {
  proved require light < traces.size
  proved require every chance in open { is_chance(traces, light, chance) }
  claim every chance: Question {
    open.has(chance) == ((old open).has(chance) and not is_spoiled(traces, way, chance))
  }

  claim every rival: Int {
    result.has(rival) == any chance in old open { spoils(traces, way, rival, chance) }
  }

  trace = traces[light]
  offered = copy open
  var spoilers = List<Int>()
  for rival, other in traces {
    invariant every chance: Question {
      open.has(chance)
        == (offered.has(chance)
          and every past in 0..rival { not spoils(traces, way, past, chance) })
    }

    invariant every past: Int {
      spoilers.has(past)
        == (past < rival and any chance in offered { spoils(traces, way, past, chance) })
    }

    if rival == light { continue }
    if way == :look_alike and not trace.light.rhythm.resembles(other.light.rhythm) { continue }
    earliest = earliest_starts(trace, other, way)
    prove every chance in offered {
      spoils(traces, way, rival, chance) == (chance.span.start < earliest[chance.span.end])
    } by {
      lies_in_passage(traces, light, chance)
    }

    if offered.any(chance => chance.span.start < earliest[chance.span.end]) { spoilers.push(rival) }
    open.retain(chance => chance.span.start >= earliest[chance.span.end])
  }

  spoilers
}

// For each tick that a question might end at, the earliest start that the other light doesn't
// spoil.
fn earliest_starts(trace: Trace, other: Trace, way: Spoiling) -> List<Int> {
  proved require way == :crowding or trace.light.rhythm.resembles(other.light.rhythm)
  claim result.size == trace.sightings.size + 1
  claim every end, earliest in result { is_earliest(trace, other, way, end, earliest) }

  var starts: List<Int> = [0], earliest = 0
  for tick, sighting in trace.sightings {
    invariant starts.size == tick + 1 and starts[tick] == earliest

    if sighting is some(seen) and other.sightings[tick] is some(rival) {
      breaks_watch = if way == :look_alike {
        rival.color == seen.color
      } else {
        crowds(rival, seen)
      }

      if breaks_watch {
        earliest = max(earliest, tick + 1 + 2 * trace.light.rhythm.period)
      } else if way == :crowding and sweeps_ring(rival, seen) {
        earliest = max(earliest, tick + 1)
      }
    }

    starts.push(earliest)
  }

  starts
}

spec fn is_earliest(trace: Trace, other: Trace, way: Spoiling, end: Int, earliest: Int) -> Bool {
  every start: Size {
    (start < earliest) == any tick in 0..end { spoils_at(trace, other, way, tick, start) }
  }
}
