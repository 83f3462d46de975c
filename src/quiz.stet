// Decides which light to ask about, and when.
import ./clearance { Offset, Pass }
import ./harbor { Color }
import ./lookout { Sighting, Trace }
import ./ticks { Span }

part reasons

// These are in ticks.
const shortest_question = 80
const answer_time = 40
const longest_wait = 100  // For a light that's about to be lost, when another could be asked now.

// These are in pixels.
pub const ring_radius = 17
const ring_clearance = ring_radius + 2  // Sightings and keyframes are rounded.

// The light is ringed throughout the span, which ends with the answer. `light` indexes the traces.
pub data Question { light: Size, color: Color, span: Span }

pub fn Question.answered_at(self) -> Int { @span.end - answer_time }

// The spec's rule. From two whole periods before a question until its end, its light is in the
// picture in the color that's asked about, and no look-alike is visible in any direction.
pub spec fn is_fair(traces: [Trace], question: Question) -> Bool {
  trace = traces.get(question.light) else return false
  question.span.start < question.span.end
    and every tick in question.span.start - 2 * trace.light.rhythm.period..question.span.end {
      is_unmistakable(traces, question.light, question.color, tick)
    }
}

spec fn is_unmistakable(traces: [Trace], light: Int, color: Color, tick: Int) -> Bool {
  trace = traces.get(light) else return false
  some(some(seen)) = trace.sightings.get(tick) else return false
  seen.color == color and seen.is_in_picture() and every index, other in traces {
    if index != light and other.sightings.get(tick) is some(some(rival)) and rival.color == color {
      not trace.light.rhythm.resembles(other.light.rhythm)
    }
  }
}

// No other lamp is inside the ring at any moment, even as it moves from one tick to the next.
pub spec fn rings_one_lamp(traces: [Trace], question: Question) -> Bool {
  every tick in question.span.start..question.span.end { is_alone(traces, question.light, tick) }
}

spec fn is_alone(traces: [Trace], light: Int, tick: Int) -> Bool {
  trace = traces.get(light) else return false
  some(some(seen)) = trace.sightings.get(tick) else return false
  every index, other in traces {
    if index != light
        and other.sightings.get(tick) is some(some(rival))
        and rival.is_forward_of_beam() {
      clearance.keeps_off(passing(rival, seen), ring_clearance)
    }
  }
}

// All that NOTES.md asks of a question. It's fair, its light isn't fixed or crowded, and it starts
// as a period does. It's open for two periods or 8 s, and then its answer shows for 4 s.
pub spec fn may_ask(traces: [Trace], question: Question) -> Bool {
  trace = traces.get(question.light) else return false
  (period, span) = (trace.light.rhythm.period, question.span)
  is_fair(traces, question)
    and rings_one_lamp(traces, question)
    and not trace.light.rhythm.is_fixed()
    and (span.start + trace.light.phase) % period == 0
    and span.end - span.start == max(2 * period, 80) + 40
    and every tick in span.start - 2 * period..span.end { has_room(traces, question.light, tick) }
}

spec fn has_room(traces: [Trace], light: Int, tick: Int) -> Bool {
  trace = traces.get(light) else return false
  some(some(seen)) = trace.sightings.get(tick) else return false
  every index, other in traces {
    if index != light and other.sightings.get(tick) is some(some(rival)) {
      (Int(rival.off_bow) - seen.off_bow).abs() >= 20 or (Int(rival.level) - seen.level).abs() >= 20
    }
  }
}

// Whether asking the first question is a reason not to ask the second.
pub spec fn rules_out(asked: Question, other: Question) -> Bool {
  (asked.light == other.light and asked.color == other.color)
    or (asked.span.start < other.span.end and other.span.start < asked.span.end)
}

// Lights that will soon be lost go first.
pub fn plan(traces: [Trace]) -> List<Question> {
  claim every question in result { is_fair(traces, question) and may_ask(traces, question) }

  // Each color of each light is asked about at most once, but no question could be added.
  claim every later in 0..result.size {
    every at in 0..later { not rules_out(result[at], result[later]) }
  }

  claim every other: Question {
    if may_ask(traces, other) {
      any asked in result { rules_out(asked, other) }
    }
  }

  // One question is over before the next begins.
  claim every at in 1..result.size { result[at - 1].span.end <= result[at].span.start }

  var open = all_chances(traces), planned = List<Question>()
  last_chance = Map.of(open, chance => ((chance.light, chance.color), chance.span.start))
  loop {
    invariant every chance in open { may_ask(traces, chance) }
    invariant every asked in planned {
      every chance in open { not rules_out(asked, chance) }
    }

    invariant every other: Question {
      if may_ask(traces, other) {
        open.has(other) or any asked in planned { rules_out(asked, other) }
      }
    }

    invariant if planned.last() is some(latest) {
      every chance in open { latest.span.end <= chance.span.start }
    }

    next = most_urgent(open, last_chance) else return planned
    open.retain(
      chance => chance.span.start >= next.span.end
        and (chance.light, chance.color) != (next.light, next.color)
    )
    planned.push(next)
  }
}

fn most_urgent(open: [Question], last_chance: Map<(Size, Color), Int>) -> Question? {
  claim (result is none) == open.is_empty()
  claim if result is some(chosen) {
    open.has(chosen)
      and every chance in open { chosen.span.start <= chance.span.start + longest_wait }
  }

  soonest = try open.min_by(chance => chance.span.start)
  soon = open.filter(chance => chance.span.start <= soonest.span.start + longest_wait)
  soon.min_by(chance => (last_chance[(chance.light, chance.color)], chance.span.start))
}

fn all_chances(traces: [Trace]) -> List<Question> {
  claim every chance in result { may_ask(traces, chance) }
  claim every other: Question {
    if may_ask(traces, other) { result.has(other) }
  }

  var found = List<Question>()
  for light, trace in traces {
    invariant every other: Question {
      if may_ask(traces, other) and other.light < light { found.has(other) }
    }

    if trace.light.rhythm.is_fixed() { continue }  // It has no period to watch for.
    for color in Color.all { found.append(chances(traces, light, color)) }
  }

  found
}

// Lists the fair questions about one color of a light, in order. Each starts as a period does.
fn chances(traces: [Trace], light: Size, color: Color) -> List<Question> {
  require light < traces.size
  proved require not traces[light].light.rhythm.is_fixed()
  claim every chance in result { may_ask(traces, chance) }
  claim every other: Question {
    if may_ask(traces, other) and other.light == light and other.color == color {
      result.has(other)
    }
  }

  trace = traces[light]
  period = trace.light.rhythm.period
  length = question_length(period)
  alike = traces.map(other => trace.light.rhythm.resembles(other.light.rhythm))
  var found = List<Question>(), since = 0, clear_since = 0
  for tick in 0..trace.sightings.size {
    invariant every past in since..tick {
      is_unmistakable(traces, light, color, past) and has_room(traces, light, past)
    }

    invariant every past in max(since, clear_since)..tick { is_alone(traces, light, past) }
    invariant 0 <= clear_since <= tick and not is_alone(traces, light, clear_since - 1)
    invariant 0 <= since <= tick
    invariant not (is_unmistakable(traces, light, color, since - 1)
      and has_room(traces, light, since - 1))
    invariant every other: Question {
      if may_ask(traces, other)
          and other.light == light
          and other.color == color
          and other.span.end <= tick {
        found.has(other)
      }
    }

    if not stands_out(traces, alike, light, color, tick) {
      since = tick + 1
    } else if not is_ring_clear(traces, light, tick) {
      clear_since = tick + 1
    }

    span = Span { start: tick + 1 - length, end: tick + 1 }
    if span.start >= max(since + 2 * period, clear_since)
        and (span.start + trace.light.phase) % period == 0 {
      found.push(Question { light, color, span })
    }
  }

  found
}

fn question_length(period: Int) -> Int { max(2 * period, shortest_question) + answer_time }

fn stands_out(traces: [Trace], alike: [Bool], light: Size, color: Color, tick: Size) -> Bool {
  proved require light < traces.size and alike.size == traces.size
  proved require every index, other in traces {
    alike[index] == traces[light].light.rhythm.resembles(other.light.rhythm)
  }

  claim result == (is_unmistakable(traces, light, color, tick) and has_room(traces, light, tick))

  seen = traces[light].sightings[tick] else return false
  if seen.color != color or not seen.is_in_picture() { return false }
  for index, other in traces {
    if index != light and other.sightings[tick] is some(rival) {
      if (alike[index] and rival.color == color) or crowds(rival, seen) { return false }
    }
  }

  true
}

// Whatever its color, a light that's this close would share the ring.
fn crowds(rival: Sighting, seen: Sighting) -> Bool {
  max((Int(rival.off_bow) - seen.off_bow).abs(), (Int(rival.level) - seen.level).abs()) < 20
}

// A light that's close aboard can cross the whole ring within a tick, and never be seen to crowd
// it.
fn is_ring_clear(traces: [Trace], light: Size, tick: Size) -> Bool {
  claim result == is_alone(traces, light, tick)

  seen = traces[light].sightings[tick] else return false
  for index, other in traces {
    if index != light and other.sightings[tick] is some(rival) {
      if sweeps_ring(rival, seen) { return false }
    }
  }

  true
}

fn sweeps_ring(rival: Sighting, seen: Sighting) -> Bool {
  rival.is_forward_of_beam() and passing(rival, seen).comes_within(ring_clearance)
}

// How one lamp moves past another in the picture, during a tick.
fn passing(rival: Sighting, seen: Sighting) -> Pass {
  Pass {
    from: Offset { x: Int(rival.off_bow) - seen.off_bow, y: Int(rival.level) - seen.level },
    to: Offset {
      x: Int(rival.last_off_bow) - seen.last_off_bow,
      y: Int(rival.last_level) - seen.last_level,
    },
  }
}
