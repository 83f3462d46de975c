// Decides which light to ask about, and when.
import ./harbor { Color }
import ./lookout { Sighting, Trace }
import ./ticks { Span }

// These are in ticks.
const shortest_question = 80
const answer_time = 40
const longest_wait = 100  // For a light that's about to be lost, when another could be asked now.

// The light is ringed throughout the span, which ends with the answer. `light` indexes the traces.
pub data Question { light: Size, color: Color, span: Span }

pub fn Question.answered_at(self) -> Int { @span.end - answer_time }

// The spec's rule. From two whole periods before a question until its end, its light is in the
// picture in the color that's asked about, and no look-alike is visible in any direction.
pub spec fn is_fair(traces: [Trace], question: Question) -> Bool {
  trace = traces.get(question.light) else return false
  question.span.start < question.span.end
    and every tick in question.span.start - 2 * trace.light.rhythm.period..question.span.end {
      is_unmistakable(traces, question.light, question.color, tick)
    }
}

spec fn is_unmistakable(traces: [Trace], light: Int, color: Color, tick: Int) -> Bool {
  trace = traces.get(light) else return false
  some(some(seen)) = trace.sightings.get(tick) else return false
  seen.color == color and seen.is_in_picture() and every index, other in traces {
    if index != light and other.sightings.get(tick) is some(some(rival)) and rival.color == color {
      not trace.light.rhythm.resembles(other.light.rhythm)
    }
  }
}

// Asks about each color of each light at most once. Lights that will soon be lost go first.
pub fn plan(traces: [Trace]) -> List<Question> {
  claim every question in result { is_fair(traces, question) }

  // One question is over before the next begins.
  claim every at in 1..result.size { result[at - 1].span.end <= result[at].span.start }

  var open = all_chances(traces), planned = List<Question>()
  last_chance = Map.of(open, chance => ((chance.light, chance.color), chance.span.start))
  loop {
    invariant every chance in open { is_fair(traces, chance) }
    invariant if planned.last() is some(latest) {
      every chance in open { latest.span.end <= chance.span.start }
    }

    next = most_urgent(open, last_chance) else return planned
    open.retain(
      chance => chance.span.start >= next.span.end
        and (chance.light, chance.color) != (next.light, next.color)
    )
    planned.push(next)
  }
}

fn most_urgent(open: [Question], last_chance: Map<(Size, Color), Int>) -> Question? {
  claim if result is some(chosen) { open.has(chosen) }

  soonest = try open.min_by(chance => chance.span.start)
  soon = open.filter(chance => chance.span.start <= soonest.span.start + longest_wait)
  soon.min_by(chance => (last_chance[(chance.light, chance.color)], chance.span.start))
}

fn all_chances(traces: [Trace]) -> List<Question> {
  claim every chance in result { is_fair(traces, chance) }

  var found = List<Question>()
  for light, trace in traces {
    if trace.light.rhythm.is_fixed() { continue }  // It has no period to watch for.
    for color in Color.all { found.append(chances(traces, light, color)) }
  }

  found
}

// Lists the fair questions about one color of a light, in order. Each starts as a period does.
fn chances(traces: [Trace], light: Size, color: Color) -> List<Question> {
  require light < traces.size
  claim every chance in result { is_fair(traces, chance) }

  trace = traces[light]
  period = trace.light.rhythm.period
  length = max(2 * period, shortest_question) + answer_time
  alike = traces.map(other => trace.light.rhythm.resembles(other.light.rhythm))
  var found = List<Question>(), since = 0
  for tick in 0..trace.sightings.size {
    invariant every past in since..tick { is_unmistakable(traces, light, color, past) }

    if not stands_out(traces, alike, light, color, tick) { since = tick + 1 }
    span = Span { start: tick + 1 - length, end: tick + 1 }
    if span.start - 2 * period >= since and (span.start + trace.light.phase) % period == 0 {
      found.push(Question { light, color, span })
    }
  }

  found
}

fn stands_out(traces: [Trace], alike: [Bool], light: Size, color: Color, tick: Size) -> Bool {
  proved require light < traces.size and alike.size == traces.size
  proved require every index, other in traces {
    alike[index] == traces[light].light.rhythm.resembles(other.light.rhythm)
  }

  claim if result { is_unmistakable(traces, light, color, tick) }

  seen = traces[light].sightings[tick] else return false
  if seen.color != color or not seen.is_in_picture() { return false }
  for index, other in traces {
    if index != light and other.sightings[tick] is some(rival) {
      if (alike[index] and rival.color == color) or crowds(rival, seen) { return false }
    }
  }

  true
}

// A light of the same color mustn't share the ring, and one of any color mustn't cover the lamp.
fn crowds(rival: Sighting, seen: Sighting) -> Bool {
  pixels_apart =
    max((Int(rival.off_bow) - seen.off_bow).abs(), (Int(rival.level) - seen.level).abs())
  pixels_apart < if rival.color == seen.color { 20 } else { 8 }
}
