// Everything that's worked out from a harbor. Each output is drawn from this, so they agree.
import random
import ./choices { Choices }
import ./entries { Mistake }
import ./harbor { Harbor, Light, have_usable_choices }
import ./lookout { Appearance, Trace }
import ./quiz { Question, Reason }
import ./reel { Reel }
import ./shortlist { Candidate }
import ./ticks { Span }

pub type Lesson {
  pub readonly harbor: Harbor,
  pub readonly traces: List<Trace>,
  pub readonly exercises: List<Exercise>,
  pub readonly reasons: List<Reason?>,  // For each light that has no exercise, why not.
  pub readonly reel: Reel,
}
  // Each light has its own trace, which never has it seen behind land or out of range.
  claim @traces.size == @harbor.lights.size
    and every at, trace in @traces { lookout.is_trace_of(@harbor, @harbor.lights[at], trace) }
  // Each exercise asks a fair question about its own light, and offers the choices for that light.
  claim every exercise in @exercises {
    quiz.is_fair(@traces, exercise.question)
      and @harbor.lights.get(exercise.question.light) == exercise.light
      and choices.has_one_answer(exercise.choices, exercise.light.rhythm)
  }
  // Its four choices are different, and include all those that were written for its light.
  claim every exercise in @exercises {
    choices.has_four_different(exercise.choices)
      and choices.has_all_written(exercise.choices, exercise.light.wrong_choices)
  }
  // An exercise's ring never holds a second lamp.
  claim every exercise in @exercises { quiz.rings_one_lamp(@traces, exercise.question) }
  // The exercises are numbered in order, and one is over before the next begins.
  claim every at, exercise in @exercises { exercise.number == at + 1 }
  claim every at in 1..@exercises.size {
    @exercises[at - 1].question.span.end <= @exercises[at].question.span.start
  }
  // No cut falls between two whole periods before a question and the end of its answer.
  claim every exercise in @exercises {
    @reel.plays_through(
      exercise.question.span.start - 2 * exercise.light.rhythm.period,
      exercise.question.span.end,
    )
  }
  // Each light has either an exercise or a reason.
  claim @reasons.size == @traces.size
    and every light, reason in @reasons { (reason is none) == asks_about(@exercises, light) }

// A question as it's put to the student.
pub data Exercise { number: Int, question: Question, light: Light, choices: Choices }

pub fn prepare(harbor: Harbor) -> Lesson {
  proved require have_usable_choices(harbor.lights)
  claim identical(result.harbor, harbor) and result.reel.length() == harbor.course.duration()
  claim result.exercises.map(exercise => exercise.question) == quiz.plan(result.traces)
  claim every light, reason in result.reasons {
    if reason is some(given) { quiz.is_first_reason(result.traces, light, given) }
  }

  traces = lookout.trace_all(harbor)
  charted = harbor.lights.map(light => light.rhythm)
  var exercises = List<Exercise>()
  for index, question in quiz.plan(traces) {
    light = traces[question.light].light

    // A lesson can be made again to match sheets that were handed out.
    var rng = random.stream(question.span.start, index)
    exercises.push(Exercise {
      number: index + 1,
      question,
      light,
      choices: choices.offer(light.rhythm, light.wrong_choices, charted, edit rng),
    })
  }

  var reasons = List<Reason?>()
  for light in 0..traces.size {
    reasons.push(if asks_about(exercises, light) { none } else { quiz.why_unasked(traces, light) })
  }

  Lesson { harbor: harbor, traces, exercises, reasons, reel: Reel([harbor.course.span()]) }
}

// Skips the waiting, and the questions that don't fit. The limit is in ticks.
pub fn shorten(take whole: Lesson, limit: Int) -> Lesson {
  claim if succeeds {
    result.reel.length() <= limit and identical(result.harbor, whole.harbor)
  }

  claim if whole.reel.length() <= limit { succeeds and identical(result, whole) }
  claim if whole.reel.length() > limit {
    offered = whole.exercises.map(exercise => exercise.candidate())
    chosen = shortlist.choose(offered, limit)
    if chosen.is_empty() {
      fails
    } else {
      succeeds
        and result.reel.length() == shortlist.time_for(offered, chosen)
        and has_just(result.exercises, whole.exercises, chosen)
    }
  }

  // A light is left out to fit only if the whole passage has no reason, and so asks about it.
  claim if succeeds {
    every light, reason in result.reasons {
      reason is none or reason == (whole.reasons[light] else :left_out(limit))
    }
  }

  if whole.reel.length() <= limit { return whole }

  candidates = whole.exercises.map(exercise => exercise.candidate())
  kept = shortlist.choose(candidates, limit)
  if kept.is_empty() { fail nothing_fits(candidates, limit) }

  var exercises = List<Exercise>()
  for at, exercise in whole.exercises {
    invariant has_just(exercises, whole.exercises[..at], kept)

    if kept.has(at) {
      exercises.push(Exercise { ..exercise, number: exercises.size + 1 })
    }
  }

  var reasons = List<Reason?>()
  for light, reason in whole.reasons {
    reasons.push(if asks_about(exercises, light) { none } else { reason else :left_out(limit) })
  }

  Lesson { ..whole, exercises, reasons, reel: shortlist.reel_for(candidates, kept) }
}

// The exercises are those at the kept positions, with nothing changed but their numbers.
spec fn has_just(exercises: [Exercise], whole: [Exercise], kept: [Int]) -> Bool {
  none_lost = every at, original in whole {
    not kept.has(at)
      or any exercise in exercises { exercise == Exercise { ..original, number: exercise.number } }
  }

  none_lost and every exercise in exercises {
    any at, original in whole {
      kept.has(at) and exercise == Exercise { ..original, number: exercise.number }
    }
  }
}

const lead_in = 30  // Ticks for finding a light, before its two periods.

fn Exercise.candidate(self) -> Candidate {
  start = max(@question.span.start - 2 * @light.rhythm.period - lead_in, 0)
  Candidate { need: Span { start, end: @question.span.end }, notation: @light.rhythm.notation }
}

fn nothing_fits(candidates: [Candidate], limit: Int) -> Mistake {
  proved require shortlist.are_in_order(candidates)

  var message = "no question fits in {ticks.as_clock(limit)}"
  lengths = List.filled_by(candidates.size, at => shortlist.reel_for(candidates, [at]).length())
  if lengths.min() is some(shortest) {
    message.add("; the shortest needs {ticks.as_clock(shortest)}")
  }

  Mistake { line: none, message }
}

pub fn Lesson.is_shortened(self) -> Bool { @reel.length() < @harbor.course.duration() }

// The exercise's question, in playing time.
pub fn Lesson.as_played(self, exercise: Exercise) -> Question {
  [scene] = @reel.scenes_in(exercise.question.span) else panic("no cut falls in a question")
  Question { ..exercise.question, span: scene.playing() }
}

// When a light is visible in what's played, in playing time.
pub fn Lesson.appearances(self, trace: Trace) -> List<Appearance> {
  trace.appearances().flat_map(shown => {
    @reel.scenes_in(shown.span).map(scene => Appearance { ..shown, span: scene.playing() })
  })
}

fn asks_about(exercises: [Exercise], light: Int) -> Bool {
  exercises.any(exercise => exercise.question.light == light)
}

pub fn Exercise.prompt(self) -> Text {
  "What is the rhythm of the ringed {@question.color.name} light? Find it on the chart."
}

pub fn Exercise.options(self) -> List<Text> {
  List.filled_by(@choices.rhythms.size, at => {
    "{choices.letters[at]}. {@choices.rhythms[at].label(@question.color.letter)}"
  })
}

pub fn Exercise.answer(self) -> Text {
  sector: Text = if @light.sectors.size > 1 { ", in its {@question.color.name} sector" } else { "" }
  "{@options()[@choices.right]} is the {@light.name} {@light.kind.name}{sector}."
}
