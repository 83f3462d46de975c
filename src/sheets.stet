// The students' question sheet, and the instructor's key. Both go by playing time.
import ./harbor { Sector }
import ./lesson { Exercise, Lesson }
import ./lookout { Sighting, Trace }
import ./quiz { Reason }
import ./ticks { Span }

pub fn questions(plan: Lesson) -> Text {
  var sheet = heading(plan, "questions")
  for exercise in plan.exercises {
    seen = plan.traces[exercise.question.light].sightings[exercise.question.span.start]
      else panic("a light is visible when it's asked about")
    sheet.add(
      "\n{exercise.number}. {time_allowed(plan, exercise)}, {direction(seen)}\n   {exercise.prompt()}\n"
    )
    sheet.add("   {exercise.options().join("    ")}\n")
  }

  sheet
}

pub fn answers(plan: Lesson) -> Text {
  var sheet = heading(plan, "answers") + "\n"
  for exercise in plan.exercises {
    sheet.add("{exercise.number}. {time_allowed(plan, exercise)}: {exercise.answer()}\n")
  }

  if plan.is_shortened() {
    sheet.add("\nThe scenes. All other times on this sheet are playing times.\n\n")
    for at, scene in plan.reel.scenes {
      (playing, passage) = (as_times(scene.playing()), as_times(scene.passage))
      sheet.add("Scene {at + 1} plays from {playing}, and is {passage} of the passage\n")
    }
  }

  sheet.add("\nThe lights, in seconds of light and (darkness)\n")
  for light, trace in plan.traces {
    sheet.add(describe(plan, trace))
    if plan.reasons[light] is some(reason) {
      sheet.add("   no question: {explain(plan, reason)}\n")
    }
  }

  sheet
}

fn heading(plan: Lesson, subject: Str) -> Text {
  title = "{plan.harbor.name}, visibility {plan.harbor.fog}: {subject}\n"
  if not plan.exercises.is_empty() { return title }
  title + "\nThere are no questions, since no light can be told apart for long enough.\n"
}

fn time_allowed(plan: Lesson, exercise: Exercise) -> Text {
  asked = plan.as_played(exercise)
  as_times(Span { start: asked.span.start, end: asked.answered_at() })
}

fn as_times(span: Span) -> Text { "{ticks.as_clock(span.start)} to {ticks.as_clock(span.end)}" }

fn direction(seen: Sighting) -> Text {
  degrees = (Int(seen.off_bow).abs() + 5) / 10
  if degrees == 0 { return "dead ahead" }
  "{degrees}° to {if seen.off_bow < 0 { "port" } else { "starboard" }}"
}

fn describe(plan: Lesson, trace: Trace) -> Text {
  light = trace.light
  var entry = "\n{light.name}: {light.label()}\n   {light.rhythm.spelled_out()}\n"
  for sector in light.sectors {
    if not sector.is_all_round() {
      entry.add("   {sector.color.name} sector {limits(sector)}\n")
    }
  }

  for shown in plan.appearances(trace) {
    entry.add("   shows {shown.color.name} from {as_times(shown.span)}\n")
  }

  if plan.appearances(trace).is_empty() and not trace.appearances().is_empty() {
    entry.add("   shows only in parts that aren't played\n")
  }

  entry
}

fn explain(plan: Lesson, reason: Reason) -> Text {
  match reason {
    :never_visible => "never visible"
    :fixed => "fixed"
    :no_chance => "never in the picture in one color for long enough"
    :look_alikes(rivals) => "a look-alike spoils every such chance ({names(plan, rivals)})"
    :crowded(rivals) =>
      "another light crowds its ring at every remaining chance ({names(plan, rivals)})"
    :time_taken => "other questions take its time"
    :left_out(limit) => "left out to fit {ticks.as_clock(limit)}"
  }
}

fn names(plan: Lesson, lights: [Int]) -> Text {
  lights.map(light => plan.harbor.lights[light].name).join(", ")
}

fn limits(sector: Sector) -> Text {
  "{as_degrees(sector.start)} to {as_degrees((sector.start + sector.width) % harbor.full_circle)}"
}

fn as_degrees(tenths: Int) -> Text { "{(tenths / 10).zero_pad(3)}.{tenths % 10}°" }
