// The strip below the view, which puts each question and then answers it.
import markup
import ./animation { Motion, number }
import ./lesson { Exercise, Lesson }
import ./quiz { Question }
import ./ticks { Span }

pub fn draw(plan: Lesson) -> Html {
  end = plan.reel.length()
  var slides = List<Html>(), free_from = 0
  for exercise in plan.exercises {
    question = plan.as_played(exercise)
    asked = question.span
    if free_from < asked.start {
      waiting =
        notice("Keep a lookout. Question {exercise.number} of {plan.exercises.size} is coming.")
      slides.push(animation.during(Span { start: free_from, end: asked.start }, end, waiting))
    }

    slides.push(animation.during(asked, end, draw_exercise(exercise, question, end)))
    free_from = asked.end
  }

  if free_from < end {
    closing = if plan.exercises.is_empty() {
      "There are no questions, since no light can be told apart for long enough."
    } else {
      "That was the last question. Reload to sail in again."
    }

    slides.push(animation.during(Span { start: free_from, end }, end, notice(closing)))
  }

  "<rect y='570' width='1200' height='150' fill='#060a14'/>{slides}{timeline(plan)}"
}

fn notice(text: Str) -> Html {
  "<text x='600' y='636' font-size='18' fill='#8293b2' text-anchor='middle'>{text}</text>"
}

fn draw_exercise(exercise: Exercise, as_played: Question, lesson_end: Int) -> Html {
  var options = List<Html>()
  for at, option in exercise.options() {
    options.push("""
      <rect x='{option_x(at)}' y='611' width='276' height='36' rx='6' fill='#152038'/>
      <text x='{option_x(at) + 14}' y='635'>{option}</text>
      """)
  }

  answer: Html = """
    <rect x='{option_x(exercise.choices.right)}' y='611' width='276' height='36' rx='6' fill='none'
     stroke='#8fd0ff' stroke-width='2.5'/>
    <text x='24' y='671' font-size='16' fill='#8fd0ff'>{exercise.answer()}</text>
    """
  answered = Span { start: as_played.answered_at(), end: as_played.span.end }
  """
    <g font-size='18' fill='#dfe7f5'><text x='24' y='598'>{exercise.number}. {exercise.prompt()}</text>
    {options}{animation.during(answered, lesson_end, answer)}</g>
    """
}

fn option_x(at: Int) -> Int { 24 + 292 * at }

// Shows how much of the lesson has gone, and where the questions come.
fn timeline(plan: Lesson) -> Html {
  playing = Span { start: 0, end: plan.reel.length() }
  scale = 1060.0 / F64(playing.end)
  var marks = List<Html>()
  for exercise in plan.exercises {
    span = plan.as_played(exercise).span
    marks.push("<path d='M{number(scale * F64(span.start))} 0H{number(scale * F64(span.end))}'/>")
  }

  progress = Motion(playing, 1, tick => [scale * F64(tick), 0.0])
  marker: Html = "<circle r='5' fill='#dfe7f5'/>"
  """
    <g transform='translate(64 699)' font-size='12' fill='#8293b2' stroke-width='4'>
    <text x='-40' y='4'>0:00</text>
    <text x='1112' y='4' text-anchor='end'>{ticks.as_clock(playing.end)}</text>
    <path d='M0 0H1060' stroke='#152038'/><g stroke='#3f6c9c'>{marks}</g>
    {progress.transform("translate", marker)}</g>
    """
}
