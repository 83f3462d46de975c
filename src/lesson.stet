// Everything that's worked out from a harbor. Each output is drawn from this, so they agree.
import random
import ./choices { Choices }
import ./harbor { Harbor, Light }
import ./lookout { Trace }
import ./quiz { Question }

pub data Lesson { harbor: Harbor, traces: List<Trace>, cards: List<Card> }

// A question as it's put to the student.
pub data Card { number: Int, question: Question, light: Light, choices: Choices }

pub fn prepare(scene: Harbor) -> Lesson {
  traces = lookout.trace_all(scene)
  charted = scene.lights.map(light => light.rhythm)
  var cards = List<Card>()
  for index, question in quiz.plan(traces) {
    light = traces[question.light].light

    // A lesson can be made again to match sheets that were handed out.
    var rng = random.stream(question.span.start, index)
    cards.push(Card {
      number: index + 1,
      question,
      light,
      choices: choices.offer(light.rhythm, charted, edit rng),
    })
  }

  Lesson { harbor: scene, traces, cards }
}

pub fn Card.prompt(self) -> Text {
  "What is the rhythm of the ringed {@question.color.name} light? Find it on the chart."
}

pub fn Card.options(self) -> List<Text> {
  List.filled_by(@choices.rhythms.size, at => {
    "{choices.letters[at]}. {@choices.rhythms[at].label(@question.color.letter)}"
  })
}

pub fn Card.answer(self) -> Text {
  sector: Text = if @light.sectors.size > 1 { ", in its {@question.color.name} sector" } else { "" }
  "{@options()[@choices.right]} is the {@light.name} {@light.kind.name}{sector}."
}
