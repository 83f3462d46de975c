// Picks the rhythms that a question offers.
import random
import ./rhythm { Period, Rhythm }

pub const letters: List<Text> = ["A", "B", "C", "D"]

pub type Choices { pub readonly rhythms: List<Rhythm>, pub readonly right: Size }

// These make up the number in a harbor with few lights.
const spares: List<Rhythm> = [
  spare("Fl(2)", 60),
  spare("Iso", 40),
  spare("Fl(4)", 120),
  spare("Oc(2)", 100),
  spare("Fl", 30),
  spare("VQ(9)", 100),
  spare("LFl", 100),
]

fn spare(notation: Str, period: Period) -> Rhythm {
  rhythm.expand(notation, period) catch _ { panic("a spare rhythm fits its period") }
}

// The choice that's marked right is the light's rhythm, and no other could be taken for it.
pub spec fn has_one_answer(offered: Choices, answer: Rhythm) -> Bool {
  offered.right < offered.rhythms.size
    and offered.rhythms[offered.right] == answer
    and every at, choice in offered.rhythms { at == offered.right or not answer.resembles(choice) }
}

// Takes the wrong choices from the harbor's other lights where it can.
pub fn offer(answer: Rhythm, charted: [Rhythm], edit rng: random.Rng) -> Choices {
  claim has_one_answer(result, answer)

  var pool = copy charted
  rng.shuffle(edit pool)
  pool.extend(spares)

  var rhythms = List<Rhythm>()
  for other in pool {
    if rhythms.size == letters.size - 1 { break }
    if not answer.resembles(other) and not rhythms.any(wrong => wrong.resembles(other)) {
      rhythms.push(other)
    }
  }

  right = rng.below(rhythms.size + 1)
  rhythms.insert(right, answer)
  Choices { rhythms, right }
}
