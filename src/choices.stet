// Picks the rhythms that a question offers.
import random
import ./rhythm { Period, Rhythm }

pub const letters: List<Text> = ["A", "B", "C", "D"]

pub type Choices { pub readonly rhythms: List<Rhythm>, pub readonly right: Size }

// These make up the number in a harbor with few lights. Four of them are so far apart in pace that
// no rhythm looks like two, so any three choices leave a fourth.
const spares: List<Rhythm> = [
  spare("Fl(2)", 60),
  spare("Iso", 40),
  spare("Fl(4)", 120),
  spare("Oc(2)", 100),
  spare("Fl", 30),
  spare("VQ(9)", 100),
  spare("LFl", 100),
]

fn spare(notation: Str, period: Period) -> Rhythm {
  rhythm.expand(notation, period) catch _ { panic("a spare rhythm fits its period") }
}

// The choice that's marked right is the light's rhythm, and no other could be taken for it.
pub spec fn has_one_answer(offered: Choices, answer: Rhythm) -> Bool {
  offered.right < offered.rhythms.size
    and offered.rhythms[offered.right] == answer
    and every at, choice in offered.rhythms { at == offered.right or not answer.resembles(choice) }
}

// No two even have the same flashes and dark spells.
pub spec fn has_four_different(offered: Choices) -> Bool {
  offered.rhythms.size == 4 and are_different(offered.rhythms)
}

spec fn are_different(rhythms: [Rhythm]) -> Bool {
  every later in 0..rhythms.size {
    every at in 0..later { rhythms[at].beats != rhythms[later].beats }
  }
}

// The written choices take the first letters that the answer leaves, in order.
pub spec fn has_all_written(offered: Choices, written: [Rhythm]) -> Bool {
  every at, choice in written {
    offered.rhythms.get(if at < offered.right { at } else { at + 1 }) == choice
  }
}

// The answer's letter doesn't depend on what was written.
spec fn letter_drawn(charted: List<Rhythm>, rng: random.Rng) -> Int {
  var own = rng, pool = charted
  own.shuffle(edit pool)
  letter = own.below(4)
  letter
}

// There's a letter for each, none is repeated, and none is the answer or could be taken for it.
pub spec fn can_offer(answer: Rhythm, written: [Rhythm]) -> Bool {
  written.size <= 3 and are_different(written) and every choice in written {
    choice.beats != answer.beats and not answer.resembles(choice)
  }
}

// Says why a question couldn't offer all the wrong choices that the instructor wrote for it.
pub fn objection(answer: Rhythm, written: [Rhythm]) -> Text? {
  claim (result is none) == (written.size > 0 and can_offer(answer, written))

  if not (1 <= written.size < letters.size) {
    return "expected one to three rhythms, but found {written.size}"
  }

  for at, choice in written {
    if answer.resembles(choice) {
      return "'{choice.name()}' could be taken for the right answer, {answer.name()}"
    }

    // One rhythm can have two notations, such as Fl and Fl(1).
    if written[..at].first_where(earlier => earlier.beats == choice.beats) is some(same) {
      alias: Text = if same == choice {
        ""
      } else {
        ", since '{choice.name()}' flashes just the same"
      }

      return "'{same.name()}' is given twice{alias}"
    }
  }

  none
}

// The written choices come first. It takes the rest from the harbor's other lights where it can.
pub fn offer(
  answer: Rhythm,
  written: [Rhythm],
  charted: [Rhythm],
  edit rng: random.Rng,
) -> Choices {
  proved require can_offer(answer, written)
  claim has_one_answer(result, answer)
  claim has_four_different(result) and has_all_written(result, written)
  claim result.right == letter_drawn(charted, old rng)

  // The pool is shuffled even if it isn't needed, so that the answer draws the same letter.
  var pool = copy charted
  rng.shuffle(edit pool)
  pool.extend(spares)

  var rhythms = copy written
  for other in pool {
    invariant can_offer(answer, rhythms)

    if rhythms.size == letters.size - 1 { break }
    if not answer.resembles(other) and not rhythms.any(wrong => wrong.resembles(other)) {
      rhythms.push(other)
    }
  }

  if rhythms.size < letters.size - 1 { panic("the spares make up the number") }

  right = rng.below(letters.size)
  rhythms.insert(right, answer)
  Choices { rhythms, right }
}
