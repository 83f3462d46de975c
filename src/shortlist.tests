// Each has a notation and a length. They're far apart, so each takes 20 ticks more for its card.
fn chosen(questions: [(Text, Int)], limit: Int) -> List<Int> {
  candidates = List.filled_by(questions.size, at => {
    (notation, length) = questions[at]
    start = 1000 * (at + 1)
    Candidate { need: Span { start, end: start + length }, notation }
  })

  choose(candidates, limit).sorted()
}

test "a new notation goes before an earlier question that repeats one" {
  questions: List<(Text, Int)> = [("Fl", 180), ("Fl", 180), ("Fl(2)", 180)]
  expect chosen(questions, 199).is_empty()
  expect chosen(questions, each(200, 399)) == [0]
  expect chosen(questions, each(400, 599)) == [0, 2]
  expect chosen(questions, 600) == [0, 1, 2]
}

test "a question that doesn't fit leaves its notation to a later one" {
  expect chosen([("Q", 180), ("Q", 180), ("Fl", 700), ("Fl", 180)], 400) == [0, 3]
}

test "the rest are tried to the end, even after one that doesn't fit" {
  expect chosen([("Fl", 180), ("Fl", 700), ("Fl", 180)], 400) == [0, 2]
}

test "a question inside another's scene costs nothing" {
  candidates = [(100, 300, "Fl"), (1100, 1300, "Fl"), (1000, 2000, "Oc")].map(
    ((start, end, notation)) => Candidate { need: Span { start, end }, notation }
  )
  expect choose(candidates, 1240).sorted() == [0, 1, 2]
}
