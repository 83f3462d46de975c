test "even a harbor of twins gives four choices" (period: Period, seed: u8) {
  answer = rhythm.expand(
    each("Fl", "Fl(2)", "Iso", "Oc", "LFl", "Q(4)"),
    period,
  ) catch :period_too_short {
    return
  }

  var rng = random.new(seed)
  expect offer(answer, [answer, answer], edit rng).rhythms.size == 4
}

test "the wrong choices come from the chart, and the right one can be anywhere" {
  charted = ["Fl", "Fl(2)", "Fl(3)", "Iso", "Oc"].map(notation => spare(notation, 150))
  var rng = random.new(1), places = Set<Int>()
  for _ in 0..40 {
    offered = offer(charted[0], charted, edit rng)
    expect offered.rhythms.all(choice => charted.has(choice))
    places.add(offered.right)
  }

  expect places.size == 4
}
