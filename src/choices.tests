test "even a harbor of twins gives four choices" (period: Period, seed: u8) {
  answer = rhythm.expand(
    each("Fl", "Fl(2)", "Iso", "Oc", "LFl", "Q(4)"),
    period,
  ) catch :period_too_short {
    return
  }

  var rng = random.new(seed)
  expect offer(answer, [], [answer, answer], edit rng).rhythms.size == 4
}

test "the wrong choices come from the chart, and the right one can be anywhere" {
  charted = ["Fl", "Fl(2)", "Fl(3)", "Iso", "Oc"].map(notation => spare(notation, 150))
  var rng = random.new(1), places = Set<Int>()
  for _ in 0..40 {
    offered = offer(charted[0], [], charted, edit rng)
    expect offered.rhythms.all(choice => charted.has(choice))
    places.add(offered.right)
  }

  expect places.size == 4
}

// Look-alikes' paces are within 5/4 of each other, so two that share one are within 25/16.
test "four of the spares have no look-alike in common" {
  apart = [spare("VQ(9)", 100), spare("Fl", 30), spare("Oc(2)", 100), spare("LFl", 100)]
  expect apart.all(one => spares.has(one))
  for at in 1..apart.size {
    (quick, slow) = (apart[at - 1], apart[at])
    expect 16 * slow.period * quick.beats.size > 25 * quick.period * slow.beats.size
  }
}

fn Choices.wrong_ones(self) -> List<Rhythm> { @rhythms[..@right] + @rhythms[@right + 1..] }

test "written choices take the other letters in order, even if they look alike" (seed: u8) {
  charted = [spare("Fl(3)", 100), spare("Iso", 40), spare("Fl", 50)]
  written = [spare("Fl(2)", 100), spare("Fl(2)", 110), spare("Oc(3)", 100)]
  count = each(1..=3)
  var rng = random.new(seed), same_rng = random.new(seed)
  offered = offer(charted[0], written[..count], charted, edit rng)
  expect offered.rhythms.size == 4 and offered.wrong_ones()[..count] == written[..count]
  expect offered.right == offer(charted[0], [], charted, edit same_rng).right
}

test "the rest are charted rhythms and then spares, and none looks like a written one" (seed: u8) {
  charted = [spare("Fl(3)", 100), spare("Fl(2)", each(60, 70)), spare("Oc", 80)]
  var rng = random.new(seed)
  expect offer(charted[0], [spare("Fl(2)", 60)], charted, edit rng).wrong_ones()
    == [spare("Fl(2)", 60), spare("Oc", 80), spare("Iso", 40)]
}
