fn spells(notation: Str, period: Period? = none) -> Text { expand(notation, period).spelled_out() }

test "each class of light is expanded" {
  expect spells("F") == "always lit"
  expect spells("Q") == "0.3 + (0.7)"
  expect spells("VQ") == "0.2 + (0.3)"
  expect spells("Fl", 50) == "0.5 + (4.5)"
  expect spells("LFl", 100) == "2 + (8)"
  expect spells("Iso", 25) == "1.25 + (1.25)"
  expect spells("Fl(3)", 100) == "0.5 + (1) + 0.5 + (1) + 0.5 + (6.5)"
  expect spells("Fl(2+1)", 100) == "0.5 + (1) + 0.5 + (2.5) + 0.5 + (5)"
  expect spells("Oc", 40) == "3 + (1)"
  expect spells("Oc(2+1)", 150) == "7 + (1) + 1.5 + (1) + 3.5 + (1)"
  expect spells("VQ(3)", 50) == "0.2 + (0.3) + 0.2 + (0.3) + 0.2 + (3.8)"
  expect spells("Q(6)+LFl", 150) == "0.3 + (0.7) + ".repeat(6) + "2 + (7)"
  expect spells("Mo(A)", 80) == "0.5 + (0.5) + 1.5 + (5.5)"
  expect spells("Mo(EZ)", 150)
    == "0.5 + (1.5) + 1.5 + (0.5) + 1.5 + (0.5) + 0.5 + (0.5) + 0.5 + (7.5)"
}

test "a short period quickens the flashes, until the groups would run together" {
  expect spells("Fl(2+1)", 60) == "0.3 + (0.7) + 0.3 + (1.7) + 0.3 + (2.7)"
  expect expand("Fl(2+1)", 50) fails :period_too_short
  expect expand("Q(3)", 30) fails :period_too_short
  expect expand("LFl", 40) fails :period_too_short
}

test "a group is quickened where its pause would be too short to count by" {
  expect spells("Fl(3)", 50) == "0.3 + (0.7) + 0.3 + (0.7) + 0.3 + (2.7)"
  expect spells("Oc(2)", 60) == "4 + (0.5) + 1 + (0.5)"
  expect spells("Fl(2)", 50) == "0.5 + (1) + 0.5 + (3)"
  expect spells("Fl(4)", 50) == "0.3 + (0.7) + ".repeat(3) + "0.3 + (1.7)"
}

// What's left of a period after one group, given the length of each mark and of each gap.
fn pause_after(count: Int, timing: (Int, Int), period: Period) -> Int {
  100 * period - count * timing.0 - (count - 1) * timing.1
}

test "a group's pause is three times its gaps wherever it can be, and no haste is needless" {
  (class, usual, quicker) = each(("Fl", (500, 1000), (300, 700)), ("Oc", (1000, 1500), (500, 1000)))
  for count in 2..=12 {
    for period in 1..=400 {
      rhythm = expand("{class}({count})", period) catch :period_too_short {
        expect 2 * pause_after(count, quicker, period) < 3 * quicker.1
        continue
      }

      timing = if pause_after(count, usual, period) >= 3 * usual.1 { usual } else { quicker }
      rests = rhythm.beats.map(beat => if class == "Oc" { beat.lit } else { beat.dark })
      expect rests.sorted()
        == List.filled(count - 1, timing.1) + [pause_after(count, timing, period)]
    }
  }
}

test "a light with no gaps to count across isn't hurried, and nor is another class" {
  expect spells("Fl", 11) == "0.5 + (0.6)"
  expect spells(each("Oc", "Oc(1)"), 21) == "1.1 + (1)"
  expect spells("Fl(1+1)", 73) == "0.5 + (2.5) + 0.5 + (3.8)"
  expect spells("LFl(2)", 90) == "2 + (2) + 2 + (3)"
  expect spells("Q(2)", 24) == "0.3 + (0.7) + 0.3 + (1.1)"
  expect spells("Mo(I)", 23) == "0.5 + (0.5) + 0.5 + (0.8)"
}

test "a period is given just where a chart gives one" {
  expect expand(each("Fl", "Iso", "Q(3)", "Mo(U)"), none) fails :needs_period
  expect expand(each("F", "Q", "VQ"), 50) fails :takes_no_period
}

test "other notations are refused" {
  for notation in [
    "", "fl", "Al", "Fl(", "Fl()", "Fl(0)", "Fl(-1)", "Fl(2+)", "Fl(99999999999)", "Iso(2)", "Mo",
    "Mo()", "Mo(a)", "Oc+LFl",
  ] {
    expect expand(notation, 100) fails :unknown
  }
}

test "a label has the period only if a chart would" {
  expect expand("Fl(3)", 75).label("G") == "Fl(3) G 7.5s"
  expect expand("Q", none).label("W") == "Q W"
}

test "a flashing light is mostly dark, and an occulting one mostly lit" (period: Period) {
  count = each(1..7)
  class = each("Fl", "LFl", "Q", "VQ", "Oc")
  rhythm = expand("{class}({count})", period) catch :period_too_short {
    expect period <= count * 50
    return
  }

  expect rhythm.beats.size == count
  expect (rhythm.beats.sum(beat => beat.lit - beat.dark) > 0) == (class == "Oc")
}

test "rhythms resemble each other by what's seen" {
  expect expand("Fl(3)", 100).resembles(expand("Mo(S)", 100))
  expect expand("Fl(3)", 100).resembles(expand("Q(3)", 100))
  expect expand("Q", none).resembles(expand("Fl", 10))
  expect expand("Fl", 40).resembles(expand("Fl", 50))
  expect expand("Fl(2)", 50).resembles(expand("Fl(2+2)", 110))
}

test "a different count, pace or shape tells rhythms apart" {
  expect not expand("Fl(3)", 100).resembles(expand(each("Fl(2)", "Fl(4)", "Fl(2+1)", "Oc(3)"), 100))
  expect not expand("Fl", 40).resembles(expand("Fl", 51))
  expect not expand("Fl", 100).resembles(expand("LFl", 100))
  expect not expand("Q", none).resembles(expand(each("VQ", "F"), none))
  expect not expand("Mo(A)", 100).resembles(expand("Mo(N)", 100))
}

test "every rhythm resembles itself, and resemblance goes both ways" {
  var rhythms = List<Rhythm>()
  for notation in ["Fl", "Fl(2)", "Fl(1+1)", "Fl(2+1)", "Fl(1+2)", "Oc", "Iso", "Q(3)", "Mo(U)"] {
    for period in 70..=200 by 10 { rhythms.push(expand(notation, period)) }
  }

  for a in rhythms {
    expect a.resembles(a)
    for b in rhythms { expect a.resembles(b) == b.resembles(a) }
  }
}
