import ./harbor_file

const anchored = "course: 0:00 0,0  2:00 0,0\n"
const ahead = "buoy A: 0,900 Fl(3) 10s 5M\n"

fn asked(text: Str) -> Text {
  traces = lookout.trace_all(harbor_file.parse(text))
  plan(traces)
    .map(question => {
      "{traces[question.light].light.name} {question.color.letter} {question.span.start}"
    })
    .join(", ")
}

test "a light is asked about once, as soon as two whole periods have been seen" {
  expect asked(anchored + ahead) == "A W 200"

  // It comes into range in tick 250, so the first whole period starts at 300.
  expect asked("course: 0:00 0,0  1:40 0,1000\nbuoy A: 0,1176 Fl 10s 0.5M") == "A W 500"
}

test "a question needs time for its answer" {
  expect asked("course: 0:00 0,0  0:44 0,0\n" + ahead) == "A W 200"
  expect asked("course: 0:00 0,0  0:43 0,0\n" + ahead) == ""
}

test "a visible look-alike rules a question out, even from astern" {
  expect asked(anchored + ahead + "buoy B: 400,{each(900, -900)} Mo(S) 11s 5M") == ""
}

// In the last two pairs, one light's closing pause is more than twice as long as the other's.
test "so does a light with the same flashes on the chart, and nearly the same period" {
  expect asked(anchored + "buoy A: 0,900 Fl(4) 6.4s 5M\nbuoy B: 400,900 Fl(4) 6.5s 5M") == ""
  expect asked(anchored + "buoy A: 0,900 Fl(5) 8s 5M\nbuoy B: 400,900 Fl(5) 10s 5M") == ""
  expect asked(anchored + "buoy A: 0,900 Fl(5) 5.4s 5M\nbuoy B: 400,900 Fl(5) 6.7s 5M") == ""
  expect asked(anchored + "buoy A: 0,900 Fl(9) 15.4s 5M\nbuoy B: 400,900 Fl(9) 15.5s 5M") == ""
}

test "a twin that's hidden, out of range or of another color doesn't" {
  expect asked(anchored + ahead + "buoy B: 400,900 Fl(3) 10s 0.1M") == "A W 200"
  expect asked(anchored + ahead + "buoy B: 400,900 Fl(3) 10s 5M\nland: 5m 9,90 90,90 90,99")
    == "A W 200"
  expect asked(anchored + ahead + "buoy B: 400,900 Fl(3) R 10s 5M") == "B R 263, A W 600"
}

test "there's no question on a light that's fixed, out of the picture or crowded" {
  expect asked(anchored + "buoy A: 0,900 F 5M") == ""
  expect asked(anchored + "buoy A: 900,0 Q 5M") == ""
  expect asked(anchored + ahead + "buoy B: 10,900 Q 5M") == ""
  expect asked(anchored) == ""
}

test "the watch starts again when a light changes color" {
  text = "course: 0:00 -100,0  2:00 100,600\nbeacon A: 0,3000 Fl 5s 9M G 0-90 R 270-360"
  expect asked(text) == "A G 100, A R 750"
}

test "lights in line get questions only if one is well above the other" {
  expect asked(anchored + ahead + "buoy B: 0,500 F R 5M") == ""
  expect asked(anchored + ahead + "beacon B: 0,1200 F 30m 5M") == "A W 200"
}

// A stays at 45°. In tick 47, B goes from 41° to 50°.
test "a buoy that's close aboard doesn't sweep through the ring between two ticks" {
  passage = "course: 0:00 0,0  0:30 0,300\nbuoy A: 3000,3050 Q 5M\n"
  expect asked(passage + "buoy B: 3,50.5 F {each("W", "R")} 5M") == "A W 50"

  // In tick 7 there's no ring yet.
  expect asked(passage + "buoy B: 3,10.5 F 5M") == "A W 20"
}

fn why(text: Str) -> Reason { why_unasked(lookout.trace_all(harbor_file.parse(text)), 0) }

test "a light with no question gets the first reason that's true" {
  expect why(anchored + "buoy A: 0,900 F 0.1M") == :never_visible
  expect why(anchored + "buoy A: 0,-900 F 5M") == :fixed
  expect why(anchored + "buoy A: 0,-900 Q 5M\nbuoy B: 0,900 Q 5M") == :no_chance
  expect why("course: 0:00 0,0  0:43 0,0\n" + ahead) == :no_chance
  expect why(anchored + ahead + "buoy B: 10,900 Fl(3) 10s 5M") == :look_alikes([1])
  expect why(anchored + ahead + "buoy B: 10,900 Fl(3) R 10s 5M") == :crowded([1])
}

// It shows for 45 s, but its first whole period starts 5 s into them.
test "a chance starts as the light's period does" {
  expect why("course: 0:00 0,0  1:10 0,700\nbuoy A: 0,1176 Fl 10s 0.5M") == :no_chance
}

// The only chance is over at 0:44. C comes into range at 0:43.9, and D at 0:44.
test "each look-alike that spoils a chance is named, and no other" {
  twins = ["B: 400,-900 Mo(S) 10s 5M", "C: 0,1365 Fl(3) 10s 0.5M", "D: 0,1366 Fl(3) 10s 0.5M"]
  text = "course: 0:00 0,0  0:50 0,500\n{ahead}buoy {twins.join("\nbuoy ")}"
  expect why(text) == :look_alikes([1, 2])
}

// B and C are lost together, as the boat drops back.
test "a light that only crowds chances which a look-alike spoils isn't named" {
  expect why("""
    course: 0:00 0,0  1:00 0,1  1:01 0,-100  3:00 0,-99
    buoy A: 0,900 Q 5M
    buoy B: 400,800 Q 0.5M
    buoy C: 10,900 F 0.5M
    buoy D: -10,900 F 5M
    """)
    == :crowded([3])
}

test "a lamp that sweeps through the ring crowds it" {
  text = "course: 0:00 0,0  0:16 0,160\nbuoy A: 3000,3050 Q 5M\nbuoy B: 3,50.5 F 5M"
  expect why(text) == :crowded([1])
}

test "a light may lose its only chance to another's question" {
  text = "course: 0:00 0,0  0:44 0,0\n" + ahead + "buoy B: 400,900 Iso 4s 5M"
  expect asked(text) == "B W 83" and why(text) == :time_taken
}
