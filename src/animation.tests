import ./harbor_file

test "a light's keyframes are its rhythm" {
  harbor =
    harbor_file.parse("course: 0:00 0,0 0:01 0,0\nbuoy A: 0,9 F 1M\nbuoy B: 0,9 Fl(3) 10s 1M")
  expect flashing(harbor.lights[0]).text() == ""
  switches = flashing(harbor.lights[1]).into_text()
  expect switches.contains("values='1;0;1;0;1;0'")
  expect switches.contains("keyTimes='0;0.05;0.15;0.2;0.3;0.35' dur='10s'")
  expect switches.contains("begin='-3.7s'")
}

test "content is hidden outside its span, but stays after the passage" {
  middle = during(Span { start: 15, end: 40 }, 90, "").into_text()
  expect middle.contains("<g display='none'>")
  expect middle.contains("to='inline' begin='1.5s'") and middle.contains("to='none' begin='4s'")
  expect not during(Span { start: 0, end: 90 }, 90, "").text().contains("none")
}

test "keyframes are sparse on a straight line, and follow a curve closely" {
  span = Span { start: 10, end: 260 }
  expect Motion(span, 1, tick => [F64(tick)]).attributes()
    == "values='10;110;210;260' keyTimes='0;0.4;0.8;1' begin='1s' dur='25s' fill='freeze'"

  frames = Motion(span, 1, tick => [9000.0 / F64(tick)]).frames
  for at in 1..frames.size {
    (from, to) = (frames[at - 1], frames[at])
    for tick in from.tick..to.tick {
      slope = (to.values[0] - from.values[0]) / F64(to.tick - from.tick)
      expect (from.values[0] + slope * F64(tick - from.tick) - 9000.0 / F64(tick)).abs() < 1.0
    }
  }
}

test "an S-bend isn't taken for a straight line" {
  expect Motion(Span { start: 0, end: 100 }, 1, tick => [F64(tick - 50).powi(3)]).frames.size > 2
}

test "nor is a dart out and back that takes two seconds" {
  peak = 10 * each(1..10)
  dart = Motion(Span { start: 0, end: 100 }, 1, tick => [F64(max(10 - (tick - peak).abs(), 0))])
  expect dart.frames.any(frame => frame.values[0] > 9.5)
}

test "nor, in a short span, is a bend that's over within a second" {
  peak = each(1..25)
  bend = Motion(Span { start: 0, end: 25 }, 1, tick => [if tick == peak { 2.0 } else { 0.0 }])
  expect bend.at(peak) == [2.0]
}

test "a detailed motion keeps its outline's keyframes, even those closer than its own may be" {
  outline = Motion(Span { start: 0, end: 250 }, 1, tick => [9000.0 / F64(tick + 1)])
  detail = outline.detailed(20, tick => [F64(tick % 50), F64(tick)])
  expect outline.frames.all(frame => detail.frames.count(kept => kept.tick == frame.tick) == 1)
  expect detail.frames.size > outline.frames.size
  expect detail.frames.all(frame => frame.values == [F64(frame.tick % 50), F64(frame.tick)])
}

test "one value of a motion needs fewer keyframes, and stays within the slack" {
  whole =
    Motion(Span { start: 0, end: 900 }, 1, tick => [F64(tick * tick), (F64(tick) / 90.0).sin()])
  wave = whole.one_value(0.005, values => values[1])
  expect wave.frames.size < whole.frames.size / 10
  for tick in 0..=900 { expect (wave.at(tick)[0] - whole.at(tick)[1]).abs() <= 0.005 }
}

const two_scenes = Reel([Span { start: 0, end: 30 }, Span { start: 180, end: 230 }])

test "a motion that's cut waits through a card, and then jumps" {
  whole = Motion(Span { start: 0, end: 300 }, 1, tick => [F64(tick)])
  expect whole.played(two_scenes.scenes).attributes()
    == "values='0;30;30;180;180;200;230' keyTimes='0;0.3;0.49;0.49;0.5;0.7;1' begin='0s' dur='10s' fill='freeze'"
}

test "a loop skips what the reel does, and goes on after it" {
  expect looping(two_scenes, "animate").text()
    == "<animate begin='-0s' end='3s' repeatCount='indefinite'/><animate begin='-13s' repeatCount='indefinite'/>"
}
