import ./harbor_file
import ./samples { slow_passage }

test "the questions that are kept have their old moments and choices, and new numbers" {
  whole = prepare(harbor_file.parse(slow_passage))
  expect shorten(whole, 480).exercises
    == [whole.exercises[0], Exercise { ..whole.exercises[2], number: 2 }]
  expect shorten(whole, 470).exercises == whole.exercises[..2]
}

test "a passage is cut only if it's longer than the limit" {
  whole = prepare(harbor_file.parse(slow_passage))
  expect shorten(whole, 12_000).reel == whole.reel
  expect shorten(whole, 11_990).reel.length() == 710
}

test "a light that keeps one of its two questions needs no reason" {
  text = "course: 0:00 -100,0  2:00 100,600\nbeacon A: 0,3000 Fl 5s 9M G 0-90 R 270-360"
  whole = prepare(harbor_file.parse(text))
  short = shorten(whole, 300)
  expect (whole.exercises.size, short.exercises.size) == (2, 1) and short.reasons[0] is none
}

test "a light that the whole passage doesn't ask about keeps its own reason" {
  text = "course: 0:00 0,0  0:44 0,0\nbuoy A: 0,900 Fl(3) 10s 5M\nbuoy B: 400,900 Iso 4s 5M"
  expect shorten(prepare(harbor_file.parse(text)), 300).reasons[0] == :time_taken
}
