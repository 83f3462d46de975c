import ./harbor_file
import ./samples { slow_passage }

const northward = "course: 0:00 0,0  1:40 0,1000\n"

fn drawn(entries: Str) -> Text { draw(lesson.prepare(harbor_file.parse(northward + entries))) }

test "a light is drawn on its bearing, until it's abeam" {
  picture = drawn("buoy A: 500,500 Q 5M")
  expect picture.contains("translate(1050 340)")
  expect picture.contains("to='none' begin='50.1s'")
}

test "a light is drawn from when it comes into range, and not at all if it never does" {
  expect drawn("buoy A: 0,1176 Q 0.5M").contains("to='inline' begin='25s'")
  expect not drawn("buoy A: 0,2000 Q 0.5M").contains("lamp")
}

test "a harbor's name can't add markup" {
  expect drawn("harbor: <b> & Co").contains("&lt;b&gt; &amp; Co")
}

test "a question's ring and panel come and go together, and its answer comes last" {
  picture = drawn("buoy A: 0,2000 Fl(3) 10s 5M")
  expect picture.count(
    "to='inline' begin='20s'/><set attributeName='display' to='none' begin='44s'"
  ) == 2
  (before_answer, _) = picture.cut_text("to='inline' begin='40s'")
  expect picture.contains("is the A buoy") and not before_answer.contains("is the A buoy")
}

// A color's letter for each glow of it.
fn glows(picture: Str) -> Text {
  Color.all.map(color => color.letter.repeat(picture.count("url(#{color.name})"))).join("")
}

test "a lamp and its reflection have the color of the sector that the boat is in" {
  picture = drawn("beacon A: 300,2000 Iso 4s 5M G 000-010 R 010-020 Y 020-030")

  // The bearing reaches 010 at 29.9 s. The light is drawn again then, but its tower just stays.
  expect picture.split_text("to='inline' begin='29.9s'").map(part => glows(part)) == ["GG", "RR"]
}

test "a reflection flashes with its lamp" {
  harbor = harbor_file.parse(northward + "buoy A: 0,2000 Fl(3) 10s 5M")
  shown = Appearance { color: :white, span: harbor.course.span() }
  switch = animation.flashing(harbor.lights[0]).into_text()
  light = draw_light(harbor, Reel([shown.span]), harbor.lights[0], shown).into_text()
  expect light.contains("{switch}\n<ellipse") and light.contains("{switch}\n<circle")
}

// The y of each corner at the start, for each land and then each tower.
fn levels(entries: Str) -> List<List<F64>> {
  drawn(entries).split_text("<polygon points='").list()[1..].map(shape => {
    numbers = shape.cut('\'').0.words().filter_map(word => word.to_float())
    List.filled_by(numbers.size / 2, at => numbers[2 * at + 1])
  })
}

test "a tower on a headland starts at its top, and one in front of it at the waterline" {
  headland = "land: 45m -300,1100 300,1100 300,1900 -300,1900\n"
  on_land = levels(headland + "beacon A: 0,1130 Q 58m 9M")[1]
  expect camera.level(45.0, 1100.0) < on_land[each(0, 3)] < camera.level(25.0, 1300.0)
  in_front = levels(headland + "beacon A: 0,1090 Q 58m 9M")[1]
  expect (in_front[each(0, 3)] - camera.level(0.0, 1090.0)).abs() < 0.1
}

test "a tower stands on the higher of two lands, and never hangs from one" {
  (shelf, hill) = ("land: 1m -900,1100 900,1100 0,9000\n", "land: 45m -300,1200 300,1200 0,1900\n")
  tower = "beacon A: 0,1230 Q 58m 9M"
  expect levels(each(shelf + hill, hill + shelf) + tower)[2] == levels(hill + tower)[1]
  low = levels(shelf + "beacon A: 0,1100 Q 2m 9M")[1]
  expect low[0] >= low[1]
}

test "a tower on a mole stands on the mole, when an island lies between that and its coast" {
  shapes = levels("""
    land: 70m 600,1300 -50,1300 -50,1304 580,1304 580,1600 -900,1600 -900,2600 1500,2600 1500,1300
    land: 50m -200,1400 250,1400 250,1500 -200,1500
    beacon A: 0,1302 Q 75m 9M
    """)
  expect camera.level(10.0, 1300.0)
    < shapes[shapes.size - 1][each(0, 3)]
    < camera.level(3.0, 1300.0)
}

test "a tower is drawn the same when its light is out of sector or range" {
  unlit = each("beacon A: 50,1500 Q 9M R 180-190", "beacon A: 50,1500 Q 0.1M")
  expect not drawn(unlit).contains("lamp")
  expect levels(unlit) == levels("beacon A: 50,1500 Q 9M")
}

test "a shortened view has a card before each scene, and keeps each light's place in its period" {
  picture = draw(lesson.shorten(lesson.prepare(harbor_file.parse(slow_passage)), 480))
  expect picture.contains(">Sailing on to 1:33<") and picture.contains(">Sailing on to 13:33.9<")
  expect picture.contains("begin='23s'/><set attributeName='display' to='none' begin='25s'/><rect")
  expect picture.count("class='lamp'") == 2 and picture.count("class='ring'") == 2

  // A period starts 3 s into the scene, at 0:28, and so at 0:00 too.
  expect picture.contains("dur='4s'\n begin='-0s'")
  expect picture.contains("Question 2 of 2") and picture.contains(">0:48<")
}
