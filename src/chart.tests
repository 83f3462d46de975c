import ./harbor_file
import ./samples { landfall }

const cove = "course: 0:00 0,0  1:40 0,500\nbeacon Rock & Roll: 0,740 Iso 4s 5M G 000-090"

test "the chart has each light, its rhythm and where it's asked about" {
  picture = draw(lesson.prepare(harbor_file.parse(cove)))
  expect picture.count(">Rock &amp; Roll<") == 2
  expect picture.count(">Iso G 4s 10m 5M<") == 2
  expect picture.contains("M2 31h133m133 0")
  expect picture.contains("translate(420 750)'><circle r='8'")
}

test "the boat sails along the charted course, and points along it" {
  harbor = harbor_file.parse("course: 0:00 0,0  0:10 -740,0")
  expect draw(lesson.prepare(harbor)).contains("<polyline points='790 420 50 420'")
  sailing = boat(Projection(harbor), harbor.course, Reel([harbor.course.span()])).into_text()
  expect sailing.contains("type='translate' values='790 420;50 420'")
  expect sailing.contains("type='rotate' values='270;270'")
}

// One shore goes round the outside, in by a cut, and round the lagoon the same way.
test "water that a shore goes round twice isn't painted as land" {
  harbor = harbor_file.parse("""
    course: 0:00 0,0  0:01 0,5
    land Atoll: 2m  -90,-90 90,-90 90,90 -90,90 -90,-90  -50,-50 50,-50 50,50 -50,50 -50,-50
    """)
  expect shore(Projection(harbor), harbor.lands[0]).text().contains("fill-rule='evenodd'")
}

test "two questions that are asked at one place both show their numbers" {
  harbor =
    harbor_file.parse("course: 0:00 0,0  1:00 0,0\nbuoy A: 0,740 Q 5M\nbuoy B: 200,700 VQ 5M")
  parts = draw(lesson.prepare(harbor)).split_text(")'><circle r='8'").map(part => "{part}")
  places = parts[..parts.size - 1].map(before => "{before.cut_last('(').1 else ""}")
  expect places.size == 2 and places[0] != places[1]
}

test "a far light doesn't shrink the chart, and is labeled with its distance" {
  picture = draw(lesson.prepare(harbor_file.parse(landfall)))
  expect picture.contains("<polyline points='420 790 420 461.1'")
  expect picture.count(">Outer Rock<") == 2 and picture.count(">Fl(2) W 15s 40m 20M<") == 2
  expect picture.contains(">9.0M off<")
}

// The boat makes a pixel a tick, and turns at 0:10. The one scene is from 0:00 to 0:14.
test "a shortened lesson's chart has the whole course, and marks the stretch that's played" {
  text = "course: 0:00 0,0  0:10 60,80  1:16 60,740\nbuoy A: 30,700 Q 5M"
  whole = lesson.prepare(harbor_file.parse(text))
  expect not draw(whole).contains("played")
  picture = draw(lesson.shorten(whole, 200))
  expect picture.contains("<polyline points='390 790 450 710 450 50'")
    and picture.contains(">1:16<")
  expect picture.contains("<path d='M390 790L450 710L450 670' stroke-width='30'")
}
