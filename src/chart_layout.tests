import ./harbor_file

test "the harbor fills the chart, with north up and one scale both ways" {
  paper = Projection(harbor_file.parse("course: 0:00 0,0  1:00 0,1480\nbuoy A: 400,0 Q 1M"))
  expect paper.spot(Point { x: 0, y: 148_000 }) == Spot { x: 320.0, y: 50.0 }
  expect paper.spot(Point { x: 40_000, y: 0 }) == Spot { x: 520.0, y: 790.0 }
  expect paper.grid_step() == 200
}

test "labels keep off each other, and stay on the paper" {
  var taken = List<Patch>()
  anchor = Spot { x: 400.0, y: 400.0 }
  expect place_label(edit taken, anchor, 80.0, 30.0).x > 440.0
  expect place_label(edit taken, anchor, 80.0, 30.0).x < 360.0
  expect place_label(edit taken, Spot { x: 790.0, y: 90.0 }, 80.0, 30.0).x < 790.0
}

test "land is named only where it's on the chart" {
  scene = harbor_file.parse("""
    course: 0:00 0,0  1:00 0,740
    land Near: 5m 200,0 9000,0 9000,700 200,700
    land Far: 5m 0,5000 100,5000 0,5100
    """)
  paper = Projection(scene)
  expect paper.inland(scene.lands[0], 30.0, []) is some(spot) and 620.0 < spot.x < side
  expect paper.inland(scene.lands[1], 30.0, []) is none
}
