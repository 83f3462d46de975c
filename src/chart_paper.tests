import ./harbor_file

test "the harbor fills the chart, with north up and one scale both ways" {
  paper = Projection(harbor_file.parse("course: 0:00 0,0  1:00 0,1480\nbuoy A: 400,0 Q 1M"))
  expect paper.spot(Point { x: 0, y: 148_000 }) == Spot { x: 320.0, y: 50.0 }
  expect paper.spot(Point { x: 40_000, y: 0 }) == Spot { x: 520.0, y: 790.0 }
  expect paper.grid_step() == 200
}

// Which of the lights at those places are far.
fn far_among(stops: Str, places: Str) -> Text {
  lines = places.words().map(place => "buoy {place}: {place} Q 1M")
  are_far = far_lights(harbor_file.parse("course: {stops}\n{lines.join("\n")}"))
  are_far.map(is_far => if is_far { "F" } else { "-" }).join("")
}

test "a far light is over a mile from the course, and over three times the median" {
  northward = "0:00 0,0  0:01 0,9000"
  expect far_among(northward, "") == ""
  expect far_among(northward, "50000,0") == "-"
  expect far_among(northward, "9,0 1852,4000") == "--"
  expect far_among(northward, "9,0 {each("1852.01,4000", "1852,-0.01")}") == "-F"
  expect far_among(northward, "3000.01,1 1000,2 9,3 3000,4") == "F---"
  expect far_among(northward, "9000,1 9,2 3000,3") == "---"
}

test "exactly three times isn't over it, on any slant" {
  for east in 1000..1100 {
    places = "{east},-1000 {3 * east},-3000"
    expect far_among("0:00 0,0  0:01 0,0", places) == "--"
    expect far_among("0:00 -7000,-9000  0:01 7000,9000", places) == "--"
  }
}

test "land is named only where it's on the chart" {
  harbor = harbor_file.parse("""
    course: 0:00 0,0  1:00 0,740
    land Near: 5m 200,0 9000,0 9000,700 200,700
    land Far: 5m 0,5000 100,5000 0,5100
    """)
  paper = Projection(harbor)
  near = paper.spots_ashore(harbor.lands[0])
  expect not near.is_empty() and near.all(spot => 620.0 < spot.x < side)
  expect paper.spots_ashore(harbor.lands[1]).is_empty()
}
