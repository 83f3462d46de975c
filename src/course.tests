fn through(stops: [(Int, Int, Int)]) -> Course {
  Course(stops.map(((time, x, y)) => Waypoint { time, place: Point { x, y } }))
}

test "the boat reaches each waypoint on time, at a steady speed" {
  course = through([(0, 0, 0), (100, 0, 1000), (300, -1000, 1000)])
  expect course.duration() == 300
  stretch = course.stretch(99)
  expect [stretch.from.rounded(), stretch.to.rounded()]
    == [Point { x: 0, y: 990 }, Point { x: 0, y: 1000 }]
  expect course.pose(200).place.rounded() == Point { x: -500, y: 1000 }
  expect course.pose(300).place.rounded() == Point { x: -1000, y: 1000 }
}

test "the bow swings smoothly, and the short way through north" {
  course = through([(0, 0, 0), (200, -900, 900), (400, 0, 1800)])
  expect course.pose(0).heading.round() == 315.0
  expect course.pose(400).heading.round() == 405.0
  for tick in 0..400 {
    expect (course.pose(tick + 1).heading - course.pose(tick).heading).abs() < 1.2
  }
}

test "a boat keeps its heading while it waits" {
  course = through([(0, 0, 0), (200, 0, 0), (400, 900, 0), (600, 900, 0)])
  expect course.pose(each(0, 300, 600)).heading.round() == 90.0
  expect through([(0, 5, 5), (10, 5, 5)]).pose(3).heading == 0.0
}
