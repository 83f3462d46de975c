import ./harbor_file

test "a question says which side of the bow to look on" {
  (course, buoy, side) = each(
    ("0,1", "500,500", "45° to starboard"),
    ("0,1", "-500,500", "45° to port"),
    ("0,1", "2,500", "dead ahead"),
    ("0,-1", "500,-866", "30° to port"),
    ("-1,0", "-866,500", "30° to starboard"),
  )
  scene = harbor_file.parse("course: 0:00 0,0  1:00 {course}\nbuoy A: {buoy} Q 5M")
  expect questions(lesson.prepare(scene)).contains("1. 0:02 to 0:10, {side}\n")
}
