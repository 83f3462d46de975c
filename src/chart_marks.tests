import ./harbor_file

// A meter is a pixel, and 0,0 is the middle. Each far light is matched by a near one.
fn marks_for(places: [Text]) -> List<Mark> {
  var text = "course: 0:00 0,-370  0:01 0,370"
  for at, place in places { text.add("\nbuoy Far {at}: {place} Q 1M") }
  for at in 0..places.size { text.add("\nbuoy Near {at}: 0,370 Q 1M") }
  harbor = harbor_file.parse(text)
  copy place_all(Projection(harbor), harbor, [])[..places.size]
}

test "arrows in one direction line up, with the farthest light's at the edge" {
  marks = marks_for(["5000,0", "9000,0", "5000,0"])
  expect marks.map(mark => (mark.patch.center.x.round(), mark.patch.center.y.round()))
    == [(809.0, 420.0), (829.0, 420.0), (789.0, 420.0)]
}

test "twenty fit on a line, and any more still point the right way" {
  arrows = marks_for(List.filled(25, "9000,0")).map(mark => mark.patch)
  for at in 0..20 { expect not arrows[at].covers_any(arrows[..at]) }
  expect arrows.all(
    arrow => middle.x < arrow.center.x < side and arrow.center.y.round() == middle.y
  )
}

test "a far light is drawn in place up to the very edge" {
  harbor = harbor_file.parse("""
    course: 0:00 0,-3700  0:01 0,3700
    buoy A: 9,0 Q 1M
    buoy B: -9,0 Q 1M
    buoy C: 4200,0 Q 1M
    buoy D: 4201,0 Q 1M
    """)
  marks = place_all(Projection(harbor), harbor, [])
  expect marks.map(mark => mark.placing) == [:framed, :framed, :far_in_place, :at_edge]
  expect not marks[3].patch.covers_any([marks[2].patch])
}
