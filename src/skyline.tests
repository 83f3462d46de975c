import ./harbor_file

const island = "land: 30m -100,100 100,100 100,300 -100,300\n"

fn drawing(harbor: Harbor) -> Text {
  draw(harbor, Reel([harbor.course.span()]), silhouettes(harbor)).into_text()
}

test "a silhouette ends where the land's shadow does, and is no higher than the land" {
  harbor = harbor_file.parse(island + "course: 0:00 0,0  0:01 0,0")
  (land, boat) = (harbor.lands[0], harbor.course.pose(0).place)
  spread = bearings_spanned(harbor.course, land.shore)[0]
  [left, middle, right] = columns_seen(land, Run { start: 0, end: 4 }, harbor.fog, boat, spread, 3)
    else panic("there are three")
  expect [left.x.round(), right.x.round()] == [-450.0, 450.0]
  expect camera.level(30.0, 100.0) < middle.top < camera.level(5.0, 100.0)
  expect nearest(harbor.lands, boat) == 100.0
}

test "land doesn't jump as the boat goes right round it" {
  harbor = harbor_file.parse(
    island + "course: 0:00 200,0  1:00 200,400  2:00 -200,400  3:00 -200,0  4:00 200,0"
  )
  spreads = bearings_spanned(harbor.course, harbor.lands[0].shore)
  for tick in 0..2400 {
    expect (spreads[tick + 1].left - spreads[tick].left).abs() < 1.0
  }

  expect (spreads[2400].left - spreads[0].left).round() == -360.0
}

test "land that's dead ahead is drawn in the middle of the picture" {
  harbor = harbor_file.parse(island + "course: 0:00 0,0  0:01 0,0")
  drawn = drawing(harbor)
  expect drawn.contains("<g transform='translate(600 0)'>")
  expect drawn.contains("<g transform='translate(0)'>\n<polygon points='-450 ")
}

// The numbers of each keyframe, in the first attribute of that name.
fn keyframes(drawn: Str, name: Str) -> List<List<F64>> {
  (_, some(rest)) = drawn.cut_text("{name}='") else panic("it's animated")
  rest.cut('\'').0.split(';').map(frame => frame.words().filter_map(word => word.to_float()))
}

data Upright { x: F64, height: F64 }

// Reads the columns back from a polygon, which goes along the skyline and back along the waterline.
fn uprights(points: [F64]) -> List<Upright> {
  corners = points.chunks(2).map(corner => (corner[0], corner[1]))
  waterline = corners.reversed()
  List.filled_by(corners.size / 2, column => {
    (x, top) = corners[column]
    (foot_x, foot) = waterline[column]
    expect foot_x == x
    Upright { x, height: foot - top }
  })
}

test "a headland's edge keeps up as the boat passes close by it" {
  harbor = harbor_file.parse(island + "course: 0:00 103,200  0:10 103,300")
  drawn = silhouettes(harbor)[0].parts[0].columns.outline().polygon().into_text()
  times = keyframes(drawn, "keyTimes").map(share => (100.0 * share[0]).round())
  edges = keyframes(drawn, "values")
    .map(points => uprights(points).last()?.x else panic("it has columns"))
  for tick in 0..100 {
    at = times.find_last_where(time => time <= F64(tick)) else panic("the first is 0")
    share = (F64(tick) - times[at]) / (times[at + 1] - times[at])
    edge = edges[at] + share * (edges[at + 1] - edges[at])
    corner = -10.0 * F64(3.0).atan2(F64(100 - tick)).to_degrees()
    expect (edge - corner).abs() < 1.0
  }
}

test "its keyframes are written once, however often the boat turns right round" {
  harbor = harbor_file.parse(
    island
      + "course: 0:00 0,0  0:20 0,50  0:40 50,0  1:00 0,0  1:20 0,50  1:40 50,0  2:00 0,0  2:20 0,50"
  )
  expect drawing(harbor).count("attributeName='points'") == 1
}

// The coast is close astern, and curves round to end 3 km ahead.
fn height_of_far_end(weather: Str) -> F64 {
  harbor = harbor_file.parse("""
    fog: {weather}
    course: 0:00 0,0  0:01 0,0
    land: 200m -100,-30 -100,-300 3300,-300 3300,3300 -500,3300 -500,3000 3000,3000 3000,-30
    """)
  uprights(keyframes(drawing(harbor), "points")[0])[10].height  // It's ten columns from the end.
}

test "fog hides the far end of a coast, even while another part of it is near" {
  expect height_of_far_end("clear") > 30.0
  expect height_of_far_end(each("mist", "thick")) == 0.0
}

test "a shore is cut only where another land lies in its bay" {
  bay =
    "course: 0:00 0,0  0:01 0,0\nland: 5m 100,100 100,500 500,500 500,100 600,100 600,600 50,600\n"
  (other, is_cut) = each(
    ("land: 5m 200,50 400,50 300,90", false),     // It's outside the mouth.
    ("land: 5m 520,200 580,200 550,300", false),  // It's a hill on the coast.
    ("land: 5m 200,200 400,200 300,300", true),
    ("land: 5m 90,300 550,300 550,310 90,310", true),  // It's a causeway.
  )
  expect (runs_of_shore(harbor_file.parse(bay + other).lands, 0).size > 1) == is_cut
}
