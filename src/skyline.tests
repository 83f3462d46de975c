import ./harbor_file

const island = "land: 30m -100,100 100,100 100,300 -100,300\n"

test "a silhouette ends where the land's shadow does, and is no higher than the land" {
  scene = harbor_file.parse(island + "course: 0:00 0,0  0:01 0,0")
  (land, boat) = (scene.lands[0], scene.course.pose(0).place)
  outline = corners(land, boat, bearings_spanned(scene.course, land)[0], 2)
  expect [outline[0].round(), outline[4].round()] == [-450.0, 450.0]
  expect camera.level(30.0, 100.0) < outline[3] < camera.level(5.0, 100.0)
  expect nearest(land, boat) == 100.0
}

test "land doesn't jump as the boat goes right round it" {
  scene = harbor_file.parse(
    island + "course: 0:00 200,0  1:00 200,400  2:00 -200,400  3:00 -200,0  4:00 200,0"
  )
  spreads = bearings_spanned(scene.course, scene.lands[0])
  for tick in 0..2400 {
    expect (spreads[tick + 1].left - spreads[tick].left).abs() < 1.0
  }

  expect (spreads[2400].left - spreads[0].left).round() == -360.0
}

test "land that's dead ahead is drawn in the middle of the picture" {
  scene = harbor_file.parse(island + "course: 0:00 0,0  0:01 0,0")
  drawn = draw(scene).into_text()
  expect drawn.contains("<g transform='translate(600 0)'>")
  expect drawn.contains("<g transform='translate(0)'>\n<polygon points='-450 ")
}
