test "labels keep off each other, and stay on the paper" {
  var taken = List<Patch>()
  anchors = [(400.0, 400.0), (400.0, 400.0), (790.0, 90.0)].map(((x, y)) => Spot { x, y })
  places = anchors.filter_map(anchor => place_beside(edit taken, anchor, 80.0, 30.0, _ => true))
  expect places[0].center.x > 440.0 and places[1].center.x < 360.0 and places[2].center.x < 790.0
}

// The gap is too small to hold any place of the coarse grid.
test "a box finds the last gap in the paper, and with none it's still on the paper" {
  var marks: List<Patch> = [
    Patch { center: Spot { x: 420.0, y: 100.0 }, width: side, height: 200.0 },
    Patch { center: Spot { x: 420.0, y: 545.0 }, width: side, height: 590.0 },
    Patch { center: Spot { x: 470.0, y: 225.0 }, width: 740.0, height: 50.0 },
  ]
  var taken = copy marks
  (full, wanted) = (copy marks, Patch { center: chart_paper.middle, width: 80.0, height: 34.0 })
  [first, second] =
    place_boxes(edit marks, edit taken, [wanted, wanted]) else panic("each has a place")
  expect first.box.covers_any(full) != second.box.covers_any(full)
  expect first.box.is_on_paper() and second.box.is_on_paper()
}
