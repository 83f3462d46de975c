test "labels keep off each other, and stay on the paper" {
  var layout = Layout(), places = List<Patch>()
  for (x, y) in [(400.0, 400.0), (400.0, 400.0), (790.0, 90.0)] {
    wanted = Patch { center: Spot { x, y }, width: 80.0, height: 30.0 }
    place = layout.place_beside(wanted, _ => true) else panic("there's room")
    layout.avoid([place])
    places.push(place)
  }

  expect places[0].center.x > 440.0 and places[1].center.x < 360.0 and places[2].center.x < 790.0
}

// The gap is too small to hold any place of the coarse grid.
test "a box finds the last gap in the paper, and with none it's still on the paper" {
  full: List<Patch> = [
    Patch { center: Spot { x: 420.0, y: 100.0 }, width: side, height: 200.0 },
    Patch { center: Spot { x: 420.0, y: 545.0 }, width: side, height: 590.0 },
    Patch { center: Spot { x: 470.0, y: 225.0 }, width: 740.0, height: 50.0 },
  ]
  var layout = Layout()
  layout.protect(full)
  layout.avoid(full)
  wanted = Patch { center: chart_paper.middle, width: 80.0, height: 34.0 }
  [first, second] = layout.callouts_for([wanted, wanted]) else panic("each has a place")
  expect first.box.covers_any(full) != second.box.covers_any(full)
  expect first.box.is_on_paper() and second.box.is_on_paper()
}

test "a name takes the free spot nearest the middle of its land, if that has any spots" {
  spots = [100.0, 300.0, 400.0].map(x => Spot { x, y: 50.0 })
  var layout = Layout()
  expect layout.place_amid([], 30.0, 16.0) is none
  expect layout.place_amid(spots, 30.0, 16.0)?.center == spots[1]
  layout.avoid([Patch { center: spots[1], width: 5.0, height: 5.0 }])
  expect layout.place_amid(spots, 30.0, 16.0)?.center == spots[2]
}
