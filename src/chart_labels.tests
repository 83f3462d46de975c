import ./chart
import ./harbor_file
import ./samples { paired_buoys }

// Where the label with that name is centered.
fn label_of(picture: Str, name: Str) -> Spot {
  (before, _) = picture.cut_text("font-weight='bold'>{name}<")
  groups = before.split_text("translate(").list()
  place = groups[groups.size - 1].cut(')').0.words().filter_map(word => word.to_float())
  Spot { x: place[0], y: place[1] }
}

test "in a channel of paired buoys, each label is nearest its own buoy or has a line to it" {
  harbor = harbor_file.parse(paired_buoys)
  picture = chart.draw(lesson.prepare(harbor))
  lamps = harbor.lights.map(light => Projection(harbor).spot(light.place))
  for at, light in harbor.lights {
    label = label_of(picture, light.name)
    expect lamps.find_min_by(lamp => lamp.pixels_to(label)) == at
      or picture.contains("<line x1='{number(lamps[at].x)}' y1='{number(lamps[at].y)}'")
  }
}

test "and no line runs through another buoy's label, or over another buoy" {
  harbor = harbor_file.parse(paired_buoys)
  picture = chart.draw(lesson.prepare(harbor))
  lamps = harbor.lights.map(light => Projection(harbor).spot(light.place))
  for own, lamp in lamps {
    (_, some(rest)) = picture.cut_text("<line x1='{number(lamp.x)}' y1='{number(lamp.y)}'")
      else panic("they're all too close for a label to go beside one")
    ends = rest.cut('>').0.split('\'').filter_map(word => word.to_float())
    end = Spot { x: ends[0], y: ends[1] }
    for other, light in harbor.lights {
      if other == own { continue }
      label = Patch {
        center: label_of(picture, light.name),
        width: label_width(light),
        height: 34.0,
      }

      symbol = Patch { center: lamps[other], width: 14.0, height: 14.0 }
      for step in 0..=100 {
        center = lamp.toward(lamp.bearing_to(end), lamp.pixels_to(end) * F64(step) / 100.0)
        expect not Patch { center, width: 1.0, height: 1.0 }.covers_any([label, symbol])
      }
    }
  }
}
