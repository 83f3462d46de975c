// Lays out and draws the words on the chart's paper.
import markup
import ./animation { number }
import ./chart_layout {
  Callout, clearest, is_plainly_nearer, place_aside, place_beside, place_boxes, place_number,
}
import ./chart_marks { Mark }
import ./chart_paper { Patch, Projection, Spot, placed }
import ./chart_sectors { Crossing }
import ./course { Course }
import ./geometry
import ./harbor { Light }
import ./lesson { Exercise, Lesson }
import ./ticks

// The lights are labeled first, since they matter most. All else keeps off what's never hidden.
pub fn draw(
  paper: Projection,
  plan: Lesson,
  marks: [Mark],
  crossings: [Crossing],
  fittings: [Patch],
) -> Html {
  harbor = plan.harbor
  var drawn = List<Html>()
  var never_hidden = marks.map(mark => mark.patch), taken = copy never_hidden
  for mark in marks { taken.append(arc_patches(mark, chart_sectors.arc_radius)) }
  for step in 0..=100 {
    on_course = harbor.course.pose(harbor.course.duration() * step / 100).place.rounded()
    taken.push(Patch { center: paper.spot(on_course), width: 5.0, height: 5.0 })
  }

  for exercise in plan.exercises { taken.push(number_patch(paper, harbor.course, exercise)) }

  of_lights = light_labels(fittings, marks, edit never_hidden, edit taken)
  of_arrows = arrow_labels(paper, fittings, marks, edit never_hidden, edit taken)
  for waypoint in harbor.course.waypoints {
    (time, spot) = (ticks.as_clock(waypoint.time), paper.spot(waypoint.place))
    words: Html = "<text y='4' font-size='11' fill='#a02c8c'>{time}</text>"
    wanted = Patch { center: spot, width: text_width(time), height: 12.0 }
    beside = place_beside(
      edit taken,
      spot,
      wanted.width,
      wanted.height,
      place => not place.covers_any(never_hidden),
    )
    drawn.push(placed(spot, "<circle r='2.5' fill='#a02c8c'/>"))
    drawn.push(
      if beside is some(place) {
        placed(place.center, words)
      } else {
        led_from(spot, place_aside(never_hidden, edit taken, wanted), "#a02c8c", words)
      }
    )
  }

  drawn.insert(0, question_numbers(paper, plan, edit never_hidden, edit taken))
  drawn.push(limit_labels(fittings, crossings, edit never_hidden, edit taken))
  for land in harbor.lands {
    if land.name.is_empty() { continue }
    width = name_width(land.name)
    middle = paper.inland(land, width, taken) else continue
    place = place_aside(never_hidden, edit taken, Patch { center: middle, width, height: 16.0 })
    words: Html = "<text y='4' font-style='italic' fill='#6d5f38'>{land.name}</text>"
    drawn.push(led_from(middle, place, "#6d5f38", words))
  }

  "{drawn.reversed()}{of_arrows}{of_lights}"
}

// Words that had to move from their spot get a line from there.
fn led_from(spot: Spot, place: Patch, color: Str, words: Html) -> Html {
  line: Html = if place.center == spot { "" } else { leader(spot, place.nearest_to(spot), color) }
  "{line}{placed(place.center, words)}"
}

// A label goes beside its light if it's plain there whose it is. Any other is boxed, and has a line
// to its own.
fn light_labels(
  fittings: [Patch],
  marks: [Mark],
  edit never_hidden: List<Patch>,
  edit taken: List<Patch>,
) -> Html {
  var drawn = List<Html>(), crowded = List<Mark>(), printed = copy fittings
  for at, mark in marks {
    if mark.placing == :at_edge { continue }
    var others = marks.map(other => other.patch.center)
    _ = others.remove(at)
    beside = place_beside(edit taken, mark.lamp, label_width(mark.light), 30.0, place => {
      not place.covers_any(printed)
        and others.all(other => is_plainly_nearer(place, mark.lamp, other))
    })

    if beside is some(place) {
      printed.push(place)
      drawn.push(placed(place.center, light_label(mark.light, -3)))
    } else {
      crowded.push(mark)
    }
  }

  never_hidden.append(printed)
  if crowded.is_empty() { return Html.join(drawn) }
  for mark in marks {
    if mark.placing == :at_edge { continue }
    flare_tip = Spot { x: mark.lamp.x + 13.0, y: mark.lamp.y + 13.0 }
    never_hidden.push(Patch { center: flare_tip, width: 14.0, height: 14.0 })
  }

  // The most hemmed in have the fewest ways out, so they go first.
  crowded.sort_by(
    mark => -marks.sum(other => 1.0 / (mark.lamp.pixels_to(other.patch.center) + 10.0))
  )
  wanted = crowded.map(mark => Patch {
    center: mark.lamp,
    width: label_width(mark.light) + 8.0,
    height: 34.0,
  })

  words = crowded.map(mark => light_label(mark.light, -3))
  "{drawn}{callouts(place_boxes(edit never_hidden, edit taken, wanted), words, "#20262e")}"
}

// The lines go under all the boxes.
fn callouts(places: [Callout], words: [Html], color: Str) -> Html {
  lines = places.map(place => leader(place.anchor, place.end, color))
  "{lines}{List.filled_by(places.size, at => boxed(places[at].box, words[at]))}"
}

fn label_width(light: Light) -> F64 { max(name_width(light.name), text_width(light.label())) }

fn light_label(light: Light, y: Int) -> Html {
  "<text y='{y}' font-weight='bold'>{light.name}</text><text y='{y + 14}' font-size='12'>{light.label()}</text>"
}

// Arrows may be close together, so each label is boxed, and has a line to its own.
fn arrow_labels(
  paper: Projection,
  fittings: [Patch],
  marks: [Mark],
  edit never_hidden: List<Patch>,
  edit taken: List<Patch>,
) -> Html {
  arrows = marks.filter(mark => mark.placing == :at_edge)
  if arrows.is_empty() { return "" }
  taken.extend(fittings)
  for mark in marks { taken.append(arc_patches(mark, 50.0)) }  // A box would fit inside an arc.

  var wanted = List<Patch>(), words = List<Html>()
  for mark in arrows.sorted_by(mark => -paper.center.meters_to(mark.light.place)) {
    miles = paper.center.meters_to(mark.light.place) / F64(geometry.meters_per_mile)
    distance = "{miles.to_fixed(1)}M off"
    width = max(label_width(mark.light), text_width(distance)) + 8.0
    wanted.push(Patch { ..mark.patch, width, height: 48.0 })
    words.push("""
      {light_label(mark.light, -9)}<text y='19' font-size='12' font-style='italic'>{distance}</text>
      """)
  }

  callouts(place_boxes(edit never_hidden, edit taken, wanted), words, "#6b7480")
}

// Limits may be close together too, so their labels are boxed in the same way.
fn limit_labels(
  fittings: [Patch],
  crossings: [Crossing],
  edit never_hidden: List<Patch>,
  edit taken: List<Patch>,
) -> Html {
  if crossings.is_empty() { return "" }
  taken.extend(fittings)
  anchors = crossings.map(crossing => clearest(crossing.spots(), taken))
  for crossing in crossings {
    taken.append(crossing.spots().map(center => Patch { center, width: 12.0, height: 12.0 }))
  }

  var wanted = List<Patch>(), words = List<Html>()
  for at, crossing in crossings {
    (owner, sides) = ("limit of {crossing.light.name}", crossing.describe_sides())
    width = max(text_width(owner), text_width(sides))
    wanted.push(Patch { center: anchors[at], width, height: 34.0 })
    words.push("<text y='-3' font-style='italic'>{owner}</text><text y='11'>{sides}</text>")
  }

  var drawn = List<Html>()
  for at, place in place_boxes(edit never_hidden, edit taken, wanted) {
    line = leader(place.anchor, place.end, "#6b7480")
    dot = placed(place.anchor, "<circle r='2'/>")
    drawn.push("<g class='limit' font-size='12'>{line}{dot}{boxed(place.box, words[at])}</g>")
  }

  Html.join(drawn)
}

fn boxed(box: Patch, words: Html) -> Html {
  (x, y) = (number(-box.width / 2.0), number(-box.height / 2.0))
  placed(box.center, """
    <rect x='{x}' y='{y}' width='{number(box.width)}' height='{number(box.height)}' fill='#fbfeff'
     fill-opacity='0.7' stroke='#6b7480'/>
    {words}
    """)
}

fn leader(from: Spot, to: Spot, color: Str) -> Html {
  "<line x1='{number(from.x)}' y1='{number(from.y)}' x2='{number(to.x)}' y2='{number(to.y)}' stroke='{color}'/>"
}

fn number_patch(paper: Projection, route: Course, exercise: Exercise) -> Patch {
  Patch {
    center: paper.spot(route.pose(exercise.question.span.start).place.rounded()),
    width: 18.0,
    height: 18.0,
  }
}

// A number that has no room on the course gets a line from there.
fn question_numbers(
  paper: Projection,
  plan: Lesson,
  edit never_hidden: List<Patch>,
  edit taken: List<Patch>,
) -> Html {
  var lines = List<Html>(), discs = List<Html>()
  for exercise in plan.exercises {
    on_course = number_patch(paper, plan.harbor.course, exercise)
    (asked_at, spot) = (on_course.center, place_number(edit never_hidden, edit taken, on_course))
    if spot != asked_at { lines.push(leader(asked_at, spot, "#a02c8c")) }
    discs.push(
      placed(
        spot,
        "<circle r='8' fill='#a02c8c'/><text y='4' font-size='11' fill='white'>{exercise.number}</text>",
      )
    )
  }

  "{lines}{discs}"
}

fn text_width(text: Str) -> F64 { 7.4 * F64(text.char_count()) }

// A name may be all in capitals, or in a wider script.
fn name_width(name: Str) -> F64 {
  max(text_width(name), name.char_list().sum(c => letter_width(c)))
}

table letter_width(c: Char) -> F64 {
  'M' or 'W' or 'm' or 'w' => 13.5
  'A'..='Z'                => 10.5
  ' ' or '.' or 'i' or 'l' => 4.5
  ' '..='~'                => 7.4
  else                     => 13.0
}

// What a light's sectors cover at that radius, for labels to keep off.
fn arc_patches(mark: Mark, radius: F64) -> List<Patch> {
  chart_sectors.spots_across(mark, radius).map(center => Patch { center, width: 9.0, height: 9.0 })
}
