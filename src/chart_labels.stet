// Lays out and draws the words on the chart's paper.
import markup
import ./animation { number }
import ./chart_layout { Layout }
import ./chart_marks { Mark }
import ./chart_paper { Patch, Projection, Spot, course_ink, placed }
import ./chart_sectors { Crossing }
import ./course { Course }
import ./geometry
import ./harbor { Land, Light }
import ./lesson { Exercise, Lesson }
import ./ticks

const land_ink = "#6d5f38"
const dark_ink = "#20262e"
const gray_ink = "#6b7480"

// Words that need a place. `wanted` has their size, and is centered on what they name.
data Label { wanted: Patch, words: Html }

// Words in their place, with any line that leads to them from the anchor, which is what they name.
data Printed { anchor: Spot, line: Html, words: Html }

pub fn draw(
  paper: Projection,
  plan: Lesson,
  marks: [Mark],
  crossings: [Crossing],
  fittings: [Patch],
) -> Html {
  route = plan.harbor.course
  number_labels = plan.exercises.map(exercise => number_label(paper, route, exercise))
  symbols = marks.map(mark => mark.patch)
  var layout = Layout()
  layout.protect(symbols)
  layout.protect(fittings)
  layout.avoid(symbols)
  layout.avoid(sector_patches(marks, chart_sectors.arc_radius))
  layout.avoid(course_patches(paper, route))
  layout.avoid(number_labels.map(label => label.wanted))

  // Each kind has the room that those before it leave, so the lights go first.
  lights = label_lights(edit layout, marks)
  arrows = label_arrows(edit layout, paper, marks, fittings)
  times = label_waypoints(edit layout, paper, route)
  numbers = label_questions(edit layout, number_labels)
  limits = label_limits(edit layout, crossings, fittings)
  names = label_lands(edit layout, paper, plan.harbor.lands)

  // They're painted in the opposite order, so that where two overlap, the one that had its place
  // first is on top. The exception is that a question's number matters more than a time.
  "{names.reversed()}{limits}{times.reversed()}{numbers}{arrows}{lights}"
}

fn squares(spots: [Spot], size: F64) -> List<Patch> {
  spots.map(center => Patch { center, width: size, height: size })
}

fn sector_patches(marks: [Mark], radius: F64) -> List<Patch> {
  squares(marks.flat_map(mark => chart_sectors.spots_across(mark, radius)), 9.0)
}

fn course_patches(paper: Projection, route: Course) -> List<Patch> {
  spots = List.filled_by(101, percent => boat_spot(paper, route, route.duration() * percent / 100))
  squares(spots, 5.0)
}

fn boat_spot(paper: Projection, route: Course, tick: Int) -> Spot {
  paper.spot(route.pose(tick).place.rounded())
}

// A label goes beside its light if it's plain there whose it is. Any other is boxed.
fn label_lights(edit layout: Layout, marks: [Mark]) -> Html {
  var drawn = List<Html>(), crowded = List<Label>()
  for at, mark in marks {
    if mark.placing == :at_edge { continue }
    var others = marks.map(other => other.patch.center)
    _ = others.remove(at)
    label = light_label(mark)
    beside = layout.place_beside(label.wanted, place => {
      others.all(other => is_plainly_nearer(place, mark.lamp, other))
    })

    if beside is some(place) {
      layout.protect([place])
      layout.avoid([place])
      drawn.push(placed(place.center, label.words))
    } else {
      box = Patch { ..label.wanted, width: label.wanted.width + 8.0, height: 34.0 }
      crowded.push(Label { ..label, wanted: box })
    }
  }

  "{drawn}{label_crowded_lights(edit layout, marks, crowded)}"
}

// Whether a label is plainly nearer one spot than another, by its edge and by its middle.
fn is_plainly_nearer(label: Patch, own: Spot, other: Spot) -> Bool {
  other.pixels_to(label.nearest_to(other)) >= 3.0 * own.pixels_to(label.nearest_to(own))
    and other.pixels_to(label.center) >= 1.5 * own.pixels_to(label.center)
}

fn label_crowded_lights(edit layout: Layout, marks: [Mark], labels: [Label]) -> Html {
  if labels.is_empty() { return "" }

  // A box may be much closer to another light than a plain label is, and so could hide its flare.
  flare_tips = marks.filter_map(mark => {
    if mark.placing == :at_edge { return none }
    Spot { x: mark.lamp.x + 13.0, y: mark.lamp.y + 13.0 }
  })

  layout.protect(squares(flare_tips, 14.0))

  // The most hemmed in have the fewest ways out, so they go first.
  in_order = labels.sorted_by(label => -crowding(label.wanted.center, marks))
  lines_under_words(put_in_boxes(edit layout, in_order, dark_ink))
}

fn crowding(spot: Spot, marks: [Mark]) -> F64 {
  marks.sum(mark => 1.0 / (spot.pixels_to(mark.patch.center) + 10.0))
}

fn light_label(mark: Mark) -> Label {
  Label {
    wanted: Patch { center: mark.lamp, width: label_width(mark.light), height: 30.0 },
    words: name_and_rhythm(mark.light, -3),
  }
}

fn label_width(light: Light) -> F64 { max(name_width(light.name), text_width(light.label())) }

fn name_and_rhythm(light: Light, y: Int) -> Html {
  "<text y='{y}' font-weight='bold'>{light.name}</text><text y='{y + 14}' font-size='12'>{light.label()}</text>"
}

// Arrows may be close together, so all their labels are boxed. The farthest light's goes first.
fn label_arrows(edit layout: Layout, paper: Projection, marks: [Mark], fittings: [Patch]) -> Html {
  arrows = marks.filter(mark => mark.placing == :at_edge)
  if arrows.is_empty() { return "" }
  layout.avoid(fittings)
  layout.avoid(sector_patches(marks, inside_arc))
  labels = arrows
    .sorted_by(mark => -paper.center.meters_to(mark.light.place))
    .map(mark => arrow_label(paper, mark))
  lines_under_words(put_in_boxes(edit layout, labels, gray_ink))
}

// A box would fit between a lamp and its arc, and this radius is about halfway.
const inside_arc = chart_sectors.arc_radius - 45.0

fn arrow_label(paper: Projection, mark: Mark) -> Label {
  miles = paper.center.meters_to(mark.light.place) / F64(geometry.meters_per_mile)
  distance = "{miles.to_fixed(1)}M off"
  width = max(label_width(mark.light), text_width(distance)) + 8.0
  last_line: Html = "<text y='19' font-size='12' font-style='italic'>{distance}</text>"
  Label {
    wanted: Patch { center: mark.patch.center, width, height: 48.0 },
    words: "{name_and_rhythm(mark.light, -9)}{last_line}",
  }
}

// Each has a dot, and its time goes beside that if there's room.
fn label_waypoints(edit layout: Layout, paper: Projection, route: Course) -> List<Html> {
  var drawn = List<Html>()
  for waypoint in route.waypoints {
    (time, spot) = (ticks.as_clock(waypoint.time), paper.spot(waypoint.place))
    wanted = Patch { center: spot, width: text_width(time), height: 12.0 }
    beside = layout.place_beside(wanted, _ => true)
    place = beside else layout.place_near(wanted)
    layout.avoid([place])

    line: Html = if beside is none { line_if_moved(spot, place, course_ink) } else { "" }
    words = placed(place.center, "<text y='4' font-size='11' fill='{course_ink}'>{time}</text>")
    dot = placed(spot, "<circle r='2.5' fill='{course_ink}'/>")
    drawn.push("{line}{words}{dot}")
  }

  drawn
}

// A number that has no room on the course gets a line from there, to the center of its disc.
fn label_questions(edit layout: Layout, labels: [Label]) -> Html {
  var printed = List<Printed>()
  for label in labels {
    (anchor, place) = (label.wanted.center, layout.place_for_number(label.wanted))
    layout.protect([place])
    layout.avoid([place])
    line: Html = if place.center == anchor { "" } else { leader(anchor, place.center, course_ink) }
    printed.push(Printed { anchor, line, words: placed(place.center, label.words) })
  }

  lines_under_words(printed)
}

fn number_label(paper: Projection, route: Course, exercise: Exercise) -> Label {
  asked_at = boat_spot(paper, route, exercise.question.span.start)
  disc: Html = "<circle r='8' fill='{course_ink}'/>"
  Label {
    wanted: Patch { center: asked_at, width: 18.0, height: 18.0 },
    words: "{disc}<text y='4' font-size='11' fill='white'>{exercise.number}</text>",
  }
}

// Limits may be close together too. Each label is boxed, with a line from a dot on its limit.
fn label_limits(edit layout: Layout, crossings: [Crossing], fittings: [Patch]) -> List<Html> {
  if crossings.is_empty() { return [] }
  layout.avoid(fittings)

  // The dots are chosen first, since no spot of a limit is clear once that's avoided.
  labels = crossings.map(crossing => limit_label(crossing, layout.clearest(crossing.spots())))
  for crossing in crossings { layout.avoid(squares(crossing.spots(), 12.0)) }
  put_in_boxes(edit layout, labels, gray_ink).map<Html>(printed => {
    dot = placed(printed.anchor, "<circle r='2'/>")
    "<g class='limit' font-size='12'>{printed.line}{dot}{printed.words}</g>"
  })
}

fn limit_label(crossing: Crossing, dot: Spot) -> Label {
  (owner, sides) = ("limit of {crossing.light.name}", crossing.describe_sides())
  Label {
    wanted: Patch { center: dot, width: max(text_width(owner), text_width(sides)), height: 34.0 },
    words: "<text y='-3' font-style='italic'>{owner}</text><text y='11'>{sides}</text>",
  }
}

// A name goes near the middle of the part of its land that's on the paper, if any is.
fn label_lands(edit layout: Layout, paper: Projection, lands: [Land]) -> List<Html> {
  var drawn = List<Html>()
  for land in lands {
    if land.name.is_empty() { continue }
    wanted = layout.place_amid(paper.spots_ashore(land), name_width(land.name), 16.0) else continue
    place = layout.place_near(wanted)
    layout.avoid([place])
    words: Html = "<text y='4' font-style='italic' fill='{land_ink}'>{land.name}</text>"
    drawn.push("{line_if_moved(wanted.center, place, land_ink)}{placed(place.center, words)}")
  }

  drawn
}

// Gives each label a box, and a line in that color. Later words keep off both.
fn put_in_boxes(edit layout: Layout, labels: [Label], color: Str) -> List<Printed> {
  var printed = List<Printed>()
  for at, callout in layout.callouts_for(labels.map(label => label.wanted)) {
    layout.protect([callout.room()])
    layout.avoid([callout.room()])
    layout.avoid(callout.line_patches())
    printed.push(Printed {
      anchor: callout.anchor,
      line: leader(callout.anchor, callout.end, color),
      words: boxed(callout.box, labels[at].words),
    })
  }

  printed
}

fn lines_under_words(printed: [Printed]) -> Html {
  "{printed.map(one => one.line)}{printed.map(one => one.words)}"
}

fn line_if_moved(from: Spot, place: Patch, color: Str) -> Html {
  if place.center == from { "" } else { leader(from, place.nearest_to(from), color) }
}

fn boxed(box: Patch, words: Html) -> Html {
  (x, y) = (number(-box.width / 2.0), number(-box.height / 2.0))
  placed(box.center, """
    <rect x='{x}' y='{y}' width='{number(box.width)}' height='{number(box.height)}' fill='#fbfeff'
     fill-opacity='0.7' stroke='{gray_ink}'/>
    {words}
    """)
}

fn leader(from: Spot, to: Spot, color: Str) -> Html {
  "<line x1='{number(from.x)}' y1='{number(from.y)}' x2='{number(to.x)}' y2='{number(to.y)}' stroke='{color}'/>"
}

fn text_width(text: Str) -> F64 { 7.4 * F64(text.char_count()) }

// A name may be all in capitals, or in a wider script.
fn name_width(name: Str) -> F64 {
  max(text_width(name), name.char_list().sum(c => letter_width(c)))
}

table letter_width(c: Char) -> F64 {
  'M' or 'W' or 'm' or 'w' => 13.5
  'A'..='Z'                => 10.5
  ' ' or '.' or 'i' or 'l' => 4.5
  ' '..='~'                => 7.4
  else                     => 13.0
}
