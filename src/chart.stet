// Draws the chart as an SVG. Its boat keeps time with the view, and the rest stands still.
import markup
import ./animation { Motion, number, numbers }
import ./camera
import ./chart_layout { Patch, Projection, Spot, place_label, place_number, side }
import ./course { Course }
import ./harbor { Color, Land, Light }
import ./lesson { Card, Lesson }
import ./ticks

// A white light is drawn in yellow, as on a real chart.
table ink(color: Color) -> Str {
  :white  => "#f2c811"
  :red    => "#dc3128"
  :green  => "#12a150"
  :yellow => "#f08c00"
}

const row_height = 62

pub fn draw(plan: Lesson) -> Text {
  scene = plan.harbor
  paper = Projection(scene)
  height = max(930, 120 + row_height * scene.lights.size)
  shores = scene.lands.map(land => shore(paper, land))
  track = scene.course.waypoints.map(waypoint => pair(paper.spot(waypoint.place))).join(" ")
  picture: Html = """
    <svg xmlns='http://www.w3.org/2000/svg' viewBox='0 0 1200 {height}' font-family='Georgia, serif'
     font-size='13' fill='#20262e' stroke-linejoin='round'>
    <title>Chart of {scene.name}</title>
    <rect width='1200' height='{height}' fill='#f7f3e8'/>
    <text x='30' y='42' font-size='26'>{scene.name}</text>
    <text x='30' y='920'>Numbers on the course show where each question is asked.</text>
    <clipPath id='square'><rect width='840' height='840'/></clipPath>
    <g transform='translate(30 60)' clip-path='url(#square)'>
    <rect width='840' height='840' fill='#fbfeff'/>
    <g stroke='#d3eaf5' stroke-width='22'>{shores}</g>
    <g stroke='#5c5134' stroke-width='3'>{shores}</g>
    <g fill='#efdda6' stroke='#efdda6'>{shores}</g>
    {grid(paper)}
    {scene.lights.map(light => sectors(paper.spot(light.place), light))}
    <polyline points='{track}' fill='none' stroke='#a02c8c' stroke-width='1.6' stroke-dasharray='8 4'/>
    {boat(paper, scene.course)}
    {scene.lights.map(light => symbol(paper.spot(light.place), light))}
    <g text-anchor='middle'>{labels(paper, plan)}</g>
    <rect width='840' height='840' fill='none' stroke='#20262e' stroke-width='4'/>
    </g>
    <text x='900' y='76' font-size='18'>One period of each light</text>
    {List.filled_by(scene.lights.size, row => list_entry(scene.lights[row], row))}
    </svg>

    """
  picture.xml()
}

fn pair(spot: Spot) -> Text { numbers([spot.x, spot.y]) }

fn placed(spot: Spot, content: Html) -> Html {
  "\n<g transform='translate({pair(spot)})'>{content}</g>"
}

fn shore(paper: Projection, land: Land) -> Html {
  corners = land.shore.map(edge => pair(paper.spot(edge.from))).join(" ")
  "<polygon points='{corners}' fill-rule='evenodd'/>"  // It's the rule of Land.holds.
}

fn grid(paper: Projection) -> Html {
  step = F64(paper.grid_step()) * paper.pixels_per_meter
  var lines = "", at = step
  while at < side {
    lines.add("M{number(at)} 0V840M0 {number(at)}H840")
    at += step
  }

  """
    <path d='{lines}' stroke='#20262e' opacity='0.1'/>
    <path d='M24 812v6h{number(step)}v-6' fill='none' stroke='#20262e' stroke-width='1.5'/>
    <text x='30' y='811'>{paper.grid_step()} m</text>
    <path d='M812 782l8 36l-8 -8l-8 8z'/><text x='812' y='776' text-anchor='middle'>N</text>
    """
}

// A sector's bearings are toward the light, so it's drawn on the opposite side.
fn sectors(lamp: Spot, light: Light) -> Html {
  var drawn = List<Html>()
  for sector in light.sectors {
    if sector.is_all_round() { continue }
    first = F64(sector.start) / 10.0 + 180.0
    last = first + F64(sector.width) / 10.0
    is_large = if sector.width > harbor.full_circle / 2 { 1 } else { 0 }
    arc = "{pair(lamp.toward(first, 95.0))}A95 95 0 {is_large} 1 {pair(lamp.toward(last, 95.0))}"
    drawn.push("""
      <path d='M{pair(lamp)}L{arc}z' fill='{ink(sector.color)}' opacity='0.16'/>
      <path d='M{arc}' fill='none' stroke='{ink(sector.color)}' stroke-width='6'/>
      <path d='M{pair(lamp.toward(first, side))}L{pair(lamp)}L{pair(lamp.toward(last, side))}'
       fill='none' stroke='#6b7480' stroke-width='0.6' stroke-dasharray='3 3'/>
      """)
  }

  Html.join(drawn)
}

// What a light's colored arcs cover, for labels to keep off.
fn arc_patches(lamp: Spot, light: Light) -> List<Patch> {
  var patches = List<Patch>()
  for sector in light.sectors {
    if sector.is_all_round() { continue }
    for tenths in sector.start..=sector.start + sector.width by 50 {
      center = lamp.toward(F64(tenths) / 10.0 + 180.0, 95.0)
      patches.push(Patch { center, width: 9.0, height: 9.0 })
    }
  }

  patches
}

fn light_ink(light: Light) -> Str {
  if light.color_letters().size == 1 { ink(light.sectors[0].color) } else { "#c04aac" }
}

fn symbol(spot: Spot, light: Light) -> Html {
  body: Html = match light.kind {
    :buoy => "<path d='M-7 0H7L4 -3L3 -12L-4 -3z'/><circle r='2' fill='white' stroke='#20262e'/>"
    :beacon => "<path d='M0 -8L4.7 6.5L-7.6 -2.5H7.6L-4.7 6.5z'/><circle r='1.6' fill='white'/>"
  }

  placed(spot, "<path d='M2 2L17 10A5 5 0 1 1 10 17z' fill='{light_ink(light)}'/>{body}")
}

// The lights are labeled first, since they matter most.
fn labels(paper: Projection, plan: Lesson) -> Html {
  scene = plan.harbor
  var drawn = List<Html>()
  symbols =
    scene.lights.map(light => Patch { center: paper.spot(light.place), width: 26.0, height: 26.0 })
  var taken = copy symbols
  for light in scene.lights { taken.append(arc_patches(paper.spot(light.place), light)) }
  for step in 0..=100 {
    on_course = scene.course.pose(scene.course.duration() * step / 100).place
    taken.push(Patch { center: paper.spot(on_course), width: 5.0, height: 5.0 })
  }

  for card in plan.cards { taken.push(number_patch(paper, scene.course, card)) }

  for light in scene.lights {
    width = max(text_width(light.name), text_width(light.label()))
    spot = place_label(edit taken, paper.spot(light.place), width, 30.0)
    drawn.push(
      placed(
        spot,
        "<text y='-3' font-weight='bold'>{light.name}</text><text y='11' font-size='12'>{light.label()}</text>",
      )
    )
  }

  for waypoint in scene.course.waypoints {
    time = ticks.as_clock(waypoint.time)
    spot = place_label(edit taken, paper.spot(waypoint.place), text_width(time), 12.0)
    drawn.push(placed(paper.spot(waypoint.place), "<circle r='2.5' fill='#a02c8c'/>"))
    drawn.push(placed(spot, "<text y='4' font-size='11' fill='#a02c8c'>{time}</text>"))
  }

  drawn.insert(0, question_numbers(paper, plan, symbols, edit taken))
  for land in scene.lands {
    middle = paper.inland(land, text_width(land.name), taken) else continue
    drawn.push(placed(middle, "<text y='4' font-style='italic' fill='#6d5f38'>{land.name}</text>"))
  }

  Html.join(drawn.reversed())
}

fn number_patch(paper: Projection, route: Course, card: Card) -> Patch {
  Patch {
    center: paper.spot(route.pose(card.question.span.start).place),
    width: 18.0,
    height: 18.0,
  }
}

// A number that has no room on the course gets a line from there.
fn question_numbers(
  paper: Projection,
  plan: Lesson,
  symbols: [Patch],
  edit taken: List<Patch>,
) -> Html {
  var marks = copy symbols, lines = List<Html>(), discs = List<Html>()
  for card in plan.cards {
    on_course = number_patch(paper, plan.harbor.course, card)
    (asked_at, spot) = (on_course.center, place_number(edit marks, edit taken, on_course))
    if spot != asked_at {
      lines.push(
        "<line x1='{number(asked_at.x)}' y1='{number(asked_at.y)}' x2='{number(spot.x)}' y2='{number(spot.y)}' stroke='#a02c8c'/>"
      )
    }

    discs.push(
      placed(
        spot,
        "<circle r='8' fill='#a02c8c'/><text y='4' font-size='11' fill='white'>{card.number}</text>",
      )
    )
  }

  "{lines}{discs}"
}

fn text_width(text: Str) -> F64 { 7.4 * F64(text.char_count()) }

// The wedge is what the view takes in.
fn boat(paper: Projection, route: Course) -> Html {
  origin = Spot { x: 0.0, y: 0.0 }
  edge = F64(camera.half_view)
  hull: Html = """
    <path d='M0 0L{pair(origin.toward(-edge, 70.0))}A70 70 0 0 1 {pair(origin.toward(edge, 70.0))}z'
     fill='#2b6cb0' opacity='0.13'/>
    <path d='M0 -13Q8 -2 5 10H-5Q-8 -2 0 -13z' fill='#2b6cb0'/>
    """
  turning = Motion(route.span(), 1, tick => [route.pose(tick).heading])
  sailing = Motion(route.span(), 1, tick => {
    spot = paper.spot(route.pose(tick).place)
    [spot.x, spot.y]
  })

  sailing.transform("translate", turning.transform("rotate", hull))
}

fn list_entry(light: Light, row: Int) -> Html {
  scale = 266.0 / F64(light.rhythm.period * ticks.ms_each)
  color = if light.color_letters().size == 1 { light.sectors[0].color } else { Color.white }
  var flashes = "M2 31"
  for beat in light.rhythm.beats {
    flashes.add("h{number(scale * F64(beat.lit))}m{number(scale * F64(beat.dark))} 0")
  }

  placed(Spot { x: 900.0, y: F64(110 + row_height * row) }, """
    <text font-weight='bold'>{light.name}</text><text y='17'>{light.label()}</text>
    <rect y='24' width='270' height='14'/>
    <path d='{flashes}' stroke='{color.paint}' stroke-width='10'/>
    """)
}
