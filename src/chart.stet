// Draws the chart as an SVG. Its boat keeps time with the view, and the rest stands still.
import markup
import ./animation { Motion, number }
import ./camera
import ./chart_labels
import ./chart_marks { Mark }
import ./chart_paper { Patch, Projection, Spot, course_ink, ink, pair, placed, side }
import ./chart_sectors
import ./course { Course }
import ./harbor { Color, Kind, Land, Light }
import ./lesson { Lesson }
import ./reel { Reel }
import ./ticks { Span }

const sectored_ink = "#c04aac"  // For a light of several colors.
const row_height = 62

pub fn draw(plan: Lesson) -> Text {
  harbor = plan.harbor
  paper = Projection(harbor)
  marks = chart_marks.place_all(paper, harbor, fittings(paper))
  crossings = marks.flat_map(mark => chart_sectors.crossings(mark))
  labels = chart_labels.draw(paper, plan, marks, crossings, fittings(paper))
  height = max(1000, 120 + row_height * harbor.lights.size)
  shores = harbor.lands.map(land => shore(paper, land))
  track = harbor.course.waypoints.map(waypoint => pair(paper.spot(waypoint.place))).join(" ")
  cut_note: Text = if plan.is_shortened() {
    " Only its shaded stretches are played. Its times are the whole passage's."
  } else {
    ""
  }

  picture: Html = """
    <svg xmlns='http://www.w3.org/2000/svg' viewBox='0 0 1200 {height}' font-family='Georgia, serif'
     font-size='13' fill='#20262e' stroke-linejoin='round'>
    <title>Chart of {harbor.name}</title>
    <rect width='1200' height='{height}' fill='#f7f3e8'/>
    <text x='30' y='42' font-size='26'>{harbor.name}</text>
    <g class='key'>{legend()}</g>
    <text x='30' y='986'>Numbers on the course show where each question is asked.{cut_note}</text>
    <clipPath id='square'><rect width='840' height='840'/></clipPath>
    <g transform='translate(30 60)'>
    <g clip-path='url(#square)'>
    <rect width='840' height='840' fill='#fbfeff'/>
    <g stroke='#d3eaf5' stroke-width='22'>{shores}</g>
    <g stroke='#5c5134' stroke-width='3'>{shores}</g>
    <g fill='#efdda6' stroke='#efdda6'>{shores}</g>
    {grid(paper)}
    {crossings.map(crossing => crossing.draw_bands())}{marks.map(mark => chart_sectors.draw(mark))}
    {played_stretches(paper, plan)}
    <polyline points='{track}' fill='none' stroke='{course_ink}' stroke-width='1.6' stroke-dasharray='8 4'/>
    {boat(paper, harbor.course, plan.reel)}
    <rect width='840' height='840' fill='none' stroke='#20262e' stroke-width='4'/>
    </g>
    {marks.map(mark => draw_mark(mark))}
    <g text-anchor='middle' clip-path='url(#square)'>{labels}</g>
    </g>
    <text x='900' y='76' font-size='18'>One period of each light</text>
    {List.filled_by(harbor.lights.size, row => list_entry(harbor.lights[row], row))}
    </svg>

    """
  picture.xml()
}

fn shore(paper: Projection, land: Land) -> Html {
  corners = land.shore.map(edge => pair(paper.spot(edge.from))).join(" ")
  "<polygon points='{corners}' fill-rule='evenodd'/>"  // It's the rule of Land.holds.
}

fn grid(paper: Projection) -> Html {
  step = F64(paper.grid_step()) * paper.pixels_per_meter
  var lines = "", at = step
  while at < side {
    lines.add("M{number(at)} 0V840M0 {number(at)}H840")
    at += step
  }

  """
    <path d='{lines}' stroke='#20262e' opacity='0.1'/>
    <path d='M24 812v6h{number(step)}v-6' fill='none' stroke='#20262e' stroke-width='1.5'/>
    <text x='30' y='811'>{paper.grid_step()} m</text>
    <path d='M812 782l8 36l-8 -8l-8 8z'/><text x='812' y='776' text-anchor='middle'>N</text>
    """
}

// What the scale bar and the north arrow cover.
fn fittings(paper: Projection) -> List<Patch> {
  step = F64(paper.grid_step()) * paper.pixels_per_meter
  [
    Patch { center: Spot { x: 24.0 + step / 2.0, y: 809.0 }, width: step, height: 20.0 },
    Patch { center: Spot { x: 812.0, y: 791.0 }, width: 15.0, height: 54.0 },
  ]
}

fn light_ink(light: Light) -> Str {
  if light.color_letters().size == 1 { ink(light.sectors[0].color) } else { sectored_ink }
}

fn draw_mark(mark: Mark) -> Html {
  color = light_ink(mark.light)
  placed(mark.patch.center, match mark.placing {
    :framed | :far_in_place => "{flare(color)}{symbol(mark.light.kind)}"
    :at_edge => arrow(color, chart_paper.middle.bearing_to(mark.lamp))
  })
}

fn flare(color: Str) -> Html { "<path d='M2 2L17 10A5 5 0 1 1 10 17z' fill='{color}'/>" }

fn arrow(color: Str, bearing: F64) -> Html {
  "<path d='M0 -9L7 2H2.5V8H-2.5V2H-7z' transform='rotate({number(bearing)})' fill='{color}' stroke='#20262e'/>"
}

fn symbol(kind: Kind) -> Html {
  match kind {
    :buoy => "<path d='M-7 0H7L4 -3L3 -12L-4 -3z'/><circle r='2' fill='white' stroke='#20262e'/>"
    :beacon => "<path d='M0 -8L4.7 6.5L-7.6 -2.5H7.6L-4.7 6.5z'/><circle r='1.6' fill='white'/>"
  }
}

// The wedge is what the view takes in.
fn hull(reach: Int) -> Html {
  origin = Spot { x: 0.0, y: 0.0 }
  edge = F64(camera.half_view)
  (left, right) = (origin.toward(-edge, F64(reach)), origin.toward(edge, F64(reach)))
  """
    <path d='M0 0L{pair(left)}A{reach} {reach} 0 0 1 {pair(right)}z' fill='#2b6cb0' opacity='0.13'/>
    <path d='M0 -13Q8 -2 5 10H-5Q-8 -2 0 -13z' fill='#2b6cb0'/>
    """
}

fn played_stretches(paper: Projection, plan: Lesson) -> List<Html> {
  if not plan.is_shortened() { return [] }
  plan.reel.scenes.map(scene => played_stretch(paper, plan.harbor.course, scene.passage))
}

// It's wider than a question's number, and the bars at its ends show even where the boat waits.
fn played_stretch(paper: Projection, route: Course, passage: Span) -> Html {
  var times: List<Int> = [passage.start]
  for waypoint in route.waypoints {
    if passage.start < waypoint.time < passage.end { times.push(waypoint.time) }
  }

  times.push(passage.end)
  track = times.map(tick => pair(paper.spot(route.pose(tick).place.rounded()))).join("L")
  bars = [route.pose(passage.start), route.pose(passage.end)].map(pose => {
    spot = paper.spot(pose.place.rounded())
    "M{pair(spot.toward(pose.heading - 90.0, 15.0))}L{pair(spot.toward(pose.heading + 90.0, 15.0))}"
  })

  """
    <g class='played' fill='none' stroke='{course_ink}'>
    <path d='M{track}' stroke-width='30' opacity='0.25'/><path d='{bars.join("")}'/></g>
    """
}

fn boat(paper: Projection, route: Course, film: Reel) -> Html {
  turning = Motion(route.span(), 1, tick => [route.pose(tick).heading])
  sailing = Motion(route.span(), 1, tick => {
    spot = paper.spot(route.pose(tick).place.rounded())
    [spot.x, spot.y]
  })

  pointed = turning.played(film.scenes).transform("rotate", hull(70))
  sailing.played(film.scenes).transform("translate", pointed)
}

// Its class in the picture is `key`, but everywhere else the key is answers.txt.
fn legend() -> Html {
  var colors =
    Color.all.map(color => legend_color(ink(color), "{color.name} light ({color.letter})"))
  colors.push(legend_color(sectored_ink, "light of several colors"))
  symbols: List<Html> = [
    legend_entry("<g transform='translate(0 5)'>{symbol(:buoy)}</g>", "buoy"),
    legend_entry(symbol(:beacon), "beacon"),
    legend_entry(arrow("#fbfeff", 90.0), "light beyond the edge"),
    legend_entry(
      "<g transform='translate(0 7)'><g transform='scale(0.6)'>{hull(30)}</g></g>",
      "the boat, with a wedge for what the view takes in",
    ),
  ]
  "{legend_row(colors, 928.0)}{legend_row(symbols, 956.0)}"
}

fn legend_color(color: Str, meaning: Str) -> Html {
  legend_entry("<g transform='translate(-11 -11)'>{flare(color)}</g>", meaning)
}

fn legend_entry(sample: Html, meaning: Str) -> Html {
  "{sample}<text x='20' y='4'>{meaning}</text>"
}

fn legend_row(entries: [Html], y: F64) -> List<Html> {
  List.filled_by(entries.size, at => placed(Spot { x: F64(40 + 170 * at), y }, entries[at]))
}

fn list_entry(light: Light, row: Int) -> Html {
  scale = 266.0 / F64(light.rhythm.period * ticks.ms_each)
  color = if light.color_letters().size == 1 { light.sectors[0].color } else { Color.white }
  var flashes = "M2 31"
  for beat in light.rhythm.beats {
    flashes.add("h{number(scale * F64(beat.lit))}m{number(scale * F64(beat.dark))} 0")
  }

  placed(Spot { x: 900.0, y: F64(110 + row_height * row) }, """
    <text font-weight='bold'>{light.name}</text><text y='17'>{light.label()}</text>
    <rect y='24' width='270' height='14'/>
    <path d='{flashes}' stroke='{color.paint}' stroke-width='10'/>
    """)
}
