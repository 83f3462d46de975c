// Draws the view from the deck as an animated SVG.
import markup
import ./animation { Motion, number }
import ./camera
import ./geometry { Fan, Stretch }
import ./harbor { Color, Harbor, Light }
import ./lesson { Exercise, Lesson }
import ./lookout { Appearance, Trace }
import ./panel
import ./quiz
import ./reel { Reel }
import ./scenery
import ./skyline { Silhouette }
import ./ticks { Span }

pub fn draw(plan: Lesson) -> Text {
  harbor = plan.harbor
  film = plan.reel
  lands = skyline.silhouettes(harbor)
  var structures = List<Html>(), lights = List<Html>()
  for trace in plan.traces {
    spans = lookout.structure_spans(harbor, trace)
    bodies = spans.map(span => structure(harbor, film, lands, trace.light, span))
    structures.push("<g class='structure'>{bodies}</g>")
    for shown in forward_of_beam(trace).appearances() {
      lights.push(draw_light(harbor, film, trace.light, shown))
    }
  }

  picture: Html = """
    <svg xmlns='http://www.w3.org/2000/svg' viewBox='0 0 1200 720' font-family='sans-serif'
     style='background:#060a14'>
    <title>{harbor.name} from the deck</title>
    <defs>{scenery.paints}{Color.all.map(color => glow(color))}</defs>
    <clipPath id='frame'><rect width='1200' height='720'/></clipPath>
    <g clip-path='url(#frame)'>
    {scenery.sky_and_sea(harbor.course, film, harbor.fog)}
    {skyline.draw(harbor, film, lands)}
    {scenery.fog_banks(film, harbor.fog)}
    {structures}
    {lights}
    {scenery.bow(film)}
    {plan.exercises.map(exercise => ring(harbor, film, exercise))}
    {panel.draw(plan)}
    {scenery.compass(harbor.course, film)}
    {cards(film)}
    <rect width='1200' height='44' fill='#060a14'/>
    <text x='24' y='29' font-size='19' fill='#dfe7f5'>{harbor.name}</text>
    <text x='1176' y='28' font-size='14' fill='#8293b2' text-anchor='end'>Visibility {harbor.fog.text()}</text>
    </g>
    </svg>

    """
  picture.xml()
}

// Each covers the picture while the boat skips ahead.
fn cards(film: Reel) -> List<Html> {
  film.scenes.filter_map(scene => animation.during(try scene.card(), film.length(), """
    <rect width='1200' height='570' fill='#0b1428'/>
    <text x='600' y='318' font-size='34' fill='#dfe7f5'
     text-anchor='middle'>Sailing on to {ticks.as_clock(scene.passage.start)}</text>
    """))
}

fn glow(color: Color) -> Html {
  """
    <radialGradient id='{color.name}'>
      <stop stop-color='{color.paint}' stop-opacity='0.85'/>
      <stop offset='0.25' stop-color='{color.paint}' stop-opacity='0.3'/>
      <stop offset='1' stop-color='{color.paint}' stop-opacity='0'/>
    </radialGradient>
    """
}

// A light that crossed astern would go from one end of the panorama to the other, by way of the
// bow.
fn forward_of_beam(trace: Trace) -> Trace {
  var ahead = trace
  for edit sighting in ahead.sightings {
    if sighting is some(seen) and not seen.is_forward_of_beam() { sighting = none }
  }

  ahead
}

fn draw_light(harbor: Harbor, film: Reel, light: Light, shown: Appearance) -> Html {
  color = shown.color
  halo = number(16.0 + 18.0 * (1.0 - harbor.fog.transmission(600.0)))
  reach = F64(harbor.fog.reach(light.range)) / F64(geometry.cm_per_meter)
  size = Motion(shown.span, 5, tick => [apparent_size(meters_away(harbor, light, tick), reach)])
  waterline = follow(harbor, light, 0.0, shown.span)
  top = follow(harbor, light, F64(light.height), shown.span)
  animation.while_played(film, shown.span, scene => {
    flashing = animation.flashing(light, scene.skipped)
    lamp: Html = """
      <g class='lamp'>{flashing}
      <circle r='{halo}' fill='url(#{color.name})'/><circle r='2.4' fill='{color.paint}'/></g>
      """
    reflection: Html = """
      <g>{flashing}
      <ellipse cy='17' rx='5' ry='26' fill='url(#{color.name})' opacity='0.45'/></g>
      """
    swelling = size.played([scene])
    Html.join([
      waterline.played([scene]).transform("translate", swelling.transform("scale", reflection)),
      top.played([scene]).transform("translate", swelling.transform("scale", lamp)),
    ])
  })
}

fn ring(harbor: Harbor, film: Reel, exercise: Exercise) -> Html {
  span = exercise.question.span
  circle: Html = """
    <circle class='ring' r='{quiz.ring_radius}' fill='none' stroke='#8fd0ff' stroke-width='1.6' stroke-dasharray='7 3.7'/>
    """
  around_lamp = follow(harbor, exercise.light, F64(exercise.light.height), span)
  animation.while_played(
    film,
    span,
    scene => around_lamp.played([scene]).transform("translate", circle),
  )
}

// The buoy's body or the beacon's tower, which can be made out only from nearby.
fn structure(harbor: Harbor, film: Reel, lands: [Silhouette], light: Light, span: Span) -> Html {
  var under = List<read Silhouette>()
  for shape in lands {
    if shape.land.holds(light.place) { under.push(shape) }
  }

  outline = Motion(span, 1, tick => {
    x = x_of(harbor, light, tick)
    top = camera.level(F64(light.height), meters_away(harbor, light, tick))
    waterline = camera.level(0.0, meters_away(harbor, light, tick))
    base = (waterline - top) * 1.2 / (F64(light.height) + 1.0) + 1.0

    // Each side comes down to the ground, which may slope. Land that's below the eye can rise
    // behind a low lamp, and then leaves no tower to see.
    boat = harbor.course.pose(tick).place
    beam = Fan {
      lamp: light.place,
      height: light.height,
      stretch: Stretch { from: boat, to: boat },
    }

    bearing = boat.bearing_to(light.place)
    spread = base / camera.pixels_per_degree
    left = max(ground(under, tick, bearing - spread, beam) else waterline, top)
    right = max(ground(under, tick, bearing + spread, beam) else waterline, top)
    [x - base, left, x - base * 0.3, top, x + base * 0.3, top, x + base, right]
  })

  clarity = Motion(span, 1, tick => [harbor.fog.transmission(meters_away(harbor, light, tick))])
  animation.while_played(film, span, scene => {
    clarity.played([scene]).fade("<g fill='#02040a'>{outline.played([scene]).polygon()}</g>")
  })
}

// Where lands overlap, it's the top of the highest.
fn ground(lands: [read Silhouette], tick: Int, bearing: F64, beam: Fan) -> F64? {
  lands.filter_map(land => land.top(tick, bearing, beam)).min()
}

// A light swells as it comes in from the limit of its reach, and again when it's close aboard.
fn apparent_size(meters: F64, reach: F64) -> F64 {
  0.6 + 0.6 * (1.0 - meters / reach) + 150.0 / (meters + 100.0)
}

// Tracks the point that's `height` meters above the sea at a light.
fn follow(harbor: Harbor, light: Light, height: F64, span: Span) -> Motion {
  Motion(span, 1, tick => [
    x_of(harbor, light, tick),
    camera.level(height, meters_away(harbor, light, tick)),
  ])
}

fn x_of(harbor: Harbor, light: Light, tick: Int) -> F64 {
  pose = harbor.course.pose(tick)
  camera.x(geometry.turn(pose.heading, pose.place.bearing_to(light.place)))
}

fn meters_away(harbor: Harbor, light: Light, tick: Int) -> F64 {
  harbor.course.pose(tick).place.meters_to(light.place)
}
