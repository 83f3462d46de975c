// The view's backdrop and foreground: the sky, the sea, the fog and the bow.
import markup
import random
import ./animation { number }
import ./camera
import ./course { Course }
import ./fog { Fog }
import ./reel { Reel }

pub const paints: Html = """
  <linearGradient id='sky' x2='0' y2='1'>
    <stop stop-color='#040817'/><stop offset='0.6' stop-color='#101f3f'/>
    <stop offset='1' stop-color='#27406a'/>
  </linearGradient>
  <linearGradient id='sea' x2='0' y2='1'>
    <stop stop-color='#182c4b'/><stop offset='1' stop-color='#050c1a'/>
  </linearGradient>
  <linearGradient id='fog' x2='0' y2='1'>
    <stop stop-color='#141b28'/><stop offset='0.58' stop-color='#394556'/>
    <stop offset='1' stop-color='#0d1420'/>
  </linearGradient>
  <radialGradient id='fog-bank'>
    <stop stop-color='#8c9bb0' stop-opacity='0.2'/>
    <stop offset='1' stop-color='#8c9bb0' stop-opacity='0'/>
  </radialGradient>
  """

// It stays below the lowest place that the camera gives a light.
pub fn bow(film: Reel) -> Html {
  pitching = animation.looping(film, """
    animateTransform attributeName='transform' type='translate' values='0 0;0 7;0 0' dur='5.3s'
     calcMode='spline' keySplines='.4 0 .6 1;.4 0 .6 1'
    """)
  """
    <g stroke='#4a586c' stroke-width='2' stroke-linejoin='round' fill='none'>
      {pitching}
      <path d='M400 600Q510 540 600 524Q690 540 800 600Z' fill='#161d2a'/>
      <path d='M600 526V600M585 529L520 600M615 529L680 600' stroke='#242e3f' stroke-width='1'/>
      <path d='M330 590Q470 512 570 492Q600 487 630 492Q730 512 870 590'/>
      <path d='M570 492V531M630 492V531M465 525V568M735 525V568'/>
    </g>
    """
}

// How much of the picture the fog washes out, from 0 to 1.
fn thickness(weather: Fog) -> F64 { 1.0 - weather.transmission(800.0) }

pub fn sky_and_sea(route: Course, film: Reel, weather: Fog) -> Html {
  sky = all_round(route, film, "stars", stars())
  """
    <rect width='1200' height='340' fill='url(#sky)'/>
    <g fill='#b8c6e6' opacity='{number(weather.transmission(700.0))}'>{sky}</g>
    <rect y='340' width='1200' height='250' fill='url(#sea)'/>
    <rect width='1200' height='590' fill='url(#fog)' opacity='{number(thickness(weather))}'/>
    <g transform='translate(600 340)' stroke='#6484b4' fill='none'>{ripples(film)}</g>
    """
}

pub fn fog_banks(film: Reel, weather: Fog) -> Html {
  high = animation.looping(film, "animate attributeName='cx' values='200;900;200' dur='110s'")
  low = animation.looping(film, "animate attributeName='cx' values='950;150;950' dur='83s'")
  drifting_banks: Html = """
    <ellipse cx='200' cy='325' rx='460' ry='55'>{high}</ellipse>
    <ellipse cx='950' cy='352' rx='520' ry='36'>{low}</ellipse>
    """
  "<g fill='url(#fog-bank)' opacity='{number(thickness(weather))}'>{drifting_banks}</g>"
}

// A tape of true bearings, for taking a light's bearing to the chart.
pub fn compass(route: Course, film: Reel) -> Html {
  var marks = List<Html>()
  for degrees in 0..360 by 10 {
    x = number(F64(degrees) * camera.pixels_per_degree)
    marks.push(
      "<path d='M{x} 44v9m50 -9v5' stroke='#61728f'/><text x='{x}' y='67'>{degrees.zero_pad(3)}</text>"
    )
  }

  tape = all_round(route, film, "compass", Html.join(marks))
  """
    <g fill='#8293b2' font-size='12' text-anchor='middle'>{tape}</g>
    <path d='M594 44h12l-6 10z' fill='#dfe7f5'/>
    """
}

// Slides a strip that goes from north to north past the bow, repeated as often as the boat turns.
fn all_round(route: Course, film: Reel, name: Literal, strip: Html) -> Html {
  offsets = camera.laps(route.poses.map(pose => (-pose.heading, 360.0 - pose.heading)))
  camera.turning(route, film).transform("translate", animation.repeated(name, [0], offsets, strip))
}

// They're faint, steady and high, so that nobody takes one for a light.
fn stars() -> Html {
  var rng = random.new(1), drawn = List<Html>()
  for _ in 0..300 {
    radius = number(0.4 + 0.6 * rng.float())
    drawn.push(
      "<circle cx='{rng.below(3600)}' cy='{rng.between(74, 250)}' r='{radius}' opacity='0.{rng.between(2, 7)}'/>"
    )
  }

  Html.join(drawn)
}

fn ripples(film: Reel) -> Html {
  swaying = animation.looping(film, """
    animateTransform attributeName='transform' type='skewX' values='-5;5;-5' dur='9s'
     calcMode='spline' keySplines='.4 0 .6 1;.4 0 .6 1'
    """)
  var rng = random.new(2), drawn = List<Html>()
  for _ in 0..150 {
    depth = 6.0 + 240.0 * rng.float().powi(2)
    width = (12.0 + depth * 0.3) * (0.5 + rng.float())
    curve = animation.numbers([width / 2.0, -depth / 50.0, width, 0.0])
    drawn.push(
      "<path d='M{rng.between(-680, 640)} {number(depth)}q{curve}' opacity='0.{rng.between(10, 24)}'/>"
    )
  }

  "<g>{swaying}{drawn}</g>"
}
