// Draws the lights' sectors on the chart. Each has a colored arc, and a dashed line along each of
// its limits. A far light's arcs may be miles off, so its limits also get bands of color.
import markup
import ./animation { numbers }
import ./chart_marks { Mark }
import ./chart_paper { Spot, ink, middle, pair, side }
import ./harbor { Bearing, Color, Light, Sector, full_circle }

pub const arc_radius = 95.0

// A light that shows one color all round has no arc and no limits.
fn bounded_sectors(light: Light) -> List<Sector> {
  light.sectors.filter(sector => not sector.is_all_round())
}

fn in_degrees(tenths: Int) -> F64 { F64(tenths) / 10.0 }

// A sector's bearings are from the boat to the light, so it's drawn the opposite way from the lamp.
fn from_lamp(tenths: Int) -> F64 { in_degrees(tenths) + 180.0 }

// The line where a sector starts or ends. Its bearing runs out from the lamp, in degrees.
data Limit { lamp: Spot, bearing: F64 }

fn limits(lamp: Spot, sector: Sector) -> (Limit, Limit) {
  bearing = from_lamp(sector.start)
  (Limit { lamp, bearing }, Limit { lamp, bearing: bearing + in_degrees(sector.width) })
}

fn Limit.spot(self, pixels_out: F64) -> Spot { @lamp.toward(@bearing, pixels_out) }

// The ends of its dashed line. That has to cross the paper from wherever the light is, and no part
// of the paper is as much as a side from the middle.
fn Limit.ends(self) -> (Spot, Spot) {
  away = middle.pixels_to(@lamp)
  (@spot(max(away - side, 0.0)), @spot(away + side))
}

fn Limit.path(self) -> Text {
  (near, far) = @ends()
  "M{pair(near)}L{pair(far)}"
}

pub fn draw(mark: Mark) -> Html {
  Html.join(bounded_sectors(mark.light).map(sector => draw_sector(mark.lamp, sector)))
}

fn draw_sector(lamp: Spot, sector: Sector) -> Html {
  (first, last) = limits(lamp, sector)
  radii = numbers([arc_radius, arc_radius])
  is_large = if sector.width > full_circle / 2 { 1 } else { 0 }
  arc = "{pair(first.spot(arc_radius))}A{radii} 0 {is_large} 1 {pair(last.spot(arc_radius))}"
  """
    <path d='M{pair(lamp)}L{arc}z' fill='{ink(sector.color)}' opacity='0.16'/>
    <path d='M{arc}' fill='none' stroke='{ink(sector.color)}' stroke-width='6'/>
    <path d='{first.path()}{last.path()}'
     fill='none' stroke='#6b7480' stroke-width='0.6' stroke-dasharray='3 3'/>
    """
}

// A spot every 5° across each of a light's sectors, at that radius.
pub fn spots_across(mark: Mark, radius: F64) -> List<Spot> {
  var spots = List<Spot>()
  for sector in bounded_sectors(mark.light) {
    for tenths in sector.start..=sector.start + sector.width by 50 {
      spots.push(mark.lamp.toward(from_lamp(tenths), radius))
    }
  }

  spots
}

// The part of a far light's limit that's on the paper, which is from `near` to `far` pixels out.
pub type Crossing { pub readonly light: Light, limit: Limit, near: F64, far: F64, sides: [Side; 2] }

// It's a quarter turn from the limit's bearing, clockwise if `turn` is 1. It has no sector if dark.
data Side { turn: F64, sector: Sector? }

// A limit that two sectors share is listed once.
pub fn crossings(mark: Mark) -> List<Crossing> {
  if mark.placing == :framed { return [] }
  var edges = Set<Bearing>()
  for sector in bounded_sectors(mark.light) {
    edges.add(sector.start)
    edges.add((sector.start + sector.width) % full_circle)
  }

  edges.filter_map(edge => crossing_on(mark, edge))
}

fn crossing_on(mark: Mark, edge: Bearing) -> Crossing? {
  bearing = from_lamp(edge)
  across = between_edges(mark.lamp.x, bearing.to_radians().sin())
  down = between_edges(mark.lamp.y, -bearing.to_radians().cos())
  (near, far) = (max(max(across.0, down.0), 0.0), min(across.1, down.1))
  if near >= far { return none }
  sides = [
    Side { turn: -1.0, sector: mark.light.sector_on((edge - 1).floor_mod(full_circle)) },
    Side { turn: 1.0, sector: mark.light.sector_on(edge) },
  ]
  Crossing { light: mark.light, limit: Limit { lamp: mark.lamp, bearing }, near, far, sides }
}

// After how many steps an x or a y comes onto the paper, and after how many it leaves.
fn between_edges(start: F64, step: F64) -> (F64, F64) {
  (first, second) = (-start / step, (side - start) / step)
  (min(first, second), max(first, second))
}

// Evenly spaced spots along it, too close together for a label to fit between.
pub fn Crossing.spots(self) -> List<Spot> {
  count = ((@far - @near) / 35.0).ceil().to_int() else panic("the paper is finite")
  step = (@far - @near) / F64(count)
  List.filled_by(count, at => @limit.spot(@near + step * (F64(at) + 0.5)))
}

data Band { color: Color, corners: List<Spot> }

const band_width = 6.0

// A band of color along each lit side. It takes at most half of its sector, however narrow that is.
fn Crossing.bands(self) -> List<Band> {
  // Running on past the paper's edges keeps the ends square with them.
  (near, far) = (max(@near - 4.0 * band_width, 0.0), @far + 4.0 * band_width)
  @sides.filter_map(beside => {
    sector = try beside.sector
    spread = min(in_degrees(sector.width) / 2.0, 45.0).to_radians().tan()
    full_from = (band_width / spread).clamp(near, far)
    outer = [far, full_from, near].map(out => {
      @limit.spot(out).toward(@limit.bearing + 90.0 * beside.turn, min(out * spread, band_width))
    })

    Band { color: sector.color, corners: [near, far].map(out => @limit.spot(out)) + outer }
  })
}

pub fn Crossing.draw_bands(self) -> Html {
  painted = @bands().map<Html>(band => {
    outline = band.corners.map(corner => pair(corner)).join("L")
    "<path d='M{outline}z' fill='{ink(band.color)}'/>"
  })

  "<g class='bands' opacity='0.55'>{painted}</g>"
}

const compass_points: List<Text> = ["N", "NE", "E", "SE", "S", "SW", "W", "NW"]

// Such as "red to NW, dark to SE".
pub fn Crossing.describe_sides(self) -> Text {
  @sides
    .map(beside => {
      eighths =
        (@limit.bearing / 45.0 + 2.0 * beside.turn).round().to_int() else panic("it's finite")
      shown: Text = if beside.sector is some(sector) { sector.color.name } else { "dark" }
      "{shown} to {compass_points[eighths % 8]}"
    })
    .join(", ")
}
