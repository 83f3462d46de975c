// Finds where a far light's sector limits cross the chart, which may be miles from its colored
// arcs.
import ./chart_marks { Mark }
import ./chart_paper { Spot, side }
import ./harbor { Bearing, Color, Light, Sector, full_circle }

// Its bearing runs out from the lamp, in degrees. It's on the paper from `near` to `far` pixels
// out.
pub data Limit { light: Light, lamp: Spot, bearing: F64, near: F64, far: F64, sides: [Side; 2] }

// It's a quarter turn from the limit's bearing, clockwise if `turn` is 1. It has no sector if dark.
pub data Side { turn: F64, sector: Sector? }

// A limit that two sectors share is listed once.
pub fn crossing(mark: Mark) -> List<Limit> {
  if mark.placing == :framed { return [] }
  var edges = Set<Bearing>()
  for sector in mark.light.sectors {
    if sector.is_all_round() { continue }
    edges.add(sector.start)
    edges.add((sector.start + sector.width) % full_circle)
  }

  edges.filter_map(edge => limit_on(mark, edge))
}

fn limit_on(mark: Mark, edge: Bearing) -> Limit? {
  bearing = F64(edge) / 10.0 + 180.0
  across = between_edges(mark.lamp.x, bearing.to_radians().sin())
  down = between_edges(mark.lamp.y, -bearing.to_radians().cos())
  (near, far) = (max(max(across.0, down.0), 0.0), min(across.1, down.1))
  if near >= far { return none }
  sides = [
    Side { turn: -1.0, sector: mark.light.sector_on((edge - 1).floor_mod(full_circle)) },
    Side { turn: 1.0, sector: mark.light.sector_on(edge) },
  ]
  Limit { light: mark.light, lamp: mark.lamp, bearing, near, far, sides }
}

// After how many steps an x or a y comes onto the paper, and after how many it leaves.
fn between_edges(start: F64, step: F64) -> (F64, F64) {
  (first, second) = (-start / step, (side - start) / step)
  (min(first, second), max(first, second))
}

// Evenly spaced spots along it, too close together for a label to fit between.
pub fn Limit.spots(self) -> List<Spot> {
  count = ((@far - @near) / 35.0).ceil().to_int() else panic("the paper is finite")
  step = (@far - @near) / F64(count)
  List.filled_by(count, at => @lamp.toward(@bearing, @near + step * (F64(at) + 0.5)))
}

pub data Band { color: Color, corners: List<Spot> }

const band_width = 6.0

// A band of color along each lit side. It takes at most half of its sector, however narrow that is.
pub fn Limit.bands(self) -> List<Band> {
  // Running on past the paper's edges keeps the ends square with them.
  (near, far) = (max(@near - 4.0 * band_width, 0.0), @far + 4.0 * band_width)
  @sides.filter_map(beside => {
    sector = try beside.sector
    spread = min(F64(sector.width) / 20.0, 45.0).to_radians().tan()
    full_from = (band_width / spread).clamp(near, far)
    outer = [far, full_from, near].map(out => {
      @lamp
        .toward(@bearing, out)
        .toward(@bearing + 90.0 * beside.turn, min(out * spread, band_width))
    })

    Band {
      color: sector.color,
      corners: [near, far].map(out => @lamp.toward(@bearing, out)) + outer,
    }
  })
}

const compass_points: List<Text> = ["N", "NE", "E", "SE", "S", "SW", "W", "NW"]

// Such as "red to NW, dark to SE".
pub fn Limit.describe_sides(self) -> Text {
  @sides
    .map(beside => {
      eighths = (@bearing / 45.0 + 2.0 * beside.turn).round().to_int() else panic("it's finite")
      shown: Text = if beside.sector is some(sector) { sector.color.name } else { "dark" }
      "{shown} to {compass_points[eighths % 8]}"
    })
    .join(", ")
}
