// How far a light carries in the night's weather.
import ./geometry

pub type Hundredths = Decimal(2)
pub type Miles = Hundredths where 0.01 <= it <= 100  // Nautical miles.

// Reads a distance as a chart writes it, such as 5M or 0.25M.
pub fn read_miles(word: Str) -> Miles? { Miles.of(try Hundredths.read(try word.strip_suffix("M"))) }

pub fn as_miles(miles: Miles) -> Text { "{miles.text().without_trailing_zeros()}M" }

// Fog is measured by how far one could see by day.
pub data Fog { visibility: Miles }

pub table Weather | visibility: Miles {
  clear           | 10
  haze            | 3
  mist            | 1
  fog             | 0.4
  thick           | 0.1
}

pub Fog is Shown {
  fn text(self) -> Text { as_miles(@visibility) }
}

pub Fog is FromText {
  misfit = "must be clear, haze, mist, fog, thick or a visibility from 0.01M to 100M"

  fn read(text: Str) -> Fog? {
    if Weather.from_name(text) is some(weather) { return Fog { visibility: weather.visibility } }
    Fog { visibility: try read_miles(text) }
  }
}

// The share of a light's brightness that gets through so many meters. By the definition of
// visibility, that's 5% at the limit.
pub fn Fog.transmission(self, meters: F64) -> F64 {
  F64(0.05).pow(meters * F64(geometry.cm_per_meter) / F64(in_cm(@visibility)))
}

// A hundredth of a mile has as many centimeters as a mile has meters.
pub fn in_cm(miles: Miles) -> Int { miles.units * geometry.meters_per_mile }

// How far a light is seen, in centimeters, by Allard's law. Its charted range is how far it's seen
// in clear weather.
pub fn Fog.reach(self, range: Miles) -> Int {
  claim 0 <= result <= range.units * 1852

  faintest = Fog { visibility: Weather.clear.visibility }.brightness(in_cm(range))
  var seen = 0, unseen = in_cm(range) + 1
  while unseen - seen > 1 {
    middle = (seen + unseen) / 2
    if @brightness(middle) >= faintest { seen = middle } else { unseen = middle }
  }

  seen
}

fn Fog.brightness(self, cm: Int) -> F64 {
  meters = F64(cm) / F64(geometry.cm_per_meter)
  @transmission(meters) / (meters * meters)
}
