// What an instructor describes: lights, land, the weather and the boat's course.
import ./choices
import ./course { Course }
import ./fog { Fog, Miles }
import ./geometry { Height, Point, Segment }
import ./rhythm { Rhythm }

pub data Harbor { name: Text, fog: Fog, lands: List<Land>, lights: List<Light>, course: Course }

// The shore is a closed outline.
pub data Land { name: Text, height: Height, shore: List<Segment> }

pub fn Land.holds(self, place: Point) -> Bool { geometry.encloses(@shore, place) }

pub table Color | letter: Str | paint: Str {
  white         | "W"         | "#fff9ec"
  red           | "R"         | "#ff4036"
  green         | "G"         | "#22e87a"
  yellow        | "Y"         | "#ffc400"
}

pub table Kind | usual_height: Height {
  buoy         | 3
  beacon       | 10
}

// Tenths of a degree from north. As in a list of lights, it's taken from the boat to the light.
pub type Bearing = Int where 0 <= it < 3600
pub const full_circle = 3600

// It runs clockwise from its start, which it includes, to its end, which it doesn't.
pub data Sector { color: Color, start: Bearing, width: Int } where 1 <= width <= full_circle

pub fn Sector.covers(self, bearing: Bearing) -> Bool {
  (bearing - @start).floor_mod(full_circle) < @width
}

pub fn Sector.is_all_round(self) -> Bool { @width == full_circle }

pub data Light {
  name: Text,
  kind: Kind,
  place: Point,
  height: Height,
  range: Miles,
  rhythm: Rhythm,
  phase: Size,  // How many ticks of a period have gone by when the passage starts.
  sectors: List<Sector>,  // They don't overlap, and the light is dark outside them.
  wrong_choices: List<Rhythm> = [],  // Those that the instructor wrote for its questions.
}

pub spec fn have_usable_choices(lights: [Light]) -> Bool {
  every light in lights { choices.can_offer(light.rhythm, light.wrong_choices) }
}

pub fn Light.sector_on(self, bearing: Bearing) -> Sector? {
  @sectors.first_where(sector => sector.covers(bearing))
}

pub fn Light.color_on(self, bearing: Bearing) -> Color? { @sector_on(bearing)?.color }

// In a chart's order, such as WRG.
pub fn Light.color_letters(self) -> Text {
  Color.all
    .filter(color => @sectors.any(sector => sector.color == color))
    .map(color => color.letter)
    .join("")
}

// What a chart prints beside the light, such as Fl(3) WRG 10s 45m 12M.
pub fn Light.label(self) -> Text {
  rhythm = @rhythm.label(@color_letters())
  match @kind {
    :buoy => rhythm
    :beacon => "{rhythm} {@height}m {fog.as_miles(@range)}"
  }
}
