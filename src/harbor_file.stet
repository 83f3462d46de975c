// Reads an instructor's description of a harbor. README.md gives the format.
import ./choices
import ./collision
import ./course { Course, Waypoint, Waypoints }
import ./entries { Entry, Mistake }
import ./fog { Fog, Weather }
import ./geometry { Point }
import ./harbor { Bearing, Color, Harbor, Kind, Land, Light, Sector, full_circle }
import ./rhythm { Rhythm }

const a_position = "a position such as -250,1200, within 100000 meters of 0,0"

pub fn parse(text: Str) -> Harbor {
  claim if succeeds {
    every land in result.lands { collision.stays_off(result.course, land) }
  }

  claim if succeeds { harbor.have_usable_choices(result.lights) }

  var name: Text? = none, weather: Fog? = none, route: Course? = none
  var lands = List<Land>(), lights = List<Light>(), keywords = Set<Text>()
  var all_entries = entries.split(text)
  for edit entry in all_entries {
    if entry.keyword is "harbor" | "fog" | "course" {
      if keywords.has(entry.keyword) { fail entry.mistake("there's already a {entry.keyword}") }
      if not entry.name.is_empty() {
        fail entry.mistake("expected a colon right after '{entry.keyword}'")
      }

      keywords.add(entry.keyword)
    }

    match entry.keyword {
      "harbor" => name = entry.remaining_text()
      "fog" => weather = read_fog(edit entry)
      "course" => route = read_course(edit entry)
      "land" => lands.push(read_land(edit entry))
      "buoy" => lights.push(read_light(edit entry, :buoy, lights))
      "beacon" => lights.push(read_light(edit entry, :beacon, lights))
      "choices" => {}  // Its light may come later.
      else => fail entry.mistake(
        "'{entry.keyword}' isn't harbor, fog, land, buoy, beacon, choices or course"
      )
    }
  }

  for edit entry in all_entries {
    if entry.keyword == "choices" { read_choices(edit entry, edit lights) }
  }

  described = Harbor {
    name: name else "Harbor",
    fog: weather else Fog { visibility: Weather.clear.visibility },
    lands,
    lights,
    course: route else fail Mistake { line: none, message: "there's no course" },
  }

  for land in described.lands {
    collision.check_land(described.course, land)
    for light in described.lights { check_footing(light, land) }
  }

  described
}

fn read_fog(edit entry: Entry) -> Fog {
  Fog.read(entry.remaining_text()) else fail entry.mistake("the fog {Fog.misfit}")
}

fn read_course(edit entry: Entry) -> Course {
  var waypoints = List<Waypoint>()
  while not entry.is_finished() {
    time = entry.required("a time from 0:00 to 240:00", entries.clock_time)
    waypoints.push(Waypoint { time, place: entry.required(a_position, entries.point) })
  }

  in_order = Waypoints.of(waypoints)
    else fail entry.mistake("a course needs two or more times, which rise from 0:00")
  Course(in_order)
}

fn read_land(edit entry: Entry) -> Land {
  height = entry.required("a height from 1m to 5000m", entries.height)
  var corners = List<Point>()
  while not entry.is_finished() { corners.push(entry.required(a_position, entries.point)) }
  if corners.size < 3 { fail entry.mistake("land needs three or more corners") }
  Land { name: entry.name, height, shore: geometry.outline(corners) }
}

fn read_light(edit entry: Entry, kind: Kind, earlier: [Light]) -> Light {
  if entry.name.is_empty() or earlier.any(other => other.name == entry.name) {
    fail entry.mistake("a light needs a name of its own")
  }

  place = entry.required(a_position, entries.point)
  notation = entry.required<Text>("a rhythm", word => word)
  letters = entry.optional(color_letters)
  period = entry.optional(entries.period)
  height = entry.optional(entries.height) else kind.usual_height
  range = entry.required(
    "colors, a period up to 300s, a height up to 5000m and a range up to 100M, as in G 10s 12m 5M",
    fog.read_miles,
  )
  expanded = rhythm.expand(notation, period) catch problem {
    fail entry.mistake("'{notation}' {problem.message}")
  }

  // Real lights aren't in step with each other, so each starts 3.7 s further into its period.
  phase = earlier.size * 37 % expanded.period
  sectors = read_sectors(edit entry, letters)
  Light { name: entry.name, kind, place, height, range, rhythm: expanded, phase, sectors }
}

fn read_sectors(edit entry: Entry, colors: Set<Color>?) -> List<Sector> {
  if entry.is_finished() {
    [color] = (colors else Set.of([Color.white])).keys()
      else fail entry.mistake("a light of several colors needs sectors")
    return [Sector { color, start: 0, width: full_circle }]
  }

  var sectors = List<Sector>()
  while not entry.is_finished() {
    color = entry.required("a sector such as G 340-355", color_letter)
    (start, end) = entry.required("two bearings such as 340-355", bearings)
    sector = Sector { color, start, width: (end - start - 1).floor_mod(full_circle) + 1 }
    if sectors.any(other => other.covers(sector.start) or sector.covers(other.start)) {
      fail entry.mistake("two sectors overlap")
    }

    sectors.push(sector)
  }

  if colors is some(listed) and listed != Set.of(sectors.map(sector => sector.color)) {
    fail entry.mistake("the sectors' colors aren't the ones after the rhythm")
  }

  sectors
}

fn read_choices(edit entry: Entry, edit lights: [Light]) {
  if entry.name.is_empty() {
    fail entry.mistake("expected a light's name after 'choices'")
  }

  edit light = lights.first_where(other => other.name == entry.name)
    else fail entry.mistake("there's no light named {entry.name}")
  if not light.wrong_choices.is_empty() {
    fail entry.mistake("there are already choices for {light.name}")
  }

  var written = List<Rhythm>()
  while not entry.is_finished() { written.push(read_choice(edit entry)) }
  if choices.objection(light.rhythm, written) is some(message) { fail entry.mistake(message) }
  light.wrong_choices = written
}

fn read_choice(edit entry: Entry) -> Rhythm {
  notation = entry.required<Text>("a rhythm", word => word)
  period = entry.optional(entries.period)
  if entry.optional(color_letters) is not none {
    fail entry.mistake("a choice takes no color, since it's offered in the question's")
  }

  rhythm.expand(notation, period) catch problem {
    // A period that's out of range is left unread, so it counts as missing.
    message = if problem is :needs_period {
      "needs a period up to 300s, such as 10s or 2.5s"
    } else {
      problem.message
    }

    fail entry.mistake("'{notation}' {message}")
  }
}

fn color_letter(word: Str) -> Color? { Color.all.first_where(color => color.letter == word) }

fn color_letters(word: Str) -> Set<Color>? {
  var colors = Set<Color>()
  for letter in word.chars { colors.add(try color_letter("{letter}")) }
  colors
}

fn bearings(word: Str) -> (Bearing, Bearing)? {
  (first, second) = word.cut('-')
  start = try entries.tenths(first, 360)
  end = try entries.tenths(try second, 360)
  if start == end { none } else { (start % full_circle, end % full_circle) }
}

fn check_footing(light: Light, land: Land) {
  if not land.holds(light.place) { return }
  if light.kind == :buoy {
    fail Mistake { line: none, message: "the buoy {light.name} is on land" }
  }

  if light.height <= land.height {
    fail Mistake {
      line: none,
      message: "the beacon {light.name} has to be higher than the {land.height}m of land under it",
    }
  }
}
