const islet = """
  land Islet: 20m 100,0 200,0 200,100 100,100
  course: 0:00 0,0  1:00 0,300

  """

fn complaint(text: Str) -> Text {
  _ = parse(text) catch mistake { return "{mistake.line else 0}: {mistake.message}" }
  "none"
}

test "a harbor is read, with defaults for what it leaves out" {
  read = parse(islet + "buoy A: 5,5 Q 2M\nbeacon B: 150,50 Fl(2) 6s 25m 8M G 350-000 W 360-002.5")
  expect (read.name, read.fog.visibility, read.course.duration()) == ("Harbor", 10, 600)
  expect read.lights.map(light => light.label()) == ["Q W", "Fl(2) WG 6s 25m 8M"]
  expect [3499, 3500, 3599, 0, 24, 25].map(
    bearing => read.lights[1].color_on(bearing)?.letter else "-"
  ) == ["-", "G", "G", "W", "W", "-"]
  expect parse(islet + "harbor: Port Ann").name == "Port Ann"
  expect parse(islet + "fog: mist").fog.visibility == 1
  expect parse(islet + "buoy A: 5,5 Q 2M R 000-360").lights[0].sectors[0].is_all_round()
}

test "a mistake in an entry is reported with its line" {
  (entry, message) = each(
    ("boy A: 0,0", "'boy' isn't harbor"),
    ("fog: soup", "the fog must be clear"),
    ("course: 0:00 0,0", "there's already a course"),
    ("land A: 5m 1,1 2,2", "land needs three"),
    ("buoy: 5,5 Q 2M", "a light needs a name"),
    ("buoy A: here Q 2M", "expected a position"),
    ("buoy A: 5,5 Q G", "expected colors"),
    ("buoy A: 5,5 Fl(9) 3s 2M", "'Fl(9)' doesn't fit"),
    ("buoy A: 5,5 Q RG 2M", "a light of several colors"),
    ("buoy A: 5,5 Q RG 2M R 0-10", "the sectors' colors"),
    ("buoy A: 5,5 Q 2M R 10-10", "expected two bearings"),
    ("buoy A: 5,5 Q 2M R 350-10 G 5-20", "two sectors overlap"),
    ("buoy A: 5,5 Q 2M G 5-8 R 350-10", "two sectors overlap"),
  )
  expect complaint(islet + entry).starts_with("3: {message}")
}

test "a harbor's name isn't lost before the colon, and doesn't swallow an indented entry" {
  expect complaint(islet + "harbor Port Ann:") == "3: expected a colon right after 'harbor'"
  expect complaint("harbor: Port Ann\n " + islet) == "2: an entry can't be indented"
}

test "a harbor that can't exist is refused" {
  expect complaint("") == "0: there's no course"
  expect complaint("course: " + each("", "0:00 0,0", "0:01 0,0 0:02 1,1", "0:00 0,0 0:00 1,1"))
    == "1: a course needs two or more times, which rise from 0:00"
  expect complaint(islet + "buoy A: 5,5 Q 2M\nbuoy A: 6,6 Q 2M")
    == "4: a light needs a name of its own"
  expect complaint(islet + "buoy A: 150,50 Q 2M") == "0: the buoy A is on land"
  expect complaint(islet + "beacon A: 150,50 Q 20m 2M").contains("higher than the 20m")
  expect complaint(islet + "land Bar: 1m -9,50.1 9,50.1 0,50.2")
    == "0: the boat runs aground on Bar at 0:10"
  expect complaint(islet + "land: 1m -900,-9 900,-9 0,900") == "0: the boat runs aground at 0:00"
}

const one_of_each: List<Text> = [
  "harbor : Port Ann",
  "fog : mist",
  "course : 0:00 0,0 0:01 0,3",
  "land Islet : 20m 100,0 200,0 200,100",
  "buoy A : 5,5 Q G 2M",
  "beacon B : 50,50 Fl(2) WG 6s 25m 8M G 350-000 W 000-010",
]

test "a stray word anywhere is refused, or else shows in a name" {
  var lines = copy one_of_each
  edit line = lines[each(0..one_of_each.size)]
  var words = line.words().map(word => "{word}")
  words.insert(each(0..=words.size), "stray")
  line = words.join(" ")
  read = parse(lines.join("\n")) catch Mistake(_) { return }
  names = [read.name] + read.lands.map(land => land.name) + read.lights.map(light => light.name)
  expect names.any(name => name.contains("stray"))
}

test "no entry is taken for the end of another" {
  var lines = copy one_of_each
  lines.swap(0, each(0..lines.size))
  lines.swap(1, each(1..lines.size))
  lines[1] = " " + lines[1]
  expect parse(lines.join("\n")) fails Mistake { .. }
}
