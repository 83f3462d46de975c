const islet = """
  land Islet: 20m 100,0 200,0 200,100 100,100
  course: 0:00 0,0  1:00 0,300

  """

fn complaint(text: Str) -> Text {
  _ = parse(text) catch mistake { return "{mistake.line else 0}: {mistake.message}" }
  "none"
}

test "a harbor is read, with defaults for what it leaves out" {
  read = parse(islet + "buoy A: 5,5 Q 2M\nbeacon B: 150,50 Fl(2) 6s 25m 8M G 350-000 W 360-002.5")
  expect (read.name, read.fog.visibility, read.course.duration()) == ("Harbor", 10, 600)
  expect read.lights.map(light => light.label()) == ["Q W", "Fl(2) WG 6s 25m 8M"]
  expect [3499, 3500, 3599, 0, 24, 25].map(
    bearing => read.lights[1].color_on(bearing)?.letter else "-"
  ) == ["-", "G", "G", "W", "W", "-"]
  expect parse(islet + "harbor: Port Ann").name == "Port Ann"
  expect parse(islet + "fog: mist").fog.visibility == 1
  expect parse(islet + "buoy A: 5,5 Q 2M R 000-360").lights[0].sectors[0].is_all_round()
}

test "a mistake in an entry is reported with its line" {
  (entry, message) = each(
    ("boy A: 0,0", "'boy' isn't harbor"),
    ("fog: soup", "the fog must be clear"),
    ("course: 0:00 0,0", "there's already a course"),
    ("land A: 5m 1,1 2,2", "land needs three"),
    ("buoy: 5,5 Q 2M", "a light needs a name"),
    ("buoy A: here Q 2M", "expected a position"),
    ("buoy A: 5,5 Q G", "expected colors"),
    ("buoy A: 5,5 Fl(9) 3s 2M", "'Fl(9)' doesn't fit"),
    ("buoy A: 5,5 Q RG 2M", "a light of several colors"),
    ("buoy A: 5,5 Q RG 2M R 0-10", "the sectors' colors"),
    ("buoy A: 5,5 Q 2M R 10-10", "expected two bearings"),
    ("buoy A: 5,5 Q 2M R 350-10 G 5-20", "two sectors overlap"),
    ("buoy A: 5,5 Q 2M G 5-8 R 350-10", "two sectors overlap"),
  )
  expect complaint(islet + entry).starts_with("3: {message}")
}

test "a harbor's name isn't lost before the colon, and doesn't swallow an indented entry" {
  expect complaint(islet + "harbor Port Ann:") == "3: expected a colon right after 'harbor'"
  expect complaint("harbor: Port Ann\n " + islet) == "2: an entry can't be indented"
}

test "a harbor that can't exist is refused" {
  expect complaint("") == "0: there's no course"
  expect complaint("course: " + each("", "0:00 0,0", "0:01 0,0 0:02 1,1", "0:00 0,0 0:00 1,1"))
    == "1: a course needs two or more times, which rise from 0:00"
  expect complaint(islet + "buoy A: 5,5 Q 2M\nbuoy A: 6,6 Q 2M")
    == "4: a light needs a name of its own"
  expect complaint(islet + "buoy A: 150,50 Q 2M") == "0: the buoy A is on land"
  expect complaint(islet + "beacon A: 150,50 Q 20m 2M").contains("higher than the 20m")
  expect complaint(islet + "land Bar: 1m -9,50.1 9,50.1 0,50.2")
    == "0: the boat runs aground on Bar at 0:10"
  expect complaint(islet + "land: 1m -900,-9 900,-9 0,900") == "0: the boat runs aground at 0:00"
}

test "a light's choices may come before or after it, and are no other light's" {
  (lights, entry) =
    ("buoy No. 1: 5,5 Iso 4s 2M\nbuoy No. 2: 9,9 Oc 4s 2M\n", "choices No.  2: VQ Fl\n  2.50s F\n")
  read = parse(islet + each(lights + entry, entry + lights))
  expect read.lights[0].wrong_choices.is_empty()
  expect read.lights[1].wrong_choices.map(choice => choice.name()) == ["VQ", "Fl 2.5s", "F"]
}

const counted = "buoy A: 5,5 Fl(3) G 10s 2M\n"

test "choices that can't be used are reported with their line" {
  (entry, message) = each(
    ("choices: Q", "expected a light's name after 'choices'"),
    ("choices Islet: Q", "there's no light named Islet"),
    ("choices A:", "expected one to three rhythms, but found 0"),
    ("choices A: F Q\n  VQ Iso 4s", "expected one to three rhythms, but found 4"),
    ("choices A: Q F Q", "'Q' is given twice"),
    ("choices A: Fl 4s Fl(1) 4s", "'Fl 4s' is given twice, since 'Fl(1) 4s' flashes just the same"),
    ("choices A: Fl G 4s", "a choice takes no color"),
    ("choices A: Fl 4s G", "a choice takes no color"),
    ("choices A: Q WR", "a choice takes no color"),
    ("choices A: Al 4s", "'Al' isn't a rhythm"),
    ("choices A: Fl 4s 2M", "'2M' isn't a rhythm"),
    ("choices A: Fl Q", "'Fl' needs a period"),
    ("choices A: Fl 301s", "'Fl' needs a period up to 300s"),
    ("choices A: Q 1s", "'Q' never pauses"),
    ("choices A: Fl(4) 2s", "'Fl(4)' doesn't fit"),
    (" choices A: Q", "an entry can't be indented"),
  )
  expect complaint(islet + counted + entry).starts_with("4: {message}")
}

test "a second entry for a light is refused, even if it says the same" {
  expect complaint(islet + "choices A: Q\n" + counted + "choices A: {each("Q", "F")}")
    == "5: there are already choices for A"
}

test "a wrong choice can't be the light's own rhythm, or look like it" {
  choice = each("Fl(3) 10s", "Fl(3) 8s", "Fl(3) 12.5s", "Mo(S) 10s", "Q(3) 10s")
  expect complaint(islet + counted + "choices A: Q {choice}")
    == "4: '{choice}' could be taken for the right answer, Fl(3) 10s"
}

test "that goes for Oc 4s too, when the light is Iso 4s" {
  expect complaint(islet + "buoy A: 5,5 Iso 4s 2M\nchoices A: Oc 4s")
    == "4: 'Oc 4s' could be taken for the right answer, Iso 4s"
}

test "but it may be just beyond that, or look like another wrong choice" {
  expect complaint(islet + counted + "choices A: Fl(3) 7.9s Fl(3) 12.6s Fl(3) 12.7s") == "none"
}

const one_of_each: List<Text> = [
  "harbor : Port Ann",
  "fog : mist",
  "course : 0:00 0,0 0:01 0,3",
  "land Islet : 20m 100,0 200,0 200,100",
  "buoy A : 5,5 Q G 2M",
  "beacon B : 50,50 Fl(2) WG 6s 25m 8M G 350-000 W 000-010",
  "choices A : Fl 4s VQ",
]

test "a stray word anywhere is refused, or else shows in a name" {
  var lines = copy one_of_each
  edit line = lines[each(0..one_of_each.size)]
  var words = line.words().map(word => "{word}")
  words.insert(each(0..=words.size), "stray")
  line = words.join(" ")
  read = parse(lines.join("\n")) catch Mistake(_) { return }
  names = [read.name] + read.lands.map(land => land.name) + read.lights.map(light => light.name)
  expect names.any(name => name.contains("stray"))
}

test "no entry is taken for the end of another" {
  var lines = copy one_of_each
  lines.swap(0, each(0..lines.size))
  lines.swap(1, each(1..lines.size))
  lines[1] = " " + lines[1]
  expect parse(lines.join("\n")) fails Mistake { .. }
}
