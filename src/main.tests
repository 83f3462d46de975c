import server/scenarios { CommandResult, read_file, run_command, write_file }
import ./samples {
  along_the_quay, high_quay, in_line, landfall, long_lead, low_quay, paired_buoys, slow_passage,
}

const cove = """
  harbor: Cove
  course: 0:00 0,0  1:00 0,100
  beacon Rock: -300,900 Fl(3) 10s 5M G 300-350 R 350-010
  """

fn with_tool(steps: fn()) {
  scenarios.run(main, autostart: false, files: [("cove", cove)], steps)
}

fn run_on(harbor: Str, options: Str = "") -> CommandResult {
  write_file("h.harbor", harbor)
  run_command("h.harbor out {options}")
}

fn saved(name: Str) -> Text { read_file("out/{name}") else panic("it was saved") }

fn has_no_folder() -> Bool {
  run_command("out other").stderr.contains("\"out\": no such file or folder")
}

test "the questions and their key are saved" with scenarios {
  with_tool(() => {
    expect run_command("cove out")
      == CommandResult { stdout: "Cove: 1 of 1 light seen, 1 question\n" }
    expect saved("questions.txt") == """
      Cove, visibility 10M: questions

      1. 0:20 to 0:40, 19° to port
         What is the rhythm of the ringed green light? Find it on the chart.
         A. Fl(2) G 6s    B. Fl(3) G 10s    C. Iso G 4s    D. Fl(4) G 12s

      """
    expect saved("answers.txt") == """
      Cove, visibility 10M: answers

      1. 0:20 to 0:40: B. Fl(3) G 10s is the Rock beacon, in its green sector.

      The lights, in seconds of light and (darkness)

      Rock: Fl(3) RG 10s 10m 5M
         0.5 + (1) + 0.5 + (1) + 0.5 + (6.5)
         green sector 300.0° to 350.0°
         red sector 350.0° to 010.0°
         shows green from 0:00 to 1:00

      """
  })
}

test "--fog replaces the harbor's own weather" with scenarios {
  with_tool(() => {
    expect run_command("cove out --fog thick").stdout == "Cove: 0 of 1 light seen, 0 questions\n"
    expect saved("questions.txt").contains("There are no questions")
    expect saved("answers.txt").contains("never visible")
    expect run_command("cove out --fog soup").exit_code == 2
  })
}

test "a strong light is seen through a fog that hides a weak one" with scenarios {
  fog_bank = """
    harbor: Fog Bank
    fog: clear
    course: 0:00 0,0 1:00 0,100
    beacon Strong: 200,800 Fl(2) 6s 20m 10M
    buoy Weak: -200,800 Q R 1M
    """
  with_tool(() => {
    expect run_on(fog_bank, "--fog 0.2M")
      == CommandResult { stdout: "Fog Bank: 1 of 2 lights seen, 1 question\n" }
    expect saved("answers.txt")
      .ends_with("Weak: Q R\n   0.3 + (0.7)\n   no question: never visible\n")
  })
}

test "a light that's too far off for the chart's frame is still asked about" with scenarios {
  with_tool(() => {
    expect run_on(landfall)
      == CommandResult { stdout: "Landfall: 3 of 3 lights seen, 3 questions\n" }
  })
}

test "a far light changes color at its limit, which the chart labels" with scenarios {
  far_sectors = """
    harbor: Far Sectors
    course: 0:00 -200,0 4:00 200,400
    buoy No. 1: 700,700 Fl G 3s 2M
    beacon Outer: 0,9000 Iso WR 4s 40m 12M  // Beyond the chart.
      R 350-000  W 000-010
    """
  with_tool(() => {
    expect run_on(far_sectors)
      == CommandResult { stdout: "Far Sectors: 2 of 2 lights seen, 3 questions\n" }
    expect saved("answers.txt")
      .ends_with("shows white from 0:00 to 2:00.1\n   shows red from 2:00.1 to 4:00\n")
    expect saved("chart.svg").contains(">4.7M off<")
    expect saved("chart.svg").contains(">limit of Outer<")
  })
}

test "groups with short periods are asked about" with scenarios {
  with_tool(() => {
    expect run_on("""
      harbor: Pause
      course: 0:00 0,0 1:00 0,20
      buoy Three: -200,800 Fl(3) W 5s 3M
      buoy One: 200,800 Fl W 2s 3M
      """)
      == CommandResult { stdout: "Pause: 2 of 2 lights seen, 2 questions\n" }
    expect run_on("""
      harbor: Tight
      course: 0:00 0,0 1:00 0,20
      buoy Four: 0,800 Fl(4) Y 5s 3M
      """)
      == CommandResult { stdout: "Tight: 1 of 1 light seen, 1 question\n" }
  })
}

test "a light isn't asked about while one of another color is in its ring" with scenarios {
  far = "course: 0:00 0,0 1:00 0,20\nbuoy Far: 0,1500 Fl(3) W 10s 3M\n"
  with_tool(() => {
    expect run_on(far + "beacon Near: 4,250 F R 3m 5M\nharbor: Shared Ring")
      == CommandResult { stdout: "Shared Ring: 2 of 2 lights seen, 0 questions\n" }
    expect run_on(far + "beacon Near: 10,250 F R 3m 5M\nharbor: Clear Ring")
      == CommandResult { stdout: "Clear Ring: 2 of 2 lights seen, 1 question\n" }
  })
}

// Expects that summary, and that in the key.
fn check_lesson(harbor: Str, summary: Str, in_key: Str) {
  with_tool(() => {
    expect run_on(harbor) == CommandResult { stdout: "{summary}\n" }
    expect saved("answers.txt").contains(in_key)
  })
}

test "each buoy of a channel is asked about" with scenarios {
  set_time_limit(120s)
  check_lesson(paired_buoys, "Paired Buoys: 8 of 8 lights seen, 8 questions", "is the No. 8 buoy")
}

test "a light that's in line with a headland is never visible, and spoils no question"
    with scenarios {
  check_lesson(in_line, "In Line: 1 of 2 lights seen, 1 question", "no question: never visible")
}

test "a light changes color just when the course crosses a limit" with scenarios {
  check_lesson(
    """
      harbor: On the Limit
      course: 0:00 -87,-996  5:00 -9,-100
      beacon Pier: 0,0 Oc WR 6s 12m 6M W 355-005 R 005-015
      """,
    "On the Limit: 1 of 1 light seen, 2 questions",
    "shows white from 0:00 to 1:46.8\n   shows red from 1:46.8 to 5:00\n",
  )
  check_lesson(
    long_lead,
    "Long Lead: 1 of 1 light seen, 1 question",
    "shows white from 0:10.1 to 0:50\n",
  )
}

test "a beacon is asked about while the line to the eye is above its quay" with scenarios {
  check_lesson(low_quay, "Low Quay: 1 of 1 light seen, 1 question", "shows red from 0:00 to 3:00\n")
  check_lesson(
    along_the_quay,
    "Along the Quay: 1 of 1 light seen, 1 question",
    "shows red from 0:00 to 2:00\n",
  )
  check_lesson(high_quay, "High Quay: 1 of 2 lights seen, 1 question", "no question: never visible")
}

test "a harbor may have land and no lights" with scenarios {
  check_lesson(
    """
      harbor: Isle Sound
      fog: mist
      course: 0:00 200,0  3:00 200,300
      land Coast: 50m 300,-200 300,1200 -1500,1200 -1500,2500 1500,2500 1500,-200
      land Isle: 60m -120,650 120,650 120,900 -120,900
      """,
    "Isle Sound: 0 of 0 lights seen, 0 questions",
    "There are no questions",
  )
}

test "a light that's astern counts as seen, and the key says that it shows" with scenarios {
  check_lesson(
    "course: 0:00 0,0 1:00 0,100\nbuoy Astern: 0,-500 Fl 4s 3M",
    "Harbor: 1 of 1 light seen, 0 questions",
    "shows white from 0:00 to 1:00",
  )
}

test "the key blames a look-alike that's astern" with scenarios {
  check_lesson(
    """
      course: 0:00 0,0 1:00 0,100
      buoy Ahead: 0,900 Fl(3) 10s 3M
      buoy Astern: 0,-500 Mo(S) 10s 3M
      """,
    "Harbor: 2 of 2 lights seen, 0 questions",
    "no question: a look-alike spoils every such chance (Astern)\n",
  )
}

test "--within keeps the questions that fit, and counts the lights in what's played"
    with scenarios {
  set_time_limit(120s)
  (time, summary) = each(
    ("5:00", "3 of 4 lights seen, 3 of 3 questions in 1:11"),
    ("0:48", "2 of 4 lights seen, 2 of 3 questions in 0:48"),
    ("0:47", "2 of 4 lights seen, 2 of 3 questions in 0:46"),
    ("0:23", "1 of 4 lights seen, 1 of 3 questions in 0:23"),
    ("20:00", "4 of 4 lights seen, 3 of 3 questions in 20:00"),
  )
  with_tool(() => {
    expect run_on(slow_passage, "--within {time}")
      == CommandResult { stdout: "Slow Passage: {summary}\n" }
  })
}

test "questions that follow each other closely play as one scene, in any fog" with scenarios {
  with_tool(() => {
    expect run_on(landfall, "--within 2:00")
      == CommandResult { stdout: "Landfall: 3 of 3 lights seen, 3 of 3 questions in 1:11.6\n" }
    expect run_command("h.harbor out --fog mist --within 2:00")
      == CommandResult { stdout: "Landfall: 2 of 3 lights seen, 2 of 2 questions in 0:27\n" }
  })
}

test "a passage that fits gives the same files, even with no questions" with scenarios {
  (weather, summary) = each(
    ("clear", "1 of 1 light seen, 1 of 1 question"),
    ("thick", "0 of 1 light seen, 0 of 0 questions"),
  )
  with_tool(() => {
    expect run_command("cove whole --fog {weather}").exit_code == 0
    expect run_command("cove out --fog {weather} --within {each("1:00", "240:00")}")
      == CommandResult { stdout: "Cove: {summary} in 1:00\n" }
    for output in Output.all {
      expect read_file("whole/{output.file_name}") == saved(output.file_name)
    }
  })
}

test "a lesson with no question that fits is refused, and gets no folder" with scenarios {
  with_tool(() => {
    expect run_on(slow_passage, "--within 0:22") == CommandResult {
      exit_code: 1,
      stderr: "harbor-lights: no question fits in 0:22; the shortest needs 0:23\n",
    }

    expect run_command("cove out --fog thick --within 0:59")
      == CommandResult { exit_code: 1, stderr: "harbor-lights: no question fits in 0:59\n" }
    expect run_on(onto_fairway, "--within 0:01").stderr.contains("hits Fairway at 1:39.3")
    expect has_no_folder()
  })
}

test "--within takes only a course's time from 0:01 to 240:00" with scenarios {
  time = each(
    "0:00",
    "240:01",
    "5",
    "5m",
    "0:60",
    "1:5",
    "0:48.5",
    "-1:00",
    "+1:00",
    ":30",
    "1:00:00",
    "",
  )
  with_tool(() => {
    ended = run_on(slow_passage, "--within {time}")
    expect ended.exit_code == 2 and ended.stdout == "" and ended.stderr.contains("within")
  })
}

test "a run that's refused saves nothing" with scenarios {
  with_tool(() => {
    write_file("bad", "\nbuoy")
    expect run_command("bad out")
      == CommandResult { exit_code: 1, stderr: "harbor-lights: line 2: expected a colon\n" }
    expect run_command("gone out")
      == CommandResult { exit_code: 2, stderr: "harbor-lights: \"gone\": no such file or folder\n" }
    expect has_no_folder()
    write_file("out/answers.txt", cove)
    expect run_command("out/answers.txt out").exit_code == 1
    expect saved("answers.txt") == cove
    expect read_file("out/questions.txt") is none
  })
}

test "a harbor that can't exist gets no folder" with scenarios {
  northward = "course: 0:00 0,0 1:00 0,100\n"
  (harbor, message) = each(
    (
      "course: 0:00 0,0 1:00 0,300\nland Bar: 1m -40,50.2 40,50.2 0,80",
      "the boat runs aground on Bar at 0:10",
    ),
    (
      northward + "land Islet: 20m 100,0 200,0 200,100 100,100\nbeacon Stump: 150,50 Fl 4s 20m 5M",
      "the beacon Stump has to be higher than the 20m of land under it",
    ),
    (
      northward + "beacon Pier: 0,500 Iso RG 4s 12m 6M R 350-010 G 005-020",
      "line 2: two sectors overlap",
    ),
  )
  with_tool(() => {
    expect run_on(harbor) == CommandResult { exit_code: 1, stderr: "harbor-lights: {message}\n" }
    expect has_no_folder()
  })
}

const counting_cove = """
  harbor: Counting Cove
  course: 0:00 0,0 3:00 0,300
  buoy No. 1: 200,900 Fl(3) G 10s 2M
  buoy No. 2: -200,900 Iso R 4s 2M

  """

const two_colors = """
  harbor: Two Colors
  course: 0:00 -100,0 4:00 100,400
  beacon Pier: 0,1000 Oc WR 6s 12m 6M W 330-000 R 000-030
  beacon Perch: 400,900 F G 2M

  """

// Each question's line of choices on the sheet.
fn saved_choices() -> List<Text> {
  saved("questions.txt")
    .lines()
    .filter(line => line.starts_with("   A. "))
    .map(line => "{line.trim()}")
}

test "a question offers the choices that were written for its light" with scenarios {
  with_tool(() => {
    expect run_on(counting_cove + "choices No. 1: Fl(2) 10s  Fl(4) 10s  Oc(3) 10s")
      == CommandResult { stdout: "Counting Cove: 2 of 2 lights seen, 2 questions\n" }
    expect saved_choices()[1]
      == "A. Fl(3) G 10s    B. Fl(2) G 10s    C. Fl(4) G 10s    D. Oc(3) G 10s"
  })
}

test "they're offered in each color that's asked about" with scenarios {
  with_tool(() => {
    written = "choices Pier: Iso 6s\nchoices Perch: Q\n"
    expect run_on(two_colors.replace("beacon Pier", written + "beacon Pier"))
      == CommandResult { stdout: "Two Colors: 2 of 2 lights seen, 2 questions\n" }
    expect saved_choices()[0].contains("A. Iso R 6s") and saved_choices()[1].contains("B. Iso W 6s")
  })
}

test "they're offered in a shortened lesson too" with scenarios {
  harbor = counting_cove + "choices No. 2: Fl 4s Q\n  Iso 8s\nchoices No. 1: LFl 10s"
  with_tool(() => {
    expect run_on(harbor, "--within 0:30")
      == CommandResult { stdout: "Counting Cove: 2 of 2 lights seen, 1 of 2 questions in 0:20.3\n" }
    expect saved_choices() == ["A. Fl R 4s    B. Q R    C. Iso R 4s    D. Iso R 8s"]
  })
}

test "choices that can't be used get no folder, even if their light has no question"
    with scenarios {
  (harbor, message) = each(
    (counting_cove + "choices No. 3: Fl(2) 10s", "5: there's no light named No. 3"),
    (
      counting_cove + "choices No. 1: Fl(2) 10s\nchoices No. 1: Fl(4) 10s",
      "6: there are already choices for No. 1",
    ),
    (
      counting_cove + "choices No. 2: Q\nchoices No. 1: Fl(2) 10s Fl(4) 10s Oc(3) 10s Q",
      "6: expected one to three rhythms, but found 4",
    ),
    (
      counting_cove + "choices No. 2: Q\nchoices No. 1: Fl(2) 10s Fl(2) 10.0s",
      "6: 'Fl(2) 10s' is given twice",
    ),
    (
      two_colors + "choices Pier: Iso 6s\nchoices Perch: Fl(4) 2s",
      "6: 'Fl(4)' doesn't fit in so short a period",
    ),
  )
  with_tool(() => {
    expect run_on(harbor)
      == CommandResult { exit_code: 1, stderr: "harbor-lights: line {message}\n" }
    expect has_no_folder()
  })
}

const onto_fairway = """
  course: 0:00 0,-300 1:40 0,0 3:00 0,0
  buoy Fairway: 0,0 Iso W 4s 0.01M

  """

test "a course that comes less than 2 m from a light is refused" with scenarios {
  with_tool(() => {
    expect run_on(onto_fairway)
      == CommandResult { exit_code: 1, stderr: "harbor-lights: the boat hits Fairway at 1:39.3\n" }

    northward = "course: 0:00 0,-300 3:20 0,300"
    expect run_on("harbor: Too Close\n{northward}\nbeacon Perch: 1.5,0 Fl R 4s 3M")
      == CommandResult { exit_code: 1, stderr: "harbor-lights: the boat hits Perch at 1:39.5\n" }
    expect Output.all.all(output => read_file("out/{output.file_name}") is none)
    expect run_on("harbor: Close Shave\n{northward}\nbuoy Fairway: 2,0 Iso W 4s 3M")
      == CommandResult { stdout: "Close Shave: 1 of 1 light seen, 1 question\n" }
  })
}

test "any other refusal comes before that one" with scenarios {
  with_tool(() => {
    expect run_on(onto_fairway + "land: 1m -9,-1 9,-1 0,-0.5").stderr.contains("aground at 1:39.6")
    expect run_on(onto_fairway + "land: 1m 9,9 9,20 20,9\nbuoy B: 11,11 Q 1M").stderr
      .contains("B is on land")
    write_file("out/view.svg", onto_fairway)
    expect run_command("out/view.svg out").stderr.contains("would replace the harbor's file")
  })
}

test "none of the four files may replace the harbor's own" with scenarios {
  name = each("view.svg", "chart.svg", "questions.txt", "answers.txt")
  with_tool(() => {
    write_file("out/{name}", cove)
    expect run_command("out/{name} out") == CommandResult {
      exit_code: 1,
      stderr: "harbor-lights: saving {name} would replace the harbor's file\n",
    }

    expect saved(name) == cove
  })
}

test "a lesson that can't all be saved leaves the old one as it was" with scenarios {
  with_tool(() => {
    write_file("out/view.svg", "old view")
    write_file("out/questions.txt/a folder is in the way", "")
    write_file("out/answers.txt", "old key")
    expect run_command("cove out").exit_code == 2
    expect (saved("view.svg"), saved("answers.txt")) == ("old view", "old key")
  })
}

const sound = "harbor: Sound\ncourse: 0:00 0,0  0:01 0,1"

// How many of the four files are there, and are that harbor's.
fn files_of(name: Str) -> Int {
  Output.all.count(
    output => read_file("out/{output.file_name}") is some(text) and text.contains(name)
  )
}

test "whatever fails, the folder never has files of two lessons" with scenarios {
  set_time_limit(120s)
  with_tool(() => {
    write_file("sound", sound)
    expect run_command("cove out").exit_code == 0
    simulate(() => {
      if run_command("sound out").exit_code == 0 { expect files_of("Sound") == 4 }
    })

    expect files_of("Cove") == 0 or files_of("Sound") == 0
    expect run_command("sound out").exit_code == 0 and files_of("Sound") == 4
  })
}

test "nor does it after two runs at once" with scenarios {
  set_time_limit(120s)
  with_tool(() => {
    write_file("sound", sound)
    scenarios.check_concurrent("sound out", "sound out --fog mist")
  })
}

// Any harbor is either refused, or drawn with finite numbers.
fn check_drawable(text: Str) {
  plan = lesson.prepare(harbor_file.parse(text) catch Mistake(_) { return })
  for output in Output.all {
    contents = output.contents(plan).lower_ascii()
    expect not contents.contains("nan") and not contents.contains("inf")
  }
}

type Meter = Int where 0 <= it <= 4

// On so small a grid, the boat runs over lights and land has no area.
test "a degenerate harbor doesn't crash the program" (places: [(Meter, Meter); 6]) {
  set_time_limit(120s)
  at = places.map(((x, y)) => "{x},{y}")
  check_drawable("""
    fog: 0.01M
    course: 0:00 {at[0]}  0:02 {at[1]}
    beacon A: {at[2]} VQ 0.01M
    land: 1m {at[3]} {at[4]} {at[5]}
    """)
}

test "nor does a damaged file" (position: u16, new_byte: u8?) {
  set_time_limit(120s)
  var input = copy "{cove}\nland: 5m 50,0 90,0 90,40\nfog: 2M\nchoices Rock: Oc(2) 8s Q".bytes
  index = Int(position) % input.size
  if new_byte is some(byte) { input[index] = byte } else { input.truncate(index) }
  check_drawable(input.utf8_lossy())
}

// Each leg takes ten seconds.
fn round_and_round(circuit: Str, legs: Int) -> Lesson {
  places = circuit.words().list()
  stops = List.filled_by(legs + 1, leg => "{ticks.as_clock(100 * leg)} {places[leg % places.size]}")
  lesson.prepare(harbor_file.parse("""
    course: {stops.join(" ")}
    land: 30m -90,300 90,300 0,400
    beacon A: 0,200 Q 2M G 000-090 R 270-360
    """))
}

test "a passage that's twice as long makes no file more than twice as large" {
  set_time_limit(120s)
  circuit = each("0,0 0,50 50,0", "0,0 50,0 0,50", "0,0 30,50", "0,0 50,50 50,0 0,50")
  (short, long) = (round_and_round(circuit, 12), round_and_round(circuit, 24))
  for output in Output.all {
    expect output.contents(long).size <= 2 * output.contents(short).size
  }
}
