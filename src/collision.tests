import ./harbor_file

// Reading a harbor checks its land.
fn refusal(text: Str) -> Text? {
  check_lights(harbor_file.parse(text)) catch mistake {
    expect mistake.line is none
    return mistake.message
  }

  none
}

// At 0:00.2 it's less than a centimeter from 0.66,1.33.
test "the boat runs aground just if the written course touches the shore" {
  route = "course: 0:00 0,0  0:03 10,20\n"
  expect refusal(route + "land: 1m 0.5,1 9,1 9,2") == "the boat runs aground at 0:00.1"
  expect refusal(route + "land: 1m 0.5,1 -9,1 -9,2") == "the boat runs aground at 0:00.1"
  expect refusal(route + "land: 1m 0.66,1.33 -9,1 -9,2") is none
}

// Each buoy is named for its place.
fn outcome(stops: Str, buoys: Str) -> Text {
  lines = buoys.words().map(place => "buoy {place}: {place} Q 1M")
  message = refusal("course: {stops}\n{lines.join("\n")}") else return "clear"
  message.trim_prefix("the boat hits ")
}

const northward = "0:00 0,0  0:10 0,100"

test "exactly 2 m is clear, abeam, ahead, at anchor or on a slant" {
  expect outcome(northward, "2,50 -2,50 0,102 0,-2") == "clear"
  expect outcome("0:00 0,0  0:10 0,0", "1.2,1.6") == "clear"
  expect outcome("0:00 0,0  1:47 30,40", "16.6,18.8 13.4,21.2") == "clear"
}

test "the time is that of the tick in which the boat gets nearer than that" {
  expect outcome(northward, "0,52") == "0,52 at 0:05"
  expect outcome(northward, "0,51.99") == "0,51.99 at 0:04.9"
  expect outcome(northward, "0,101.99") == "0,101.99 at 0:09.9"
  expect outcome(each(northward, "0:00 0,0  0:10 0,0"), "0,-1.99") == "0,-1.99 at 0:00"
}

test "a light can be hit between two ticks, at any speed" {
  expect outcome(northward, "1.99,50.5") == "1.99,50.5 at 0:05"
  expect outcome("0:00 -100000,-100000  0:01 100000,100000", "900,902") == "900,902 at 0:00.5"
  expect outcome("0:00 -100000,-100000  240:00 100000,100000", "100000,100000")
    == "100000,100000 at 239:59.8"
}

test "the first light hit is named, or in one tick the earlier in the file" {
  expect outcome(northward, "0,80 0,30") == "0,30 at 0:02.8"
  expect outcome(northward, "1,30 -1,30") == "1,30 at 0:02.8"
  expect outcome(northward, "0,30.6 0,30.2") == "0,30.6 at 0:02.8"
}
