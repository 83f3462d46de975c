test "an entry goes on over indented lines, without its comments" {
  entries = split("// A note\r\nbuoy  Can #1: a b // c\r\n\r\n\td 0:30\nfog: mist")
  expect entries.map(entry => "{entry.line}|{entry.keyword}|{entry.name}|{entry.remaining_text()}")
    == ["2|buoy|Can #1|a b d 0:30", "5|fog||mist"]
}

test "a line that's no entry is refused" {
  expect split("\n" + each("buoy", ": a", "buoy \u{1b}: a", "buoy \u{ffff}: a")) fails Mistake {
    line: some(2),
    ..,
  }
}

test "quantities are read within their ranges" {
  expect point("-2.5,100000") == Point { x: -250, y: 10_000_000 }
  expect point(each("1", "1,", "1,2,3", "0,100001", "0.001,0")) is none
  expect height("45m") == 45
  expect height(each("45", "0m", "45M", "5001m")) is none
  expect period("2.5s") == 25
  expect period(each("0s", "-1s", "2.55s", "301s", "5")) is none
  expect clock_time("240:00") == 144_000
  expect clock_time(each("240:01", "1:60", "1:5", "90", "999999999999999999:00")) is none
}
