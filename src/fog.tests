test "fog is read by its name or its visibility" {
  expect Fog.read("mist") == Fog { visibility: 1 }
  expect Fog.read("0.25M") == Fog { visibility: 0.25 }
  expect Fog.read(each("", "soup", "2", "0M", "-1M", "101M", "0.001M")) is none
  expect "{Fog { visibility: 10 }}" == "10M"
}

test "in clear weather or better, a light carries just its charted range" (range: Miles) {
  expect Fog { visibility: 10 }.reach(range) == in_cm(range)
  expect Fog { visibility: 50 }.reach(range) == in_cm(range)
}

test "thicker fog never carries a light farther" (range: Miles, one: Miles, other: Miles) {
  thicker = Fog { visibility: min(one, other) }
  thinner = Fog { visibility: max(one, other) }
  expect thicker.reach(range) <= thinner.reach(range)
}

// These solve 0.05^(d / visibility) / d^2 = 0.05 / 100.
test "a ten-mile light follows Allard's law" {
  expect Fog { visibility: 1 }.reach(10) / 18_520 == 20
  expect Fog { visibility: 2 }.reach(10) / 18_520 == 34
  expect Fog { visibility: 5 }.reach(10) / 18_520 == 64
}
