// Gives each scene's passage time, and when it starts to play.
fn cut(needs: [(Int, Int)]) -> Text {
  Reel(needs.map(((start, end)) => Span { start, end })).scenes
    .map(scene => "{scene.passage.start}-{scene.passage.end} at {scene.playing().start}")
    .join(", ")
}

test "scenes that overlap or are at most 5 s apart play as one" {
  expect cut([(100, 300), (each(200, 300, 350), 500)]) == "100-500 at 20"
  expect cut([(100, 300), (351, 500)]) == "100-300 at 20, 351-500 at 240"
}

test "a scene that starts by 0:05 starts at 0:00, with no card" {
  expect cut([(50, 300)]) == "0-300 at 0"
  expect cut([(51, 300)]) == "51-300 at 20"
}

test "a slow light's scene may reach back over several others" {
  expect cut([(100, 300), (500, 700), (900, 1100), (320, 2000)]) == "100-2000 at 20"
}

type Tens = Int where 0 <= it <= 40

// The model marks each tick that's needed, and then fills in each short gap.
test "a reel plays the ticks that a plain model does, each once and in order" (
  drawn: [(Tens, Tens); 3],
) {
  needs = drawn
    .map(((start, length)) => Span { start: 10 * start, end: 10 * start + 2 * length + 1 })
    .sorted_by(need => need.end)
  var screen = List<Int?>(), next = 0
  for tick in 0..500 {
    if not needs.any(need => need.start <= tick < need.end) { continue }
    if tick - next > 50 {
      screen.grow_by(20, none)
      next = tick
    }

    for played in next..=tick { screen.push(played) }
    next = tick + 1
  }

  film = Reel(needs)
  expect film.length() == screen.size
  for tick in 0..500 {
    scene = film.scenes_in(Span { start: tick, end: tick + 1 }).first()
    expect scene?.playing().start == screen.find(tick)
  }
}
