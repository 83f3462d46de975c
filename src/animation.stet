// SVG animation that the view and the chart share. Both play the lesson's reel once, in real time,
// and then hold its last moment with the lights still flashing.
//
// Html's templates accept no data in an animation's attributes, so this module uses `any_html`. It
// must only ever put numbers and literals there, and never text from a harbor file.
import markup
import ./harbor { Light }
import ./reel { Reel, Scene }
import ./ticks { Span }

// Small numbers, such as scales and opacities, get an extra place.
pub fn number(value: F64) -> Text {
  value.to_fixed(if value.abs() < 3.0 { 2 } else { 1 }).without_trailing_zeros()
}

fn key_time(elapsed: Int, whole: Int) -> Text {
  (F64(elapsed) / F64(whole)).to_fixed(8).without_trailing_zeros()
}

// Writes numbers as a path or a transform lists them.
pub fn numbers(values: [F64]) -> Text { values.map(value => number(value)).join(" ") }

// Draws the content at each x offset, but writes it only once, under an id.
pub fn repeated(kind: Literal, indexes: [Int], offsets: [F64], content: Html) -> Html {
  first = offsets.first() else return ""
  copies = offsets[1..].map(x => shifted(x - first, copy_of(kind, indexes)))
  "<g id='{id(kind, indexes)}'>{shifted(first, content)}</g>{copies}"
}

fn shifted(x: F64, content: Html) -> Html { "<g transform='translate({number(x)})'>{content}</g>" }

// Such as land-3-0.
pub fn id(kind: Literal, indexes: [Int]) -> Text {
  "{kind}{indexes.map(index => "-{index}").join("")}"
}

// Draws an element again, with its animation.
pub fn copy_of(kind: Literal, indexes: [Int]) -> Html {
  markup.any_html("<use href='#{id(kind, indexes)}'/>")
}

// Displays the content only in a span of playing time. If that lasts to the end, the content stays.
pub fn during(span: Span, lesson_end: Int, content: Html) -> Html {
  var switches = set_display("inline", span.start)
  if span.end < lesson_end { switches.add(set_display("none", span.end)) }
  at_first: Literal = if span.start == 0 { "inline" } else { "none" }
  "\n<g display='{at_first}'>{switches}{content}</g>"
}

// Displays what's drawn for each part of a span of the passage that's played.
pub fn while_played(film: Reel, span: Span, draw: fn(Scene) -> Html) -> Html {
  Html.join(film.scenes_in(span).map(scene => during(scene.playing(), film.length(), draw(scene))))
}

fn set_display(value: Literal, tick: Int) -> Html {
  markup.any_html("<set attributeName='display' to='{value}' begin='{ticks.as_seconds(tick)}s'/>")
}

// Switches its parent on and off in the light's rhythm, with the passage so many ticks ahead.
pub fn flashing(light: Light, skipped: Int = 0) -> Html {
  if light.rhythm.is_fixed() { return "" }
  period = light.rhythm.period * ticks.ms_each
  var switches = List<Text>(), elapsed = 0
  for beat in light.rhythm.beats {
    for spell in [beat.lit, beat.dark] {
      switches.push(key_time(elapsed, period))
      elapsed += spell
    }
  }

  values = light.rhythm.beats.map(_ => "1;0").join(";")
  markup.any_html("""
    <animate attributeName='opacity' calcMode='discrete' values='{values}'
     keyTimes='{switches.join(";")}' dur='{ticks.as_seconds(light.rhythm.period)}s'
     begin='-{ticks.as_seconds((light.phase + skipped) % light.rhythm.period)}s' repeatCount='indefinite'/>
    """)
}

// Repeats an animation, given by its tag and attributes, in step with the passage. There's a copy
// for each scene, and a browser plays the one that began last of those that haven't ended.
pub fn looping(film: Reel, element: Literal) -> Html {
  Html.join(film.scenes.map(scene => {
    var timing = "begin='-{ticks.as_seconds(scene.skipped)}s'"
    end = scene.playing().end
    if end < film.length() { timing.add(" end='{ticks.as_seconds(end)}s'") }
    markup.any_html("<{element} {timing} repeatCount='indefinite'/>")
  }))
}

// Some numbers that change with time, as keyframes that a browser joins with straight lines.
pub type Motion { frames: List<Frame> }
data Frame { tick: Int, values: List<F64> }

const widest_gap = 100  // Ticks between keyframes.
const tolerance = 0.4   // In the values' own unit, which is usually a pixel.

// Puts keyframes close together only where the values bend, but stops halving at `finest` ticks.
pub fn Motion.new(span: Span, finest: Int, values_at: fn(Int) -> List<F64>) -> Motion {
  require span.start < span.end and finest >= 1

  var frames: List<Frame> = [Frame { tick: span.start, values: values_at(span.start) }]
  while frames[frames.size - 1].tick < span.end {
    from = frames[frames.size - 1]
    farthest = min(from.tick + widest_gap, span.end)
    var to = Frame { tick: farthest, values: values_at(farthest) }
    while to.tick - from.tick > finest and not is_straight(from, to, finest, values_at) {
      middle = (from.tick + to.tick) / 2
      to = Frame { tick: middle, values: values_at(middle) }
    }

    frames.push(to)
  }

  Motion { frames }
}

// A motion of other values, with a keyframe wherever this one has, and more where those values
// bend.
pub fn Motion.detailed(self, finest: Int, values_at: fn(Int) -> List<F64>) -> Motion {
  var frames = List<Frame>()
  for at in 1..@frames.size {
    _ = frames.pop()  // Each part starts where the one before it ends.
    part = Span { start: @frames[at - 1].tick, end: @frames[at].tick }
    frames.append(Motion(part, finest, values_at).frames)
  }

  Motion { frames }
}

// Other values with the same keyframes.
pub fn Motion.map(self, convert: fn([F64]) -> List<F64>) -> Motion {
  Motion { frames: @frames.map(frame => Frame { tick: frame.tick, values: convert(frame.values) }) }
}

// One of the values, without the keyframes that it can miss by no more than the slack.
pub fn Motion.one_value(self, slack: F64, pick: fn([F64]) -> F64) -> Motion {
  frames = @frames.map(frame => (frame.tick, pick(frame.values)))
  var kept: List<(Int, F64)> = [frames[0]]

  // The slopes from the last that's kept which would pass close to all the keyframes since.
  var least = -F64.infinity(), most = F64.infinity()
  for at in 1..frames.size {
    if not (least <= slope(kept[kept.size - 1], frames[at], 0.0) <= most) {
      kept.push(frames[at - 1])
      least = -F64.infinity()
      most = F64.infinity()
    }

    least = max(least, slope(kept[kept.size - 1], frames[at], -slack))
    most = min(most, slope(kept[kept.size - 1], frames[at], slack))
  }

  kept.push(frames[frames.size - 1])
  Motion { frames: kept.map(((tick, value)) => Frame { tick, values: [value] }) }
}

fn slope(from: (Int, F64), to: (Int, F64), error: F64) -> F64 {
  (to.1 + error - from.1) / F64(to.0 - from.0)
}

// The middle alone would miss an S-bend, such as the bow makes in a turn. And a waypoint can put a
// kink at any whole second. Where keyframes are close, the values bend fast enough to stray between
// those too.
fn is_straight(from: Frame, to: Frame, finest: Int, values_at: fn(Int) -> List<F64>) -> Bool {
  for quarters in 1..=3 {
    tick = from.tick + (to.tick - from.tick) * quarters / 4
    if not is_in_line(from, Frame { tick, values: values_at(tick) }, to) { return false }
  }

  are_close = to.tick - from.tick <= widest_gap / 4
  step = if are_close { min(finest, ticks.per_second) } else { ticks.per_second }
  for tick in (from.tick + 1).round_up(step)..to.tick by step {
    if not is_in_line(from, Frame { tick, values: values_at(tick) }, to) { return false }
  }

  true
}

fn is_in_line(from: Frame, middle: Frame, to: Frame) -> Bool {
  share = F64(middle.tick - from.tick) / F64(to.tick - from.tick)
  every at, value in middle.values {
    (from.values[at] + share * (to.values[at] - from.values[at]) - value).abs() <= tolerance
  }
}

// The values that a browser shows at a tick of the motion's span.
pub fn Motion.at(self, tick: Int) -> List<F64> {
  next = 1 + @frames[1..].partition_point(frame => frame.tick < tick)
  from = @frames[next - 1]
  to = @frames[next]
  share = F64(tick - from.tick) / F64(to.tick - from.tick)
  List.filled_by(
    from.values.size,
    at => from.values[at] + share * (to.values[at] - from.values[at]),
  )
}

// Cuts a motion of the passage down to the scenes, which lie in its span, and puts it in playing
// time. Its keyframes are kept, so that a scene shows just what the whole passage does.
pub fn Motion.played(self, scenes: [Scene]) -> Motion {
  require not scenes.is_empty()

  var frames = List<Frame>()
  for scene in scenes {
    (passage, playing) = (scene.passage, scene.playing())

    // It jumps a tick early, so that no rounding of the key times can put the jump in the scene.
    if frames.last() is some(held) {
      frames.push(Frame { tick: playing.start - 1, values: held.values })
      frames.push(Frame { tick: playing.start - 1, values: @at(passage.start) })
    }

    frames.push(Frame { tick: playing.start, values: @at(passage.start) })
    for frame in @frames {
      if passage.start < frame.tick < passage.end {
        frames.push(Frame { ..frame, tick: frame.tick - scene.skipped })
      }
    }

    frames.push(Frame { tick: playing.end, values: @at(passage.end) })
  }

  Motion { frames }
}

// The values at the start, for a viewer that doesn't animate.
fn Motion.first(self) -> Text { numbers(@frames[0].values) }

fn Motion.attributes(self) -> Text {
  start = @frames[0].tick
  length = @frames[@frames.size - 1].tick - start
  values = @frames.map(frame => numbers(frame.values)).join(";")
  times = @frames.map(frame => key_time(frame.tick - start, length)).join(";")
  timing = "begin='{ticks.as_seconds(start)}s' dur='{ticks.as_seconds(length)}s' fill='freeze'"
  "values='{values}' keyTimes='{times}' {timing}"
}

// Transforms the content by the values, where `kind` is translate, rotate or scale.
pub fn Motion.transform(self, kind: Literal, content: Html) -> Html {
  change =
    markup.any_html("<animateTransform attributeName='transform' type='{kind}' {@attributes()}/>")
  "\n<g transform='{kind}({@first()})'>{change}{content}</g>"
}

// The one value is the content's opacity.
pub fn Motion.fade(self, content: Html) -> Html {
  change = markup.any_html("<animate attributeName='opacity' {@attributes()}/>")
  "\n<g opacity='{@first()}'>{change}{content}</g>"
}

// The one value is the opacity of a gradient's stop.
pub fn Motion.stop(self, offset: F64, color: Str) -> Html {
  change = markup.any_html("<animate attributeName='stop-opacity' {@attributes()}/>")
  "\n<stop offset='{offset.to_fixed(4)}' stop-color='{color}' stop-opacity='{@first()}'>{change}</stop>"
}

// The values are x and y for each corner.
pub fn Motion.polygon(self) -> Html {
  change = markup.any_html("<animate attributeName='points' {@attributes()}/>")
  "\n<polygon points='{@first()}'>{change}</polygon>"
}
