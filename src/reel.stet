// Which parts of the passage are played, and when.
import ./ticks { Span }

// These are in ticks.
const card_time = 20    // For the card that says where the boat sails on to.
const longest_gap = 50  // A longer wait is cut.

// A part of the passage that plays without a cut. Playing time is behind the passage's by the ticks
// that have been skipped.
pub data Scene { passage: Span, skipped: Int }

pub fn Scene.playing(self) -> Span {
  Span { start: @passage.start - @skipped, end: @passage.end - @skipped }
}

// When the card that comes before it is up, in playing time.
pub fn Scene.card(self) -> Span? {
  if @passage.start == 0 { return none }
  Span { start: @playing().start - card_time, end: @playing().start }
}

pub type Reel { pub readonly scenes: List<Scene>, ticks_played: Int }
  // Scenes play in order, with just a 2 s card before each that doesn't start the passage.
  claim every at, scene in @scenes {
    scene.passage.start - scene.skipped
      == (if at == 0 { 0 } else { @scenes[at - 1].passage.end - @scenes[at - 1].skipped })
        + (if scene.passage.start == 0 { 0 } else { 20 })
  }
  claim @ticks_played
    == if @scenes.last() is some(last) { last.passage.end - last.skipped } else { 0 }

// No cut falls between the two moments of the passage.
pub spec fn Reel.plays_through(self, start: Int, end: Int) -> Bool {
  any scene in @scenes { scene.passage.start <= start and end <= scene.passage.end }
}

// That's the order of their ends. They may start in any order.
pub spec fn are_in_order(needs: [Span]) -> Bool {
  every at, need in needs {
    0 <= need.start < need.end and every earlier in 0..at { needs[earlier].end <= need.end }
  }
}

pub spec fn playing_time(needs: [Span]) -> Int { time_until(needs, needs.last()?.end else 0) }

// How long it takes to get to a scene that starts at that moment, and ends after all of these do.
pub spec fn time_until(needs: [Span], moment: Int) -> Int {
  last = needs.last() else return time_to_cross(moment)
  start = min(last.start, moment)
  time_until(needs[..needs.size - 1], start) + last.end - start + time_to_cross(moment - last.end)
}

// A gap of up to 5 s is played, and a longer one takes a 2 s card. An overlap is a negative gap.
pub spec fn time_to_cross(gap: Int) -> Int {
  if gap <= 50 { gap } else { 20 }
}

pub fn Reel.new(needs: [Span]) -> Reel {
  proved require are_in_order(needs)
  claim every need in needs { result.plays_through(need.start, need.end) }
  claim result.length() == playing_time(needs)

  joined = join(needs)
  var scenes = List<Scene>(), played = 0
  for at, passage in joined {
    invariant played
      == (if at == 0 { 0 } else { scenes[at - 1].passage.end - scenes[at - 1].skipped })
    invariant played
      == with_cards(joined[..at]) - (if at > 0 and joined[0].start == 0 { 20 } else { 0 })

    played += time_taken(passage)
    scenes.push(Scene { passage, skipped: passage.end - played })
  }

  Reel { scenes, ticks_played: played }
}

fn time_taken(passage: Span) -> Int {
  passage.end - passage.start + if passage.start == 0 { 0 } else { card_time }
}

spec fn with_cards(spans: [Span]) -> Int { spans.sum(span => span.end - span.start + 20) }

spec fn is_inside(need: Span, spans: [Span]) -> Bool {
  any span in spans { span.start <= need.start and need.end <= span.end }
}

// Going backward, a need can only reach the stretch that was begun last.
fn join(needs: [Span]) -> List<Span> {
  proved require are_in_order(needs)
  claim every need in needs { is_inside(need, result) }
  claim every at in 1..result.size { result[at].start > 0 }
  claim playing_time(needs)
    == with_cards(result) - (if result.first()?.start == 0 { 20 } else { 0 })

  var joined = List<Span>()
  for at, need in reverse needs {
    invariant joined.is_empty() == (at == needs.size)
    invariant if not joined.is_empty() {
      0 <= joined[0].start
        and needs[at].end <= joined[0].end
        and playing_time(needs)
          == time_until(needs[..at], joined[0].start) + with_cards(joined) - 20
    }

    if not joined.is_empty() and joined[0].start - need.end <= longest_gap {
      joined[0].start = min(joined[0].start, need.start)
    } else {
      joined.insert(0, need)
    }
  }

  if not joined.is_empty() and joined[0].start <= longest_gap { joined[0].start = 0 }
  joined
}

pub fn Reel.length(self) -> Int { @ticks_played }

// The scenes that overlap a span of the passage, each trimmed to that span.
pub fn Reel.scenes_in(self, span: Span) -> List<Scene> {
  @scenes.filter_map(scene => {
    (start, end) = (max(scene.passage.start, span.start), min(scene.passage.end, span.end))
    if start < end { Scene { ..scene, passage: Span { start, end } } } else { none }
  })
}
