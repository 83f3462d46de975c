// Which parts of the passage are played, and when. The sheets call each clip a scene.
import ./ticks { Span }

// These are in ticks.
const title_time = 20   // For the card that says where the boat sails on to.
const longest_gap = 50  // A longer wait is cut.

// Playing time is behind the passage's by the ticks that have been skipped.
pub data Clip { passage: Span, skipped: Int }

pub fn Clip.playing(self) -> Span {
  Span { start: @passage.start - @skipped, end: @passage.end - @skipped }
}

// When its title is up, in playing time.
pub fn Clip.title(self) -> Span? {
  if @passage.start == 0 { return none }
  Span { start: @playing().start - title_time, end: @playing().start }
}

pub type Reel { pub readonly clips: List<Clip>, ticks_played: Int }
  // Clips play in order, with just a 2 s title before each that doesn't start the passage.
  claim every at, clip in @clips {
    clip.passage.start - clip.skipped
      == (if at == 0 { 0 } else { @clips[at - 1].passage.end - @clips[at - 1].skipped })
        + (if clip.passage.start == 0 { 0 } else { 20 })
  }
  claim @ticks_played
    == if @clips.last() is some(last) { last.passage.end - last.skipped } else { 0 }

// No cut falls between the two moments of the passage.
pub spec fn Reel.plays_through(self, start: Int, end: Int) -> Bool {
  any clip in @clips { clip.passage.start <= start and end <= clip.passage.end }
}

// That's the order of their ends. They may start in any order.
pub spec fn are_in_order(needs: [Span]) -> Bool {
  every at, need in needs {
    0 <= need.start < need.end and every earlier in 0..at { needs[earlier].end <= need.end }
  }
}

pub spec fn playing_time(needs: [Span]) -> Int { time_until(needs, needs.last()?.end else 0) }

// How long it takes to get to a scene that starts at that moment, and ends after all of these do.
pub spec fn time_until(needs: [Span], moment: Int) -> Int {
  last = needs.last() else return time_to_cross(moment)
  start = min(last.start, moment)
  time_until(needs[..needs.size - 1], start) + last.end - start + time_to_cross(moment - last.end)
}

// A gap of up to 5 s is played, and a longer one takes a 2 s title. An overlap is a negative gap.
pub spec fn time_to_cross(gap: Int) -> Int {
  if gap <= 50 { gap } else { 20 }
}

pub fn Reel.new(needs: [Span]) -> Reel {
  proved require are_in_order(needs)
  claim every need in needs { result.plays_through(need.start, need.end) }
  claim result.length() == playing_time(needs)

  joined = join(needs)
  var clips = List<Clip>(), played = 0
  for at, passage in joined {
    invariant played
      == (if at == 0 { 0 } else { clips[at - 1].passage.end - clips[at - 1].skipped })
    invariant played
      == with_titles(joined[..at]) - (if at > 0 and joined[0].start == 0 { 20 } else { 0 })

    played += time_taken(passage)
    clips.push(Clip { passage, skipped: passage.end - played })
  }

  Reel { clips, ticks_played: played }
}

fn time_taken(passage: Span) -> Int {
  passage.end - passage.start + if passage.start == 0 { 0 } else { title_time }
}

spec fn with_titles(spans: [Span]) -> Int { spans.sum(span => span.end - span.start + 20) }

spec fn is_inside(need: Span, spans: [Span]) -> Bool {
  any span in spans { span.start <= need.start and need.end <= span.end }
}

// Going backward, a need can only reach the stretch that was begun last.
fn join(needs: [Span]) -> List<Span> {
  proved require are_in_order(needs)
  claim every need in needs { is_inside(need, result) }
  claim every at in 1..result.size { result[at].start > 0 }
  claim playing_time(needs)
    == with_titles(result) - (if result.first()?.start == 0 { 20 } else { 0 })

  var joined = List<Span>()
  for at, need in reverse needs {
    invariant joined.is_empty() == (at == needs.size)
    invariant if not joined.is_empty() {
      0 <= joined[0].start
        and needs[at].end <= joined[0].end
        and playing_time(needs)
          == time_until(needs[..at], joined[0].start) + with_titles(joined) - 20
    }

    if not joined.is_empty() and joined[0].start - need.end <= longest_gap {
      joined[0].start = min(joined[0].start, need.start)
    } else {
      joined.insert(0, need)
    }
  }

  if not joined.is_empty() and joined[0].start <= longest_gap { joined[0].start = 0 }
  joined
}

pub fn Reel.length(self) -> Int { @ticks_played }

// The parts of a span of the passage that are played.
pub fn Reel.clips_of(self, span: Span) -> List<Clip> {
  @clips.filter_map(clip => {
    (start, end) = (max(clip.passage.start, span.start), min(clip.passage.end, span.end))
    if start < end { Clip { ..clip, passage: Span { start, end } } } else { none }
  })
}
