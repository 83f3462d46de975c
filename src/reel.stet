// Which parts of the passage are played, and when. The sheets call each clip a scene.
import ./ticks { Span }

// These are in ticks.
const title_time = 20   // For the card that says where the boat sails on to.
const longest_gap = 50  // A longer wait is cut.

// Playing time is behind the passage's by the ticks that have been skipped.
pub data Clip { passage: Span, skipped: Int }

pub fn Clip.playing(self) -> Span {
  Span { start: @passage.start - @skipped, end: @passage.end - @skipped }
}

// When its title is up, in playing time.
pub fn Clip.title(self) -> Span? {
  if @passage.start == 0 { return none }
  Span { start: @playing().start - title_time, end: @playing().start }
}

pub type Reel { pub readonly clips: List<Clip> }
  // Clips play in order, with just a 2 s title before each that doesn't start the passage.
  claim every at, clip in @clips {
    clip.passage.start - clip.skipped
      == (if at == 0 { 0 } else { @clips[at - 1].passage.end - @clips[at - 1].skipped })
        + (if clip.passage.start == 0 { 0 } else { 20 })
  }

// Plays all that's needed. The needs are in the order of their ends, but may start in any order.
pub fn Reel.new(needs: [Span]) -> Reel {
  var clips = List<Clip>(), played = 0
  for passage in join(needs) {
    played += time_taken(passage)
    clips.push(Clip { passage, skipped: passage.end - played })
  }

  Reel { clips }
}

fn time_taken(passage: Span) -> Int {
  passage.end - passage.start + if passage.start == 0 { 0 } else { title_time }
}

// Going backward, a need can only reach the stretch that was begun last.
fn join(needs: [Span]) -> List<Span> {
  var joined = List<Span>()
  for need in reverse needs {
    if not joined.is_empty() and joined[0].start - need.end <= longest_gap {
      joined[0].start = min(joined[0].start, need.start)
    } else {
      joined.insert(0, need)
    }
  }

  if not joined.is_empty() and joined[0].start <= longest_gap { joined[0].start = 0 }
  joined
}

pub fn Reel.length(self) -> Int {
  last = @clips.last() else return 0
  last.playing().end
}

// The parts of a span of the passage that are played.
pub fn Reel.clips_of(self, span: Span) -> List<Clip> {
  @clips.filter_map(clip => {
    (start, end) = (max(clip.passage.start, span.start), min(clip.passage.end, span.end))
    if start < end { Clip { ..clip, passage: Span { start, end } } } else { none }
  })
}
