// Expands a chart's notation for a rhythm, such as Fl(3) 10s, into flashes and dark spells.
import ./ticks

pub type Period = Int where 1 <= it <= 3000  // In ticks, so up to five minutes.

// A flash and the dark spell that follows it, in milliseconds.
pub data Beat { lit: Int, dark: Int }

pub type Rhythm {
  pub readonly notation: Text,
  pub readonly period: Period,
  pub readonly beats: List<Beat>,
}
  // The flashes and dark spells add up exactly to the period.
  claim @beats.sum(beat => beat.lit + beat.dark) == @period * 100
  // They don't get there by a spell of negative length, or by a flash of none.
  claim every beat in @beats { beat.lit > 0 and beat.dark >= 0 }

pub table Problem  | message: Str {
  unknown          | "isn't a rhythm such as F, Fl, Fl(3), Fl(2+1), LFl, Oc, Iso, Q, VQ(6)+LFl or Mo(A)"
  needs_period     | "needs a period, such as 10s"
  takes_no_period  | "never pauses, so it takes no period"
  period_too_short | "doesn't fit in so short a period"
}

// A mark is what a sailor counts: a flash, or an occulting light's eclipse. A rest follows it.
data Mark { length: Spell, rest: Spell }
type Spell = Int where 1 <= it <= 10_000  // In milliseconds.

// A gap comes between the marks of a group, and a pause between two groups.
table Tempo  | mark: Spell | gap: Spell | pause: Spell {
  very_quick | 200         | 300        | 800
  quick      | 300         | 700        | 1700
  steady     | 500         | 1000       | 2500
  slow       | 1000        | 1500       | 3500
  long       | 2000        | 2000       | 5000
}

// A class of light uses the first of its tempos that leaves a clear pause, or else the last.
table tempos(class: Str) -> List<Tempo> {
  "Fl"  => [:steady, :quick]
  "LFl" => [:long]
  "Oc"  => [:slow, :steady]
  "Q"   => [:quick]
  "VQ"  => [:very_quick]
  else  => []
}

const morse_alphabet = ".- -... -.-. -.. . ..-. --. .... .. .--- -.- .-.. -- -. --- .--. --.- .-. ... - ..- ...- .-- -..- -.-- --.."

pub fn expand(notation: Str, period: Period?) -> Rhythm {
  // The period is the one that the instructor wrote.
  claim if succeeds and period is some(written) { result.period == written }

  if continuous(notation) is some(rhythm) {
    if period is not none { fail Problem.takes_no_period }
    return rhythm
  }

  if notation == "Iso" {
    whole = period else fail Problem.needs_period
    half = whole * ticks.ms_each / 2
    return Rhythm { notation, period: whole, beats: [Beat { lit: half, dark: half }] }
  }

  ways = ways_to_signal(notation) else fail Problem.unknown
  for way in ways {
    if fit(notation, way, period else fail Problem.needs_period) is some(rhythm) { return rhythm }
  }

  fail Problem.period_too_short
}

// The rhythms that a chart gives no period for.
fn continuous(notation: Str) -> Rhythm? {
  match notation {
    "F" => Rhythm { notation, period: 10, beats: [Beat { lit: 1000, dark: 0 }] }
    "Q" => Rhythm { notation, period: 10, beats: [Beat { lit: 300, dark: 700 }] }
    "VQ" => Rhythm { notation, period: 5, beats: [Beat { lit: 200, dark: 300 }] }
    else => none
  }
}

// A notation's marks at one tempo. A closing pause below `least_pause` calls for a quicker one.
data Way { marks: List<Mark>, least_pause: Int = 0 }

// Lists the notation's marks at each tempo that it may use.
fn ways_to_signal(notation: Str) -> List<Way>? {
  body = notation.trim_suffix("+LFl")
  (class, bracketed) = body.cut('(')
  inside = if bracketed is some(rest) { try rest.strip_suffix(")") } else { "1" }
  ends_long = body != notation
  if ends_long and class != "Q" and class != "VQ" { return none }

  var ways = List<Way>()
  if class == "Mo" { ways.push(Way { marks: try morse_marks(inside) }) }
  for tempo in tempos(class) {
    var marks = try group_marks(inside, tempo)
    if ends_long {
      // A south cardinal's long flash belongs to the group, so no pause comes before it.
      marks[marks.size - 1].rest = tempo.gap
      marks.push(Mark { length: Tempo.long.mark, rest: Tempo.long.gap })
    }

    // A group is hard to count unless its pause is three times its gaps.
    may_quicken = tempos(class).last() != tempo and marks.any(mark => mark.rest == tempo.gap)
    ways.push(Way { marks, least_pause: if may_quicken { 3 * tempo.gap } else { 0 } })
  }

  if ways.is_empty() { none } else { ways }
}

// Reads counts such as 3 or 2+1.
fn group_marks(counts: Str, tempo: Tempo) -> List<Mark>? {
  var marks = List<Mark>()
  for digits in counts.split('+') {
    count = try digits.parse_digits(10)
    if not (1 <= count <= 999) { return none }
    for _ in 1..count { marks.push(Mark { length: tempo.mark, rest: tempo.gap }) }
    marks.push(Mark { length: tempo.mark, rest: tempo.pause })
  }

  marks
}

fn morse_marks(letters: Str) -> List<Mark>? {
  var marks = List<Mark>()
  for letter in letters.bytes {
    code = try morse_alphabet.words().get(Int(letter) - Int('A'))
    for at, sign in code.bytes {
      length = if sign == '-' { 1500 } else { 500 }
      marks.push(Mark { length, rest: if at == code.size - 1 { 1500 } else { 500 } })
    }
  }

  if marks.is_empty() { none } else { marks }
}

// Stretches the last mark's rest to fill the period. Returns none unless that rest then stands out
// as the longest spell, since it's how a sailor knows where to start counting.
fn fit(notation: Str, way: Way, period: Period) -> Rhythm? {
  claim if result is some(rhythm) { rhythm.period == period }

  last = try way.marks.last()
  earlier = way.marks[..way.marks.size - 1]
  closing = period * ticks.ms_each - earlier.sum(mark => mark.length + mark.rest) - last.length
  if closing <= last.length or closing < way.least_pause { return none }
  if earlier.any(mark => closing <= mark.length or 2 * closing < 3 * mark.rest) { return none }

  if notation.starts_with("Oc") {
    var beats = earlier.map(mark => Beat { lit: mark.rest, dark: mark.length })
    beats.insert(0, Beat { lit: closing, dark: last.length })
    return Rhythm { notation, period, beats }
  }

  var beats = earlier.map(mark => Beat { lit: mark.length, dark: mark.rest })
  beats.push(Beat { lit: last.length, dark: closing })
  Rhythm { notation, period, beats }
}

pub fn Rhythm.is_fixed(self) -> Bool { @notation == "F" }

// Writes the rhythm as a chart does, with the letters of its colors: Fl(3) G 10s.
pub fn Rhythm.label(self, colors: Str) -> Text {
  if continuous(@notation) is not none { return "{@notation} {colors}" }
  "{@notation} {colors} {ticks.as_seconds(@period)}s"
}

// Writes the rhythm with no color: Fl(3) 10s.
pub fn Rhythm.name(self) -> Text {
  if continuous(@notation) is not none { return @notation }
  "{@notation} {ticks.as_seconds(@period)}s"
}

// Writes the spells in seconds, with the dark ones in brackets, as a list of lights does.
pub fn Rhythm.spelled_out(self) -> Text {
  if @is_fixed() { return "always lit" }
  @beats
    .map(beat => "{ticks.ms_as_seconds(beat.lit)} + ({ticks.ms_as_seconds(beat.dark)})")
    .join(" + ")
}

// A chart gives both the same flashes, and it would take a stopwatch to tell their periods apart.
spec fn are_charted_alike(one: Rhythm, other: Rhythm) -> Bool {
  one.notation == other.notation
    and 4 * (one.period - other.period).abs() <= min(one.period, other.period)
}

// The pace is within a quarter, and from some start, each flash and dark spell is within a factor
// of two.
spec fn flash_alike(one: Rhythm, other: Rhythm) -> Bool {
  4 * one.period * other.beats.size <= 5 * other.period * one.beats.size
    and 4 * other.period * one.beats.size <= 5 * one.period * other.beats.size
    and any shift in 0..other.beats.size { stay_within_double(one.beats, other.beats, shift) }
}

spec fn stay_within_double(first: [Beat], second: [Beat], shift: Int) -> Bool {
  every at in 0..first.size * second.size {
    a = first[at.floor_mod(first.size)]
    b = second[(at + shift).floor_mod(second.size)]
    a.lit <= 2 * b.lit and b.lit <= 2 * a.lit and a.dark <= 2 * b.dark and b.dark <= 2 * a.dark
  }
}

// Whether a student with no stopwatch could take one rhythm for the other. It goes by what's seen
// as well as the notation, so Mo(S) resembles Fl(3), and it doesn't matter where a period starts.
pub fn Rhythm.resembles(self, other: Rhythm) -> Bool {
  claim result == (are_charted_alike(self, other) or flash_alike(self, other))

  // Two lights with the same flashes and dark spells are never taken to differ.
  claim if @beats == other.beats { result }

  // A small change of period can double the closing pause, or change the tempo.
  if @notation == other.notation
      and 4 * max(@period, other.period) <= 5 * min(@period, other.period) {
    return true
  }

  // The times from one flash to the next, on average, are within a quarter of each other.
  pace = @period * other.beats.size
  other_pace = other.period * @beats.size
  if 4 * max(pace, other_pace) > 5 * min(pace, other_pace) { return false }

  for shift in 0..other.beats.size {
    if keep_step(@beats, other.beats, shift) { return true }
  }

  false
}

// Plays both lists round and round, with the second `shift` beats ahead, until they repeat.
fn keep_step(first: [Beat], second: [Beat], shift: Int) -> Bool {
  claim if shift >= 0 { result == stay_within_double(first, second, shift) }
  claim if first == second and shift == 0 and first.all(beat => beat.lit >= 0 and beat.dark >= 0) {
    result
  }

  for at in 0..first.size * second.size {
    a = first[at % first.size]
    b = second[(at + shift) % second.size]
    if not (feel_alike(a.lit, b.lit) and feel_alike(a.dark, b.dark)) { return false }
  }

  true
}

fn feel_alike(spell: Int, other: Int) -> Bool { max(spell, other) <= 2 * min(spell, other) }
