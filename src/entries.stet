// Splits a harbor file into entries, and reads the quantities that their words hold.
import ./fog { Hundredths }
import ./geometry { Coordinate, Height, Point }
import ./rhythm { Period }
import ./ticks { Tick }

// A mistake in a harbor file. The line is the first of its entry, if one entry is at fault.
pub data Mistake { line: Int?, message: Text }

// An entry is `KEYWORD NAME: WORDS`, and goes on over any indented lines that follow.
pub type Entry {
  pub readonly keyword: Text,
  pub readonly name: Text,
  line: Int,
  words: Deque<Text>,
}

pub fn split(text: Str) -> List<Entry> {
  var entries = List<Entry>()
  for index, whole in text.trim_prefix("\u{feff}").lines() {
    line = index + 1
    (content, _comment) = whole.cut_text("//")
    if content.is_blank() { continue }
    if content.char_list().any(c => is_unprintable(c)) {
      fail Mistake { line, message: "there's a character that can't be printed" }
    }

    if content[0].is_space() and not entries.is_empty() {
      if starts_an_entry(content) { fail Mistake { line, message: "an entry can't be indented" } }

      entries[entries.size - 1].add_words(content)
      continue
    }

    (head, some(body)) = content.cut(':') else fail Mistake { line, message: "expected a colon" }
    names = head.words().list()
    keyword = names.first() else fail Mistake { line, message: "expected a word before the colon" }
    var entry = Entry { keyword, name: names[1..].join(" "), line, words: Deque() }
    entry.add_words(body)
    entries.push(entry)
  }

  entries
}

fn starts_an_entry(line: Str) -> Bool {
  (head, some(_)) = line.cut(':') else return false
  keyword = head.words().first() else return false
  keyword is "harbor" | "fog" | "course" | "land" | "buoy" | "beacon" | "choices"
}

// XML can't hold the last two, even when they're escaped.
fn is_unprintable(c: Char) -> Bool {
  (c != '\t' and c.is_unsafe_to_print()) or Int(c) is 0xfffe | 0xffff
}

fn Entry.add_words(edit self, text: Str) {
  for word in text.words() { @words.push_back(word) }
}

pub fn Entry.mistake(self, message: Str) -> Mistake { Mistake { line: @line, message } }

pub fn Entry.is_finished(self) -> Bool { @words.is_empty() }

pub fn Entry.remaining_text(self) -> Text { @words.map(word => word).join(" ") }

// Takes the next word if `parse` accepts it.
pub fn Entry.optional<T: Owned>(edit self, parse: fn(Str) -> T?) -> T? {
  value = try parse(try @words.first())
  _ = @words.pop_front()
  value
}

pub fn Entry.required<T: Owned>(edit self, wanted: Str, parse: fn(Str) -> T?) -> T {
  if @optional(parse) is some(value) { return value }
  found: Text = if @words.first() is some(word) { "'{word}'" } else { "nothing" }
  fail @mistake("expected {wanted}, but found {found}")
}

type Tenths = Decimal(1)

// Reads a number from 0 to `most` with up to one decimal place, and returns it in tenths.
pub fn tenths(word: Str, most: Int) -> Int? {
  number = try Tenths.read(word)
  if 0 <= number.units <= most * 10 { number.units } else { none }
}

// Meters east and north, such as -250,1200.
pub fn point(word: Str) -> Point? {
  (east, north) = word.cut(',')
  Point { x: try coordinate(east), y: try coordinate(try north) }
}

fn coordinate(meters: Str) -> Coordinate? { Coordinate.of((try Hundredths.read(meters)).units) }

// Such as 45m.
pub fn height(word: Str) -> Height? { Height.of(try (try word.strip_suffix("m")).parse_digits(10)) }

// Such as 2.5s.
pub fn period(word: Str) -> Period? {
  Period.of((try Tenths.read(try word.strip_suffix("s"))).units)
}

// Minutes and seconds, such as 1:30.
pub fn clock_time(word: Str) -> Tick? {
  (before, some(after)) = word.cut(':') else return none
  minutes = try u16.of(try before.parse_digits(10))
  seconds = try after.parse_digits(10)
  if after.size != 2 or seconds >= 60 { return none }
  Tick.of((Int(minutes) * 60 + seconds) * ticks.per_second)
}
