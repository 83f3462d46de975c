# Harbor Lights at Night

Animates the lights that a boat sees as it enters an invented harbor, with colored sectors, fog and
a quiz on identifying them.

    stet build
    tmp/main examples/merrow.harbor tmp/merrow
    tmp/main examples/merrow.harbor tmp/foggy --fog 0.2M
    tmp/main examples/merrow.harbor tmp/short --within 3:00

Each run saves four files in the folder that it's given:

| File | What it is |
|-|-|
| view.svg | The view from the deck, in real time, with each question and then its answer. Open it in a browser, and reload it to start again. |
| chart.svg | The chart, with a legend, each light's rhythm, and a boat that sails the same course from when it's opened. |
| questions.txt | The timed questions, to hand out. |
| answers.txt | The key, with each light's flashes and dark spells, when it's visible, and the reason if it has no question. |

A light that's visible astern counts as seen in the summary that a run prints, and the key says that it
shows, though it isn't in the view.

It exits with 1 for a mistake in the harbor or if no question fits the time, and with 2 for a wrong
option or a file that it can't read or save.

## Labels on the chart

A light's label goes beside it if it's plain there whose it is. Any other is boxed, with a line to its
light. The lines keep off other lights, labels and lines where they can, but may cross on a crowded chart.

The paper has room for about a hundred lights with short names. When no gap is left that would hold a
label, it still gets its box and its line, and goes where it hides least, overlapping other boxes before
it hides a light. The list beside the chart always has every light's name and rhythm in full.

## Fitting a lesson into a time

`--within` takes a time from 0:01 to 240:00. A passage that's longer is cut down to scenes around its
questions, with a 2 s card at each cut, and nothing is sped up. If they don't all fit, it keeps one
question on each notation first, and then each other that still fits. NOTES.md has the exact rules.

Both sheets and the view's timeline then go by playing time, and the key lists the scenes. The chart
keeps the whole course with its passage times, and shades the stretches that are played.

## Describing a harbor

    harbor: Little Cove
    fog: mist
    course: 0:00 0,-900  2:00 0,-200  3:00 150,100
    land The Head: 30m  -600,-300 -120,-100 -150,200 -600,400
    buoy No. 1: 90,-300 Fl(3) G 10s 2M  // A comment.
    beacon Pier: 0,500 Iso WRG 4s 12m 6M
      G 330-357  W 357-003  R 003-030
    choices No. 1: Fl(2) 10s  Fl(4) 10s  Oc(3) 10s

An indented line continues the one above, so an entry can't be indented. A position is meters east
and north, up to 100 km each way. Only the course is required.

- **fog** is `clear` (10M, the default), `haze` (3M), `mist` (1M), `fog` (0.4M), `thick` (0.1M), or
  any visibility from 0.01M to 100M, in nautical miles. `--fog` overrides it.
- **course** lists times and positions, from 0:00 up to 240:00. Repeat a position to wait there.
- **land** has a height and the corners of its shore.
- **buoy** and **beacon** have a position, a rhythm, colors, a period, the lamp's height above the
  sea and a range, in a chart's order. The colors are W (the default), R, G and Y. The height is 3m
  for a buoy and 10m for a beacon unless it's given. A beacon on land has to be higher than that land.
- **Rhythms** are `F`, `Q` and `VQ`, which take no period, and `Fl`, `LFl`, `Oc`, `Iso`, groups such
  as `Fl(3)`, `Oc(2+1)`, `Q(9)` and `VQ(6)+LFl`, and Morse letters such as `Mo(A)`.
- **Sectors** come last. Each runs clockwise between two true bearings from the boat to the light,
  as in a list of lights. A light with sectors is dark outside them.
- **choices** names a light, which may come before or after it, and lists one to three wrong choices
  for its questions. Each is a rhythm and its period, with no color, and needn't be on the chart.
  They're offered in the color that's asked about. The right answer keeps its letter, yours take the
  others in the order written, and any left over are filled from the chart and some spares. A light
  can have one such entry, which can't give a rhythm twice. Since just one choice may fit, it also
  can't give the light's own rhythm or a look-alike, such as Fl(3) 12s or Mo(S) 10s for Fl(3) 10s.

## What's proved

The program reads the harbor, works out one lesson from it, and draws all four files from that
lesson. The proofs cover only the middle step. Reading, drawing and writing are only tested.

The lesson records when each light is visible, a tenth of a second at a time, and "visible" below
means what that record says. It isn't proved that a light which could be seen is recorded as visible,
and so that it never flickers is only tested.

**The boat**
- At each tenth of a second, it's exactly where a steady speed along its leg would put it. In a harbor
  that's accepted, the course never touches a shore.
- A course is refused for hitting a light if it comes less than 2 m from one, and only then.

**The lights**
- A rhythm's flashes and dark spells add up exactly to its period.
- A light is never visible beyond its charted range, or its range in the fog.
- A light is never visible across land, except the land that a beacon stands on. The line from its
  lamp to an eye 3 m up has to pass above that shore, and can't come back over that land from the sea,
  unless the shore crosses itself.
- Two rhythms are look-alikes just when NOTES.md says so. That includes any two with the same flashes
  and dark spells.

**The questions**
- A question's light is visible, in the picture and in one color, from two whole periods before it's
  asked until its answer is over. No light of that color whose charted rhythm is a look-alike is
  visible in that time.
- At each tenth of a second in that time, every other visible light is at least 20 pixels from it,
  across or up. While the ring shows, no other lamp's center is inside it, even between two tenths.
- A question starts as its light's period does, and lasts as long as NOTES.md says. Questions are
  numbered in order and don't overlap, and none repeats a light in the same color.
- Without `--within`, no question could be added. Any other that the rules allow would overlap one
  that's asked, or repeat its light and color.
- A light with no question has a reason, which is the first in NOTES.md's list that's true of the
  whole passage. A reason that blames other lights names just the ones at fault. A light is "left out
  to fit" only if it would have a question without `--within`.

**The choices**
- The choice that's marked right is the light's rhythm, and no other choice looks like it.
- No two of a question's choices have the same flashes and dark spells.
- A question offers all the wrong choices that you gave its light, in order, at the first letters
  that the answer leaves. That the answer keeps its letter is only tested.

**With `--within`**
- A lesson never plays longer than the limit, counting the 2 s card at each cut. One that already
  fits is unchanged, and a longer one is refused just when no question fits.
- No question is dropped whose scene would still fit. Those that are kept change only their numbers.
- No cut falls between two whole periods before a question and the end of its answer.

## What's only tested

- Reading a harbor and the options, and the refusals, including that of a boat which starts on land.
- That new notations are kept first, that a scene adds just 3 s to what its question needs, and how
  long the shortest one is.
- Which light a boat hits first, and when.
- How long each flash and dark spell of a notation is, and which lights count as fixed.
- The boat's heading, which land a beacon stands on, how much fog shortens a range, and the sectors.
- What counts as in the picture, which lamps are too far astern to draw, and where each is placed.
- Which lights are far, and that each light is on the chart once, in its place or its direction.
- That it's plain whose each label is, and that it covers no other label or light.
- That every sector limit runs to the chart's edge, and the colors and labels on a far light's.
- That a light which could be seen is recorded as visible, and that no light or tower flickers.
- Which rhythms fill the choices that weren't written, and that a `choices` entry changes nothing in
  the four files but its own light's wrong choices.
- That the pictures and sheets show what was worked out, that fog hides land, that a beacon
  stands on its land, and that only land and fog hide a tower.
- That the nearer land is in front. It's checked where one is 30% and 30 m farther off than the other,
  and no headland is within a few degrees or seconds.
- That each scene shows what the whole view does then.
- That a failed save, a kill or a second run never mixes two lessons in one folder.

test/playback.py and its two companions run the program on about 250 random harbors, with sectors,
colors, beacons on land, bays, quays, moles, far lights, close shaves, waits, sharp turns, and courses
along the edges of shadows, sectors and ranges. They play both pictures, read both sheets, and compare
them with each other and with a separate model, test/model.py. Lamps, rings, towers, the edges of land
and the chart's boat have to be within 1.5 pixels. `HARBORS=500` in the environment makes the first
try more. They also shorten each lesson, and compare every tenth of a second of that with the whole
one. Most lights get written choices, and each lesson is compared with the one without them. They check
just the charts of 80 more harbors, most of which are crowded with up to 45 lights.

They use a small SVG player of their own, and look at what moves at most ten times a second. The
pictures have been looked at only in Chromium, and the width of their words is only estimated.

## What's checked as it runs

Indexes and arithmetic that the compiler couldn't prove safe are checked, and a failure stops the
program. It isn't proved that this never happens. Damaged, degenerate and very large harbors are
tested for it.

That there are enough rhythms to make four choices is checked on every question. A test shows that the
spares are far enough apart for that.
