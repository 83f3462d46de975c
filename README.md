# Harbor Lights at Night

This program is for sailing instructors whose students have to recognize lights at night. You
describe an invented harbor and a boat's course through it. The program works out which lights can be
seen from the deck, given the land and the fog. It then saves a lesson, with an animated view, a
matching chart, timed questions and their answers.

## Making a lesson

First describe a harbor in a text file. This one is examples/cove.harbor:

    harbor: Little Cove
    fog: mist
    course: 0:00 0,-900  2:00 0,-200  3:00 150,100
    land The Head: 30m  -600,-300 -120,-100 -150,200 -600,400
    buoy No. 1: 90,-300 Fl(3) G 10s 2M  // A comment.
    beacon Pier: 0,500 Iso WRG 4s 12m 6M
      G 330-357  W 357-003  R 003-030
    choices No. 1: Fl(2) 10s  Fl(4) 10s  Oc(3) 10s

Lights are written as they are on a chart. `Fl(3) G 10s 2M` means a group of three flashes, in green,
which repeats every 10 seconds and can be seen from 2 nautical miles. Those 10 seconds are the light's
*period*. `Iso WRG 4s 12m 6M` is lit for half of every 4 seconds, is 12 meters above the sea and
carries 6 miles. It shows white, red or green, depending on which of its *sectors* the boat is in.

Then build the program, and give it the harbor and a folder for the lesson:

    stet build
    tmp/main examples/cove.harbor tmp/cove

It prints:

    Little Cove: 2 of 2 lights seen, 3 questions

The folder now holds four files:

- **view.svg** plays the view from the deck in real time. It rings a light, asks about it and then
  shows the answer. Open it in a browser, and reload it to start again.
- **chart.svg** is the chart, with a legend and a list of every light's name and rhythm. Its boat
  sails the course from when you open it.
- **questions.txt** has the questions, to hand out.
- **answers.txt** is the *key*. It also gives each light's flashes and dark spells, when it's visible,
  and the reason if it has no question.

The second question is:

    2. 0:30 to 0:50, 12° to starboard
       What is the rhythm of the ringed green light? Find it on the chart.
       A. Fl(3) G 10s    B. Fl(2) G 10s    C. Fl(4) G 10s    D. Oc(3) G 10s

For a larger harbor, with eleven lights, try examples/merrow.harbor.

The program exits with 1 for a mistake in the harbor or if no question fits the time. It exits with 2
for a wrong option, or a file that it can't read or save.

## Describing a harbor

Each entry starts a line, and an indented line continues the one above. A position is in meters east
and north, up to 100 km each way. Only the course is required.

- **harbor** gives the harbor's name.
- **fog** is `clear` (10M, the default), `haze` (3M), `mist` (1M), `fog` (0.4M), `thick` (0.1M), or
  any visibility from 0.01M to 100M. An option such as `--fog 0.2M` overrides it for one run.
- **course** lists times in minutes and seconds, from 0:00 up to 240:00, each with the boat's
  position. Repeat a position to wait there. The boat has to stay off land, and 2 m from any light.
- **land** has a height and the corners of its shore.
- **buoy** and **beacon** have a position, a rhythm, colors, a period, the lamp's height above the
  sea, a range and any sectors, in that order. The colors are W for white (the default), R for red, G
  for green and Y for yellow. The height is 3m for a buoy and 10m for a beacon unless you give one.
  Each light needs a name of its own. A buoy can't be on land, and a beacon on land has to be higher
  than that land.
- **choices** names a light, which may come before or after it, and lists one to three wrong choices
  for its questions.

A light can have any of these rhythms. All but the first three need a period.

| Rhythm | What it means |
|-|-|
| `F` | The light is fixed, and never goes out. |
| `Q`, `VQ` | It flashes once a second (quick), or twice a second (very quick). |
| `Fl`, `LFl` | It gives one flash, or one long flash, in each period. |
| `Oc` | It's occulting, which means lit but for one short eclipse. |
| `Iso` | It's lit and dark for equal times. |
| `Fl(3)`, `Q(9)`, `Oc(2+1)` | Its flashes or eclipses come in groups of so many. |
| `VQ(6)+LFl` | A long flash follows the group. |
| `Mo(A)` | It spells those letters in Morse code. |

A sector such as `G 330-357` runs clockwise between two true bearings from the boat to the light, as
in a list of lights. A light's sectors can't overlap, and it's dark outside them.

A wrong choice is a rhythm and its period, and needn't be on the chart. It has no color, since it's
offered in the one that's asked about. The program fills any letters that you leave. A light can have
one `choices` entry, which can't give a rhythm twice. Since just one choice may fit, it also can't give
the light's own rhythm or a *look-alike*, which is one that a student with no stopwatch could take for
it. So Fl(3) 12s and Mo(S) 10s are refused for Fl(3) 10s, and even Oc 4s is for Iso 4s.

## Fitting a lesson into a time

`--within` takes a time from 0:01 to 240:00:

    tmp/main examples/cove.harbor tmp/short --within 1:00

It prints:

    Little Cove: 2 of 2 lights seen, 2 of 3 questions in 0:54

A passage that's longer is cut down to *scenes* around its questions, and nothing is sped up. At each
cut, a *card* says for 2 s where the boat sails on to. If the questions don't all fit, the lesson first
keeps one on each notation, such as Fl(3) or Iso, and then each other that still fits.

Both sheets and the view's timeline then go by playing time, and the key lists the scenes. The chart
keeps the whole course with its passage times, and shades the stretches that are played.

NOTES.md has the finer rules for this, and for what's seen, drawn and asked.

## What's proved

The program reads the harbor, works out one lesson from it, and draws all four files from that
lesson. The proofs cover only the middle step. Reading, drawing and writing are only tested.

The lesson records when each light is visible, a tenth of a second at a time, and "visible" below
means what that record says. It isn't proved that a light which could be seen is recorded as visible,
and so that it never flickers is only tested.

**The boat**
- At each tenth of a second, it's exactly where a steady speed along its leg would put it. In a harbor
  that's accepted, the course never touches a shore.
- A course is refused for hitting a light if it comes less than 2 m from one, and only then.

**The lights**
- A rhythm's flashes and dark spells add up exactly to its period.
- A light is never visible beyond its charted range, or its range in the fog.
- A light is never visible across land, except the land that a beacon stands on. The line from its
  lamp to an eye 3 m up has to pass above that shore, and can't come back over that land from the sea,
  unless the shore crosses itself.
- Two rhythms are look-alikes just when NOTES.md says so. That includes any two with the same flashes
  and dark spells.

**The questions**
- A question's light is visible, in the picture and in one color, from two whole periods before it's
  asked until its answer is over. No light of that color whose charted rhythm is a look-alike is
  visible in that time.
- At each tenth of a second in that time, every other visible light is at least 20 pixels from it,
  across or up. While the ring shows, no other lamp's center is inside it, even between two tenths.
- A question starts as its light's period does, and lasts as long as NOTES.md says. Questions are
  numbered in order and don't overlap, and none repeats a light in the same color.
- Without `--within`, no question could be added. Any other that the rules allow would overlap one
  that's asked, or repeat its light and color.
- A light with no question has a reason, which is the first in NOTES.md's list that's true of the
  whole passage. A reason that blames other lights names just the ones at fault. A light is "left out
  to fit" only if it would have a question without `--within`.

**The choices**
- The choice that's marked right is the light's rhythm, and no other choice looks like it.
- No two of a question's choices have the same flashes and dark spells.
- A question offers all the wrong choices that you gave its light, in order, at the first letters
  that the answer leaves. That the answer keeps its letter is only tested.

**With `--within`**
- A lesson never plays longer than the limit, counting the 2 s card at each cut. One that already
  fits is unchanged, and a longer one is refused just when no question fits.
- No question is dropped whose scene would still fit. Those that are kept change only their numbers.
- No cut falls between two whole periods before a question and the end of its answer.

## What's only tested

**Reading and saving.** Tests cover how a harbor and the options are read, and what's refused. That
includes a boat that starts on land, the time at which one runs aground, and which light it hits first
and when. They also check that a failed save, a kill or a second run never mixes two lessons.

**What the proofs take as given.** The length of each flash and dark spell is only tested, as is which
lights count as fixed. So are the boat's heading, the sectors, which land a beacon stands on and how
much fog shortens a range. The same goes for where each lamp is placed, what counts as in the picture,
and which lamps are too far astern to draw.

**Choices and shortened lessons.** Tests check which rhythms fill the choices that you didn't write,
and that a `choices` entry changes nothing but its own light's wrong choices. With `--within`, they
check that new notations are kept first, that a scene adds just 3 s to what its question needs, and how
long the shortest scene is. They also check that each scene shows what the whole view does then.

**The view and the sheets.** Only tests check that the four files show what was worked out, that a
light which could be seen is recorded as visible, and that no light or tower flickers. They check that
fog hides land, that a beacon stands on its land, and that only land and fog hide a tower. That the
nearer land is in front is checked just where the other is 30% and 30 m farther off, and no headland is
within a few degrees or seconds.

**The chart.** Tests check which lights count as far, and that each light is on the chart once, in its
place or its direction. They check that it's plain whose each label is, and that it covers no other
label or light. They also check that every sector limit runs to the chart's edge, and that a far
light's has the right colors and label.

Much of this is done by the three scripts test/playback_*.py, which run the program on about 250
random harbors. They play both pictures, read both sheets, and compare them with each other and with a
separate model, test/model.py. Lamps, rings, towers, the edges of land and the chart's boat have to be
within 1.5 pixels. Each lesson is also compared with a shortened one, and with one that has no written
choices. For 80 more harbors, most of them crowded with up to 45 lights, just the chart is checked.

The scripts use a small SVG player of their own, and look at what moves at most ten times a second. The
pictures have been looked at only in Chromium, and the width of their words is only estimated.

## What's checked as it runs

Indexes and arithmetic that the compiler couldn't prove safe are checked, and a failure stops the
program. It isn't proved that this never happens. Damaged, degenerate and very large harbors are
tested for it.

That there are enough rhythms to make four choices is checked on every question. A test shows that the
spares are far enough apart for that.

## Working on the program

Start at src/main.stet. harbor_file.stet reads a `Harbor`, and lesson.stet works out a `Lesson` from
it, by way of lookout.stet and quiz.stet. There, a question with its number and choices is an
`Exercise`. view.stet, chart.stet and sheets.stet then draw the four files.

`stet prove --thorough` runs the proofs, and `stet test --thorough --scripts` runs all the tests. With
`HARBORS=500` in the environment, test/playback_courses.py tries more harbors.
