# Reviews

## 2027-01-08, at 838921f

One bug was found.

### Bug: a light flickers in a rhythm that it doesn't have, when the boat steers along the edge of its view

Here the boat steers straight for Pier, with the tip of Head in line with it:

    course: 0:00 0,0  3:00 200,400
    land Head: 20m 400,800 700,700 700,900
    beacon Pier: 500,1000 F G 2M
    buoy No. 1: 0,900 Q G 2M

- **Right answer:** Pier is "never visible". The line of sight is the same for the whole passage, and
  touches the shore. The program says so when the boat, the tip and the light are on a line due
  north. A steady light would do no harm either, but a fixed light must never flash.
- **What it did:** Pier is lit for 0.3 s and dark for 0.6 s, for all three minutes, as seen in
  Chromium. The key calls it "always lit", and then has 200 lines such as "shows green from 0:00.5 to
  0:00.8". So it looks like Q G, and is dead ahead while question 1 asks about No. 1, which is Q G.
  That breaks the spec's "no visible look-alike". With the tip at 399,800 or 401,800, all is well.

It happens at a sector's limit too, and there nothing has to line up exactly:

    course: 0:00 -87,-996  5:00 -9,-100
    beacon Pier: 0,0 Oc WR 6s 12m 6M W 355-005 R 005-015

- **Right answer:** white and then red, since a straight leg crosses a limit only once.
- **What it did:** Pier changes color 35 times from 1:41.3 to 1:46.6, in the view and in the key. With
  only the white sector, it goes out and comes back six times.

Of 71 courses laid along a limit to the nearest meter, 48 flickered. So did 8 of 200 that drifted
slowly across one, though only briefly.

### For the owner to decide

Each was tried. None breaks a written rule, but each could hurt a lesson.

- **Oc 4s can't be offered for Iso 4s,** nor Q(3) 10s for Fl(3) 10s. Each is refused as a look-alike,
  yet these are mistakes that students really make. It's the first open question in NOTES.md.
- **Another light's glow can fill the ring.** Take `fog: fog`, `course: 0:00 0,0 1:00 0,20`,
  `buoy Far: 0,800 Fl(3) W 10s 3M` and `buoy Near: 3,80 Iso W 2s 3M`. In question 2, on Far, the whole
  ring pulses white with Near, and Iso W 2s is a wrong choice. A tall beacon's reflection can flash
  inside a ring too.
- **The key says that a light "shows" while it's astern,** and the summary counts it as seen.
  `buoy Astern: 0,-500 Fl 4s 3M` on a course north from 0,0 gives "1 of 1 light seen" and "shows white
  from 0:00 to 1:00", but it's never in the view.
- **Low land hides a tall light.** A 1 m mole makes a 60 m beacon beyond it "never visible", though
  the eye is 3 m up.
- **A sector's limits can stop short of the course on the chart.** With `course: 0:00 100,0 1:00 0,100
  10:00 900,1000` and `beacon Lead: 1000,1000 Oc WRG 6s 20m 7M G 030-043 W 043-047 R 047-060`, the boat
  goes from green to white to red in its first minute, about 200 m beyond the ends of the lines.
- **An indented, misspelled entry after `harbor:` joins the harbor's name.** `  Fog: thick` there
  gives a clear night in "Cove Fog: thick".
- **A very long choice loses its color and period in the view,** under the next box, as
  Mo(PORTMERROWHARBOR) 90s does.

### Also tried, with no bug found

- About 100 odd harbors and options: `choices` entries, the edges of rhythms, sectors, `--fog` and
  `--within`, markup and other scripts in names, other line endings and encodings, and files cut
  short or given twice.
- 600 new random harbors through test/playback.py. One disagreed with the model, for a tenth of a
  second in which the line of sight just touches a corner. The program is right there.
- In Chromium, pictures of views and charts, and 12 s of a shortened lesson's lamps against the whole
  one's, a tenth at a time.
- The harbor as one of its own outputs, through a link or a pipe, links and folders in the outputs'
  places, and two runs at once. Nothing was lost or mixed.
- An hour with 40 lights and 2,000 corners of coast took 33 s. Four hours of circling among six lands
  took 31 s, and its 291 MB view opened in Chromium.
