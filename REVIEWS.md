# Reviews

The four bugs below have since been fixed, as have the sector limits that stopped short.

## 2027-01-08, at 19bd076

This second review looked where the one below didn't, mostly at crowded charts and at land. It found
three bugs, which are worst first. Each was seen in Chromium.

### Bug: the chart puts a light's name and rhythm on a different light

This is a 40-minute channel, with a pair of buoys every 500 m:

    course: 0:00 0,0  40:00 7200,0
    buoy No. 1: 2000,-60 Fl G 4s 2M
    buoy No. 2: 2000,60 Fl R 4s 2M
    buoy No. 3: 2500,-60 Fl(2) G 6s 2M
    buoy No. 4: 2500,60 Fl(2) R 6s 2M
    buoy No. 5: 3000,-60 Fl(3) G 10s 2M
    buoy No. 6: 3000,60 Fl(3) R 10s 2M
    buoy No. 7: 3500,-60 Fl(4) G 12s 2M
    buoy No. 8: 3500,60 Fl(4) R 12s 2M

- **Right answer:** a student can tell which buoy each label belongs to. Every question says "Find it
  on the chart", and the chart has to tell the same story as the view (rule 7 in NOTES.md).
- **What it did:** the labels of No. 3 and No. 4 are squarely below and above the buoys No. 5 and
  No. 6, whose own labels are on No. 7 and No. 8. The second pair seems to have none, and no line
  joins a label to its buoy. So a student who counts correctly finds the wrong buoy, 500 m on, in
  questions 3 to 6. Most of the paper is empty.

A like channel with 22 buoys, in pairs 640 m apart, also had labels printed on top of each other.

### Bug: a beacon in plain sight goes out, and its tower vanishes, as the boat nears its low shore

    course: 0:00 0,-400  3:00 0,-10
    land Quay: 2m -300,0 300,0 300,400 -300,400
    beacon Rear: 30,200 Iso R 4s 10m 5M

- **Right answer:** Rear shows until 3:00. NOTES.md says that a beacon's own land hides it "only where
  the beam has come down to the land's height". The view's eye is 3 m up and the lamp is 10 m up, so
  the line between them never comes down to 2 m. This isn't the earlier item on low land, which is
  about land that the beacon doesn't stand on.
- **What it did:** the key says "shows red from 0:00 to 2:41.5". Then, 50 m off the quay, the lamp and
  the whole tower vanish from open sky, with all of the land drawn below the horizon.

With `course: 0:00 -280,-40  2:00 0,-40`, along the quay, Rear gets no question, and the key calls it
"never visible". That breaks rule 12.

### Bug: a far shore is drawn in front of a nearer island

    fog: mist
    course: 0:00 200,0  3:00 200,300
    land Coast: 50m 300,-200 300,1200 -1500,1200 -1500,2500 1500,2500 1500,-200
    land Isle: 60m -120,650 120,650 120,900 -120,900

- **Right answer:** at 0:10, from 334° to 354°, Isle is about 650 m off and hides the coast, which is
  about 1,200 m off there. The chart has it so (rule 7).
- **What it did:** the coast runs unbroken across the front of Isle, dark and sharp. Isle is a pale
  hill behind it, with a sliver of its foot showing below. With `fog: haze` and a 120 m coast that's
  300 m farther north, nearly all of Isle is painted over.

### For the owner to decide

- **A refusal can name the wrong grounding.** With `course: 0:00 0,0 2:00 0,1000`,
  `land Late: 5m -9,800 9,800 0,900` and then `land Early: 5m -9,100 9,100 0,200`, it says that the
  boat "runs aground on Late at 1:35.9". It had already struck Early, 12 s in.
- **Low land is drawn as a strip with sea behind it.** Quay, above, is 400 m deep, but from nearby it
  looks like a narrow mole, with ripples from there to the horizon.
- **A light with no white sector gets white flashes** in the chart's list, as Iso RG 6s does.

### Also tried, with no bug found

- 2,000 random harbors on a coarse grid, with beacons on corners, lines of sight along shores, and
  shores that cross themselves. None panicked, and nor did the 1,447 that were accepted when given
  `--within 0:30`. Each gave the same key or refusal when it was moved, when its lands were given twice,
  and when their corners were reversed, started elsewhere, closed or joined by midpoints.
- In Chromium, every scene of two shortened lessons against the whole ones, at 629 moments. Lamps,
  rings, towers and land agreed within 2 pixels. Port Merrow played at 60 frames a second for 20 s.
- 150 runs that were sent a signal at a random moment, and a save that failed for its size. No view or
  sheets were mixed. A killed run leaves hidden files, which the next run clears away. A key that was
  made private stays private.
- A four-hour course with a waypoint every second, which took 2 s.

## 2027-01-08, at 838921f

One bug was found.

### Bug: a light flickers in a rhythm that it doesn't have, when the boat steers along the edge of its view

Here the boat steers straight for Pier, with the tip of Head in line with it:

    course: 0:00 0,0  3:00 200,400
    land Head: 20m 400,800 700,700 700,900
    beacon Pier: 500,1000 F G 2M
    buoy No. 1: 0,900 Q G 2M

- **Right answer:** Pier is "never visible". The line of sight is the same for the whole passage, and
  touches the shore. The program says so when the boat, the tip and the light are on a line due
  north. A steady light would do no harm either, but a fixed light must never flash.
- **What it did:** Pier is lit for 0.3 s and dark for 0.6 s, for all three minutes, as seen in
  Chromium. The key calls it "always lit", and then has 200 lines such as "shows green from 0:00.5 to
  0:00.8". So it looks like Q G, and is dead ahead while question 1 asks about No. 1, which is Q G.
  That breaks the spec's "no visible look-alike". With the tip at 399,800 or 401,800, all is well.

It happens at a sector's limit too, and there nothing has to line up exactly:

    course: 0:00 -87,-996  5:00 -9,-100
    beacon Pier: 0,0 Oc WR 6s 12m 6M W 355-005 R 005-015

- **Right answer:** white and then red, since a straight leg crosses a limit only once.
- **What it did:** Pier changes color 35 times from 1:41.3 to 1:46.6, in the view and in the key. With
  only the white sector, it goes out and comes back six times.

Of 71 courses laid along a limit to the nearest meter, 48 flickered. So did 8 of 200 that drifted
slowly across one, though only briefly.

### For the owner to decide

Each was tried. None breaks a written rule, but each could hurt a lesson.

- **Oc 4s can't be offered for Iso 4s,** nor Q(3) 10s for Fl(3) 10s. Each is refused as a look-alike,
  yet these are mistakes that students really make. It's the first open question in NOTES.md.
- **Another light's glow can fill the ring.** Take `fog: fog`, `course: 0:00 0,0 1:00 0,20`,
  `buoy Far: 0,800 Fl(3) W 10s 3M` and `buoy Near: 3,80 Iso W 2s 3M`. In question 2, on Far, the whole
  ring pulses white with Near, and Iso W 2s is a wrong choice. A tall beacon's reflection can flash
  inside a ring too.
- **The key says that a light "shows" while it's astern,** and the summary counts it as seen.
  `buoy Astern: 0,-500 Fl 4s 3M` on a course north from 0,0 gives "1 of 1 light seen" and "shows white
  from 0:00 to 1:00", but it's never in the view.
- **Low land hides a tall light.** A 1 m mole makes a 60 m beacon beyond it "never visible", though
  the eye is 3 m up.
- **A sector's limits can stop short of the course on the chart.** With `course: 0:00 100,0 1:00 0,100
  10:00 900,1000` and `beacon Lead: 1000,1000 Oc WRG 6s 20m 7M G 030-043 W 043-047 R 047-060`, the boat
  goes from green to white to red in its first minute, about 200 m beyond the ends of the lines.
- **An indented, misspelled entry after `harbor:` joins the harbor's name.** `  Fog: thick` there
  gives a clear night in "Cove Fog: thick".
- **A very long choice loses its color and period in the view,** under the next box, as
  Mo(PORTMERROWHARBOR) 90s does.

### Also tried, with no bug found

- About 100 odd harbors and options: `choices` entries, the edges of rhythms, sectors, `--fog` and
  `--within`, markup and other scripts in names, other line endings and encodings, and files cut
  short or given twice.
- 600 new random harbors through test/playback.py. One disagreed with the model, for a tenth of a
  second in which the line of sight just touches a corner. The program is right there.
- In Chromium, pictures of views and charts, and 12 s of a shortened lesson's lamps against the whole
  one's, a tenth at a time.
- The harbor as one of its own outputs, through a link or a pipe, links and folders in the outputs'
  places, and two runs at once. Nothing was lost or mixed.
- An hour with 40 lights and 2,000 corners of coast took 33 s. Four hours of circling among six lands
  took 31 s, and its 291 MB view opened in Chromium.
