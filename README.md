# Harbor Lights at Night

Animates the lights that a boat sees as it enters an invented harbor, with colored sectors, fog and
a quiz on identifying them.

    stet build
    tmp/main examples/merrow.harbor tmp/merrow
    tmp/main examples/merrow.harbor tmp/foggy --fog 0.2M

Each run saves four files in the folder that it's given:

| File | What it is |
|-|-|
| view.svg | The view from the deck, in real time, with each question and then its answer. Open it in a browser, and reload it to start again. |
| chart.svg | The chart, with each light's rhythm, and a boat that sails the same course from when it's opened. |
| questions.txt | The timed questions, to hand out. |
| answers.txt | The key, with each light's flashes and dark spells, and when it's visible. |

It exits with 1 for a mistake in the harbor, and with 2 for a wrong option or a file that it can't
read or save.

## Describing a harbor

    harbor: Little Cove
    fog: mist
    course: 0:00 0,-900  2:00 0,-200  3:00 150,100
    land The Head: 30m  -600,-300 -120,-100 -150,200 -600,400
    buoy No. 1: 90,-300 Fl(3) G 10s 2M  // A comment.
    beacon Pier: 0,500 Iso WRG 4s 12m 6M
      G 330-357  W 357-003  R 003-030

An indented line continues the one above. A position is meters east and north, up to 100 km each
way. Only the course is required.

- **fog** is `clear` (10M, the default), `haze` (3M), `mist` (1M), `fog` (0.4M), `thick` (0.1M), or
  any visibility from 0.01M to 100M, in nautical miles. `--fog` overrides it.
- **course** lists times and positions, from 0:00 up to 240:00. Repeat a position to wait there.
- **land** has a height and the corners of its shore.
- **buoy** and **beacon** have a position, a rhythm, colors, a period, the lamp's height above the
  sea and a range, in a chart's order. The colors are W (the default), R, G and Y. The height is 3m
  for a buoy and 10m for a beacon unless it's given. A beacon on land has to be higher than that land.
- **Rhythms** are `F`, `Q` and `VQ`, which take no period, and `Fl`, `LFl`, `Oc`, `Iso`, groups such
  as `Fl(3)`, `Oc(2+1)`, `Q(9)` and `VQ(6)+LFl`, and Morse letters such as `Mo(A)`.
- **Sectors** come last. Each runs clockwise between two true bearings from the boat to the light,
  as in a list of lights. A light with sectors is dark outside them.

## What's proved

- A rhythm's flashes and dark spells add up exactly to the period that was written.
- A light counts as visible in a tenth of a second only if the boat is within its charted range at
  both ends of it, and no line of sight in all that time meets a shore. A beacon's beam may pass
  above the shore of the land that it stands on.
- A question's light counts as visible, in the picture and in one color, from two whole periods
  before it's asked until its answer is over. No look-alike counts as visible in that time.
  Questions don't overlap.
- The choice that's marked right is the rhythm that the choices were made for, and no other choice
  looks like it.

## What's only tested

- Reading a harbor, and refusing a course that runs aground.
- Where the boat is, which land a beacon stands on, how much fog shortens a range, and the sectors.
- Which rhythms look alike.
- That a light which could be seen is shown, and that questions do get asked.
- That the pictures and sheets show what was worked out. test/playback.py plays back the views of
  random harbors against a separate model. They've been looked at only in Chromium.
