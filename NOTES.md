# Notes

## Open questions
None.

## Rules that must always hold
1. A light's flashes and dark spells add up exactly to its period.
2. I never see a light that's behind land.
3. I never see a light that's out of range, and fog never makes a light carry farther.
4. I'm asked about a light only after I could watch it for two whole periods, in one color, and it
   stays in the picture while I answer.
5. No look-alike is visible in all that time.
6. Exactly one of a question's choices fits the light.
7. The view, the chart and the question sheets tell the same story.
8. No other light's lamp is ever inside a question's ring.
9. Every light is on the chart once, in its true place or at the edge in its true direction.
10. A lesson never plays longer than `--within` allows, and no question is dropped that would still
    fit.
11. No cut falls between two whole periods before a question and the end of its answer.
12. Every reason that the key gives for a light having no question is true.
13. Every question has four different choices, and none that I wrote for its light is dropped.
14. A `choices` entry changes only its own light's wrong choices.
15. I can tell whose each light's label is. It's plainly nearer its own light than any other, or is
    joined to it by a line. While the paper has room, it covers no other label or light.
16. Apart from its rhythm, a light changes only when the course that I wrote crosses the edge of a
    shore's shadow, a sector or a range. Nor does a tower flicker.
17. On every bearing, the nearer land is in front, in any fog and whatever the order of the entries.
18. Every sector limit runs to the chart's edge.

## Other rules
- Land hides a light whatever their heights. A beacon isn't behind the ground that it stands on,
  though. Its beam is the line from the lamp to my eye, 3 m above the sea. As far as the first shore,
  that land hides it only where the beam is at or below the land's height. Beyond the water, a
  headland of the same coast hides it like any other land.
- A look-alike is a light of the same color whose rhythm a student with no stopwatch could take for
  the other. Its pace is within a quarter, and either it has the same notation, or each flash and
  dark spell is within a factor of two. It counts even when it's astern.
- A charted range is for a visibility of 10M. Fog shortens it by Allard's law, so a strong light is
  seen beyond the visibility. Clearer air doesn't lengthen it, and the earth's curve is ignored.
- Land fades and tapers into the fog, and isn't drawn beyond the visibility. It still hides lights.
- On each bearing, land is paler the farther off its shore is, even in clear air. That's what shows
  which land is in front, so two that are about equally far off merge.
- A beacon on land stands on that land's skyline as it's drawn, even as it tapers into the fog. Its
  lamp stays at the charted height.
- Only land and fog hide a tower or a buoy's body. Land hides it just when it would hide its lamp,
  and fog fades it, to nothing at twice the visibility. So both stay when their light is out of
  sector or range.
- A light that's hidden for any part of a tenth of a second is hidden for all of it.
- A line of sight that just touches a shore is blocked. A boat that's right on a sector's limit is in
  the sector that starts there, and one that's right at a light's range sees it.
- A flash lasts 0.5 s and an eclipse 1 s, with gaps of 1 s and 1.5 s in a group. They quicken to
  0.3 s and 0.5 s, with gaps of 0.7 s and 1 s, if the period is tight or the closing pause of an Fl
  or Oc group would be under three gaps. A period is refused only if even that leaves no clear
  pause, so Fl(4) 5s is accepted. Alternating lights are refused.
- Lights start at different points of their periods, by their order in the file. The same harbor and
  fog always give the same files.
- The view spans 60° on each side of the bow, and draws heights three times too large. It plays
  once, and then holds its last moment with the lights still flashing.
- The chart frames the course and the lights that aren't far, so land may run off its edge. A light
  is far if its least distance from the course is over 1852 m, and over three times the median
  light's, which for an even count is the nearer middle one.
- A far light that's inside the chart's square is drawn in place. Any other gets an arrow on the
  line to it from the center, labeled with its distance from there. The arrow is as near the edge as
  it can be without hiding another mark, and the farthest light's is outermost. About twenty fit in one
  direction. Any more share the place at the edge, each with its own label.
- A far light's sector limits cross the chart where they truly lie. Each has a band of color along
  each lit side, and a label that names the light and says what shows on both sides.
- A label is plainly nearer its own light if every other is at least three times as far from its
  edge, and one and a half times as far from its middle.
- A question's number, a waypoint's time or a land's name that would hide a light, its label or a
  number moves aside, with a line to its place.
- Each color of a light gets at most one question, and a fixed light gets none. Nor does a light
  that has another, of any color, less than 20 pixels (2°) from it both across and up, from two
  periods before the question to the end of its answer. Nor does one whose ring another lamp would
  sweep through within a tenth of a second.
- A lamp is inside a ring only if its center is. So the rim of a large, near lamp can still cross
  the ring's line, as its glow does.
- A question starts as its light's period does. It's open for two more periods, or 8 s if that's
  longer, and then its answer shows for 4 s.
- A light's written choices take the letters that the right answer leaves, in the order written. Any
  more come from the chart's rhythms and then from some spares, skipping each that looks like the
  answer or a choice that's already offered, written or not.
- A `choices` entry is refused, with its line, if it names no light, is the second for its light, or
  has no rhythms or over three, a color, a rhythm twice, one that no light could have, or its light's
  own or a look-alike of that. This holds even if the light gets no question. These entries are
  checked in order, once all the others are read.
- A written choice that looks like its own light is refused, even Oc 4s for Iso 4s.
- Two written choices are the same only if they have the same flashes and dark spells, as Fl 4s and
  Fl(1) 4s do. Two that only look alike, such as Fl(2) 10s and Fl(2) 12s, are both offered.
- A light that's visible astern counts as seen, and the key says that it shows.
- The key gives a light with no question the first of these that's true of the whole passage: it's
  never visible, it's fixed, it has no chance, look-alikes spoil every chance, other lights crowd or
  sweep through its ring at all the rest, other questions take its time, or it was left out to fit.
  A chance is a question's time, starting as the light's period does, with the light in the picture
  in one color from two periods before it to the end of its answer. A light is named for crowding
  only if it crowds a chance that no look-alike spoils.
- A passage that fits `--within` gives the same files as without it, even if it has no questions.
- Otherwise a question's scene runs from two periods and 3 s before it to the end of its answer.
  Scenes at most 5 s apart play as one, and one that starts by 0:05 starts at 0:00. Any other comes
  after a 2 s card, which covers the picture and counts toward the time.
- Questions are kept in order while they fit: first each whose notation isn't kept yet, whatever its
  color or period, and then the rest. They keep their moments and choices, and are renumbered.
- A shortened lesson holds its last moment, as a whole one does, and doesn't say that it's over. So
  its last answer and that ring stay up.
- In a shortened lesson's key, a light shows only in the scenes, by playing time. The chart's boat
  waits during a card, and jumps as the next scene starts.
- A harbor is refused if the course touches a shore or starts on land, a buoy is on land, two sectors
  of a light overlap or two lights have the same name.
- If nothing else is refused, a course that comes less than 2 m from a light is, and no folder is
  made. The message names the first light hit, and the start of that tenth of a second. Of two that
  are hit in the same tenth, it names the earlier in the file.
- After even that, a lesson that has to be shortened is refused if no question fits, and no folder
  is made.
- A run replaces the four files in its folder, unless one of them is the harbor's own file. One
  that fails or is killed may leave some of them missing, but never mixes two lessons. Two runs on
  one folder take turns.
