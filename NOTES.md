# Notes

## Rules that must always hold

**What's seen**
- A light's flashes and dark spells add up exactly to its period.
- A light never shows from behind land or out of range, and fog never makes it carry farther.
- Apart from its rhythm, a light changes only when the written course crosses the edge of a shore's
  shadow, a sector or a range. Nor does a tower flicker.
- On every bearing, the nearer land is in front, in any fog and whatever the order of the entries.
- The view, the chart and the two sheets tell the same story.

**Questions**
- A light is asked about only after it could be watched for two whole periods, in one color, and it
  stays in the picture while the student answers. No look-alike is visible in all that time.
- No other light's lamp is ever inside a question's ring.
- Every question has four different choices, and exactly one of them fits the light.
- No written choice is dropped, and a `choices` entry changes only its own light's wrong choices.
- Every reason that the key gives for a light having no question is true.

**The chart**
- Every light is on the chart once, in its true place or at the edge in its true direction.
- A light's label is plainly nearer its own light than any other, or is joined to it by a line. While
  the paper has room, it covers no other label or light.
- Every sector limit runs to the chart's edge.

**Shortened lessons**
- A lesson never plays longer than `--within` allows, and no question is dropped that would still fit.
- No cut falls between two whole periods before a question and the end of its answer.

## Other rules

### Rhythms
- A flash lasts 0.5 s and an eclipse 1 s, with gaps of 1 s and 1.5 s in a group. They quicken to
  0.3 s and 0.5 s, with gaps of 0.7 s and 1 s, if the period is tight or the closing pause of an Fl
  or Oc group would be under three gaps. A period is refused only if even that leaves no clear
  pause, so Fl(4) 5s is accepted. Alternating lights are refused.
- Lights start at different points of their periods, by their order in the file.
- Two rhythms are look-alikes if their paces are within a quarter, and either they have the same
  notation, or each flash and dark spell is within a factor of two. Two lights are look-alikes if their
  rhythms are, and they show the same color.

### When a light is visible
- Land hides a light whatever their heights. A beacon isn't behind the ground that it stands on,
  though. That hides it only in the two ways that README.md gives.
- A charted range is for a visibility of 10M. Fog shortens it by Allard's law, so a strong light is
  seen beyond the visibility. Clearer air doesn't lengthen it, and the earth's curve is ignored.
- A light that's hidden for any part of a tenth of a second is hidden for all of it.
- A line of sight that just touches a shore is blocked. A boat that's right on a sector's limit is in
  the sector that starts there, and one that's right at a light's range sees it.
- A light can be visible astern, though it isn't in the view. It then counts as seen in the summary,
  the key says that it shows, and it can spoil a question as a look-alike.

### The view
- The view spans 60° on each side of the bow, and draws heights three times too large.
- It plays once, and then holds its last moment with the lights still flashing. So a shortened lesson
  doesn't say that it's over, and its last answer and that ring stay up.
- Land fades and tapers into the fog, and isn't drawn beyond the visibility. It still hides lights.
- On each bearing, land is paler the farther off its shore is, even in clear air. That's what shows
  which land is in front, so two that are about equally far off merge.
- A beacon on land stands on that land's skyline as it's drawn, even as it tapers into the fog. Its
  lamp stays at the charted height.
- Land hides a tower or a buoy's body just when it would hide its lamp, and fog fades it, to nothing
  at twice the visibility. It stays when its light is out of sector or range.

### The chart
- The chart frames the course and the lights that aren't far, so land may run off its edge. A light
  is far if its least distance from the course is over 1852 m, and over three times the median
  light's, which for an even count is the nearer middle one.
- A far light that's inside the chart's square is drawn in place. Any other gets an arrow on the
  line to it from the center, labeled with its distance from there. The arrow is as near the edge as
  it can be without hiding another mark, and the farthest light's is outermost. About twenty fit in one
  direction. Any more share the place at the edge, each with its own label.
- A far light's sector limits cross the chart where they truly lie. Each has a band of color along
  each lit side, and a label that names the light and says what shows on both sides.
- A label goes beside its light if it's plainly nearer that one there. Every other light has to be at
  least three times as far from its edge, and one and a half times as far from its middle. Any other
  label is boxed, with a line to its light. The lines keep off other lights, labels and lines where
  they can, but may cross on a crowded chart.
- The paper has room for about a hundred lights with short names. When no gap would hold a label, it
  still gets its box and its line, and goes where it hides least. It overlaps other boxes before it
  hides a light.
- A question's number, a waypoint's time or a land's name that would hide a light, its label or a
  number moves aside, with a line to its place.

### Questions
- A question is open for two periods, or 8 s if that's longer, and then its answer shows for 4 s.
- A fixed light gets no question. Nor does a light while another, of any color, crowds it or sweeps
  through its ring. README.md says how near they may come, and 20 pixels are 2°.
- A lamp is inside a ring only if its center is. So the rim of a large, near lamp can still cross
  the ring's line, as its glow does.
- The key gives a light with no question the first of these that's true of the whole passage: it's
  never visible, it's fixed, it has no chance, look-alikes spoil every chance, other lights crowd or
  sweep through its ring at all the rest, other questions take its time, or it was left out to fit.
  A chance is a question's time, starting as the light's period does, with the light in the picture
  in one color from two periods before it to the end of its answer. A light is named for crowding
  only if it crowds a chance that no look-alike spoils.

### Choices
- The choices that weren't written come from the chart's rhythms and then from some spares, skipping
  each that looks like the answer or a choice that's already offered, written or not.
- Two written choices are the same only if they have the same flashes and dark spells, as Fl 4s and
  Fl(1) 4s do. Two that only look like each other, such as Fl(2) 10s and Fl(2) 12s, are both offered.

### Shortened lessons
- A passage that fits `--within` isn't refused for having no questions.
- A question's scene runs from two periods and 3 s before it to the end of its answer. Scenes at most
  5 s apart play as one, and one that starts by 0:05 starts at 0:00. Any other comes after a card,
  which covers the picture.
- Questions are tried in the passage's order, first for new notations and then for the rest. Another
  color or period doesn't make a notation new.
- In the key, a light shows only in the scenes. The chart's boat waits during a card, and jumps as the
  next scene starts.

### Refusals and saving
- `choices` entries are checked in order, once all the others are read, even if their light gets no
  question. One is refused, with its line, if it names no light, has a rhythm that no light could have,
  or breaks one of README.md's rules for it.
- A course is refused for hitting a light only if nothing else in the harbor is refused. The message
  names the first light hit, and the start of that tenth of a second. Of two that are hit in the same
  tenth, it names the earlier in the file.
- The refusal that no question fits comes after even that. A run that's refused makes no folder.
- A run replaces the four files in its folder, unless one of them is the harbor's own file. One
  that fails or is killed may leave some of them missing, but never mixes two lessons. Two runs on
  one folder take turns.
- The same harbor and options always give the same files.
