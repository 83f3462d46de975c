# Notes

## Open questions
- **Can a tall light be seen over low land?** The spec says that lights behind land never show, so
  here land hides a light whatever their heights. A beacon isn't behind the ground that it stands
  on, though. That land hides it only where the beam has come down to the land's height.
- **What is a look-alike?** Here it's a light of the same color whose rhythm a student with no
  stopwatch could take for the other, however the two are written: its pace is within a quarter, and
  each flash and dark spell is within a factor of two. It counts even when it's astern.

## Rules that must always hold
1. A light's flashes and dark spells add up exactly to its period.
2. I never see a light that's behind land.
3. I never see a light that's out of range, and fog never makes a light carry farther.
4. I'm asked about a light only after I could watch it for two whole periods, in one color, and it
   stays in the picture while I answer.
5. No look-alike is visible in all that time.
6. Exactly one of a question's choices fits the light.
7. The view, the chart and the question sheets tell the same story.
