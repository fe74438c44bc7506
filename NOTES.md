# Notes

## Open questions about the spec
- **Is the loop her footsteps, or her flags?** We chose the flags. A rope runs straight from the gauge to each flag in turn and back, so she can wander off to pour a cup without spoiling her loop.
- **Does the ground under the rope count?** It counts as enclosed, since the gauge is both on the rope and in its own catchment. A ridge cell drains to one side only, so a perfect rope lies on the outermost cells that drain to the gauge.

## Rules that must always hold
1. Wherever I pour, the water takes one definite route, cell by neighboring cell, to the map's edge. It never stalls or circles, even on a flat or in a hollow.
2. Water never runs uphill. It leaves a hollow only by filling it to its lowest rim.
3. The storm never contradicts a test cup.
4. My loop encloses just the land that the rope lies on or fences in.
5. The score's three counts are exact, and it says 100% only if no cell is wrong or missed.
6. I never get more cups or flags than I was given, and a key that's refused costs me nothing.
7. Every map can be solved perfectly with the flags in my bundle.
