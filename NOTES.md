# Notes

## Open questions about the spec
None.

## Rules that must always hold
1. Wherever I pour, the water takes one definite route, cell by neighboring cell, to the map's edge. It never stalls or circles, even on a flat or in a hollow.
2. Water never runs uphill. It leaves a hollow only by filling it to its lowest rim.
3. The storm never contradicts a test cup.
4. My loop encloses just the land that the rope lies on or fences in.
5. The score's three counts are exact, and it says 100% only if no cell is wrong or missed.
6. I never get more cups or flags than I was given, and a key that's refused costs me nothing.
7. Every map can be solved perfectly with the flags in my bundle.
8. Within one run, a retry's score never passes for a first try's.
9. Whatever I'm told about a cup is true of the route that its water took.

## Other rules
- Water runs to the steepest of a cell's eight neighbors, where a diagonal is √2 times as far. Equal slopes go to the neighbor that's nearer a way off its flat, and then in the order N, E, S, W, NE, SE, SW, NW.
- A hollow shows as a pond, and the sidebar gives its water level with a `~`. Lower neighbors are dimmed there.
- A stream shows where the rain of at least 14 cells has gathered, even on the map's edge.
- The gauge is on dry ground, and its catchment has 130 to 240 cells, counting its own.
- Hills are numbered from 0 to 4294967295, and the next after the last is 0. Random ones are below 10000.
- Walking is free, and nothing blocks it but the map's edge.
- A flag can't be planted on the gauge, or twice running on one cell. A loop needs at least two.
- A rope may cross itself. All the land that it fences in is enclosed.
- Pouring again on a tested cell replays that cup, and costs nothing.
- She can walk on while a cup runs. Its answer then speaks of the `Y` or `N` that she left behind, and not of where she stands.
- A cup's answer has at most one remark, the first of these that's true: it was poured on the map's edge; its own cell's steepest ways down were tied, with the way that it took; it crossed a pond before the gauge; it crossed a flat before the gauge. A cell with no lower neighbor has no tie, and a pond counts at its water level.
- The match is correct ÷ (correct + wrong + missed), rounded down.
- The sidebar's score has `(retry)` under it on a retry, since a message can replace the score under the map.
- While the storm runs, only Esc and `q` work. In a window that's too small, only `q` does, and the water waits.
- With 256 colors, land before the storm and the sidebar's scale use only greens, tans and whites, with no dark gray or pink.
- Nothing is saved.
