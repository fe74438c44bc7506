# Notes

## Open questions about the spec
None.

## Rules that must always hold
1. Wherever I pour, the water takes one definite route, cell by neighboring cell, to the map's edge. It never stalls or circles, even on a flat or in a hollow.
2. Water never runs uphill. It leaves a hollow only by filling it to its lowest rim.
3. Whatever I'm told about a cup is true of the route that its water took, and the storm never contradicts it.
4. My loop encloses just the land that the rope lies on or fences in, even where the rope crosses itself.
5. The score's three counts are exact, and it says 100% only if no cell is wrong or missed.
6. I never get more cups or flags than I was given, and a key that's refused costs me nothing.
7. Every map can be solved perfectly with the flags in my bundle.
8. However I reworked my loop, it's one that I could have planted flag by flag from my bundle, and it scores just the same.
9. Undoing a change, or cancelling a grab, gives back exactly the flags that I had, in their order.
10. A storm's marks never show before the storm of a first try.
11. Within one run, a retry's score never passes for a first try's. A try is a retry just if I closed a loop on those hills earlier in the run, wherever I've been since.
12. Hills have the same land and the same gauge, whether I reach them by their number, by `n` or by `p`.
13. Neither `n` nor `p` throws away an open loop that has a flag in it, or that I've spent a cup on. They go just by "Flags left" and "Cups left", so they work once I've pulled up every flag, even while I mend, and whatever I could undo.
14. Every loop that I close is printed once when I quit.

## Other rules

### The land
- On the map's edge, water leaves the map, whatever the slope. Anywhere else it runs to the steepest of a cell's eight neighbors, where a diagonal is √2 times as far. Equal slopes go to the neighbor that's fewer steps from a way off its flat or pond, with a diagonal as one step, and then in the order N, E, S, W, NE, SE, SW, NW.
- A hollow shows as a pond, and the sidebar gives its water level with a `~`. The sidebar dims her lower neighbors.
- A stream shows where the rain of at least 14 cells has gathered, even on the map's edge.
- The gauge is on dry ground, and its catchment has 130 to 240 cells, counting its own.
- Hills are numbered from 0 to 4294967295, and `n` and `p` wrap around between those. Random ones are below 10000.
- Walking is free, and nothing blocks it but the map's edge.

### Flags and rope
- A loop needs at least two flags. No flag may stand on the gauge, or on the cell of the one just before or after it. Planting, setting down or removing one is refused if it would break that, and a flag that she can't set down stays in her hand.
- A stretch of rope has no gaps or detours, stays within half a cell of the straight line, and lies on the same cells whichever way she walks it.
- `g` and `d` take the latest flag on her cell, in the loop's order. Where there's none, `d` is refused, and `g` takes the latest stretch of laid rope, which the loose end that trails her isn't. `g` is refused on the gauge and on bare ground. After `d`, the rope joins that flag's neighbors.
- A grabbed flag keeps its place in the order. Grabbed rope takes a flag from the bundle at once, which goes between that stretch's ends, and an empty bundle refuses it.
- A carried flag shows beside her, unless water or a storm's mark is there, and the ropes that are tied to it follow her as loose ones. No other loose end shows, and the key row says how to set it down.
- `u`, `d` and Enter are refused while she carries a flag. After the storm, so are `f`, `g`, `d`, `u` and Enter.
- Undoing goes all the way back to the start, and never moves her or returns a cup. A cancelled grab, or a standing flag that's set down where it stood, is no change.

### Cups
- Pouring again on a tested cell replays that cup, and costs nothing.
- She can walk on while a cup runs. Its answer then speaks of the `Y` or `N` that she left behind, and not of where she stands.
- A cup's answer has at most one remark, the first of these that's true: it was poured on the map's edge; its own cell's steepest ways down were tied, with the way that it took; it crossed a pond before the gauge; it crossed a flat before the gauge. A cell with no lower neighbor has no tie, and a pond counts at its water level.

### Scores and new tries
- The match is correct ÷ (correct + wrong + missed), rounded down. On a retry, the sidebar has `(retry)` under it, since a message can replace the score under the map.
- Every new try keeps her view and gives her all her cups. `r`, `n` and `p` start her at the gauge, with all her flags, no marks and nothing to undo. `m` leaves her where she is, with her own flags and all that she could undo.
- A refused `n` speaks of going on, and a refused `p` of going back. The reason is a spent cup if there is one, or else her flags.
- While she mends, the rope is laid on from the last flag to the gauge, and that stretch can be grabbed too. No loose end trails her, and `f` still adds a last flag.
- While she mends, an `x` from the last storm shows just while her loop, closed as it stands, would still enclose that cell, and a `+` just while it wouldn't. A carried flag changes no mark until it's set down, and new mistakes go unmarked until the next storm. The hills have their ordinary colors, the marks are easy to read on them in every view, and a cup's trail or letter covers a mark.

### The screen and the keys
- On the map of digits, a stream or pond cell whose only mark is an `x` or `+` shows `~x` or `~+`, without its digit. That holds in the storm, after it and while she mends. Any other mark covers the `~`, and a second covers the digit.
- With 256 colors, land before the storm and the sidebar's scale use only greens, tans and whites, with no dark gray or pink.
- While the storm runs, only Esc and `q` work. In a window that's too small, only `q` does, and the water waits.
- The briefing has two pages. Enter or Space goes on from each, and Esc or `?` closes it from either.
