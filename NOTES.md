# Notes

## Open questions about the spec
None.

## Rules that must always hold
1. Wherever I pour, the water takes one definite route, cell by neighboring cell, to the map's edge. It never stalls or circles, even on a flat or in a hollow.
2. Water never runs uphill. It leaves a hollow only by filling it to its lowest rim.
3. The storm never contradicts a test cup.
4. My loop encloses just the land that the rope lies on or fences in.
5. The score's three counts are exact, and it says 100% only if no cell is wrong or missed.
6. I never get more cups or flags than I was given, and a key that's refused costs me nothing.
7. Every map can be solved perfectly with the flags in my bundle.
8. Within one run, a retry's score never passes for a first try's.
9. Whatever I'm told about a cup is true of the route that its water took.
10. However I reworked my loop, it's one that I could have planted flag by flag from my bundle, and it scores just the same.
11. Undoing a change, or cancelling a grab, gives back exactly the flags that I had, in their order.
12. A storm's marks never show before the storm of a first try.
13. Hills have the same land and the same gauge, whether I reach them by their number, by `n` or by `p`.
14. Neither `n` nor `p` throws away an open loop that has a flag in it, or that I've spent a cup on.
15. Every loop that I close is printed once when I quit.

## Other rules
- Water runs to the steepest of a cell's eight neighbors, where a diagonal is √2 times as far. Equal slopes go to the neighbor that's fewer steps from a way off its flat or pond, with a diagonal as one step, and then in the order N, E, S, W, NE, SE, SW, NW.
- A hollow shows as a pond, and the sidebar gives its water level with a `~`. Lower neighbors are dimmed there.
- A stream shows where the rain of at least 14 cells has gathered, even on the map's edge.
- The gauge is on dry ground, and its catchment has 130 to 240 cells, counting its own.
- Hills are numbered from 0 to 4294967295, the next after the last is 0, and the one before 0 is the last. Random ones are below 10000.
- Walking is free, and nothing blocks it but the map's edge.
- A flag can't be planted on the gauge, or twice running on one cell. A loop needs at least two.
- A rope may cross itself. All the land that it fences in is enclosed.
- `g` takes a flag before rope, and the latest in the loop's order of several on one cell. It's refused on the gauge and on bare ground, and the loose end that trails her isn't laid rope.
- A grabbed flag keeps its place in the order. Grabbed rope takes a flag from the bundle at once, which goes between that stretch's ends, and an empty bundle refuses it.
- A carried flag shows beside her, unless water or a storm's mark is there, and the ropes that are tied to it follow her as loose ones. No other loose end shows, and the key row says how to set it down.
- It can't be set down on the gauge, or on the cell of the flag just before or after it, and she then keeps carrying it. `u`, `d` and Enter are refused while she does.
- `d` takes the latest flag on her cell, and the rope joins its neighbors. It's refused where there's none, or if it would leave two in a row on one cell.
- Undoing goes all the way back to the start, and never moves her or returns a cup. A cancelled grab, or a standing flag that's set down where it stood, is no change.
- After the storm, `f`, `g`, `d` and `u` are refused.
- `m` works wherever `r` does, and gives fresh cups. She stays where she is, with her own flags and all that she could undo. `r`, `n` and `p` start her at the gauge in the same view, with all her flags and cups, no marks and nothing to undo.
- On an open loop, `n` and `p` go just by "Flags left" and "Cups left". So they work once she has pulled up every flag, even while she mends, and whatever she could undo. Otherwise the refusal speaks of going on for `n` and of going back for `p`, and of a spent cup if there is one, or else of her flags.
- Any try on hills where she has closed a loop earlier in this run is a retry, even if she left them and came back by `p` or `n`. Hills that she only walked about on are still a first try.
- While she mends, the rope is laid on from the last flag to the gauge, and that stretch can be grabbed too. No loose end trails her, and `f` still adds a last flag.
- While she mends, the hills have their ordinary colors, with the last storm's `x` and `+` easy to read on them in every view. A cup's trail or letter covers those.
- Such an `x` shows just while her loop, closed as it stands, would still enclose that cell, and a `+` just while it wouldn't. A carried flag changes no mark until it's set down, and new mistakes go unmarked until the next storm.
- On the map of digits, a stream or pond cell whose only mark is an `x` or `+` shows `~x` or `~+`, without its digit. That holds in the storm, after it and while she mends. Any other mark covers the `~`, and a second covers the digit.
- Pouring again on a tested cell replays that cup, and costs nothing.
- She can walk on while a cup runs. Its answer then speaks of the `Y` or `N` that she left behind, and not of where she stands.
- A cup's answer has at most one remark, the first of these that's true: it was poured on the map's edge; its own cell's steepest ways down were tied, with the way that it took; it crossed a pond before the gauge; it crossed a flat before the gauge. A cell with no lower neighbor has no tie, and a pond counts at its water level.
- The match is correct ÷ (correct + wrong + missed), rounded down.
- The sidebar's score has `(retry)` under it on a retry, since a message can replace the score under the map.
- While the storm runs, only Esc and `q` work. In a window that's too small, only `q` does, and the water waits.
- With 256 colors, land before the storm and the sidebar's scale use only greens, tans and whites, with no dark gray or pink.
- The briefing has two pages. Enter or Space goes on from each, and Esc or `?` closes it from either.
- Esc with a key right after it is read as Alt, and does nothing.
- Nothing is saved.
