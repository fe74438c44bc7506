# Walk the Watershed

A field exercise for geography students, in the terminal. A catchment is all the land whose rain drains to one point. You start at a stream gauge in generated hills, with 30 flags and 10 cups of water. Rope off the gauge's catchment, and a storm shows you what you got wrong.

## Running it

    stet build
    tmp/main       # random hills
    tmp/main 42    # hills number 42, which are the same for everyone

It needs a terminal of at least 80 by 24. When it ends, even by Ctrl-C, it prints a line with the hills and the score of each loop that you closed, in the order that you closed them.

Once you've closed a loop on some hills, any later score on them ends in `(retry)`, on the screen and as printed. That's so after `r` or `m`, and if you leave and come back by `p` or `n`. Nothing is saved, so starting the program again forgets a retry.

| Key | What it does |
|-|-|
| arrows, `h` `j` `k` `l` | Walk. The number pad also goes diagonally. |
| `f`, Space | Plant a flag. The rope runs straight from the one before. |
| `g` | Grab the flag that you stand on, and carry it. On laid rope, carry a new flag for that stretch. `g`, `f` or Space sets it down, and Esc cancels. |
| `d` | Remove the flag that you stand on. |
| `u`, Backspace | Undo your latest planting, move, addition or removal. |
| `c` | Pour a test cup where you stand. It leaves a `Y` if it ran past the gauge, and an `N` if not. If the steepest ways down were tied there, it says which it took. |
| Enter | Back at the gauge, close your loop and call the storm. Esc skips to the score. |
| `a`, `r` | After the storm: show a perfect loop, or retry these hills. |
| `m` | After the storm: mend your loop. It's a retry that keeps your flags, and each `x` and `+` until you've put it right. |
| `n`, `p` | Go on to the hills whose number is one higher, or back to those one lower. They work after the storm, and before it while you have all 30 flags and 10 cups. |
| `v` | Switch between shaded hills and height digits. With fewer than 256 colors, or under NO_COLOR, the map is always digits, and `v` is refused. |
| `?`, `q` | Help, quit. |

A capital does what its small letter does, so Caps Lock doesn't matter. A line feed (Ctrl-J) counts as Enter, and Ctrl-H as Backspace. Esc with a key right after it is read as Alt, and does nothing.

The ground under the rope counts as enclosed. The storm turns land blue if you enclosed it correctly, red with an `x` if you enclosed it wrongly, and yellow with a `+` if you missed it, and it counts each kind. The rest goes gray. After that, cups are free, so you can find out why.

## What's proved
The proofs cover the water, the rope, the score and the rules of each move. They stop short of the keys and the screen. So it's only tested that a key makes its move whenever the rules allow it, that `c` spends a cup when it should, and that the screen shows the right routes, marks and score.

**The water,** on any land:
- From any cell it runs from neighbor to neighbor to the map's edge. It never comes back to a cell, and its level never rises.
- On the map's edge it leaves the map, even if the ground slopes inland. Anywhere else it takes the steepest way down. Of equal ways it takes the one that's fewer steps from a way off its flat, with a diagonal as one step, and then the first in the order N, E, S, W, NE, SE, SW, NW.
- A cell counts as a tie exactly when another way down is as steep as the water's. The direction that's given for a tie is the one that the water takes.
- A hollow fills just to its lowest rim. Every way out crosses ground that's at least as high as the water, and the water's own way crosses none that's higher.
- Every cup, and each drop of the storm, is given those same routes. So what the storm finds about a cell never contradicts a cup, whether you pour it before the storm or after.

**The rope and the score:**
- A stretch of rope has no gaps or detours, and stays within half a cell of the straight line.
- A closed loop covers just the stretches from the gauge to each flag in turn, and back. It encloses exactly the land that they cover or fence in.
- The three counts are exact. The match is rounded down, and is 100% only when nothing is wrong or missed.

**Your survey,** which is your place, flags and cups on one try:
- Before the storm, pouring on a cell that you haven't tested costs a cup, and is refused if you have none left.
- You never have more flags standing and in your hand than the bundle holds.
- Until you start a new try, no move gives a cup back, or changes a loop that's closed.
- You can't see the answer, retry or mend until your loop is closed.
- Going on or back is refused just when your loop is open and you have a flag out or have spent a cup. Your survey then stays as it was.
- Going back takes you to the hills whose number is one lower, and going on to those one higher. The numbers wrap around between 4294967295 and 0. You get the same land, gauge and survey as if you had started the program there.
- Any try on hills where you've had a score in this run counts as a retry, even if you've been to other hills since. No other try does.
- Closing a loop adds it to the end of your list of scores, with its hills and whether it was a retry. No other move changes that list, and only the first loop on any hills is listed as a first try. Printing the list is only tested.
- No flag stands on the gauge, or on the cell of the one before it.
- A step, planting, grab, setting down, removal, undo, cup or closing is refused exactly when it breaks a rule, as given here and in NOTES.md. Your survey then stays as it was.
- A stream is wherever enough rain has gathered, and the gauge is on dry ground.

**Reworking and mending:**
- However you reworked a loop that you've closed, you could have planted it flag by flag on a first try, with no move refused and the same score.
- A grab takes the latest flag on your cell, or else a new flag for the latest stretch over it. Setting it down fills just that place in the loop's order, and a removal takes out just the latest flag on your cell.
- Each change to your flags leaves one step to undo, and nothing else does. Undoing gives back exactly the flags that you had, in their order, and never moves you or returns a cup. Grabbing and cancelling leave your flags as they were.
- Mending keeps your place, your flags and all that you could undo, and gives you all your cups.
- While you mend, a cell is marked just if the last storm found it wrong or missed, and your loop as it stands would still make that mistake. So no mark contradicts a cup. A first try has none before its storm.

**The view** is never set to shaded hills on a terminal that reports fewer than 256 colors. A switch of view is refused just on those.

The proofs take the grid's definitions of an edge and a neighbor as given, and don't rule out a crash in the rest of the program.

## What's checked at run time
Before any hills are offered, the program checks the size of their catchment, and finds a loop that encloses it exactly and that the rules allow you to plant. If it can't, it makes other hills. It's proved that no hills skip those checks, and that you can then walk that loop with no move refused and score 100%.

## What's only tested
- That the search for hills ends.
- That numbered hills stay the same. The heights and gauges of hills 0 to 99, 9999 and 4294967295 are pinned.
- The numbers in the rules: 30 flags, 10 cups, two flags to close a loop, 14 cells to a stream, and 130 to 240 to a catchment.
- That a rope lies on the same cells whichever way you walk it.
- That a try starts at the gauge, with all your flags and cups and nothing to undo, both at first and after `r`, `n` or `p`.
- Which stretches count as laid rope for `g`, such as the one back to the gauge while you mend. Random reworking is compared with a plain model of the rules.
- That someone who follows the briefing's words finds the water's own route from every cell, including across flats and ponds.
- The keys, and all that's drawn or printed. That includes capitals and the other forms of Enter and Backspace, the lines that are printed at the end, the streams on the map of digits, the relief in full color and in 256, the rope, a carried flag, the storm's colors, how well its marks read while you mend, the sidebar, the briefing's rules, a cup's words, the `(retry)` on a score, and how cups and the storm move a step at a time and when each cell gets its color.
