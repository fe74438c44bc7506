# Walk the Watershed

A field exercise for geography students, in the terminal. A catchment is all the land whose rain drains to one point. You start at a stream gauge in generated hills, with 30 flags and 10 cups of water. Rope off the gauge's catchment, and a storm shows you what you got wrong.

## Running it

    stet build
    tmp/main       # random hills
    tmp/main 42    # hills number 42, which are the same for everyone

It needs a terminal of at least 80 by 24. When you quit, it prints the score of the loop that's on the screen, if you closed it.

| Key | What it does |
|-|-|
| arrows, `h` `j` `k` `l` | Walk. The number pad also goes diagonally. |
| `f`, Space | Plant a flag. The rope runs straight from the one before. |
| `u`, Backspace | Pull up your latest flag. |
| `c` | Pour a test cup where you stand. It leaves a `Y` if it ran past the gauge, and an `N` if not. |
| Enter | Back at the gauge, close your loop and call the storm. Esc skips to the score. |
| `a`, `r`, `n` | After the storm: show a perfect loop, retry these hills, or go on to the next. |
| `v` | Switch between shaded hills and height digits. |
| `?`, `q` | Help, quit. |

The ground under the rope counts as enclosed. The storm turns land blue if you enclosed it correctly, red with an `x` if you enclosed it wrongly, and yellow with a `+` if you missed it, and it counts each kind. After that, cups are free, so you can find out why.

## What's proved
- On any land, water from any cell runs from neighbor to neighbor to the map's edge. It never comes back to a cell, and its level never rises.
- Every cup and the storm use those same routes, so the storm never contradicts a cup.
- Given the cells under the rope, the loop encloses exactly the land that they cover or fence in. A straight stretch of rope has no gaps.
- The three counts are exact, and the match is 100% only when nothing is wrong or missed.
- Before the storm, you can test at most 10 cells and have at most 30 flags standing. A step, flag, cup or closing that's refused leaves your survey as it was.

## What's checked at run time
Before any hills are offered, the program finds a loop of at most 30 flags that encloses their catchment exactly. If it can't, it makes other hills.

## What's only tested
- That water takes the steepest way down and the shortest way off a flat, and that a hollow fills just to its lowest rim.
- That the rope is straight and joins the flags in order.
- That the search for hills ends, and that their perfect loop can be walked and planted.
- The keys, and all that's drawn or printed, including the animations of cups and the storm.
