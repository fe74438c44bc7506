# Walk the Watershed

This is a field exercise for geography students, and it runs in a terminal. A catchment is all the land whose rain drains to one point, and its edge is hard to picture until you've walked it. You start at a stream gauge in generated hills, with 30 flags and 10 cups of water. You pour cups to see where the water runs, and plant flags to rope off the gauge's catchment. When you close your loop, a storm shows you what you got wrong.

## Running it

You need a terminal of at least 80 by 24. Build the program, and start it on hills number 42:

    stet build
    tmp/main 42

Hills with a number are the same for everyone, so a class can share them. If you leave the number out, you get random ones.

These keys take you through one whole exercise on hills 42:

1. Press Enter twice, to pass the two pages of the briefing.
2. Type `llllljjjjjjjjf`, to walk five steps east and eight south, and plant a flag.
3. Type `lllllf`, to walk five steps east and plant another.
4. Type `hhhhhhhhhhkkkkkkkk`, to walk ten steps west and eight north, back to the gauge.
5. Press Enter to close your loop, and watch the storm.
6. Press `q` to quit.

The program then prints this line:

    Hills 42: 32 correctly enclosed, 0 wrongly enclosed, 135 missed. Match: 19%

That loop was much too small. To do better, follow the ridges all the way around the stream.

## Reading your score

The ground under the rope counts as enclosed. The storm turns land blue if you enclosed it correctly, red with an `x` if you enclosed it wrongly, and yellow with a `+` if you missed it, and it counts each kind. The rest goes gray. After that, cups are free, so you can find out why.

When the program ends, even by Ctrl-C, it prints a line for each loop that you closed, in the order that you closed them. Once you've closed a loop on some hills, any later score on them ends in `(retry)`, on the screen and as printed. Nothing is saved, so starting the program again forgets a retry.

## The keys

| Key | What it does |
|-|-|
| arrows, `h` `j` `k` `l` | Walk. The number pad also goes diagonally. |
| `f`, Space | Plant a flag. The rope runs straight from the one before. |
| `g` | Grab the flag that you stand on, and carry it. On laid rope, carry a new flag for that stretch. `g`, `f` or Space sets it down, and Esc cancels. |
| `d` | Remove the flag that you stand on. |
| `u`, Backspace | Undo your latest planting, move, addition or removal. |
| `c` | Pour a test cup where you stand. It leaves a `Y` if it ran past the gauge, and an `N` if not. If the steepest ways down were tied there, it says which it took. |
| Enter | Back at the gauge, close your loop and call the storm. Esc skips to the score. |
| `a`, `r` | After the storm: show a perfect loop, or retry these hills. |
| `m` | After the storm: mend your loop. It's a retry that keeps your flags, and each `x` and `+` until you've put it right. |
| `n`, `p` | Go on to the hills whose number is one higher, or back to those one lower. They work after the storm, and before it while you have all 30 flags and 10 cups. |
| `v` | Switch between shaded hills and height digits. With fewer than 256 colors, or under NO_COLOR, the map is always digits, and `v` is refused. |
| `?`, `q` | Help, quit. |

A capital does what its small letter does, so Caps Lock doesn't matter. A line feed (Ctrl-J) counts as Enter, and Ctrl-H as Backspace. Esc with a key right after it is read as Alt, and does nothing.

NOTES.md has the finer rules, such as how water settles a tie.

## What's proved

The proofs cover the rules of the exercise, and stop short of the keys and the screen. They take the grid's definitions of an edge and a neighbor as given, and they don't rule out a crash.

- **The water** runs from any cell to the map's edge by one route, which never climbs or circles. It takes the steepest way down, and fills a hollow just to its lowest rim. Cups and the storm are given the same routes, so they never disagree.
- **The score** is exact. Your loop encloses just the land that its rope covers or fences in, and the match is 100% only when nothing is wrong or missed.
- **Your flags and cups** never run over what you were given. A step, a cup, a change to your flags or closing your loop is refused just when it breaks a rule, and then costs you nothing.
- **Reworking** only gives you a loop that you could have planted flag by flag, for the same score. Undoing gives back exactly the flags that you had.
- **Mending** keeps your flags. The mistakes that it picks out to mark are just those from the last storm that your loop would still make.
- **Going on or back** is refused just when your loop is open and you have a flag out or have spent a cup. Hills are the same however you reach them.
- **Your list of scores** gets each loop that you close, once. Only the first on any hills is listed as a first try.

One rule is checked each time that hills are made. They're offered only if the program has found a perfect loop that fits your bundle. It's proved that no hills skip that check, and that you can walk that loop and score 100%.

## What's only tested

- Everything that's drawn or printed is only tested, including the colors, the marks, the messages and the lines at the end.
- So is what each key does, such as that it makes its move whenever the rules allow it, and that `c` spends a cup when it should.
- So are the numbers in the rules, such as 30 flags and 10 cups, what a fresh try starts with, and which stretches count as laid rope for `g`.
- Tests also show that the search for hills ends, that numbered hills stay the same from one version to the next, and that the briefing's words are enough to find the water's route.

To run the proofs and the tests, use `stet prove --thorough` and `stet test --thorough --scripts`.
