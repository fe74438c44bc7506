# Reviews

## 2027-01-07, at 0f60b7c
**No bug found.**

### What I tried
- Hills 0 to 9999 against a separate model of NOTES.md's rules. Every water level and route agreed, every answer enclosed just its catchment with at most 30 flags, and no two hills were alike. The search for hills also ended on 150,000 other numbers, including the last 50,000.
- About 87,000 random keys, sent in bursts to the built program on a terminal, with some 320 storms and 350 cups. They planted, grabbed, removed, undid, mended, retried, and went back and on, also past 0. The map of digits, the flags and cups left, each cup's words, each score with its `(retry)`, and the printed line all agreed with the model. I didn't check the colors.
- `p` typed before the first screen, just after `?`, in the storm, in a window that's too small, and in pasted text. It did nothing, as it should.
- Resizing from 0 by 0 to 500 by 200 while a cup ran, a key held down in the storm, Ctrl-Z, Ctrl-C, SIGTERM, SIGHUP, pipes, terminals with few colors, and odd hill numbers.
- 2,000 presses of `p` (7 s), and 10,000 moves of a flag (9 s), all undone (3 s).

### For the owner to decide
These follow the ticket, README.md or NOTES.md, but could hurt a user.
1. **Starting the program again hides a retry.** A student can see the answer on hills 42 with `a`, quit, start on 42 again and plant it. That prints `Hills 42: 167 correctly enclosed, 0 wrongly enclosed, 0 missed. Match: 100%`, with no `(retry)`. It matters if the printed line is graded.
2. **One stray key loses a score that she meant to hand in.** Close a loop on hills 42, press `p` after the storm, and quit. Nothing is printed, and scoring 42 again in that run says `(retry)`. It's the same with `n`, `r` and `m`.
3. **One `p` too many can't be taken back.** `n` does nothing on the hills where she arrives, and gives no message. To go forward she has to close a loop there, which uses up her first try on those hills, or else start the program again.
4. **`p` can drop a loop that `u` would have brought back.** Close a loop, press `m`, remove each flag with `d`, and press `p`. It goes back with no warning, and her undo steps and the storm's marks are gone.

## 2027-01-07, at 2d63318
**No bug found.** This review looked where the one above didn't. It didn't check what README.md calls proved.

### What I tried
- The colors that the built program sends, on hills 0 to 149, in full color and in 256, with random loops and cups. Every `x` and `+` after the storm was on the right cell, and no color stood for two verdicts. The marks had a contrast of at least 4.5 to 1 while mending, and no mark had less than 2.6 at any stage that I measured: before the storm, after it and while mending.
- Each frame of the running water in the storm, on hills 0 to 11. The drops and the gauge's count followed the routes, and each answer scored 100% when it was walked backward.
- The routes of hills 0 to 9999 across flats and ponds, against what the briefing tells a student. See 5 below.
- About 40 key sequences as different terminals send them, including the number pad, function keys and control keys. None made a wrong move.
- A whole exercise in tmux under NO_COLOR, a terminal that stops reading during the storm, and closing the terminal or quitting during it. An idle program used no processor time.

### For the owner to decide
The four above still stand. These could also hurt a user, though I can't call them wrong by SPEC.md, README.md or NOTES.md. A cell is (column, row), from (0,0) at the top left.

5. **A student who follows the briefing across a flat can be marked wrong.** It says that water makes for "the nearest way off", and that a diagonal step is 1.4 times as long. But on a flat or a pond the water counts a diagonal as one step, and nothing tells her so.
   - On hills 4329, pour a cup on the pond at (16,7). The way off at (17,9) is 2.4 cells away, and drains to the gauge. The water takes the one at (18,5), 2.8 away, and the cup says `No`. That choice leaves 34 cells out of the catchment.
   - On hills 893, pour a cup at (2,10). The flat reaches the map's edge 2 cells to the west. The water takes the way off at (3,12), 2.4 away, and the cup says `Yes`, and `On flat ground it made for the nearest way down.`
   - It's rare. I found 25 of hills 0 to 9999 where it changes the catchment, and the first is 868.
6. **Some keys do nothing, with no message.** In tmux 3.3a, the number pad's Enter (Esc `O` `M`) neither turns the briefing's page nor closes the loop, though it works outside tmux. Backspace doesn't undo on a terminal that sends it as Ctrl-H. Capitals such as `F` and `Q` are ignored, as with Caps Lock on. And a key within 50 ms of Esc loses both, so a grab isn't cancelled.
7. **On the map of digits, a mark hides the water under it.** On hills 1 under NO_COLOR, plant (18,5) and (22,5), and close. Each `+` takes the place of a `~`, so no stream or pond shows in the land that she missed. A cell with two marks loses its digit too.
