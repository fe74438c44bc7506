# Reviews

## 2027-01-07, at 0f60b7c
**No bug found.**

### What I tried
- Hills 0 to 9999 against a separate model of NOTES.md's rules. Every water level and route agreed, every answer enclosed just its catchment with at most 30 flags, and no two hills were alike. The search for hills also ended on 150,000 other numbers, including the last 50,000.
- About 87,000 random keys, sent in bursts to the built program on a terminal, with some 320 storms and 350 cups. They planted, grabbed, removed, undid, mended, retried, and went back and on, also past 0. The map of digits, the flags and cups left, each cup's words, each score with its `(retry)`, and the printed line all agreed with the model. I didn't check the colors.
- `p` typed before the first screen, just after `?`, in the storm, in a window that's too small, and in pasted text. It did nothing, as it should.
- Resizing from 0 by 0 to 500 by 200 while a cup ran, a key held down in the storm, Ctrl-Z, Ctrl-C, SIGTERM, SIGHUP, pipes, terminals with few colors, and odd hill numbers.
- 2,000 presses of `p` (7 s), and 10,000 moves of a flag (9 s), all undone (3 s).

### For the owner to decide
These follow the ticket, README.md or NOTES.md, but could hurt a user.
1. **Starting the program again hides a retry.** A student can see the answer on hills 42 with `a`, quit, start on 42 again and plant it. That prints `Hills 42: 167 correctly enclosed, 0 wrongly enclosed, 0 missed. Match: 100%`, with no `(retry)`. It matters if the printed line is graded.
2. **One stray key loses a score that she meant to hand in.** Close a loop on hills 42, press `p` after the storm, and quit. Nothing is printed, and scoring 42 again in that run says `(retry)`. It's the same with `n`, `r` and `m`.
3. **One `p` too many can't be taken back.** `n` does nothing on the hills where she arrives, and gives no message. To go forward she has to close a loop there, which uses up her first try on those hills, or else start the program again.
4. **`p` can drop a loop that `u` would have brought back.** Close a loop, press `m`, remove each flag with `d`, and press `p`. It goes back with no warning, and her undo steps and the storm's marks are gone.
