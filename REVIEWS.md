# Reviews

## 2027-01-09, at 95e3d2a
One small bug. Keys below are pressed one at a time after the briefing, in the built program, on a pseudo-terminal of 80 by 24.

### Bug: with 16 colors or none, a stalled terminal lets her be burned before the warning is drawn
- **Input.** Run `tmp/main --seed 0` with `TERM=xterm` and no `COLORTERM`, or with `NO_COLOR=1`. Press `dsss`, and the screen says "Cool air." Now have the terminal stop reading the program's output, with no flow control. Press `d`, and `s` 0.3 s later. Then let it read again.
- **The right answer.** She flinches, with 135 turns left and three hearts. Rule 6 in NOTES.md says that she's never burned unless that turn's warning was drawn first, and README.md said "The pause waits for a terminal that has stalled".
- **What it did.** "Blue fire burns you!", with 134 left and two hearts, though the terminal had read nothing since "Cool air." That was so in five tries of five in each palette. A slow terminal does it too: 16 colors, read at 50 KB a second, with `s` 0.1 s after `d`.
- **Where it didn't happen.** She flinched with 256 colors or more, and in every palette when the output was stopped by flow control, as in test/stall.py.

### For the owner to decide
These are gaps that README.md or NOTES.md already names, and that can cost a player something.
1. **Should a held key stop after a fall?** One can lose the whole game on dams that she hasn't seen. On crater 40, press Space three times, `ddddssswwwww`, Enter and `wwwwddddddwwd`, and then hold `s`. She falls three times, and goes from three hearts to none with no stop.
2. **Should `t` burn her when HEAT UNDERFOOT is up?** On crater 0, the last key of `dssstst` gives "You wait 1 turn. Blue fire burns you!" But after `dsssdst`, with the same warning up, Enter and `t` give "You wait 0 turns." This is an open question in NOTES.md.
3. **Should `t` stop early at heat underfoot?** On crater 0, `dsssst` waits 10 turns where the top row gave 11. That departs from the ticket, and it saves her a burn. This is the other open question.
4. **Should a held Enter take a step that came too soon?** On crater 0, press `dsss`, then `ds` and Enter all at once, and keep Enter down. She's burned just after the warning appears, before anyone could read it.
5. **Is it all right that the pencil misses flames in every game?** In a model that matched the screen, each of craters 0 to 199 had an unmarked flame at some time, and about 1 in 85 daylight flames had no mark. Crater 0 opens with two, in column 13 of rows 7 and 12.
6. **Is rule 6 meant to hold over a slow connection?** Output that's held up on the way looks to the program just like the stall above. Also, if an arrow's first byte comes 80 ms before the rest, Up is read as `A`, and she walks west. At 40 ms it's read rightly.

### What else I tried, and found right
- 106 games on random craters, against a new model written from the notes and the rules. At each of 11,032 screens I compared every symbol, age and underline, the marks, look aheads, the heat, hearts, turns, stops and endings. They had 22 wins by the best route, and 458 waits by `t`, of which 78 stopped early and 30 burned her.
- The ticket's seven cases, `t` with one turn left and after the end, and `r` after a game.
- 6,000 seeds. Each gave a crater, the slowest in 0.3 s. The smallest seed, one that's too large, and bad arguments.
- Bursts of hundreds of keys between a step into the heat and a step into the flame, and 3,000 arrows at once.
- Function keys, arrows with modifiers, a paste, a terminal's replies, and bytes that aren't UTF-8. None walked or waited.
- Windows from 1 by 1 to 2,000 by 1,000, a resize during a game, Ctrl-Z straight after a step, signals and a hang-up.
