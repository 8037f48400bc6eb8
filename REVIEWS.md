# Reviews

## 2027-01-09, at 95e3d2a
One small bug. Keys below are pressed one at a time after the briefing, in the built program, on a pseudo-terminal of 80 by 24.

### Bug: with 16 colors or none, a stalled terminal lets her be burned before the warning is drawn
- **Input.** Run `tmp/main --seed 0` with `TERM=xterm` and no `COLORTERM`, or with `NO_COLOR=1`. Press `dsss`, and the screen says "Cool air." Now have the terminal stop reading the program's output, with no flow control. Press `d`, and `s` 0.3 s later. Then let it read again.
- **The right answer.** She flinches, with 135 turns left and three hearts. Rule 6 in NOTES.md says that she's never burned unless that turn's warning was drawn first, and README.md said "The pause waits for a terminal that has stalled".
- **What it did.** "Blue fire burns you!", with 134 left and two hearts, though the terminal had read nothing since "Cool air." That was so in five tries of five in each palette. A slow terminal does it too: 16 colors, read at 50 KB a second, with `s` 0.1 s after `d`.
- **Where it didn't happen.** She flinched with 256 colors or more, and in every palette when the output was stopped by flow control, as in test/stall.py.

### For the owner to decide
These are gaps that README.md or NOTES.md already names, and that can cost a player something.
1. **Should a held key stop after a fall?** One can lose the whole game on dams that she hasn't seen. On crater 40, press Space three times, `ddddssswwwww`, Enter and `wwwwddddddwwd`, and then hold `s`. She falls three times, and goes from three hearts to none with no stop.
2. **Should `t` burn her when HEAT UNDERFOOT is up?** On crater 0, the last key of `dssstst` gives "You wait 1 turn. Blue fire burns you!" But after `dsssdst`, with the same warning up, Enter and `t` give "You wait 0 turns." This is an open question in NOTES.md.
3. **Should `t` stop early at heat underfoot?** On crater 0, `dsssst` waits 10 turns where the top row gave 11. That departs from the ticket, and it saves her a burn. This is the other open question.
4. **Should a held Enter take a step that came too soon?** On crater 0, press `dsss`, then `ds` and Enter all at once, and keep Enter down. She's burned just after the warning appears, before anyone could read it.
5. **Is it all right that the pencil misses flames in every game?** In a model that matched the screen, each of craters 0 to 199 had an unmarked flame at some time, and about 1 in 85 daylight flames had no mark. Crater 0 opens with two, in column 13 of rows 7 and 12.
6. **Is rule 6 meant to hold over a slow connection?** Output that's held up on the way looks to the program just like the stall above. Also, if an arrow's first byte comes 80 ms before the rest, Up is read as `A`, and she walks west. At 40 ms it's read rightly.

### What else I tried, and found right
- 106 games on random craters, against a new model written from the notes and the rules. At each of 11,032 screens I compared every symbol, age and underline, the marks, look aheads, the heat, hearts, turns, stops and endings. They had 22 wins by the best route, and 458 waits by `t`, of which 78 stopped early and 30 burned her.
- The ticket's seven cases, `t` with one turn left and after the end, and `r` after a game.
- 6,000 seeds. Each gave a crater, the slowest in 0.3 s. The smallest seed, one that's too large, and bad arguments.
- Bursts of hundreds of keys between a step into the heat and a step into the flame, and 3,000 arrows at once.
- Function keys, arrows with modifiers, a paste, a terminal's replies, and bytes that aren't UTF-8. None walked or waited.
- Windows from 1 by 1 to 2,000 by 1,000, a resize during a game, Ctrl-Z straight after a step, signals and a hang-up.

## 2027-01-09, a second look, at 44ae4fa
No new bug. The one above is still there, and its six questions are still open. Keys are pressed one at a time after the briefing, in the built program, mostly in tmux.

### For the owner to decide
These go on from the list above. Each could be meant, and each can cost a player something.

7. **Should `t` be able to leave her with no safe move?** On crater 115, press `wwwwdwwdddsssdddds`, and the screen says "Cool air." Then `t` waits 15 turns, and stops at "HEAT UNDERFOOT, and on 2 sides." The lake is on the other two, so every step or wait that takes a turn burns her. Crater 71 does it too, after `wwdddwddswsdddsdds.`. It's rare: in a model, 7 of 300 craters had such a place that she could reach through cool air in the first 36 turns.
8. **Should the fourth night count down to a dawn that she won't see?** The briefing says to get out "before the fifth dawn", but time runs out at the west rim's dawn, 8 turns before the exit's. On crater 0, walk to X by `wwwwddddddddddddwwwwwdddddddssssdddddsssssd`, and press `tp` eight times. The top row has "dawn here in 16" beside "8 turns left". Eight waits later, "The fifth dawn breaks" while X is still dark.
9. **Is it all right that a long look ahead misses one flame in nine?** README.md says only that it "can miss more". In a model, along the best routes of craters 0 to 299, the flames that came with no mark were 1 in 50 at `1`, 1 in 29 at `2`, 1 in 13 at `5` and 1 in 9 at `9`.
10. **Should the advice go on after the last instrument?** From then on, "Now get out at X." takes its place, by day too, so it never names the rounding or says that the pencil is a guess. NOTES.md gives no such exception. That lasted up to 28 turns in the games that I played.
11. **With 16 colors or none, should an old flame show that it was guttering?** On crater 0, press `t`, Enter, `t` and Space. There's a ▲ in column 5 of row 13, and a ▴ in column 6 of row 12. After another Space they're blue and violet with 256 colors, but have the same colors with 16 or none. So she can't tell which was about to harden. The legend and the briefing don't explain the violet one in any palette.

Two more things, which I don't count as bugs:
- With no colors, the lake looks the same lit and dark, though NOTES.md says that lit cells can be told from dark ones. She can't enter it.
- If a paste begins and its end never comes (`ESC [200~` alone), keys are taken as part of it, even Ctrl-C 30 s later. I had to send that by hand.

### What else I tried, and found right
- Whether a crater can be won without seeing everything, which README.md doesn't promise. In a new model, a simple player that used only her map, her marks and the heat won 287 of craters 0 to 299, and 206 of those unhurt.
- 32 of those games in the built program, with all three endings. The endings, the hearts and the marks in more than 400 look aheads matched the model. After each game, `r` gave the opening screen again, and the number of the crater from `n` gave that crater with `--seed`.
- What a real terminal is left showing. About 700 screens, in four palettes and windows of up to 133 by 41, were the same as after a full redraw by Ctrl-L, colors and underlines included. No symbol or age vanished into its background.
- Under a shell: shrinking the window during Ctrl-Z, `bg` and then `fg`, a stop by signal, and a window that shrinks and grows back at once.
- 250 runs that stepped into the heat and at once covered or changed the screen, by the briefing, the question, a look ahead or a small window, among bursts of keys. Each of the 147 burns came after that turn had been drawn.
- 60 runs of about 1,000 random keys, with no panic. Holding `n`, `r`, `p`, `9`, `?` or `d` for ten seconds, after which Ctrl-C took 0.2 s at most, and memory was about 25 MB at most.
- Input or output that's a pipe or a file, piping it into itself, no `TERM`, `TERM=dumb`, a terminal with no size, and other escape sequences cut short.
