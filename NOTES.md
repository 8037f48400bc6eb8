# Notes

## Rules that must always hold
1. I'm never burned without having felt heat one step before.
2. Sulfur creeps downhill, cools and hardens by the same rules whether I see it or not, and whatever I do.
3. What I remember of a cell stays just as I saw it until I see it again, and the cell shows exactly how many turns ago that was.
4. Daylight never shows me where the flames are now, and darkness never shows me the ground as it is now. But a lit cell's arrow stays true even where it points into the dark, so at dawn and dusk it can hint at new crust there.
5. Every crater that I'm given can be crossed in time, with all the instruments and without an injury.
6. However fast I type, I'm never burned unless that turn's heat warning was drawn first. On a terminal that answers, however slow, I'm never burned by a key that I pressed before it had that warning.
7. A held key never makes me fall on a dam that's on my map, or twice running. Whether I stop depends on nothing that I couldn't see, remember or feel.
8. The pencil knows only what I've seen and felt, so two games that looked and felt the same have the same marks. Showing it or looking ahead never changes the crater, my memory or the marks.
9. Every flame has a mark on it, unless it has strayed from my map's slopes since I last saw it.
10. Waiting with t leaves the game just as that many single waits would. It never takes me past the next dawn or dusk where I stand, or runs out my time.

## Other rules
These are the ones that neither SPEC.md nor README.md gives.

### The crater
- **Setting out.** She has watched from the rim for a day and a night, so every cell starts with a real memory, and she has kept her marks since then.
- **Sulfur.** All molten sulfur burns, and daylight hides it with its flame until it has hardened. Each hardened blob adds a layer of crust. One layer is safe, and two or more are a dam, which she can stay on or step off in the dark.
- **Burns.** A cell burns her if it has a flame at the start or the end of her turn, so she can't trade places with one. Heat counts the same cells.

### The screen
- **Symbols.** The lake, the vents, the instruments and the exit never move, and are on her map in any light. A cell has room for one symbol, so a flame, a dam or a mark covers a vent, and no slope shows under a vent or a letter. Lit rock can be told from dark rock even with no colors.
- **Underlines.** A flame, live or remembered, or a mark is underlined over a dam. A landmark (@, X or an instrument) is underlined over a dam, or over a flame or a mark that would otherwise be drawn there, and doesn't say which.
- **The top row** has "creep in 1" if the coming turn moves the sulfur, and else "creep in 2", while a game is on. In "Night 4 of 4" it leaves out "dawn here in N".
- **The advice** by day names the rounding for the present turn, or while marks are shown, says that the pencil is a guess. It gives way to news. "Now get out at X." shows only with the news that she has packed the last instrument.
- **The legend and the bottom line.** The legend names p, and both marks while they're shown. The key help names t while a game is under way. The bottom line and the crater's number are always whole, with a space between them.
- **The window.** A larger one has the screen in its middle. In one under 80 by 24 the game waits, and only q and the answer to its question work.
- **The briefing** gives both roundings. ? turns from its first page to the pencil's, and any other key but q only closes it, as ? does on the second.

### The keys
- **Plain keys** are the only ones that count. A key with Ctrl or Alt, or an arrow with Shift, does nothing in the game, and doesn't even end a stop.
- **Repeats.** A step or a wait is a repeat if the last key that stood for one stood for the same, even as a capital. That counts a press that only closed the briefing or a question, came back from looking ahead or came while the window was too small. t counts as Space if it's played, even if no turn passes.
- **Stops.** The bottom line gives the first reason that applies: "You flinch from the heat.", "You stop short of a dam.", even for one under a flame or a letter, or "You stop after your fall.", whatever lies ahead. She has just fallen until another turn passes, so a blocked step doesn't end that. A mark never stops her. Any plain key ends a stop, but an Enter that comes before the warning has been shown leaves her flinching. So if that Enter is held, it takes the one step once the warning is up.
- **t** never starts a stop. Its news is "You wait 16 turns.", with the number that passed and any burn, or else "There's no time to wait for dawn." That replaces any older news, and lasts until her next step or wait, even a blocked step, but not one that she stops at. t does nothing once the game is over. A t that wasn't played, since it only closed something or the window was too small, still makes the next one do nothing.
- **Quitting and restarting.** Another q leaves the question up, and any other plain key but y takes it back. After n or r, more presses of either are dropped until the new crater has been shown, but other keys that pile up are played. Keys that are typed while a quit waits for the terminal's last answers are dropped, except for Ctrl-C.

### The pencil
- **A turn's order.** If the sulfur creeps, the marks move first, by the slopes that her map had before the turn, even under a vent or a letter, and stay where there's none. Then darkness puts them right, with a ! even on a flame that gutters. Then cool air rubs some out, as it also does at the opening position and in the turn that ends the game.
- **Showing it.** The pencil is off at first. While it's on, a lit cell shows its mark, or else its ground, and never an old flame. Dark cells and all ages are the same either way. p and the digits work once the game is over too.
- **Looking ahead** only creeps the marks, on her present map, with the pencil on or off. Every cell is drawn as the pencil draws a lit one, but the light, the ages, the top row and the heat line are the present's. The bottom line begins "Looking 2 turns ahead." Another digit from 1 to 9 counts from now again, q quits or asks, and any other plain key only comes back. Taking back a q comes back too.

### The terminal
- **When a turn is shown.** Time under the briefing or in a small window doesn't count as showing a turn, but looking ahead does, since the heat line stays. A terminal's first answer takes back a turn that the pause alone had counted. If an answer is lost, the next change to the screen asks again.
- **Escape** counts as a key once nothing has followed it for 50 ms, even if the rest of an arrow then comes. If it's the very first thing that the terminal sends, it waits a quarter of a second, and while an answer is owed, it waits for the next byte. Digits and semicolons straight after Escape and [ or O aren't keys.
