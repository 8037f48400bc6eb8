# Blue Fire, Gray Ground

A turn-based game for the terminal. Fetch five instruments from a sulfur crater, and get out in 140 turns. Time runs out when the fifth dawn reaches the west rim, before the exit sees it. Daylight shows the ground but hides the flames, and darkness shows the flames but hides the ground. So half of every cell is a memory, and the small number in the cell says how many turns old it is.

    stet build            # builds tmp/main
    tmp/main              # plays a random crater
    tmp/main --seed 12    # plays crater 12. A crater's number is in the corner of the screen

It needs a UTF-8 terminal of at least 80 by 24, and looks best with 256 colors or more. Arrows, WASD or HJKL walk, Space waits, t waits for dawn or dusk, p shows your pencil marks, 1 to 9 look ahead, ? shows the rules (and ? again the pencil's), and q quits. Caps Lock makes no difference. An arrow that arrives in pieces, as it can over a slow connection, still walks its own way. For that, a letter straight after Escape and `[` or `O` never counts as a letter key, however late it comes. After a game, r plays the same crater again, and n a new one.

Sulfur creeps one cell along the arrows every second turn, so by day you have to work out where last night's flames have got to: half their age in arrows, rounded up when the top row says "creep in 2", and down at "creep in 1". It hardens into dams, which turn later flows aside and trip you in the dark. Heat warns you of a flame one step away, but doesn't say on which side. If you repeat a key where that might burn you, or trip you on a dam that's on your map, or repeat the step on which you've just fallen, you stop short, and Enter takes the step anyway. Where the heat threatens, you also flinch at any key, even Enter, that comes before the turn's warning has been drawn. Three injuries end the trip.

## Slow terminals
The game asks the terminal to confirm that it got each turn's screen, as xterm and most others will. The warning counts as drawn a twentieth of a second after that, however slow the terminal or the connection. **On a terminal that has never answered, there's only that pause,** from when the screen is sent. So if such a terminal is slow or has stalled, a key can burn you before the warning appears. The first request goes out ahead of the briefing.

A terminal that has answered, and then stops for good, looks just like a slow one. It leaves her flinching wherever the heat threatens, and a quit waits until Ctrl-C.

An answer never counts as a key, even if it arrives in pieces. Only a terminal's very first can be mistaken, for Escape, if its first byte comes well ahead of the rest. So that no answer reaches your shell, a quit waits for those that are still to come, for as long as it takes, or until Ctrl-C. Ctrl-C and Ctrl-Z wait for them too, but for a second and a half at most. A terminal that has never answered is waited for only in the program's first second and a half.

## Waiting for dawn or dusk
t waits till the light changes where you stand, which is the number of turns that the top row gives. They pass at once, each as an ordinary wait, and the advice line then says how many there were. Heat at your sides doesn't disturb you, but **t stops early at heat underfoot**, so that you see the warning before a flame reaches you. If that warning is already up, t's first turn burns you just when Space would, and otherwise no turn passes. **t can leave you with no safe move,** though that's rare: it may stop where staying and every step would burn you.

In the fourth night there's no time to wait for dawn, so t takes none. A t straight after another does nothing, so that holding it can't spend the trip. Press any other key between them, such as Enter.

## The pencil
She counts the arrows for you, in pencil, and p shows or hides her marks in the lit cells. `!` is a flame that she saw and has tracked since, and `?` is where fresh sulfur may be. Marks creep along the slopes on your map, and every vent gets a `?` at each creep. Darkness puts them right, and cool air rubs out those under and beside you. A digit from 1 to 9 shows every cell's mark as it would be that many turns from now. Neither takes a turn.

The pencil is a guess. Many marks have no flame, since vents rest and marks never harden. **It can miss a flame** that creeps from a dark cell into a lit one, at the edge of dawn or dusk, if crust that you haven't seen has changed the dark cell's slope. The mark follows the old arrow, and the flame goes another way. That flame can then go unmarked, wherever it creeps, until darkness shows it again. A look ahead can miss more, since it uses your old slopes all through the dark, and knows nothing of crust that has yet to harden. A look ahead of 9 turns misses about one flame in nine. Only the heat is certain.

## What's proved
These rules are proved of the game's state. Two jobs around them are only tested: drawing that state on the screen, with its warnings, ages, colors and words, and seeing that each key sets off its own rule and nothing more. Keys with Ctrl or Alt, and arrows with Shift, don't count as keys here, and Ctrl-C always quits.

### The crater and the trip
- **Heat comes first.** You're burned only by meeting a flame, and you felt heat before that step or wait. There are no false alarms, and the number of hot sides is exact. The only injury without heat is a fall on a dam in the dark.
- **Sulfur follows one set of rules,** whatever you do or see. Every second turn, each warm blob moves to the lowest rock beside it, if that's lower, and cools by a step. A tie goes to the first of north, east, south and west. Each cold blob hardens where it lies, and raises the ground. None is lost, and none appears but at a vent. When a vent pours is only tested.
- **What you see is true.** A lit cell's slope points just where its sulfur would go. A dark cell has a flame just when it has molten sulfur, and the flame gutters when any of that has fewer than two moves left. Each cell has 20 turns of day and 16 of night.
- **Memory is never secretly updated.** A turn leaves your memory of a lit cell's flame, and of a dark cell's ground, just as it was. What's in sight is taken afresh from the crater. That the memories you set out with are true is only tested.
- **Ages are exact.** A cell's age is the number of turns since you last saw what's now hidden there.
- **An action does just what it says.** A step takes you one cell that way if it's rock, even if you're hurt there, and you pack only the instrument that's there. You fall just when you step onto a dam in the dark and aren't burned. Each injury counts once, and none heals. A blocked step takes no time, and no action changes a game that's over.
- **A game ends by its rules.** You start unhurt, in cool air, with 140 turns. A third injury loses, even at the exit. Otherwise you win just when you're at the exit with every instrument, even on the last turn.
- **The colors have one meaning.** Rock, flames and pencil marks are dark on pale by day and pale on dark by night, so a remembered flame never has a live one's colors. Of those, only a flame is on blue or violet, and only a dam is on full yellow. A terminal with only 16 colors merges some of them.

### The keys
- **No key burns you until the turn counts as shown,** not even Enter. No key can make a turn count as shown. Waiting for the terminal's answer and then for the pause is only tested, and **neither can tell that you really looked at the warning.**
- **A repeated key never burns you, or trips you on a dam that's on your map.** If you repeat a step or a wait, however late, you stop short of that harm. Enter goes on anyway, but only if no other key came between. A repeat can still trip you on a dam that you haven't seen. It's proved for presses in a row, or with only p or digits between them. That it's still a repeat after Enter or another key is only tested.
- **A held key never makes you fall twice running.** Once a step has made you fall, even one that took Enter, repeating it changes nothing in the game. That's proved for presses in a row.
- **Stopping gives nothing away.** While a game is on, a step or a wait is stopped in just three cases: the heat threatens it, and it's a repeat or the turn doesn't yet count as shown; it's a repeat onto a dark dam that you remember; or it's a repeat of the step on which you fell in your latest turn.
- **t is just so many waits.** It leaves the game as single waits for the same turns would. It never takes you past the next dawn or dusk where you stand, or runs out your time. In the fourth night it takes no time. Otherwise it goes all the way, unless there's heat underfoot or the game ends. A t straight after another changes nothing in the game.
- **t hurts you only if you press it with heat underfoot,** and then only once. Even then it doesn't if your last move was a wait, or the turn doesn't yet count as shown.
- **One slip doesn't end a game.** Once you've taken a turn, it takes q and then y to give up, whatever the window's size. Only a step, a wait, t, or Enter after a stop changes that game, and never while the briefing, the question about quitting or a small window is in the way. Measuring the window is only tested.
- **Craters don't queue up.** After n or r has made a crater, no key makes another until that one counts as shown. That they work again then is only tested.

### The pencil
- **It knows only what you've seen and felt.** After a turn, the marks depend on just the old marks, where the vents are, your map, where you stand and the heat. At a creep they follow your map's slopes, every vent gets a `?`, and `!` wins where marks meet. A dark cell is marked just when it has a flame. Cool air rubs out the marks beside you if no side is hot, and your own unless there's heat underfoot. That the marks you set out with are right is only tested.
- **A flame loses its mark only by straying,** which is creeping where your map's slope didn't lead. A flame has no mark only in daylight, and only if it has just strayed or already had none. So sulfur is always marked as it's poured, and cool air never rubs out a flame's mark.
- **Looking changes nothing.** Neither p, a digit nor any key during a look ahead changes the crater, your memory or the marks. After p or a digit, Enter no longer takes a step that was stopped. Only p on the map turns the pencil on or off, so it lasts through r and n. Which marks a look ahead shows is only tested.

The proofs don't rule out a crash, or a search for a crater that's slow or never ends.

## What's checked at run time
Every crater can be crossed in time, with all the instruments and no injury. Before you're given one, a route of 70 to 100 turns is found and played through the real rules. That route is found by seeing everything, so it isn't promised that you can work it out from what you see.

## What's only tested
- That the screen tells the truth. Thirty games are played by keys, and at every turn the player's own screen is compared with a separate model: the symbol, age and color of each cell of rock, the underline over a covered dam, the heat warning by day and by night, where a repeat stops, the clock, the next creep, the advice's count of arrows, the instruments, the hearts and the ending.
- That the pencil is drawn truly. At every fifth turn of those games, and at the end, each cell with the pencil on and in a look ahead is compared with a separate model of the marks. Twelve more games compare the marks at every turn, and follow each blob to check that only strays go unmarked.
- That the screen after a t is true. At every tenth turn of the thirty games, and whenever there's heat underfoot, t is pressed in a copy of the game, and the map, the top row and the advice line are compared with the model.
- That on a terminal that answers, no lag or stall lets a key burn you before the terminal has the warning, and that its answers never count as keys or reach the shell after a quit.
- That the map can be read with 256 colors, 16 or none, and that no mark has a flame's colors in them.
- How dawn and dusk sweep across the crater, and that the top row counts down to just those that come while the game is on.
- That a seed leads to a crater, always the same one, and that its route is a shortest one.
- Which key does what, even as a capital or in pieces, that any crater's number fits beside the bottom line, and putting the terminal back.
