# Blue Fire, Gray Ground

This is a turn-based game for the terminal. You are a volcano researcher, and you have 140 turns to fetch five instruments from a crater of burning sulfur and get out. Daylight shows the ground but hides the flames, and darkness shows the flames but hides the ground. So half of what you see is always a memory, and the sulfur has kept moving since you saw it.

## Building and running it
You need the Stet toolchain, and a UTF-8 terminal of at least 80 by 24. The game looks best with 256 colors or more.

    stet build            # builds tmp/main
    tmp/main              # plays a random crater
    tmp/main --seed 12    # plays crater 12

A crater's number is in the bottom right corner of the screen, and the same number always gives the same crater. To check the program, run `stet prove --thorough` and then `stet test --thorough --scripts`.

## How to play
You are `@`. Walk onto each of the instruments, `S`, `T`, `G`, `M` and `C`, and then to the exit at `X`. Each step or wait takes one turn, and the lake (`~`) and the crater's wall block your way. Three injuries end the trip. Time runs out when the fifth dawn reaches the west rim, before the exit sees it.

**Sulfur** pours from the vents (`Ω`), and every second turn it creeps one cell downhill, along the arrows. Its flame (`▲`) burns you if you meet it. As it cools, it gutters (`▴`) and then hardens. Where the crust builds up, it makes a dam (`⇒`), which turns later flows aside. You can climb a dam in the light, but you fall if you step onto one in the dark.

**Day and night** last 20 turns and 16, and both sweep across the crater from west to east. Lit cells are pale, and dark ones are dim. The small number in a cell says how many turns ago you saw what's now hidden there. By day a hollow shape such as `▷` is a flame that you remember from last night, and you have to work out where it has got to. It has moved half its age in arrows, rounded up when the top row says "creep in 2", and down when it says "creep in 1".

**Heat** warns you of a flame that's one step away. It tells you how many sides are hot, and whether it's safe to stay, but it doesn't say which side.

| Key | What it does |
|-|-|
| Arrows, WASD or HJKL | You take a step. |
| Space or `.` | You wait one turn. |
| `t` | You wait until dawn or dusk. |
| Enter | You go on after a stop. |
| `p` | It shows or hides your pencil marks. |
| `1` to `9` | You look that many turns ahead. |
| `?` | It shows the rules, and a second `?` shows the pencil's. |
| `r` or `n` | Before your first turn or after a game, `r` plays the same crater again, and `n` plays a new one. |
| `q` | It quits. During a game it asks first, and `y` confirms. |

Caps Lock makes no difference. Ctrl-C quits without asking, and Ctrl-Z suspends the game.

### Stops
A terminal can't say whether a key is held, so the game is careful of any repeat. You stop short if you repeat a key where that might burn you, or trip you on a dam that's on your map, or if you repeat the step on which you've just fallen. Enter then takes the step anyway. Where the heat threatens, you also flinch at any key, even Enter, that comes before the turn's warning has been drawn.

To know when that is, the game asks the terminal to confirm that it got each turn's screen, as xterm and most others will. The warning counts as drawn a twentieth of a second after the answer, however slow the terminal or the connection.

### Waiting for dawn or dusk
`t` waits until the light changes where you stand, which is the number of turns that the top row gives. They pass at once, each as an ordinary wait, and the advice line then says how many there were. Heat at your sides doesn't disturb you, but `t` stops early at heat underfoot, so that you see the warning before a flame reaches you. If that warning is already up, its first turn burns you just when Space would, and otherwise no turn passes.

In the fourth night there's no time to wait for dawn, so `t` takes none. A `t` straight after another does nothing, so that holding it can't spend the trip. Press any other key between them, such as Enter.

### The pencil
The pencil counts the arrows for you, and `p` shows or hides its marks in the lit cells. A `!` is a flame that you saw and have tracked since, and a `?` is where fresh sulfur may be. Marks creep along the slopes on your map, and every vent gets a `?` at each creep. Darkness puts them right, and cool air rubs out those under and beside you. A digit from 1 to 9 shows every cell's mark as it would be that many turns from now. Neither `p` nor a digit takes a turn. The marks are a guess, and only the heat is certain.

## An opening on crater 0
Run `tmp/main --seed 0`, and press these keys one at a time.

| Press | What happens | The screen says | Turns left |
|-|-|-|-|
| Enter | The briefing closes. You're on the west rim, just after dawn. | "Cool air. No step can burn you." | 140 |
| `d` `s` `s` `s` | You walk east and then south, until an old flame (`▷`) is just below you. | "Cool air. No step can burn you." | 136 |
| `d` | You step east, beside sulfur that the daylight hides. | "HEAT on 1 side." | 135 |
| `d` | It's the same key again, so you stop. | "You flinch from the heat." | 135 |
| Enter | The old flames were to the south, so you go on east, and aren't hurt. | "The flames are a memory." | 134 |
| `w` `w` | You walk north to the `T`, and its letter in the top row becomes `✓`. | "You pack the thermocouple." | 132 |
| `t` | Dusk reaches you, and the top row says "Night 1 of 4". | "You wait 9 turns." | 123 |
| `q` | The game asks before it quits, and `y` ends it. | "Give up this game?" | 123 |

## What's proved
The compiler proves these rules of the game's state, for every crater and every key. Two jobs around them are only tested: drawing that state on the screen, with its warnings, ages, colors and words, and seeing that each key sets off its own rule and nothing more. Keys with Ctrl or Alt, and arrows with Shift, don't count as keys here, and Ctrl-C always quits.

### The crater and the trip
- **Heat comes first.** You're burned only by meeting a flame, and you felt heat before that step or wait. There are no false alarms, and the number of hot sides is exact. The only injury without heat is a fall on a dam in the dark.
- **Sulfur follows one set of rules,** whatever you do or see. Every second turn, each warm blob moves to the lowest rock beside it, if that's lower, and cools by a step. A tie goes to the first of north, east, south and west. Each cold blob hardens where it lies, and raises the ground. None is lost, and none appears but at a vent. When a vent pours is only tested.
- **What you see is true.** A lit cell's slope points just where its sulfur would go. A dark cell has a flame just when it has molten sulfur, and the flame gutters when any of that has fewer than two moves left. Each cell has 20 turns of day and 16 of night.
- **Memory is never secretly updated.** A turn leaves your memory of a lit cell's flame, and of a dark cell's ground, just as it was. What's in sight is taken afresh from the crater. That the memories you set out with are true is only tested.
- **Ages are exact.** A cell's age is the number of turns since you last saw what's now hidden there.
- **An action does just what it says.** A step takes you one cell that way if it's rock, even if you're hurt there, and you pack only the instrument that's there. You fall just when you step onto a dam in the dark and aren't burned. Each injury counts once, and none heals. A blocked step takes no time, and no action changes a game that's over.
- **A game ends by its rules.** You start unhurt, in cool air, with 140 turns. A third injury loses, even at the exit. Otherwise you win just when you're at the exit with every instrument, even on the last turn.
- **The colors have one meaning.** Rock, flames and pencil marks are dark on pale by day and pale on dark by night, so a remembered flame never has a live one's colors. Of those, only a flame is on blue or violet, and only a dam is on full yellow.

### The keys
- **No key burns you until the turn counts as shown,** not even Enter. No key can make a turn count as shown. Waiting for the terminal's answer and then for the pause is only tested.
- **A repeated key never burns you, or trips you on a dam that's on your map.** If you repeat a step or a wait, however late, you stop short of that harm. Enter goes on anyway, but only if no other key came between. This is proved for presses in a row, or with only p or digits between them. That it's still a repeat after Enter or another key is only tested.
- **A held key never makes you fall twice running.** Once a step has made you fall, even one that took Enter, repeating it changes nothing in the game. That's proved for presses in a row.
- **Stopping gives nothing away.** While a game is on, a step or a wait is stopped in just three cases: the heat threatens it, and it's a repeat or the turn doesn't yet count as shown; it's a repeat onto a dark dam that you remember; or it's a repeat of the step on which you fell in your latest turn.
- **t is just so many waits.** It leaves the game as single waits for the same turns would. It never takes you past the next dawn or dusk where you stand, or runs out your time. In the fourth night it takes no time. Otherwise it goes all the way, unless there's heat underfoot or the game ends. A t straight after another changes nothing in the game.
- **t hurts you only if you press it with heat underfoot,** and then only once. Even then it doesn't if your last move was a wait, or the turn doesn't yet count as shown.
- **One slip doesn't end a game.** Once you've taken a turn, it takes q and then y to give up, whatever the window's size. Only a step, a wait, t, or Enter after a stop changes that game, and never while the briefing, the question about quitting or a small window is in the way. Measuring the window is only tested.
- **Craters don't queue up.** After n or r has made a crater, no key makes another until that one counts as shown. That they work again then is only tested.

### The pencil
- **It knows only what you've seen and felt.** After a turn, the marks depend on just the old marks, where the vents are, your map, where you stand and the heat. At a creep they follow your map's slopes, every vent gets a `?`, and `!` wins where marks meet. A dark cell is marked just when it has a flame. Cool air rubs out the marks beside you if no side is hot, and your own unless there's heat underfoot. That the marks you set out with are right is only tested.
- **A flame loses its mark only by straying,** which is creeping where your map's slope didn't lead. A flame has no mark only in daylight, and only if it has just strayed or already had none. So sulfur is always marked as it's poured, and cool air never rubs out a flame's mark.
- **Looking changes nothing.** Neither p, a digit nor any key during a look ahead changes the crater, your memory or the marks. After p or a digit, Enter no longer takes a step that was stopped. Only p on the map turns the pencil on or off, so it lasts through r and n. Which marks a look ahead shows is only tested.

## What's checked at run time
Every crater can be crossed in time, with all the instruments and no injury. Before you're given one, a route of 70 to 100 turns is found and played through the real rules.

## What's only tested
- The screen tells the truth. Thirty games are played by keys, and at every turn the player's own screen is compared with a separate model. That covers the symbol, age and color of each cell of rock, the underline over a covered dam, the heat warning by day and by night, where a repeat stops, the clock, the next creep, the advice's count of arrows, the instruments, the hearts and the ending.
- The pencil is drawn truly. At every fifth turn of those games, and at the end, each cell with the pencil on and in a look ahead is compared with a separate model of the marks. Twelve more games compare the marks at every turn, and follow each blob to check that only strays go unmarked.
- The screen after a t is true. At every tenth turn of the thirty games, and whenever there's heat underfoot, t is pressed in a copy of the game, and the map, the top row and the advice line are compared with the model.
- On a terminal that answers, no lag or stall lets a key burn you before the terminal has the warning. Its answers never count as keys, even in pieces, and don't reach the shell after a quit or Ctrl-Z.
- The map can be read with 256 colors, 16 or none, and no mark has a flame's colors in them.
- Dawn and dusk sweep across the crater, and the top row counts down to just those that come while the game is on.
- A seed leads to a crater, always the same one, and its route is a shortest one.
- Each key does what it should, even as a capital, and an arrow that arrives in pieces still walks its own way.
- Any crater's number fits beside the bottom line, the terminal is put back at the end, and the opening above runs as shown.

## Limits
### In the game
- **A crater's route is found by seeing everything,** so it isn't promised that you can work it out from what you see.
- **t can leave you with no safe move,** though that's rare. It may stop where staying and every step would burn you.
- **A repeated key can still trip you** on a dam that you haven't seen.
- **Many pencil marks have no flame,** since vents rest and marks never harden.
- **The pencil can miss a flame** that creeps from a dark cell into a lit one, at the edge of dawn or dusk, if crust that you haven't seen has changed the dark cell's slope. The mark follows the old arrow, and the flame goes another way. That flame can then go unmarked, wherever it creeps, until darkness shows it again.
- **A look ahead can miss more,** since it uses your old slopes all through the dark, and knows nothing of crust that has yet to harden. A look ahead of 9 turns misses about one flame in nine.
- **The proofs don't rule out a crash,** or a search for a crater that's slow or never ends.

### With slow or silent terminals
- **The game can't tell that you really looked at a warning,** but only that the terminal got it.
- **On a terminal that has never answered, there's only the pause** of a twentieth of a second, from when the screen is sent. So if such a terminal is slow or has stalled, a key can burn you before the warning appears. The first request goes out ahead of the briefing.
- **A terminal that has answered, and then stops for good,** looks just like a slow one. It leaves you flinching wherever the heat threatens, and a quit waits until Ctrl-C.
- **A quit waits for the answers that are still to come,** so that none reaches your shell. It waits for as long as that takes, or until Ctrl-C. Ctrl-C and Ctrl-Z wait for them too, but for a second and a half at most. A terminal that has never answered is waited for only in the program's first second and a half. An answer that's later than those limits can reach the shell.
- **A terminal's very first answer can be mistaken for Escape,** if its first byte comes well ahead of the rest.

### With keys
- **A letter straight after Escape and `[` or `O` never counts as a letter key,** however late it comes. That's so that an arrow can arrive in pieces, as it may over a slow connection.
- **A paste that never ends swallows every key,** even Ctrl-C.

### With few colors
- **A terminal with only 16 colors merges some of them.** A live flame and an old one then have one background, and differ by their ink and symbol. So do thin crust by day and a dam by night.
- **With 16 colors or none, an old flame doesn't show that it was guttering.**
- **With no colors, the lake looks the same lit and dark.**
