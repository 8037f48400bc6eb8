# Notes

## Rules that must always hold
1. I'm never burned without having felt heat one step before.
2. Sulfur creeps downhill, cools and hardens by the same rules whether I see it or not, and whatever I do.
3. What I remember of a cell stays just as I saw it until I see it again, and the cell shows exactly how many turns ago that was.
4. Daylight never shows me where the flames are now, and darkness never shows me the ground as it is now. But a lit cell's arrow stays true even where it points into the dark, so at dawn and dusk it can hint at new crust there.
5. Every crater that I'm given can be crossed in time, with all the instruments and without an injury.
6. However fast I type, I'm never burned unless that turn's heat warning was drawn first. On a terminal that answers, however slow, I'm never burned by a key that I pressed before it had that warning.
7. A held key never makes me fall on a dam that's on my map, or twice running.
8. Whether she stops depends on nothing that I couldn't see, remember or feel.
9. The pencil knows only what I've seen and felt. Two games that looked and felt the same have the same marks.
10. Every flame has a mark on it, unless it has strayed from my map's slopes since I last saw it.
11. Showing the pencil or looking ahead never changes the crater, my memory or the marks.
12. Waiting with t leaves the game just as that many single waits would.
13. t never takes me past the next dawn or dusk where I stand, or runs out my time.

## Other rules
- A day is 20 turns and a night 16. Dawn and dusk sweep from west to east, so each cell is lit or dark by itself. A game is 140 turns, and she can get out on the last one.
- She has watched from the rim for a day and a night before she sets out, so every cell starts with a real memory.
- The lake, the vents, the instruments and the exit never move, and are on her map in any light, though a flame or a dam covers a vent's symbol.
- A cell has room for one symbol, so no slope shows under a vent or a letter. Nor does a letter's underline say whether it covers a flame or a dam.
- All molten sulfur burns, and daylight hides it with its flame. It shows by day only once it has hardened.
- A tie between lowest neighbors goes to the first of north, east, south and west. Sulfur never enters the lake, and nor does she.
- Each hardened blob adds a layer of crust, which raises the ground. One layer is safe, and two or more are a dam. She can climb a dam that's lit, but falls if she steps onto one in the dark. She can stay on a dam in the dark, or step off it.
- While a game is on, the top row says "creep in 1" if the coming turn moves the sulfur, and else "creep in 2". By day the advice names the rounding for the present turn, and the briefing gives both. While marks are shown, it says that the pencil is a guess instead.
- "Now get out at X." shows only with the news that she has packed the last instrument. After that, the line is as at any other time.
- Wherever the top row says "Night 4 of 4", it leaves out "dawn here in N".
- A flame gutters when any sulfur in its cell has fewer than two moves left.
- A cell burns her if it has a flame at the start or the end of her turn, so she can't trade places with one. Heat counts the same cells, and says on how many sides they are and whether one is at her feet, but gives no direction.
- An injury doesn't stop her step, so an instrument can be snatched from a flame. A third injury loses the game, even at the exit.
- A step into the lake or the wall takes no time.
- Lit cells are pale and dark ones dim, so a remembered flame is dark on pale blue, and a live one is bright on deep blue. With 16 colors the two have one background, and differ by their ink and symbol, and so do thin crust by day and a dam by night.
- A landmark (@, X or an instrument) is underlined if the map has a flame or a dam beneath it. A flame, live or remembered, is underlined if the map has a dam beneath it.
- Where the same step or wait again might burn her, she flinches, so that holding a key can't carry her past a warning. Nothing tells a held key from a new press, so that goes for every repeat, however late. Enter then plays it, if it's the next key. It's a repeat even after a press that only closed the briefing or a question or came back from looking ahead, or that came while the window was too small.
- A repeated step onto a dark cell where her map has a dam, even under a flame or a letter, stops in the same way, with "You stop short of a dam." If the heat threatens too, its line shows instead. A first press, a lit dam and a dam that she hasn't seen don't stop her.
- A repeat of the step on which she has just fallen stops in the same way, whatever lies ahead, with "You stop after your fall." If the heat or a dam on her map stops her too, that line shows instead. She has just fallen until another turn passes, so a blocked step doesn't end that.
- A turn counts as shown a twentieth of a second after the terminal has confirmed that it got that turn's map, or after the map is sent if the terminal has never answered. Its first answer takes back a turn that the pause alone had counted. If an answer is lost, the next change to the screen asks again.
- An answer never counts as a key, even in pieces. So while one is owed, Escape waits for the next byte. If Escape is the very first thing that the terminal sends, it waits a quarter of a second.
- Keys that are typed while a quit waits for the terminal's last answers are dropped, except for Ctrl-C.
- Until a turn's map has been shown, she flinches from any step or wait that the heat threatens, and Enter leaves her flinching. So an Enter that comes too soon, and is held, takes that one step once the warning is up. Time under either page of the briefing or in a small window doesn't count as showing, but looking ahead does, since the heat line stays. What the heat doesn't threaten can be typed ahead.
- A game in progress takes q and then y to give up, in a window of any size, and r and n do nothing during it. Another q leaves the question up, and any other plain key takes it back. Ctrl-C doesn't ask.
- After n or r, more presses of either are dropped until the new crater has been shown. Other keys that pile up are played.
- t waits, all at once, for the turns that the top row gives till dusk or dawn where she stands. Heat at her sides doesn't stop her, but heat underfoot does wherever Space would flinch. With that warning already shown, its first turn burns her just when Space would. t ends a flinch, and never starts one. It counts as Space for what's a repeat, even if no turn passes.
- After t, the advice gives way to "You wait 16 turns.", with the number that passed, and any burn. In the fourth night t takes no time, and that line is "There's no time to wait for dawn." Either lasts until her next step or wait, even a blocked step, but not one that she flinches from.
- t does nothing once the game is over, or straight after another t, even one that only closed the briefing or a question, came back from looking ahead or came while the window was too small. Any other plain key makes it work again. The key help names t while a game is under way.
- A capital does what its small letter does, and is the same key for a repeat. An arrow with Shift, Alt or Ctrl is ignored.
- Digits and semicolons straight after Escape and [ or O aren't keys either, and nor is the letter that follows them. An Escape that comes 50 ms or more ahead of the rest of its arrow counts as a press of Escape too.
- The crater's number and the bottom line are both whole, with a space between them, for every seed and beside the question about quitting too.
- In a window under 80 by 24 the game waits, and only q and the answer to its question work.
- She never starts in the heat, and a crater's best route takes 70 to 100 turns.
- A cell has at most one pencil mark: ! for a flame that she saw and has tracked since, or ? where fresh sulfur may be. She keeps them from when she first watches from the rim, shown or not. Each turn, in this order:
  1. If the sulfur creeps, every mark moves one cell along the slope that her map had there before the turn, even under a vent or a letter, or stays if there's none. Then every vent gets a ?. Where marks meet, ! wins. Marks never harden.
  2. Each cell that's now dark gets ! if she sees a flame there, guttering or not, and otherwise loses its mark.
  3. From the opening position on, the four cells beside her lose their marks if no side is hot, and her own does unless there's heat underfoot, even while a side is hot. That goes for the turn that ends the game too.
- p turns the pencil on and off. It's off at first, and stays as it's set through r and n. While it's on, a lit cell shows its mark, or else its ground, and never an old flame. A mark is underlined over a dam, and a landmark in a lit cell just over a mark or a dam. Dark cells and all ages are the same either way.
- A mark never has the colors of a flame, and lit cells can still be told from dark ones, even with no colors.
- The legend names p, and names both marks while they're shown.
- A digit from 1 to 9 shows the marks that many turns from now, by step 1 alone on her present map, with the pencil on or off. Every cell is then drawn as the pencil draws a lit one, but the light, the ages, the top row and the heat line are the present's. The bottom line begins "Looking 2 turns ahead." Another such digit counts from now again, q and Ctrl-C work as ever, and any other plain key only comes back. Taking back a q comes back too.
- Neither p nor a digit takes a turn, and both work once the game is over. They end a flinch, but don't make the next repeat a first press. A mark never stops her.
- The briefing's second page is about the pencil. ? turns to it from the first, and closes it as other keys do.
