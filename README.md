# Blue Fire, Gray Ground

A turn-based game for the terminal. Fetch five instruments from a sulfur crater, and get out before the fifth dawn. Daylight shows the ground but hides the flames, and darkness shows the flames but hides the ground. So half of every cell is a memory, and the small number in the cell says how many turns old it is.

    stet build            # builds tmp/main
    tmp/main              # plays a random crater
    tmp/main --seed 12    # plays crater 12. A crater's number is in the corner of the screen

It needs a UTF-8 terminal of at least 80 by 24, and looks best with 256 colors or more. Arrows, WASD or HJKL walk, Space waits, ? shows the rules, and q quits. After a game, r plays the same crater again, and n a new one.

Sulfur creeps one cell along the arrows every second turn, so by day you have to work out where last night's flames have got to. It hardens into dams, which turn later flows aside and trip you in the dark. Heat warns you of a flame one step away, but doesn't say on which side. Three injuries end the trip.

## What's proved
- **Heat comes first.** You're burned only by meeting a flame, and you felt heat before that step or wait. There are no false alarms, and the number of hot sides is exact. The only injury without heat is a fall on a dam in the dark.
- **Sulfur follows one set of rules.** At each creep, each warm blob moves to its lowest neighbor, if one is lower, and cools by a step, and each cold one hardens where it lies. None is lost, and none appears but at a vent. A turn does the same to the crater whatever you do or see.
- **Memory is never secretly updated.** A turn leaves your memory of a lit cell's flame, and of a dark cell's ground, just as it was, along with the time that you saw it. The other half of each cell is taken afresh from the crater, with the present time.

## What's checked at run time
Every crater can be crossed in time, with all the instruments and no injury. Before you're given one, a route is found and played through the real rules. That route is found by seeing everything, so it isn't promised that you can work it out from what you see.

## What's only tested
- That the screen tells the truth: the symbol and age in each cell, and the line about heat. These are compared with a separate model of the sulfur at every turn of a dozen games.
- The pace of the creep, the height of a dam, when vents pour, when flames gutter, which way a tie between slopes goes, and the hours of day and night.
- That a seed leads to a crater, and always the same one.
- Falls, winning and losing, the keys, the colors, and putting the terminal back.
