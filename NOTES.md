# Notes

## Open questions about the spec
The spec is a short brief. These are the readings that were chosen.

- **What does hidden ground cost her?** The spec gives no danger for the night. Here she can climb a dam that she sees, but falls on one in the dark.
- **Is molten sulfur visible by day?** No. All molten sulfur burns, and daylight hides it with its flame. It shows only once it has hardened.
- **Does heat say where the flame is?** No, only on how many sides, and whether it's at her feet. A direction would make last night's memory needless.

## Rules that must always hold
1. I'm never burned without having felt heat one step before.
2. Sulfur creeps downhill, cools and hardens by the same rules whether I see it or not, and whatever I do.
3. What I remember of a cell stays just as I saw it until I see it again, and the cell shows exactly how many turns ago that was.
4. Daylight never shows me where the flames are now, and darkness never shows me the ground as it is now.
5. Every crater that I'm given can be crossed in time, with all the instruments and without an injury.
