# Notes

## Open questions about the spec
- **Is a work "new" only in the year that it's built?** We take it so. A bank that was raised last
  year is part of the landscape, and is neither blamed nor thanked for this year's flood.
- **Who is blamed when two works do harm only together, or when either would have done it alone?**
  Each work is rerun alone, as the spec says. So in the first case both are blamed in full, and in
  the second neither is. The report also gives each village's losses with no new works at all, so
  that the gap can be seen.
- **Does water that comes through a break count as a spill?** We take it so. A broken bank is a
  lower bank, and water crosses it only when it stands above what's left.
- **May the facilitator act for a village?** We allow it, since a workshop may have one computer.

## Rules that must always hold
1. Every unit of water that enters the valley is stored, soaked up or passed downstream.
2. A bank spills only when the water stands above it, and only a neglected bank breaks.
3. A project is blamed for our losses only if the same flood, rerun without it, does us less damage.
4. We never give more days of work than we have, and nothing is built until its days are all given.
5. Only our own players and the facilitator decide for our village, and outsiders can't see our game.
6. A year's flood comes once, and its report never changes afterward.
