# Notes

## Open questions about the spec
- **May anyone who can reach the server start games?** We allow it. One account can store hundreds
  of megabytes on disk and tens in memory, and one address can open 600 accounts an hour, so a
  stranger could fill a public server. The alternative is for the agency to approve facilitators.
- **Is a work "new" only in the year that it's built?** We take it so. A bank that was raised last
  year is part of the landscape, and is neither blamed nor thanked for this year's flood.
- **Who is blamed when two works do harm only together, or when either would have done it alone?**
  Each work is rerun alone, as the spec says. So in the first case both are blamed in full, and in
  the second neither is. The report also gives each village's losses with no new works at all, so
  that the gap can be seen.
- **Does water that comes through a break count as a spill?** We take it so. A broken bank is a
  lower bank, and water crosses it only when it stands above what's left.
- **May the facilitator act for a village?** We allow it, since a workshop may have one computer.
- **Should a seed that's easy to guess be refused?** We accept any, so that a workshop can be
  replayed. But reports show each flood, so any player can try small seeds in games of their own
  until one fits, and then knows the floods to come. Finding 2027 takes about a second. A random
  seed is one of 10^15.
- **Should names that only look alike be refused?** We only refuse those that differ in case, or in
  how an accent was typed. So a facilitator can give a village a name of invisible characters, or two
  villages names that differ by one. Some scripts need such characters.

## Rules that must always hold
1. Every unit of water that enters the valley is stored, soaked up or passed downstream.
2. A bank spills only when the water stands above it, and only a neglected bank breaks.
3. A project is blamed for our losses only if the same flood, rerun without it, does us less damage.
   We hear of every project that raised or lowered them, and by how much.
4. We never give more days of work than we have, and nothing is built until its days are all given.
5. Only our own players and the facilitator decide for our village, and outsiders can't see our game.
6. A year's flood comes once, and its report never changes afterward. Our river and sacks change only
   then, and as that report says.
7. Players are told nothing of the seed but the floods that have already come.
8. A flood never takes more of our crop than that year's harvest. A report that was saved
   under the earlier rule may show more, and it and its scores stay as they are.
9. Every game and report that an older build saved still opens, and reads the same.

## Other rules
**Floods**
- A flood lasts seven days, and peaks on day 3, 4 or 5 at 70% to 150% of each reach's inflow. It
  depends only on the seed and the year. A game with no seed gets a random one.
- Water passes every reach on the day that it enters, and never backs up. Both banks of a reach share
  one level, the highest in whole centimeters that the day's water can hold. A side with no village
  takes no water.
- Each centimeter above a bank puts a centimeter a day on its fields, until they're level with the
  river. A wetland lies in front of the bank, and fills to the river's level.
- Fields soak up 10 cm a day, and wetlands 50 cm. What's left after the seventh day counts as stored,
  and is gone by the next year.
- A bank gains one wear a year, up to 5. At 3, 4 and 5 it breaks when the water stands above 90%, 75%
  and 60% of its height. It then falls to half its height, once in a flood, and stays that low until
  it's raised. Raising a bank doesn't repair it, and one with no height can't break.
- Both banks of a reach are tried at the day's level before either breaks. The level is then found
  again, with what's left of them.

**Losses** go by the deepest water on the fields, before that day's soaking. Each kind is rounded
down for the village as a whole.
- A village's harvest is 10 sacks a field, less a hill granary's 5%, whatever the flood. It loses 1%
  of that harvest for each centimeter, up to 100%.
- A home loses a sack for each 25 cm above 30 cm, up to 230 cm. A riverside granary loses 4 sacks for
  each home in more than 50 cm.
- A wetland's or a granary's cost in harvest is reported apart from flood losses. It's negative for a
  granary that comes back down.
- Fields that became wetland have no crop to lose, and sacks that were spent on carrying can't drown.
  That counts in what the wetland or the granary move saved or cost.
- A village's sacks can go below zero, and it plays on.

**Projects**
- A village can plan each kind of work once a year. It can't repair a bank with no wear, raise one
  past 20 m, or give more than half of its land to wetland.
- Help needs no acceptance, and a project takes no more days than it needs. To make room for a
  helper, its village lowers its own offer.
- Days that are unused, or were given to a project that lapsed, don't carry over.

**People**
- Anyone may join and start games. A village may have several players, and a player has one village.
  Using a second invitation moves them.
- Removing a player also withdraws the game's unused invitations. What they planned stays.
- Deleting an account deletes the games that it facilitates, for everyone, over the next few seconds.
- Once a player has lost a seat, a repeat of any of their earlier idempotency keys gets 409, and not
  the first reply.

**Titles**
- A title has 1 to 100 characters, and none that's refused inside a village's name: control
  characters, line breaks and marks that change the text's direction. Spaces at its ends are kept.
- A game that was saved with such a character keeps its title, and plays on.

**Sizes**
- A game lasts up to 50 years, and has up to 12 reaches, at least two villages with different names,
  and up to 200 players and unused invitations.
- A member facilitates up to 100 games, and plays in up to 100.
