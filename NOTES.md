# Notes

## Open questions about the spec
None.

## Rules that must always hold
1. Every unit of water that enters the valley is stored, soaked up or passed downstream.
2. A bank spills only when the water stands above it, and only a neglected bank breaks.
3. A report blames a project for our losses only if the same flood, rerun without it, does us less
   damage. We hear of every project that raised or lowered them, and by how much.
4. We never give more days of work than we have, and nothing is built until its days are all given.
5. Only our own players and the facilitator decide for our village, and outsiders can't see our game.
6. A year's flood comes once, and its report never changes afterward. Our river and sacks change only
   then, and as that report says.
7. Players are told nothing of the seed but the floods that have already come.
8. A flood never takes more of our crop than that year's harvest. A report that was saved
   under the earlier rule may show more, and it and its scores stay as they are.
9. Every game and report that an older build saved still opens, and reads the same.
10. While `FACILITATOR_KEY` is set, nobody starts a game without it. The key appears in no reply, log
    or saved data.
11. A reckoning blames a village's lasting works for our losses in a year only if its replay does us
    less damage that year. We hear of every village whose works raised or lowered them, and by how
    much.
12. Asking for a reckoning changes nothing, and nothing done later changes a year's reckoning.
13. Asking for a preview changes nothing in our game, and saves no report.
14. A preview shows just the water, losses and blame that the report would, if that flood came with the
    plan as it stands.
15. A year ends only by a request that asks for nothing else.
16. If everyone's lasting works together changed our total losses, our reckoning says so, even when it
    blames nobody.

## Other rules
**Floods**
- A flood lasts seven days, and peaks on day 3, 4 or 5 at 70% to 150% of each reach's inflow. It
  depends only on the seed and the year. A game with no seed gets a random one of 10^15. Small seeds
  are allowed, so that a workshop can be replayed.
- A request to send one may have spaces in and around its `{}`, and any content type. A body of only
  spaces gets 400, and so does a `?` with nothing after it, even with an idempotency key that was used.
- Water passes every reach on the day that it enters, and never backs up. Both banks of a reach share
  one level, the highest in whole centimeters that the day's water can hold. A side with no village
  takes no water.
- Each centimeter above a bank puts a centimeter a day on its fields, until they're level with the
  river. A wetland lies in front of the bank, and fills to the river's level.
- Fields soak up 10 cm a day, and wetlands 50 cm. What's left after the seventh day counts as stored,
  and is gone by the next year.
- A bank gains one wear a year, up to 5. At 3, 4 and 5 it breaks when the water stands above 90%, 75%
  and 60% of its height. It then falls to half its height, once in a flood, and stays that low until
  it's raised. Raising a bank doesn't repair it, and one with no height can't break.
- Both banks of a reach are tried at the day's level before either breaks. The level is then found
  again, with what's left of them.
- Water that comes through a break is a spill. A broken bank is a lower bank, and water crosses it
  only when it stands above what's left.

**Losses** go by the deepest water on the fields, before that day's soaking. Each kind is rounded
down for the village as a whole.
- A village's harvest is 10 sacks a field, less a hill granary's 5%, whatever the flood. It loses 1%
  of that harvest for each centimeter, up to 100%.
- A home loses a sack for each 25 cm above 30 cm, up to 230 cm. A riverside granary loses 4 sacks for
  each home in more than 50 cm.
- A wetland's or a granary's cost in harvest is reported apart from flood losses. It's negative for a
  granary that comes back down. The project's text ends with that cost or gain, except that a report
  which was saved without the gain keeps its words.
- Fields that became wetland have no crop to lose, and sacks that were spent on carrying can't drown.
  That counts in what the wetland or the granary move saved or cost.
- A village's sacks can go below zero, and it plays on.

**Blame in a report**
- A work is new only in the year that it's built. After that it's part of the landscape, and no
  report blames or thanks it.
- Each new work is rerun alone. So two that do harm only together are both blamed in full, and of two
  that would each have done it alone, neither is. A report also gives each village's losses with no
  new works at all, so that the gap can be seen.

**Reckonings** cover years 1 to the one that's asked for. One is refused just when that year's report
would be, and in the same way.
- A village's lasting works are its raises, wetlands and granary moves that were built. Its replay is
  the game played again from year 1, under the same floods, with none of them.
- A replay builds everything else that was really built, in the same year, whoever gave the days, and
  nothing that lapsed. That includes the village's own repairs. A raise that would pass 20 m stops at
  20 m. Banks wear, break and stay low as the replay's own water decides.
- `raised_by` adds up just the years in which we lose less in a village's replay than we really did,
  and `lowered_by` just those in which we lose more. So a village can be in both, and in its own.
- `helped_by` has the days that other villages gave to our built projects, repairs included. Days that
  were taken back, or given to a project that lapsed or was canceled, don't count.
- Those lists are largest first, with ties in the reports' order, and have no entry of 0.
- `harvest_given_up` is our harvests in our own replay, less our real ones. It can be negative, and
  stays apart from flood losses.
- `who_paid` has a text for each village with lasting works by that year, even if they changed nothing.
- Real years and replays are both counted by today's crop rule, even where a saved report used the
  earlier one.
- The largest game's reckoning comes within two seconds, and doesn't hold up anyone's moves.

**Previews** are of the year that's being planned, and anyone in the game may ask as often as they like.
- With no `flood`, one sends an average flood, of 40, 60, 80, 100, 80, 60 and 40%.
- `flood` is a year from 1 to 50, and anything else gets 400, even an empty one. A flood that has come
  is the one in its report. A player who asks for any other gets 403 `not_the_facilitator`.
- As for a proposal, a 400 comes first, then an outsider's 404, `game_over`, `wrong_year` and the 403.
- The largest game's preview comes within a second.

**Projects**
- A village can plan each kind of work once a year. It can't repair a bank with no wear, raise one
  past 20 m, or give more than half of its land to wetland.
- Help needs no acceptance, and a project takes no more days than it needs. To make room for a
  helper, its village lowers its own offer.
- Days that are unused, or were given to a project that lapsed, don't carry over.

**People**
- Anyone may join. A village may have several players, and a player has one village. Using a second
  invitation moves them.
- The facilitator may act for any village, since a workshop may have one computer.
- Removing a player also withdraws the game's unused invitations. What they planned stays.
- Deleting an account deletes the games that it facilitates, for everyone, over the next few seconds.
- Once a player has lost a seat, a repeat of any of their earlier idempotency keys gets 409, and not
  the first reply.

**Starting a game**
- With no `FACILITATOR_KEY`, any member may, and a `key` is ignored, even one that isn't text.
- With one, it takes exactly that text in `key`, spaces and case included. Anything else gets 403
  `not_approved`, and saves nothing. Nothing else needs the key, even after it changes. Wrong guesses
  aren't limited.
- The key is checked after the body's fields, and before the river as a whole and any idempotency
  key. So a repeat of a request whose key has since been replaced gets 403.
- If the key is set to fewer than 16 characters, or is empty, the server says so and stops before it
  opens its data.

**Titles and names**
- A title has 1 to 100 characters, and none that's refused inside a village's name: control
  characters, line breaks and marks that change the text's direction. Spaces at its ends are kept.
- A game that was saved with such a character keeps its title, and plays on.
- Two villages' names can't differ only in case, or in how an accent was typed. Names that only look
  alike are allowed, since the facilitator chooses them all.
- In that check, I, ı, İ and i are one letter, even with an accent, or with the dot typed as a separate
  mark. A game that was saved with such a pair plays on, and they stay two villages.

**Sizes**
- A game lasts up to 50 years, and has up to 12 reaches, at least two villages with different names,
  and up to 200 players and unused invitations.
- A member facilitates up to 100 games, and plays in up to 100.
