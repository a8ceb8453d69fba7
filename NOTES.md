# Notes

## Open questions about the spec
None.

## Rules that must always hold
1. Every unit of water that enters the valley is stored, soaked up or passed downstream.
2. A bank spills only when the water stands above it, and only a neglected bank breaks.
3. A report blames a project for our losses only if the same flood, rerun without it, does us less
   damage. We hear of every project that raised or lowered them, and by how much.
4. We never give more days of work than we have, and nothing is built until its days are all given.
5. Only our own players and the facilitator decide for our village, and outsiders can't see our game.
6. A year's flood comes once, and only by a request that asks for nothing else. Its report never
   changes afterward. Our river and sacks change only then, and as that report says.
7. Players are told nothing of the seed but the floods that have already come.
8. A flood never takes more of our crop than that year's harvest.
9. Every game and report that an older build saved still opens, and reads the same, even if it was
   made under an earlier rule.
10. While `FACILITATOR_KEY` is set, nobody starts a game without it. The key appears in no reply, log
    or saved data.
11. A reckoning blames a village's lasting works for our losses in a year only if its replay does us
    less damage that year. We hear of every village whose works raised or lowered them, and by how
    much. If everyone's lasting works together changed our total losses, we hear that too, even when
    nobody is blamed.
12. Asking for a preview or a reckoning changes nothing in our game, and saves nothing.
13. Nothing done later changes a year's reckoning.
14. A preview shows just the water, losses and blame that the report would, if that flood came with the
    plan as it stands.

## Other rules
These are the ones that neither SPEC.md nor README.md gives.

**Floods**
- A flood lasts seven days, and peaks on day 3, 4 or 5. It depends only on the seed and the year. A
  game with no seed gets a random one of 10^15.
- A request to send one may have spaces in and around its `{}`, and any content type. A body of only
  spaces gets 400, and so does a `?` with nothing after it, even with an idempotency key that was used.
- Water passes every reach on the day that it enters, and never backs up. Both banks of a reach share
  one level, the highest in whole centimeters that the day's water can hold. A side with no village
  takes no water.
- Each centimeter above a bank puts a centimeter a day on its fields, until they're level with the
  river. A wetland lies in front of the bank, and fills to the river's level.
- Fields soak up 10 cm a day, and wetlands 50 cm. What's left after the seventh day counts as stored,
  and is gone by the next year.
- A bank gains one wear a year, up to 5. At 3, 4 and 5 it breaks when the water stands above 90%, 75%
  and 60% of its height. It then falls to half its height, once in a flood, and stays that low until
  it's raised. Raising a bank doesn't repair it, and one with no height can't break.
- Both banks of a reach are tried at the day's level before either breaks. The level is then found
  again, with what's left of them.
- Water that comes through a break is a spill. A broken bank is a lower bank, and water crosses it
  only when it stands above what's left.

**Losses** go by the deepest water on the fields, before that day's soaking. Each kind is rounded
down for the village as a whole.
- A field grows 10 sacks a year, whatever the flood.
- A home loses a sack for each 25 cm above 30 cm, up to 230 cm. A riverside granary loses 4 sacks for
  each home in more than 50 cm.
- A wetland's or a granary's cost in harvest is reported apart from flood losses. It's negative for a
  granary that comes back down. The project's text ends with that cost or gain.
- Fields that became wetland have no crop to lose, and sacks that were spent on carrying can't drown.
  That counts in what the wetland or the granary move saved or cost.
- A village's sacks can go below zero, and it plays on.

**Reports**
- Each new work is rerun alone. So two that do harm only together are both blamed in full, and of two
  that would each have done it alone, neither is. A report also gives each village's losses with no
  new works at all, so that the gap can be seen.
- No sentence mentions a project that lapsed, or a helper who took days back from it.

**Reckonings**
- One is refused just when that year's report would be, and in the same way.
- A replay builds each work that it keeps in the year that it was really built, whoever gave the days,
  and nothing that lapsed. A raise that would pass 20 m stops at 20 m. Banks wear, break and stay low
  as the replay's own water decides.
- `helped_by` counts repairs too, but not days that were taken back.
- A village's lists are largest first, with ties in the reports' order, and have no entry of 0.
- `harvest_given_up` is our harvests in our own replay, less our real ones. It can be negative, and
  stays apart from flood losses.
- `who_paid` has a text for each village with lasting works by that year, even if they changed nothing.

**Previews**
- Only the year that's being planned can be previewed, as often as anyone in the game likes.
- A `flood` that isn't one of the game's years gets 400, even an empty one. A flood that has come is
  the one in its report.
- As for a proposal, a 400 comes first, then an outsider's 404, `game_over`, `wrong_year` and the 403.

**Projects**
- A village can plan each kind of work once a year. It can't repair a bank with no wear, raise one
  past 20 m, or give more than half of its land to wetland.
- Help needs no acceptance, and a project takes no more days than it needs. To make room for a
  helper, its village lowers its own offer.
- Days that are unused, or were given to a project that lapsed, don't carry over.

**People**
- A village may have several players, and a player has one village. A second invitation moves them.
- Removing a player also withdraws the game's unused invitations. Leaving doesn't, and nor does trying
  to remove a player who has left, which gets 404. What a player planned stays with its village.
- Deleting an account deletes the games that it facilitates, for everyone, over the next few seconds.
- Once a player has lost a seat, a repeat of any of their earlier idempotency keys gets 409, and not
  the first reply.

**The key**
- With no `FACILITATOR_KEY`, a `key` is ignored, even one that isn't text.
- Wrong guesses aren't limited.
- The key is checked after the body's fields, and before the river as a whole and any idempotency
  key. So a repeat of a request whose key has since been replaced gets 403.
- A server whose key is too short says so, and stops before it opens its data.

**Titles and names**
- A title has 1 to 100 characters, and none that's refused inside a village's name: control
  characters, line breaks and marks that change the text's direction. Spaces at its ends are kept.
- The four I's count as one letter even under an accent, or with İ's dot typed as a separate mark.
- A name that's no village's gets 400 `no_such_village`, but a player's 403 comes first, and then the
  404 of an offer to a project that doesn't exist.

**Sizes**
- A game lasts up to 50 years, and has up to 12 reaches, at least two villages, and up to 200
  players and unused invitations.
- A member facilitates up to 100 games, and plays in up to 100.
