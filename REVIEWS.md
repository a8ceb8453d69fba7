# Reviews

## 2027-01-08, of 362e5c0
**No bug found.** All of this was tried on the built server:
- 387 drawn games, 7,689 years in all, with values at their limits. Their water, losses, blame and
  scores, in previews, reports and 1,063 reckonings, matched a separate model. Each year's report
  equaled its preview. README.md's examples give what it says.
- Odd names, bodies, years and queries. Every game route as a stranger, an outsider and a player.
  Repeats, deleted accounts, names that are used again, and wrong keys.
- Races for one invitation, for the same days and for one flood. Eight kills during play lost none of
  1,585 reports. Data files that were cut short, removed or changed gave the right reports, a refusal
  to start or a 500, and never a wrong report.
- Games that the first finished build (bdfe030) saved read the same, and can be previewed, reckoned
  and played on.
- The largest game, in 96 MB. A preview took at most 13 ms and the reckoning 31 ms, and a move took at
  most 6 ms during 200 reckonings. Of 600 previews, 200 at a time, 384 were held off with 503.

### For the owner to decide
These follow the written rules, but could hurt someone. The first matters most.
1. **A village can be harmed, and hear nobody named.** Use seed 7 and README.md's first reach. Below it
   put Lowfield alone, with no inflow, `bank_height` 194, `bank_wear` 3 and `homes` 0. Upton and Ferry
   both raise their banks, and Lowfield loses 200 sacks in place of 172. Either raise would have done
   that, so the report blames neither, though it gives the 172. The reckoning doesn't even do that, and
   says "There's nothing to tell about Lowfield so far."
2. **Players can't preview a flood that hasn't come,** though the ticket lets everyone choose any
   `flood`. They get 403. This is the open question in NOTES.md, and rule 7 needs the refusal.
3. **A project that was only being tried can be built.** A preview shows only what's in the real plan.
   Upton proposes a wetland and then takes back all its days, without canceling. Ferry gives the 20
   days, and Upton loses three fields for good.
4. **The sentences on a change of harvest can mislead.** A granary that comes down gains Upton 10 sacks
   of harvest and loses it 2 more to the flood, but `who_paid` tells only of the 2. Under a flood that
   drowns everything, a wetland "saved Upton 30 sacks", which are just the 30 that it no longer grows.
5. **A misspelled query gives the average flood,** with no warning, as `?Flood=1` does. A misspelled
   field in a body gets 400.
6. **A player who leaves just before being removed keeps any spare code.** The removal gets 404 and
   withdraws nothing, and they can take that seat, even at another village.
7. **Guessing.** Of seeds 0 to 99, only 7 gives seed 7's first flood, so one report gives a small seed
   away. One member sent 3,000 wrong facilitator's keys in half a second, and wasn't slowed.
