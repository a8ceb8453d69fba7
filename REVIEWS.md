# Reviews

## 2027-01-08, of 362e5c0
**No bug found.** All of this was tried on the built server:
- 387 drawn games, 7,689 years in all, with values at their limits. Their water, losses, blame and
  scores, in previews, reports and 1,063 reckonings, matched a separate model. Each year's report
  equaled its preview. README.md's examples give what it says.
- Odd names, bodies, years and queries. Every game route as a stranger, an outsider and a player.
  Repeats, deleted accounts, names that are used again, and wrong keys.
- Races for one invitation, for the same days and for one flood. Eight kills during play lost none of
  1,585 reports. Data files that were cut short, removed or changed gave the right reports, a refusal
  to start or a 500, and never a wrong report.
- Games that the first finished build (bdfe030) saved read the same, and can be previewed, reckoned
  and played on.
- The largest game, in 96 MB. A preview took at most 13 ms and the reckoning 31 ms, and a move took at
  most 6 ms during 200 reckonings. Of 600 previews, 200 at a time, 384 were held off with 503.

### For the owner to decide
These follow the written rules, but could hurt someone. The first matters most.
1. **A village can be harmed, and hear nobody named.** Use seed 7 and README.md's first reach. Below it
   put Lowfield alone, with no inflow, `bank_height` 194, `bank_wear` 3 and `homes` 0. Upton and Ferry
   both raise their banks, and Lowfield loses 200 sacks in place of 172. Either raise would have done
   that, so the report blames neither, though it gives the 172. The reckoning doesn't even do that, and
   says "There's nothing to tell about Lowfield so far."
2. **Players can't preview a flood that hasn't come,** though the ticket lets everyone choose any
   `flood`. They get 403. This is the open question in NOTES.md, and rule 7 needs the refusal.
3. **A project that was only being tried can be built.** A preview shows only what's in the real plan.
   Upton proposes a wetland and then takes back all its days, without canceling. Ferry gives the 20
   days, and Upton loses three fields for good.
4. **The sentences on a change of harvest can mislead.** A granary that comes down gains Upton 10 sacks
   of harvest and loses it 2 more to the flood, but `who_paid` tells only of the 2. Under a flood that
   drowns everything, a wetland "saved Upton 30 sacks", which are just the 30 that it no longer grows.
5. **A misspelled query gives the average flood,** with no warning, as `?Flood=1` does. A misspelled
   field in a body gets 400.
6. **A player who leaves just before being removed keeps any spare code.** The removal gets 404 and
   withdraws nothing, and they can take that seat, even at another village.
7. **Guessing.** Of seeds 0 to 99, only 7 gives seed 7's first flood, so one report gives a small seed
   away. One member sent 3,000 wrong facilitator's keys in half a second, and wasn't slowed.

## 2027-01-08, of b3030e3
**One small bug.** This review looked where the one above didn't, on the built server.

### The bug
**Two Turkish names that differ only in case are both accepted.**
- Input: `POST /games` with `{"title": "t", "river": {"reaches": [{"inflow": 4000, "villages":
  [{"name": "Işık", "side": "left"}, {"name": "IŞIK", "side": "right"}]}]}}`, or with `İpek` and `ipek`.
- Right answer: 400 `repeated_name`, as `Upton` and `UPTON` get. NOTES.md says that two villages' names
  can't differ only in case, and `IŞIK` is `Işık` in capitals.
- The program answered 201, and started a game with both. Little harm follows, since the facilitator
  chooses the names.

### What else was tried
- The sentences. In 200 drawn games of 12 years, 29,575 texts of reports and reckonings agreed with
  the numbers beside them. `possible_works` agreed with what a proposal then got.
- The limits of 200 places and 100 games, passed by 16 callers at once, and the limit of 100 seats.
  Deleting a full game, and kills while a deleted account's 99 games were being removed.
- 300 races between an offer and its player's removal. The offer counted just when it was accepted,
  and a repeat never showed the first reply.
- Upgrading 1,600 reports from bdfe030 and from a804fc4. The move to disk was also killed in 14 trials,
  and stopped by a limit on file size. Every game and report then read the same.
- A second server on the same data, data behind a link, and data that was moved, removed or replaced
  while in use. Copies taken during play, half-restored backups, and a flood that couldn't be written.
  Each gave the right reports, a 503 or 507, or a refusal to start. None gave a wrong report.
- Three of the largest games at once in 96 MB, with every village helping every project in two of the
  years. Floods took at most 73 ms, and their repeats and reports were the same, byte for byte.
- 16 odd facilitator's keys, and broken bodies that held the key. None let a caller in without it.
  Names in several scripts, odd methods and paths, and 20,000 previews in a row.

### For the owner to decide
The seven points above still stand. These also follow the written rules.
1. **A flood can be sent by someone who meant to try one.** `POST /games/:id/years/2/flood` with
   `{"preview": true}` gets 201, and ends the year for good. So does `?flood=1` on that route, which
   sends the year's own flood. A proposal with an unknown field gets 400.
2. **A player can be told that their own village isn't theirs.** `Bélé` with its accents typed as
   separate marks counts as the same name when a game starts, but not in a proposal. There its own
   player gets 403 `not_your_village`, and the facilitator gets 400 `no_such_village`.
3. **A helper can sink a project at the last moment, unnamed.** Ferry gives all 25 days to Upton's
   raise, and takes one back just before the flood. The raise lapses, and neither `who_paid` nor Upton's
   `story` mentions it. It's only in `lapsed`, which shows Ferry giving 24 days.
4. **In 96 MB, logins fail before the store is full.** With 5,100 games of the largest river, joining
   and logging in got 503, while sessions that were open played on. The server's log asks for at least
   112 MB, and README.md names only the 96.
