# Both Banks of the River

Both Banks of the River is a flood planning game that an aid agency can use to start conversations
between neighboring river communities. One village's higher bank pushes water toward the others, and
the game shows who paid for whose safety. This program is an HTTP service that runs the games and
stores them.

## How a game goes

A *facilitator* starts a game by describing a river and its villages, and invites *players* to decide
for those villages. Each year, a village has some days of work to spend. It can propose *projects* of
its own, or offer days to its neighbors' projects. A project is one of these four *works*:

| `work` | Days | What it does |
|-|-|-|
| `raise_bank` | 10 + height / 10 | Adds 30 cm to the bank's height. The water that it keeps out goes across the river and downstream |
| `repair_bank` | 5 + height / 30 | Takes the bank's wear back to 0. A bank with 3 or more years of wear is neglected, and can break |
| `move_granary` | 20 | Moves the granary up the hill or back. On the hill it's safe, but costs 5% of each harvest |
| `set_aside_wetland` | 20 | Gives 3 fields to the river, which holds water there and soaks it up |

The facilitator ends the year by sending its flood, which is drawn from the game's *seed*. A project is
built only if all its days have been given by then. A village's score, its `sacks`, is its harvests
less its losses. The service tells what happened in three ways:

- A **report** covers one year. It reruns the flood without each new work, to find whose losses that
  work raised or lowered.
- A **preview** tries the year's plan against a flood, while the plan can still be changed.
- A **reckoning** adds up what each village's works have cost and saved over all the years so far.

## Running a workshop

Build the server and start it:

    stet build
    tmp/main

It listens on 127.0.0.1:8080 and saves in data/. Read [Running a server](#running-a-server) before you
let strangers reach it, and [Upgrading](#upgrading) before you give it an earlier build's data.

In another terminal, this plays one year with curl and Python:

```sh
url=http://127.0.0.1:8080
field() { python3 -c 'import json, sys; v = json.load(sys.stdin)[sys.argv[1]]
print(*(v if isinstance(v, list) else [v]), sep="\n")' "$1"; }
sign_up() { curl -sS $url/join --json '{"name": "'$1'", "password": "a long password"}' | field token; }
post() { curl -fsS "$url$2" -H "Authorization: Bearer $1" --json "$3"; }

# Ann starts a game, which makes her its facilitator.
ann=$(sign_up ann)
game=/games/$(post $ann /games '{"title": "First workshop", "seed": 7, "river": {"reaches": [
  {"inflow": 4000, "villages": [{"name": "Upton", "side": "left"}, {"name": "Ferry", "side": "right"}]},
  {"inflow": 1200, "villages": [{"name": "Lowfield", "side": "left"}, {"name": "Millbrook", "side": "right"}]}
]}}' | field id)

# She invites a player for Ferry. Bo gets the game's id and the code from her, and takes the seat.
code=$(post $ann $game/invitations '{"village": "Ferry"}' | field code)
bo=$(sign_up bo)
post $bo $game/players '{"code": "'$code'"}' >/dev/null

# Ann proposes a higher bank for Upton, and Bo gives the five days that it still needs.
post $ann $game/years/1/projects '{"village": "Upton", "work": "raise_bank", "days": 20}' >/dev/null
post $bo $game/years/1/projects/1/offers '{"village": "Ferry", "days": 5}' >/dev/null

# Ann sends the flood.
post $ann $game/years/1/flood '{}' | field who_paid
```

It prints this from the year's report:

> Upton's higher bank saved Upton 217 sacks. In flood losses, it cost Ferry 89 sacks, Lowfield 29
> sacks and Millbrook 29 sacks. The work took 20 days from Upton and 5 days from Ferry.

A code seats one player, so make an invitation for each. The same seed always gives the same floods,
which lets you repeat a workshop. Players could work out a small seed such as 7 from the floods that
have come, so leave `seed` out if they mustn't.

## Describing a river

A river is a list of reaches, from upstream down. Heights are in centimeters above the fields, and a
unit of water covers one field one centimeter deep. Each default is in parentheses.

- **A reach** has an `inflow` (0), the units a day that join there at the peak of an average flood. It
  carries its `width` (20) in units a day for each centimeter of its level. So the example's first
  reach would stand at 200 cm if nothing spilled. It has up to two `villages`.
- **A village** has a `name` and a `side`, `fields` (20), `wetland` (0), `homes` (30), `workdays` each
  year (30), a `bank_height` (150), `bank_wear` in years (1) and a `granary` (`riverside`, or `hill`).

Each village needs a name of its own, but names that only look alike aren't refused. So a name can be
invisible, or differ from another by one invisible character. The facilitator chooses them all.
Two names can't differ only in case, or in how an accent was typed. A name doesn't say what language
it's in, so when a new game's names are compared, I, ı, İ and i count as one letter. That refuses `Kır`
beside `Kir`, though they're different words in Turkish.

In a proposal, an offer or an invitation, an accent may be typed as part of its letter or as a separate
mark, and replies spell the name as the game does. Case and the accents themselves must match, and a
name has at most 40 characters as it's typed.

## Routes

Whoever starts a game is its facilitator, and may act for any village. A player acts for their own.
Everyone in a game can read it, but only the facilitator sees the seed.

| Route | Body | What it does |
|-|-|-|
| `POST /join`, `POST /login` | `name`, `password` | Returns a bearer `token` |
| `POST /logout`, `DELETE /me` | | Ends a session, or an account. An old session sends its `password` to do that |
| `POST /games` | `title`, `river`, optional `seed` and `key` | Starts a game |
| `GET /games`, `GET /games/:id` | | Your games, or one game's river, scores, free days and plan |
| `DELETE /games/:id` | | Deletes a game (facilitator) |
| `POST /games/:id/invitations` | `village` | Returns a `code` that seats one player (facilitator) |
| `DELETE /games/:id/invitations` | | Withdraws the unused codes (facilitator) |
| `POST /games/:id/players` | `code` | Takes a seat |
| `GET /games/:id/players` | | Lists the players |
| `DELETE /games/:id/players/:player` | | Leaves, or removes a player (facilitator) |
| `POST /games/:id/years/:year/projects` | `village`, `work`, optional `days` | Proposes a project. Without `days`, its village gives all that it can |
| `POST /games/:id/years/:year/projects/:number/offers` | `village`, `days` | Sets what a village gives to any project. 0 takes an offer back |
| `DELETE /games/:id/years/:year/projects/:number` | | Cancels your village's project |
| `GET /games/:id/years/:year/preview` | | The report that this year would get if an average flood came now, or with `?flood=N`, year N's |
| `POST /games/:id/years/:year/flood` | None, or `{}` | Ends the year, and returns its report (facilitator) |
| `GET /games/:id/years/:year/report` | | A past year's report |
| `GET /games/:id/years/:year/reckoning` | | What each village's works have cost and saved, from year 1 to that past year |

A flood can't be undone, so any other body, or any query, gets 400 on that route and changes nothing.
That comes before a 404, 403 or 409. To try a flood, ask for a preview.

**The DELETE routes ignore a query, and there's no way to try one first.** So
`DELETE /games/:id?preview=true` really deletes the game.

A report has `who_paid`, in sentences, and where the `water` went. Each of its `villages` has a
`story`, the projects that its losses were `raised_by` and `lowered_by`, and the river's level on
each of the `days`. Each project that was `built` has the losses with and without it. A flood takes 1%
of a village's harvest for each centimeter on its fields, up to all of it. NOTES.md has the rest of the
game's numbers.

## The preview

Anyone in a game can try the year's plan as it stands, and nothing is changed or saved. The reply is a
report with one more field, `"preview": true`. Projects that have all their days are `built`, and the
rest are `lapsed`. Put these lines before the flood in the example above:

```sh
get() { curl -fsS "$url$2" -H "Authorization: Bearer $1"; }
get $bo $game/years/1/preview | field who_paid
get $ann "$game/years/1/preview?flood=1" | field who_paid
```

The first sends an average flood, whose `strength_by_day` is 40, 60, 80, 100, 80, 60, 40:

> Upton's higher bank saved Upton 32 sacks. In flood losses, it cost Ferry 18 sacks, Lowfield 6 sacks
> and Millbrook 6 sacks. The work took 20 days from Upton and 5 days from Ferry.

The second sends this game's flood of year 1, so it says just what the report then does. `flood` is a
year from 1 to 50. **A player may choose only a flood that has already come,** and gets 403
`not_the_facilitator` for this year's or a later one. The facilitator may rehearse them all, so
should keep those previews off a screen that players share.

**The average flood is on the mild side.** It peaks at 100%, and real ones at 70% to 150%, so a plan that
keeps a village dry in that preview may not when the flood comes.

**Cancel a project that was only being tried.** A preview shows only what's in the real plan, and any
helper can finish a project there, even after its own village has taken back all its days.

**A preview ignores a misspelled query.** `?Flood=1` gets the average flood with no warning, so check
the reply's `strength_by_day` if you aren't sure which flood it sent.

## The reckoning

A report speaks of a work only in the year that it's built, but a higher bank pushes water at its
neighbors for good. So a reckoning replays the game from year 1 for each village, under the same
floods, without that village's *lasting works*: its raises, wetlands and granary moves. Repairs are
upkeep, and stay in every replay.

Say that in the game above, Upton raises its bank again in year 2, and in year 3 with 13 days from
Ferry, and that all four repair their banks in years 3 and 6. After year 8's flood,
`GET /games/:id/years/8/reckoning` gives this, followed by Lowfield and Millbrook:

```json
{
  "year": 8,
  "who_paid": [
    "Upton's works have saved Upton 1,403 sacks so far. In flood losses, they have cost Ferry 1,132 sacks, Lowfield 333 sacks and Millbrook 333 sacks."
  ],
  "villages": [
    {
      "name": "Upton",
      "story": "Upton's own works have lowered its losses by 1,403 sacks. Upton has had help with its work: 18 days from Ferry. Upton has lost 30 sacks in all, and would have lost 1,433 sacks with no lasting works in the valley.",
      "raised_by": [],
      "lowered_by": [{"village": "Upton", "sacks": 1403, "this_year": 263}],
      "helped_by": [{"village": "Ferry", "days": 18}],
      "harvest_given_up": 0,
      "lost": 30,
      "lost_with_no_lasting_works": 1433
    },
    {
      "name": "Ferry",
      "story": "Upton's works have raised Ferry's losses by 1,132 sacks. Ferry has given 18 days to Upton. Ferry has lost 2,565 sacks in all, and would have lost 1,433 sacks with no lasting works in the valley.",
      "raised_by": [{"village": "Upton", "sacks": 1132, "this_year": 143}],
      "lowered_by": [],
      "helped_by": [],
      "harvest_given_up": 0,
      "lost": 2565,
      "lost_with_no_lasting_works": 1433
    }
  ]
}
```

`raised_by` adds up the years in which a village loses less in someone's replay than it really did,
and `lowered_by` those in which it loses more. Good years never cancel bad ones, so a name can be in
both. `this_year` is the part from the year asked for. `helped_by` has the days that others gave to
its built projects, and `harvest_given_up` is what its own lasting works have cost it in harvests.

**It can differ from the reports added up.** Here Upton's raises cost its neighbors 1,798 sacks, and
the reports show 189.
- A report counts a work for one year. A reckoning counts it in every later year too, along with what
  followed from it, such as a neighbor's bank that broke and stayed low.
- A report leaves out one project at a time, and a replay all of a village's lasting works. So a report
  can blame a granary for coming back down, when in the replay it never went up.
- A report can blame or thank a repair, and a reckoning never does.

Each village is replayed alone, so the shares needn't add up to anyone's losses, and if either of two
neighbors' works would have done the same harm, neither is blamed. So one more replay leaves out
everyone's lasting works at once. `lost_with_no_lasting_works` is what a village loses there, and `lost`
is what it really lost, both from year 1 on. Just when they differ, its `story` ends by giving both.

## Running a server

The environment variables `HOST` and `PORT` say where the server listens, and `DATA` names the folder
that it saves in.

**Set `FACILITATOR_KEY` on any server that strangers can reach,** or anyone may start games until
there's no room for real workshops. `POST /games` then needs exactly that text as its `key`, and gets
403 `not_approved` without it. The server won't start if the key is empty or has fewer than 16
characters. Joining stays open, so strangers can still make accounts. Nothing else needs the key, and
you can change it at any restart without disturbing the games that have started.

**96 MB is what one test uses, and isn't a size for a server.** Reports are read from the disk, but
games are held in memory, so a server needs more as its games add up. With too little, joining and
logging in can get 503 before the store is full.

## Upgrading

**Back up the data before you start a new build on it.** This build opens every game that an earlier
one saved, but an earlier build may not open the data afterward:

- Reports that an earlier build kept in memory are moved to the disk at the first start. That build
  can't open the data from then on.
- A build whose reports told no gain of harvest can't open the data once this one has saved a report
  with a built project.

Saved games and reports read as they did, even where they differ from what this build would make:

- A report from before today's crop rule may show a crop loss that's larger than the harvest, and its
  scores stand. A reckoning counts every year by today's rule, so it can differ from such a report.
- A report that told no gain of harvest keeps its words.
- A game plays on with a title that has control characters, or with two villages whose names differ
  only in which I they have.

## What's proved, and what isn't

A proof shows that a rule holds for every input, and a test tries only some. `stet prove` checks the
proofs, and `stet test --scripts` runs the tests.

Each rule below is proved, apart from what's called only tested. The proofs cover every call that
finishes, and take the server library's word for its store and for who is signed in. Throughout, these
are only tested:
- That a valid request is accepted, that a bad one gets the right 400 or 409, and that none panics.
- That a request for a report, a preview or a reckoning is answered from the right river, plan, years
  and flood. The proofs are about the calculations that those routes call.
- How many sacks a harvest is, and how many a flood destroys. The proofs use the program's own count.
- The JSON, the sentences, the order of the lists and `harvest_given_up`.

**Water.** Every unit that enters is stored, soaked up or passed downstream, and a report's four
totals are those amounts. A bank spills only on a day when the river's level is above it. Each day's
level is worked out to be the same at both banks, and no higher than the water in the river can stand.
A bank keeps its full height unless it breaks, and only a neglected bank breaks. A village whose bank
never spilled stays dry. Only tested: that the level isn't too low, how much spills or soaks in, and
when a neglected bank gives way.

**Blame.** Every built project is rerun under the same flood, on a river that lacks just that one work.
A village's `raised_by` has just the projects without which it loses less, and its `lowered_by` just
those without which it loses more, each with the exact difference. A project's `harmed` and `spared`
have those same losses, and leave no village out. Nobody is blamed for a village that stayed dry.

**Previews.** Given the same game and flood, a preview is just the report that ending the year makes.
The rules on water and blame hold for a preview under any flood. Asking for one saves nothing.

**Reckonings.** A village's `raised_by` and `lowered_by` name just the villages whose lasting works,
going by their replays, raised or lowered its losses in some year. Each entry's `sacks` is the exact
sum of those years, and `this_year` is the last year's part. Nobody is blamed for more than the village
really lost. `lost` is the exact sum of its real years' losses, and `lost_with_no_lasting_works` of those
in the replay that leaves out everyone's. Asking for a reckoning saves nothing.

That the replays themselves are right is only tested, apart from one step: each year builds all that
was really built, up to 20 m, except the replayed village's lasting works, or everyone's. Also only
tested: `helped_by`, that a list names nobody twice, that a `story` gives the two totals when they
differ, and that nothing done later changes a reckoning.

**Crops.** A flood never takes more of a village's crop than the `harvest` in that year's report, and
a meter of water takes all of it. That isn't proved of reports that an earlier build saved.

**Work.** No village gives more days than it has, and nothing is built until all its days are given.
Every project that has them is built, and the rest lapse. Only tested: how many days a work takes, and
when it can't be done.

**Years.** Only the facilitator ends a year. That saves a report on the game's river, its fully staffed
projects and that year's flood, just as it was worked out. Each village then gains its harvest less its
losses, keeps its works and what's left of its bank, and gains a year's wear, up to 5. A game starts
fresh, and its river and sacks change at no other time. A report is saved at no other time, and is
never edited. A year ends only after its request has passed the check of its body and query. Only
tested: which bodies and queries pass, that a saved report keeps its words, and the shape of a seed's
floods.

**People.** Only a game's facilitator and players can change it, or read it, its reports or its list of
players. A player changes only their own village's projects, and the days that it gives. Only the
facilitator invites players, and taking a seat uses up an invitation to that village. Only tested:
- That taking a seat needs the invitation's code.
- That removing a player ends their seat, and that they can't fetch an old reply again.
- That an outsider can't tell that a game exists.
- Which village a typed name means, that an unknown one is refused, and which names count as the same.

**The seed.** A game's seed never changes. A player would get the same answer under any other seed when
they read the game, list their games, ask for a preview, propose, offer or cancel, even if it's a
refusal. That says nothing of how long the answer takes. Only the facilitator can preview this year's
flood or a later one. Only tested: that the server as a whole, with its reports, gives away no more
than the floods that have come. Those floods are enough to find a small seed such as 7.

**The key.** Only `POST /games` makes a game from a title and a river, and only after its `key` has
passed the check. A key passes just when the server has none, or the two are the same text. The server's
key is read from `FACILITATOR_KEY` just as it's written. Only tested: that the check is handed those two
keys, that a short key stops the server, and that the key stays out of replies, the log and the saved
data. A request with an idempotency key leaves a hash of its whole body in the store, so choose a
facilitator's key that someone with a copy of the data couldn't guess.

**Titles and limits.** No game is given a title with control characters. The limits on how many games,
players and invitations there may be, and on how many rows one change adds or removes,
aren't proved. The store checks them on every change.

**Tests.** src/model.tests is a plain model of the game, which shares no logic with the program. It
checks every number in six years of previews, reports and reckonings on drawn rivers, and the server's
replies as four people make drawn moves between crashes. Other tests show that a year ends once, whole,
through races, crashes and disk faults. A script plays the largest game on the built server, and
checks that each year's preview comes within a second, that its reckoning comes within two, and that
moves go on while 24 people ask for that. It then fills an account's quotas and deletes it, all in
96 MB of memory. Another opens games that older builds saved. It checks that three of them and their
reports read the same, previews one, plays three on, and checks the reckonings of three.
