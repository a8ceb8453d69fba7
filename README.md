# Both Banks of the River

A flood planning game for neighboring river villages, as an HTTP service that stores its games.
Villages raise and repair banks, move granaries, set wetlands aside and help one another with the
work. Each year a seeded flood comes down the facilitator's river. The service reruns it without
each new work, and reports who paid for whose safety.

## Running it

    stet build
    tmp/main

It listens on 127.0.0.1:8080 and saves in data/. `HOST`, `PORT` and `DATA` change those. With curl
and Python, this plays one year:

```sh
url=http://127.0.0.1:8080
field() { python3 -c 'import json, sys; print(json.load(sys.stdin)[sys.argv[1]])' "$1"; }
post() { curl -s "$url$1" -H "Authorization: Bearer $token" --json "$2"; }

token=$(curl -s $url/join --json '{"name": "ann", "password": "a long password"}' | field token)
game=/games/$(post /games '{"title": "First workshop", "seed": 7, "river": {"reaches": [
  {"inflow": 4000, "villages": [{"name": "Upton", "side": "left"}, {"name": "Ferry", "side": "right"}]},
  {"inflow": 1200, "villages": [{"name": "Lowfield", "side": "left"}, {"name": "Millbrook", "side": "right"}]}
]}}' | field id)

post $game/years/1/projects '{"village": "Upton", "work": "raise_bank", "days": 20}'
post $game/years/1/projects/1/offers '{"village": "Ferry", "days": 5}'
post $game/years/1/flood '{}' | field who_paid
```

> Upton's higher bank saved Upton 217 sacks. In flood losses, it cost Ferry 89 sacks, Lowfield 29
> sacks and Millbrook 29 sacks. The work took 20 days from Upton and 5 days from Ferry.

## Routes

Whoever starts a game is its facilitator, and may act for any village. A player acts for their own.
Everyone in a game can read it, but only the facilitator sees the seed.

| Route | Body | What it does |
|-|-|-|
| `POST /join`, `POST /login` | `name`, `password` | Returns a bearer `token` |
| `POST /logout`, `DELETE /me` | | Ends a session, or an account. An old session sends its `password` to do that |
| `POST /games` | `title`, `river`, optional `seed` | Starts a game |
| `GET /games`, `GET /games/:id` | | Your games, or one game's river, scores, free days and plan |
| `DELETE /games/:id` | | Deletes a game (facilitator) |
| `POST /games/:id/invitations` | `village` | Returns a `code` that seats one player (facilitator) |
| `DELETE /games/:id/invitations` | | Withdraws the unused codes (facilitator) |
| `POST /games/:id/players` | `code` | Takes a seat |
| `GET /games/:id/players` | | Lists the players |
| `DELETE /games/:id/players/:player` | | Leaves, or removes a player (facilitator) |
| `POST /games/:id/years/:year/projects` | `village`, `work`, optional `days` | Proposes a project. Without `days`, its village gives all that it can |
| `POST /games/:id/years/:year/projects/:number/offers` | `village`, `days` | Sets what a village gives to any project. 0 takes an offer back |
| `DELETE /games/:id/years/:year/projects/:number` | | Cancels your village's project |
| `POST /games/:id/years/:year/flood` | | Ends the year, and returns its report (facilitator) |
| `GET /games/:id/years/:year/report` | | A past year's report |

A report has `who_paid`, in sentences, and where the `water` went. Each of its `villages` has a
`story`, the projects that its losses were `raised_by` and `lowered_by`, and the river's level on
each of the `days`. Each project that was `built` has the losses with and without it.

## The game

A river is a list of reaches, from upstream down. Heights are in centimeters above the fields, and a
unit of water covers one field one centimeter deep. These are the defaults:

- **A reach** has an `inflow` (0), the units a day that join there at the peak of an average flood. It
  carries its `width` (20) in units a day for each centimeter of its level. So the example's first
  reach would stand at 200 cm if nothing spilled. It has up to two `villages`.
- **A village** has a `name` and a `side`, `fields` (20), `wetland` (0), `homes` (30), `workdays` each
  year (30), a `bank_height` (150), `bank_wear` in years (1) and a `granary` (`riverside`, or `hill`).

| `work` | Days | What it does |
|-|-|-|
| `raise_bank` | 10 + height / 10 | Adds 30 cm. The water that it keeps out goes across the river and downstream |
| `repair_bank` | 5 + height / 30 | Takes the wear back to 0. A bank with 3 or more is neglected, and can break |
| `move_granary` | 20 | Moves it up the hill or back. On the hill it's safe, but costs 5% of each harvest |
| `set_aside_wetland` | 20 | Gives 3 fields to the river, which holds water there and soaks it up |

A project is built only if all its days have been given when the flood comes. A village's score, its
`sacks`, is its harvests less its losses. NOTES.md has the remaining numbers.

## What's proved, and what isn't

Proved, for every river and flood whose run finishes:
- Every unit of water that enters is stored, soaked up or passed downstream, and the report's totals
  say so.
- A bank spills only on a day when the water stands above it. It stands at its full height unless it
  broke, only a neglected bank breaks, and a village whose bank never spilled stays dry.
- A project is blamed for a village's losses only if they're less in the rerun without it, and is
  credited only if they're more. Every built project is rerun. That a rerun's river differs by just
  that work is only tested.
- No village gives more days than the year's plan allows it, and nothing is built until all its days
  are given.
- The check that opens a game lets in only its facilitator and players, and the check on deciding for
  a village passes only its players and the facilitator. That each route makes the right check is
  only tested.

Checked on every change to the stored data: only those in a game change it, a seat takes an
invitation, and a report is never edited.

Only tested: how much water spills and what it destroys, the report's sentences and JSON, that a seed
repeats its floods, and that a year ends once, whole, through races, crashes and disk faults.
