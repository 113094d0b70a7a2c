# Drill, Dig and Replant

A mine planning game, served as a JSON API. Every trainee gets the same invented bauxite plateau and twelve weeks before the rains. They drill to find the ore, then dig and blend it to fill five ships, and return the land to farming. The score is the profit.

    stet build
    tmp/main

It listens on 127.0.0.1:8080 and saves in data/. HOST, PORT and DATA change those, and HOSTS lists the names that it answers to.

## A first game
This uses curl and jq, and gives away two of the plots that have ore.

```sh
U=http://127.0.0.1:8080
TOKEN=$(curl -s $U/join --json '{"name": "aissatou", "password": "a long password"}' | jq -r .token)
api() { curl -s -H "Authorization: Bearer $TOKEN" "$@"; }
G=$U/games/$(api -X POST $U/games | jq -r .id)

# Drill, wait a week, and look at the estimates.
for plot in C2 H2 C6 F5; do api $G/boreholes --json "{\"plot\": \"$plot\"}"; done
api -X POST $G/weeks/1/play
api $G/map

# Mine H2 and C6, which blend well. Fill the first ship, and restore H2.
api -X PATCH $G/schedule --json '{"weeks": [
  {"week": 2, "orders": [
    {"do": "dig", "plot": "H2", "level": 0, "to": "topsoil:H2"},
    {"do": "dig", "plot": "H2", "level": 1, "to": "dump"},
    {"do": "dig", "plot": "H2", "level": 2, "to": "stockpile:1"},
    {"do": "dig", "plot": "H2", "level": 3, "to": "stockpile:1"}]},
  {"week": 3, "orders": [
    {"do": "dig", "plot": "C6", "level": 0, "to": "topsoil:C6"},
    {"do": "dig", "plot": "C6", "level": 1, "to": "pit:H2"},
    {"do": "dig", "plot": "C6", "level": 2, "to": "stockpile:1"},
    {"do": "dig", "plot": "C6", "level": 3, "to": "stockpile:1"},
    {"do": "haul", "from": "stockpile:1", "to": "ship:1", "tons": 40000},
    {"do": "replant", "plot": "H2"}]}]}' | jq '.weeks[1].forecast'
api -X POST $G/weeks/2/play | jq .dug
api -X POST $G/weeks/3/play | jq .outcome
```

## The rules
**The plateau** has 80 plots, A1 to J8, of a quarter of a hectare each. A plot has 1,000 tons of topsoil at level 0, over five blocks of rock of 10,000 tons. Only the rock's grade is hidden. Good ore is high in alumina and low in silica, which are given in percent.

**Boreholes** cost $20,000, in the week that they're drilled. The rig drills one a day, in the order that you ask. Three days later the result gives the grade of all five blocks. Other plots are estimated from your results, level by level, with weights that fall with the fourth power of distance.

**Orders** are carried out in the order that you list them, up to 100 a week. The trucks move 65,000 tons a week, which covers everything but loading ships.

| Order | What it does | Cost a ton |
|-|-|-|
| `dig` a `plot`'s `level` `to` a place | Sends the top block to `dump`, `stockpile:1` to `stockpile:3`, or another plot's pit, such as `pit:C6`. Topsoil is saved by sending it to its own heap, such as `topsoil:C6` | $4 |
| `haul` some `tons` `from` a place `to` another | Takes from the dump or a stockpile, which are evenly mixed, to one of those or a pit | $2 |
| `haul` to a ship, such as `ship:1` | Loads from a stockpile, in that ship's week | $8 |
| `replant` a `plot` | Spreads its saved topsoil, once its pit holds 30% of the rock that was dug | $2 |

**Land.** Stripping a plot's topsoil takes a bond of $100,000, which comes back if you replant the plot before the rains. A plot with any backfill in it can't be dug deeper.

**Ships** pay for each ton if the whole cargo meets their grade, and nothing if it doesn't. Each ton that a ship doesn't get at its grade is fined $3.

| Ship | Week | Tons | Alumina at least | Silica at most | Price a ton |
|-|-|-|-|-|-|
| 1 | 3 | 40,000 | 45 | 3.5 | $24 |
| 2 | 5 | 60,000 | 46 | 3.0 | $25 |
| 3 | 7 | 80,000 | 47 | 3.0 | $26 |
| 4 | 9 | 80,000 | 48 | 2.8 | $28 |
| 5 | 11 | 100,000 | 49 | 2.5 | $30 |

It's possible to fill every ship, restore every plot and make over $4 million.

## Routes
| Route | What it does |
|-|-|
| `POST /join`, `POST /login` | Take a `name` and a `password`, and return a bearer `token` |
| `POST /logout`, `DELETE /me` | End the session, or delete the account and its games |
| `GET /briefing` | The numbers above. It needs no token, and nor does `GET /healthz` |
| `POST /games`, `GET /games` | Start a game, or list yours. You may have 100 |
| `GET`, `DELETE /games/:id` | Its next week, its profit and its land, or delete it |
| `POST`, `GET /games/:id/boreholes` | Order one at a `plot`, or list them with their results |
| `GET /games/:id/estimates` | Every block's estimated grade |
| `GET /games/:id/map` | The estimated ore, the boreholes and the pits, as text |
| `PATCH`, `GET /games/:id/schedule` | Replace the orders of the `weeks` that you send, or list the weeks left. Each has a forecast from your estimates |
| `POST /games/:id/weeks/:week/play` | Play the next week, and get its report: real grades beside the estimates, money and land |
| `GET /games/:id/weeks/:week` | That report again |
| `GET /games/:id/mine` | The pits, and what each place holds |
| `GET /games/:id/ledger` | Every move that's been made |

Whatever the rules refuse gets 409 and changes nothing, as in `{"error":"block_is_buried","message":"week 2, order 1: something is still on top of that block"}`.

## What's proved, and what's tested
Proved, for every call that doesn't panic:
- Each plot's blocks leave the ground from the top down, once each, and never from under backfill or replanted soil.
- The tons, alumina and silica in all places add up to what the ledger says was dug. Each place holds the tons that the ledger sent there, less those that it took away.
- A borehole has its result once it's due and never before, and each of a game's samples is one of those results. The function that estimates a block's grade stays within the range of the samples at that level.
- A plot that counts as restored is backfilled, has had its own saved topsoil spread on it, and hasn't been dug or filled since.
- A week's sales are its ship's cargo at that ship's price if the cargo meets the grade, and otherwise nothing.
- Only the next week can be played, and playing it adds one report and leaves the others alone.
- A saved game can only be read for its own player. This trusts the sign-in.

The compiler checks that only the module that plays a week can use the real plateau. Every write is checked at run time to change only the caller's games, and to leave their past reports and ledger entries alone.

The rest is only tested:
- Which orders are accepted, their costs, and the count of restored plots, against a plain model over random seasons.
- That a game is the same whatever is in the ground that its player hasn't seen, that its estimates and forecasts use its own samples, and how they're weighted.
- That the plateau doesn't change, and that a season can be won.
- The routes and their replies, requests that race, and crashes and disk failures while a week is played.
