# Drill, Dig and Replant

A mine planning game, served as a JSON API. Every trainee gets the same invented bauxite plateau and twelve weeks before the rains. They drill to find the ore, then dig and blend it to fill five ships, and return the land to farming. The score is the profit.

    stet build
    tmp/main

It listens on 127.0.0.1:8080 and saves in data/. HOST, PORT and DATA change those, and HOSTS lists the names that it answers to.

## A first game
This uses curl and jq, and gives away two of the plots that have ore.

```sh
U=http://127.0.0.1:8080
TOKEN=$(curl -s $U/join --json '{"name": "aissatou", "password": "a long password"}' | jq -r .token)
api() { curl -s -H "Authorization: Bearer $TOKEN" "$@"; }
G=$U/games/$(api -X POST $U/games | jq -r .id)

# Drill, wait a week, and look at the estimates.
for plot in C2 H2 C6 F5; do api $G/boreholes --json "{\"plot\": \"$plot\"}"; done
api -X POST $G/weeks/1/play
api $G/map

# Mine H2 and C6, which blend well. Fill the first ship, and restore H2.
api -X PATCH $G/schedule --json '{"weeks": [
  {"week": 2, "orders": [
    {"do": "dig", "plot": "H2", "level": 0, "to": "topsoil:H2"},
    {"do": "dig", "plot": "H2", "level": 1, "to": "dump"},
    {"do": "dig", "plot": "H2", "level": 2, "to": "stockpile:1"},
    {"do": "dig", "plot": "H2", "level": 3, "to": "stockpile:1"}]},
  {"week": 3, "orders": [
    {"do": "dig", "plot": "C6", "level": 0, "to": "topsoil:C6"},
    {"do": "dig", "plot": "C6", "level": 1, "to": "pit:H2"},
    {"do": "dig", "plot": "C6", "level": 2, "to": "stockpile:1"},
    {"do": "dig", "plot": "C6", "level": 3, "to": "stockpile:1"},
    {"do": "haul", "from": "stockpile:1", "to": "ship:1", "tons": 40000},
    {"do": "replant", "plot": "H2"}]}]}' | jq '.weeks[1].forecast'
api -X POST $G/weeks/2/play | jq .dug
api -X POST $G/weeks/3/play | jq .outcome
```

## The rules
**The plateau** has 80 plots, A1 to J8, of a quarter of a hectare each. A plot has 1,000 tons of topsoil at level 0, over five blocks of rock of 10,000 tons. Only the rock's grade is hidden. Good ore is high in alumina and low in silica, which are given in percent.

**Boreholes** cost $20,000, in the week that they're drilled. The rig drills one a day, in the order that you ask. Three days later the result gives the grade of all five blocks. Other plots are estimated from your results, level by level, with weights that fall with the fourth power of distance.

**Orders** are carried out in the order that you list them, up to 100 a week. The trucks move 65,000 tons a week, which covers everything but loading ships.

| Order | What it does | Cost a ton |
|-|-|-|
| `dig` a `plot`'s `level` `to` a place | Sends the top block to `dump`, `stockpile:1` to `stockpile:3`, or another plot's pit, such as `pit:C6`. Topsoil is saved by sending it to its own heap, such as `topsoil:C6` | $4 |
| `haul` some `tons` `from` a place `to` another | Takes from the dump or a stockpile, which are evenly mixed, to one of those or a pit | $2 |
| `haul` to a ship, such as `ship:1` | Loads from a stockpile, in that ship's week | $8 |
| `replant` a `plot` | Spreads its saved topsoil, once its pit holds 30% of the rock that was dug | $2 |

**Land.** Stripping a plot's topsoil takes a bond of $100,000, which comes back if you replant the plot before the rains. A plot with any backfill in it can't be dug deeper.

**Ships** pay for each ton if the whole cargo meets their grade, and nothing if it doesn't. Each ton that a ship doesn't get at its grade is fined $3.

| Ship | Week | Tons | Alumina at least | Silica at most | Price a ton |
|-|-|-|-|-|-|
| 1 | 3 | 40,000 | 45 | 3.5 | $24 |
| 2 | 5 | 60,000 | 46 | 3.0 | $25 |
| 3 | 7 | 80,000 | 47 | 3.0 | $26 |
| 4 | 9 | 80,000 | 48 | 2.8 | $28 |
| 5 | 11 | 100,000 | 49 | 2.5 | $30 |

It's possible to fill every ship, restore every plot and make over $4 million.

## Routes
| Route | What it does |
|-|-|
| `POST /join`, `POST /login` | Take a `name` and a `password`, and return a bearer `token` |
| `POST /logout`, `DELETE /me` | End the session, or delete the account and its games |
| `GET /briefing` | The plateau's size, the trucks' load, the prices and the ships. It needs no token, and nor does `GET /healthz` |
| `POST /games`, `GET /games` | Start a game, or list yours. You may have 100 |
| `GET`, `DELETE /games/:id` | Its next week, its profit and its land, or delete it |
| `POST`, `GET /games/:id/boreholes` | Order one at a `plot`, or list them with their results |
| `GET /games/:id/estimates` | Every block's estimated grade |
| `GET /games/:id/map` | The estimated ore, the boreholes and the pits, as text |
| `PATCH`, `GET /games/:id/schedule` | Replace the orders of the `weeks` that you send, or list the weeks left. Each has a forecast from your estimates |
| `POST /games/:id/weeks/:week/play` | Play the next week, and get its report: real grades beside the estimates, money and land |
| `GET /games/:id/weeks/:week` | That report again |
| `GET /games/:id/mine` | The pits, and what each place holds |
| `GET /games/:id/ledger` | Every move that's been made |

Whatever the rules refuse gets 409 and changes nothing, as in `{"error":"block_is_buried","message":"week 2, order 1: something is still on top of that block"}`.

To retry a write to a game safely, send it with an `idempotency-key` header. For a day, a repeat under that key isn't done again, and gets the first reply. If that reply was over 2,000 bytes, as most schedules are, the repeat gets 409 `already_done`. That means that the write was saved, so `GET` the schedule or the report.

## What's proved, and what's tested
These are proved for every call that doesn't panic. The proofs trust the store, the sign-in and the library that turns a reply into JSON. That a route passes a request on to the game as it was sent, and saves the game that comes back, is only tested.

**Digging and tons**
- Each plot's blocks leave the ground from the top down, once each, and never from under backfill or replanted soil.
- Each place holds the tons, alumina and silica that the ledger sent there, less what it took away. All places together hold what the ledger says was dug.
- Playing a week adds one ledger entry for each of its orders, and no others. A dug block is entered and reported with the place that it went to and the plateau's real grade, and a haul takes its fair share of a heap's alumina and silica, to within 100 grams of each.

**The schedule**
- A change is accepted just when it leaves past weeks alone, and every order in the rest of the season is allowed by the rules above, which src/playable.stet states without any grade.
- No order in a saved schedule is refused when its week is played or forecast, whatever the ground. That's proved of a new game and of every write, and isn't checked when a game is loaded. That nothing else panics, such as a sum that overflows, is only tested.

**Estimates, and the hidden ground**
- A borehole has its result once it's due and never before, and the result is the real ground there. A game's samples are all of its results that are due, and nothing else.
- A drilled plot's estimate is its own result. Any other's is the weighted mean of all the game's samples at that level, to the nearest hundredth, and is within their range. The distances behind the weights are only tested.
- The estimates that a player is sent come from the samples of the game that they asked for. So do those behind its map and its forecasts, and those in a report, which are from the start of that week. How the map is drawn and what a forecast adds up to are only tested.
- A week gives the same game and the same report on any two plateaus that agree on the blocks that it digs and the results that it brings (src/privacy.stet). This says nothing of how long a request takes.

**Land and money**
- A plot that counts as restored is backfilled, has had its own saved topsoil spread on it, and hasn't been dug or filled since.
- A report and a game's summary count just those plots as restored, and every other stripped plot as open. A week takes one bond for each plot that it strips, and returns one for each that it restores.
- A week's sales are its ship's cargo at that ship's price if the cargo meets the grade, and otherwise nothing. The fine is for just the tons that the ship didn't get at its grade. The report shows that same cargo, and says truly whether it was on grade.

**Games**
- Only the next week can be played, and playing it adds one report.
- No write changes a game's reports, ledger entries, boreholes or results, or adds an entry or a borehole to a week that's over. Deleting the whole game is allowed.
- A saved game can only be read for its own player, and a write can only change the caller's games.

The compiler checks that only the route that plays a week can use the real plateau. The rules on a game's past and on whose games a write changes are also checked at run time, on every write. The limit of 100 games is only checked there.

The rest is only tested:
- That the numbers in the code are the ones on this page, including each ship's week, size, grade and price.
- The costs of drilling, digging and hauling, the profit, the rig's days and the forecasts. These are compared with a plain model over random seasons, along with every place's grade, the ledger and each ship's pay. Some seasons revise any week under the later ones.
- That the plateau doesn't change, and that a season can be won.
- The rest of each reply, such as the list of games, the boreholes, the ledger and what each place holds, and that no reply tells another player anything.
- That a write stores little beside its game, and that its repeat isn't done again.
- Requests that race, and crashes and disk failures while a week is played.
