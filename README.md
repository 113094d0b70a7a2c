# Drill, Dig and Replant

Drill, Dig and Replant is a game for trainee mine planners, which is served as a JSON API. You get an invented bauxite plateau and twelve weeks before the rains. You drill to find the ore, dig and blend it to fill five ships, and return the land to farming. Your score is your profit. You can practice alone, or a trainer can have a whole class compete on a new plateau.

## Running the server
Build it with the Stet toolchain, and start it:

    stet build
    tmp/main

It listens on 127.0.0.1:8080, and saves its data in the folder data/. The environment variables `HOST`, `PORT` and `DATA` change those. If players reach it by a host name, list that name in `HOSTS`.

If you run it for other people, you should know these things:
- **Anyone who can reach the server can join,** with any number of accounts, and can fill its memory or its disk. Other players' writes then get 507, and no route lets you remove someone else's account. So keep it on a network that you trust.
- **`GET /healthz` doesn't cover saving.** It can answer 200 while every write fails, so watch the log too.
- **Stop the server before you restore its data.** If its folder is replaced while it runs, a write can be lost, and later ones fail until it's restarted.
- **An older build may refuse data that a newer one has saved.** So before you upgrade, stop the server and copy its folder.

## A first game
Leave the server running, and paste this into another shell. It needs curl 7.82 or later, and jq. It plays three weeks of a practice game, and gives away two of the plots that have ore.

```sh
U=http://127.0.0.1:8080
sign_up() { curl -s $U/join --json "{\"name\": \"$1\", \"password\": \"a long password\"}" | jq -r .token; }
TOKEN=$(sign_up aissatou)
api() { curl -s -H "Authorization: Bearer $TOKEN" "$@"; }
G=$U/games/$(api -X POST $U/games | jq -r .id)

# Drill, wait a week, and look at the estimates.
for plot in C2 H2 C6 F5; do api $G/boreholes --json "{\"plot\": \"$plot\"}"; done
api -X POST $G/weeks/1/play
api $G/map

# Mine H2 and C6, which blend well. Fill the first ship, and restore H2.
api -X PATCH $G/schedule --json '{"weeks": [
  {"week": 2, "orders": [
    {"do": "dig", "plot": "H2", "level": 0, "to": "topsoil:H2"},
    {"do": "dig", "plot": "H2", "level": 1, "to": "dump"},
    {"do": "dig", "plot": "H2", "level": 2, "to": "stockpile:1"},
    {"do": "dig", "plot": "H2", "level": 3, "to": "stockpile:1"}]},
  {"week": 3, "orders": [
    {"do": "dig", "plot": "C6", "level": 0, "to": "topsoil:C6"},
    {"do": "dig", "plot": "C6", "level": 1, "to": "pit:H2"},
    {"do": "dig", "plot": "C6", "level": 2, "to": "stockpile:1"},
    {"do": "dig", "plot": "C6", "level": 3, "to": "stockpile:1"},
    {"do": "haul", "from": "stockpile:1", "to": "ship:1", "tons": 40000},
    {"do": "replant", "plot": "H2"}]}]}' | jq '.weeks[1].forecast'
api -X POST $G/weeks/2/play | jq .dug
api -X POST $G/weeks/3/play | jq .outcome
```

A name can only join once. To come back later, send the same name and password to `/login`.

## The rules
**Time** passes only when you play a week. Each game has its own calendar, of twelve weeks of seven days.

**The plateau** has 80 plots, A1 to J8, of a quarter of a hectare each. A plot has 1,000 tons of topsoil at level 0, over five blocks of rock of 10,000 tons. Only the rock's grade is hidden. Good ore is high in alumina and low in silica, which are given in percent. All practice games are on the same plateau, and each starts with no samples.

**Boreholes** cost $20,000, in the week that they're drilled. The rig drills one a day, in the order that you ask. Three days later the result gives the grade of all five blocks. Other plots are estimated from your results, level by level, with weights that fall with the fourth power of distance.

You can cancel a borehole until you play the week that it's drilled in. It then costs nothing, the later ones move up a day, and its plot can be ordered again. Once that week is played you get `too_late_to_cancel`, even if the result isn't back.

**Orders** are carried out in the order that you list them, up to 100 a week. The trucks move 65,000 tons a week, which covers everything but loading ships.

| Order | What it does | Cost a ton |
|-|-|-|
| `dig` a `plot`'s `level` `to` a place | Sends the top block to `dump`, `stockpile:1` to `stockpile:3`, or another plot's pit, such as `pit:C6`. Topsoil is saved by sending it to its own heap, such as `topsoil:C6` | $4 |
| `haul` some `tons` `from` a place `to` another | Takes from the dump or a stockpile, which are evenly mixed, to one of those or a pit | $2 |
| `haul` to a ship, such as `ship:1` | Loads from a stockpile, in that ship's week | $8 |
| `replant` a `plot` | Spreads its saved topsoil, once its pit holds 30% of the rock that was dug | $2 |

**Land.** Stripping a plot's topsoil takes a bond of $100,000, which comes back if you replant the plot before the rains. A plot with any backfill in it can't be dug deeper.

**Ships** pay for each ton if the whole cargo meets their grade, and nothing if it doesn't. Each ton that a ship doesn't get at its grade is fined $3.

| Ship | Week | Tons | Alumina at least | Silica at most | Price a ton |
|-|-|-|-|-|-|
| 1 | 3 | 40,000 | 45 | 3.5 | $24 |
| 2 | 5 | 60,000 | 46 | 3.0 | $25 |
| 3 | 7 | 80,000 | 47 | 3.0 | $26 |
| 4 | 9 | 80,000 | 48 | 2.8 | $28 |
| 5 | 11 | 100,000 | 49 | 2.5 | $30 |

On the practice plateau, it's possible to fill every ship, restore every plot and make over $4 million.

## Classes
Any player can train up to 20 classes, of 1 to 40 trainees with different names. Every name has 1 to 40 characters.

This example goes on in the same shell. Aissatou starts a class, and hands Ann her code. Ann joins, takes her seat and plays a week. Aissatou then closes the class, and looks at the real ground.

```sh
CLASS=$(api $U/classes --json '{"name": "January", "trainees": ["Ann", "Bob"]}')
C=$U/classes/$(echo "$CLASS" | jq -r .id)
CODE=$(echo "$CLASS" | jq -r '.seats[0].code')

ANNS_TOKEN=$(sign_up ann)
as_ann() { curl -s -H "Authorization: Bearer $ANNS_TOKEN" "$@"; }
ANNS_GAME=$U/games/$(as_ann $U/seats --json "{\"code\": \"$CODE\"}" | jq -r .id)
as_ann $ANNS_GAME/boreholes --json '{"plot": "C3"}'
as_ann -X POST $ANNS_GAME/weeks/1/play | jq .outcome.earned

api -X POST $C/close | jq '.seats[] | {name, status, profit}'
api $C/plateau | jq '.plots[0]'
```

**A class's plateau** is invented when the class starts. It has three lenses of ore in new places, 60 to 120 blocks with alumina at least 42 and silica at most 5, and ore enough to blend all five cargoes at grade.

**A code** starts one game on that plateau, ever, and the game's summary has the `class`. An unknown code gets 404. Otherwise a refusal is the first of `class_closed`, `own_class`, `seat_taken` and `already_seated`, and doesn't use the code up. A class's game can't be deleted (`in_a_class`), except with its player's account.

**The trainer** can `GET` anything under the path of a class's game, and sees every seat. A seat is `empty`, `playing`, `finished` or `withdrawn`, which means that its account was deleted. It has its `game`, its `rank` and six figures: `weeks_played`, `profit`, `ships_on_grade`, `open_plots`, `restored_plots` and `boreholes_drilled`. All are null for an empty seat. A borehole counts once its week is played, even if its result isn't back. Ranked seats come first, by profit, and ties share a rank. The rest are in the trainer's order.

**A game is finished,** and ranked, once all 12 weeks are played. In a closed class, 11 are enough, and it's ranked by the profit that it has. Nothing that's scheduled or ordered for its week 12 counts.

**A withdrawn seat** keeps the figures that it had when the account was deleted, until the class is deleted. Its game goes with the account, so its `game` is null, and its code stays used. If the class was still open, it never has a rank, and has no effect on anyone else's. If the class had closed, it keeps its rank and its place in the list.

**A trainee** sees no code, and no game id but their own. Until the class closes, they see only their own seat, with no rank. They get 403 if they try to close or delete the class, and outsiders get 404.

**Closing** is final, and so are the figures and ranks. Drilling, canceling, scheduling and playing then get `class_closed`, and the trainer and the trainees can see the real ground. Until then, asking for it gets `class_open`.

**Deleting** the class, or its trainer's account, ends its codes and the trainer's access. Each game stays its player's, on the same plateau, and can be played on or deleted.

## Routes
| Route | What it does |
|-|-|
| `POST /join`, `POST /login` | Take a `name` and a `password`, and return a bearer `token` |
| `POST /logout` | End the session |
| `DELETE /me` | Delete the account, with its games and the classes that it trains. It always needs the `password`, and a wrong or missing one gets 403 |
| `GET /briefing` | The plateau's size, the trucks' load, the prices and the ships. It needs no token, and nor does `GET /healthz` |
| `POST /games`, `GET /games` | Start a practice game, or list all of yours. You may have 100 |
| `POST /seats` | Start a game in a class, with a `code` |
| `GET`, `DELETE /games/:id` | Its class, its next week, its profit and its land, or delete it |
| `POST`, `GET /games/:id/boreholes` | Order one at a `plot`, or list them with their results |
| `DELETE /games/:id/boreholes/:plot` | Cancel one, and list those that are left. A plot with no borehole gets 404 |
| `GET /games/:id/estimates` | Every block's estimated grade |
| `GET /games/:id/map` | The estimated ore, the boreholes and the pits, as text |
| `PATCH`, `GET /games/:id/schedule` | Replace the orders of the `weeks` that you send, or list the weeks left. Each has a forecast from your estimates |
| `POST /games/:id/weeks/:week/play` | Play the next week, and get its report: real grades beside the estimates, money and land |
| `GET /games/:id/weeks/:week` | That report again |
| `GET /games/:id/mine` | The pits, and what each place holds |
| `GET /games/:id/ledger` | Every move that's been made |
| `POST /classes`, `GET /classes` | Start a class with a `name` and `trainees`, or list those that you train or sit in, oldest first |
| `GET`, `DELETE /classes/:id` | Its seats and standings, or delete it |
| `POST /classes/:id/close` | Close it |
| `GET /classes/:id/plateau` | Every block's real grade, once it's closed |

Whatever the rules refuse gets 409 and changes nothing, as in `{"error":"block_is_buried","message":"week 2, order 1: something is still on top of that block"}`.

To retry a write to a game or a class safely, send it with an `idempotency-key` header. Once a write has been saved, a repeat under its key isn't done again for a day, and gets the same reply. If that reply was over 2,000 bytes, as most schedules, larger classes and long lists of boreholes are, the repeat gets 409 `already_done`. That means that the write was saved, so `GET` the schedule, the report, the boreholes or the class. A write that was refused isn't remembered, so its repeat is tried afresh, and may succeed.

## What's proved
The compiler proves these for every call that doesn't panic. The proofs trust Stet's store, its sign-in and its JSON library. `stet prove --list-claims` gives their exact terms.

- **Digging.** Each plot's blocks leave the ground from the top down, once each, and never from under backfill or replanted soil.
- **Tons.** Each place holds just what the ledger sent there, less what it took away. All places together hold what was dug.
- **Schedules.** Unless its class is closed, a game accepts a schedule just when it changes no week that's been played and every order in the rest of the season follows the rules. The build that accepted an order never refuses it when its week comes.
- **Boreholes.** The rig drills at most one hole a day, and no plot twice. A result is the real ground, and never comes early. A canceled hole costs nothing and gives no result.
- **The hidden ground.** A game's estimates come from its own results alone. A week's report depends on no ground but the blocks that it digs and the results that it brings.
- **Land.** A plot only counts as restored if it's backfilled and its own saved topsoil is on top.
- **Ships.** A cargo is paid for just when it meets its ship's grade, and the fine is for just the tons that the ship didn't get at that grade.
- **The past.** No write changes a game's plateau, its reports, its ledger's entries or a hole that's been drilled, though the whole game can be deleted.
- **Access.** Only its player can change a game. It's only read for its player, for its class's trainer, or for that class's standings. An account is only deleted once its password has been confirmed.
- **Classes.** A seat is taken at most once, along with a new game on its class's plateau. Only the trainer closes or deletes a class, and a closed one never reopens. The figures that a withdrawn seat has kept never change.
- **Standings.** They show a trainee no code and nobody else's game id. Until the class closes, they show a trainee no rank and no other seat.

## What's only tested
Everything else is only tested, including these:

- The numbers in the code are the ones on this page, and nothing panics.
- Each route passes on what it was sent, including a password, and saves what comes back.
- The costs of digging and hauling, the profit and the forecasts agree with a plain model over random seasons. The map, and the distances behind the estimates, are checked on examples.
- The right class is found for a game or a code. The rules that a closed class's games can't change, and that a deleted game leaves its figures on its seat, depend on that.
- Each seat is shown with its own game's figures, at the right rank and in the right order. Leaving a closed class changes no rank.
- No reply tells a stranger, or a classmate in an open class, what you've drilled or dug. How long a reply takes isn't covered.
- The limits of 100 games and 20 classes hold, and each new plateau has enough ore. The server also checks these as it runs.
- The practice plateau can be won, and data from earlier builds still opens.
- Races, crashes and disk failures lose no saved write, and one that's repeated under its key isn't done twice.

## Working on it
`stet test` runs the tests, and `stet prove` checks the proofs. AGENTS.md says where things are, and NOTES.md lists the rules that must always hold and the finer points of play.
