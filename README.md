# Drill, Dig and Replant

A mine planning game, served as a JSON API. A player gets an invented bauxite plateau and twelve weeks before the rains. They drill to find the ore, then dig and blend it to fill five ships, and return the land to farming. The score is the profit. Practice games all share one plateau, and a trainer can run a class on a new one.

    stet build
    tmp/main

It listens on 127.0.0.1:8080 and saves in data/. HOST, PORT and DATA change those, and HOSTS lists the names that it answers to.

## A first game
This uses curl and jq, and gives away two of the plots that have ore.

```sh
U=http://127.0.0.1:8080
TOKEN=$(curl -s $U/join --json '{"name": "aissatou", "password": "a long password"}' | jq -r .token)
api() { curl -s -H "Authorization: Bearer $TOKEN" "$@"; }
G=$U/games/$(api -X POST $U/games | jq -r .id)

# Drill, wait a week, and look at the estimates.
for plot in C2 H2 C6 F5; do api $G/boreholes --json "{\"plot\": \"$plot\"}"; done
api -X POST $G/weeks/1/play
api $G/map

# Mine H2 and C6, which blend well. Fill the first ship, and restore H2.
api -X PATCH $G/schedule --json '{"weeks": [
  {"week": 2, "orders": [
    {"do": "dig", "plot": "H2", "level": 0, "to": "topsoil:H2"},
    {"do": "dig", "plot": "H2", "level": 1, "to": "dump"},
    {"do": "dig", "plot": "H2", "level": 2, "to": "stockpile:1"},
    {"do": "dig", "plot": "H2", "level": 3, "to": "stockpile:1"}]},
  {"week": 3, "orders": [
    {"do": "dig", "plot": "C6", "level": 0, "to": "topsoil:C6"},
    {"do": "dig", "plot": "C6", "level": 1, "to": "pit:H2"},
    {"do": "dig", "plot": "C6", "level": 2, "to": "stockpile:1"},
    {"do": "dig", "plot": "C6", "level": 3, "to": "stockpile:1"},
    {"do": "haul", "from": "stockpile:1", "to": "ship:1", "tons": 40000},
    {"do": "replant", "plot": "H2"}]}]}' | jq '.weeks[1].forecast'
api -X POST $G/weeks/2/play | jq .dug
api -X POST $G/weeks/3/play | jq .outcome
```

## The rules
**The plateau** has 80 plots, A1 to J8, of a quarter of a hectare each. A plot has 1,000 tons of topsoil at level 0, over five blocks of rock of 10,000 tons. Only the rock's grade is hidden. Good ore is high in alumina and low in silica, which are given in percent.

**Boreholes** cost $20,000, in the week that they're drilled. The rig drills one a day, in the order that you ask. Three days later the result gives the grade of all five blocks. Other plots are estimated from your results, level by level, with weights that fall with the fourth power of distance.

You can cancel a borehole until you play the week that it's drilled in. It then costs nothing, the later ones move up a day, and its plot can be ordered again. Once that week is played you get `too_late_to_cancel`, even if the result isn't back.

**Orders** are carried out in the order that you list them, up to 100 a week. The trucks move 65,000 tons a week, which covers everything but loading ships.

| Order | What it does | Cost a ton |
|-|-|-|
| `dig` a `plot`'s `level` `to` a place | Sends the top block to `dump`, `stockpile:1` to `stockpile:3`, or another plot's pit, such as `pit:C6`. Topsoil is saved by sending it to its own heap, such as `topsoil:C6` | $4 |
| `haul` some `tons` `from` a place `to` another | Takes from the dump or a stockpile, which are evenly mixed, to one of those or a pit | $2 |
| `haul` to a ship, such as `ship:1` | Loads from a stockpile, in that ship's week | $8 |
| `replant` a `plot` | Spreads its saved topsoil, once its pit holds 30% of the rock that was dug | $2 |

**Land.** Stripping a plot's topsoil takes a bond of $100,000, which comes back if you replant the plot before the rains. A plot with any backfill in it can't be dug deeper.

**Ships** pay for each ton if the whole cargo meets their grade, and nothing if it doesn't. Each ton that a ship doesn't get at its grade is fined $3.

| Ship | Week | Tons | Alumina at least | Silica at most | Price a ton |
|-|-|-|-|-|-|
| 1 | 3 | 40,000 | 45 | 3.5 | $24 |
| 2 | 5 | 60,000 | 46 | 3.0 | $25 |
| 3 | 7 | 80,000 | 47 | 3.0 | $26 |
| 4 | 9 | 80,000 | 48 | 2.8 | $28 |
| 5 | 11 | 100,000 | 49 | 2.5 | $30 |

On the practice plateau, it's possible to fill every ship, restore every plot and make over $4 million.

## Classes
Any player can train up to 20 classes, of 1 to 40 trainees with different names. Every name has 1 to 40 characters.

```sh
api $U/classes --json '{"name": "January", "trainees": ["Ann", "Bob"]}' | jq '.seats[] | {name, code}'
api $U/seats --json '{"code": "…"}'   # as Ann, with her code
```

**Its plateau** is invented when it starts. That has three lenses in new places, 60 to 120 blocks with alumina at least 42 and silica at most 5, and ore enough to blend all five cargoes at grade.

**A code** starts one game on that plateau, ever, and the game's summary has the `class`. An unknown code gets 404. Otherwise a refusal is the first of `class_closed`, `own_class`, `seat_taken` and `already_seated`, and doesn't use the code up. A class's game can't be deleted (`in_a_class`), except with its player's account.

**The trainer** can `GET` anything under the path of a class's game, and sees every seat. A seat is `empty`, `playing`, `finished` or `withdrawn`, which means that its account was deleted. It has its `game`, its `rank` and six figures: `weeks_played`, `profit`, `ships_on_grade`, `open_plots`, `restored_plots` and `boreholes_drilled`. All are null for an empty seat. A borehole counts once its week is played, even if its result isn't back. Ranked seats come first, by profit, and ties share a rank. The rest are in the trainer's order.

**A game is finished,** and ranked, once all 12 weeks are played. In a closed class, 11 are enough, and it's ranked by the profit that it has. Nothing that's scheduled or ordered for its week 12 counts.

**A withdrawn seat** keeps the figures that it had when the account was deleted, until the class is deleted. Its game goes with the account, so its `game` is null, and its code stays used. If the class was still open, it never has a rank, and has no effect on anyone else's. If the class had closed, it keeps its rank and its place in the list.

**A trainee** sees no code, and no game id but their own. Until the class closes, they see only their own seat, with no rank. They get 403 if they try to close or delete the class, and outsiders get 404.

**Closing** is final, and so are the figures and ranks. Drilling, canceling, scheduling and playing then get `class_closed`, and the trainer and the trainees can see the real ground. Until then, asking for it gets `class_open`.

**Deleting** the class, or its trainer's account, ends its codes and the trainer's access. Each game stays its player's, on the same plateau, and can be played on or deleted.

## Routes
| Route | What it does |
|-|-|
| `POST /join`, `POST /login` | Take a `name` and a `password`, and return a bearer `token` |
| `POST /logout` | End the session |
| `DELETE /me` | Delete the account, with its games and the classes that it trains. It always needs the `password`, and a wrong or missing one gets 403 |
| `GET /briefing` | The plateau's size, the trucks' load, the prices and the ships. It needs no token, and nor does `GET /healthz` |
| `POST /games`, `GET /games` | Start a practice game, or list all of yours. You may have 100 |
| `POST /seats` | Start a game in a class, with a `code` |
| `GET`, `DELETE /games/:id` | Its class, its next week, its profit and its land, or delete it |
| `POST`, `GET /games/:id/boreholes` | Order one at a `plot`, or list them with their results |
| `DELETE /games/:id/boreholes/:plot` | Cancel one, and list those that are left. A plot with no borehole gets 404 |
| `GET /games/:id/estimates` | Every block's estimated grade |
| `GET /games/:id/map` | The estimated ore, the boreholes and the pits, as text |
| `PATCH`, `GET /games/:id/schedule` | Replace the orders of the `weeks` that you send, or list the weeks left. Each has a forecast from your estimates |
| `POST /games/:id/weeks/:week/play` | Play the next week, and get its report: real grades beside the estimates, money and land |
| `GET /games/:id/weeks/:week` | That report again |
| `GET /games/:id/mine` | The pits, and what each place holds |
| `GET /games/:id/ledger` | Every move that's been made |
| `POST /classes`, `GET /classes` | Start a class with a `name` and `trainees`, or list those that you train or sit in, oldest first |
| `GET`, `DELETE /classes/:id` | Its seats and standings, or delete it |
| `POST /classes/:id/close` | Close it |
| `GET /classes/:id/plateau` | Every block's real grade, once it's closed |

Whatever the rules refuse gets 409 and changes nothing, as in `{"error":"block_is_buried","message":"week 2, order 1: something is still on top of that block"}`.

To retry a write to a game or a class safely, send it with an `idempotency-key` header. Once a write has been saved, a repeat under its key isn't done again for a day, and gets the same reply. If that reply was over 2,000 bytes, as most schedules, larger classes and long lists of boreholes are, the repeat gets 409 `already_done`. That means that the write was saved, so `GET` the schedule, the report, the boreholes or the class. A write that was refused isn't remembered, so its repeat is tried afresh, and may succeed.

## What's proved, and what's tested
These are proved for every call that doesn't panic. The proofs trust the store, the sign-in and the library that turns a reply into JSON. That a route passes a request on to the game as it was sent, and saves the game that comes back, is only tested. Where a rule below says that something is accepted, a closed class still refuses it.

**Digging and tons**
- Each plot's blocks leave the ground from the top down, once each, and never from under backfill or replanted soil.
- Each place holds the tons, alumina and silica that the ledger sent there, less what it took away. All places together hold what the ledger says was dug.
- Playing a week adds one ledger entry for each of its orders, and no others. A dug block is entered and reported with the place that it went to and its real grade on that game's plateau, and a haul takes its fair share of a heap's alumina and silica, to within 100 grams of each.

**The schedule**
- A change is accepted just when it names no week that's been played, and every order in the rest of the season is allowed by the rules above (src/playable.stet). No hidden grade has any say in that.
- No order in a saved schedule is refused when its week is played or forecast, whatever the ground. That doesn't cover a schedule that was saved by a build with looser rules. That nothing else panics, such as a sum that overflows, is only tested.

**The rig**
- It drills at most one hole a day, and no plot twice. A new hole goes after all the others, and no write changes their order.
- Canceling is accepted just when that plot has a hole whose week hasn't been played. That hole leaves the list, each later one moves up a day, and nothing else in the game changes. A refusal leaves the boreholes as they were.
- A week that's played pays for just the listed holes whose days are in it, and only listed holes give samples. So a canceled hole is never charged for, and gives no result.

**Estimates, and the hidden ground**
- A borehole has its result once it's due and never before, and the result is the real ground there. A game's samples are all of its results that are due, and nothing else.
- Once a plot's result is back, that's its estimate. Any other plot's is the weighted mean of all the game's samples at that level, to the nearest hundredth, and is within their range. The distances behind the weights are only tested.
- The estimates that a player is sent come from the samples of the game that they asked for. So do those behind its map and its forecasts, and those in a report, which are from the start of that week. How the map is drawn and what a forecast adds up to are only tested.
- A week gives the same game and the same report on any two plateaus that agree on the blocks that it digs and the results that it brings (src/privacy.stet). This says nothing of how long a request takes.

**Land and money**
- A plot that counts as restored is backfilled, has had its own saved topsoil spread on it, and hasn't been dug or filled since.
- A report and a game's summary count just those plots as restored, and every other stripped plot as open. A week takes one bond for each plot that it strips, and returns one for each that it restores.
- A week's sales are its ship's cargo at that ship's price if the cargo meets the grade, and otherwise nothing. The fine is for just the tons that the ship didn't get at its grade. The report shows that same cargo, and says truly whether it was on grade.

**Games**
- Only the next week can be played, and playing it adds one report. That it leaves the later weeks' orders alone is only tested.
- No write changes a game's plateau, reports, ledger entries or results, or a borehole that's been drilled, or adds an entry or a borehole to a week that's over. Deleting the whole game is allowed.
- A saved game can only be read for its own player, for the trainer of a class in which it has a seat, or for the standings of a class that the caller belongs to. A write can only change the caller's games.

**Accounts**
- An account is only deleted by `DELETE /me`, once the sign-in has confirmed that account's password. That it's the password from that request, and that a refusal gets 403, is only tested.

**Classes**
- A seat is only ever taken along with a new game of the caller's, on the class's plateau. It's the seat whose code was sent, and no write frees it or gives it to anyone else.
- A class's trainer, plateau and codes never change. The trainer's account has no seat in it, and no account has two. A person with a second account and a spare code can still take one.
- Only its trainer starts, closes or deletes a class. A closed class never reopens or gains a trainee.
- No write edits a game while its class is closed. Finding a game's class, or a code's, is only tested.
- No write deletes a class's game without leaving its figures on its seat, and whether the class had closed. A seat only gains those as its own game is deleted, and they never change.
- A seat is shown with its game's figures, or else with those that it kept. `boreholes_drilled` counts just the holes in the weeks that were played, and is never less than the number of results.
- The standings give a trainee no code, and nobody else's game id. While the class is open, they give no rank, and no name but the trainee's own. It's only tested that a seat's figures are read from its own game, and that a reply about a class gives away nothing beyond these standings.
- The debrief shows just the ground of a closed class that the caller belongs to.
- A game is shown as finished just when it has played 12 weeks, or 11 in a closed class. Wherever ranks are shown, each finished game has one, and no other game does.
- In a closed class, a withdrawn seat has a rank just if it had finished and left after the closing. That its leaving then changes no rank or place, and that one which left earlier affects nobody's, is only tested.
- Of two finished games, the one with more profit has the better rank, and equal profits have the same. Putting the right rank on each seat, and the seats in order, is only tested.

The compiler checks that only the route that plays a week and the debrief can look inside a real plateau. The rules on a game's past, on whose games a write changes, on how a class changes and on what a deleted game leaves are also checked at run time, on every write. The limits of 100 games and 20 classes are only checked there, and so is the rule that a new game on an invented plateau has a seat. Each invented plateau's ore is checked before it's used.

The rest is only tested:
- That the numbers in the code are the ones on this page, including each ship's week, size, grade and price.
- The costs of digging and hauling, a week's total, the profit, that a new hole gets the rig's next free day, and the forecasts. These are compared with a plain model over random seasons, along with every place's grade, the ledger and each ship's pay. Some seasons revise any week under the later ones, and some cancel boreholes.
- That the practice plateau doesn't change, that a season on it can be won, that a game from before there were classes still opens and plays, and that classes from before seats kept their figures follow today's rules.
- That the check of a plateau's ore is right, where its lenses go, and that plateaus and codes differ. Both come from the system's random numbers.
- The order of a seat's refusals, that a class's game can't be deleted, and what else deleting a class or an account leaves.
- The rest of each reply, such as the list of games, the boreholes, the ledger and what each place holds.
- That no reply tells a classmate in an open class, or a stranger, anything of your game. The reply to joining shows the time, which the size of anyone's write can move by a millisecond. So it's only tested to hide which of two plots you drilled, when both take as many bytes to store.
- That a write stores little beside its game, and that its repeat isn't done again once it's been saved.
- Requests that race, and crashes and disk failures while a week is played, a borehole is canceled, a seat is taken or a trainee leaves.
