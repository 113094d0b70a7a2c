# Notes

## Open questions
None.

## Rules that must always hold
1. No block is dug before everything above it is removed, and none is dug twice.
2. Every ton goes to a recorded place. Nothing is made or lost, whether tons, alumina or silica.
3. My estimates draw only on my own samples. Until my class closes, I learn its ground only from my own boreholes that are due and my own digging: not from classmates, other games, ids or codes. The same goes for the ground in a practice game.
4. Land counts as restored only when it's backfilled and its own saved topsoil is on top.
5. I'm paid for a ship's cargo if it meets the required grade, and only then.
6. Everyone in a class plays the same plateau, and every practice game is on the practice plateau. A game's plateau never changes, even when its class is deleted.
7. A week is played once, and my game's past never changes: not its reports, its ledger, the boreholes that have been drilled or their results.
8. A schedule that was accepted can always be played, unless the game's class is closed.
9. Only I can change my game, and only I and its class's trainer can look inside it.
10. A code starts one game at most, ever, even if requests race or the server crashes.
11. Closing a class is final. For as long as it exists, none of its games can be played on, and no seat's figures or rank change.
12. The rig drills at most one hole a day, in the order that I asked, and each result takes three days. A canceled hole is never charged for, and never gives a result.
13. Nobody can delete my account without my password.
14. Deleting an account never hides from the trainer how much its seat drilled.

## Other rules that a player would notice
- A borehole whose result would come after the rains is refused.
- Boreholes and estimates describe the ground as it was before any digging.
- A dug block isn't a sample. Its real grade is reported, but estimates use boreholes alone.
- A report's estimates are those from the start of its week.
- "Everything above" a block means its own plot, and not the neighbors.
- All topsoil is 15% alumina and 40% silica. Once it's saved, it can only be replanted.
- A pit takes no more tons than the rock that came out of it, and nothing comes back out of a pit or a ship.
- A plot that was only stripped of its topsoil needs no backfill, and counts as restored once it's replanted. One whose topsoil was thrown away can never be restored. A restored plot can't be dug or filled.
- A cargo that's off grade still sails, and stays in the ledger on its ship.
- A haul's alumina and silica are each rounded down to 100 grams, and the rest stays in the heap. That may decide a cargo's grade.
- A blend's alumina is shown rounded down and its silica rounded up, so a cargo that looks on grade is.
- A change to the schedule is refused if it would break a later week. A week with no orders is played idle.
- There's no budget, so the profit can be negative. Whatever is left in stockpiles at the rains earns nothing.
- After five wrong passwords, a try at deleting the account may have to wait, or get 429. A body that's JSON but not an object, such as `[]`, gets 415 if it's sent as JSON. One that's sent as `text/plain` is read as a JSON object or a form, so a bare password gets 403. No refusal deletes anything.
- A game needn't outlast a change to the rules. If a later build makes an order's rule stricter, a saved schedule that breaks it gets 500 when it's forecast or played, until its player replaces that week.
- A class's names are kept and compared as they were sent, so "Ann" and "ann" are different. Their length is in Unicode characters.
- The limit of 20 classes counts closed ones, but not deleted ones.
- A seat's own refusals come before the limit of 100 games. In a closed class's game, `class_closed` comes before any refusal by the rules of play, and before the 404 for a plot with no borehole. A path that names no plot at all, such as K1, always gets 404.
- A class's lenses have the sizes and ores of the practice plateau's. They don't overlap, and each one's center is at least a plot away from all three of the practice plateau's. Some plots have ore far more often than others.
- One person can hold two seats in a class, with two accounts and two codes. The trainer sees that each seat is taken, and all of its boreholes, or just their number once it's withdrawn.
- A class that was closed by a build that needed 12 weeks ranks its games of 11 too. That changes its ranks once, on the upgrade, which is the only exception to rule 11.
- A seat that was withdrawn by a build that kept no figures has nulls and no rank, even if its class had closed by then.
- A class's plateau has 360,000 tons that blend to every ship's grade. The server doesn't check that the trucks can uncover them in time, or at what profit, so compare profits only within a class.
