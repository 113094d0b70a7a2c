# Notes

## Open questions
SPEC.md is a short brief. These are the readings that were chosen, for the owner to confirm.

- **Are days real days?** No. Each game has its own calendar, and the player moves it on a week at a time.
- **How full is "backfilled"?** Shipped ore never comes back, so a pit can't be filled to its old level. It's backfilled once it holds 30% of the tons of rock that were dug from it.
- **Is "its saved topsoil" the plot's own?** Yes. Another plot's won't do, so a plot whose topsoil was thrown away can never be restored.
- **Does "everything above it" include the neighbors, as a pit's slope would?** No, only the same plot. These pits are shallow.
- **Is a dug block a sample?** No. Its real grade is reported, but estimates use boreholes alone.
- **May a trainee play again?** Yes, and a new game starts with no samples. But a trainee can drill all 80 plots in a game that they throw away, and then play another knowing the whole plateau for nothing. If scores are to be compared, allow one game each, and let only known trainees join.
- **Who may join?** Anyone who can reach the server, with any number of accounts. Each can take about 10 MB with its games, and about 240 MB more for a day with 100,000 idempotency keys. Outside a trusted network, joining would need an invitation.
- **Is land "returned to farming" if it was never mined?** Yes. Stripping a plot's topsoil and putting it straight back costs $6,000 and counts as restored, so a game can show 20 hectares restored with no ore dug. The alternative is to count only plots that had a pit.
- **May rounding decide a cargo's grade?** Yes. A haul's alumina and silica are each rounded down to 100 grams, and the rest stays in the heap. So from a stockpile at 3.5025% silica, one load of 300 tons is off grade for ship 1, while 100 loads of 3 tons are on grade and earn $8,100 more. Rounding the other way would only favor the heap instead. A least size for a haul, or finer units, would shrink it.
- **Must a game in progress outlast a change to the rules?** It needn't. If a later build makes an order's rule stricter, a saved schedule that breaks it gets 500 when it's forecast or that week is played, until its player replaces that week. The alternative is for each game to keep the numbers that it began with.

## Rules that must always hold
1. No block is dug before everything above it is removed, and none is dug twice.
2. Every ton goes to a recorded place. Nothing is made or lost, whether tons, alumina or silica.
3. My estimates draw only on my own samples, and I learn nothing of the ground until a borehole's result is due or I've dug it.
4. Land counts as restored only when it's backfilled and its own saved topsoil is on top.
5. I'm paid for a ship's cargo if it meets the required grade, and only then.
6. Everyone gets the same plateau, and nobody else can see or change my game.
7. A week is played once, and my game's past never changes: not its reports, its ledger, its boreholes or their results.
8. A schedule that was accepted can always be played.

## Other rules that a player would notice
- A plot is drilled at most once, and a borehole can't be canceled. One whose result would come after the rains is refused.
- Boreholes and estimates describe the ground as it was before any digging.
- A report's estimates are those from the start of its week.
- All topsoil is 15% alumina and 40% silica. Once it's saved, it can only be replanted.
- A pit takes no more tons than the rock that came out of it, and nothing comes back out of a pit or a ship.
- A plot that was only stripped of its topsoil needs no backfill. A restored plot can't be dug or filled.
- A cargo that's off grade still sails, and stays in the ledger on its ship.
- A blend's alumina is shown rounded down and its silica rounded up, so a cargo that looks on grade is.
- A change to the schedule is refused if it would break a later week. A week with no orders is played idle.
- There's no budget, so the profit can be negative. Whatever is left in stockpiles at the rains earns nothing.
