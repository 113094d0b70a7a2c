# Reviews

## 2027-01-09, at 1ca3cea
**No bug found.** These were tried on the built server:
- **468 random seasons against a separate model:** about 17,000 schedule changes and 18,000 attempts to cancel a borehole, with 141 kills. Every estimate, map, forecast, report, ledger and profit agreed.
- **Odd input:** plots, weeks, places, ids and codes that are nearly right, huge tonnages, missing and repeated fields, and names in other scripts.
- **Strangers and races:** a classmate, an outsider and a guest reading a game, and its trainer writing to it. Two players on one code, canceling against playing and closing, and leaving against starting a class or taking a seat.
- **Repeats and damage:** kills during keyed writes, each of the store's files cut short or removed, and a second server on the same data.
- **The largest input:** a class of 40 and a player with 100 games, each game with 80 holes and 1,200 orders. Listing them took under 5 ms, and a restart 0.7 s. Each of 1,500 new plateaus took under 10 ms, and had 68 to 98 blocks of ore.

### For the owner to decide
Each of these was seen, and looks deliberate. The likeliest to hurt come first.
1. **Closing a class strands a trainee who stops after the last ship.** That sails in week 11, but only a game with all 12 weeks played is ranked. Ann had played 11 weeks with the better profit, and Bob 12. Closing gave Bob rank 1 and Ann none, and her week 12 then got `class_closed`. Should closing warn of unfinished games, or rank them?
2. **A spare code shows a trainee the whole plateau.** A second account took an absent classmate's seat, drilled all 80 plots, read the results and deleted itself. NOTES.md says that the trainer sees such a seat's boreholes, but that ends with the account: the trainer then sees only `withdrawn`, and gets 404 for the game. Should a withdrawn seat keep a trace, or a trainer be able to cancel a code?
3. **A stranger can fill the server, since anyone may have any number of accounts.** With `STET_MEMORY=256MiB`, 23 accounts saved about 2,200 full schedules in 8 seconds. A trainee then got 507 for drilling, playing and taking a seat. Nothing was lost, but no route lets an operator remove those accounts. Should joining be limited?
4. **A closed class's results can still change.** The winner deleted her account, and second place became rank 1. Should closing freeze them?
5. **A stricter rule in a later build hides a saved schedule.** On a scratch build whose trucks move 60,000 tons, a game with a week of 62,000 got 500 for `GET …/schedule`. A `PATCH` names the bad week, and replacing it mends the game, but the player can't read their orders first.
6. **A refused write runs again under its idempotency key,** though README.md says that a repeat "gets the first reply". Canceling A1 under a key got 404. After A1 was ordered, the same request under that key got 200 and canceled it. That's how the server library works, so README.md could say "a repeat of a write that was saved".

Two other named gaps showed no harm. A hole drilled on day 7 gets `too_late_to_cancel` after week 1, and was charged in that week. On 300 class plateaus, a lower bound on the digging that the five ships need was close to the practice plateau's, and well within the trucks' load. That doesn't show that each can be won.

## 2027-01-09, at a6f9045
**No bug found.** This looked where the review above didn't, on the built server:
- **Whether a class's plateau can be won.** On each of 200, a search that knew the ground found a schedule that starts digging in week 2, and the server played it. All five ships sailed full and on grade every time, for a profit of $4.01 to $4.30 million. Every dug block matched the debrief.
- **Upgrades.** One data folder went through the builds at 30bd377, 0a8fdc0, 0340b31 and this one, with a kill between each. Its 39 games, stopped at every week, read the same afterward, and its class, sessions and idempotency keys still worked. Each unfinished game then played to the rains, 31 after canceling an old borehole, and paid for just its listed holes. The two builds from before classes refused the newer data, and left it whole.
- **A full disk, and full memory.** The disk was imitated by a limit on file size. Logging in, reading, repeating a keyed write, closing a class, deleting and leaving still worked, and a restart under the same limit lost nothing.
- **The data folder** reached through a link, and moved, replaced or removed while in use (item 2).
- **Accounts.** A name that's taken again inherits no game, seat or key. Nor does another player who sends the same key. A logout survives a kill, and the log held none of the password, token and codes that were looked for.
- **Other races.** Twelve requests at once under one key, for one name, and for different weeks of one schedule, and more against the limits of 20 classes and 100 games. Forty trainees played the largest season at once, and the slowest reply took 0.2 s.
- **README.md's examples** as written, other methods, odd paths such as `DELETE …/boreholes/..`, unknown fields, and `HOSTS`.

README.md's "What's proved" wasn't checked again, as the issue asked.

### For the owner to decide
Each was seen, and could fairly be meant. The six above are still open.
1. **A wrong password deletes an account in the first ten minutes of a session.** A trainer who had just joined sent `DELETE /me` with `{"password": "not my password"}`. It got 204, and her trainee then got 404 for the class. The code means to need no password for that long, but neither README.md nor NOTES.md says so, and classrooms share computers. Should leaving always need the password, or at least refuse a wrong one?
2. **`/healthz` says `ok` while nothing can be saved.** The data folder was moved away and a copy put in its place, as a careless restore would do. Writes then got 503 until a restart, and the log said why, but `/healthz` still got 200. One write just after the swap got 201, and was saved only in the folder that had been moved. Should the health check cover saving?
3. **Class plateaus have favorite plots.** Of 1,000, C3 had ore in 77%, C2 in 72%, E4 in 20% and J8 in 4%. Any player can learn that, by starting, closing and deleting classes of their own. It tells nothing of one class in particular, but it gives a head start on where to drill. Is that even enough for a ranked class?
