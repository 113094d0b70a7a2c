# Reviews

## 2027-01-09, at 1ca3cea
**No bug found.** These were tried on the built server:
- **468 random seasons against a separate model:** about 17,000 schedule changes and 18,000 attempts to cancel a borehole, with 141 kills. Every estimate, map, forecast, report, ledger and profit agreed.
- **Odd input:** plots, weeks, places, ids and codes that are nearly right, huge tonnages, missing and repeated fields, and names in other scripts.
- **Strangers and races:** a classmate, an outsider and a guest reading a game, and its trainer writing to it. Two players on one code, canceling against playing and closing, and leaving against starting a class or taking a seat.
- **Repeats and damage:** kills during keyed writes, each of the store's files cut short or removed, and a second server on the same data.
- **The largest input:** a class of 40 and a player with 100 games, each game with 80 holes and 1,200 orders. Listing them took under 5 ms, and a restart 0.7 s. Each of 1,500 new plateaus took under 10 ms, and had 68 to 98 blocks of ore.

### For the owner to decide
Each of these was seen, and looks deliberate. The likeliest to hurt come first.
1. **Closing a class strands a trainee who stops after the last ship.** That sails in week 11, but only a game with all 12 weeks played is ranked. Ann had played 11 weeks with the better profit, and Bob 12. Closing gave Bob rank 1 and Ann none, and her week 12 then got `class_closed`. Should closing warn of unfinished games, or rank them?
2. **A spare code shows a trainee the whole plateau.** A second account took an absent classmate's seat, drilled all 80 plots, read the results and deleted itself. NOTES.md says that the trainer sees such a seat's boreholes, but that ends with the account: the trainer then sees only `withdrawn`, and gets 404 for the game. Should a withdrawn seat keep a trace, or a trainer be able to cancel a code?
3. **A stranger can fill the server, since anyone may have any number of accounts.** With `STET_MEMORY=256MiB`, 23 accounts saved about 2,200 full schedules in 8 seconds. A trainee then got 507 for drilling, playing and taking a seat. Nothing was lost, but no route lets an operator remove those accounts. Should joining be limited?
4. **A closed class's results can still change.** The winner deleted her account, and second place became rank 1. Should closing freeze them?
5. **A stricter rule in a later build hides a saved schedule.** On a scratch build whose trucks move 60,000 tons, a game with a week of 62,000 got 500 for `GET …/schedule`. A `PATCH` names the bad week, and replacing it mends the game, but the player can't read their orders first.
6. **A refused write runs again under its idempotency key,** though README.md says that a repeat "gets the first reply". Canceling A1 under a key got 404. After A1 was ordered, the same request under that key got 200 and canceled it. That's how the server library works, so README.md could say "a repeat of a write that was saved".

Two other named gaps showed no harm. A hole drilled on day 7 gets `too_late_to_cancel` after week 1, and was charged in that week. On 300 class plateaus, a lower bound on the digging that the five ships need was close to the practice plateau's, and well within the trucks' load. That doesn't show that each can be won.
