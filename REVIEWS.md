# Reviews

## 2027-01-07, at ea8705f (after AMEND)
I found one bug, which needs a small memory limit. I found no wrong queue, statement or amount, and no lost change.

### What I tried
- 63,000 random requests to the built server from two agents and the office, through 64 kills and shutdowns, against a second-by-second model of my own. Every reply agreed, including 5,500 amendments that were taken and 1,900 that got `already_charged`.
- Odd text: tabs, CR LF, capitals, leading zeros, huge figures, bad UTF-8, lines of 255 to 257 bytes and an `AMEND` that's cut off partway. Also strangers, wrong tokens, and one `AMEND` from 200 connections at once.
- A second server on the same folder, also through a link, and a log that's damaged, cut short, emptied or missing, or is replaced or removed while in use.
- A full port of 10,000 ships, 60 of them with 500 stoppages, with 30,000 amendments, 4,000 waits through a release and a shutdown, and 300 `QUEUE`s at once. Then a full port with the memory full, at 16, 24, 32 and 64 MB.
- In simulated time, a call of several days and a clock that's wrong at a start.

### Bug: with the memory full, one QUEUE leaves the server answering nobody
**Input.** Start with `STET_MEMORY=16M` or `24M`, and eleven agents.
1. Ten agents each send `NOTICE ship wibon 0s` and `ARRIVE ship` for 999 ships. I used names of 64 characters, and at 16 MB short ones like `ship0/1` too.
2. The other sends `ARRIVE` and `SAIL` for new ships with names of 64 characters, until it gets `ERR too_many_ships`. That takes about 26,500 at 16 MB, and 52,500 at 24 MB.
3. Each waiting ship's agent sends `CHARTER ship 1s 100 1` and `STATEMENT ship`. All are answered, and so is `BERTHS`.
4. With five connections open, one of them in a `WAIT`, the office sends `QUEUE`.

**The right answer** is the listing, or at worst the loss of that one request. README.md says that full memory refuses new ships and stoppages, and that *some* connections crash if there are too many, such as 250. The office should still be able to release a berth, and the wait should hear of it (rules 6 and 10).

**What it did.** `QUEUE` was reset with no reply, and a new connection's `LOGIN` then got no reply either. That was still so 150 seconds later, with no requests in between. By then the wait had been reset with no reply, and so had the idle connections of the office and an agent. The process stayed up and listening, so nothing that watches for an exit would restart it. A restart brought it back, and the next `QUEUE` did the same again.

At 32 and 64 MB, some of several `QUEUE`s at once were reset, but the server went on.

### For the owner to decide
README.md or NOTES.md allows each of these, but they could hurt a user. I saw each happen.
1. **A restart locks an estimate that nobody has seen.** A ship with `CHARTER e 84h 24000 12000` counts 86 hours, and nobody asks for its statement. Another agent reports a ship, and the server is shut down and started. `AMEND e 90h 24000 12000` then gets `ERR already_charged`, and the ship owes 2,000 that its true figures don't. Rule 4 doesn't call for this refusal, since nothing was shown.
2. **Checking an amendment can make its typing slip permanent.** On a charter of `90h 24000 12000`, the agent sends `AMEND t 1s 2400000 12000`, and asks for the statement to see the result. Neither the allowance nor the hundredfold rate can then be put back, by the agent or the office. The office locks the figures in the same way just by asking for a statement. The ticket wanted slips to be mendable, so this is the first open question in NOTES.md.
3. **An agent can rewrite a settlement and leave no sign on the statement.** After `DONE`, the office was shown `despatch 3599 499.86`. `AMEND c 8760h 24000 9999999.99` made that `despatch 31535999 3649999880.61`. Likewise `AMEND b 8760h 0 0` just before `SAIL` wiped out demurrage that nobody had asked about. No request shows the earlier figures.
4. **A clock that's wrong at a start charges for good.** With the clock four days ahead and in doubt, a restart and one statement showed `demurrage 259200 72000.00` for a ship that had just tendered. That stayed once the clock was put right, and a longer allowance got `ERR already_charged`.
5. **Amendments have no limit,** and README.md's limits don't say so. One connection added 1.3 MB to the log in three seconds, so a runaway script could fill the disk for everyone.
6. **A log that's cut short starts with older figures,** and only a line in the server's own log says so. A ship whose demurrage had been amended away owed it again.
7. **A ship that withdraws while shifting closes its berth,** and the next ship goes on waiting until the office notices.
