# Reviews

## 2027-01-07, at ea8705f (after AMEND)
I found one bug, which needs a small memory limit. I found no wrong queue, statement or amount, and no lost change.

### What I tried
- 63,000 random requests to the built server from two agents and the office, through 64 kills and shutdowns, against a second-by-second model of my own. Every reply agreed, including 5,500 amendments that were taken and 1,900 that got `already_charged`.
- Odd text: tabs, CR LF, capitals, leading zeros, huge figures, bad UTF-8, lines of 255 to 257 bytes and an `AMEND` that's cut off partway. Also strangers, wrong tokens, and one `AMEND` from 200 connections at once.
- A second server on the same folder, also through a link, and a log that's damaged, cut short, emptied or missing, or is replaced or removed while in use.
- A full port of 10,000 ships, 60 of them with 500 stoppages, with 30,000 amendments, 4,000 waits through a release and a shutdown, and 300 `QUEUE`s at once. Then a full port with the memory full, at 16, 24, 32 and 64 MB.
- In simulated time, a call of several days and a clock that's wrong at a start.

### Bug: with the memory full, one QUEUE leaves the server answering nobody
**Input.** Start with `STET_MEMORY=16M` or `24M`, and eleven agents.
1. Ten agents each send `NOTICE ship wibon 0s` and `ARRIVE ship` for 999 ships. I used names of 64 characters, and at 16 MB short ones like `ship0/1` too.
2. The other sends `ARRIVE` and `SAIL` for new ships with names of 64 characters, until it gets `ERR too_many_ships`. That takes about 26,500 at 16 MB, and 52,500 at 24 MB.
3. Each waiting ship's agent sends `CHARTER ship 1s 100 1` and `STATEMENT ship`. All are answered, and so is `BERTHS`.
4. With five connections open, one of them in a `WAIT`, the office sends `QUEUE`.

**The right answer** is the listing, or at worst the loss of that one request. README.md says that full memory refuses new ships and stoppages, and that *some* connections crash if there are too many, such as 250. The office should still be able to release a berth, and the wait should hear of it (rules 6 and 10).

**What it did.** `QUEUE` was reset with no reply, and a new connection's `LOGIN` then got no reply either. That was still so 150 seconds later, with no requests in between. By then the wait had been reset with no reply, and so had the idle connections of the office and an agent. The process stayed up and listening, so nothing that watches for an exit would restart it. A restart brought it back, and the next `QUEUE` did the same again.

At 32 and 64 MB, some of several `QUEUE`s at once were reset, but the server went on.

### For the owner to decide
README.md or NOTES.md allows each of these, but they could hurt a user. I saw each happen.
1. **A restart locks an estimate that nobody has seen.** A ship with `CHARTER e 84h 24000 12000` counts 86 hours, and nobody asks for its statement. Another agent reports a ship, and the server is shut down and started. `AMEND e 90h 24000 12000` then gets `ERR already_charged`, and the ship owes 2,000 that its true figures don't. Rule 4 doesn't call for this refusal, since nothing was shown.
2. **Checking an amendment can make its typing slip permanent.** On a charter of `90h 24000 12000`, the agent sends `AMEND t 1s 2400000 12000`, and asks for the statement to see the result. Neither the allowance nor the hundredfold rate can then be put back, by the agent or the office. The office locks the figures in the same way just by asking for a statement. The ticket wanted slips to be mendable, so this is the first open question in NOTES.md.
3. **An agent can rewrite a settlement and leave no sign on the statement.** After `DONE`, the office was shown `despatch 3599 499.86`. `AMEND c 8760h 24000 9999999.99` made that `despatch 31535999 3649999880.61`. Likewise `AMEND b 8760h 0 0` just before `SAIL` wiped out demurrage that nobody had asked about. No request shows the earlier figures.
4. **A clock that's wrong at a start charges for good.** With the clock four days ahead and in doubt, a restart and one statement showed `demurrage 259200 72000.00` for a ship that had just tendered. That stayed once the clock was put right, and a longer allowance got `ERR already_charged`.
5. **Amendments have no limit,** and README.md's limits don't say so. One connection added 1.3 MB to the log in three seconds, so a runaway script could fill the disk for everyone.
6. **A log that's cut short starts with older figures,** and only a line in the server's own log says so. A ship whose demurrage had been amended away owed it again.
7. **A ship that withdraws while shifting closes its berth,** and the next ship goes on waiting until the office notices.

## 2027-01-07, at c886b1c (a second look at the same code)
I found two more ways into the outage above, and neither needs a `QUEUE`. Both need a small memory limit. I found no wrong queue or amount while the clock was right, and no lost change.

### What I tried
- Filling the memory with sailed ships and restarting at the same limit, at every size from 16 to 72 MB and at four up to 256 MB. Also a log of 73 MB under a limit of 16 MB. Then `WAIT` and `SAIL` in a full port with the memory full.
- Failing writes and syncs in the built server, by a file size limit and by injected errors. Also 60 kills and shutdowns during a start.
- Logs from two earlier builds, which carry over. Those builds refuse a newer log, and leave it intact.
- A shutdown with 14,900 waits, and with a slow disk and busy agents. Every wait got a reply. So did two that lasted half an hour, with half a line and 3,000 requests behind them.
- Long batches with a bad line in the middle, 30 full `QUEUE`s left unread, strangers filling the listener, and odd agents' names, tokens and lists of berths.
- The time for a start, which was under 3 seconds with a full port, 20,000 calls and 150,000 stoppages.
- In simulated time, a clock that's set back or put right during a call, and a restart after eight idle days.

### Bug: with the memory full, WAIT or SAIL leaves the server answering nobody
**Input.** Start with eleven agents, and `STET_MEMORY` as in step 4.
1. Ten agents each send `NOTICE ship/N wibon 0s` and `ARRIVE ship/N` for 999 ships, so that N runs from 0 to 9989.
2. The other sends `ARRIVE old/N` and `SAIL old/N` for new ships, until it gets `ERR too_many_ships`. That takes about 52,450 at 20 MB, and 66,400 at 24 MB.
3. Each waiting ship's agent sends `CHARTER ship/N 1s 100 1`, and two seconds later `STATEMENT ship/N`. All are answered. The agents disconnect, leaving one connection in `WAIT ship/9989`, and two of the office's.
4. The office goes through the ships in order on one connection, reading each reply before it sends the next request:
   - **At 20 MB,** it sends `WAIT ship/N 0s`, which returns at once and changes nothing.
   - **At 18 or 24 MB,** it sends `SAIL ship/N`.

**The right answer** is `OK waiting …` or `OK sailed` each time. README.md says that full memory refuses new ships and stoppages, and that some connections crash if there are about 250. Here there are three, and the sailings are emptying the port. The office should still be able to release a berth, and the open wait should get a reply (rules 6 and 10).

**What it did.** The 8,192nd `WAIT` was reset with no reply. So was the 8,303rd `SAIL` at 24 MB, and the 5,911th at 18 MB. A new `LOGIN` then got no reply, and still got none 150 seconds later. By then the open wait and the office's idle connection had been reset too. The process stayed up and listening.

A restart brought it back with nothing lost, and the remaining sailings went through. The `WAIT`s stopped it again, at the 8,798th.

The sailings also stopped it at 19 MB, and lost one connection at 16 MB. They went through at every other whole size up to 48 MB. The `WAIT`s went through at 16, 24 and 32 MB. So try a cure at many sizes.

### For the owner to decide
These are in addition to the seven above. I saw each happen, and each could hurt a user.
1. **One agent's waits can lock the office out.** At 64 MB, 1,637 connections that waited for one ship filled the listener. With 1,024 file descriptors, 703 waits did, which is less than one for each ship of an agent's quota. The office's new connections got `ERR busy`, so it couldn't release the berth that they were waiting for. README.md gives no limit on connections.
2. **A clock that's set back erases a stoppage.** With the clock an hour behind, a `STOP` and a `RESUME` 50 minutes apart both got `OK`, but the statement has no line for them. The ship owed `demurrage 600 166.67`, and should have earned 333.33 in despatch.
3. **Putting a clock right can stop every ship's laytime for days.** The server started four days ahead and took one report. The clock was put right, and `CLOCK` said `OK trusted`. A new ship then lay alongside for two days on `24h 24000 12000`, and got `laytime 0` and `despatch 86400 12000.00`. It should have owed 24,000. Only the dates on its statement show that anything is wrong.
4. **A restart after a quiet week refuses `DONE`, though the clock is right.** The office's `BERTHS` shows no sign of the doubt. It sent `CLOCK` six hours later, and the ship was charged 6,000 for those hours, since a report can't be backdated.
5. **Sending a change again isn't always safe,** though README.md advises it after no reply. A repeated `STOP` began a second stoppage, because the office had sent `RESUME` in between. A repeated `AMEND` put its figures back over a later one from another connection.
6. **A ship belongs to a name in `AGENT_TOKENS`,** which README.md and NOTES.md don't say. When `a0` was respelled `A0` with the same token, that agent got `ERR not_yours` for its own ship. Another token that was given the old name could read the ship's statement.
