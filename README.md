# Anchorage berth queue
This server keeps the queue for a port's berths, and works out what each ship's time in port costs. Ships' agents and the harbour office talk to it over TCP, a line at a time. An agent tenders notice that a ship is ready, reports its arrival and waits for a berth. The office releases berths as they free up, and each goes to the waiting ship with the earliest notice.

The time that counts against a ship's charterer is called *laytime*, and the charter allows a certain amount of it. The charterer owes *demurrage* for any more, and earns *despatch* by finishing cargo in less. The server gives a statement of all this whenever it's asked. Every change is on disk before it's confirmed, so it survives a restart.

Start with [the example](#from-notice-to-settlement), and read [the warnings](#warnings) before you rely on the server. [The protocol](#the-protocol), [the limits](#limits) and [what's proved](#whats-proved) are there to look up.

## Running it
    stet build
    export OFFICE_TOKENS=olga:office-demo-token-0001
    export AGENT_TOKENS=ann:agent-demo-token-0001,bob:agent-demo-token-0002
    tmp/main --listen 127.0.0.1:7400 --berths north,south --data data

Make each real token from 16 random bytes. There's no TLS, so keep the server on a trusted network or behind a tunnel.

## From notice to settlement
Connect twice, with `nc 127.0.0.1 7400` or the like, once as the agent and once as the office. Type what follows each `>`, and the server answers with the line below it.

The agent tenders notice for a ship, whose laytime can begin six hours later. Its charter allows 24 hours, with demurrage at 24,000 a day and despatch at 12,000. The ship then arrives and waits, and the `WAIT` is answered once the office releases a berth.

    Agent                                  Office
    > LOGIN agent-demo-token-0001          > LOGIN office-demo-token-0001
    OK agent                               OK office
    > NOTICE aurora/12 port 6h
    OK expected
    > CHARTER aurora/12 24h 24000 12000
    OK expected
    > ARRIVE aurora/12
    OK waiting 1
    > WAIT aurora/12                       > RELEASE north
    OK shifting north                      OK held aurora/12

The agent goes on to report that the ship has moored, stopped work for rain, finished its cargo and sailed.

    > MOOR aurora/12
    OK moored north
    > STOP aurora/12 rain
    OK moored north stopped rain
    > RESUME aurora/12
    OK moored north
    > DONE aurora/12
    OK moored north done
    > SAIL aurora/12
    OK sailed

`STATEMENT aurora/12` now lists the times of your call. It was over within the notice period, so the whole allowance was saved, and the statement ends like this:

    laytime 0
    allowed 86400
    despatch 86400 12000.00

A real call takes longer. Suppose that the ship tenders and arrives at 09:00 on 1 March, gets its berth at 18:00 and moors at 19:00. It rains for ten hours from midnight, cargo is done at 08:00 on 3 March, and the ship sails at 13:00. That comes to 30 hours of laytime, so the charterer owes for six:

    OK 11
    as_of 2027-03-03T13:00:00Z
    notice port 2027-03-01T09:00:00Z 2027-03-01T15:00:00Z
    anchorage 2027-03-01T09:00:00Z 2027-03-01T18:00:00Z 32400 10800
    shifting 2027-03-01T18:00:00Z 2027-03-01T19:00:00Z 3600 0
    alongside 2027-03-01T19:00:00Z 2027-03-03T13:00:00Z 151200 97200
    stoppage 2027-03-02T00:00:00Z 2027-03-02T10:00:00Z 36000 36000 rain
    done 2027-03-03T08:00:00Z
    laytime 108000
    allowed 86400
    expired 2027-03-03T02:00:00Z
    demurrage 21600 6000.00

Nothing counts until the notice period is over. After that, time counts at the berth under `berth` terms, inside port limits under `port` terms, and anywhere under `wibon`, which is 'whether in berth or not'. Shifting, from being given a berth until mooring, never counts, and nor does time after cargo is done. A stoppage doesn't count either, unless laytime has already reached the allowance.

## What's proved
The proofs cover one request at a time, once it has been parsed and its caller has signed in. They stop at the calls to the logs and to the waiting connections. Their times are whole seconds on the server's clock, so laytime is only as right as that clock is.

- **The queue.** A berth goes to the waiting ship with the earliest notice, and in a tie to the one whose arrival was reported first. A ship's position counts the ships ahead of it. No berth is held by two ships, and none is free while a ship is waiting. Only the office opens a berth, which closes when the office closes it or its ship sails.
- **Reports.** The harbour takes a report exactly when it's valid, and records it as it was made. No change loses a ship or rewrites its events. An amendment changes nothing but its charter's figures, and a refusal changes no ship or berth.
- **Laytime.** It grows by exactly the seconds described above, and never exceeds the time since notice. A statement's stages cover the call with no gap or overlap, and add up to the laytime.
- **Money.** Demurrage is for exactly the laytime beyond the allowance. Despatch is for exactly the time saved, and only once cargo is done. Each is at its own rate, and correctly rounded.
- **What has been shown.** No later event takes back laytime or demurrage. A statement's demurrage is logged before it's given, and remembered until the ship's next statement or its sailing. An amendment is only taken if it charges as much for that time, and only gets `already_charged` if it doesn't.
- **Saving.** A change is made only after the log has accepted it, and exactly when the reply is OK. A ship's turn is announced when it gets a berth or sails, and not before.
- **The clock.** While the server runs, its time never goes back, and only moves to a time that has been logged. A clock in doubt dates nothing unless the office confirms it, and no other clock gets `clock_in_doubt`.
- **Privacy.** An agent can't change another agent's ship. Its replies depend only on its own ships, their positions and which names are taken. That leaves out how long a reply takes, a statement's time, and the refusals that come from the limits, the clock, the disk or demurrage that has been shown.
- **Limits.** The agents never hold more than their share of the places for connections, and no ship gets more than 500 stoppages. A new ship or stoppage is only taken if a check of the memory passes.

No index or arithmetic in the server's own code can fail, short of a counter passing 2^63. A few assumptions, such as that the clock is before the year 10000, are checked at run time.

## What's only tested
- Each line is read as the right request, and the replies' text and the order of `QUEUE` are right. The whole server is compared with a model that counts a second at a time.
- Confirmed changes survive a kill, a power failure and a bad disk. A restart takes back nothing that was shown, and neither locks nor unlocks a ship's figures.
- Over a whole run, the doubt begins and ends as described below, and notices that are a second apart keep their order even if the clock is set back.
- Every waiting connection hears of its ship's turn, and a wait gets a reply however else it ends.
- The right refusal is given when several apply, and the limits refuse nothing that's within them. An agent never gets `already_charged` or `too_many_stoppages` for another's ship.
- Each agent's connection takes one place and gives it back, and the memory's shares are enough. So the office can release a berth however full the server is. The exit with 102 was only tried by hand.
- Signing in, the list of berths, the quotas of ships and the closing of silent connections work as described.

## The protocol
A request is one line, and the first is `LOGIN token`. The reply is `OK …` or `ERR reason`, and a listing is `OK n` followed by n lines. A ship belongs to the agent who first reports it, and "either" means that agent or the office.

| Request | Who | What it does |
|-|-|-|
| `NOTICE ship terms period` | agent | Tenders notice under `berth`, `port` or `wibon` terms, with a period like `6h`, `90m` or `30s` |
| `ARRIVE ship` | agent | Reports arrival in port limits, before or after the notice |
| `CHARTER ship allowed demurrage despatch` | agent | Gives the allowed laytime and two daily rates, once, between the notice and the sailing. They cover the whole call |
| `AMEND ship allowed demurrage despatch` | agent | Replaces those figures until the ship sails, as if the charter had always had the new ones |
| `WAIT ship [timeout]` | either | Replies once the ship has been given a berth or has sailed, or at the timeout or a shutdown |
| `MOOR ship` | either | Reports that the ship is at its berth |
| `STOP ship reason` | either | Begins a stoppage, at any stage between the charter and `DONE` |
| `RESUME ship` | either | Ends the stoppage, as do `DONE` and `SAIL` |
| `DONE ship` | either | Reports that a moored ship's cargo is finished. It keeps its berth |
| `SAIL ship` | either | Reports that it has left, or withdraws it from the queue |
| `STATUS ship` | either | Says where the ship stands |
| `STATEMENT ship` | either | Lists its laytime statement, even after it has sailed |
| `RELEASE berth` | office | Gives a berth to the first waiting ship, or leaves it free for the next |
| `CLOSE berth` | office | Takes back a free berth |
| `QUEUE` | office | Lists the waiting ships in order, as `ship accepted arrived agent` |
| `BERTHS` | office | Lists the berths, each as `free`, `held ship` or `closed` |
| `CLOCK time` | office | Gives the true time, as in `2027-03-01T09:12:00Z`, to have the machine's clock trusted |

A name or a reason has up to 64 letters, digits and `-_./`, in either case. A ship's name can't be used again, so put the voyage in it. An allowance is written like a period, from a second to a year. A rate has no decimals or two, from `0` to `9999999.99`.

A report is answered with the ship's status. That's `expected` (tendered, but not arrived), `arrived` (but not tendered), `waiting position`, `shifting berth`, `moored berth` or `sailed`. Until the ship sails, it ends in `stopped reason` during a stoppage, and in `done` after `DONE`.

src/refusal.stet lists the reasons for refusing a request. The server also closes the connection with `login_first`, `bad_token`, `bad_request`, `keep_open` or `busy`. Keep the sending side open during a `WAIT`, since a client that closes it, as `nc -N` does, gets `ERR keep_open` and has to wait again.

### A statement's lines
The lines from `allowed` on need a charter, and only one of the last three appears.

| Line | What it says |
|-|-|
| `as_of time` | The time that the statement runs to |
| `notice terms from to` | The notice period |
| `stage from to seconds counted` | The time that the ship was `outside` port limits, at the `anchorage`, `shifting` or `alongside` |
| `stoppage from to seconds excepted reason` | Each stoppage of a second or more, with the seconds that it took off |
| `done time` | When cargo was finished, if it has been |
| `laytime seconds` | The total of the stages' counted seconds |
| `allowed seconds` | The allowance |
| `expired time` | When laytime reached the allowance, if it has |
| `demurrage seconds amount` | The laytime beyond the allowance, if there's any |
| `despatch seconds amount` | Or else the time saved, even none, if cargo is done |
| `remaining seconds` | Or else what's left of the allowance, even if the ship has sailed |

An amount is the seconds times the daily rate over 86,400, rounded once to the nearest hundredth, with a half going up.

## Warnings
### A ship belongs to its agent's name
A ship belongs to the name in `AGENT_TOKENS`, letter for letter, and not to the token. You can safely change an agent's token. But if you respell `ann` as `Ann`, she loses her ships, and whoever is given the name `ann` gets them.

### A statement that shows demurrage locks the figures
**Amend an estimate before anyone asks for a statement that would show demurrage.** Once the agent or the office has been shown some, new figures have to charge at least as many seconds and as much money for the same time, or they get `ERR already_charged`. So the allowance can no longer grow, though the despatch rate can still be anything. A statement that gets `ERR down` or no reply may have locked the figures too, but one that gets `ERR try_later` hasn't.

### Some requests aren't safe to send again
After `ERR down` or no reply, a change may or may not have been made. `NOTICE`, `ARRIVE`, `CHARTER`, `MOOR`, `DONE` and `SAIL` are safe to repeat. These five are made a second time if someone has undone them since:

| Request | The harm | What to check first |
|-|-|-|
| `STOP` | After a `RESUME`, it begins a second stoppage | That neither `STATUS` nor the statement shows the stoppage |
| `RESUME` | After another `STOP`, it ends that later stoppage | That the ship is still in the same stoppage. The statement shows when it began |
| `AMEND` | After a later `AMEND`, it puts the older figures back | That none of the agent's other connections has sent newer ones |
| `RELEASE` | It reopens a berth that has closed since, and may send a ship there | That `BERTHS` says `closed`, and the berth is really ready for a ship |
| `CLOSE` | After another `RELEASE`, it takes the berth back again | That nobody has released it since |

A statement that's only asked for as a check still locks the figures, if it shows demurrage.

### The machine's clock can be wrong
The server saves its time at each change, statement and `CLOCK`, and expects it to go on from there.

**If the clock is behind the saved time,** the server's time stands still until it has caught up. Meanwhile no laytime runs, and a stoppage in that time is lost, even though `CLOCK` says `OK trusted`. That also happens when a clock that was ahead, and wasn't doubted, is put right.

**If the clock is more than five minutes ahead of what's expected,** it's in doubt. Changes then get `ERR clock_in_doubt`, and statements are as of the last saved time, while other reads and waits go on. The office should do this:
1. Put the machine's clock right, which usually ends the doubt. Don't restart the server first, since a start trusts a clock that's up to seven days past the saved time.
2. If the doubt goes on, send `CLOCK` with the true time in UTC, read afresh from another clock. `ERR wrong_time` means that the two are over five minutes apart.
3. Have the refused changes sent again. They're dated when they're taken, and laytime has run on meanwhile.

A right clock needs `CLOCK` too after a start that's more than seven days past the saved time, so send it before restarting an idle server. It may also be needed after the machine has been suspended, or a slow clock has been put forward.

**Some clocks that are ahead aren't doubted,** and nothing undoes what they charge. The server trusts leaps of five minutes or less, which can add up, and a clock that the office confirms. A start trusts one that's within the seven days, or any clock if nothing is saved.

### The data folder
It holds two logs. harbour.* has the changes, and clock.* has the time and the demurrage that statements have shown.
- The server can't tell a log that has lost its end, such as a backup that was cut short, from a crash. It starts without the later changes, or without the later locks on figures.
- Early builds didn't log whose statements were shown, so the first start on their data locks every ship that was on demurrage at the last saved time. They won't start on the data once this build has saved anything.

## Limits
The server's memory is what `STET_MEMORY` or its container gives it, and at least 16 MB. Ships get half of it, connections a fifth, and long replies a sixteenth.

**Amendments have no limit,** so a runaway script can grow the log without end, and fill the disk for everyone.

**Ships.** There may be 10,000 that haven't sailed, and 1,000 for one agent. Those that have sailed are kept for good and have no quota, so one agent can fill the ships' half of the memory, which takes about 750,000 ships for 256 MB. Everyone's new ships then get `ERR too_many_ships`, and their stoppages `ERR too_many_stoppages`, until the server is given more. A ship may also have only 500 stoppages. An agent can use up any name by reporting it first.

**Connections.** There's room for one to each 200 KB of memory, or for about seven tenths of the limit on open files, whichever is less. The agents may hold two thirds of those. An agent gets another only while it holds fewer than the agents have left, and otherwise its `LOGIN` gets `ERR busy`.

| With | Connections | For all the agents | For one agent |
|-|-|-|-|
| 16 MB | 81 | 54 | 27 |
| 64 MB | 327 | 218 | 109 |
| 256 MB | 1,310 | 873 | 437 |
| 1,024 open files | 704 | 469 | 235 |

**Long replies.** Only a few statements and `QUEUE`s can be on their way at once, and the rest wait. A client that stops reading keeps its place for up to a minute. So an unread `QUEUE` can delay the next one, and two such agents can delay the other agents' statements, though not the office's.

**Too little memory.** If the saved ships need more than their half, there are fewer connections. With room for under 24, the server exits with 2 at the start and asks for more memory. If the memory ever stays full for five seconds, it exits with 102, so run it under something that restarts it.

## Working on it
NOTES.md has the rules that must always hold, and the smaller ones that this page leaves out.

| In src/ | What's there |
|-|-|
| talk, protocol, replies, access, board | A connection: its requests, replies, caller and waits |
| desk | The one task that answers every request |
| logs, clock_log | What's saved on disk |
| timekeeper, doubt | The server's time |
| harbour, ships, papers, archive | The ships and berths, and the rules for changing them |
| laytime, settlement, charges | What a statement shows |
| memory, seats, long_replies | The limits on load |
| privacy, proofs/ | Proofs that stand apart from the code |
| scenes/, drawn/, story.tests | Tests of the whole server, whose helpers are in main.tests |

`stet prove --thorough` checks the proofs. `stet test --thorough --scripts` runs the tests, and the scripts in test/, which load the built server. After a change to the toolchain or to what's kept in memory, build it and run the slower scripts too:

    PROGRAM=$PWD/tmp/main PORT=7401 stet run slow/full_port.stet
    PROGRAM=$PWD/tmp/main PORT=7401 stet run slow/stopped_port.stet
