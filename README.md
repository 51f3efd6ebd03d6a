# Anchorage berth queue
A TCP server that keeps a port's berth queue, and a laytime statement for each ship, with its demurrage or despatch. Agents tender notice of readiness, report arrival and wait for a berth. The harbour office releases berths as they free up. Each change is on disk before it's confirmed, so the queue survives a restart.

## Running it
    stet build
    export OFFICE_TOKENS=olga:office-demo-token-0001
    export AGENT_TOKENS=ann:agent-demo-token-0001,bob:agent-demo-token-0002
    tmp/main --listen 127.0.0.1:7400 --berths north,south --data data

The data folder holds two logs: harbour.* has the changes, and clock.* has the time of the last statement or `CLOCK`, and the demurrage that statements have shown.

Make each real token from 16 random bytes. There's no TLS, so keep the server on a trusted network or behind a tunnel.

Connect twice, with `nc 127.0.0.1 7400` or the like. Here the agent's WAIT is answered when the office releases a berth:

    Agent                             Office
    > LOGIN agent-demo-token-0001     > LOGIN office-demo-token-0001
    OK agent                          OK office
    > NOTICE aurora/12 wibon 6h
    OK expected
    > ARRIVE aurora/12
    OK waiting 1
    > WAIT aurora/12                  > RELEASE north
    OK shifting north                 OK held aurora/12
    > MOOR aurora/12
    OK moored north

## The protocol
A request is one line, and the first is `LOGIN token`. The reply is `OK …` or `ERR reason`, and a listing is `OK n` followed by n lines.

| Request | Who | What it does |
|-|-|-|
| `NOTICE ship terms period` | agent | Tenders notice. The terms are `berth`, `port` or `wibon` (whether in berth or not), and the notice period is like `6h`, `90m` or `30s` |
| `ARRIVE ship` | agent | Reports arrival in port limits, before or after the notice |
| `WAIT ship [timeout]` | either | Replies once the ship has been given a berth or has sailed, or at the timeout or a shutdown |
| `MOOR ship` | either | Reports that the ship is at its berth |
| `CHARTER ship allowed demurrage despatch` | agent | Gives the allowed laytime and two daily rates, once, between the notice and the sailing. The allowance is written like a notice period, from a second to a year. A rate has no decimals or two, from `0` to `9999999.99` |
| `AMEND ship allowed demurrage despatch` | agent | Replaces the charter's three figures, which are written as for `CHARTER` |
| `STOP ship reason` | either | Begins a stoppage, at any stage between the charter and `DONE`. The reason is written like a name |
| `RESUME ship` | either | Ends the stoppage, as do `DONE` and `SAIL` |
| `DONE ship` | either | Reports that a moored ship's cargo is finished. Nothing counts afterwards, but it keeps its berth |
| `SAIL ship` | either | Reports that it has left, or withdraws it from the queue |
| `STATUS ship` | either | Says where the ship stands |
| `STATEMENT ship` | either | Lists its laytime statement, even after it has sailed |
| `RELEASE berth` | office | Gives a berth to the first waiting ship, or leaves it free for the next |
| `CLOSE berth` | office | Takes back a free berth |
| `QUEUE` | office | Lists the waiting ships in order, as `ship accepted arrived agent` |
| `BERTHS` | office | Lists the berths, each as `free`, `held ship` or `closed` |
| `CLOCK time` | office | Gives the true time, as in `2027-03-01T09:12:00Z`, to have the machine's clock trusted |

A ship belongs to the agent who first reports it, and "either" means that agent or the office. Its status is `expected` (tendered, but not arrived), `arrived` (but not tendered), `waiting position`, `shifting berth`, `moored berth` or `sailed`. Until it sails, that ends in `stopped reason` during a stoppage, and in `done` after `DONE`.

A name has up to 64 letters, digits and `-_./`, in either case. A ship's name stands for one call at the port and can't be used again, so put the voyage in it.

A statement gives the notice period, and then each stage with its start, its end, its seconds and the seconds that count:

    OK 7
    as_of 2027-03-01T09:13:00Z
    notice wibon 2027-03-01T09:00:00Z 2027-03-01T09:01:00Z
    outside 2027-03-01T09:00:00Z 2027-03-01T09:01:40Z 100 40
    anchorage 2027-03-01T09:01:40Z 2027-03-01T09:05:00Z 200 200
    shifting 2027-03-01T09:05:00Z 2027-03-01T09:05:30Z 30 0
    alongside 2027-03-01T09:05:30Z 2027-03-01T09:12:10Z 400 400
    laytime 640

Keep the sending side open during a WAIT. The server can't tell a client that has closed it, as `nc -N` does, from one that has gone. So unless the ship's turn has already come or the timeout is `0s`, it replies `ERR keep_open` and closes the connection. Requests that were held behind the wait are dropped, and the ship keeps its place.

src/refusal.stet lists the reasons for a refusal, which changes nothing. The server closes the connection after `login_first`, `bad_token`, `bad_request`, `keep_open` and `busy`.

## Sending a request again
After `ERR down` or no reply, a change may or may not have been made. `NOTICE`, `ARRIVE`, `CHARTER`, `MOOR`, `DONE` and `SAIL` are safe to send again, since a ship can only have one of each.

**These can do harm when they're repeated.** Each is refused only while its effect still holds. If it was made and someone has undone it since, it's made a second time.

| Request | The harm | What to check first |
|-|-|-|
| `STOP` | After a `RESUME`, it begins a second stoppage | If `STATUS` says `stopped`, don't send it. If not, ask whether the office or the agent has sent `RESUME`, or look for the stoppage in the statement |
| `RESUME` | After another `STOP`, it ends that later stoppage | Send it only if `STATUS` says `stopped` and it's the same stoppage. A later one may have the same reason, and the statement shows when it began |
| `AMEND` | After a later `AMEND`, it puts the older figures back | That none of the agent's other connections has sent newer figures. A statement shows the allowance, but not the rates |
| `RELEASE` | If the berth has been closed since, or its ship has sailed or withdrawn, it opens the berth again, and may send the next ship to it | If `BERTHS` says `free` or `held`, don't send it. `closed` can mean either, so check that the berth is really ready for a ship now |
| `CLOSE` | After another `RELEASE`, it takes the berth back again | If `BERTHS` says `free`, ask whether anyone has released it since |

A statement that shows demurrage locks the ship's figures, even if it was only asked for as a check, so amend an estimate first. For `CLOCK`, read the true time afresh. The other requests change nothing.

## From notice to settlement
This charter allows 24 hours, with demurrage at 24,000 a day and despatch at 12,000:

    1 March 09:00  Agent   > NOTICE boreas/7 port 6h           OK expected
                   Agent   > CHARTER boreas/7 24h 24000 12000  OK expected
                   Agent   > ARRIVE boreas/7                   OK waiting 1
    1 March 18:00  Office  > RELEASE south                     OK held boreas/7
    1 March 19:00  Agent   > MOOR boreas/7                     OK moored south
    2 March 00:00  Agent   > STOP boreas/7 rain                OK moored south stopped rain
    2 March 10:00  Agent   > RESUME boreas/7                   OK moored south
    3 March 08:00  Agent   > DONE boreas/7                     OK moored south done
    3 March 13:00  Agent   > SAIL boreas/7                     OK sailed

`STATEMENT boreas/7` then leaves out the ten hours of rain, and the five between finishing cargo and sailing:

    OK 11
    as_of 2027-03-03T13:00:00Z
    notice port 2027-03-01T09:00:00Z 2027-03-01T15:00:00Z
    anchorage 2027-03-01T09:00:00Z 2027-03-01T18:00:00Z 32400 10800
    shifting 2027-03-01T18:00:00Z 2027-03-01T19:00:00Z 3600 0
    alongside 2027-03-01T19:00:00Z 2027-03-03T13:00:00Z 151200 97200
    stoppage 2027-03-02T00:00:00Z 2027-03-02T10:00:00Z 36000 36000 rain
    done 2027-03-03T08:00:00Z
    laytime 108000
    allowed 86400
    expired 2027-03-03T02:00:00Z
    demurrage 21600 6000.00

Time in a stoppage doesn't count, and doesn't lengthen the notice period. But once on demurrage, always on demurrage: from the moment that laytime reaches the allowance, stoppages take nothing off. Shifting still never counts. A charter covers the whole call, however late it's sent.

These lines follow the stages, and those from `allowed` on need a charter:

| Line | What it says |
|-|-|
| `stoppage from to seconds excepted reason` | Each stoppage of a second or more, oldest first. `excepted` is the seconds that would have counted but for it. One that's still going runs to `as_of` |
| `done time` | When cargo was finished, if it has been |
| `laytime seconds` | The total of the stages' counted seconds, including time on demurrage |
| `allowed seconds` | The allowance |
| `expired time` | When laytime reached the allowance, if it has |
| `demurrage seconds amount` | The laytime beyond the allowance, if there's any |
| `despatch seconds amount` | Or else the time saved, even none, if cargo is done |
| `remaining seconds` | Or else what's left of the allowance, even if the ship has sailed |

An amount is the seconds times the daily rate over 86,400, rounded once to the nearest hundredth, with a half going up.

## Amending a charter
An agent can send an estimate with `CHARTER`, and put it right with `AMEND` as often as it needs until the ship sails, even during a stoppage or after `DONE`. The reply is the ship's status. The statement is then worked out as if the charter had had those figures from the start. So a shorter allowance can turn despatch into demurrage, and make a past stoppage count. Nothing changes in the queue or the berths, and no wait ends.

A refused amendment changes nothing, and gets the first of these that applies:

| Refusal | Why |
|-|-|
| `bad_request` | A figure is missing, badly written or outside its limits |
| `agents_only` | The office sent it |
| `unknown_ship`, `not_yours` | Nobody has reported the ship, or it's another agent's |
| `already_sailed` | Sailing closes the charter |
| `no_charter` | There's no charter to amend |
| `unchanged` | The charter already has those figures |
| `already_charged` | It would take back laytime or demurrage that a statement has shown |
| `clock_in_doubt`, `try_later` | The clock or the disk refuses, as for any change |

**Amend an estimate before asking for a statement that would show demurrage.** Once the agent or the office has been shown some, new figures have to charge at least as many seconds and as much money for the same time. So the allowance can no longer grow, and the demurrage rate can only fall if a shorter allowance makes up for it. The despatch rate can still be anything.

A restart neither locks nor unlocks a ship's figures, since a statement's demurrage is put on disk before it's sent. If the disk refuses, the statement gets `ERR try_later`, and locks nothing. One that gets `ERR down` or no reply may have locked them.

Builds from before that was logged didn't record whose statements were shown. So the first start on their data counts as showing every ship's, as of the last saved time. Once this build has saved anything, they won't start on the data.

## When the clock is wrong
The server expects the time to be the last one that it saved, plus the time that has really passed since. While the machine's clock is more than five minutes ahead of that, it's in doubt. A change then gets `ERR clock_in_doubt`, and a statement is given as of the last saved time, which its `as_of` line shows. Other reads and waits go on.

A start can't tell a wrong clock from downtime. It trusts a clock that's up to seven days past the last saved time, or any clock if nothing is saved, and expects time to go on from there. Otherwise it goes on from the last saved time.

**What the office should do** on `ERR clock_in_doubt`:
1. Put the machine's clock right, if it's wrong. The doubt then usually ends by itself. Don't restart the server first, since a start trusts far more.
2. If the doubt goes on, send `CLOCK` with the true time in UTC. Take that from another clock, since the machine's own time would confirm any mistake. If the two are within five minutes, the server saves the machine's time and replies `OK trusted`. `ERR wrong_time` means that one of them is wrong, and `ERR try_later` that the disk refused.
3. Have the refused changes sent again. They're dated when they're taken, and laytime has run on meanwhile.

A right clock needs `CLOCK` after a start that's more than seven days past the last saved time. Only a change, a statement or `CLOCK` saves the time, so send `CLOCK` before restarting a server that has been idle. It may also be needed after the clock is put forward to the right time, if the server started or saved a time while it was wrong, and after the machine has been suspended.

**These wrong clocks still get through,** and nothing undoes what they charge:
- One that leaps ahead by five minutes or less. Such leaps add up if a time is saved between them, and so does a clock that runs fast.
- One that's ahead at a start, but no more than seven days past the last saved time, even if it was in doubt before the restart.
- Any clock at a start with nothing saved.
- One that the office confirms.
- One that's behind. The server's time stands still until the clock has caught up with the last saved time, and what happens meanwhile is dated too early.

## Limits
The server's memory is what `STET_MEMORY` or its container gives it, and at least 16 MB. Ships get half of it, connections a fifth, and long replies a sixteenth.

**Connections.** There's room for one to each 200 KB of memory, or for about seven tenths of the limit on open files, whichever is less. The agents may hold two thirds of those, and the rest are left for the office and for clients that are signing in. An agent gets another only while it holds fewer than the agents have left. So one agent can take half of their share, the next half of what remains, and so on. An excess `LOGIN` gets `ERR busy`, and no wait is ended to make room.

| With | Connections | For all the agents | For one agent |
|-|-|-|-|
| 16 MB | 81 | 54 | 27 |
| 64 MB | 327 | 218 | 109 |
| 256 MB | 1,310 | 873 | 437 |
| 1,024 open files | 704 | 469 | 235 |

**Ships.**
- Ships that have sailed are kept for good, and an agent has no quota of them. So one agent's runaway script can fill the ships' half, which takes about 750,000 ships for 256 MB. Everyone's new ships then get `ERR too_many_ships`, until the server is given more memory.
- That half includes what's set aside for each ship in port: its charter, its demurrage, its line in `QUEUE` and its sailing. So those are never refused for lack of memory.
- A ship may have 500 stoppages, including those of no seconds. After that, or once the ships' half is full, `STOP` gets `ERR too_many_stoppages`. Charters and stoppages are kept for good too, so ships that have them fill it sooner.
- An agent can use up any name by reporting it first.

**Long replies** take turns, since each holds its memory until it has been read. A client that reads nothing for a minute is dropped, and until then it keeps its turn.
- The agents may have one statement on its way for each 4 MB of memory, and one agent half of those. The office has as many of its own as one agent.
- The office may have one `QUEUE` on its way for each 128 MB, and always one.

**Too little memory.**
- Ships can be over their half if the limit has been lowered, or an older build filled the memory. There are then fewer connections. With room for under 24, the server exits with 2 at the start, and asks for more memory.
- If the memory still fills up for five seconds, so that requests would be lost, the server exits with 102. Run it under something that restarts it.

**The logs.**
- Once the log holds a `CHARTER` or a `DONE`, a build from before those reports won't start on it.
- The server can't tell a log that has lost its end, such as a backup that was cut short, from a crash. It starts without the later changes, and at most logs a line about it. If that's the clock's log, demurrage that was shown later is no longer locked.

## What's proved
The proofs cover one request at a time, once it has been parsed and its caller has signed in. They stop at the calls to the logs and to the waiting connections, and don't cover how a reply is put together or sent. Their times are whole seconds on the server's clock, so laytime is only as right as a clock that isn't doubted. They take real time from the machine's steady clock, which nobody can set.

About the queue (src/harbour.stet):
- When a ship is given a berth, every ship that's left waiting had a later notice, or a notice of the same second and a later arrival. Arrivals of the same second count in the order that they were reported, so there's never a tie.
- A waiting ship's position is one more than the number of waiting ships that are ahead of it by that rule.
- No berth is held by two ships, and none is free while a ship is waiting.
- A notice, an arrival, a mooring or a sailing is valid exactly when the caller may make it, it's new, the ship hasn't sailed, and a ship that moors has a berth. No other is taken. One that's taken is recorded for the ship that it names, with the terms and period that were tendered, and is never dated before an earlier change. No ship appears or gains an event in any other way, apart from being given a berth.
- The same goes for `CHARTER`, `STOP`, `RESUME` and `DONE`, with their allowance, rates and reason. A charter needs a notice and the ship's own agent, a stoppage needs a charter and unfinished cargo, and `DONE` needs a mooring. Stoppages never overlap, and none of these reports changes a ship's place in the queue or its berth.
- `AMEND` is valid exactly when it's from the ship's own agent, before the sailing, and gives a charter different figures. It replaces those, and changes nothing else about any ship, the queue or the berths.
- A ship that has sailed reads back just as it was, though it's packed to save memory (src/archive.stet).
- No change loses a ship or rewrites one of its recorded events, only an amendment changes a charter's figures, and a refused change leaves everything as it was.
- A berth opens only when the office releases it, and closes only when the office closes it or its own ship sails. A ship is only given the berth that's being released, or else the one that has been free longest.
- The office can release any berth that's neither free nor held, and close any that's free.
- An agent's request never frees a berth, and only takes a free one for that agent's own ship. It can't change another agent's ship, so the only berth that it can close is the one that its own ship sails from.

About making a change, and the clock (src/desk.stet, src/timekeeper.stet and src/doubt.stet):
- A change is made only after the log has accepted it, and is logged only if it can be made. It's the change that was asked for, in that caller's name and at the server's time, and it's made exactly when the reply is OK.
- A valid change is refused only by the disk, by a clock in doubt, or by a check of the limits, the list of berths and the demurrage that has been shown. That this check refuses nothing else is only tested.
- The demurrage in a ship's last statement is remembered until it sails, and a log has accepted any that's new before the statement is given. No other request, and no statement that's refused, changes what's remembered. On an older build's data, a start remembers what each ship's would have shown at the last saved time. An amendment is only taken if its figures charge as many seconds and as much money for that time, and only gets `already_charged` if they don't.
- A new ship or stoppage is only taken if a check of the memory passes, and no ship is given more than 500 stoppages. That the check sets enough aside is only tested.
- A statement is as of the last saved time, which is that of the last change, statement or `CLOCK` that a log accepted. While the server runs, that time never goes back, and it only moves to what the machine's clock shows just then, or by one second for a notice.
- A statement is up to date unless the clock is in doubt or the disk refuses to save its time.
- While the clock is in doubt, no change is made and the saved time doesn't move, except by the office's `CLOCK`. No other clock gets `clock_in_doubt`.
- The time that the server expects is set at a start, by the rule of seven days, and then only when the saved time moves. A clock that was trusted at the last of those, and has kept pace with real time since, isn't doubted.
- `CLOCK` is accepted exactly when the office sends a time within five minutes of the machine's, unless the disk fails. The saved time is then no earlier than the machine's.
- A ship's turn is announced when it's given a berth or sails, and not before.

About connections (src/seats.stet):
- An agent is given a place exactly when it holds fewer than the agents have left. Together they never hold more than their two thirds, and none holds more than half of that, rounded up. That each connection takes one and gives it back is only tested.

About privacy (src/privacy.stet):
- An agent can't read another agent's statement or rates. Its replies and refusals depend only on its own ships, their positions in the queue and which names are taken.
- The proof leaves out `already_charged` and `too_many_stoppages`, which say something about a ship's demurrage or stoppages. That an agent never gets them for another's ship is only tested.
- An agent can still learn a little from how long a reply takes, and from the limits and the clock. `too_many_ships` and `too_many_stoppages` can show that the port or the memory is full, and `already_charged` that the office has seen the ship's statement. That refusal, `clock_in_doubt` and a statement's times can also show when the server last saved something.

About a statement, given a ship's recorded events and latest figures (src/laytime.stet):
- Laytime grows by exactly the seconds that the terms count, apart from those in a stoppage before the allowance is used up. Shifting never counts, nor does time after `DONE`, and under berth terms nor does waiting.
- A stoppage runs from its report until `RESUME`, `DONE`, the sailing or the statement's time. Its excepted seconds are exactly those of it that would have counted, or none once the allowance is used up, and nothing else is taken off.
- The stages' lines run from the tender until the sailing, or the statement's time, with no gap or overlap. The ship was at a line's stage from its start to its end, and each second of laytime is counted on the line that covers it.
- Laytime never exceeds the time since notice was tendered.
- As long as the clock doesn't go back, no later event takes back time that has been counted, or changes the stages' lines up to then, unless the charter is amended.

About a settlement, given the same (src/settlement.stet and src/charges.stet):
- Demurrage is for exactly the laytime beyond the allowance. Despatch is for exactly the time saved, and only if cargo is done within the allowance. Each amount is at its own rate, and rounded as above.
- `expired` is the moment that laytime reached the allowance, and is there exactly when it has.
- As long as the clock doesn't go back, no later event lessens the demurrage that a statement has shown, or changes its despatch, unless the charter is amended. No statement has both.
- After an amendment, no statement shows less laytime or demurrage than an earlier one did, provided that the new figures charge as much for the earlier one's time. The server checks that against the ship's last statement. If the earlier one showed no demurrage, any figures will do.

No index or arithmetic in the server's own code can fail, short of a counter passing 2^63. A few assumptions, such as that the clock is before the year 10000, are checked at run time.

## What's only tested
- That each line reaches the desk as the right request, and that the replies' text and QUEUE's order are right. The whole server is compared with a second-by-second model (src/model.tests), through restarts and a clock that's set back or in doubt.
- That confirmed changes survive a kill, a power failure and a bad disk, and that replaying the log rebuilds the same harbour, with each ship's last figures.
- That a restart takes back no laytime or demurrage that a statement has shown, even with the clock set back.
- That over a whole run of statements, amendments and restarts, just those amendments are refused that would take something back. So a restart neither locks nor unlocks a ship's figures, and an older build's demurrage stays locked.
- That a change in doubt gets any other refusal first, and that the doubt begins and ends as a model of the rule says, through leaps, restarts and `CLOCK`.
- Which refusal a report gets if several apply, and that `STOP` isn't refused short of its limits.
- That notices which are a second or more apart get different dates, even with the clock set back.
- That every waiting connection hears the announcement of its ship's turn, and that a wait gets a reply however else it ends.
- That the office can sign in and release a berth, however full the memory is and however many connections the agents hold. The exit with 102 was tried by hand, on a build that took ships without limit.
- Signing in, the list of berths, the quotas of ships and the closing of silent connections.

test/run.stet runs the built server with a full port of 10,000 ships, one of them with 500 stoppages, and kills and restarts it. test/memory.stet fills its memory, and expects `ERR too_many_ships`, `ERR too_many_stoppages`, a restart that works and none with too little memory. It also crowds it with waits that have many requests behind them. test/connections.stet has the agents take every connection that they can. test/full_port.stet and test/crowded_port.stet fill both the port and the memory, and have the office work through every ship.

The scripts in slow/ do that at other limits and in other ways. After a change to what the server keeps in memory, build it and run each:

    PROGRAM=$PWD/tmp/main PORT=7401 stet run slow/full_port.stet
    PROGRAM=$PWD/tmp/main PORT=7401 stet run slow/stopped_port.stet

## The files
talk.stet handles a connection, and hands each request to the one task in desk.stet, which logs and makes the changes. timekeeper.stet is its clock and remembers the demurrage that has been shown, doubt.stet says when the machine's clock is in doubt, and board.stet is where connections wait. memory.stet shares out the memory, and seats.stet the connections. The rules are in harbour.stet, ships.stet, papers.stet, laytime.stet, settlement.stet and charges.stet, which do no input or output, archive.stet keeps the ships that have sailed, and replies.stet words the replies. src/proofs has the lemmas about laytime. NOTES.md has the rules that must always hold, and the smaller ones.
