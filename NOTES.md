# Notes

## Rules that must always hold
1. **Nobody jumps the queue.** A berth goes to the waiting ship whose notice was accepted first, and in a tie to the one that arrived first.
2. **No berth is given to two ships,** and no released berth stands empty while a ship is waiting.
3. **The charterer is charged for exactly the time that the terms say.** Waiting never counts under berth terms. From the end of the notice period, it counts inside port limits under port terms, and anywhere under 'whether in berth or not'. Shifting never counts, and nor does anything after cargo is done. Rule 12 says what a stoppage takes off.
4. **Laytime never exceeds the time since notice was tendered,** and no report, amendment or restart takes back laytime or demurrage that a statement has shown.
5. **Whatever the server has confirmed is still there after a restart,** a crash or a power failure.
6. **Every connection that waits for a ship hears when its turn comes.**
7. **Only the office releases berths, and an agent can't change another agent's ship or read its statement or its rates.**
8. **Nothing is dated or charged by a clock that's in doubt,** and only the office can have it trusted.
9. **A clock that's right is never doubted,** except after more than seven days between the last saved time and a start, or after it has jumped.
10. **Short of a crash, a wait never ends in silence** for a client that's still listening.
11. **Demurrage is charged for exactly the counted time beyond the allowance,** and despatch is earned only by finishing cargo within it. No ship has both, though an amendment can turn despatch into demurrage.
12. **A stoppage takes off only time that would have counted,** and nothing once the allowance is used up.
13. **A ship is settled on the last figures that were confirmed for it,** as if its charter had had them from the start, and also after a restart.
14. **Only a ship's own agent can amend its charter,** and an amendment changes nothing in the queue or the berths, and ends no wait.
15. **A restart never locks the figures of a ship that hasn't been shown demurrage,** and never unlocks demurrage that has been shown.
16. **However full of ships the memory is, and however many connections the agents hold, the office can sign in and release a berth, and the waits hear of it.** Another agent can sign in however many one holds.
17. **A server that can't go on exits with an error,** and doesn't stay up in silence.

## Other rules
- A notice is accepted as it's tendered. Times are whole seconds on the server's clock, and notices of the same second are tied.
- A ship outside port limits isn't waiting for a berth. It keeps the rank of its notice, and goes ahead of later notices once it arrives.
- Shifting begins when a ship is given a berth, and ends when it's reported moored.
- The notice period runs from the tender under all three terms. So port terms count from the later of its end and the arrival, and berth terms from the later of its end and the mooring.
- Laytime stops when cargo is reported done, or the ship to have sailed. There are no excepted days, other than by a stoppage.
- A charter covers the whole call, however late it's sent, but one that's sent after the sailing gets `ERR already_sailed`, and so does an amendment.
- An amendment takes something back if the ship's last statement, worked out again for the same moment, would show fewer seconds of demurrage or a smaller amount. It makes no difference whether the agent or the office asked for that statement, or how much has run up since. Despatch may go either way.
- A statement's demurrage counts as shown once it's on disk, which is just before the reply. So one that got `ERR down` or no reply may have locked the figures.
- Older builds didn't log whose statements were shown. So a start on their data, or without the clock's log, takes each ship's to have been shown as of the last saved time. That's logged before anything else is saved, so later starts assume no more.
- An amendment to a ship without a notice gets `ERR no_charter`. Figures are `unchanged` if their values are, however they're written. `ERR already_charged` comes after those, and before the clock's and the disk's refusals.
- A stoppage needs a charter, may begin at any stage, and doesn't lengthen the notice period. One that begins just as laytime reaches the allowance takes nothing off.
- A charter, a stoppage or finished cargo doesn't affect a ship's place in the queue or its berth, or end a wait.
- An amount is the seconds times the daily rate over 86,400, rounded once to the nearest hundredth, with a half going up. A rate may have leading zeros, as a period may.
- A ship that sails without `DONE` earns no despatch, and one that's done at exactly the allowance earns a despatch of nothing.
- A ship may have 500 stoppages, counting those of no seconds. `STOP` is also refused once memory is short, but `CHARTER`, `AMEND`, `RESUME` and `DONE` aren't.
- A berth starts closed, and is closed again when its ship sails, until the office releases it. A held berth can't be released.
- A ship that withdraws before mooring closes its berth too, even if others are waiting. The office only finds out from BERTHS.
- Any ship fits any berth. If several are free, a ship gets the one that was released first.
- A ship keeps its place, and is given its berth, whether or not a connection is waiting for it.
- A connection's requests are answered in order, so those after a WAIT are held until it ends. If they're more than the operating system will buffer, a closed sending side goes unnoticed, and the wait goes on.
- Reports are dated when the server takes them, and can't be backdated or undone. Only a charter's figures can be amended. Laytime runs on while the server is down.
- If the machine's clock is set back, the server's stands still until it has caught up, even over a restart. Meanwhile a notice moves it on by a second, if it has stood for that long or the server has restarted, so that only notices less than a second apart are tied.
- A start with a clock that's behind the last saved time expects time to go on from the saved one. A start saves no time itself.
- A change gets `ERR clock_in_doubt` only if the harbour and the limits would have let it through. That comes ahead of a full disk's `ERR try_later`.
- `CLOCK` takes a time in UTC and in whole seconds, and any other form is a bad request. It never moves the server's time back.
- The second that a notice adds to a standing clock is a saved time like any other. The server expects time to go on from there, so putting the clock right afterwards can leave it in doubt.
- A clock that was wrongly set ahead, and wasn't doubted, holds the server at the last time that it saved.
- The server won't start if `--berths` leaves out a berth that's free. If it leaves out one that's held, the ship keeps it, and BERTHS doesn't list it.
- There may be 10,000 ships that haven't sailed, and 1,000 for one agent. Ships that have sailed have no quota and are kept for good, and new ones are refused once memory is short.
- A notice period or a WAIT's timeout is at most a year, and a line at most 256 bytes.
- An agent's connections are counted by its name, whatever their tokens or addresses. The office's have no limit but the server's, so it can crowd out itself and the agents.
- A silent connection is closed after a minute if it hasn't signed in, and otherwise after an hour, unless it's in a WAIT.
- While the disk is full, a statement is given as of the last saved time, which its `as_of` line shows. If it would show demurrage for a ship in port, it gets `ERR try_later` unless that same statement has been shown before. After a crash or a power failure on a full disk, every request is refused until there's room.
- While a disk failure leaves a log in doubt, every request gets `ERR try_later`, even a read. If that failure refused a `CLOCK`, and the server crashes before the log is repaired, its time may have been saved after all.
- A log that has lost its end is taken for a crash, and the server starts without the later changes.
