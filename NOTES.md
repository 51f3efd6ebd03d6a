# Notes

## Rules that must always hold
1. **Nobody jumps the queue.** A berth goes to the waiting ship whose notice was accepted first, and in a tie to the one that arrived first.
2. **No berth is given to two ships,** and no released berth stands empty while a ship is waiting.
3. **The charterer is charged for exactly the time that the terms say,** and never for more than has passed since the notice. Shifting never counts, and nor does anything after cargo is done. A stoppage takes off only time that would have counted, and nothing once the allowance is used up.
4. **A ship is settled on the last figures that were confirmed for it,** as if its charter had had them from the start. Demurrage is for exactly the laytime beyond the allowance, and despatch is earned only by finishing cargo within it, so no statement has both.
5. **What a statement has shown stands, and nothing else locks a ship's figures.** No report, amendment or restart takes back laytime or demurrage that has been shown, and no restart locks a ship that hasn't been shown demurrage.
6. **Whatever the server has confirmed is still there after a restart,** a crash or a power failure.
7. **Every connection that waits for a ship hears when its turn comes.** Short of a crash, a wait that ends in any other way also gets a reply, if its client is still listening.
8. **Only the office releases berths, and an agent can't change another agent's ship or read its statement or its rates.**
9. **Only a ship's own agent can amend its charter,** and an amendment changes nothing in the queue or the berths, and ends no wait.
10. **Nothing is dated or charged by a clock that's in doubt,** and only the office can have it trusted. A right clock is never doubted, unless it has jumped or a start is more than seven days past the last saved time.
11. **However full of ships the memory is, and however many connections the agents hold, the office can sign in and release a berth, and the waits hear of it.** Another agent can sign in however many one holds.
12. **A server that can't go on exits with an error,** and doesn't stay up in silence.

## Other rules
These are the ones that neither SPEC.md nor README.md gives.

### Ships and berths
- A ship outside port limits isn't waiting for a berth. It keeps the rank of its notice, and goes ahead of later notices once it arrives.
- A ship keeps its place, and is given its berth, whether or not a connection is waiting for it. Any ship fits any berth, and if several are free it gets the one that was released first.
- A berth starts closed. A ship that withdraws while it's shifting closes its berth too, even if others are waiting, and the office only finds out from `BERTHS`.
- The server won't start if `--berths` leaves out a berth that's free. If it leaves out one that's held, the ship keeps it, and `BERTHS` doesn't list it.

### Laytime and figures
- A notice is accepted as it's tendered, and its period runs from then under all three terms. Berth terms count from the later of its end and the mooring.
- Reports can't be backdated or undone, and laytime runs on while the server is down.
- No days are excepted, other than by a stoppage. A stoppage doesn't lengthen the notice period, and one of no seconds counts toward the 500.
- No report about a charter, a stoppage or cargo affects a ship's place in the queue, or ends a wait.
- An amendment gets the first of these refusals that applies: `bad_request`, `agents_only`, `unknown_ship` or `not_yours`, `already_sailed`, `no_charter`, `unchanged` and `already_charged`. The last can tell an agent that the office has seen the statement.
- Figures are `unchanged` if their values are, however they're written. A rate or a period may have leading zeros.

### The clock
- While the server's time stands still, a notice moves it on by a second, if it has stood for that long or the server has restarted. So only notices that are less than a second apart are tied. That second is a saved time like any other, so putting the clock right afterwards can leave it in doubt.
- A start saves no time itself. If its clock is behind the saved time, or over seven days past it, it expects time to go on from the saved one.
- `CLOCK` takes a time in UTC and in whole seconds, and any other form is a bad request. It never moves the server's time back.

### Connections
- A line is at most 256 bytes, and a notice period or a wait's timeout at most a year.
- Requests are answered in order, so those after a `WAIT` are held until it ends. They're dropped after `ERR keep_open`, which isn't given if the ship's turn has already come or the timeout is `0s`. If they're more than the operating system will buffer, a closed sending side goes unnoticed, and the wait goes on.
- An agent's connections are counted by its name, whatever their tokens or addresses. The office's have no limit but the server's, so it can crowd out itself and the agents. No wait is ended to make room.
- A silent connection is closed after a minute if it hasn't signed in, and otherwise after an hour, unless it's in a `WAIT`.

### Memory
- The ships' half includes what each ship in port may still need. So only a new ship or a stoppage is ever refused for lack of memory.
- The agents may have one statement on its way for each 4 MB of memory, and one agent half of those. The office has as many of its own as one agent. It may also have one `QUEUE` on its way for each 128 MB, and always one.

### The disk
- A change gets any other refusal that applies ahead of `clock_in_doubt`, and that ahead of a full disk's `try_later`.
- While the disk is full, a statement is as of the last saved time. If it would show demurrage for a ship in port, it gets `ERR try_later` unless that same statement has been shown before. After a crash or a power failure on a full disk, every request is refused until there's room.
- While a disk failure leaves a log in doubt, every request gets `ERR try_later`, even a read. If that failure refused a `CLOCK`, and the server crashes before the log is repaired, its time may have been saved after all.
- A start without the clock's log locks figures as a start on an older build's data does. What it assumes is logged before anything else is saved, so later starts assume no more.
