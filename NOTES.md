# Notes

## Open questions about the spec
1. **Who accepts a notice?** The spec gives the office no step for it, so the server accepts a notice as it's tendered. Times are whole seconds on the server's clock, and notices of the same second are tied.
2. **Is a ship outside port limits waiting for a berth?** Here it isn't, so that no berth stands empty for a ship that's days away. It keeps the rank of its notice, and goes ahead of later notices once it arrives.
3. **When does shifting begin?** Here, at the moment the ship is given a berth. It ends when the ship is reported moored.
4. **Does the notice period run before the ship arrives?** Here it runs from the tender under all three terms. So port terms count from the later of its end and the arrival, and berth terms from the later of its end and the mooring.
5. **When does laytime stop?** Here, when the ship is reported to have sailed. There are no excepted days, no allowed laytime and no demurrage.

## Rules that must always hold
1. **Nobody jumps the queue.** A berth goes to the waiting ship whose notice was accepted first, and in a tie to the one that arrived first.
2. **No berth is given to two ships,** and no released berth stands empty while a ship is waiting.
3. **The charterer is charged for exactly the time that the terms say.** Waiting never counts under berth terms. From the end of the notice period, it counts inside port limits under port terms, and anywhere under 'whether in berth or not'. Shifting never counts.
4. **Laytime never exceeds the time since notice was tendered,** and time that has been counted is never taken back.
5. **Whatever the server has confirmed is still there after a restart,** a crash or a power failure.
6. **Every connection that waits for a ship hears when its turn comes.**
7. **Only the office releases berths, and an agent can't change another agent's ship or read its statement.**
