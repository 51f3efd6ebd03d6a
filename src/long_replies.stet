// A statement or a QUEUE holds its memory until the client has read it, so only a few are made at
// once. No agent can keep the office waiting, and no one agent can keep the others.
import server/listener { EndReason }
import server/slots
import ./access { Caller }
import ./memory { Shares }
import ./protocol { Request }

// Calls `answer` once there's room for its reply.
pub fn with_room(shares: Shares, caller: Caller, request: Request, answer: fn() fails EndReason) {
  per_caller = shares.statements / 2
  match (caller, request) {
    (:office(_), :queue) => with_slot("queue", shares.queues, answer)
    (:office(_), :statement(_)) => with_slot("office", per_caller, answer)
    (:agent(name), :statement(_)) => with_slot("agent {name}", per_caller, () => {
      with_slot("agents", shares.statements, answer)
    })
    else => answer()
  }
}

fn with_slot(key: Str, count: Int, answer: fn() fails EndReason) {
  // Only a shutdown cancels the wait.
  if slots.run_when_free(key, () => count, forever, answer) is none { fail EndReason.draining }
}
