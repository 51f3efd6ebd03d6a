// Proves that an agent learns nothing from a reply about another agent's ship, except that its name
// is taken and whether it's ahead in the queue. Nothing calls this code.
import ./access { Caller }
import ./harbour { Entry, Harbour }
import ./protocol { Request }
import ./refusal { Refusal }
import ./replies { Reply }
import ./ships { Name, Time }

// Whether the harbours agree on all that the agent may know: which names are taken, its own ships,
// and their positions in the queue. Anything else may differ.
spec fn look_alike(one: Harbour, other: Harbour, agent: Text) -> Bool {
  every name: Name {
    match (one.find(name), other.find(name)) {
      (some(ship), some(twin)) => {
        (ship.agent != agent and twin.agent != agent)
          or (ship == twin
            and if ship.rank() is some(rank) { one.position(rank) == other.position(rank) })
      }
      (none, none) => true
      else => false
    }
  }
}

fn reply_to(state: Harbour, berths: [Name], caller: Caller, request: Request, now: Time) -> Reply {
  Reply.ok(replies.answer(state, berths, caller, request, now)) catch refusal { :refused(refusal) }
}

fn refusal_of(state: Harbour, entry: Entry) -> Refusal? {
  state.check(entry) catch refusal { return refusal }
  none
}

// **Privacy.** Two such harbours give the agent the same reply to any request.
pub proof fn replies_alike(
  one: Harbour,
  other: Harbour,
  berths: [Name],
  agent: Text,
  request: Request,
  now: Time,
) {
  require look_alike(one, other, agent)

  claim reply_to(one, berths, :agent(agent), request, now)
    == reply_to(other, berths, :agent(agent), request, now)
}

// They also refuse the same changes, for the same reasons.
pub proof fn refuses_alike(one: Harbour, other: Harbour, agent: Text, entry: Entry) {
  require look_alike(one, other, agent), entry.caller == :agent(agent)

  claim refusal_of(one, entry) == refusal_of(other, entry)
}
