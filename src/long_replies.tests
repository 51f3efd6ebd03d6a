import tasks

const few: Shares = Shares { connections: 24, statements: 4, queues: 1 }

// All are sent at once, and each takes a second to be read. Returns the second that each began in.
fn starts(calls: [(Caller, Request)]) -> List<Int> {
  began = Clock.monotonic()
  tasks.map(calls, ((caller, request)) => {
    var waited = 0
    with_room(few, caller, request, () => {
      waited = (Clock.monotonic() - began).seconds()
      _ = tasks.sleep(1s)
    })

    waited
  })
}

fn statements(caller: Caller, count: Size) -> List<(Caller, Request)> {
  List.filled(count, (caller, Request.statement("aurora")))
}

test "one agent's statements wait for room, and hold up nobody else's" {
  calls = statements(:agent("ann"), 5) + statements(:agent("bob"), 2)
  expect starts(calls) == [0, 0, 1, 1, 2, 0, 0]
}

test "the agents' statements share their room, and hold up none of the office's" {
  agents = ["ann", "bob", "cas"].flat_map(name => statements(:agent(name), 2))
  expect starts(agents + statements(:office("ann"), 3)) == [0, 0, 0, 0, 1, 1, 0, 0, 1]
}

test "the office's queues wait for room, and hold up no other request" {
  requests: List<Request> = [:queue, :queue, :statement("aurora"), :change(:release("north"))]
  calls = requests.map(request => (Caller.office("olga"), request))
  expect starts(calls + [(Caller.agent("ann"), Request.queue)]) == [0, 1, 0, 0, 0]
}
