type Agent = ann | bob | cas
type Connections = Int where 3 <= it <= 12
type Move = open(Agent) | close(Agent)

test "an agent is seated while it holds fewer than are free, and gets back what it leaves" (
  connections: Connections,
  moves: List<Move>,
) with Seats = new(connections) {
  var held = List<Seat>()
  for move in moves {
    match move {
      :open(agent) => {
        own = held.count(seat => seat.agent == agent.name)
        all = held.size
        is_alone_with_one = own == 0 and held.all(seat => seat.agent == held[0].agent)
        if Seats.admit(agent.name) is some(seat) { held.push(seat) }
        expect (held.size > all) == (own < connections * 2 / 3 - all)
        if is_alone_with_one { expect held.size > all }
      }
      :close(agent) => if held.find_where(seat => seat.agent == agent.name) is some(at) {
        _ = held.remove(at)
      }
    }
  }
}
