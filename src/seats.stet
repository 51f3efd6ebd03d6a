// Shares out the listener's connections. Each that an agent has signed in on takes a seat, and the
// rest are left for the office and for clients that are signing in.

pub shared port Seats = Seating { admit, leave }

// It's given up however its connection ends.
pub unique type Seat { agent: Text } cleanup Seats.leave(agent)

pub type Seating { total: Size, free: Size, held: Map<Text, Size> = Map() }
  // The agents never hold more seats than there are, and none holds over half, rounded up.
  claim @free + @held.values().sum(count => Int(count)) == @total
  claim every _, count in @held { 2 * count <= @total + 1 }
  claim every method { @total == old @total }

// With three quarters taken, the listener would begin to refuse an address that holds many, which
// the office may share with an agent.
pub fn new(connections: Size) -> Seating {
  claim result.total == connections * 2 / 3

  total: Size = connections * 2 / 3
  Seating { total, free: total }
}

// An agent gets another seat only while it holds fewer than are free.
pub fn Seating.admit(edit self, agent: Str) -> Seat? {
  claim (result is not none) == ((old self).held_by(agent) < old @free)
  claim @held_by(agent) == (old self).held_by(agent) + if result is none { 0 } else { 1 }

  count = @held_by(agent)
  if count >= @free { return none }
  @free -= 1
  @held[agent] = count + 1
  Seat { agent }
}

pub fn Seating.leave(edit self, agent: Str) {
  count = @held_by(agent)
  if count == 0 { panic("an agent only leaves a seat that it holds") }
  @free += 1
  @held[agent] = count - 1
}

fn Seating.held_by(self, agent: Str) -> Size { @held.get(agent) else 0 }
