// Shares out the server's memory. Only a newcomer is ever refused for lack of it, so each name
// that's accepted is counted at the most that it could come to hold.
//
// The listener gives half of the memory to connections, and a third goes to people and their
// games, which outlast connections. Outboxes are at most half of the first share, so the shared
// state stays well under the three quarters at which its changes would panic.
import runtime

// A full outbox with room to grow, and the connection's own input and output.
pub const memory_per_connection = 256 << 10

// Each may start a game of their own. The largest, with three computer players, takes about 9 KB.
const memory_per_person = 12 << 10

// Newcomers leave this many free.
const connections_for_keys = 4

// `people` includes those who are away, and `connections` leaves out those that have no name yet.
pub data Headcount { people: Int, connections: Int }

pub fn Headcount.is_below(self, limit: Headcount) -> Bool {
  @people < limit.people and @connections < limit.connections
}

// Returns the headcount at which newcomers are turned away.
pub fn limit(max_connections: Int) -> Headcount {
  memory = runtime.read(:memory_limit) else Int.max_value()
  Headcount {
    people: memory / 3 / memory_per_person,
    connections: max_connections - connections_for_keys,
  }
}
