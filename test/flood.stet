// A rival sends 50,000 messages to a player who isn't reading. Only five in each ten seconds may
// get through, so her move isn't held up, and she misses none of them. Then she falls far behind,
// and what's waiting for her in real sockets has to count toward missing talk.
import tasks
import ./client { Client }

const bursts = 500
const messages_per_burst = 100
const max_talk_size = 256

// Returns how many times the message was accepted.
fn flood(edit eve: Client, message: Str) -> Int {
  var said = 0
  for _ in 0..bursts {
    eve.send("say {message}\n".repeat(messages_per_burst))
    for _ in 0..messages_per_burst {
      line = eve.next_line(max_talk_size)
      if line == "eve says: {message}" {
        said += 1
      } else if not line.starts_with("No: too much talk") {
        panic("eve was sent: {line}")
      }
    }
  }

  said
}

fn main() {
  port = client.free_port()
  server = client.start_server(port)
  var vi = Client.new(port), eve = Client.new(port)
  vi.ask("vi\njoin oak\n", "Wait")
  eve.ask("eve\njoin oak\nstart\n", "It's vi's turn.")
  vi.ask("", "Your turn")

  message = "x".repeat(200)
  began = Clock.monotonic()
  said = flood(edit eve, message)
  periods = 1 + (Clock.monotonic() - began).seconds() / 10
  if not (5 <= said <= 5 * periods) { panic("{said} messages were waiting for vi") }

  // She can move before she has caught up, and then hears all that eve did.
  vi.send("pass\n")
  eve.ask("", "vi passes.")
  for _ in 0..said { vi.hear("eve says: {message}") }
  vi.hear("vi passes.")

  // She stops reading again, and asks for far more than her own system accepts for her.
  vi.send("rules\n".repeat(200))
  _ = tasks.sleep(10s)  // By then eve may talk again.
  eve.ask("say Hello?\n", "eve says: Hello?")
  vi.ask("", "You're too far behind, and are missing some talk.")
  client.stop_server(server)
}
