// A stranger holds nearly every connection to a server with 256 MB, abandons games until a new name
// is turned away, and then tries to use still more memory. bob's key has to work at his first try,
// and turns have to go on timing out. Each tactic is tried on a server of its own.
import exec
import io
import net
import settings
import tasks
import ./client { Client }

const max_crowd = 668
const spare_connections = 8
const turn_time = 20s

type Tactic = pile_up_talk | leave_answers_unread

fn gather_crowd(port: net.Port) -> List<Client> {
  var crowd = List<Client>()
  while crowd.size < max_crowd + spare_connections {
    crowd.push(client.enter(port, "c{crowd.size}") else break)
  }

  crowd.truncate(crowd.size - spare_connections)
  _ = tasks.sleep(1s)  // The server has to notice that they've gone.
  crowd
}

// Returns the lines that would get the stranger back to each game.
fn abandon_games(port: net.Port) -> List<Text> {
  var keys = List<Text>()
  loop {
    var stranger = client.enter(port, "z{keys.size}") else return keys
    keys.push(stranger.await_key("join z{keys.size}\nadd easy\nstart\n"))
  }
}

fn attack(tactic: Tactic, edit crowd: List<Client>) {
  match tactic {
    :pile_up_talk => {
      for n in 0..crowd.size { crowd[n].ask("join c{n / 4}\n", "c{n} joins") }
      for n, member in crowd {
        member.push(
          if n % 4 < 3 { "say {"x".repeat(300)}" } else { "say {"x".repeat(200)}\n".repeat(150) }
        )
      }
    }
    :leave_answers_unread => for n, member in crowd {
      member.push("join c{n}\nadd easy\nstart\n{"rules\n".repeat(20_000)}")
    }
  }
}

fn withstand(tactic: Tactic, port: net.Port) {
  server = client.start_server(port, "256M", turn_time)
  var ann = Client.new(port), bob = Client.new(port)
  ann.ask("ann\njoin oak\n", "Wait")
  bob_key = bob.await_key("bob\njoin oak\nstart\n")

  var crowd = gather_crowd(port)
  abandoned = abandon_games(port)
  attack(tactic, edit crowd)
  _ = tasks.sleep(turn_time + 2s)
  ann.ask("", "ann has run out of time.")

  bob = Client.new(port)
  ann.ask("", "bob is cut off.")
  bob.ask(bob_key, "Welcome")
  if bob.next_line() != "bob is back." { panic("{tactic}: bob was refused") }

  var stranger = Client.new(port)
  first_row = stranger.ask(abandoned[0], " 1 ")
  if first_row.contains("Round 1 ") { panic("{tactic}: an abandoned game stood still") }

  crowd.clear()
  if exec.stop(server, :term, 10s) is not :exited(0) { panic("the server didn't stop cleanly") }
  for line in io.read("./{port}.log").utf8_lossy().lines() {
    if line.contains("couldn't") or line.contains("task stopped") { panic("{tactic}: {line}") }
  }
}

fn main() {
  port = settings.port("PORT") else panic("PORT isn't set")
  tasks.each_index(Tactic.all.size, n => withstand(Tactic.all[n], net.Port(Int(port) + n)))
}
