// A stranger holds nearly every connection to a server with 256 MB, abandons games until a new name
// is turned away, and then tries to use still more memory. bob's key has to work at his first try,
// turns have to go on timing out, and ann, who is partway through a line, has to stay connected.
// Each tactic is tried on a server of its own.
import io
import net
import tasks
import ./client { Client }
import ./stranger

const max_crowd = 668
const spare_connections = 8
const turn_time = 20s

type Tactic =
  | pile_up_talk
  | leave_answers_unread
  | leave_lines_unfinished
  | multiply_games
  | take_every_connection

// Stops early if a name is turned away.
fn grow_crowd(edit crowd: List<Client>, port: net.Port, size: Int) {
  while crowd.size < size { crowd.push(client.enter(port, "c{crowd.size}") else return) }
}

fn attack(tactic: Tactic, port: net.Port, edit crowd: List<Client>, keys: [Text]) {
  match tactic {
    :pile_up_talk => {
      for n in 0..crowd.size { crowd[n].ask("join c{n / 4}\n", "c{n} joins") }
      for n, member in crowd {
        member.push(
          if n % 4 < 3 { "say {"x".repeat(300)}" } else { "say {"x".repeat(200)}\n".repeat(150) }
        )
      }
    }
    :leave_answers_unread => for n, member in crowd {
      member.push("join c{n}\nadd easy\nstart\n{"rules\n".repeat(20_000)}")
    }
    :leave_lines_unfinished => for member in crowd {
      member.push("{"{" ".repeat(250)}\n".repeat(500)}{"rules\n".repeat(49)}loo")
    }
    :multiply_games => for n, key in keys {
      var player = Client.new(port)
      player.ask("{key}leave\njoin y{n}\n{"add easy\n".repeat(3)}start\n", "The game begins")
    }
    :take_every_connection => grow_crowd(edit crowd, port, Int.max_value())
  }
}

fn withstand(tactic: Tactic, port: net.Port) {
  server = client.start_server(port, "256M", turn_time, :file("./{port}.log", :append))
  var ann = Client.new(port), bob = Client.new(port), cy = Client.new(port)
  ann.ask("ann\njoin oak\n", "Wait")
  bob_key = bob.await_key("bob\njoin oak\nstart\n")
  cy_key = cy.await_key("cy\njoin elm\nadd easy\nstart\n")
  first_turns_end = Clock.monotonic() + turn_time
  ann.push("loo")

  var crowd = List<Client>()
  grow_crowd(edit crowd, port, max_crowd + spare_connections)
  crowd.truncate(crowd.size - spare_connections)
  _ = tasks.sleep(1s)  // The server has to notice that they've gone.
  keys: List<Text> = match tactic {
    :take_every_connection => []
    :multiply_games => stranger.fill_with_games(port, names_per_game: 4)
    else => stranger.fill_with_games(port, names_per_game: 1)
  }

  attack(tactic, port, edit crowd, keys)
  Net.close(cy.socket)
  _ = tasks.sleep(max(first_turns_end - Clock.monotonic(), 0s) + 3s)
  ann.ask("", "ann has run out of time.")

  Net.close(bob.socket)
  ann.ask("", "bob is cut off.")
  if tactic is :take_every_connection { attack(tactic, port, edit crowd, []) }
  bob = Client.new(port)
  bob.ask(bob_key, "bob is back.")
  ann.ask("k\n", "A ann: ")
  if Client.new(port).ask(cy_key, " 1 ").contains("Round 1 ") {
    panic("{tactic}: an abandoned game stood still")
  }

  crowd.clear()
  client.stop_server(server)
  for line in io.read("./{port}.log").utf8_lossy().lines() {
    if line.contains("couldn't") or line.contains("task stopped") { panic("{tactic}: {line}") }
  }
}

// The room that's kept against all this has to leave enough for ordinary play.
fn hold_200_games(port: net.Port) {
  server = client.start_server(port, "256M", 1h)
  var players = List<Client>()
  for n in 0..200 {
    var first = Client.new(port), second = Client.new(port)
    first.ask("a{n}\njoin a{n}\n", "Wait")
    second.ask("b{n}\njoin a{n}\nstart\n", "The game begins")
    players.push(first)
    players.push(second)
  }

  for edit player in players {
    player.ask("", "Your turn")
    player.ask("pass\n", "It's")
  }

  client.stop_server(server)
}

fn main() {
  port = client.free_port()
  hold_200_games(port)
  tasks.each_index(Tactic.all.size, n => withstand(Tactic.all[n], net.Port(Int(port) + n)))
}
