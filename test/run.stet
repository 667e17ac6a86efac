// Plays 200 games of four at once against the built server, over real sockets.
import net
import tasks
import ./client { Client }

const bench_count = 200
const seats = 4

// Takes the first thing that's listed, and fits whatever arm it can on the old one's last turn.
// Returns how many arms it fitted.
fn play(port: net.Port, bench: Int, seat: Int) -> Int {
  var player = Client.new(port, is_strict: true)
  name = "b{bench}s{seat}"
  player.send("{name}\njoin b{bench}\n")
  var move = "pass", tray = "", is_last_turn = false, fitted = 0
  loop {
    line = player.next_line()
    if line.starts_with("The game is over") { return fitted }
    if line.starts_with("{name} joins") and line.count(",") == seats - 1 { player.send("start\n") }

    if line.contains(" {name}: ") and line.contains("tray ") {
      tray = line.cut_text("tray ").1 else ""
    }

    if line.contains("your arm's last turn") { is_last_turn = true }
    if line.starts_with("In reach") {
      move = "take {player.next_line().words().first() else panic("an empty list")}"
    }

    if line.starts_with("Your turn") {
      if is_last_turn and tray.contains("G") and tray.contains("S") {
        move = "fit S G"
        fitted += 1
      }

      player.send("{move}\n")
      move = "pass"
      is_last_turn = false
    }
  }
}

fn main() {
  port = client.free_port()
  server = client.start_server(port)
  fitted = tasks.map_index(bench_count * seats, at => play(port, at / seats, at % seats))
  if fitted.sum() < bench_count { panic("too few arms were fitted") }
  client.stop_server(server)
}
