// How a stranger fills the server with games that nobody is playing.
import net
import ./client { Client }

// Several times as many as fit in 256 MB.
const max_games = 20_000

// Abandons games until a name is turned away. Returns the lines that would get the stranger back to
// each robot.
pub fn fill_with_games(port: net.Port, names_per_game: Int) -> List<Text> {
  var keys = List<Text>()
  for game in 0..max_games {
    keys.append(abandon_game(port, game, names_per_game) else return keys)
  }

  panic("the server took {max_games} games, and still isn't full")
}

// Starts a game and drops its connections. Returns none if one of its names was turned away.
pub fn abandon_game(port: net.Port, game: Int, name_count: Int) -> List<Text>? {
  var players = List<Client>(), keys = List<Text>()
  for seat in 0..name_count {
    var player = try client.enter(port, "z{game}s{seat}")
    player.ask("join z{game}\n", "z{game}s{seat} joins")
    players.push(player)
  }

  players[0].push(if name_count == 1 { "add easy\nstart\n" } else { "start\n" })
  for edit player in players { keys.push(player.await_key("")) }
  keys
}
