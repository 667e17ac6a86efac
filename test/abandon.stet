// A stranger starts games and drops their connections until the server's memory is nearly full.
// The players at another bench have to stay connected, and still be able to return.
import ./client { Client }
import ./stranger

const names_per_game = 2

fn main() {
  port = client.free_port()
  server = client.start_server(port, "256M", 1h)
  var ann = Client.new(port), bob = Client.new(port)
  ann.ask("ann\njoin oak\n", "Wait")
  bob_key = bob.await_key("bob\njoin oak\nstart\n")

  games = stranger.fill_with_games(port, names_per_game).size / names_per_game
  if games <= 1000 { panic("the server took only {games} games") }

  // The stranger keeps trying.
  for n in 1..=200 { _ = stranger.abandon_game(port, games + n, names_per_game) }

  var bob_again = Client.new(port)
  bob_again.ask("", "Welcome")
  bob_again.send(bob_key)
  bob_again.hear("bob is back.")
  ann.ask("pass\n", "It's bob's turn.")
  bob_again.ask("pass\n", "It's ann's turn.")
  client.stop_server(server)
}
