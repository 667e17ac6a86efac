// A stranger abandons 230,000 games on a server that has memory to spare. They take under 2 GB.
// ann has to get the first 50 benches and a count of the rest, and stay connected.
import tasks
import ./client { Client }

const games = 230_000

fn main() {
  port = client.free_port()
  server = client.start_server(port, "16G", 1h)
  var ann = Client.new(port), bob = Client.new(port)
  ann.ask("ann\njoin oak\n", "Wait")
  bob.ask("bob\njoin oak\nstart\n", "It's ann's turn.")
  ann.ask("", "Your turn")

  tasks.each_index(games, max_tasks: 4, n => {
    _ = Client.new(port).await_key("z{n}\njoin z{n}\nadd easy\nstart\n")
  })

  first_names = List.filled_by(games, n => "z{n}").sorted().first_items(49)
  var expected: List<Text> = ["oak: ann, bob (playing)"]
  expected.append(first_names.map(name => "{name}: {name}, easy-1 (playing)"))
  expected.push("and 229951 more")
  ann.push("benches\n")
  for line in expected { ann.hear(line) }

  ann.ask("look\n", "A ann: ")
  ann.push("pass\n")
  bob.hear("ann passes.")
  client.stop_server(server)
}
