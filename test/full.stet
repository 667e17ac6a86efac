// At 256 MB, 508 connections may give names. The next name is turned away until one of them has
// gone, and meanwhile a key still works.
import net
import ./client { Client }

const crowd_size = 506

fn give_name(port: net.Port, line: Str) -> Client {
  var newcomer = Client.new(port)
  newcomer.ask("", "Welcome")
  newcomer.send(line)
  newcomer
}

fn main() {
  port = client.free_port()
  server = client.start_server(port, "256M", 1h)
  var ann = Client.new(port), bob = Client.new(port)
  ann.ask("ann\njoin oak\n", "Wait")
  bob_key = bob.await_key("bob\njoin oak\nstart\n")
  var crowd = List<Client>()
  for n in 0..crowd_size {
    crowd.push(client.enter(port, "c{n}") else panic("c{n} has no room"))
  }

  var cy = give_name(port, "cy\n")
  cy.hear("The workshop is full. Try again later.")
  cy.await_close()

  var bob_again = give_name(port, bob_key)
  bob_again.hear("bob is back.")
  bob.ask("", "You've connected from somewhere else.")
  bob.await_close()

  crowd[0].ask("quit\n", "Goodbye.")
  crowd[0].await_close()
  cy = give_name(port, "cy\n")
  cy.hear("Hello, cy. Type rules, help, or join NAME to go to a bench.")
  client.stop_server(server)
}
