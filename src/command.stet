// Reads what a player types.

const max_name_size = 12
pub const name_rule = "a name is 1 to 12 letters or digits"

pub type Command = help | quit | benches | join(bench: Text) | leave

// The line isn't a command. `advice` says what to type.
pub data Unreadable { advice: Text }

pub const help = """
  benches          lists the benches
  join NAME        joins a bench, or sets up a new one
  leave            leaves your bench
  quit             ends the connection
  """

pub fn parse(line: Str) -> Command fails Unreadable {
  lowered = line.lower_ascii()
  match lowered.words().list() {
    ["help"] => :help
    ["quit"] => :quit
    ["benches"] => :benches
    ["join", name] if is_name(name) => :join(name)
    ["join", ..] => fail Unreadable { advice: "type join NAME, where {name_rule}" }
    ["leave"] => :leave
    else => fail Unreadable { advice: "that isn't a command. Type help for a list" }
  }
}

// Other players see a name, so it mustn't be able to pass for a message or control their terminals.
pub fn is_name(word: Str) -> Bool {
  1 <= word.size <= max_name_size and word.bytes.all(byte => byte is 'a'..='z' | '0'..='9')
}
