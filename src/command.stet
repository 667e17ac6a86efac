// Reads what a player types.
import ./grid { Square }

const max_name_size = 12
pub const name_rule = "a name is 1 to 12 letters or digits"

pub type Command = help | quit | benches | join(bench: Text) | leave | start | ask(Question)

// These are about the game at the player's bench, and change nothing.
pub type Question = look | reach | ways_to(Square)

// A line isn't a command, or it can't be carried out. `reason` is for the player.
pub data Refused { reason: Text }

pub const help = """
  benches          lists the benches
  join NAME        joins a bench, or sets up a new one
  start            starts a game for the 2 to 4 players at your bench
  look             draws the bench
  reach            lists what you can take, and a way to set your joints for each
  reach c9         lists every way to reach a square
  leave            leaves your bench, and its game for good
  quit             ends the connection
  """

pub fn parse(line: Str) -> Command fails Refused {
  lowered = line.lower_ascii()
  match lowered.words().list() {
    ["help"] => :help
    ["quit"] => :quit
    ["benches"] => :benches
    ["join", name] if is_name(name) => :join(name)
    ["join", ..] => fail Refused { reason: "type join NAME, where {name_rule}" }
    ["leave"] => :leave
    ["start"] => :start
    ["look"] => :ask(:look)
    ["reach"] => :ask(:reach)
    ["reach", word] => :ask(:ways_to(parse_square(word)))
    else => fail Refused { reason: "that isn't a command. Type help for a list" }
  }
}

fn parse_square(word: Str) -> Square fails Refused {
  Square.parse(word) else fail Refused { reason: "the squares run from a1 to k11" }
}

// Other players see a name, so it mustn't be able to pass for a message or control their terminals.
pub fn is_name(word: Str) -> Bool {
  1 <= word.size <= max_name_size and word.bytes.all(byte => byte is 'a'..='z' | '0'..='9')
}
