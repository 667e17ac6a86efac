// Reads what a player types.
import ./arm { Part }
import ./grid { Direction, Square }
import ./pose { Setting }
import ./strategy { Level }

const max_name_size = 12
pub const name_rule = "a name is 1 to 12 letters or digits"
pub const message_rule = "a message is up to 200 plain letters, digits, spaces or punctuation"

// Other players see a message, so it mustn't be able to begin a line or control their terminals.
pub type Message = Text where 1 <= it.size <= 200 and it.bytes.all(byte => byte is ' '..='~')

pub type Command =
  | help
  | rules
  | quit
  | benches
  | join(bench: Text)
  | leave
  | add(Level)
  | remove(name: Text)
  | start
  | say(Message)
  | ask(Question)
  | make(Move)

// These are about the game at the player's bench, and change nothing.
pub type Question = look | reach | ways_to(Square) | plan(List<Part>) | hint

// These can only be made on the player's turn.
pub type Move = set_joints(List<Setting>) | go_to(Square) | fit(List<Part>) | pass

// A line isn't a command, or it can't be carried out. `reason` is for the player.
pub data Refused { reason: Text }

pub fn Refused.in_words(self) -> Text { "No: {@reason}." }

pub const rules: Str = embed "rules.txt"

pub const help = """
  rules            explains the game
  benches          lists the benches
  join NAME        joins a bench, or sets up a new one
  add easy         seats a computer player, and add hard seats a stronger one
  remove easy-1    sends that computer player away
  start            starts a game for the 2 to 4 players at your bench
  look             draws the bench
  reach            lists what you can take, with joint settings for each
  reach c9         lists every way to reach a square
  take left 3 up   sets your joints from the shoulder out, and takes a part
  take c9          the same, with the settings that reach lists for c9
  plan S H 4 G     shows what that arm would reach, and the parts you still need
  fit S H 4 G      fits that arm, and it's still your turn
  pass             folds your arm and takes nothing
  hint             says what a hard computer player would do now, and why
  say One more?    says that to the people at your bench
  leave            leaves your bench, and its game for good
  quit             leaves for good, and ends the connection

  You're sent a key when a game begins. If you're cut off, connect again and
  give your name and that key, before two of your turns have timed out.
  """

pub fn parse(line: Str) -> Command fails Refused {
  if after_say(line) is some(rest) { return :say(parse_message(rest)) }
  lowered = line.lower_ascii()
  words = lowered.words().list()
  match words {
    ["help"] => :help
    ["rules"] => :rules
    ["quit"] => :quit
    ["benches"] => :benches
    ["join", name] if is_name(name) => :join(name)
    ["join", ..] => fail Refused { reason: "type join NAME, where {name_rule}" }
    ["leave"] => :leave
    ["add", word] if Level.from_name(word) is some(level) => :add(level)
    ["add", ..] => fail Refused { reason: "type add easy or add hard" }
    ["remove", name] => :remove(name)
    ["remove", ..] => fail Refused { reason: "type remove and a computer player's name" }
    ["start"] => :start
    ["look"] => :ask(:look)
    ["reach"] => :ask(:reach)
    ["reach", word] => :ask(:ways_to(parse_square(word)))
    ["take"] => fail Refused { reason: "type take and a square, or your joints' settings" }
    ["take", word] if parse_setting(word) is none => :make(:go_to(parse_square(word)))
    ["take", ..] => :make(:set_joints(parse_settings(words[1..])))
    ["plan", ..] => :ask(:plan(parse_parts(words[1..])))
    ["fit", ..] => :make(:fit(parse_parts(words[1..])))
    ["hint"] => :ask(:hint)
    ["pass"] => :make(:pass)
    else => fail Refused { reason: "that isn't a command. Type help for a list" }
  }
}

// If a line's first word is say, returns the rest as it was typed.
pub fn after_say(line: Str) -> Str? {
  verb = try line.words().first()
  if verb.equals_no_case_ascii("say") { line.trim_start()[verb.size..] } else { none }
}

fn parse_message(typed: Str) -> Message fails Refused {
  text = typed.trim_chars(" ")
  if text.is_empty() { fail Refused { reason: "type say and a message" } }
  Message.of(text) else fail Refused { reason: message_rule }
}

fn parse_square(word: Str) -> Square fails Refused {
  Square.parse(word) else fail Refused { reason: "the squares run from a1 to k11" }
}

fn parse_settings(words: [Str]) -> List<Setting> fails Refused {
  words.map(word => parse_setting(word)
    else fail Refused { reason: "a setting is up, down, left, right or a slider's length, 1 to 3" })
}

// A direction's first letter will do.
fn parse_setting(word: Str) -> Setting? {
  if word.to_int() is some(length) and Part.slider.shortest <= length <= Part.slider.longest {
    return :slide(length)
  }

  :point(try Direction.all.first_where(way => word == way.name or word == way.name[..1]))
}

fn parse_parts(words: [Str]) -> List<Part> fails Refused {
  advice = "list the parts from shoulder to tip, by name or as 1 2 3 4 S H G"
  if words.is_empty() { fail Refused { reason: advice } }
  words.map(word => Part.parse(word) else fail Refused { reason: advice })
}

// Other players see a name, so it mustn't be able to pass for a message or control their terminals.
pub fn is_name(word: Str) -> Bool {
  1 <= word.size <= max_name_size and word.bytes.all(byte => byte is 'a'..='z' | '0'..='9')
}
