// How lines are read, and what ends a connection.
import server/scenarios { wait, write_bytes }
import ./steps {
  bad_message, begin, begin_with_keys, bob_to_move, enter, gather, receive, say, send, with_server,
}

with scenarios

test "quit ends the connection" {
  with_server(() => {
    enter("ann")
    reply = write_bytes("ann", "quit\n", 1s)
    expect reply.bytes() == "Goodbye.\n"
    expect reply.is_closed()
  })
}

test "a typing mistake keeps the connection, and an endless line doesn't" {
  with_server(() => {
    enter("ann")
    expect send("ann", "\n  \njion oak\n") == "No: that isn't a command. Type help for a list.\n"
    expect send("ann", "\u{a0}\n") == "No: that isn't a command. Type help for a list.\n"
    expect send("ann", "help\n").contains("join NAME")
    reply = write_bytes("ann", "x".repeat(300), 1s)
    expect reply.bytes() == "That line was too long. Goodbye.\n"
    expect reply.is_closed()
  })
}

test "a command that isn't whole is refused with what it lacks, even away from a bench" {
  with_server(() => {
    enter("ann")
    for (line, reason) in [
      ("join", "type join NAME, where a name is 1 to 12 letters or digits"),
      ("remove", "type remove and a computer player's name"),
      ("take", "type take and a square, or your joints' settings"),
      ("take left 4 up", "a setting is up, down, left, right or a slider's length, 1 to 3"),
      ("fit 5 g", "list the parts from shoulder to tip, by name or as 1 2 3 4 S H G"),
    ] {
      expect send("ann", "{line}\n") == "No: {reason}.\n"
    }
  })
}

test "a line may have 256 bytes, and no more" {
  with_server(() => {
    enter("ann")
    expect send("ann", "{"help".pad_end(256)}\n").contains("join NAME")
    reply = write_bytes("ann", "{"help".pad_end(257)}\n", 1s)
    expect reply.bytes() == "That line was too long. Goodbye.\n"
    expect reply.is_closed()
  })
}

test "a message that's longer than a line is only refused, and none of it is a command" {
  with_server(() => {
    begin(["ann", "bob"])
    expect send("ann", " Say {"x".repeat(each(247, 251, 252, 100_000))}") == ""
    expect send("ann", " quit\nsay Sorry.\n") == "{bad_message}ann says: Sorry.\n"
    expect receive("bob") == "ann says: Sorry.\n"
    expect send("ann", "say{"x".repeat(300)}\n") == "That line was too long. Goodbye.\n"
  })
}

test "news reaches a player who's partway through a long message, and so does a takeover" {
  with_server(() => {
    (_, bob_key) = begin_with_keys()
    unfinished = "say {"x".repeat(300)}"
    expect send("bob", unfinished) == ""
    _ = send("ann", "pass\n")
    seen = receive("bob")
    expect seen.starts_with("ann passes.\n     a   b") and seen.contains("In reach")
    expect seen.ends_with(bob_to_move)
    expect send("bob", " pass\n") == bad_message
    expect send("ann", "pass\n") == "No: it isn't your turn.\n"

    expect send("bob", unfinished) == ""
    expect send("new", "bob {bob_key}\n").contains("bob is back.")
    reply = write_bytes("bob", "", 1s)
    expect reply.bytes() == "You've connected from somewhere else. Goodbye.\n"
    expect reply.is_closed()
  })
}

type Padding = Int where 0 <= it <= 600

type Pieces = List<u8> where it.size <= 8

// A line, and the sizes of the pieces in which all but its last byte may arrive.
data Typing { is_talk: Bool, padding: Padding, has_crlf: Bool, pieces: Pieces }

test "however a line is typed, news arrives at once, and the line gets its one answer" (
  typing: Typing,
) {
  set_time_limit(120s)
  (line, answer) = if not typing.is_talk {
    ("benches".pad_start(min(typing.padding, 256)), "oak: ann, bob\n")
  } else if typing.padding < 196 {
    ("say {"x".repeat(typing.padding)}leave", "bob says: {"x".repeat(typing.padding)}leave\n")
  } else {
    ("say {"x".repeat(typing.padding)}leave", bad_message)
  }

  with_server(() => {
    gather("oak", ["ann", "bob"])
    typed = "{line}{if typing.has_crlf { "\r" } else { "" }}"
    var sent = 0
    for size in typing.pieces.map(size => Int(size)) + [typed.size] {
      piece = typed[sent..].first_bytes(size)
      sent += piece.size
      expect send("bob", piece) == ""
      wait(2s)
      say("ann", "Still there?", heard_by: "bob")
    }

    expect send("bob", "\nbenches\n") == "{answer}oak: ann, bob\n"
  })
}

test "a player who stops reading holds up nobody, and is dropped" {
  with_server(() => {
    gather("oak", ["deaf", "ann"])
    var heard = ""
    for _ in 0..90 {
      wait(10s)
      heard.add(send("ann", "leave\njoin oak\n".repeat(10)))
    }

    expect heard.count("ann joins bench oak.") == 900
    expect heard.count("deaf leaves bench oak.\n") == 1
  })
}
