// The name prompt.
import tasks
import server/scenarios { close, write_bytes }
import ./steps { enter, mismatch, receive, send, welcome, with_server }

with scenarios

const bad_name = "No: a name is 1 to 12 letters or digits. Try another.\n"

test "a name is held until its connection ends" {
  with_server(() => {
    enter("ann")
    expect send("other", "Ann\r\n") == "{welcome}No: that name is taken. Try another.\n"
    close("ann")
    expect receive("other") == ""
    expect send("other", " Ann \r\n").starts_with("Hello, ann.")
  })
}

test "a name is a few letters or digits" {
  with_server(() => {
    expect receive("a") == welcome
    for name in ["", "two words", "thirteenchars", "bell\u{7}", "zoë"] {
      expect send("a", "{name}\n") == bad_name
    }

    expect send("a", "twelvechars2\n").starts_with("Hello, twelvechars2.")
  })
}

test "a second word is taken for a key after a name that's in use, and say is no command yet" {
  with_server(() => {
    enter("ann")
    expect send("other", "ann x\n") == "{welcome}{mismatch}"
    for line in ["zed x", "ann x y"] { expect send("other", "{line}\n") == bad_name }
    reply = write_bytes("other", "say {"x".repeat(300)}{each("", "\n")}", 1s)
    expect reply.bytes() == "That line was too long. Goodbye.\n"
    expect reply.is_closed()
  })
}

test "of the players who ask for one name at once, one gets it" {
  with_server(() => {
    replies = simulate(only: [], () => tasks.map_index(3, i => send("client-{i}", "ann\n")))
    expect replies.count(reply => reply.contains("Hello, ann.")) == 1
    expect replies.count(reply => reply.contains("that name is taken")) == 2
  })
}
