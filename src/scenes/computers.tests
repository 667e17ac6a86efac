// Seating computer players, and playing against them.
import tasks
import server/scenarios { close, wait }
import ./steps {
  ann_to_move, enter, gather, key_in, listed_squares, mismatch, receive, send, too_many, welcome,
  with_server,
}

with scenarios

// Starts a game for ann and hard-1, and returns her key.
fn begin_practice() -> Text {
  gather("oak", ["ann"])
  key_in(send("ann", "add hard\nstart\n"), "ann")
}

test "add and remove say why they're refused" {
  with_server(() => {
    enter("ann")
    both = "add easy\nremove hard-1\n"
    expect send("ann", both) == "No: you aren't at a bench. Type join NAME.\n".repeat(2)
    _ = send("ann", "join oak\nadd hard\n")
    expect send("ann", "add\nadd medium\n") == "No: type add easy or add hard.\n".repeat(2)
    expect send("ann", "remove ann\nremove hard-2\n")
      == "No: there's no computer player of that name here.\n".repeat(2)

    _ = send("ann", "add hard\nadd hard\nstart\n")
    playing = "No: that bench is in the middle of a game.\n"
    expect send("ann", both) == playing.repeat(2)
    enter("bob")
    expect send("bob", "join oak\n") == playing and receive("ann") == ""
  })
}

test "computer players are numbered at each bench, and the newest makes room for a person" {
  with_server(() => {
    gather("oak", ["ann"])
    gather("elm", ["cy"])
    _ = send("ann", "add easy\nadd hard\nADD EASY\n")
    expect send("cy", "add hard\n").starts_with("hard-1 joins bench elm.")
    expect send("ann", "benches\n") == "elm: cy, hard-1\noak: ann, easy-1, hard-1, easy-2\n"
    expect send("ann", "add hard\n") == "No: that bench is full.\n"
    expect send("cy", "remove hard-1\n") == "hard-1 leaves bench elm.\n"
    expect send("ann", "remove easy-1\n") == "easy-1 leaves bench oak.\n"
    expect send("ann", "add easy\n").contains("Here now: ann, hard-1, easy-2, easy-1.")
    gather("oak", ["bob"])
    expect receive("ann") == """
      easy-1 leaves bench oak.
      bob joins bench oak. Here now: ann, hard-1, easy-2, bob.
      Type start when you're ready.

      """
  })
}

test "the newest computer player makes room even when a game has moved its seat" {
  with_server(() => {
    gather("oak", ["ann"])
    _ = send("ann", "add easy\n".repeat(3))
    for _ in 0..2 {
      _ = send("ann", "start\n")
      for _ in 0..10 { _ = send("ann", "pass\n") }
    }

    expect send("ann", "benches\n") == "oak: easy-2, easy-3, ann, easy-1\n"
    gather("oak", ["bob"])
    expect receive("ann").starts_with("easy-3 leaves bench oak.\n")
  })
}

test "of the people who join a bench of computer players at once, three get in" {
  with_server(() => {
    gather("oak", ["ann"])
    _ = send("ann", "add hard\n".repeat(3))
    replies = simulate(only: [], () => tasks.map_index(5, i => send("p{i}", "p{i}\njoin oak\n")))
    expect replies.count(reply => reply.ends_with("No: that bench is full.\n")) == 2
    heard = receive("ann")
    expect heard.count("leaves bench") == 3 and heard.count("joins bench") == 3
  })
}

test "an add counts as a join, and a join that's refused removes nobody" {
  with_server(() => {
    gather("oak", ["ann"])
    lines = "add easy\nremove easy-1\n".repeat(6) + "add hard\n".repeat(3)
    expect not send("ann", lines).contains("No:")
    enter("bob")
    expect send("bob", "join oak\n") == too_many
    expect send("ann", "benches\n") == "oak: ann, hard-1, hard-2, hard-3\n"
    expect send("ann", "remove hard-2\nadd easy\n") == "hard-2 leaves bench oak.\n{too_many}"
    wait(10s)
    expect send("ann", "add easy\n").starts_with("easy-1 joins bench oak.")
  })
}

test "someone who's alone can play the computer, which plays on and then goes first" {
  with_server(() => {
    gather("oak", ["ann"])
    expect send("ann", "add hard\n")
      == "hard-1 joins bench oak. Here now: ann, hard-1.\nType start when you're ready.\n"
    opening = send("ann", "start\n")
    expect opening.contains("\nA ann: ") and opening.contains("\nC hard-1: ")
    expect opening.count("If you're cut off") == 1
    heard = send("ann", "pass\n")
    expect heard.starts_with("ann passes.\nIt's hard-1's turn.\nhard-1 sets ")
    expect heard.contains("Round 2 of 24") and heard.ends_with(ann_to_move)

    for _ in 2..=9 { expect send("ann", "pass\n").ends_with(ann_to_move) }
    rest = send("ann", "pass\n")
    expect rest.starts_with("ann passes.\nann's arm has worn out.\n")
    expect rest.contains("hard-1 fits a new arm") and rest.contains("Shift 3 begins.")
    expect rest.ends_with(", ann 0. hard-1 wins! Type start to play again.\n")

    rematch = send("ann", "start\n")
    expect rematch.contains("\nA hard-1: ")
      and rematch.contains("It's hard-1's turn.\nhard-1 sets ")
    expect rematch.ends_with(ann_to_move)
  })
}

test "nobody can sign in as a computer player" {
  with_server(() => {
    ann_key = begin_practice()
    expect send("new", "hard-1\n")
      == "{welcome}No: a name is 1 to 12 letters or digits. Try another.\n"
    expect send("new", "hard-1 {ann_key}\n") == mismatch
  })
}

test "a game with the computer waits for a person who's away, until their second timeout" {
  with_server(() => {
    ann_key = begin_practice()
    close("ann")
    wait(181s)
    enter("cy")
    expect send("cy", "benches\n") == "oak: ann, hard-1 (playing)\n"
    if each(false, true) {
      seen = send("ann", "ann {ann_key}\n")
      expect seen.contains("Round 2 of 24") and seen.ends_with(ann_to_move)
    } else {
      wait(181s)
      expect send("cy", "benches\n").starts_with("There are no benches yet.")
    }
  })
}

test "a person can leave on a computer player's turn, and the others play on" {
  with_server(() => {
    gather("oak", ["bob"])
    _ = send("bob", "add hard\n")
    gather("oak", ["ann"])
    square = listed_squares(send("bob", "start\n"))[0]
    _ = receive("ann")
    _ = simulate(only: [], () => send("bob", "take {square}\nleave\n"))
    heard = receive("ann")
    expect heard.contains("bob leaves bench oak.\n") and heard.count("hard-1 sets ") == 1
    expect heard.ends_with(ann_to_move)
  })
}

test "a bench goes as soon as its last person leaves, whoever is to move" {
  with_server(() => {
    _ = begin_practice()
    lines = each("leave\njoin oak\n", "pass\nleave\njoin oak\n")
    heard = simulate(only: [], () => send("ann", lines))
    expect heard.ends_with(
      "Here now: ann.\nWait for another player, or type add easy or add hard.\n"
    )
    expect send("ann", "benches\n") == "oak: ann\n"
  })
}
