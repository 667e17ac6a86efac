// Joining and leaving benches.
import tasks
import server/scenarios { close, wait }
import ./steps { enter, gather, receive, send, too_many, with_server }

with scenarios

test "players hear who comes and goes at their own bench" {
  with_server(() => {
    gather("oak", ["ann"])
    gather("elm", ["cy"])
    enter("bob")
    arrival = "bob joins bench oak. Here now: ann, bob.\nType start when you're ready.\n"
    expect send("bob", "join oak\n") == arrival
    expect send("bob", "join elm\n") == "No: you're at bench oak. Type leave first.\n"
    expect send("cy", "benches\n") == "elm: cy\noak: ann, bob\n"
    close("bob")
    expect receive("ann") == "{arrival}bob leaves bench oak.\n"
    expect send("ann", "leave\nbenches\n") == "ann leaves bench oak.\nelm: cy\n"
    expect send("ann", "leave\n") == "No: you aren't at a bench. Type join NAME.\n"
  })
}

test "of the players who join a bench at once, four get in" {
  with_server(() => {
    replies = simulate(only: [], () => tasks.map_index(6, i => send("p{i}", "p{i}\njoin oak\n")))
    expect replies.count(reply => reply.contains("joins bench oak")) == 4
    expect replies.count(reply => reply.ends_with("No: that bench is full.\n")) == 2
  })
}

test "a bench accepts ten joins in ten seconds, from everyone together" {
  with_server(() => {
    gather("ash", ["vi"])
    enter("eve")
    expect send("eve", "join ash\nleave\n".repeat(9)).count("eve joins bench ash.") == 9
    _ = receive("vi")
    expect send("eve", "join ash\n") == too_many
    enter("zed")
    expect send("zed", "join ash\n") == too_many
    expect receive("vi") == ""
    expect send("eve", "join elm\nleave\n").starts_with("eve joins bench elm.")
    wait(10s)
    expect send("eve", "join ash\n").starts_with("eve joins bench ash.")
  })
}

test "a stranger's joins and leaves don't get a waiting player disconnected" {
  with_server(() => {
    gather("ash", ["vi"])
    enter("eve")
    for _ in 0..30 { _ = send("eve", "join ash\nleave\n".repeat(60)) }
    expect not receive("vi").contains("Goodbye")
    expect send("vi", "benches\n") == "ash: vi\n"
  })
}
