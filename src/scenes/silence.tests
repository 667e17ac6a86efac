// How long a connection may stay silent.
import server/scenarios { close, wait }
import ./steps { gather, play_whole_game, receive, send, with_server }

with scenarios

const too_silent = "You've been silent for too long. Goodbye.\n"

test "a player may be silent for an hour and seven turns, whatever they hear" {
  with_server(() => {
    gather("oak", ["ann"])
    wait(80m, jumps: 10)
    gather("oak", ["bob"])
    expect receive("ann").starts_with("bob joins")
    wait(1m)
    expect receive("ann") == too_silent
    expect receive("bob") == "ann leaves bench oak.\n"
  })
}

test "a silent watcher sees the end of a slow game, and then has the usual time" {
  with_server(() => {
    play_whole_game((_, round) => if round >= 10 { wait(175s) })

    expect receive("ann").ends_with("Type start to play again.\n")
    for name in ["bob", "cy"] { _ = send(name, "leave\n") }
    _ = receive("ann")
    wait(80m)
    expect receive("ann") == ""
    wait(1m)
    expect receive("ann") == too_silent
  })
}

type Minutes = Int where 0 <= it <= 80

type Rivals = Int where 1 <= it <= 3

// How ann behaves around a game in which she never makes a move.
data Silence {
  before: Minutes,
  rivals: Rivals,
  leaves_line_unfinished: Bool,
  speaks_after: Minutes?,
}

test "however long a player was silent, their time runs from the game's end" (silence: Silence) {
  set_time_limit(120s)
  with_server(() => {
    gather("oak", ["ann"])
    if silence.leaves_line_unfinished { _ = send("ann", "loo") }
    wait(1m * silence.before, jumps: 10)
    rivals = ["bob", "cy", "dee"][..silence.rivals]
    gather("oak", rivals)
    _ = send("bob", "start\n")
    loop {
      heard = receive("ann")
      expect not heard.contains("Goodbye")
      if heard.contains("The game is over") { break }
      wait(30s)
    }

    for name in rivals { close(name) }
    if silence.speaks_after is some(minutes) {
      wait(1m * minutes, jumps: 10)
      _ = send("ann", "\n")
    }

    wait(80m, jumps: 10)
    expect not receive("ann").contains("Goodbye")
    wait(70s)
    expect receive("ann") == too_silent
  })
}
