# Notes

## Open questions
SPEC.md is a short brief. These are the choices that the owner is most likely to want changed.
- **What happens when an arm wears out?** The robot is out of the game, and keeps its points.
- **Does fitting an arm take a turn?** No, since the brief has a part picked up each turn.
- **How does a game end?** After 24 rounds at most. The most prize points wins.
- **Should a game outlive its connections or the server?** It doesn't. Nothing is saved, and a
  player who disconnects can't get their robot back.
- **Should a bench be protected from strangers?** It isn't. Between games anyone can take a seat,
  type `start`, or join and leave so fast that those waiting fall behind and are disconnected. A
  limit on how often one may join would stop the last, and a password for a bench would stop all.
- **Should someone who's only watching be dropped for silence?** They are, like anyone else, so in
  a slow game they can miss the end and the rematch. The limit could be lifted during a game.

## Rules that must always hold
1. I get a part or a prize only when my arm's segments end exactly on its square.
2. No arm ever crosses another.
3. Nobody can fit a replacement that lacks a gripper, or one with parts that they didn't collect.
4. Each part is in one place at a time: none is copied, and none goes missing.
5. An arm that has worn out takes nothing more.
6. Nobody moves out of turn, and a move that's refused costs me nothing.
7. What the server lists as in my reach is exactly what I can take.

## Other rules
README.md and src/rules.txt give the rules of play. These are the rest.
- Two robots face each other. Three take the bottom, left and top, and the spare stand is a post.
- A new bench is random but the same from every side, and each starting arm can reach at least two
  grippers, two hinges and two sliders.
- The first to join moves first, and in a rematch the next player who's still there does. When a
  shift begins, robots that are level on points swap places in the order, so one may move twice
  running.
- Passing folds the arm out of the way, and wears it like any other turn. Fitting folds it too.
- A robot passes when its time runs out, even on its arm's last turn. Fitting doesn't add time.
- Spare parts stay in the tray after a fitting. An arm needs at least one rod or slider.
- A robot that's out keeps its parts, and its arm blocks nobody. Its player can go on watching.
- A player who leaves or disconnects is out, and their points still count. The others play on, even
  if only one is left. If that takes an arm off the bench during another player's turn, that player
  is sent the bench and their list again, and gets no more time.
- Robots that tie share the win. If nobody has a point, nobody wins.
- Nobody can join a bench during a game. A bench goes when its last player does.
- Names and commands ignore case. A player's or a bench's name is 1 to 12 ASCII letters or digits,
  and no two connected players have the same one. A direction can be given by its first letter.
- Every refusal begins with `No:`. `benches` lists the first 50 by name, and counts the rest.
- A connection is closed after a line of over 256 bytes, when 64 KB of messages are waiting for it,
  or when it's been silent for an hour plus seven turns' time.
