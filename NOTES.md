# Notes

## Rules that must always hold
1. I get a part or a prize only when my arm's segments end exactly on its square.
2. No arm ever crosses another.
3. Nobody can fit a replacement that lacks a gripper, or one with parts that they didn't collect.
4. Each part is in one place at a time: none is copied, and none goes missing.
5. Nobody moves out of turn or with an arm that has worn out, and a refused move costs me nothing.
6. What the server lists as in my reach is exactly what I can take, and a hint's command is accepted
   if I type it before anything else changes.
7. Only my key gets my robot, and only one connection controls it at a time.
8. Dropping and returning never gains me time, a turn, a part or a point.
9. A computer player is bound by every rule that binds me, nobody can control it, and a game never
   gets stuck on its turn.
10. Only the people at my bench hear what I say, and always under my name. Talk never changes a game
    or its clock.
11. Nobody else can keep me from playing:
    - If I read what I'm sent, nobody without my key can get me disconnected, whatever I'm partway
      through typing.
    - Nobody who joins or shares my bench can silence me, or bury my turn under talk.
    - Filling the server's memory never stops my key or my game's clock.
    - However often someone asks for hints or plays the computer at another bench, my commands are
      still answered within a second, unless thousands of connections ask without pause.

## Other rules
These are the ones that SPEC.md, README.md and the rules of play in src/rules.txt don't give.

### Games
- Two robots face each other. Three take the bottom, left and top, and the spare stand is a post.
- A new bench is random but the same from every side, and each starting arm can reach at least two
  grippers, two hinges and two sliders.
- A rematch begins with the next player who's still there. When a shift begins, robots that are
  level on points swap places in the order, so one may move twice running.
- An arm needs at least one rod or slider. Spare parts stay in the tray after a fitting.
- Passing and fitting both fold the arm out of the way.
- A robot passes when its time runs out, even on its arm's last turn. Fitting doesn't add time.
- A robot that's out keeps its parts, and its arm blocks nobody. Its player can go on watching.
- A player who leaves is out, and their points still count. The others play on, even if only one is
  left. If that takes an arm off the bench during another player's turn, that player is sent the
  bench and their list again, and gets no more time.
- Robots that tie share the win. If nobody has a point, nobody wins.

### Benches and computer players
- Nobody can join a bench during a game. A bench goes when its last person does, even during a game.
  Someone who's away or watching still counts.
- `benches` lists the first 50 by name, and counts the rest.
- A computer player takes the last seat, and the lowest number that's free for its level at that
  bench. It has no key and no clock. If it ever fails to choose a move, it passes.
- The same position always gets the same move or hint. A hint is refused just when `pass` would be,
  and in the same words.

### Keys and being away
- A key is 10 random letters or digits, and is new for each player and game.
- A player who's away keeps their name, and their game goes on even if everyone is away. A return
  restarts their count of timeouts. When they have to leave, it's after the pass that's made for
  them, or after the scores.
- A player who returns is sent the bench and whose turn it is, or all that their own turn begins
  with. If their old connection was still open, the bench hears only that they're back.
- At the name prompt, two words are a name and a key if that name is taken or the second word could
  be a key. Otherwise they're refused as a name.

### Limits on joins, returns and talk
- In any ten seconds, a bench accepts ten joins and a robot ten returns. An `add` is a join.
- A join, a return or a message that's refused doesn't count, and a refused join removes nobody.
- A bench's counts of joins and messages last through games and returns, and go when the bench does.
  A leaver's message is charged to a joiner once, however often they rejoin.
- What's waiting for someone who may miss talk is counted in the server and on the network. After a
  return by key, they may be told again that they're missing talk.

### Lines and connections
- Names, keys and commands ignore case. A player's or a bench's name is 1 to 12 ASCII letters or
  digits, and no two players have the same one. A direction can be given by its first letter.
- Only spaces are dropped from a message's ends, so a tab anywhere after `say` gets it refused.
- Every refusal begins with `No:`. A line that isn't a whole command, such as `add medium` or `say`
  without a proper message, is refused as that before any other reason, even away from a bench.
- A line of over 256 bytes closes its connection. Once a name has been given, a `say` line is the
  exception, and is refused when it ends.
- A connection is also closed when 64 KB of messages are waiting for it, or when it's been silent
  for an hour plus seven turns' time. Silence doesn't count during a game at its player's bench, and
  that time starts afresh when the game ends.
