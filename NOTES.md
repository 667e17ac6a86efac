# Notes

## Questions for the owner
- Must a key work while a stranger holds every connection? New names leave four free, but the
  stranger can take those too, by returning to their own abandoned games or by staying at the name
  prompt. Keeping one for each player who's away would allow far fewer games, and the 230,000
  abandoned ones in the ticket wouldn't fit.

## Rules that must always hold
1. I get a part or a prize only when my arm's segments end exactly on its square.
2. No arm ever crosses another.
3. Nobody can fit a replacement that lacks a gripper, or one with parts that they didn't collect.
4. Each part is in one place at a time: none is copied, and none goes missing.
5. An arm that has worn out takes nothing more.
6. Nobody moves out of turn, and a move that's refused costs me nothing.
7. What the server lists as in my reach is exactly what I can take.
8. Only my key gets my robot, and only one connection controls it at a time.
9. Dropping and returning never gains me time, a turn, a part or a point.
10. If I read what I'm sent, nobody without my key can get me disconnected, whatever I'm partway
    through typing.
11. A computer player is bound by every rule that binds me, nobody can control it, and a game never
    gets stuck on its turn.
12. If I type a hint's command before anything else changes, it's accepted.
13. However often someone asks for hints or plays the computer at another bench, my commands are
    still answered within a second, unless thousands of connections ask without pause.
14. Only the people at my bench hear what I say, and always under my name.
15. Talk never changes a game or its clock.
16. Filling the server's memory never stops my key or my game's clock.
17. Nobody who joins or shares my bench can silence me, or bury my turn under talk.

## Other rules
README.md and src/rules.txt give the rules of play. These are the rest.
- Two robots face each other. Three take the bottom, left and top, and the spare stand is a post.
- A new bench is random but the same from every side, and each starting arm can reach at least two
  grippers, two hinges and two sliders.
- The first to join moves first, and in a rematch the next player who's still there does. When a
  shift begins, robots that are level on points swap places in the order, so one may move twice
  running.
- Passing folds the arm out of the way, and wears it like any other turn. Fitting folds it too.
- A robot passes when its time runs out, even on its arm's last turn. Fitting doesn't add time.
- Spare parts stay in the tray after a fitting. An arm needs at least one rod or slider.
- A robot that's out keeps its parts, and its arm blocks nobody. Its player can go on watching.
- A player who leaves or quits is out, and their points still count. The others play on, even if
  only one is left. If that takes an arm off the bench during another player's turn, that player is
  sent the bench and their list again, and gets no more time.
- If a connection ends during a game, other than by `quit`, its player is away. Their robot and its
  arm stay put, their name stays taken, and their turns time out as usual, even if everyone is away.
  A player whose robot is out isn't away, but leaves.
- A player who's away leaves at their second timeout since they were last there, after the pass.
  They also leave when their arm wears out, or after the scores when the game ends.
- A key is 10 random letters or digits, and ignores case. It's new for each player and game, and
  works until they leave or the game ends, even if their robot is out.
- A player who returns is sent the bench and whose turn it is, or all that their own turn begins
  with. The clock runs on. If their old connection was still open it's closed, and the bench hears
  only that they're back.
- At the name prompt, two words are a name and a key if that name is taken or the second word could
  be a key. Otherwise they're refused as a name.
- In any ten seconds, a bench accepts ten joins and a robot ten returns. An `add` is a join, and
  refused ones don't count. A bench's count lasts through its games, and goes when the bench does.
- Robots that tie share the win. If nobody has a point, nobody wins.
- Nobody can join a bench during a game, or add or remove a computer player. A bench goes when its
  last person does, even during a game. Someone who's away or watching still counts.
- A computer player takes the last seat, and the lowest number that's free for its level at that
  bench. It has no key and no clock. If it ever fails to choose a move, it passes.
- When a person joins a full bench, the computer player that was added last leaves first, wherever
  rematches have moved its seat. A refused join removes nobody.
- A computer player, or a hint, goes only by what the bench's drawing shows, so the same position
  always gets the same move. A hint is refused just when `pass` would be, and in the same words.
- A line that isn't a whole command, such as `add medium`, `remove` alone or `say` without a proper
  message, is refused as that, even away from a bench.
- Only spaces are dropped from a message's ends, so a tab anywhere after `say` gets it refused.
- The other refusals of `say` come before the one for too much talk, and refused messages don't
  count. A return, or a game's start or end, resets no count. A leaver's message is charged to a
  joiner once, however often they rejoin. The counts go when the bench does.
- What's waiting for someone who may miss talk is counted in the server and on the network. Whether
  they've been told goes with their connection, so after a return by key they may be told again.
- Names and commands ignore case. A player's or a bench's name is 1 to 12 ASCII letters or digits,
  and no two players have the same one. A direction can be given by its first letter.
- Every refusal begins with `No:`. `benches` lists the first 50 by name, and counts the rest.
- A connection is closed after a line of over 256 bytes, when 64 KB of messages are waiting for it,
  or when it's been silent for an hour plus seven turns' time. Silence doesn't count during a game
  at its player's bench, and that time starts afresh when the game ends.
  A `say` line of over 256 bytes is only refused, as a message that's too long, when it ends.
