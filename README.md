# Build Your Next Arm

A drafting game for two to four players, over TCP. Your robot can take only the parts that its
present arm can reach, and those parts become its next arm. Fit that one before the old one wears
out, and make it good enough to get at the prizes in the middle of the bench.

## Running it

    stet build
    tmp/main --listen 127.0.0.1:7000

Each player connects with a line-by-line client, such as `nc 127.0.0.1 7000`, and types a name and
then `join oak`, or any other name for a bench. Once two to four are there, one of them types
`start`. Someone alone can first type `add easy` for a rival. A player has three minutes for a turn,
which `--turn-time 90s` changes.

Benches have no passwords, so anyone who can connect may take a free seat and start a game. Nothing
is saved when the server stops.

The server goes by its memory limit, which is the machine's unless you set one, as in
`STET_MEMORY=256M`. That much allows 512 connections, and 7,281 players including those who are
away. A new name is told that the workshop is full when there are that many players, or only four
connections are left. Those are kept for people who return by key.

## Playing
Type `rules` for [the rules](src/rules.txt), and `help` for the commands. On your turn you're sent
the bench, which is different in each game, and a list of what you can reach.

         a   b   c   d   e   f   g   h   i   j   k
     1   .  (C)======1===2==[C]  S   .   2   H   .    Round 2 of 24, shift 1 of 3
     2   H   G   2   3   H   H   4   H   4   G   1
     3   2   4   S   G   S   H   S   G   S   2   .    1 2 3 4  rods
     4   .   H   G   3   S   #   G   3   G   3   1    S        slider, 1 to 3
     5   S   4   S   G   *   $   *   S   S   H   2    H        hinge
     6  [B]  H   H   #   $   @   $   #   H   H  [D]   G        gripper
     7  |2|  H   S   S   *   $   *   G   S   4   S    #        post
     8  |1|  3   G   3   G   #   S   3   G   H   .
     9  | |  2  (A)  G   S   H   S   G   S   4   2    *        bronze, 2 points
    10  (B)  G  |4|  H   4   H   H   3   2   G   H    $        silver, 3 points
    11   .   H  +2=======S==[A]  2   1   .   1   .    @        gold, 7 points

`[A]` is a robot and `(A)` is its gripper. Its arm is `S H 2 G`: a slider, a hinge, a rod of 2 and
a gripper. It has just taken what was on c9, by pointing its shoulder left, sliding out 3 and
pointing its hinge up.

| Type | To |
|-|-|
| `take left 3 up` | set your joints, from the shoulder out, and take what the arm ends on |
| `take c9` | do the same, with the settings that were listed for c9 |
| `reach c9` | see every way to get there, since one may block a rival better |
| `plan 1 H 4 G` | see what an arm made of those parts would reach, and which you still need |
| `fit 1 H 4 G` | fit it, and carry on with your turn |
| `pass` | take nothing |
| `hint` | see what the computer would do in your place, and why |

`1 H 4 G` reaches a bronze. The gold takes two hinges, as in `1 H 2 3 H 1 G`.

## Talking
At a bench, you can type `say Nice block!` at any time, even off your turn or when your robot is
out. The people there, you too, hear `ann says: Nice block!`. It isn't kept for someone who's away
or joins later, and the clock runs on. A message is 1 to 200 plain ASCII letters, digits, spaces or
punctuation.

You may say five messages at a bench in any ten seconds, and a further one is refused. When you
join, you're also charged with the messages, in those ten seconds, of everyone who has already left
that bench.

While over 32 KB is waiting for you to read, you miss what others say, and it's never sent later.
You're told `You're too far behind, and are missing some talk.`, and not again until you've heard
someone else's message. You always hear your own.

## Playing the computer
Between games, `add easy` or `add hard` seats a computer player at your bench, and `remove hard-1`
sends that one away. It moves at once, by the same rules as you, and knows only what `look` shows.
It stays for rematches, but the newest gives up its seat if a person joins a full bench.

`easy` builds arms that reach two bronzes, and keeps each until its last turn. `hard` looks up to
three arms ahead, and tries fitting each early, late and as a shift begins. Each row here is 200
games of two, going first in half of them, as src/computer.tests plays them.

| Level | Against | Average points | Games won | Wore out before round 24 |
|-|-|-:|-:|-:|
| easy | someone who only passes | 29.9 | 200 | 0 |
| easy | easy | 19.9 | 1 | 0 |
| easy | hard | 25.4 | 0 | 0 |
| hard | someone who only passes | 93.5 | 200 | 0 |
| hard | easy | 82.1 | 200 | 0 |
| hard | hard | 54.5 | 100 | 0 |

On your turn in any game, `hint` tells you alone what `hard` would do next. The clock runs on.

    Hint: take up 2 left
    That takes the gripper at d9, for the arm S H S S G.

## If you're cut off
When a game begins, you alone are sent a key:

    If you're cut off, connect again and give your name as: ann ey9pvfk8na

If your connection ends, your robot stays where it is and your turns time out as usual. Connect
again before two of them have, and type your name and the key when you're asked for a name. The
clock doesn't restart. That also works while your old connection still seems open, and closes it.

Anyone who has the key can take your robot, so keep it to yourself. It works until you leave or the
game ends. `leave` and `quit` are final, and so is disconnecting once your robot is out. You also
leave if your arm wears out, or the game ends, while you're away.

## Limits
- A `say` line of over 256 bytes is refused as too long, even if it's mostly spaces.
- A screen may wrap a long message into a row that looks like someone else's.
- Answers can take over a second when thousands of connections ask for hints or plans without pause.
- A key needs a free connection. New names can't take the last four, but someone who holds all the
  others can, by keys of their own or by staying at the name prompt.

## What's proved
Every proof here stops short of the connection. Reading what you type, crediting it to you and your
robot, putting the result into words and sending them to the right person are only tested. No proof
says that the server never panics.

These hold for every game, whatever is played. Where an arm may go is defined by `route` in
src/pose.stet, which is written apart from the code that moves an arm.
- A take is accepted exactly when it's your turn, your settings suit your arm, nothing is in its
  way, and something lies where it ends. Your arm goes just the way that you set it, and you get
  what lay on that square.
- No two arms ever share a square, and no arm lies across itself, a post or a robot.
- A fitting is accepted exactly when it's your turn, the parts make a proper arm with a gripper at
  its tip, and your own tray has them all. The old arm goes to the scrap, and it's still your turn.
- No part is copied or lost: the number of each kind on the bench, in trays, in arms and in the
  scrap never changes. What's taken leaves its own square, and no square holds two things.
- A take, a fitting, a pass or a departure leaves every other square as it was, and the rivals'
  trays, arms and points too. One that ends a shift may also bring back prizes, and put scrap on
  empty squares.
- A prize is won at most once in a shift, and scores 2, 3 or 7 times the shift's number. Nothing
  else changes a robot's points.
- The first arm lasts 10 turns, and a fitted one 14 less its number of parts. Each take or pass
  uses one, and a robot whose arm has worn out never moves again.
- Only the robot whose turn it is can take, fit or pass. It takes or passes at most once in a
  round, there are at most 24 rounds, and a refused move leaves the game as it was.
- The list behind `reach` and `plan` has each thing that the arm could take as the other arms now
  lie, and nothing else. On your turn, each entry for your present arm is accepted, by its settings
  or by its square.
- The parts that `plan` finds missing are just those that your tray is short of, repeats included.
- The computer's choice, for itself or for a hint, is a move that's accepted on that robot's turn.
  It's a pass only if nothing can be taken. Choosing never goes on forever.

These are about keeping a seat:
- A connection gets control of a player only by giving a name that's free, or that player's name
  and present key. Any other key changes nothing.
- A return puts the new connection in control. That the old one then loses control is only tested.
- A connection that has lost control can't carry out a command, and its end affects no player and
  no bench.
- Neither a return, nor being cut off while your robot is working, changes any game or its clock.

These are about talk:
- A `say` changes no game, no clock and no player.
- At a bench, a proper message is refused exactly when five from the last ten seconds count against
  its speaker, however far behind anyone is. Counting someone else's message, join or departure
  never changes your count. What you're charged with as you join, and that counts last through games
  and returns, are only tested.
- Only people at the speaker's bench hear a message, and nobody hears one that's refused.
- Whoever is sent something for a message gets it under the speaker's name, or is told that they're
  missing talk. Who gets which, and that nothing is put in front, are only tested.

## What's only tested
- The words: reading commands, the drawing, and the lists as they're printed, including which arm
  each is for. Listed entries are typed back in, both spelled out and in initials, and `take c9`
  has to make the same move as the settings listed for c9, which have to be a shortest way.
  Throughout generated games, the last list that the mover was sent has to be still right.
- Where each robot stands and each prize lies, how a new bench is strewn, that all the prizes and
  the scrap come back with a shift, the order of play, that nobody's turn is skipped, when a game
  ends and who wins. Whole games on generated benches are compared with a separate model of the
  geometry, the order and the score.
- That the right key is accepted, that keys are random and sent to nobody else, when they stop
  working, and when a player who's away has to leave. Generated games of drops, returns and timeouts
  are compared with a separate model of the seats.
- That strangers can't get you disconnected: the limits on joins and returns, and how much news
  they can cause, and that news reaches you partway through any line. test/benches.stet types
  `benches` after 230,000 games have been abandoned.
- That filling the memory stops no key and no clock. The sizes in src/capacity.stet are estimates
  from measuring. test/abandon.stet and test/siege.stet attack the built server at 256 MB.
- Which messages are proper, and that everyone at the bench who isn't far behind hears each one
  once, in order, with nothing more. Generated talk, joins and departures are compared with a
  separate model of the counts, and your rivals never get more than 15 messages in ten seconds.
  test/flood.stet checks how much can pile up for a slow reader on real sockets.
- How well the computer plays, and that it goes only by what's drawn. That a hint's words are those
  of its move and are never out of date: throughout generated games, each is typed back in.
- Seating computer players, that nobody can move for one, and that each of their turns gets played,
  even if choosing panics. test/practice.stet times a player's answers on the built server, while
  20 benches play the computer and 20 more ask for hints without pause.
- Everything else around the game: matching players to robots, rematches, the turn clock, and the
  limits on a connection, including silence. test/run.stet plays 200 games at once against the
  built server.
