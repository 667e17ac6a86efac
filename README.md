# Build Your Next Arm

This is the server for a drafting game that two to four players play over TCP, against each other or
against the computer. Each player is a robot at the edge of a workbench. Your robot can take only
the parts that its present arm can reach, and those parts become its next arm. You have to fit that
one before the old one wears out, and make it good enough to get at the prizes in the middle of the
bench.

## Running it
Build the server and start it:

    stet build
    tmp/main --listen 127.0.0.1:7000

A player has three minutes for a turn, which you can change with an option such as
`--turn-time 90s`. Benches have no passwords, so anyone who can connect may take a free seat and
start a game. Nothing is saved when the server stops.

## A first game
In another terminal, connect with a line-by-line client, such as `nc 127.0.0.1 7000`. Then type the
lines that are marked with `>` here, without the mark. Every game is dealt a different bench, so
`...` stands for whatever depends on yours.

    Welcome to Build Your Next Arm. What's your robot's name?
    > ann
    Hello, ann. Type rules, help, or join NAME to go to a bench.
    > join oak
    ann joins bench oak. Here now: ann.
    Wait for another player, or type add easy or add hard.
    > add easy
    easy-1 joins bench oak. Here now: ann, easy-1.
    Type start when you're ready.
    > start
    The game begins. You have 180s for each turn.
    ...
    Your turn, ann: take, plan, fit or pass.
    > plan 1 H 4 G
    You still need 1 4 H G.
    That arm would last 10 turns.
    ...
    > hint
    Hint: take ...

Each turn begins with a drawing of the bench and a list of what you can reach. To make your move,
type the command that follows `Hint:`, or type `take` and any square from your list. The computer
answers at once, and then it's your turn again. If you follow the hints, they will take you through
collecting an arm, fitting it and winning prizes with it.

To play with friends, have them all join the same bench, which may have any name. Once two to four
players are there, any of them can type `start`.

## How to play
Type `rules` for [the rules](src/rules.txt), and `help` for the commands. This is the bench from one
game of four, after its first round.

         a   b   c   d   e   f   g   h   i   j   k
     1   .  (C)======1===2==[C]  S   .   2   H   .    Round 2 of 24, shift 1 of 3
     2   H   G   2   3   H   H   4   H   4   G   1
     3   2   4   S   G   S   H   S   G   S   2   .    1 2 3 4  rods
     4   .   H   G   3   S   #   G   3   G   3   1    S        slider, 1 to 3
     5   S   4   S   G   *   $   *   S   S   H   2    H        hinge
     6  [B]  H   H   #   $   @   $   #   H   H  [D]   G        gripper
     7  |2|  H   S   S   *   $   *   G   S   4   S    #        post
     8  |1|  3   G   3   G   #   S   3   G   H   .
     9  | |  2  (A)  G   S   H   S   G   S   4   2    *        bronze, 2 points
    10  (B)  G  |4|  H   4   H   H   3   2   G   H    $        silver, 3 points
    11   .   H  +2=======S==[A]  2   1   .   1   .    @        gold, 7 points

`[A]` is a robot and `(A)` is its gripper. Its arm is `S H 2 G`, which means a slider, a hinge, a
rod of 2 and a gripper. Its player has just typed `take left 3 up`. That pointed the shoulder left,
slid out 3 squares and pointed the hinge up, so the arm ended on c9 and took what lay there.

| Type | To |
|-|-|
| `take` and a setting for each joint | set your joints, from the shoulder out, and take what the arm ends on |
| `take` and a square | do the same, with the settings that were listed for that square |
| `reach` and a square | see every way to get there, since one may block a rival better |
| `plan` and a list of parts | see what an arm made of them would reach, and which you still need |
| `fit` and a list of parts | fit that arm, and carry on with your turn |
| `pass` | take nothing |
| `hint` | see what the computer would do in your place, and why |

The arm `1 H 4 G` reaches a bronze. An arm needs two hinges to reach the gold, as `1 H 2 3 H 1 G`
does.

Going first is a real edge. In 200 games of two with `hard` against itself, the first mover won 199,
averaging 65 points to 44. The first player to join goes first, and rematches take turns at it.

## Playing the computer
Between games, `add easy` or `add hard` seats a computer player at your bench, and `remove hard-1`
sends that one away. It moves at once, by the same rules as you, and knows only what `look` shows.
It stays for rematches, but the newest gives up its seat if a person joins a full bench.

`easy` builds arms that reach two bronzes, and keeps each until its last turn. `hard` looks up to
three arms ahead, and tries fitting each early, late and as a shift begins. Each row here is 200
games of two, going first in half of them, as src/computer.tests plays them.

| Level | Against | Average points | Games won | Wore out before round 24 |
|-|-|-:|-:|-:|
| easy | someone who only passes | 29.9 | 200 | 0 |
| easy | easy | 19.9 | 1 | 0 |
| easy | hard | 25.4 | 0 | 0 |
| hard | someone who only passes | 93.5 | 200 | 0 |
| hard | easy | 82.1 | 200 | 0 |
| hard | hard | 54.5 | 100 | 0 |

On your turn in any game, `hint` tells you alone what `hard` would do next. The clock runs on.

## Talking
At a bench, you can type `say Nice block!` at any time, even off your turn or when your robot is
out. The people there, you too, hear `ann says: Nice block!`. It isn't kept for someone who's away
or joins later, and the clock runs on. A message is 1 to 200 plain ASCII letters, digits, spaces or
punctuation.

You may say five messages at a bench in any ten seconds, and a further one is refused. When you
join, you're also charged with the messages, in those ten seconds, of everyone who has already left
that bench.

While over 32 KB is waiting for you to read, you miss what others say, and it's never sent later.
You're told `You're too far behind, and are missing some talk.`, and not again until you've heard
someone else's message. You always hear your own.

## If you're cut off
When a game begins, you alone are sent a key, like this one:

    If you're cut off, connect again and give your name as: ann ey9pvfk8na

If your connection ends, your robot stays where it is and your turns time out as usual. Connect
again before two of them have, and type your name and the key when you're asked for a name. The
clock doesn't restart. That also works while your old connection still seems open, and closes it.

Anyone who has the key can take your robot, so keep it to yourself. It works until you leave or the
game ends. `leave` and `quit` are final, and so is disconnecting once your robot is out. You also
leave if your arm wears out, or the game ends, while you're away.

## Limits
- The server goes by its memory limit, which is the machine's unless you set one, as in
  `STET_MEMORY=256M`. That much allows 512 connections, and 7,281 people including those who are
  away. A new name is told that the workshop is full when there are that many people, or when only
  four connections are left.
- A key needs a free connection, which is what those four are kept for. Someone who holds all the
  others can take them too, by keys of their own or by staying at the name prompt.
- Answers can take over a second when thousands of connections ask for hints or plans without pause.
- A `say` line of over 256 bytes is refused as too long, even if it's mostly spaces.
- A screen may wrap a long message into a row that looks like someone else's.

## Checking it
These two commands prove the claims in the code and run all of the tests:

    stet prove --thorough
    stet test --thorough --scripts

`--scripts` adds the scripts in test/, which run the built server over real sockets and take under a
minute. They run side by side, and need about 2.5 GB of free memory, of which test/benches.stet
takes nearly 2 GB. test/siege.stet holds about 2,600 files open, so `ulimit -n` has to allow that
many.

## What's proved
The statements in this section hold whatever is played. Every proof stops short of the connection,
so none covers reading what you type or sending you the answer. No proof says that the server never
panics.

### Moves
Where an arm may go is defined by `route` in src/pose.stet, which is written apart from the code
that moves an arm. The claims are in src/game.stet, and on `make` in src/referee.stet.
- Only the robot whose turn it is can take, fit or pass. A refused move leaves the game as it was.
- A take is accepted exactly when it's your turn, your settings suit your arm, nothing is in its
  way, and something lies where it ends. Your arm goes just the way that you set it, and you get
  what lay on that square.
- A fitting is accepted exactly when it's your turn, the parts make a proper arm with a gripper at
  its tip, and your own tray has them all. The old arm goes to the scrap, and it's still your turn.
- A pass is accepted exactly when it's your turn, and gains you nothing.
- A move or a departure leaves your rivals' trays, arms and points as they were, and every square
  but the one that's taken from. If it ends a shift, it may also bring back prizes and put scrap on
  empty squares.

### The whole game
- No two arms ever share a square, and no arm lies across itself, a post or a robot.
- No part is copied or lost. The total of each kind on the bench, in trays, in arms and in the scrap
  never changes. What's taken leaves its square, and no square holds two things.
- A prize is won at most once in a shift, and scores 2, 3 or 7 times the shift's number. Nothing
  else changes a robot's points.
- The first arm lasts 10 turns, and a fitted one lasts 14 less its number of parts. Each take or
  pass uses one, and a robot whose arm has worn out never moves again.
- A robot takes or passes at most once in a round, and there are at most 24 rounds.

### Lists and the computer
- The list behind `reach` and `plan` has each thing that the arm could take as the other arms now
  lie, and nothing else. On your turn, each entry for your present arm is accepted, by its settings
  or by its square.
- The parts that `plan` finds missing are just those that your tray is short of, repeats included.
- The move that the computer chooses, for itself or for a hint, is accepted on that robot's turn.
  It's a pass only if nothing can be taken. Choosing never goes on forever.

### Keeping a seat
- A connection gets control of a player only by giving a name that's free, or that player's name and
  present key. Any other key changes nothing.
- A return puts the new connection in control.
- A connection that has lost control can't carry out a command, and its end affects no player and no
  bench.
- A return changes no game and no clock. Nor does being cut off while your robot is working.

### Talk
- A `say` changes no game, no clock and no player.
- At a bench, a proper message is refused exactly when five from the last ten seconds count against
  its speaker, however far behind anyone is.
- Counting someone else's message, join or departure never changes your own count.
- Only people at the speaker's bench are sent anything for a message, and nobody hears one that's
  refused.
- Whatever is sent for a message ends with that message under the speaker's name, or with the notice
  about missing talk. The one exception is a connection that's being closed.

## What's only tested
Everything else is only tested. These are the main parts, with how each is checked.

### Commands and answers
- Tests cover reading a command, crediting it to the right player and robot, putting the result into
  words and sending them to the right people.
- They also cover the drawing, and the lists as they're printed. Listed entries are typed back in,
  and a take by a square's name has to match the settings listed for it, which have to be a shortest
  way.
- Throughout generated games, the mover's last list has to be still right, and each hint has to be
  up to date and do what it says.

### The course of a game
- Tests cover where the robots stand and the prizes lie, how a new bench is strewn, and that all the
  prizes and the scrap come back with a shift.
- Whole games are compared with a separate model of the geometry, the order of play and the score.
  It checks that nobody's turn is skipped, when a game ends and who wins.
- The turn clock and rematches are tested on a simulated network, and test/run.stet plays 200 games
  at once against the built server.

### Computer players
- Tests measure how well the computer plays, and check that it goes only by what's drawn.
- They check how computer players are seated, that nobody can move for one, and that each of their
  turns gets played even if choosing panics.
- test/practice.stet times a player's answers while 20 benches play the computer and 20 more ask for
  hints without pause.

### Keys and being away
- Tests check that the right key is accepted, and that the old connection then loses control.
- They check that keys are random and sent to nobody else, when a key stops working, and when a
  player who's away has to leave.
- Generated games of drops, returns and timeouts are compared with a separate model of the seats.

### Talk
- Tests check which messages are proper, and that everyone at the bench who isn't far behind hears
  each one once and in order, with nothing added.
- Generated talk, joins and departures are compared with a separate model of the counts. It checks
  what you're charged with as you join, that counts last through games and returns, and that your
  rivals never get more than 15 messages in ten seconds between them.
- test/flood.stet checks the pace of talk, and who misses it, on real sockets.

### Strangers and limits
- Tests check the limits on joins, returns, long lines and silence, how much news a stranger can
  cause, and that news reaches you partway through any line.
- test/abandon.stet and test/siege.stet fill a server that has 256 MB, and check that keys and
  clocks still work. The sizes behind that, in src/capacity.stet, are estimates from measuring.
- test/full.stet checks how many names fit in 256 MB, and test/benches.stet types `benches` after
  230,000 games have been abandoned.
