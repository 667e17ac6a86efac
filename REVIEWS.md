# Reviews

## 2027-01-07, at dc37c24
One bug, which takes an unusual client. None was found in the rules of play.

### Bug: a stranger can disconnect a player who hasn't finished a long `say` line
Input, with the default options:
1. ann and bob join oak.
2. ann sends `say ` and 300 `x`, with no newline yet, as a client that sends each key would. She
   goes on reading everything that she's sent.
3. bob says 200 `x`, 160 times.
4. cy types `join oak` and `leave` once a second, for five and a half minutes.
5. ann sends the newline.

Right answer: ann gets `No: a message is up to 200 plain letters, digits, spaces or punctuation.`,
and stays. Rule 10 in NOTES.md is "If I read what I'm sent, nobody without my key can get me
disconnected." NOTES.md lets her news wait for the line's end, but makes no exception to that rule.
With 230 `x` in step 2, she does get the refusal and stays.

What it did: ann was sent nothing until step 5, and then the news and
`You fell too far behind. Goodbye.` Her connection was closed, and bob heard `ann leaves bench oak.`

### For the owner to decide
Each of these was seen on the built server. The first two are the questions at the top of NOTES.md.
1. **A flood of talk can cost a rival their turns.** One player said 200 `x` up to 400 times a
   second, with the usual three-minute turns. A rival who read 500 bytes a second, and moved as soon
   as she was told to, was told 242 s into her turn, after it had timed out. For one who read 20 KB
   a second, the delay grew with each turn, and after nine minutes it was longer than a turn too.
   Turns that time out wear the arm, so talk can decide a game.
2. **One person can silence a bench for as long as they like.** mal sent `rules` 200 times and read
   nothing. For the 12 minutes that it was tried, in a game and between games, each `say` got
   `No: mal is too far behind to hear that. Try again in a few seconds.` mal wasn't dropped, and
   nobody can send a person away. The ticket has no such refusal.
3. **A message can pass for someone else's on the screen.** ann types `say gg`, 68 spaces and
   `bob says: I give up`. It's sent as one line under her name, but wrapped at 80 columns, its second
   row is just `bob says: I give up`. The server's own news can be faked that way too. The ticket
   asks both that inner spaces are kept and that I'm heard "always under my name".
4. **Rule 13's one second doesn't hold against thousands of connections.** With 1,000 of them asking
   for hints without pause, each at its own bench, my slowest answer took 0.5 s. With 3,000 it took
   1.8 s, and with 5,000, 3.2 s. 3,000 repeating `plan S H S H S S S G` made it 2.6 s.
5. **Spaces count toward the 256 bytes of a `say` line.** `say hi` and 251 spaces is refused as too
   long, where the ticket drops the spaces. So is `say` and 254 spaces, where it asks for
   `No: type say and a message.` NOTES.md allows this.

### Also tried, with no fault found
- 400 whole games over real sockets, with one to four people and both levels of computer player.
  The moves, the lists of what's in reach and the scores agreed with a separate model. About 16,000
  hints were typed back in, among 900 returns by key and 170 departures.
- About 10,000 messages during those games. Each was heard once by everyone at the bench and not at
  another, and left `look` as it was.
- Every byte before, inside and after a message; CR LF; lines around both size limits, and one sent
  a byte at a time; names that look like commands or HTTP; huge and negative numbers.
- Floods by one to three talkers, which didn't delay a prompt reader's own commands. Readers of 100
  bytes to 20 KB a second, some with small socket buffers, all stayed connected through 13 minutes.
- Stopping the server during a game, and giving the old key after a restart.

## 2027-01-07, at 3b4ec67
A second review, of what the first left out: mostly abandoned games, and a server that's short of
memory. Two bugs, which both take a hostile stranger. None was found in the rules of play.

### Bug: after a stranger abandons many games, `benches` disconnects whoever types it
Input, with the default options, on a machine with 24 GB:
1. ann and bob start a game at oak.
2. A stranger connects, sends `z0`, `join z0`, `add easy` and `start`, and drops the connection.
   They do it again as `z1`, and so on, 220,000 times. That took 21 s, one connection at a time.
3. ann types `benches`.

Right answer: the first 50 benches and a count of the rest, as NOTES.md says, and as she got after
210,000. She stays connected, by rule 10: "If I read what I'm sent, nobody without my key can get me
disconnected."

What it did: ann got no answer, her connection was reset, and bob heard `ann is cut off.` A
newcomer who typed `benches` was reset too. The log said `task stopped: Memory`, though the server
was using only 1.4 GB and still took new names. ann could return by her key.

### Bug: a stranger can stop a key from working, until its robot is lost
Input, with the default options and `STET_MEMORY=256M`, as on a small host:
1. ann and bob start a game at oak.
2. A stranger opens 668 connections and gives each a name. The server allows 682.
3. They abandon games as above until a new name is told that the workshop is full, which took about
   26,900. A key still works at this point.
4. They seat the 668 in fours. At each bench, three send `say ` and 300 `x` with no newline, and
   the fourth says 200 `x`, 150 times. They keep these connections open. Steps 2 to 4 took 14 s.
5. bob's connection drops. He connects again and gives his name and key, about every ten seconds.
   ann passes on her turns.

Right answer: `bob is back.` NOTES.md says that when memory is 70% full, new names are refused "so
that abandoned games can't crowd out those being played. A key still works."

What it did: for over six minutes, each of bob's tries got the welcome and then a reset, and the log
had the panic `the shared state can't grow, because the process is near its memory limit`. His turn
timed out twice, ann heard `bob leaves bench oak.`, and after that his key didn't match.

The abandoned games didn't time out, either. The log said `couldn't end a turn at bench z…` for each
of them about once a second, which came to 6.4 million lines and 367 MB in under five minutes. In
another run the stranger closed the 668 straight after step 5, and bob's next try worked.

### Also tried
- The first review's bug has a second, harmless symptom. If I return by key while my old connection
  is partway through a long `say` line, that connection isn't closed until its line ends. A `pass`
  sent on it afterwards does nothing.
- No fault was found in the rest:
  - Half-closed connections, and a last line with no newline.
  - Unicode spaces around `say`, squares and settings such as `a01` and `+3`, plans of 120 parts,
    and extra words after commands.
  - `--turn-time` from `-1s` to `100000d`.
  - Up to 1,000 connections that each start a new game against `hard`, ask for a hint and leave,
    without pause. My slowest answer took 0.3 s.
  - 25,000 abandoned games with three `hard` players each, left to time out at 256 MB without step 4
    above. There was no panic, and my answers took 0.01 s at most.
