# Reviews

## 2027-01-07, at dc37c24
One bug, which takes an unusual client. None was found in the rules of play.

### Bug: a stranger can disconnect a player who hasn't finished a long `say` line
Input, with the default options:
1. ann and bob join oak.
2. ann sends `say ` and 300 `x`, with no newline yet, as a client that sends each key would. She
   goes on reading everything that she's sent.
3. bob says 200 `x`, 160 times.
4. cy types `join oak` and `leave` once a second, for five and a half minutes.
5. ann sends the newline.

Right answer: ann gets `No: a message is up to 200 plain letters, digits, spaces or punctuation.`,
and stays. Rule 10 in NOTES.md is "If I read what I'm sent, nobody without my key can get me
disconnected." NOTES.md lets her news wait for the line's end, but makes no exception to that rule.
With 230 `x` in step 2, she does get the refusal and stays.

What it did: ann was sent nothing until step 5, and then the news and
`You fell too far behind. Goodbye.` Her connection was closed, and bob heard `ann leaves bench oak.`

### For the owner to decide
Each of these was seen on the built server. The first two are the questions at the top of NOTES.md.
1. **A flood of talk can cost a rival their turns.** One player said 200 `x` up to 400 times a
   second, with the usual three-minute turns. A rival who read 500 bytes a second, and moved as soon
   as she was told to, was told 242 s into her turn, after it had timed out. For one who read 20 KB
   a second, the delay grew with each turn, and after nine minutes it was longer than a turn too.
   Turns that time out wear the arm, so talk can decide a game.
2. **One person can silence a bench for as long as they like.** mal sent `rules` 200 times and read
   nothing. For the 12 minutes that it was tried, in a game and between games, each `say` got
   `No: mal is too far behind to hear that. Try again in a few seconds.` mal wasn't dropped, and
   nobody can send a person away. The ticket has no such refusal.
3. **A message can pass for someone else's on the screen.** ann types `say gg`, 68 spaces and
   `bob says: I give up`. It's sent as one line under her name, but wrapped at 80 columns, its second
   row is just `bob says: I give up`. The server's own news can be faked that way too. The ticket
   asks both that inner spaces are kept and that I'm heard "always under my name".
4. **Rule 13's one second doesn't hold against thousands of connections.** With 1,000 of them asking
   for hints without pause, each at its own bench, my slowest answer took 0.5 s. With 3,000 it took
   1.8 s, and with 5,000, 3.2 s. 3,000 repeating `plan S H S H S S S G` made it 2.6 s.
5. **Spaces count toward the 256 bytes of a `say` line.** `say hi` and 251 spaces is refused as too
   long, where the ticket drops the spaces. So is `say` and 254 spaces, where it asks for
   `No: type say and a message.` NOTES.md allows this.

### Also tried, with no fault found
- 400 whole games over real sockets, with one to four people and both levels of computer player.
  The moves, the lists of what's in reach and the scores agreed with a separate model. About 16,000
  hints were typed back in, among 900 returns by key and 170 departures.
- About 10,000 messages during those games. Each was heard once by everyone at the bench and not at
  another, and left `look` as it was.
- Every byte before, inside and after a message; CR LF; lines around both size limits, and one sent
  a byte at a time; names that look like commands or HTTP; huge and negative numbers.
- Floods by one to three talkers, which didn't delay a prompt reader's own commands. Readers of 100
  bytes to 20 KB a second, some with small socket buffers, all stayed connected through 13 minutes.
- Stopping the server during a game, and giving the old key after a restart.
