# Notes

## Open questions
SPEC.md is a short brief. These are the choices that the owner is most likely to want changed.
- **What happens when an arm wears out?** The robot is out of the game, and keeps its points.
- **Does fitting an arm take a turn?** No, since the brief has a part picked up each turn.
- **How does a game end?** After a fixed number of rounds. The most prize points wins.
- **Should a game outlive its connections or the server?** It doesn't. Nothing is saved, and a
  player who disconnects can't get their robot back.

## Rules that must always hold
1. I get a part or a prize only when my arm's segments end exactly on its square.
2. No arm ever crosses another.
3. Nobody can fit a replacement that lacks a gripper, or one with parts that they didn't collect.
4. Each part is in one place at a time: none is copied, and none goes missing.
5. An arm that has worn out takes nothing more.
6. Nobody moves out of turn, and a move that's refused costs me nothing.
7. What the server lists as in my reach is exactly what I can take.
