You're a robot at the edge of a workbench. Win the most prize points in 24
rounds. The prizes are in the center, where your first arm can't reach.

TAKING   On your turn, set your arm's joints so that it ends exactly on a part
or a prize, and take it. Your shoulder and each hinge point up, down, left or
right, as the bench is drawn. A slider spans 1 to 3 squares and a rod spans its
number. Hinges and the gripper span none. So with the arm S H 2 G,
"take left 3 up" goes 3 squares left, and then 2 up.

BLOCKING   An arm passes over parts and prizes, but not over a post (#), a robot
or any arm. Yours stays where you put it until your next turn, in everyone
else's way.

BUILDING   Parts go in your tray, and your next arm is made only from those. It
has up to 8 parts and ends in a gripper, and each hinge goes between rods or
sliders. Try one with "plan 1 H 4 G". Fitting it doesn't use up your turn.

WEAR   An arm lasts 14 turns, less one for each of its parts. Fit the next
before you make its last move, or you're out, with the points that you have.

SHIFTS   After rounds 8 and 16 the prizes come back, at double and then triple
their first worth. Old arms are strewn on the bench, and whoever has the fewest
points moves first. The game ends early if the last shift's prizes are gone.
