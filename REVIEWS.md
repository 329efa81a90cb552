# Reviews

## 2027-01-07, at d7638c9
**No bug found.**

### What was tried
- The built game, in a real terminal at 80 by 24: the keys of the ticket's six cases, `[` and
  `]` under the help and in a window that's too small, retrying, abandoning, a whole week at the
  largest seed and on into the next, bad options, and no terminal at all.
- 63,000 generated nights, through a caller that isn't committed. They had scrambled kitchens, one
  cook or all four on every stove, random spots and breaks, and in half, random presses of `[` and
  `]`. Every night ended, nothing panicked, every holdup had advice, no stove used a third pan, and
  no break was blamed for a dish whose stove was full as the tick began.
- Every page of those nights' reviews, the plan after each, and every tick's screen for 3,000 of
  them. Nothing ran past 80 by 24, and the commentary never changed what it had already said.

### For the owner to decide
Each of these does what NOTES.md or a ticket says, but could let a player down. All are on Tuesday,
from the starting kitchen. Type any keys, and then Enter.

1. **`[` does nothing while orders are waiting.** With `--seed 7` and keys `----`, pause at 6:30 and
   press `]`, for "ORDERS 2/2 started, 1 waiting". `[` leaves that as it is, and the screen doesn't
   say why. The ticket says that `[` lowers the limit by one, within 1 to 10. So a player who raises
   it too far in the rush can't take that back until the queue is gone. This is the open question in
   NOTES.md.
2. **A cook who boiled over is blamed for a dish that had no pan.** With `--seed 17`, T5's chicken
   sat for 9m00. Its main holdup is 4m00 of "Dot was cooling off from collisions", but both of the
   oven's pans were taken for all of that time. Had Dot been on a break, the full stove would have
   been blamed.
3. **The review can ask for more orders at once when no order waited for room.** With `--seed 7732`,
   T8 waits 26 minutes, and the review says "Try starting more orders at once." A retry with a limit
   of 10 has the same waits and the same 4.8.
4. **It can ask for a cooler spot when there's none.** With `--seed 1` and keys `B↓↓←←←`, Bo waits on
   a tile that no stove heats. The advice for T7's chicken is still "Give Bo a cooler spot or more
   breaks, or put another cook on the range."
