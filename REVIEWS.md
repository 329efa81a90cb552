# Reviews

## 2027-01-07, at d7638c9
**No bug found.**

### What was tried
- The built game, in a real terminal at 80 by 24: the keys of the ticket's six cases, `[` and
  `]` under the help and in a window that's too small, retrying, abandoning, a whole week at the
  largest seed and on into the next, bad options, and no terminal at all.
- 63,000 generated nights, through a caller that isn't committed. They had scrambled kitchens, one
  cook or all four on every stove, random spots and breaks, and in half, random presses of `[` and
  `]`. Every night ended, nothing panicked, every holdup had advice, no stove used a third pan, and
  no break was blamed for a dish whose stove was full as the tick began.
- Every page of those nights' reviews, the plan after each, and every tick's screen for 3,000 of
  them. Nothing ran past 80 by 24, and the commentary never changed what it had already said.

### For the owner to decide
Each of these does what NOTES.md or a ticket says, but could let a player down. All are on Tuesday,
from the starting kitchen. Type any keys, and then Enter.

1. **`[` does nothing while orders are waiting.** With `--seed 7` and keys `----`, pause at 6:30 and
   press `]`, for "ORDERS 2/2 started, 1 waiting". `[` leaves that as it is, and the screen doesn't
   say why. The ticket says that `[` lowers the limit by one, within 1 to 10. So a player who raises
   it too far in the rush can't take that back until the queue is gone. This is the open question in
   NOTES.md.
2. **A cook who boiled over is blamed for a dish that had no pan.** With `--seed 17`, T5's chicken
   sat for 9m00. Its main holdup is 4m00 of "Dot was cooling off from collisions", but both of the
   oven's pans were taken for all of that time. Had Dot been on a break, the full stove would have
   been blamed.
3. **The review can ask for more orders at once when no order waited for room.** With `--seed 7732`,
   T8 waits 26 minutes, and the review says "Try starting more orders at once." A retry with a limit
   of 10 has the same waits and the same 4.8.
4. **It can ask for a cooler spot when there's none.** With `--seed 1` and keys `B↓↓←←←`, Bo waits on
   a tile that no stove heats. The advice for T7's chicken is still "Give Bo a cooler spot or more
   breaks, or put another cook on the range."

## 2027-01-07, again, at acecba1
**No bug found.**

### What was tried
- The built game, in a real terminal: the pace at each speed and with a key held down, Ctrl-Z and
  `fg`, Ctrl-C, four signals, closing the terminal, and redirected input and output. It kept time,
  carried on where it had stopped, and put the terminal back.
- 36,000 random keys in bursts, among them clicks, pastes and accented letters, in windows from 80
  by 24 to 200 by 60. Nothing panicked.
- A search for the worst kitchens that may open, through a caller that isn't committed. It tried
  60,000 changes, and kept those that gave a longer night, more collisions or a colder plate. Every
  night ended, the longest after about nine and a half hours of kitchen time.
- README.md's words on difficulty, over 100 weeks. The starting kitchen averages 3.1 on Tuesday and
  2.1 on Saturday. A search found kitchens that average over 4 from Tuesday to Friday.
- 22,500 nights with one cook added to one stove, as the review often advises, to see whether each
  cook who left over collisions had been in one.

### For the owner to decide
Both are on Tuesday, from the starting kitchen. Type any keys, and then Enter.

1. **"Collisions" can be blamed for a cook who has had none.** With `--seed 848` and keys `2c`, Cruz
   is added to the range, so Cruz's spot follows it onto Bo's tile. They stand there together from
   6:00, and at 6:17 Cruz boils over, without having taken a step or been bumped. T2's chicken sat
   for 4m00, and its main holdup is 2m40 of "Cruz was cooling off from collisions". The advice is
   "Clear Cruz's aisle, or put another cook on the pots." What's wrong is the shared spot: after
   `r` and `C↓`, T2 is served hot. Seed 1112 blames three plates in the same way. Sharing a tile is
   meant to annoy cooks, and it counts as collisions, so this isn't listed as a bug. But NOTES.md
   mentions sharing only after a collision, and neither the help nor the advice mentions it at all.
   Should a shared spot have its own reason and advice?
2. **Idle cooks can be stuck on one tile until one boils over.** With `--seed 868` and no keys, Bo
   and Dot share the top tile at the pass from 7:15 until after 7:25. Their shortest way back is
   through Cruz's spot, where Cruz is waiting, and they never take the open way round. Ada is stuck
   there too, and boils over at 7:20 with no job in hand, which holds up T8's burger. NOTES.md says
   that idle cooks wait for the way to clear, but this way doesn't clear until Cruz gets a job.
   Should they go round a cook who's standing at their own spot?
