# Everything Hot at Once

A game for the terminal. You organize a cramped restaurant kitchen, and dinner service then runs by
itself. The chef works backward from each table's slowest dish so that its plates come up together,
but collisions, crowding and hot stoves send cooks to the walk-in to cool off. You choose where each
cook waits, and when they take a break. The night's review traces each cold plate to its holdup, and
you can rearrange the kitchen and try the same orders again.

    stet build
    tmp/main              # needs a terminal of at least 80 by 24
    tmp/main --seed 7     # the same guests each time

| Screen | Keys |
|-|-|
| Before service | `1`-`6` or Tab picks a station, the arrows move it, and `r` turns it. `a` `b` `c` `d` put Ada, Bo, Cruz or Dot on it, or take them off. `+` and `-` set how many orders may be started at once. Enter opens. |
| Before service, for a cook | `A` `B` `C` `D` or Tab picks a cook. The arrows move their waiting spot, which is marked `@`, and `r` resets it. `t` cycles when they take a break: never, or at 80%, 60%, 40% or 20% of boiling over. |
| Service | Space pauses, `+` and `-` change the speed, `[` and `]` lower and raise the limit for this try, but not below the orders already started, `s` skips to the review, and Esc abandons the night. |
| Review | Up and Down pick a cold plate. `r` goes back to redo the night, and `n` goes on to the next. |
| Anywhere | `?` shows the rules, and `q` quits. |

The starting kitchen earns about three stars on Tuesday, and falls apart by Saturday. A good one
stays above four for most of the week.

## What's proved
Each of these holds for every kitchen and every set of orders, as long as the game doesn't panic.

- **Serving.** A ticket holds just what its table ordered. The table is served as soon as every dish
  on it is ready and never before, and it gets exactly one plate for each. The night is over just
  when every table has been served.
- **The chef.** Between ticks, each started table's unstarted dishes are timed to finish with its
  slowest one. Revising that plan never changes a dish that has been started.
- **The walk-in.** A cook who is in the walk-in, or on the way there, does no work on any dish.
  If all of a stove's cooks are, its dishes get no further, except those cooking in their pans.
- **Tempers.** Any cook's temper rises when they feel a bump, or heat of over 3°. Once they've boiled
  over, only the walk-in calms them.
- **Breaks.** No two cooks are on a break at once. A cook begins one only if they have no job, their
  temper has reached your setting, and no dish on their stoves needs starting or plating within two
  minutes. Dishes that have a cook or can't get a pan don't count. The break lasts until the cook is
  completely calm.
- **Blaming a cook who's away.** When the game works out why nobody was sent to start a dish, it
  blames a break only if a pan was free, and nobody's cooling off if both pans were cooking. That
  service and the review then give that same reason is only tested.
- **Jobs.** A cook works only on dishes for the stoves that you gave them. No two cooks have the same
  dish, and nobody works on one that's ready.
- **Older tables.** When jobs are handed out, no free cook is left idle, or sent to start a younger
  table's dish, while a dish on one of their stoves is due to start, has no cook and still has a pan
  free. That the older table gets the last pan, when two want it, is only tested.
- **The limit.** Service runs in the kitchen that you organized, and opens at its limit. No more
  orders are started at once than the limit that's in force. No order waits while there's room for
  it, even just after a raise, and the oldest is started first.
- **Changing the limit.** During service, a change takes effect just when it leaves the limit from 1
  to 10, and no lower than the orders already started. It takes no time, undoes no work, and leaves
  the limit that you opened with alone. No tick changes the limit. The highest that it has been in
  that try is kept for the review.
- **Cold plates.** The review lists just the plates that waited for over three minutes. A plate's
  holdups add up to exactly its wait, and each was recorded for its table during service.
- **The rating.** It's the average of the tables' stars, rounded down to a tenth. It's 5.0 just when
  no plate was cold and no table waited for over 25 minutes. That a wait is counted from when the
  order really came in is only tested.

## What's only tested
The proofs stop at the game's state. That the keys change it as they should, and that the screens
show it, is only tested. So are these, the first five after every tick of generated nights:

- That each recorded holdup really happened: a busy cook had another dish, both pans were taken, or
  heat, collisions, crowding or a break sent a cook to the walk-in.
- That cooks otherwise take up the right dish, begin it at the chef's time and stand where the work
  is, and that a stove never has more than two pans in use.
- Walking and collisions, and that idle cooks go round those who are idle at their own spots.
- Which heat and bumps a cook feels, how much each adds, and when they go to the walk-in and come back.
- That a cook who qualifies for a break does get one, the highest temper first, and sets off at once.
- That cooks begin at their waiting spots and go back to them.
- That service runs as it did when it was recorded. Twelve nights are compared tick by tick, six of
  them with spots and breaks.
- That a night ends at all, in any kitchen that's allowed to open.
- That each holdup that's listed made that plate wait longer, and by how much.
- That the review's advice, and the tip before a retry, ask only for a cook that you could add, a
  cooler spot that exists, or a limit or breaks that you could set, given that try's kitchen and the
  limits that it ran at.
- That more orders are advised only if a table that waited too long had to wait for room, and
  separate spots only for two cooks who share one.
- How many stars a table takes off, what each night's guests order, and that orders come in on time.

The game also checks as it runs that every delay to a table has a holdup, that a cook can reach where
they're going, and that there's some advice to give for each cold plate that it shows.
