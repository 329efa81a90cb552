# Everything Hot at Once

A game for the terminal. You organize a cramped restaurant kitchen, and dinner service then runs by
itself. The chef works backward from each table's slowest dish so that its plates come up together,
but collisions and hot stoves send cooks to the walk-in to cool off. The night's review traces each
cold plate to its holdup, and you can rearrange the kitchen and try the same orders again.

    stet build
    tmp/main              # needs a terminal of at least 80 by 24
    tmp/main --seed 7     # the same guests each time

| Screen | Keys |
|-|-|
| Before service | `1`-`6` or Tab picks a station, the arrows move it, and `r` turns it. `a` `b` `c` `d` put Ada, Bo, Cruz or Dot on it, or take them off. `+` and `-` set how many orders may be started at once. Enter opens. |
| Service | Space pauses, `+` and `-` change the speed, `s` skips to the review, and Esc abandons the night. |
| Review | Up and Down pick a cold plate. `r` goes back to redo the night, and `n` goes on to the next. |
| Anywhere | `?` shows the rules, and `q` quits. |

The starting kitchen earns about three stars on Tuesday, and falls apart by Saturday. A good one
stays above four for most of the week.

## What's proved
- A table is served only when every dish on its ticket is ready, and it has exactly one plate for
  each.
- After every tick, each started table's unstarted dishes are timed to finish with its slowest one.
  Revising that plan never changes a dish that has been started.
- No work on a dish is credited to a cook who is in the walk-in or on the way there. Without a cook,
  only a dish that's cooking in its pan makes progress.
- No more orders are started at once than the rail's limit.

## What's only tested
- That a ticket holds what its table ordered, that the rail gets the limit that you set, and that
  cooks begin dishes at the chef's times and stand where the work is.
- That a night ends with every table served, in any kitchen that's allowed to open.
- That each cold plate's holdups add up to its wait, and really happened.
- Walking, collisions, tempers, the rating, the screens and the keys.

It's checked at run time that no dish is worked on once it's ready, and that every slip has a holdup.
