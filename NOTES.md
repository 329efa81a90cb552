# Notes

## Open questions about the spec
None.

## Rules that must always hold
1. A table is served only when every dish on its ticket is ready, and gets each dish exactly once.
2. The chef times a table's unstarted dishes to finish with its slowest one, and revises them
   whenever that one slips.
3. No cook works at a station while cooling off.
4. No more orders are started at once than the limit that I set.
5. The review traces every cold plate to something that really held its table up.
6. If the kitchen is allowed to open, the night ends with every table served.
7. A cook is never sent to start a dish while an older table's dish, on a stove that they cover, is
   left waiting with its start time come and a pan free.
8. The review never advises a cook whom I can't add, a limit that I can't set, or a cooler spot that
   doesn't exist.
9. No two cooks are ever on a break at once.
10. A cook begins a break only with no job, and with a temper that has reached the setting that I
    chose.
11. An idle cook never waits behind a cook who's idle at their own spot when there's a way round
    such cooks.
12. A break is never blamed for a tick in which the dish had no pan to start in, and nobody's cooling
    off is blamed for an unstarted dish while both of its stove's pans are cooking.

## Other rules

### Nights and orders
- Service moves in ticks of ten seconds. It waits while the help is open, or the terminal is too small.
- A night has 9 tables on Tuesday, rising to 14 on Saturday, seated from six to seven. Then a new week
  begins with other guests. Nothing is saved.
- A table has two to four guests, never needs more than a stove's two pans, and never walks out.
- A cold plate is still served, and never remade.
- An order counts toward the limit from when the chef starts it until it's served. A change to the
  limit during service, paused or not, starts and times any order that it makes room for right then.
  It lasts for the rest of that try, even if you skip to the review, but a retry, an abandoned night
  and the next night go back to the limit that you opened with.

### The kitchen
- The kitchen can't open until every stove has a cook, and there's a way from the walk-in to the pass,
  to the front of every station and to each working cook's waiting spot. A spot is reported only if
  nothing else is wrong, in order of name. No station can stand at the walk-in's door or the pass.
- A cook can cover any number of stoves, and one who covers none has the night off. A cook who
  doesn't know a stove preps and plates there at half speed, and is only used if nobody who knows it
  is free.
- A cook's waiting spot follows the front of their first stove until it's moved, and then stays put
  until it's reset. An arrow moves it to the next floor tile that way, if there is one, even the door,
  one at the pass or another cook's. Spots and break settings last through retries, later nights and
  nights off. On a night off, a spot can be reset but not moved, and breaks can still be set.
- A stove gives off heat only while it has food on it.

### Who cooks what
- The chef plans as if nothing will go wrong, so waiting for a pan or a cook shows up as a slip.
- Cooks see to dishes that have been started before they start more, and take the one with the most
  work left first, whatever its table.
- Of the unstarted dishes whose time has come, the oldest table's go first, which is the one with the
  lowest number. Within a table the longest goes first, and ties go in the ticket's order. An older
  table holds nothing in reserve: if its dish isn't due to start, or has no free pan or no free cook,
  a younger table's may start, and a cook never drops a job for it.

### Walking
- A collision costs the walker a tick and annoys both cooks. They then squeeze onto one tile.
  Sharing a tile annoys cooks for as long as it lasts, however they came to share it.
- An idle cook sets out in time for their next job, or goes back to their spot if none is coming up.
  At each of their turns, they follow a shortest way that steps on no tile where another idle cook
  stands at their own spot, or the direct way if there's none. They step only onto empty tiles,
  trying up, right, down and left in that order, and otherwise wait. They time setting out by the
  direct distance, so a way round can make them late.

### The walk-in
- A cook who boils over finishes carrying what they hold, drops any other job, and stays in the
  walk-in until they're completely calm. It has room for everyone, so boiling over neither waits for
  a break nor holds one up.
- A break is offered just after each tick's jobs are handed out, with ties in temper going in order
  of name. That cook walks, collides and recovers like one who boiled over, and counts as cooling off,
  but a break isn't counted as a trip.

### Blame
- When a dish gets no cook, the review blames a full stove first, unless one of its pans' dishes needs
  a cook when jobs are handed out, all of its cooks are cooling off, and the first of them by name
  boiled over. Next it blames the first cook who's cooling off: for their break, or else for what made
  them boil over. If they're all busy, it names the first who knows the stove, or else the first.
- Boiling over is put down to heat if that made up at least half of the temper. Otherwise it's
  crowding if more came from sharing a tile than from bumps, or else collisions. All three parts
  settle in proportion.
- A cold plate is blamed only on ticks in which its table slipped while it went on, or sat on the
  pass. If its own holdups used up some of that lead, the latest of those ticks are the ones listed.

### Advice
- A cold plate's advice is for its main holdup, and the stove of the dish that slipped. It leaves out
  another cook if all four cover that stove, and fewer orders if the limit was never above 1 in that
  try, even between ticks. One table alone can't run a stove out of pans, or of four cooks, so
  there's always something left to advise.
- The advice for a break is fewer breaks. For heat it's a cooler spot, if some floor tile that can be
  reached from the walk-in is cooler than that cook's with every stove lit, or more breaks unless
  their setting that night was 20%. With neither, and no cook to add, it's to spread the stoves apart.
- The advice for crowding is just to give two cooks separate spots. Of the pairs of working cooks who
  share a spot, in order of name, it names the first that includes the blamed cook, or else the
  first. With no such pair, it's the advice for collisions.
- After a night with no cold plate, the review suggests more orders at once only if a table that
  waited too long spent at least one tick waiting for room, at a limit below 10.
- The tip before a retry is the advice that the last finished try gave for the most plates. It goes
  by that try's kitchen and limits, so it doesn't change as you rearrange.
