# Everything Hot at Once

This is a game for the terminal, in which you organize a cramped restaurant kitchen and then watch
it get through dinner. Your aim is to have each table's dishes come up together. A table is served
only when all of its food is ready, so if one dish is late, the others go cold on the pass, which is
the counter where finished plates wait.

The chef works backward from each table's slowest dish to decide when the others should begin. But
bumps, crowding and hot stoves raise the cooks' tempers, and a cook who boils over goes to the
walk-in refrigerator to cool off. Afterward, the review traces each cold plate to what held its table
up, and you can rearrange the kitchen and try the same orders again.

    stet build
    tmp/main              # needs a terminal of at least 80 by 24
    tmp/main --seed 7     # the same guests each time

## A first night
1. Run `tmp/main --seed 7`. You see the plan of the kitchen on Tuesday.
2. Press Enter to open. Watch for as long as you like, and press `s` to skip to the review. It says:

       ★★☆☆☆ 2.3  The guests are checking their watches.
       14 of 30 plates cold · 73 collisions · 8 trips to the walk-in

   Further down, it explains the first cold plate, which was table 2's. Among its lines are these:

       T2's gratin was up at 6:16, and sat for 5m30:
         3m40  burger slipped: Ada was cooling off from collisions (6:16)
       Clear Ada's aisle, or put another cook on the grill.

3. Press `r` to go back to the plan. Dot waits at the spot marked `@Dot`, right in Ada's way to the
   shelf. Press a capital `D` to pick Dot, and then Down to move that spot.
4. Press Enter and `s` again. The same guests have a much better evening:

       ★★★★☆ 4.3  The dining room is humming.  Last try: 2.3
       3 of 30 plates cold · 78 collisions · 7 trips to the walk-in

5. Press `n` to go on to Wednesday, or `q` to quit.

## How to play
On any screen, `?` shows the rules, `?` or Esc closes them, and `q` quits.

### Before service
You place six stations, which are five stoves and a shelf. A cook fetches each dish from the shelf
and preps it in one of its stove's two pans. It cooks by itself, and then needs a cook to plate it
and carry it to the pass.

You also decide who cooks at each stove, where each cook waits when there's nothing to do, and when
they take a break. Last, you set a limit, from 1 to 10, on how many orders may be started at once.
An order is all that one table asked for. A low limit keeps the kitchen calm, but makes tables wait.

| Key | What it does |
|-|-|
| `1` to `6` | Picks a station. |
| `A` `B` `C` `D` | Picks Ada, Bo, Cruz or Dot. |
| Tab | Picks the next station or cook. |
| Arrows | Move the station, or the cook's waiting spot, which is marked `@`. |
| `r` | Turns the station, or resets the cook's spot. |
| `a` `b` `c` `d` | Puts Ada, Bo, Cruz or Dot on the picked stove, or takes them off it. |
| `t` | Sets when the picked cook takes a break: never, or at 80%, 60%, 40% or 20% of boiling over. |
| `+` or `=`, and `-` | Raise and lower the limit. |
| Enter | Opens the kitchen. |

### During service
Service runs by itself, and the limit is the only thing about the kitchen that you can still change.

| Key | What it does |
|-|-|
| Space | Pauses, or carries on. |
| `+` or `=`, and `-` | Speed service up and slow it down. |
| `]` and `[` | Raise and lower the limit by one, but never below the orders already started. |
| `s` | Skips to the review. |
| Esc | Abandons the night, so that you can change the kitchen and run the same orders again. |

### The review
A plate is cold if it sat on the pass for over three minutes. Each table gives five stars, less two
for each cold plate. It takes off another for every four minutes, or part of that, that it waited
beyond 25, but always gives at least one. The night's rating is the average, rounded down to a tenth.

| Key | What it does |
|-|-|
| Up and Down | Pick a cold plate, to see what delayed its table and what you could change. |
| `r` or Esc | Goes back to the plan, to try the same night again. |
| `n` | Goes on to the next night, whatever your rating. |

The starting kitchen earns about three stars on an average Tuesday, and falls apart by Saturday.

## What's proved
Stet's compiler proves the rules below for every kitchen and every set of orders, as long as the game
doesn't stop with an error. `stet prove` checks them.

**Every table gets what it ordered.** It's served as soon as all of its dishes are ready and never
before, with exactly one plate for each. The night is over just when every table has been served.

**The chef's plan is never out of date.** Whenever you can see a started order, its unstarted dishes
are timed to finish with its slowest one. A new plan never changes a dish that has been started.

**Cooks work where you put them.** Service runs in the kitchen that you organized, and a cook works
only on dishes for their own stoves. No two cooks have the same dish, and nobody works on one that's
ready.

**Older tables come first.** Suppose that a dish is due to start and has a pan free, but gets no cook
when the work is handed out. Then none of its stove's free cooks was left idle, or sent to start a
later table's dish.

**Nobody works while cooling off.** A cook who's in the walk-in, or on the way there, touches no
dish. If all of a stove's cooks are away, only the food that's cooking in its pans gets any further.
A temper rises whenever a cook feels a bump, crowding or heat of over 3°, and once they've boiled
over, only the walk-in calms them.

**Breaks wait for a lull.** A cook begins one only if they're free, their temper has reached your
setting, and no dish on their stoves needs starting or plating within two minutes. Dishes that have a
cook or can't get a pan don't count. No two cooks are on a break at once, and a break lasts until the
cook is completely calm.

**Your limit is kept.** Service opens at the limit that you set, and no more orders are ever started
at once than the limit allows. No order waits while there's room for it, and the oldest goes first.
The limit never moves by itself. Your change takes effect just when it leaves the limit from 1 to 10,
and no lower than the orders already started. It takes no time, undoes no work and leaves the limit
on the plan alone. The highest limit of the night is kept for the review.

**The review adds up.** It lists just the plates that sat for over three minutes. The delays that it
gives for a plate add up to exactly that wait, and each was recorded for that table during service.
The rating is the tables' average, rounded down to a tenth, and is 5.0 just when no plate was cold
and no table waited for over 25 minutes.

**A cook who's away isn't blamed for a stove that was full anyway.** When the game works out why
nobody started a dish, it blames a break only if a pan was free, and nobody's cooling off if both
pans were cooking. That the screens then give that same reason is only tested.

## What's only tested
The proofs stop at the game's state. That the keys change it as they should, and that the screens
show it, is only tested. `stet test --scripts` runs the tests, which include the first night above.

Service moves in steps of ten seconds. The tests run hundreds of generated nights, and check these
things after every step:

- Each recorded delay really happened. For example, a cook who's called busy did have another dish.
- Cooks take up the right dish, begin it at the chef's time and stand where the work is. A stove
  never has more than two pans in use, and the older table gets the last one.
- Cooks walk and collide as they should, and idle ones go round those who wait at their own spots.
- Each cook feels the right heat, bumps and crowding, and goes to the walk-in and comes back at the
  right time.
- A cook who qualifies for a break does get one, the highest temper first, and sets off at once.

Other tests check the rest:

- A night does end, in any kitchen that's allowed to open.
- Cooks begin at their waiting spots, and go back to them.
- Guests order what they should and on time, their wait is counted from then, and they take off the
  right number of stars.
- Each delay that's listed for a plate made that plate wait longer, by as much as the review says.
- The advice never asks for a cook whom you couldn't add, a cooler spot that doesn't exist, or a
  limit or breaks that you couldn't set. It asks for more orders at once only if a slow table had to
  wait for room, and for separate spots only if two cooks share one.
- Twelve recorded nights, six of them with spots and breaks, still run exactly as they did.

The game also checks as it runs that every delay to a table has a reason, that a cook can reach where
they're going, and that there's some advice to give for each cold plate that it shows.
