# Notes

## Open questions about the spec
- Does the limit on "orders" count tables or dishes? Here an order is one table's whole ticket, and
  it counts from when the chef starts it until it's served.
- Can the kitchen be changed during service? Here it can't, since service "runs by itself". You can
  abandon a night, change the kitchen and run the same orders again.
- Does a pan stop cooking when its cook leaves? Here it goes on by itself, but fetching, prepping,
  plating and carrying all need a cook.

## Rules that must always hold
1. A table is served only when every dish on its ticket is ready, and gets each dish exactly once.
2. The chef times a table's unstarted dishes to finish with its slowest one, and revises them
   whenever that one slips.
3. No cook works at a station while cooling off.
4. No more orders are started at once than the limit that I set.
5. The review traces every cold plate to something that really held its table up.
6. If the kitchen is allowed to open, the night ends with every table served.
