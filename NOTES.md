# Notes

## Open questions about the spec
- **May the gremlin break a switch?** The spec says "power and cooling parts" once and "equipment"
  once. Here they may not: a switch only fails by losing its power.
- **Is "overnight" real time?** Here it's eight simulated hours, played as soon as the gremlin moves.
- **Does a room with no chiller running still "have cooling" while it's cool?** Here it doesn't, and
  it shuts down at once. A room with too little cooling warms up first.
- **Why would a builder ever say that a service needs more than one copy?** The spec gives no cost.
  Here the fewer it needs, the larger each copy is.
- **Who wins?** The spec doesn't say. Here the builder does, by keeping downtime within an allowance.

## What must always hold
1. My service counts as up only while enough of its copies have power, cooling and a connection to
   each other, and I'm charged for exactly the minutes when they don't.
2. A copy is never rebuilt without a surviving copy to read from and free space to put it in.
3. Every outage is explained by a chain that leads back to failures the gremlin chose. If they break
   nothing, nothing goes down.
4. Nobody overspends: the gremlin keeps to the budget, and the builder to the space.
5. Nobody makes my move for me, and nobody outside my game sees it.
6. Once a move is accepted, it's never lost, changed or played twice.
