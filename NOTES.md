# Notes

## Open questions about the spec
The examples give each service's `needs` and racks, in the order checkout, search, photos.

- **Of two equally wide dependencies, is the "nearest" the one that stopped last?** Here it is. It
  could be the one with the fewest events between it and the copies, which would change the name
  in about one outage in 170. In hall 8429, place 3: east-a3 north-b1 west-b1; 2: west-a1 north-a1;
  4: north-a1 west-a3 north-b3 east-a3, and break north-breaker-2 and west-breaker-2. Checkout's
  outage from minute 69 names north-breaker-1, though east-chiller-1 cooled all three lost copies.
- **If a copy is cut off because its group stops being the largest, what caused that?** Here it's
  only the switches that split the network, however long ago. The losses that shrank the group
  could be causes too, and would then share the blame. And no event says that the other group serves
  again. In hall 5462, place 2: east-b3 east-b2; 3: east-a2 east-a3 west-a2 west-b3 north-b2
  west-a3; 2: west-b2 west-b1, and break north-feed. See search's copy in west-a2, at minute 16.
- **May a chain leave out more than the one limit that was agreed?** That was a failure that only
  narrowed where a rebuild could go. Chains also leave out one that only changed when a rebuild
  began, decided which group was the largest or took load away, and README.md says so. Having those
  too would make chains longer, and change the causes of events.
- **Is a copy that's lost and replaced in an outage's first minute one of its lost copies?** Here it
  isn't, since the outage never did without it. Counting it would blame a failure that made no
  difference, but would match the timeline, which shows a loss in that minute.
- **May anyone sign up?** Here they may. One account can hold about 10 MB of games, and a day's
  100,000 idempotency keys of up to about 1 KB each. All of it is in memory, so enough accounts can
  fill the server, and moves then get 507. Sign-up could be by invitation, or old games could expire.

## What must always hold
1. My service counts as up only while enough of its copies have power, cooling and a connection to
   each other, and I'm charged for exactly the minutes when they don't.
2. A copy is never rebuilt without a surviving copy to read from and free space to put it in.
3. Every outage is explained by a chain that leads back to failures the gremlin chose. If they break
   nothing, nothing goes down.
4. Nobody overspends: the gremlin keeps to each night's own budget, and the builder to the space. No
   rack is overfilled at any time in the night.
5. Nobody makes my move for me, and nobody outside my game sees it.
6. Once a move is accepted, it's never lost, changed or played twice.
7. If a chain tells me that a copy was lost, and I didn't place that copy, the chain also tells me of
   the rebuild that put it there, back to the gremlin's failure.
8. Each rack in which an outage lost a copy is listed exactly once among its shared dependencies.

## Other rules
- A hall's number gives the same hall in every release, since a saved game has only the number.
- Ties go to the rack that the hall lists first: between equal groups of copies, for a rebuild's
  source, and between equally empty racks. Services get free space in the hall's order.
- The emptiest rack is the one with the most free slots. A copy's share of the work is rounded up to
  a whole watt.
- Lost copies are replaced before those that are cut off. One that's cut off keeps its slots and its
  idle draw until it's replaced, and serves again if its group becomes the largest.
- A copy whose switch is dead doesn't count, even if the service needs only one.
- Only copies draw power and make heat. Chillers, switches and half-built copies don't.
- Breaking a part that has already stopped costs its price, and does nothing.
- An outage's shared dependency is the stopped part or room behind the most of its lost copies, and
  in a tie the one that stopped last. Any copies left over are listed under further dependencies.
- A half-built copy is lost or cut off just when a whole one in its rack would be. A rebuild that
  loses only its source is reported as just that, and its target isn't one of the lost copies.
- A copy that's lost in an outage's first minute, and replaced in that same minute, isn't one of the
  outage's lost copies, since the service never did without it.
- When a service comes back up, the causes given are the rebuilds of the copies that now serve it.
- A night keeps the report that it was given when it was played, whatever a later release would say.
- The builder may place before the gremlin has joined. A move can't be changed, and has no deadline.
- A gremlin's move that's repeated under its `Idempotency-Key` gets the same report, or 404 once they
  have left the game. A repeat of `POST /games` gets 409, since its reply may have an invitation.
- An invitation works once, and not for its maker. A game is deleted when its last player leaves.
- A member may have 200 games, finished or not. Deleting an account leaves them all at once, as
  `DELETE /games/:id` would.
