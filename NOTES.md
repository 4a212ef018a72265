# Notes

## Open questions about the spec
None.

## What must always hold
1. My service counts as up only while enough of its copies have power, cooling and a connection to
   each other, and I'm charged for exactly the minutes when they don't.
2. A copy is never rebuilt without a surviving copy to read from and free space to put it in.
3. Every outage is explained by a chain that leads back to failures the gremlin chose. If a chain
   loses a copy that I didn't place, it also tells me of the rebuild that put it there, back to the
   gremlin's failure. If the gremlin breaks nothing, nothing goes down.
4. Nobody overspends: the gremlin keeps to each night's own budget, and the builder to the space. No
   rack is overfilled at any time in the night.
5. Nobody makes my move for me, and nobody outside my game sees it or its debriefs. A debrief tells
   nothing of a night that hasn't been played.
6. Once a move is accepted, it's never lost, changed or played twice.
7. My saved games play on in every later release, and my saved reports never change, whatever that
   release would say of their nights.
8. Each rack in which an outage lost a copy is listed exactly once among its shared dependencies.
9. From my placement and the timeline alone, I can tell which copies a service is running on at the
   end of any minute. The timeline never shows a rebuild from a copy, or work shifted onto one, that
   it last told me was lost or cut off.
10. I can act on a debrief. The game would accept its worst attack and its advised placement for that
    night, and playing them gives the minutes that it promised. No attack does more harm than the one
    called worst, and following the advice always lowers that.
11. A spare applies only to the service and the night for which I named it.
12. If I'm told that some switches cut a copy off, then those alone would part it from its service's
    group, and they wouldn't if any one of them were left out.

## Other rules
- A hall's number gives the same hall in every release, since a saved game has only the number.
- Ties go to the rack that the hall lists first: between equal groups of copies, for a rebuild's
  source, and between equally empty racks. Services get free space in the hall's order.
- The emptiest rack is the one with the most free slots. A copy's share of the work is rounded up to
  a whole watt.
- Lost copies are replaced before those that are cut off. One that's cut off keeps its slots and its
  idle draw until it's replaced, and serves again if its group becomes the largest.
- A service's losses in one minute are told in the order of its placement, where a rebuilt copy has
  the place of the one that it replaced. A regrouping splits them in two, as README.md says.
- A copy whose switch is dead doesn't count, even if the service needs only one.
- Only copies draw power and make heat. Chillers, switches and half-built copies don't.
- Breaking a part that has already stopped costs its price, and does nothing.
- A half-built copy is lost or cut off just when a whole one in its rack would be. A rebuild that
  loses only its source is reported as just that, and its target isn't one of the lost copies.
- A copy that's lost in an outage's first minute, and replaced in that same minute, isn't one of the
  outage's lost copies, since the service never did without it.
- When a service comes back up, the causes given are the rebuilds of the copies that now serve it.
- A move has no deadline.
- A gremlin's move that's repeated under its `Idempotency-Key` gets the same report, or 404 once they
  have left the game. A repeat of `POST /games` gets 409, since its reply may have an invitation.
- A game is deleted when its last player leaves. Deleting an account leaves all of its games at once,
  as `DELETE /games/:id` would.
