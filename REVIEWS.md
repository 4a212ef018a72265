# Reviews

## 2027-01-09: the whole program at ae755c6, with spares

**No bug found.** All of this was tried on the built server.

- **Rules.** About 34,000 made-up nights in random halls, most with spares, had the same outages and
  rebuilds as a separate model of the rules. Each timeline told which copies were serving, each chain
  had all its causes, and no outage listed a rack twice. About 18,000 illegal placements were refused.
  726 debriefs matched the model's in their worst attack, weak points, advice and `downtime_without`.
  The slowest of 4,161 took 0.4 s.
- **Callers.** Strangers, the wrong side, odd names and spares, repeated and reused keys, rival moves
  and acceptances at once, the 200th game, paging, forfeits and a deleted account's name taken again.
  With 200 debriefs of 30 copies running at once, other requests still took under 0.1 s.
- **Data.** Six kills while busy lost none of 908 accepted moves. Games saved by the first release, and
  by the one before spares, read the same and play on. A linked folder works. A journal that's cut
  short or damaged, a second server and a rollback past spares are each refused at startup.

### Gaps for the owner to decide
README.md or NOTES.md allows each of these. The examples use README.md's first placement, in hall 1.

1. **A debrief never points to a poor spare.** Give checkout the spare north-a3, on night 1. Breaking
   east-chiller-2 and west-chiller-2 then costs 1,090 minutes, and with no spare it costs 0. The debrief
   shows that attack, but its advice is to move a copy of photos. Should it weigh dropping a spare?
2. **A spare that's too small is accepted and passed over without a word** (NOTES.md's open question).
   Give photos the spare north-a2, which has 4 slots free for a copy of 5, and break east-chiller-1 and
   west-chiller-1. The report is the one with no spare, for 196 minutes, and never says why.
3. **A chain can leave out a failure without which nothing would have gone down.** On night 3, break
   east-breaker-1 and west-breaker-1 at 0. photos is down from 100 to 480, and its chain has only
   west-breaker-1, which alone costs 0. east-breaker-1 left checkout nothing to rebuild from, so
   north-b1 stayed empty and photos went there. README.md's list of what may be left out covers this
   only if "changed when one began" takes in another service's rebuild that never began.
4. **`worst` isn't the most that a gremlin can do.** On night 2 it's 487, but east-breaker-2 at 0 with
   east-chiller-2 at 40 costs 540. The owner has already accepted that other timings aren't tried.
5. **A debrief can be refused when memory is three quarters full.** Under `STET_MEMORY=128M`, once moves
   got 507, a third night's debrief got 503, which README.md doesn't mention. Signing in and leaving
   games worked, as it says.
