# Reviews

## 2027-01-09: the whole program at ae755c6, with spares

**No bug found.** All of this was tried on the built server.

- **Rules.** About 34,000 made-up nights in random halls, most with spares, had the same outages and
  rebuilds as a separate model of the rules. Each timeline told which copies were serving, each chain
  had all its causes, and no outage listed a rack twice. About 18,000 illegal placements were refused.
  726 debriefs matched the model's in their worst attack, weak points, advice and `downtime_without`.
  The slowest of 4,161 took 0.4 s.
- **Callers.** Strangers, the wrong side, odd names and spares, repeated and reused keys, rival moves
  and acceptances at once, the 200th game, paging, forfeits and a deleted account's name taken again.
  With 200 debriefs of 30 copies running at once, other requests still took under 0.1 s.
- **Data.** Six kills while busy lost none of 908 accepted moves. Games saved by the first release, and
  by the one before spares, read the same and play on. A linked folder works. A journal that's cut
  short or damaged, a second server and a rollback past spares are each refused at startup.

### Gaps for the owner to decide
README.md or NOTES.md allows each of these. The examples use README.md's first placement, in hall 1.

1. **A debrief never points to a poor spare.** Give checkout the spare north-a3, on night 1. Breaking
   east-chiller-2 and west-chiller-2 then costs 1,090 minutes, and with no spare it costs 0. The debrief
   shows that attack, but its advice is to move a copy of photos. Should it weigh dropping a spare?
2. **A spare that's too small is accepted and passed over without a word** (NOTES.md's open question).
   Give photos the spare north-a2, which has 4 slots free for a copy of 5, and break east-chiller-1 and
   west-chiller-1. The report is the one with no spare, for 196 minutes, and never says why.
3. **A chain can leave out a failure without which nothing would have gone down.** On night 3, break
   east-breaker-1 and west-breaker-1 at 0. photos is down from 100 to 480, and its chain has only
   west-breaker-1, which alone costs 0. east-breaker-1 left checkout nothing to rebuild from, so
   north-b1 stayed empty and photos went there. README.md's list of what may be left out covers this
   only if "changed when one began" takes in another service's rebuild that never began.
4. **`worst` isn't the most that a gremlin can do.** On night 2 it's 487, but east-breaker-2 at 0 with
   east-chiller-2 at 40 costs 540. The owner has already accepted that other timings aren't tried.
5. **A debrief can be refused when memory is three quarters full.** Under `STET_MEMORY=128M`, once moves
   got 507, a third night's debrief got 503, which README.md doesn't mention. Signing in and leaving
   games worked, as it says.

## 2027-01-09: a second look at 4416253, at whether the explanations are true

**One bug found.** All of this was tried on the built server.

### Bug: an outage is blamed on a switch that had nothing to do with it
SPEC.md promises "the shared dependency behind each loss", and README.md says that a chain has the
losses and what led to them. The minutes are right in both cases below. Each is night 3, with no
spares. "search 2: a, b" means that search needs 2, and has copies in racks a and b.

1. **The wrong dependency.** Hall 1816. checkout 3: east-b3, north-b2, north-b1, east-b2. search 2:
   west-a2, east-a2. photos 3: north-a1, east-a2, north-b3. Break east-feed at 0, which stops
   north-switch-2, east-switch-2 and west-switch-2. search is down from 0 until 40.
   - *It gives* west-switch-2 as that outage's only shared dependency, with west-a2.
   - *It should give* east-switch-2, the later to stop of the two switches that parted the copies.
     They're on west-switch-1 and east-switch-1, and north-switch-2 and east-switch-2 each link those
     directly. The way round through west-switch-2 needs north-switch-2 as well, so whether
     west-switch-2 works never decides whether the copies are connected.
   - *To see that,* break north-breaker-1 and east-breaker-2 instead. west-switch-2 keeps working, and
     search has the same outage, named for east-switch-2. Break either of those with west-breaker-2,
     which powers west-switch-2, and search is up until minute 130.
2. **A failure that did nothing heads a chain.** Hall 7126. checkout 3: west-a1, east-a3, east-b1.
   search 2: west-b1, east-b2. photos 2: west-a3, east-a1, north-b1. Break north-breaker-2 at 40 and
   east-breaker-2 at 61. checkout's second outage is from 161 until 480.
   - *It gives* a chain that begins with north-breaker-2 breaking and north-switch-1 losing power
     (events 0 and 2), and has event 2 as a cause of losing touch with west-a1 (event 18).
   - *It should have* neither, and event 18's causes should be just 5 and 17. The way through
     north-switch-1 only leads to north-switch-2, which west-a1's switch is linked to directly.
   - *To see that,* leave north-breaker-2 out. The outage, its lost copies and the rest of its chain
     are the same. The debrief agrees, with a `downtime` and a `downtime_without` of 668.

It's rare. Of about 182,000 made-up nights, 620 gave such a switch as a cause of a copy being cut off,
and 2 outages named one as that copy's dependency.

### Tried, with nothing found
- **Rules.** About 54,000 nights had the same outages, moved in time, when their failures all came
  later and their services, racks and failures were listed in another order. README.md's first night
  and debrief print what it says.
- **Input.** Misspelled, repeated and null fields, odd numbers, bad UTF-8, deep nesting, odd paths and
  account names, and paging while games are deleted. 1,500 refusals that each quoted 60 KB, under
  idempotency keys, took no room.
- **The largest.** A search for the slowest debrief reached 0.7 s. With 100 of those at once, another
  player's sign-in, new game and debrief each took under 0.2 s, on one core too. Debriefs whose callers
  hung up held nobody up. 200 games with the largest report found took 7 MB on disk and 13 MB of memory.
- **Data.** When the journal couldn't grow, a move got 507, writes worked again without a restart, and
  all 35 finished games were kept. When the data folder was swapped for a copy while in use, one more
  write went to the folder that had been moved, and from two seconds on, writes got 503.
