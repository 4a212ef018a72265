# Gremlin in the Server Hall

A two-player game for reliability engineers, served as a JSON API. The **builder** places copies of
three services across 18 racks, which share breakers, chillers and switches in awkward ways. The
**gremlin** sees the placement, and spends a small budget on failures. The server plays the night,
and reports the minutes of downtime and the shared dependency behind each outage.

## Running it

    stet build && tmp/main

It listens on 127.0.0.1:8080 and saves its games in data/. Set `HOST`, `PORT` or `DATA` to change
that, and `HOSTS` to the names that it's reached by. Games that an earlier release saved play on, and
keep their reports, which may blame a switch that cut nothing off. Once a placement has named a spare,
a release from before spares refuses to start on that data.

**Anyone who can reach it may sign up, and every game is held in memory** as well as on disk. Games
never expire, so enough accounts can fill it. One account can hold about 10 MB of games, and a day's
100,000 idempotency keys of up to about 1 KB each. `STET_MEMORY`, as in `STET_MEMORY=2G`, sets the
limit, which is otherwise the container's or the machine's. The log warns when half of it is used.

At three quarters, which took about 60 accounts of 200 large games under `512M`, every player's new
games and moves get 507, with the error `memory` and the message "there's no room to save it".
Signing up may get 503. Nothing that was accepted is lost, and players can still sign in, read their
games, leave them and delete their accounts. A refused move can be sent again once that has made
room, or the server has been restarted with a higher limit.

**A debrief can be refused too** while memory is that low, with 503 and the error `unavailable`, even
though its night can still be read. Asking again works once there's room.

## A first night

This uses curl and jq. It plays both sides, in hall 1.

```sh
token=$(curl -s 127.0.0.1:8080/join --json '{"name":"ann","password":"a long password"}' | jq -r .token)
api() { curl -s -H "Authorization: Bearer $token" "127.0.0.1:8080$@"; }

game=/games/$(api /games --json '{"side":"both","hall":1}' | jq -r .id)
api $game/hall | jq -c '.racks[]'

api $game/nights/1/placement --json '{"services":[
  {"service":"checkout", "needs":2, "racks":["east-a1","east-b1","west-a1"]},
  {"service":"search",   "needs":2, "racks":["north-a2","east-b2","west-b2"]},
  {"service":"photos",   "needs":2, "racks":["north-a3","east-a3","west-a3"]}]}' | jq -c .

api $game/nights/1/failures --json '{"failures":[{"part":"east-breaker-1","minute":60}]}' |
  jq -c '.report.outages[] | del(.chain), .chain[].text'
```

Checkout's copies were in three different rooms, but two of them shared a breaker:

```
{"service":"checkout","from":60,"until":90,"minutes":30,"shared_dependencies":[{"name":"east-breaker-1","lost_copies":["east-a1","east-b1"]}]}
"The gremlin broke east-breaker-1."
"checkout lost its copy in east-a1."
"checkout lost its copy in east-b1."
```

The gremlin could have done worse, as the night's debrief shows. This leaves out the worst attack's
report, apart from its downtime:

```sh
api $game/nights/1/debrief |
  jq -c '{night, downtime, failures}, (.worst | .report |= {downtime}), .weak_points[], .advice'
```

```
{"night":1,"downtime":30,"failures":[{"part":"east-breaker-1","minute":60,"downtime_without":0}]}
{"failures":[{"part":"east-chiller-1","minute":0},{"part":"west-chiller-1","minute":0}],"report":{"downtime":196}}
{"service":"checkout","parts":["east-breaker-1"],"cost":2,"minutes":30}
{"service":"search","parts":["east-breaker-2"],"cost":2,"minutes":40}
{"service":"search","parts":["west-breaker-2"],"cost":2,"minutes":40}
{"service":"photos","parts":["north-breaker-1"],"cost":2,"minutes":50}
{"service":"photos","parts":["north-breaker-2"],"cost":2,"minutes":50}
{"service":"photos","parts":["east-chiller-1","west-chiller-1"],"cost":2,"minutes":196}
{"service":"photos","from":"north-a3","to":"north-b3","worst_downtime":40}
```

## The rules

A game is three nights in one of 9,999 halls. Each night starts with everything working, and lasts
480 minutes. The builder wins if the services' downtime adds up to **1,200 minutes** or less.

**The builder moves first.** For each service they name racks, one copy to a rack, and say how many
copies it `needs`. A copy fills `size / needs` slots, rounded up, plus one. So needing few copies
makes each one large, and slow to rebuild. The copies may fill **60 slots** in all. They have to fit
their racks, and mustn't overload a breaker or a room while nothing is broken.

**A service may have a `spare`,** which is one rack that its rebuilds prefer, for that night only:

    {"service":"photos", "needs":2, "racks":["north-a3","east-a3","west-a3"], "spare":"west-b1"}

It has to be a rack of this hall (or the move gets `unknown_name`), and not one of that service's own
`racks` (`listed_twice`). A null is the same as none. Naming it fills no slots, uses none of the 60
and draws no power. It isn't reserved, so other services may have copies there, rebuild there or name
it too. Both players see it in the night's placement, where a service without one has no `spare`.

A spare with too few free slots for a copy is accepted. It's passed over, with no event, and the
rebuild goes where it would with no spare.

**A poor spare can make a night worse.** In the first night above, west-b1 as the spare for photos
cuts the two chillers' 196 minutes to none. But north-a3 as checkout's turns the 30 minutes that
east-breaker-1 cost into 110, since the rebuilt copy's load helps to trip north-breaker-2.

**The gremlin** has **2, 3 and then 4** to spend, and can't save any up. A chiller costs 1, a breaker
2 and a building's feed 4. A switch can't be broken directly, and only fails by losing its power.
Each failure happens at a `minute` from 0 (the default) to 479.

**The night** is played at once, when the gremlin moves. Nothing is repaired, and each minute goes
like this:

1. *Failures spread.* Feeds power breakers, and breakers power racks, chillers and switches. A room
   shuts down as soon as its last chiller stops. A copy is lost if its rack loses power or its room
   shuts.
2. *Copies form groups.* Copies are connected if their racks' switches work, and are joined by links
   through working switches. A service runs on its largest connected group, and is **up** if that
   has as many copies as it needs. Its other copies are cut off. If its group shrinks, so that
   copies which were cut off become the largest, it *regroups* on them.
3. *Copies are rebuilt,* one at a time for each service, even one that's down, at 10 minutes a slot.
   A rebuild reads a copy in the group, and writes to a running rack that it can reach which has room
   and no copy of that service. That's the service's spare if it's such a rack, and otherwise the
   emptiest. It's abandoned if either end is lost or cut off.
4. *Load shifts.* A running copy draws 100 W a slot. While a service is up, its group shares its
   `work_watts` evenly, so survivors run hotter.
5. *Strain builds.* Each watt over a breaker's `limit_watts` adds one to its strain, and so does each
   watt in a room over its working chillers' `cooling_watts`. Each watt to spare takes one away. A
   breaker trips at 5,000 and a room overheats at 20,000, as the next minute begins.

**In the morning,** the *timeline* has the night's events. In a minute in which a service regroups,
its events begin like this:

1. Its copies that are lost, or whose own switch has stopped.
2. An event of kind `regrouped`, which names the whole new group in the hall's order: "search
   regrouped on north-a1, north-b2." Its causes are the latest event that cut off each of those
   copies, the events of step 1 for copies of the old group, and any switch that stopped in this
   minute and is a cause in step 3.
3. The rest of the old group, which it loses touch with. The regrouping is one of the causes of each.

The regrouping is also a cause of losing a half-built copy in that minute, if its rack still has
power, cooling and a working switch. It's a cause of nothing else.

**When a copy is cut off,** whole or half-built, and its own switch has stopped, no other switch is
a cause. If its own switch works:

- Take the stopped switches that are linked to its switch, or to a working one that it can still reach.
- One of those is a cause just if links lead on from it to the service's group without passing through
  another of them. The other switches on that way may be working or stopped.
- The group is the one that the service has in that minute, after any regrouping.

So those switches alone would part the copy from its group, and they wouldn't if any one were left out.

Each outage has a *chain*: the events in which it lost its copies, and all that led to them. Wherever
a chain loses a copy that was rebuilt or half-built that night, it also has that rebuild, back to the
gremlin's failure. A copy that survives brings in nothing, unless the chain has a regrouping on it.

**A chain's failures alone may not bring about the same outage,** or any. A failure may be missing
from it if it only:

- Changed where a rebuild went, or whether or when one began, for any service. It might keep another
  service from rebuilding, and so leave free the rack that this one rebuilds to.
- Took load away.
- Decided which group was the largest. Such a failure is there if it's behind a regrouping that the
  chain has. But one that only shrank the old group in an earlier minute isn't a cause of that, and
  nor is a switch that only split it, without parting any of it from the new group.

A chain may also omit a regrouping. It can then lose touch with a copy, and go on to show a rebuild
from it, or work shifted onto it. To follow a service's copies, read the timeline.

An outage's *shared dependencies* are the stopped parts and rooms behind its lost copies. A failure
that only explains why a copy was in its rack, or why its service regrouped, isn't one of them. A
copy that's cut off counts as lost, and so does a half-built one that's lost during the outage. Each
rack is counted once, by its earliest loss in that outage, both in choosing the dependencies and in
their `lost_copies`. Its later losses stay in the chain.

## Debriefs

Either player may ask for a night's debrief once it has been played, even after the game is over.
Asking saves nothing, and one release always gives the same debrief. If the server is low on memory it
may refuse with 503 `unavailable`, and asking again works once there's room. A debrief plays the night
with its spares.

An *attack* is any set of parts that the night's budget can buy, even the empty set, all broken at
minute 0. Its parts are listed in the hall's order. Attacks are ordered cheapest first, then by fewest
parts, and then by the hall's order of their parts. Breaking more can do less harm, since it also
takes load away. Besides the `night` and its `downtime`, a debrief has:

- `failures`: the gremlin's, each with the night's `downtime_without` just that one.
- `worst`: the first attack with the most downtime, and the `report` that it would get. If the
  gremlin's own move did strictly more, it's that move, with the night's own report. Otherwise the
  report is what playing it would give now, even if the gremlin played just that attack. So it may
  blame fewer switches than a report that an earlier release saved.
- `weak_points`: for each service, every attack that takes it down while no smaller subset of its
  parts does, with that service's `minutes`. They go by service, and then in the order of attacks.
- `advice`: the legal move of one copy to another rack that has the least `worst_downtime`, which is
  the most that any attack, or the gremlin's own move, would do after it. Ties go by the hall's order
  of services, then of `from`, and then of `to`. It's null unless that's strictly better than `worst`.
  It never changes or drops a spare, so it can't move a copy to its own service's.

**Other timings aren't tried, and may do more harm.** A placement with no weak points may still fall
to failures at different minutes.

**Anyone can debrief any placement in a practice game,** with `"side":"both"` and the same `hall`. So
your opponent can find the worst attack on your placement before they move.

## The API

All but the first two rows need `Authorization: Bearer TOKEN`. A write may have an `Idempotency-Key`.

| Route | Body | Does |
|-|-|-|
| `POST /join`, `POST /login` | `name`, `password` | Returns a `token` |
| `GET /healthz` | | Says that the server is up |
| `POST /logout`, `DELETE /me` | `password`, for the second | Ends the session, or the account |
| `POST /games` | `side` (`builder`, `gremlin` or `both`), and `hall` if you care which | Starts a game, with an `invitation` to pass to your opponent |
| `POST /invitations/accept` | `invitation` | Takes the other seat |
| `GET /games?limit=&from=` | | Lists your games, newest first. Pass `next` as `from` for more |
| `GET /games/:id` | | Shows the `turn`, the `downtime` so far and the `winner` |
| `DELETE /games/:id` | | Leaves the game, and forfeits it if it isn't over |
| `GET /games/:id/hall` | | Shows the services, racks, rooms, parts and links |
| `POST /games/:id/nights/:n/placement` | `services`, as above | Makes the builder's move |
| `POST /games/:id/nights/:n/failures` | `failures`, as above | Makes the gremlin's move, and returns the report |
| `GET /games/:id/nights/:n` | | Shows that night's moves and report |
| `GET /games/:id/nights/:n/debrief` | | Shows that night's debrief, or 409 `not_played` until it has been played |

A report has the whole `timeline`, and a `chain` for each outage. Each event lists the ids of its
`causes`. An error has an `error` code and a `message`. A move gets 403 if it's the other side's, 409
if it's out of turn, and 422 if it breaks a rule.

## What's proved, and what's tested

Proved, for every input, with two limits. The proofs are about calls that return: that a night or a
debrief never panics is only tested, and a panic would refuse the request and save nothing. And where
a rule is proved of one *step*, it's only tested that the game gives that step the right input and
acts on its answer.

- **Downtime.** A report charges a service once for each minute in which too few of its copies had
  power, cooling and a path of working switches between them, and for no other minute. Its total is
  the sum of those. A service counts all of its largest connected group.
- **Failures.** A night begins with everything working. From each minute to the next, a part stops
  just if the gremlin breaks it, it has lost its supply or its strain has reached 5,000. A room stops
  just if it has no working chiller or its strain has reached 20,000. Nothing is repaired. How much
  strain builds up is only tested.
- **Rebuilding.** Copies begin where the builder placed them, and one moves only when its rebuild
  ends. It lands in the planned rack, and only if that rack and the source both have power, cooling
  and a connection to each other. In no minute of the night is a rack overfilled, counting half-built
  copies, or given two copies of one service. The step that ends a rebuild counts a half-built copy as
  lost if its rack has stopped or is cut off. That rebuilds do start and finish when they should is
  only tested.
- **Spares.** Each service's spare is the rack that the builder named for it, and isn't one of its own
  racks. The step that chooses a rebuild's rack finds one whenever any rack is connected to the source
  and has room and no copy of that service. Of those racks it takes the spare, or else the emptiest,
  and the first in a tie. That a spare is gone the next night is only tested.
- **Regrouping.** The step that finds a service's group records a regrouping, for that service and
  minute, just when a copy that was cut off serves again. The racks that it names, its causes and its
  place among the minute's events are only tested.
- **Cut-offs.** The step that finds what parts a copy's working switch from a group's gives only
  stopped switches. Those alone would part the two, and they wouldn't if any one were left out. That
  they're the ones nearest the copy, and that the group is the service's own, is only tested.
- **A calm night.** If the gremlin breaks nothing, an accepted placement's night has no events and
  no outages.
- **Chains.** An outage's chain has its recorded losses and all their recorded causes, in order, and
  nothing else. It goes back to at least one failure that the gremlin chose. The timeline has each of
  those failures at its minute, and every other event has a cause. This rests on a check, made as each
  event is recorded, that it was given causes and that they came earlier. That they're the true causes
  is only tested.
- **Dependencies.** An outage's dependencies list each rack in which it recorded a loss exactly once,
  and no other rack. That they name the right parts and rooms is only tested.
- **Spending.** No route saves a night that costs more than that night's own budget, or breaks
  anything but power and cooling parts, or is a fourth night. No route saves a placement unless it
  fits its racks and the 60 slots, and overloads nothing while nothing is broken. A night is played
  from its own two moves, as they were written.
- **Players.** No route lets anyone make another's move, take an occupied seat, or change a move once
  it's made. A game is fetched by its id only for one of its players, and neither the answer nor the
  refusal depends on anyone else's games. That each route passes the real caller is only tested.
- **The worst attack.** A debrief tries just the sets of parts that the budget buys, all broken at
  minute 0. None of them does more harm than the one called worst, and nor did the gremlin's own move.
  Unless it's that move, the worst has the report that playing it gives. That the game would accept
  each attack is checked on every call.
- **Advice.** The advised move is the best of those that were tried, and lowers the worst downtime. If
  there's no advice, none of them lowered it. The placement that it was tried on fits its racks and the
  60 slots, and `worst_downtime` is exact for that placement. It's only tested that every legal move is
  tried, and on your own placement, spares included, with just that one copy moved. So it's also only
  tested that the game would accept the advice, and give the minutes that it promised.

The rules about what routes save are also checked at each change, and trust the library's store and
sign-in. The proofs about failures and a calm night take a hall that's soundly wired, and a test
checks that of all 9,999.

Checked at run time, and not proved: a member's limit of 200 games.

Only tested:

- Load and heat, a rebuild's source, the copy that it replaces and how long it takes, and ties between
  groups. Made-up nights, with and without spares, are compared minute by minute with a plain model of
  the rules above.
- That the events, their causes and an outage's losses are the true ones, and that a chain has the
  rebuild of each lost copy that the builder didn't place. For each made-up night, these are worked
  out again from the model alone, and have to match exactly.
- That the placement and the timeline's texts tell which copies a service is running on at the end of
  each minute, and that the timeline never has a rebuild from a copy, or work shifted onto one, that
  it last said was lost or cut off.
- That the switches among a cut-off's causes would alone part the copy from its service's group, and
  that none could be left out. Some of the made-up nights aim at the switches' power.
- That a regrouping brings nothing into an outage's dependencies.
- That the dependency named is the part or room behind the most lost copies, and the last to stop in
  a tie, and that each rack is counted by its earliest loss.
- That a chain has every loss that its service had after the outage's first minute, and until it
  came back up.
- A copy's size, the allowance of 60 and the budgets of 2, 3 and 4, which the proofs take as given.
- That legal moves and spares are accepted, whose turn it is, who wins, and that no move follows a
  forfeit.
- That taking an open seat needs its invitation, and that a deleted account leaves its games at once.
- That a report isn't kept under an idempotency key, where it would outlast its game.
- That a reply shows a night just as it's stored.
- A debrief's weak points, its `downtime_without`, its order and its ties. Made-up nights are compared
  with a plain debrief that plays every attack after every move.
- That a debrief is of the night that was asked for, with that night's budget, and is sent as it was
  found, only to a player of that game. That the largest comes within 10 seconds, and holds up no move
  for as much as a second.
- That lists and replies show outsiders nothing of a game, its moves or its reports, and that a move
  survives crashes, disk faults and being sent twice.
