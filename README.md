# Gremlin in the Server Hall

This is a game for two players, in which reliability engineers practice spotting shared dependencies.
Copies of a service can look far apart and still rely on the same breaker, chiller or switch.

The **builder** places copies of three services in a hall of 18 racks. The **gremlin** sees where they
are, and spends a small budget on breaking equipment. The server then plays out the night. In the
morning it reports how many minutes each service was down, and the shared dependency behind each
outage. After three nights, the builder wins if the downtime comes to 1,200 minutes or less.

You play by sending JSON to the server. The examples here use curl and jq.

- [Your first night](#your-first-night) and [Playing against someone](#playing-against-someone) get
  you started.
- [The rules](#the-rules), [Reading a report](#reading-a-report), [Debriefs](#debriefs) and
  [The API](#the-api) have the details.
- [Running a server for others](#running-a-server-for-others) is for whoever hosts the game.
- [What's proved, and what's only tested](#whats-proved-and-whats-only-tested) says how far you can
  trust it.

## Your first night

Build the server and start it.

    stet build && tmp/main

In another terminal, sign up as Ann. The second line makes a command that sends a request as her.

```sh
ann_token=$(curl -s 127.0.0.1:8080/join --json '{"name":"ann","password":"a long password"}' | jq -r .token)
ann() { curl -s -H "Authorization: Bearer $ann_token" "127.0.0.1:8080$@"; }
```

Start a practice game, in which you play both sides, and look at the racks in its hall.

```sh
game=/games/$(ann /games --json '{"side":"both","hall":1}' | jq -r .id)
ann $game/hall | jq -c '.racks[]'
```

As the builder, place three copies of each service, and say that it needs two of them to stay up.

```sh
placement='{"services":[
  {"service":"checkout", "needs":2, "racks":["east-a1","east-b1","west-a1"]},
  {"service":"search",   "needs":2, "racks":["north-a2","east-b2","west-b2"]},
  {"service":"photos",   "needs":2, "racks":["north-a3","east-a3","west-a3"]}]}'
ann $game/nights/1/placement --json "$placement" | jq -c .
```

As the gremlin, break one breaker an hour into the night. The reply has the morning's report.

```sh
ann $game/nights/1/failures --json '{"failures":[{"part":"east-breaker-1","minute":60}]}' |
  jq -c '.report.outages[] | del(.chain), .chain[].text'
```

Checkout was down for 30 minutes. Its copies were in three different rooms, but two of them shared
that breaker.

```
{"service":"checkout","from":60,"until":90,"minutes":30,"shared_dependencies":[{"name":"east-breaker-1","lost_copies":["east-a1","east-b1"]}]}
"The gremlin broke east-breaker-1."
"checkout lost its copy in east-a1."
"checkout lost its copy in east-b1."
```

Now ask for the night's debrief, to see what each side could have done better.

```sh
ann $game/nights/1/debrief |
  jq -c '{night, downtime, failures}, (.worst | .report |= {downtime}), .weak_points[], .advice'
```

Breaking two chillers would have cost 196 minutes. The next six lines are the placement's weak points,
and the last one advises the builder to relocate a copy of photos.

```
{"night":1,"downtime":30,"failures":[{"part":"east-breaker-1","minute":60,"downtime_without":0}]}
{"failures":[{"part":"east-chiller-1","minute":0},{"part":"west-chiller-1","minute":0}],"report":{"downtime":196}}
{"service":"checkout","parts":["east-breaker-1"],"cost":2,"minutes":30}
{"service":"search","parts":["east-breaker-2"],"cost":2,"minutes":40}
{"service":"search","parts":["west-breaker-2"],"cost":2,"minutes":40}
{"service":"photos","parts":["north-breaker-1"],"cost":2,"minutes":50}
{"service":"photos","parts":["north-breaker-2"],"cost":2,"minutes":50}
{"service":"photos","parts":["east-chiller-1","west-chiller-1"],"cost":2,"minutes":196}
{"service":"photos","from":"north-a3","to":"north-b3","worst_downtime":40}
```

To finish the game, play `nights/2` and `nights/3` in the same way.

## Playing against someone

Choose a side when you start a game, and you get an invitation to pass to your opponent. Here Ann is
the builder. She may place her copies before anyone has joined.

```sh
started=$(ann /games --json '{"side":"builder","hall":1}')
invitation=$(echo "$started" | jq -r .invitation)
ann /games/$(echo "$started" | jq -r .id)/nights/1/placement --json "$placement" | jq -c .
```

Bob signs up, and accepts the invitation to take the other seat. An invitation works once, and not for
the player who made it. He reads Ann's placement, makes his move, and looks at how the game stands.

```sh
bob_token=$(curl -s 127.0.0.1:8080/join --json '{"name":"bob","password":"another long one"}' | jq -r .token)
bob() { curl -s -H "Authorization: Bearer $bob_token" "127.0.0.1:8080$@"; }

duel=/games/$(bob /invitations/accept --json "{\"invitation\":\"$invitation\"}" | jq -r .id)
bob $duel/nights/1 | jq -c '.services[0]'
bob $duel/nights/1/failures --json '{"failures":[{"part":"east-breaker-1","minute":60}]}' |
  jq .report.downtime
bob $duel | jq -c '{builder, gremlin, nights_played, downtime, turn, winner}'
```

```
{"service":"checkout","needs":2,"racks":["east-a1","east-b1","west-a1"]}
30
{"builder":"ann","gremlin":"bob","nights_played":1,"downtime":30,"turn":"builder","winner":null}
```

If Bob is on another machine, see [Running a server for others](#running-a-server-for-others).

## The rules

A game is three nights in one of 9,999 halls. Each night starts with everything working, and lasts
480 minutes. The builder wins if the services' downtime adds up to **1,200 minutes** or less, and
otherwise the gremlin does. A player who leaves before the game is over forfeits it.

### The builder's move

The builder moves first. For each service they name racks, one copy to a rack, and say how many copies
it `needs`. A copy fills `size / needs` slots, rounded up, plus one. So needing few copies makes each
one large, and slow to rebuild. The copies may fill **60 slots** in all. They have to fit their racks,
and mustn't overload a breaker or a room while nothing is broken.

### The gremlin's move

The gremlin has **2, 3 and then 4** to spend on the three nights, and can't save any up. A chiller
costs 1, a breaker 2 and a building's feed 4. A switch can't be broken directly, and only fails by
losing its power. Each failure happens at a `minute` from 0 (the default) to 479.

### The night

The night is played at once, when the gremlin moves. Nothing is repaired, and each minute goes like
this:

1. *Failures spread.* Feeds power breakers, and breakers power racks, chillers and switches. A room
   shuts down as soon as its last chiller stops. A copy is lost if its rack loses power or its room
   shuts.
2. *Copies form groups.* Copies are connected if their racks' switches work, and are joined by links
   through working switches. A service runs on its largest connected group, and is **up** if that
   has as many copies as it needs. Its other copies are cut off. If its group shrinks, so that
   copies which were cut off become the largest, it *regroups* on them.
3. *Copies are rebuilt.* Each service rebuilds one at a time, even while it's down, at 10 minutes a
   slot. A rebuild reads a copy in the group, and writes to a running rack that it can reach which has
   room and no copy of that service. That's the service's spare if it's such a rack, and otherwise the
   emptiest. The rebuild is abandoned if either end is lost or cut off.
4. *Load shifts.* A running copy draws 100 W a slot. While a service is up, its group shares its
   `work_watts` evenly, so survivors run hotter.
5. *Strain builds.* Each watt over a breaker's `limit_watts` adds one to its strain, and so does each
   watt in a room over its working chillers' `cooling_watts`. Each watt under the limit takes one
   away. A breaker trips at 5,000 and a room overheats at 20,000, as the next minute begins.

NOTES.md has the finer points, such as how ties are settled.

### Spares

The builder may give a service a `spare`, which is one rack that its rebuilds prefer, for that night
only.

    {"service":"photos", "needs":2, "racks":["north-a3","east-a3","west-a3"], "spare":"west-b1"}

A spare has to be a rack of this hall, or the move gets `unknown_name`. It can't be one of that
service's own `racks`, or the move gets `listed_twice`. A null is the same as no spare. Both players
see it in the night's placement, where a service without one has no `spare`.

Naming a spare fills no slots, uses none of the 60 and draws no power. The rack isn't reserved, so
other services may have copies there, rebuild there or name it too. A spare with too few free slots
for a copy is accepted. It's passed over, with no event, and the rebuild goes where it would with no
spare.

**A poor spare can make a night worse.** In your first night, west-b1 as the spare for photos cuts the
two chillers' 196 minutes to none. But north-a3 as checkout's turns the 30 minutes that east-breaker-1
cost into 110, since the rebuilt copy's load helps to trip north-breaker-2.

## Reading a report

A report has the night's `downtime`, its `outages` and a `timeline` of all its events. Each event lists
the ids of its `causes`. Each outage has its shared dependencies, and a chain that explains it.

### Shared dependencies

An outage's *shared dependencies* are the stopped parts and rooms behind its lost copies. The first is
the one behind the most of them, and in a tie the one that stopped last. Any copies that are left over
are listed under further dependencies. A failure that only explains why a copy was in its rack, or why
its service regrouped, isn't a dependency.

A copy that's cut off counts as lost, and so does a half-built one that's lost during the outage. Each
rack is counted once, by its earliest loss in that outage, both in choosing the dependencies and in
their `lost_copies`. Its later losses stay in the chain.

### Chains

An outage's *chain* has the events in which it lost its copies, and all that led to them. Wherever a
chain loses a copy that was rebuilt or half-built that night, it also has that rebuild, back to the
gremlin's failure. A copy that survives brings in nothing, unless the chain has a regrouping on it.

**A chain's failures alone may not bring about the same outage,** or any. A failure may be missing
from a chain in these cases:

- It only changed where a rebuild went, or whether or when one began, for any service. It might keep
  another service from rebuilding, and so leave free the rack that this one rebuilds to.
- It only took load away.
- It only decided which group was the largest. Such a failure is there if it's behind a regrouping
  that the chain has. But one that only shrank the old group in an earlier minute isn't a cause of
  that, and nor is a switch that only split it, without parting any of it from the new group.

A chain may also omit a regrouping. It can then lose touch with a copy, and go on to show a rebuild
from it, or work shifted onto it. To follow a service's copies, read the timeline.

### Copies that are cut off

When a whole or half-built copy is cut off, and its own switch has stopped, no other switch is a cause.
If its own switch works, the causes are found like this:

1. Take the stopped switches that are linked to its switch, or to a working one that it can still
   reach.
2. One of those is a cause just if links lead on from it to the service's group without passing through
   another of them. The other switches on that way may be working or stopped. The group is the one
   that the service has in that minute, after any regrouping.

So those switches alone would part the copy from its group, and they wouldn't if any one were left out.

### Regroupings

In a minute in which a service regroups, its events begin in this order:

1. It loses the copies that have no power or cooling, and those whose own switch has stopped.
2. An event of kind `regrouped` names the whole new group in the hall's order, as in "search regrouped
   on north-a1, north-b2." Its causes are the latest event that cut off each of those copies, the
   events of step 1 for copies of the old group, and any switch that stopped in this minute and is a
   cause in step 3.
3. It loses touch with the rest of the old group. The regrouping is one of the causes of each.

The regrouping is also a cause of losing a half-built copy in that minute, if its rack still has
power, cooling and a working switch. It's a cause of nothing else.

## Debriefs

Either player may ask for a night's debrief once it has been played, even after the game is over. A
debrief plays the night again in other ways, with the same spares. Asking saves nothing, and one
release of the server always gives the same debrief. It takes 10 seconds at most on an idle server, and
meanwhile other requests, including moves in that game, are still answered within a second.

An *attack* is any set of parts that the night's budget can buy, even the empty set, all broken at
minute 0. Its parts are listed in the hall's order. Attacks are ordered cheapest first, then by fewest
parts, and then by the hall's order of their parts. Breaking more can do less harm, since it also
takes load away.

Besides the `night` and its `downtime`, a debrief has four things:

- `failures` lists the gremlin's failures, each with the night's `downtime_without` just that one.
- `worst` is the first attack with the most downtime, and the `report` that playing it would give now.
  That holds even if the gremlin played just that attack. But if the gremlin's own move did strictly
  more, `worst` is that move, with the night's own report.
- `weak_points` has, for each service, every attack that takes it down while no smaller subset of its
  parts does, with that service's `minutes`. They go by service, and then in the order of attacks.
- `advice` is the legal relocation of one copy to another rack that has the least `worst_downtime`.
  That's the most that any attack, or the gremlin's own move, would do after it. Ties go by the hall's
  order of services, then of `from`, and then of `to`. The advice is null unless it's strictly better
  than `worst`. It never changes or drops a spare, so it can't send a copy to its own service's spare,
  though it may send one to another service's.

**Other timings aren't tried, and may do more harm.** A placement with no weak points may still fall
to failures at different minutes.

**Anyone can debrief any placement in a practice game,** with `"side":"both"` and the same `hall`. So
your opponent can find the worst attack on your placement before they move.

## The API

All but the first two rows need `Authorization: Bearer TOKEN`.

| Route | Body | Does |
|-|-|-|
| `POST /join`, `POST /login` | `name`, `password` | Returns a `token` |
| `GET /healthz` | | Says that the server is up |
| `POST /logout`, `DELETE /me` | `password`, for the second | Ends the session, or the account |
| `POST /games` | `side` (`builder`, `gremlin` or `both`), and `hall` if you care which | Starts a game, with an `invitation` to pass to your opponent |
| `POST /invitations/accept` | `invitation` | Takes the other seat |
| `GET /games?limit=&from=` | | Lists your games, newest first. Pass `next` as `from` for more |
| `GET /games/:id` | | Shows the `turn`, the `downtime` so far and the `winner` |
| `DELETE /games/:id` | | Leaves the game, and forfeits it if it isn't over |
| `GET /games/:id/hall` | | Shows the services, racks, rooms, parts and links |
| `POST /games/:id/nights/:n/placement` | `services`, as above | Makes the builder's move |
| `POST /games/:id/nights/:n/failures` | `failures`, as above | Makes the gremlin's move, and returns the report |
| `GET /games/:id/nights/:n` | | Shows that night's moves and report |
| `GET /games/:id/nights/:n/debrief` | | Shows that night's debrief, or 409 `not_played` until it has been played |

An error has an `error` code and a `message`. A move gets 403 if it's the other side's, 409 if it's
out of turn, and 422 if it breaks a rule. A write may have an `Idempotency-Key` header.

A member may have 200 games, finished or not. A page of them has a `limit` of 1 to 200, and the default
is 50. A server that's [low on memory](#memory) may refuse a request with 503 or 507.

## Running a server for others

The server listens on 127.0.0.1:8080 and saves its games in data/. Set `HOST`, `PORT` or `DATA` to
change that, and set `HOSTS` to the names that it's reached by.

### Memory

**Anyone who can reach the server may sign up, and every game is held in memory** as well as on disk.
Games never expire, so enough accounts can fill it. One account can hold about 10 MB of games, and a
day's 100,000 idempotency keys of up to about 1 KB each. `STET_MEMORY`, as in `STET_MEMORY=2G`, sets
the limit, which is otherwise the container's or the machine's. The log warns when half of it is used.

When three quarters of it is used, the server starts to refuse requests. Under `512M`, that took about
60 accounts of 200 large games.

- Every player's new games and moves get 507, with the error `memory` and the message "there's no room
  to save it". Signing up may get 503.
- A debrief may get 503, with the error `unavailable`, even though its night can still be read.
- Nothing that was accepted is lost. Players can still sign in, read their games, leave them and
  delete their accounts.

A refused move or debrief can be sent again once that has made room, or the server has been restarted
with a higher limit.

### Changing releases

Games that an earlier release saved play on, and keep their reports. Such a report may blame a switch
that cut nothing off, so a debrief's `worst` may blame fewer switches for the same attack. Once a
placement has named a spare, a release from before spares refuses to start on that data.

## What's proved, and what's only tested

In short, these things are proved for every input, within the limits below:

- A service is charged for exactly the minutes in which it had too few connected copies.
- No rack is ever overfilled, and a copy is only rebuilt from a survivor that can reach it.
- Every outage's chain leads back to a failure that the gremlin chose. This rests on a check of each
  event as it's recorded.
- Nobody overspends, makes another player's move or changes a move once it's made.
- No set of failures at minute 0 that the budget buys does more harm than a debrief's `worst`.

Load and heat, the timing of rebuilds, and whether a report gives the true causes are only tested,
mostly by comparing made-up nights with a plain model of the rules. Turns, winning, surviving a crash
and what a reply shows are only tested too.

The proofs have three limits:

- They're about calls that return. That a night or a debrief never panics is only tested, and a panic
  would refuse the request and save nothing.
- Where a rule is proved of one *step*, it's only tested that the game gives that step the right input
  and acts on its answer.
- They take some things as given. Those about failures and a calm night need a soundly wired hall,
  which a test checks of all 9,999. Those about what routes save trust the library's store and sign-in.
  A copy's size, the 60 slots and the budgets of 2, 3 and 4 are only tested.

The rest of this page goes through each subject in turn.

### Downtime and failures

It's proved that:

- A report charges a service once for each minute in which too few of its copies had power, cooling
  and a path of working switches between them, and for no other minute. Its total is the sum of those.
  A service counts all of its largest connected group.
- A night begins with everything working, and nothing is repaired. A part stops just if the gremlin
  breaks it, it has lost its supply or its strain has reached 5,000. A room stops just if it has no
  working chiller or its strain has reached 20,000.
- If the gremlin breaks nothing, an accepted placement's night has no events and no outages.

Load, heat, how much strain builds up and ties between groups are only tested. Made-up nights, with
and without spares, are compared minute by minute with the model.

### Rebuilds and spares

It's proved that:

- Copies begin where the builder placed them, and one moves only when its rebuild ends. It lands in
  the planned rack, and only if that rack and the source have power, cooling and a connection.
- No rack is ever overfilled, counting half-built copies, or given two copies of one service.
- Each service's spare is the rack that the builder named for it, and isn't one of its own racks.
- The step that chooses a rebuild's rack finds one whenever any rack is connected to the source, and
  has room and no copy of that service. Of those it takes the spare, or else the emptiest, and the
  first in a tie.
- The step that ends a rebuild counts a half-built copy as lost if its rack has stopped or is cut off.

It's only tested that rebuilds start and finish when they should, with the right source and in place
of the right copy, and that a spare is gone the next night.

### Explanations

It's proved that:

- An outage's chain has its recorded losses and all their recorded causes, in order, and nothing else.
  It goes back to at least one failure that the gremlin chose. The timeline has each of those failures
  at its minute, and every other event has a cause. This rests on a check, made as each event is
  recorded, that it was given causes and that they came earlier.
- An outage's dependencies list each rack in which it recorded a loss exactly once, and no other rack.
- The step that finds a service's group records a regrouping, for that service and minute, just when a
  copy that was cut off serves again.
- The step that finds what parts a copy's working switch from a group's gives only stopped switches.
  Those alone would part the two, and they wouldn't if any one were left out.

It's only tested that:

- The events, their causes and an outage's losses are the true ones. For each made-up night, these are
  worked out again from the model alone, and have to match exactly.
- A chain has the rebuild of each lost copy that the builder didn't place, and every loss that its
  service had after the outage's first minute and until it came back up.
- The dependencies name the right parts and rooms, by the rules for choosing them above, and a
  regrouping brings nothing into them.
- A regrouping names the right racks, and has the right causes and place among its minute's events.
- The switches that a report blames for a cut-off are those nearest the copy, that they alone would
  part it from its own service's group, and that none could be left out. Some of the made-up nights aim
  at the switches' power.
- The placement and the timeline's texts tell which copies a service is running on at the end of each
  minute. The timeline never has a rebuild from a copy, or work shifted onto one, that it last said was
  lost or cut off.

### Moves and players

It's proved that:

- No route saves a night that costs more than its own budget, breaks anything but power and cooling
  parts, or is a fourth night.
- No route saves a placement unless it fits its racks and the 60 slots, and overloads nothing while
  nothing is broken.
- No route lets anyone make another's move, take an occupied seat, or change a move once it's made.
- A night is played from its own two moves, as they were written.
- A game is fetched by its id only for one of its players, and neither the answer nor the refusal
  depends on anyone else's games.

The first three are also checked at each change. A member's limit of 200 games is checked at each
change, and isn't proved.

It's only tested that:

- Legal moves and spares are accepted, the turn and the winner are right, and no move follows a forfeit.
- Each route passes the real caller, and lists and replies show outsiders nothing of a game.
- Taking an open seat needs its invitation, and a deleted account leaves its games at once.
- A reply shows a night just as it's stored, and a move survives crashes, disk faults and being sent
  twice.
- A report isn't kept under an idempotency key, where it would outlast its game.

### The worst attack and the advice

It's proved that:

- A debrief tries just the sets of parts that the budget buys, all broken at minute 0. None of them
  does more harm than the one called worst, and nor did the gremlin's own move. Unless it's that move,
  the worst has the report that playing it gives.
- The advised relocation is the best of those that were tried, and lowers the worst downtime. If
  there's no advice, none of them lowered it. The placement that it was tried on fits its racks and the
  60 slots, and `worst_downtime` is exact for that placement.

That the game would accept each attack is checked on every call.

It's only tested that:

- Every legal relocation is tried, and on your own placement, spares included, with just that one copy
  elsewhere. So it's also only tested that the game would accept the advice, and give the minutes that
  it promised.
- The weak points, each `downtime_without`, the order and the ties are right. Made-up nights are
  compared with a plain debrief that plays every attack after every relocation.
- A debrief is of the night that was asked for, with that night's budget, and is sent as it was found,
  only to a player of that game.
- The largest debrief comes within 10 seconds, and holds up no move for as much as a second.
