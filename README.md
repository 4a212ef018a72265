# Gremlin in the Server Hall

A two-player game for reliability engineers, served as a JSON API. The **builder** places copies of
three services across 18 racks, which share breakers, chillers and switches in awkward ways. The
**gremlin** sees the placement, and spends a small budget on failures. The server plays the night,
and reports the minutes of downtime and the shared dependency behind each outage.

## Running it

    stet build && tmp/main

It listens on 127.0.0.1:8080 and saves its games in data/. Set `HOST`, `PORT` or `DATA` to change
that, and `HOSTS` to the names that it's reached by.

## A first night

This uses curl and jq. It plays both sides, in hall 1.

```sh
token=$(curl -s 127.0.0.1:8080/join --json '{"name":"ann","password":"a long password"}' | jq -r .token)
api() { curl -s -H "Authorization: Bearer $token" "127.0.0.1:8080$@"; }

game=/games/$(api /games --json '{"side":"both","hall":1}' | jq -r .id)
api $game/hall | jq -c '.racks[]'

api $game/nights/1/placement --json '{"services":[
  {"service":"checkout", "needs":2, "racks":["east-a1","east-b1","west-a1"]},
  {"service":"search",   "needs":2, "racks":["north-a2","east-b2","west-b2"]},
  {"service":"photos",   "needs":2, "racks":["north-a3","east-a3","west-a3"]}]}' | jq -c .

api $game/nights/1/failures --json '{"failures":[{"part":"east-breaker-1","minute":60}]}' |
  jq -c '.report.outages[] | del(.chain), .chain[].text'
```

Checkout's copies were in three different rooms, but two of them shared a breaker:

```
{"service":"checkout","from":60,"until":90,"minutes":30,"shared_dependencies":[{"name":"east-breaker-1","lost_copies":["east-a1","east-b1"]}]}
"The gremlin broke east-breaker-1."
"checkout lost its copy in east-a1."
"checkout lost its copy in east-b1."
```

## The rules

A game is three nights in one of 9,999 halls. Each night starts with everything working, and lasts
480 minutes. The builder wins if the services' downtime adds up to **1,200 minutes** or less.

**The builder moves first.** For each service they name racks, one copy to a rack, and say how many
copies it `needs`. A copy fills `size / needs` slots, rounded up, plus one. So needing few copies
makes each one large, and slow to rebuild. The copies may fill **60 slots** in all. They have to fit
their racks, and mustn't overload a breaker or a room while nothing is broken.

**The gremlin** has **2, 3 and then 4** to spend, and can't save any up. A chiller costs 1, a breaker
2 and a building's feed 4. A switch can't be broken directly, and only fails by losing its power.
Each failure happens at a `minute` from 0 (the default) to 479.

**The night** is played at once, when the gremlin moves. Nothing is repaired, and each minute goes
like this:

1. *Failures spread.* Feeds power breakers, and breakers power racks, chillers and switches. A room
   shuts down as soon as its last chiller stops. A copy is lost if its rack loses power or its room
   shuts.
2. *Copies regroup.* Copies are connected if their racks' switches work, and are joined by links
   through working switches. A service runs on its largest connected group, and is **up** if that
   has as many copies as it needs. Its other copies are cut off.
3. *Copies are rebuilt,* one at a time for each service, even one that's down, at 10 minutes a slot.
   A rebuild reads a copy in the group, and writes to the emptiest rack that it can reach which has
   room and no copy of that service. It's abandoned if either end is lost or cut off.
4. *Load shifts.* A running copy draws 100 W a slot. While a service is up, its group shares its
   `work_watts` evenly, so survivors run hotter.
5. *Strain builds.* Each watt over a breaker's `limit_watts` adds one to its strain, and so does each
   watt in a room over its working chillers' `cooling_watts`. Each watt to spare takes one away. A
   breaker trips at 5,000 and a room overheats at 20,000, as the next minute begins.

**In the morning,** each outage has a *chain*: the events in which it lost its copies, and all that
led to them. Wherever a chain loses a copy that was rebuilt or half-built that night, it also has
that rebuild, back to the gremlin's failure. A copy that survives brings in nothing. A failure that
only narrowed where a rebuild could go needn't be in a chain, so a chain's failures alone may not
bring about the same outage.

An outage's *shared dependencies* are the stopped parts and rooms behind its lost copies. A failure
that only explains why a copy was in its rack isn't one of them. A copy that's cut off counts as
lost, and so does a half-built one that's lost during the outage. Each rack is counted once, by its
earliest loss in that outage, both in choosing the dependencies and in their `lost_copies`. Its later
losses stay in the chain.

## The API

All but the first two rows need `Authorization: Bearer TOKEN`. A write may have an `Idempotency-Key`.

| Route | Body | Does |
|-|-|-|
| `POST /join`, `POST /login` | `name`, `password` | Returns a `token` |
| `GET /healthz` | | Says that the server is up |
| `POST /logout`, `DELETE /me` | `password`, for the second | Ends the session, or the account |
| `POST /games` | `side` (`builder`, `gremlin` or `both`), and `hall` if you care which | Starts a game, with an `invitation` to pass to your opponent |
| `POST /invitations/accept` | `invitation` | Takes the other seat |
| `GET /games?limit=&from=` | | Lists your games, newest first. Pass `next` as `from` for more |
| `GET /games/:id` | | Shows the `turn`, the `downtime` so far and the `winner` |
| `DELETE /games/:id` | | Leaves the game, and forfeits it if it isn't over |
| `GET /games/:id/hall` | | Shows the services, racks, rooms, parts and links |
| `POST /games/:id/nights/:n/placement` | `services`, as above | Makes the builder's move |
| `POST /games/:id/nights/:n/failures` | `failures`, as above | Makes the gremlin's move, and returns the report |
| `GET /games/:id/nights/:n` | | Shows that night's moves and report |

A report has the whole `timeline`, and a `chain` for each outage. Each event lists the ids of its
`causes`. An error has an `error` code and a `message`. A move gets 403 if it's the other side's, 409
if it's out of turn, and 422 if it breaks a rule.

## What's proved, and what's tested

Proved, for every input:

- A rack is counted only if its breaker, room and switch all work. The copies that are counted
  together have a path of working switches between them. A step that logs a minute adds one minute
  of downtime if too few are counted, and none otherwise.
- A rebuild is planned only from a connected copy, to a rack that it can reach and that has the free
  slots. It finishes only if that copy is still connected and can still reach it.
- Each outage's chain has its lost copies, every cause of every event in it, and at least one
  event in which the gremlin broke a part. Only those events have no cause. This rests on a check,
  made as each event is recorded, that it was given causes and that they came earlier.
- An outage's shared dependencies list each rack in which it recorded a loss exactly once, and no
  other rack.
- Failures that are accepted cost no more than the budget that they're checked against, and are all
  power or cooling parts. A placement that's accepted fits its racks and the allowance.
- No route lets anyone make another's move, take an occupied seat, or change a move once it's made.
  A game is fetched by its id only for one of its players. These trust the library's store and
  sign-in.

Only tested:

- That a night runs those steps in the right order, how failures spread, load and heat, which racks
  are found to be connected, and which rebuild is chosen. Made-up nights are compared, minute by
  minute, with a plain model of the rules above.
- That a chain's causes are the true ones, and include the rebuild of each lost copy that the
  builder didn't place. That nothing happens if nothing is broken.
- Which losses an outage records, that a rack's earliest is the one that counts, and which
  dependency is named.
- The prices, a copy's size and the count of slots in use, which the proofs above take as given.
- That legal moves are accepted, each night's budget, whose turn it is and who wins.
- That lists and replies show nothing to outsiders, and that a move survives crashes, disk faults
  and being sent twice.
