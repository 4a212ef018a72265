import ./architect
import ./fixtures {
  breaking, first_placement, hall_1816_placement, night_in, place, shop_night, small_hall,
}
import ./hall { Hall, PartId }
import ./placement { Needs }

fn Explanation.blame(self) -> List<Text> {
  @dependencies.map(it => "{it.name}: {it.racks.sorted().join(" ")}")
}

// What the night's first outage is blamed on.
fn blame(hall: Hall, needs: Needs, racks: Str, parts: Str) -> List<Text> {
  night_in(hall, [place("shop", needs, racks)], breaking(parts)).explanations[0].blame()
}

test "the shared dependency is the nearest one that the lost copies have in common" {
  expect blame(small_hall(), 2, "a d", "feed") == ["feed: a d"]
  expect blame(small_hall(), 2, "a b", "feed") == ["b1: a b"]
  expect blame(small_hall(), 2, "a b", "b1") == ["b1: a b"]
  expect blame(small_hall(), 2, "d e", "aux") == ["right: d e"]
  expect blame(small_hall(), 4, "a b d e", "hub") == ["s2: d e"]
}

test "copies that were lost for different reasons are listed apart, the widest first" {
  expect blame(small_hall(), 2, "a b d", "b3 b1") == ["b1: a b", "b3: d"]
}

test "a failure is behind the copies that its shifted load took down" {
  var hall = small_hall()
  hall.parts[PartId(1)].rating = 2500
  expect blame(hall, 2, "a b d", "b3") == ["b3: a b d"]
}

test "a chain leaves out failures that had nothing to do with the outage" {
  // Event 0 breaks c2, which the copies never miss. Event 1 breaks b1, and 2 and 3 lose them.
  expect shop_night(2, "a b", breaking("c2 b1")).explanations[0].chain == [1, 2, 3]
}

test "a half-built copy counts as lost, even if its source goes at the same time" {
  // Both times, the rebuild is from a to b, which share a breaker and a switch.
  unpowered = breaking("b3") + breaking("b1", at: 10)
  expect shop_night(2, "a d", unpowered).explanations[0].blame() == ["b1: a b", "b3: d"]

  cut_off = breaking("b2") + breaking("hub", at: 10)
  expect shop_night(4, "a c d e", cut_off).explanations[0].blame() == ["s2: a b", "b2: c"]
}

test "a rebuild that loses only its source blames nothing for its target" {
  failures = breaking("b3") + breaking("b2", at: 10)
  expect shop_night(2, "c d", failures).explanations[0].blame() == ["b2: c", "b3: d"]
}

test "a later loss stays in the chain, even if the copy is replaced in that minute" {
  // The copy in c is cut off by event 2. Event 6 breaks b2, 7 loses the copy and 8 replaces it.
  failures = breaking("hub") + breaking("b2", at: 30)
  explanation = shop_night(3, "a c d", failures).explanations[0]
  expect explanation.outage.until == 480 and explanation.blame() == ["s2: c d"]
  expect explanation.chain == [0, 1, 2, 3, 6, 7]
}

fn Report.outage(self, service: Str, from: Int, until: Int) -> Explanation {
  @explanations.first_where(it => {
    it.outage.service == service and it.outage.from == from and it.outage.until == until
  }) else panic("there was no such outage")
}

test "a chain tells how a lost copy got to its rack, whichever service's outage it explains" {
  morning = night_in(
    architect.invent(1),
    [
      place("checkout", 2, "west-b1 north-a3 north-a1 north-b3"),
      place("search", 3, "west-b1 west-a2 west-a3 east-b1"),
      place("photos", 2, "north-b1 east-a3 east-b3 west-a1"),
    ],
    breaking("east-breaker-1") + breaking("north-breaker-1", at: 120),
  )

  checkout = morning.outage("checkout", 120, 150)
  expect checkout.chain == [0, 2, 3, 7, 9, 11, 13, 14, 15, 16]
  expect checkout.blame() == ["north-breaker-1: north-a1 north-a2 north-a3"]

  search = morning.outage("search", 218, 248)
  expect search.chain
    == [0, 2, 3, 5, 7, 8, 9, 10, 11, 12, 13, 14, 16, 18, 21, 24, 26, 28, 29, 30, 31, 35, 36]
  expect search.blame() == ["west-b: west-b1 west-b2"]
}

test "a chain that loses a half-built copy has the start of its rebuild" {
  morning = night_in(
    architect.invent(1),
    [
      place("checkout", 3, "west-b3 north-a2 north-a1 west-b2"),
      place("search", 2, "east-b2 east-b3"),
      place("photos", 2, "west-a2 west-b2"),
    ],
    breaking("north-breaker-3") + breaking("north-breaker-2", at: 40),
  )

  search = morning.outage("search", 0, 80)
  expect search.chain == [0, 1, 3, 4, 7]
  expect search.blame() == ["north-breaker-2: north-a3", "north-breaker-3: east-b3"]
}

test "a rebuilt copy that survives brings nothing into a chain" {
  morning = night_in(
    architect.invent(1),
    [
      place("checkout", 3, "east-b2 east-a1 west-a3"),
      place("search", 2, "north-b1 west-b2"),
      place("photos", 3, "west-b2 north-a2 east-b3 east-a3"),
    ],
    breaking("west-breaker-1") + breaking("east-breaker-3", at: 60),
  )

  expect morning.outage("checkout", 0, 30).chain == [0, 2, 3]
  expect morning.outage("checkout", 60, 90).chain == [8, 9]
}

test "a copy that's cut off and then lost is blamed on what cut it off" {
  morning = night_in(
    architect.invent(1),
    [
      place("checkout", 3, "east-b1 west-a3 west-a1 north-a1"),
      place("search", 2, "west-a2 north-b1 west-b2"),
      place("photos", 2, "north-b2 north-a2"),
    ],
    breaking("east-breaker-1") + breaking("north-breaker-3", at: 10),
  )

  photos = morning.outage("photos", 0, 50)
  expect photos.blame() == ["north-switch-2: north-b2"]
  expect photos.chain == [0, 2, 5, 9, 10]
}

test "a dependency lists a rack once" {
  morning = night_in(
    architect.invent(1),
    [
      place("checkout", 3, "north-a2 east-a2 north-b3 east-a3"),
      place("search", 2, "west-b3 west-b2 east-b1 north-b1"),
      place("photos", 3, "west-a3 west-a2 north-a3"),
    ],
    breaking("west-breaker-1")
      + breaking("north-chiller-1", at: 20)
      + breaking("west-chiller-1", at: 40),
  )

  expect morning.outage("photos", 0, 80).blame() == ["west-breaker-1: west-a2 west-a3"]
}

test "a rack's later losses don't count in choosing the widest dependency" {
  morning = night_in(
    architect.invent(1),
    [
      place("checkout", 2, "west-a2 east-b1"),
      place("search", 2, "east-a3 east-a2 east-a1"),
      place("photos", 2, "west-a3 north-a1 north-b3"),
    ],
    breaking("north-breaker-2")
      + breaking("east-chiller-1", at: 10)
      + breaking("west-chiller-1", at: 20),
  )

  expect morning.outage("search", 0, 480).blame()
    == ["east-switch-1: east-a1 east-a3", "east-a: east-a2"]
}

// The event has this text and these causes, in any order.
fn Report.expect_event(self, id: EventId, text: Str, causes: [EventId]) {
  expect (@events[id].text, @events[id].causes.sorted()) == (text, causes)
}

test "a service that goes back to a copy that was cut off says so, and why" {
  morning = night_in(
    architect.invent(1),
    [
      place("checkout", 3, "west-b3 east-b1 east-a2"),
      place("search", 2, "west-b1 north-b2 east-a1"),
      place("photos", 2, "east-b2 east-b3 north-b3 north-a3 west-a3"),
    ],
    breaking("north-breaker-2") + breaking("west-breaker-1", at: 10),
  )

  morning.expect_event(23, "photos lost its copy in east-b3.", [19])
  morning.expect_event(24, "photos regrouped on north-b3.", [14, 23])
  morning.expect_event(25, "photos lost touch with its copy in east-b2.", [2, 11, 24])
  expect morning.events[24].minute == 20 and morning.events[24].kind.name == "regrouped"

  photos = morning.outage("photos", 20, 70)
  expect photos.chain == [0, 2, 3, 4, 5, 9, 11, 14, 15, 17, 19, 23, 24, 25]
  expect photos.blame() == ["west-switch-1: east-b2 east-b3 west-a3", "north-breaker-2: north-a3"]
}

test "a regrouping is a cause of losing a half-built copy that it leaves behind" {
  morning = night_in(
    architect.invent(1),
    [
      place("checkout", 1, "west-b1 north-a1 north-a3"),
      place("search", 1, "east-a2 west-a3"),
      place("photos", 2, "east-a3 east-a1 west-a2 west-b2"),
    ],
    breaking("west-feed"),
  )

  morning.expect_event(22, "photos regrouped on west-a2.", [13, 20, 21])
  morning.expect_event(23, "photos lost its half-built copy in north-b3.", [6, 7, 17, 22])
  expect morning.events[22].minute == 50

  photos = morning.outage("photos", 50, 100)
  expect photos.chain == [0, 1, 2, 3, 5, 6, 7, 13, 14, 15, 17, 18, 20, 21, 22, 23]
  expect photos.dependencies.map(it => it.name) == ["west-feed"]
}

test "a switch that has just split the old group is a cause of the regrouping" {
  morning = night_in(
    architect.invent(1),
    [
      place("checkout", 2, "north-a2 west-b3 north-a1"),
      place("search", 2, "north-b2 west-a1 east-b3 north-a1 west-a2 north-b1"),
      place("photos", 2, "north-a3 east-a2 west-b2 north-a2"),
    ],
    breaking("north-breaker-2 west-breaker-2"),
  )

  expect morning.events[19].subject == "east-switch-2" and morning.events[19].minute == 7
  morning.expect_event(22, "search lost touch with its copy in east-b3.", [19])
  morning.expect_event(23, "search regrouped on north-a1, north-b2.", [8, 9, 19, 22])
  morning.expect_event(24, "search lost touch with its copy in west-a1.", [5, 19, 23])
  morning.expect_event(25, "search lost touch with its copy in west-a2.", [5, 19, 23])
  expect not morning.explanations.any(it => it.outage.service == "search")

  // This rack has lost its own switch, and so has the only copy that photos has left.
  morning.expect_event(26, "search lost its half-built copy in east-b2.", [16, 19])
  expect not morning.events.any(it => it.text.starts_with("photos regrouped"))
}

test "two services regroup in one minute, and one of them is already down" {
  morning = night_in(
    architect.invent(1),
    [
      place("checkout", 2, "east-a2 west-a3"),
      place("search", 2, "west-a1 east-a3 east-a2 west-b2"),
      place("photos", 2, "north-a3 west-a2 north-a2 north-b1"),
    ],
    breaking("west-feed"),
  )

  morning.expect_event(24, "search regrouped on west-a1.", [11, 23])
  morning.expect_event(28, "photos regrouped on west-a2.", [15, 26, 27])
  expect morning.events[24].minute == 6 and morning.events[28].minute == 6
  expect morning.outage("search", 0, 480).blame()
    == ["west-feed: east-a2 east-a3 north-a1 west-a1 west-b2"]
}

test "losing a copy that was already cut off isn't a cause of a regrouping" {
  morning = night_in(
    architect.invent(1),
    [
      place("checkout", 3, "west-b3 east-b3 north-b3 east-a3 north-b1"),
      place(
        "search",
        8,
        "north-b1 north-b2 west-b1 north-a3 east-a1 east-b2 north-b3 east-a3 east-a2 east-b1 west-a1",
      ),
      place("photos", 2, "west-a1 west-a2 north-a3 east-b2"),
    ],
    breaking("west-breaker-1") + breaking("east-breaker-1", at: 20),
  )

  for i, rack in ["north-b2", "east-a1", "north-b3", "east-a2", "east-b1"] {
    event = morning.events[31 + i]
    expect event.minute == 20 and event.subject == "search" and event.text.ends_with(" {rack}.")
  }

  morning.expect_event(36, "search regrouped on east-b2.", [20, 31, 33, 34, 35])
  morning.expect_event(37, "search lost touch with its copy in west-b1.", [2, 12, 36])
}

test "README.md's first night has just these events, with these causes" {
  morning = night_in(architect.invent(1), first_placement(), breaking("east-breaker-1", at: 60))

  expect morning.events.map(it => "{it.minute} {it.text} {it.causes}") == [
    "60 The gremlin broke east-breaker-1. []",
    "60 east-chiller-1 lost its power from east-breaker-1. [0]",
    "60 north-switch-2 lost its power from east-breaker-1. [0]",
    "60 checkout lost its copy in east-a1. [0]",
    "60 checkout lost its copy in east-b1. [0]",
    "60 checkout went down, with 1 of the 2 that it needs. [3, 4]",
    "60 checkout began a 30-minute rebuild from west-a1 to north-b1. [3]",
    "90 checkout has a new copy in north-b1, in place of the one in east-a1. [6]",
    "90 checkout came back up. [7]",
    "90 checkout shifted its work onto north-b1, west-a1, at 600 W a copy. [4]",
    "90 checkout began a 30-minute rebuild from north-b1 to north-a1. [4]",
    "120 checkout has a new copy in north-a1, in place of the one in east-b1. [10]",
  ]
}

test "a stopped switch that only leads to another isn't an outage's dependency" {
  morning = night_in(architect.invent(1816), hall_1816_placement(), breaking("east-feed"))
  expect morning.events[7..=9].map(it => it.subject)
    == ["north-switch-2", "east-switch-2", "west-switch-2"]
  morning.expect_event(16, "search lost touch with its copy in west-a2.", [7, 8])

  search = morning.outage("search", 0, 40)
  expect search.blame() == ["east-switch-2: west-a2"] and search.chain == [0, 1, 2, 7, 8, 16]
}

test "the switches that do part a copy from its group are causes, or else just its own" {
  morning = night_in(
    architect.invent(1816),
    hall_1816_placement(),
    breaking("north-breaker-1 east-breaker-2"),
  )
  morning.expect_event(11, "search lost touch with its copy in west-a2.", [4, 5])
  morning.expect_event(6, "checkout lost touch with its copy in east-b3.", [5])
  expect morning.explanations.map(it => "{it.blame().join(", ")} {it.chain}") == [
    "east-switch-2: east-b2 east-b3, north-switch-2: north-b1 north-b2 [0, 1, 4, 5, 6, 7, 8, 9]",
    "east-switch-2: west-a2 [0, 1, 4, 5, 11]",
    "north-breaker-1: north-a1 north-b3 [0, 4, 13, 14]",
  ]
}

test "a chain doesn't begin with a failure whose switch cut nothing off" {
  morning = night_in(
    architect.invent(7126),
    [
      place("checkout", 3, "west-a1 east-a3 east-b1"),
      place("search", 2, "west-b1 east-b2"),
      place("photos", 2, "west-a3 east-a1 north-b1"),
    ],
    breaking("north-breaker-2", at: 40) + breaking("east-breaker-2", at: 61),
  )

  morning.expect_event(18, "checkout lost touch with its copy in west-a1.", [5, 17])
  checkout = morning.outage("checkout", 161, 480)
  expect checkout.blame() == ["north-switch-2: north-b2 west-a1"]
  expect checkout.chain == [3, 5, 6, 8, 10, 11, 12, 14, 15, 17, 18, 19]
}

test "a half-built copy is cut off by the same switches as a whole one" {
  morning = night_in(
    architect.invent(5166),
    [
      place("checkout", 2, "north-a2 north-b2"),
      place("search", 2, "west-b1 north-b1 east-b1"),
      place("photos", 2, "west-a1 north-a3 north-a1"),
    ],
    breaking("east-breaker-1", at: 10) + breaking("west-breaker-2", at: 60),
  )

  morning.expect_event(22, "search lost its half-built copy in west-b2.", [2, 16, 19])
  expect morning.explanations.map(it => "{it.blame().join(", ")} {it.chain}") == [
    "west-breaker-2: east-b1 west-b1 [3, 5, 6, 7]",
    "west-switch-2: east-b1 north-b1 west-b2 [0, 2, 3, 5, 7, 9, 10, 15, 16, 17, 19, 21, 22]",
    "west-switch-2: north-a1 north-a3 west-a1 west-a2 [3, 5, 7, 9, 10, 12, 15, 17, 19, 24, 25, 26]",
  ]
}

test "a copy that a regrouping leaves behind is cut off by what parts it from the new group" {
  morning = night_in(
    architect.invent(3515),
    [
      place("checkout", 2, "west-b3 east-b1"),
      place("search", 2, "west-a1 east-a2 north-b3 west-a2"),
      place("photos", 2, "north-a2 east-a3 north-a3"),
    ],
    breaking("west-feed"),
  )

  morning.expect_event(26, "photos regrouped on north-a2.", [14, 25])
  morning.expect_event(27, "photos lost touch with its copy in east-a3.", [6, 7, 26])
  photos = morning.outage("photos", 80, 130)
  expect photos.blame() == ["west-switch-2: east-a3 north-a3"]
  expect photos.chain == [0, 2, 3, 6, 7, 14, 15, 19, 25, 26, 27]
}
