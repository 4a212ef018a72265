// Nights that were worked out by hand.
import ./architect
import ./audit { check_night }
import ./fixtures { breaking, first_placement, night_in, place, shop_night, small_hall }
import ./hall { PartId, RackId, Service }
import ./outage_log { Outage }
import ./placement { Placement }
import ./report { Dependency }
import ./sabotage { Failure }
import ./timeline { EventKind }

fn Report.story(self) -> List<Text> { @events.map(it => "{it.minute} {it.text} {it.causes}") }

fn Report.outages(self) -> List<Outage> { @explanations.map(it => it.outage) }

test "nothing happens if the gremlin breaks nothing" {
  expect shop_night(2, "a c d", []) == Report { events: [], explanations: [] }
}

test "a service outlives the loss of a copy that it doesn't need" {
  expect shop_night(2, "a c d", breaking("b3")).downtime() == 0
}

test "copies that share a breaker go down together, from the minute that it breaks" {
  morning = shop_night(2, "a b", breaking("b1", at: 100))
  expect morning.downtime() == 380
  expect morning.story() == [
    "100 The gremlin broke b1. []",
    "100 shop lost its copy in a. [0]",
    "100 shop lost its copy in b. [0]",
    "100 shop went down, with 0 of the 2 that it needs. [1, 2]",
  ]
}

test "a failure in the night's last minute costs one minute" {
  expect shop_night(2, "a b", breaking("b1", at: 479)).downtime() == 1
}

test "copies that run but can't reach each other don't count together" {
  // No island has room for four copies, though all four keep their power and cooling.
  morning = shop_night(4, "a b d e", breaking("hub"))
  expect morning.downtime() == 480
  expect morning.story() == [
    "0 The gremlin broke hub. []",
    "0 s2 lost its power from hub. [0]",
    "0 shop lost touch with its copy in d. [1]",
    "0 shop lost touch with its copy in e. [1]",
    "0 shop went down, with 2 of the 4 that it needs. [2, 3]",
  ]
}

test "a service carries on in its largest island" {
  expect shop_night(2, "a d e", breaking("hub")).downtime() == 0
}

test "a copy whose switch is dead doesn't count, even if it's the only one needed" {
  expect shop_night(1, "c", breaking("hub")).downtime() == 480
}

test "a copy that was cut off takes over when the main island dies" {
  expect shop_night(1, "a d", breaking("hub") + breaking("b1", at: 5)).downtime() == 0
}

test "unless a service regroups, its copies are lost and cut off in the builder's order" {
  expect shop_night(4, "d c a b", breaking("hub b2")).story()[3..5]
    == ["0 shop lost touch with its copy in d. [2]", "0 shop lost its copy in c. [1]"]
}

// Only a, b and d have room for a copy.
fn cramped_hall() -> Hall {
  var hall = small_hall()
  for rack in [RackId(2), RackId(4)] { hall.racks[rack].slots = 1 }
  hall
}

test "shifted load trips a breaker" {
  // Three copies draw 1,100 W each, and two draw 1,500 W each. That's 500 W too much for b1.
  var hall = cramped_hall()
  hall.parts[PartId(1)].rating = 2500
  morning = night_in(hall, [place("shop", 2, "a b d")], breaking("b3"))
  expect morning.downtime() == 470
  expect morning.story() == [
    "0 The gremlin broke b3. []",
    "0 shop lost its copy in d. [0]",
    "0 shop shifted its work onto a, b, at 1200 W a copy. [1]",
    "10 b1 tripped, after carrying more than its 2500 W. [2]",
    "10 shop lost its copy in a. [3]",
    "10 shop lost its copy in b. [3]",
    "10 shop went down, with 0 of the 2 that it needs. [4, 5, 1]",
  ]
}

test "a breaker that's exactly at its limit holds" {
  expect night_in(cramped_hall(), [place("shop", 2, "a b d")], breaking("b3")).downtime() == 0
}

test "a room with too little cooling overheats" {
  // Two copies make 3,000 W, and c2 takes 1,000 W.
  morning = shop_night(2, "a c", breaking("c1"))
  expect morning.downtime() == 470
  expect morning.story().has("10 Room left overheated and shut down. [0]")
}

test "a room cools down again once its load has gone" {
  // The room would overheat at minute 10, but the service stops working just before that.
  morning = shop_night(2, "a c", breaking("c1") + breaking("b1", at: 9))
  expect not morning.events.any(event => event.kind is :overheated)
}

test "a lost copy is rebuilt from a survivor, which brings the service back" {
  morning = shop_night(2, "c d", breaking("b3"))
  expect morning.downtime() == 30
  expect morning.story() == [
    "0 The gremlin broke b3. []",
    "0 shop lost its copy in d. [0]",
    "0 shop went down, with 1 of the 2 that it needs. [1]",
    "0 shop began a 30-minute rebuild from c to a. [1]",
    "30 shop has a new copy in a, in place of the one in d. [3]",
    "30 shop came back up. [4]",
  ]
}

test "a rebuilt copy that has since been lost isn't why its service came back" {
  morning = shop_night(2, "a c d", breaking("b3") + breaking("b1", at: 40))
  back = morning.events.first_where(it => it.kind is :service_up) else panic("it stayed down")
  expect back.causes.map(id => morning.events[id].text)
    == ["shop has a new copy in e, in place of the one in a."]
}

test "nothing is rebuilt without a surviving copy, or without free space" {
  expect shop_night(2, "a b", breaking("b1")).downtime() == 480
  expect night_in(cramped_hall(), [place("shop", 2, "a d")], breaking("b1")).downtime() == 480
}

test "a rebuild that loses its source in its last minute makes no copy" {
  morning = shop_night(2, "c d", breaking("b3") + breaking("b2", at: 30))
  expect morning.downtime() == 480
  expect morning.story().has("30 shop lost the source of its rebuild in a. [5]")
}

test "a rebuild that loses its target starts again elsewhere" {
  morning = shop_night(2, "c d", breaking("b3") + breaking("b1", at: 20))
  expect morning.downtime() == 50
  expect morning.outages()[0].losses.map(it => it.rack) == ["d", "a"]
}

test "two services don't rebuild into the same free slots" {
  var hall = cramped_hall()
  hall.services = [
    Service { name: "shop", size: 2, work: 1200 },
    Service { name: "mail", size: 2, work: 1200 },
  ]
  hall.racks[RackId(1)].slots = 3
  morning = night_in(hall, [place("shop", 2, "a d"), place("mail", 2, "a d")], breaking("b3"))
  expect morning.outages().map(it => (it.service, it.until)) == [("shop", 20), ("mail", 480)]
}

test "a rebuilt copy's load can trip a breaker, and is blamed for it" {
  var hall = cramped_hall()
  hall.parts[PartId(1)].rating = 2500
  morning = night_in(hall, [place("shop", 2, "a d")], breaking("b3"))
  expect morning.outages().map(it => (it.from, it.until)) == [(0, 30), (40, 480)]
  expect morning.story()[4] == "30 shop has a new copy in b, in place of the one in d. [3]"
  expect morning.story()[6] == "40 b1 tripped, after carrying more than its 2500 W. [4]"
}

test "a copy that has been cut off twice brings only the later time into a regrouping" {
  morning = check_night(
    architect.invent(5154),
    [
      place("checkout", 3, "north-a2 west-b1 west-a1 west-a2"),
      place("search", 7, "west-a3 north-b1 west-b2 east-b1 east-b2 west-b1 east-a3"),
      place("photos", 2, "east-a3 north-a3 east-a1 north-b1 north-b2 east-b1"),
    ],
    breaking("north-breaker-1", at: 20)
      + breaking("east-breaker-2", at: 30)
      + breaking("east-chiller-1", at: 40)
      + breaking("west-breaker-3", at: 50),
  )

  // Events 22 and 45 both lose touch with west-b1.
  regroupings = morning.events.filter(it => it.kind is :regrouped)
  expect regroupings.map(it => "{it.minute} {it.text} {it.causes}") == [
    "40 search regrouped on west-b1, west-b2. [21, 22, 32]",
    "50 search regrouped on north-b1. [34, 43]",
    "127 search regrouped on west-b1. [45, 50, 51]",
  ]
}

// Plays a night in hall 1, and checks it against the model.
fn hall_1_night(placements: [Placement], failures: [Failure]) -> Report {
  check_night(architect.invent(1), placements, failures)
}

fn Report.told(self, kind: EventKind) -> List<Text> {
  @events.filter(it => it.kind == kind).map(it => "{it.minute} {it.text}")
}

fn Report.spans(self) -> List<Text> { @outages().map(it => "{it.service} {it.from}-{it.until}") }

const east_breaker = breaking("east-breaker-1", at: 60)

test "a service rebuilds to its spare, and the others to the emptiest rack" {
  morning = hall_1_night(
    first_placement(photos_spare: "west-b1"),
    breaking("east-chiller-1 west-chiller-1"),
  )
  expect morning.told(:rebuild_started)[..2] == [
    "0 checkout began a 30-minute rebuild from east-b1 to north-b1.",
    "0 photos began a 50-minute rebuild from north-a3 to west-b1.",
  ]

  expect morning.told(:overheated).is_empty() and morning.downtime() == 0
}

test "a poor spare makes a night worse, and is passed over once it has a copy" {
  morning = hall_1_night(first_placement(checkout_spare: "north-a3"), east_breaker)
  expect morning.told(:rebuild_started)[..2] == [
    "60 checkout began a 30-minute rebuild from west-a1 to north-a3.",
    "90 checkout began a 30-minute rebuild from north-a3 to north-b1.",
  ]

  expect morning.events.any(
    it => it.kind is :tripped and it.subject == "north-breaker-2" and it.minute == 145
  )
  expect morning.spans() == ["checkout 60-90", "checkout 145-175", "photos 145-195"]
  expect morning.downtime() == 110
    and hall_1_night(first_placement(), east_breaker).downtime() == 30
}

test "a spare whose switch or room has stopped changes nothing" {
  unplugged = hall_1_night(first_placement(checkout_spare: "north-b2"), east_breaker)
  expect unplugged == hall_1_night(first_placement(), east_breaker) and unplugged.downtime() == 30

  chillers = breaking("east-chiller-1 west-chiller-1")
  shut = hall_1_night(first_placement(photos_spare: "east-a2"), chillers)
  expect shut == hall_1_night(first_placement(), chillers) and shut.downtime() == 196
}

test "a spare that runs on another island changes nothing" {
  // Without s2, b is the only free rack that a can reach.
  morning = night_in(small_hall(), [place("shop", 2, "a c", spare: "d")], breaking("hub"))
  expect morning == shop_night(2, "a c", breaking("hub")) and morning.downtime() == 30
}

test "a spare is used only if it has room for the copy" {
  var hall = small_hall()
  for (slots, target) in [(3, "e"), (2, "a")] {
    hall.racks[RackId(4)].slots = slots
    morning = night_in(hall, [place("shop", 2, "c d", spare: "e")], breaking("b3"))
    expect morning.told(:rebuild_started)
      == ["0 shop began a 30-minute rebuild from c to {target}."]
  }
}

test "a spare that's too small is accepted, and passed over with no event" {
  // north-a2 has 4 slots free, and a copy of photos fills 5.
  chillers = breaking("east-chiller-1 west-chiller-1")
  cramped = hall_1_night(first_placement(photos_spare: "north-a2"), chillers)
  expect cramped == hall_1_night(first_placement(), chillers) and cramped.downtime() == 196
}

test "a spare's last slots go to the service that the hall lists first, whoever named it" {
  var hall = small_hall()
  hall.services = ["shop", "mail"].map(name => Service { name, size: 6, work: 0 })
  spare: Text? = each(some("b"), none)
  placements = [place("mail", 2, "c e", spare: "b"), place("shop", 2, "a d", spare)]
  morning = night_in(hall, placements, breaking("b3 b4"))
  expect morning.told(:rebuild_started) == ["0 shop began a 40-minute rebuild from a to b."]
}

test "a half-built copy in a spare is lost like any other" {
  failures = east_breaker + breaking("north-breaker-3", at: 70)
  morning = hall_1_night(first_placement(checkout_spare: "east-b3"), failures)
  expect morning.told(:rebuild_started)[..2] == [
    "60 checkout began a 30-minute rebuild from west-a1 to east-b3.",
    "70 checkout began a 30-minute rebuild from west-a1 to north-b1.",
  ]

  expect morning.told(:rebuild_abandoned) == ["70 checkout lost its half-built copy in east-b3."]
  expect morning.spans() == ["checkout 60-100"]
  expect morning.explanations[0].dependencies == [
    Dependency { name: "east-breaker-1", racks: ["east-a1", "east-b1"] },
    Dependency { name: "north-breaker-3", racks: ["east-b3"] },
  ]
}

test "a spare isn't reserved, so another service may rebuild there, or name it too" {
  plain = hall_1_night(first_placement(), east_breaker)
  expect plain.told(:rebuild_started)[0].ends_with("to north-b1.") and plain.downtime() == 30
  expect hall_1_night(first_placement(search_spare: "north-b1"), east_breaker) == plain
  expect hall_1_night(
    first_placement(checkout_spare: "north-b1", search_spare: "north-b1"),
    east_breaker,
  ) == plain
}

test "a chain leaves out a failure that only kept another service from rebuilding" {
  morning = hall_1_night(first_placement(), breaking("east-breaker-1 west-breaker-1"))
  expect morning.spans() == ["checkout 0-480", "photos 100-480"]
  chain = morning.explanations[1].chain.map(id => morning.events[id])
  expect chain.filter(it => it.kind is :broken).map(it => it.subject) == ["west-breaker-1"]
  expect hall_1_night(first_placement(), breaking("west-breaker-1")).downtime() == 0
}

// The proof that a calm night is uneventful takes this as given.
test "every hall is well built" {
  for number in 1..=9999 { expect is_well_built(architect.invent(number)) }
}
