// The halls and moves that tests share, and the way that they play a night.
import ./game { Game, Player, budgets }
import ./hall { Hall, HallNumber, Link, Part, PartId, Rack, Room, RoomId, Service }
import ./night
import ./placement { Needs, Placement }
import ./report { Report }
import ./sabotage { Failure }
import ./timeline { Minute }

// A hall that's small enough to work through by hand.
//
// Rack  Room   Breaker  Switch   Slots
// a     left   b1       s1       6
// b     left   b1       s1       6
// c     left   b2       s2       6
// d     right  b3       s3       6
// e     right  b4       s3       4
//
// The switches are in a line, s1 - s2 - s3. Both rooms share the chiller c1, and the left one also
// has the weak c2. `aux` powers c1, s1 and s3, `hub` powers s2, and b4 powers c2.
pub fn small_hall() -> Hall {
  (feed, b1, b2, b3, b4, aux, hub) =
    (PartId(0), PartId(1), PartId(2), PartId(3), PartId(4), PartId(5), PartId(6))
  (c1, c2, s1, s2, s3) = (PartId(7), PartId(8), PartId(9), PartId(10), PartId(11))
  (left, right) = (RoomId(0), RoomId(1))
  var parts: List<Part> = [Part { name: "feed", kind: :feed }]
  for name in ["b1", "b2", "b3", "b4", "aux", "hub"] {
    parts.push(Part { name, kind: :breaker, powered_by: feed, rating: 3000 })
  }

  parts.push(Part { name: "c1", kind: :chiller, powered_by: aux, rating: 3000 })
  parts.push(Part { name: "c2", kind: :chiller, powered_by: b4, rating: 1000 })
  for (name, supply) in [("s1", aux), ("s2", hub), ("s3", aux)] {
    parts.push(Part { name, kind: :switch, powered_by: supply })
  }

  Hall {
    number: 1,
    parts,
    rooms: [Room { name: "left", chillers: [c1, c2] }, Room { name: "right", chillers: [c1] }],
    racks: [
      Rack { name: "a", room: left, breaker: b1, switch: s1, slots: 6 },
      Rack { name: "b", room: left, breaker: b1, switch: s1, slots: 6 },
      Rack { name: "c", room: left, breaker: b2, switch: s2, slots: 6 },
      Rack { name: "d", room: right, breaker: b3, switch: s3, slots: 6 },
      Rack { name: "e", room: right, breaker: b4, switch: s3, slots: 4 },
    ],
    links: [Link { a: s1, b: s2 }, Link { a: s2, b: s3 }],
    services: [Service { name: "shop", size: 4, work: 2400 }],
  }
}

// `racks` is their names, with spaces between.
pub fn place(service: Str, needs: Needs, racks: Str, spare: Text? = none) -> Placement {
  Placement { service, needs, racks: racks.words().map(name => Text(name)), spare }
}

// Failures at one minute. `parts` is their names, with spaces between.
pub fn breaking(parts: Str, at: Minute = 0) -> List<Failure> {
  parts.words().map(part => Failure { part, minute: at })
}

// A placement for an invented hall. Each copy has a rack to itself, and they fill 54 slots.
pub fn spread_out() -> List<Placement> {
  [
    place("checkout", 2, "north-a1 north-b1 east-a1 east-b1 west-a1 west-b1"),
    place("search", 3, "north-a2 north-b2 east-a2 east-b2 west-a2 west-b2"),
    place("photos", 4, "north-a3 north-b3 east-a3 east-b3 west-a3 west-b3"),
  ]
}

// The first placement in README.md, for hall 1.
pub fn first_placement(
  checkout_spare: Text? = none,
  search_spare: Text? = none,
  photos_spare: Text? = none,
) -> List<Placement> {
  [
    place("checkout", 2, "east-a1 east-b1 west-a1", checkout_spare),
    place("search", 2, "north-a2 east-b2 west-b2", search_spare),
    place("photos", 2, "north-a3 east-a3 west-a3", photos_spare),
  ]
}

// For hall 1. No attack that the first night's budget buys takes a service down.
pub fn sturdy_placement() -> List<Placement> {
  [
    place("checkout", 1, "north-b3 north-a3 west-a2 east-a3"),
    place("search", 2, "west-b2 west-a3 east-b1 east-a2 east-b3"),
    place("photos", 2, "east-a1 west-b1 east-b2"),
  ]
}

// Search's copies are on west-switch-1 and east-switch-1. north-switch-2 and east-switch-2 each
// link those, and the way round through west-switch-2 needs north-switch-2 as well.
pub fn hall_1816_placement() -> List<Placement> {
  [
    place("checkout", 3, "east-b3 north-b2 north-b1 east-b2"),
    place("search", 2, "west-a2 east-a2"),
    place("photos", 3, "north-a1 east-a2 north-b3"),
  ]
}

// A budget for failures that were made up without regard to their price.
pub const ample_budget = 99

// Plays a night. Its budget is that of a game's last night, unless another is given.
pub fn night_in(
  hall: Hall,
  placements: [Placement],
  failures: [Failure],
  budget: Int = budgets[2],
) -> Report {
  night.play(hall, placement.deploy(hall, placements), sabotage.buy(hall, failures, budget))
}

// A night in the small hall.
pub fn shop_night(needs: Needs, racks: Str, failures: [Failure]) -> Report {
  night_in(small_hall(), [place("shop", needs, racks)], failures)
}

// A game in which Ann has both seats, and has played a night for each list of failures. She has
// the same placement on each.
pub fn practice_game(
  hall_number: HallNumber,
  placements: [Placement],
  nights: [List<Failure>],
) -> Game {
  ann = Player { id: "ann", name: "Ann" }
  var game = Game { builder: :taken(ann), gremlin: :taken(ann), hall_number }
  for i, failures in nights {
    game.place("ann", i + 1, placements)
    game.sabotage("ann", i + 1, failures)
  }

  game
}
