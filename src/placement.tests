import ./architect
import ./night
import ./fixtures { place, small_hall, spread_out }

test "a copy is smaller when more of them are needed" {
  for (needs, slots) in [(1, 5), (2, 3), (3, 3), (4, 2)] {
    expect deploy(small_hall(), [place("shop", needs, "a c d b")])[0].copy_slots() == slots
  }
}

test "every service is placed once, in different racks that exist" {
  hall = small_hall()
  shop = place("shop", 1, "a c")
  expect deploy(hall, [shop])[0].racks == [RackId(0), RackId(2)]
  expect deploy(hall, []) fails Refusal { reason: :service_left_out, .. }
  expect deploy(hall, [shop, shop]) fails Refusal { reason: :listed_twice, .. }
  expect deploy(hall, [shop, place("mail", 1, "b")]) fails Refusal { reason: :unknown_name, .. }
  expect deploy(hall, [place("shop", 1, "a z")]) fails Refusal { reason: :unknown_name, .. }
  expect deploy(hall, [place("shop", 1, "a c a")]) fails Refusal { reason: :listed_twice, .. }
  expect deploy(hall, [place("shop", 3, "a c")]) fails Refusal { reason: :too_few_copies, .. }
  expect deploy(hall, [place("shop", 1, "")]) fails Refusal { reason: :too_few_copies, .. }
}

test "a spare is a rack of the hall that has none of the service's copies" {
  hall = small_hall()
  expect deploy(hall, [place("shop", 1, "a c")])[0].spare is none
  expect deploy(hall, [place("shop", 1, "a c", spare: "d")])[0].spare == RackId(3)
  for spare in ["z", "left", "b1", "D", ""] {
    expect deploy(hall, [place("shop", 1, "a c", spare)]) fails Refusal {
      reason: :unknown_name,
      ..,
    }
  }

  expect deploy(hall, [place("shop", 1, "a c", spare: "c")]) fails Refusal {
    reason: :listed_twice,
    message: "c has a copy of shop, so it can't be its spare.",
  }
}

test "a spare needs no room in its rack, and draws no power" {
  // A copy wouldn't fit in e, and one in b would overload b1.
  for spare in ["e", "b"] {
    expect deploy(small_hall(), [place("shop", 1, "a", spare)]).size == 1
  }
}

test "spares use none of the allowance, and do nothing on a calm night" {
  hall = architect.invent(1)
  deployments = deploy(hall, [
    place("checkout", 1, "north-b3 north-a3 west-a2 east-a3", spare: "north-a2"),
    place("search", 2, "west-b2 west-a3 east-b1 east-a2 east-b3", spare: "north-b1"),
    place("photos", 2, "east-a1 west-b1 east-b2 north-a1", spare: "west-a1"),
  ])

  expect deployments.sum(it => it.racks.size * it.copy_slots()) == 60
  expect night.play(hall, deployments, []).events.is_empty()
}

test "services share a rack's slots" {
  var hall = small_hall()
  hall.services.push(Service { name: "mail", size: 2, work: 1200 })
  expect deploy(hall, [place("shop", 2, "a d"), place("mail", 1, "a d")]).size == 2
  expect deploy(hall, [place("shop", 2, "a e"), place("mail", 1, "a e")]) fails Refusal {
    reason: :rack_full,
    message: "e has 4 slots, and its copies would fill 6.",
  }
}

test "a placement that would fail on a calm night is refused" {
  // A lone copy draws 2,900 W. Two on one breaker draw 1,700 W each.
  expect deploy(small_hall(), [place("shop", 1, "a")]).size == 1
  expect deploy(small_hall(), [place("shop", 2, "a b")]).size == 1  // Exactly at the limit.
  expect deploy(small_hall(), [place("shop", 1, "a b")]) fails Refusal {
    reason: :breaker_overloaded,
    message: "b1 would carry 3400 W, and its limit is 3000 W.",
  }

  var hall = small_hall()
  hall.racks[RackId(4)].slots = 6
  expect deploy(hall, [place("shop", 2, "d e")]).size == 1  // Exactly at the limit.
  expect deploy(hall, [place("shop", 1, "d e")]) fails Refusal { reason: :room_too_hot, .. }
}

test "every hall has a legal placement" {
  for number in 1..=9999 {
    expect deploy(architect.invent(number), spread_out()).size == 3
  }
}

test "the copies have to fit the builder's allowance" {
  var hall = architect.invent(1), placements = spread_out()
  for edit rack in hall.racks { rack.slots = 6 }
  placements[0].racks.extend(["north-a2", "east-a2"])
  expect deploy(hall, placements).size == 3
  placements[0].racks.push("west-a2")
  expect deploy(hall, placements) fails Refusal { reason: :over_slot_allowance, .. }
}
