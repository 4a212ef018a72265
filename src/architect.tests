import codec
import sha256

fn expect_sound(hall: Hall) {
  for id: PartId, part in hall.parts {
    if part.powered_by is some(supply) {
      expect supply < id
      expect supply.kind == if part.kind is :breaker { :feed } else { :breaker }
    } else {
      expect part.kind is :feed
    }
  }

  for room in hall.rooms {
    expect Set.of(room.chillers).size == 2
    for chiller in room.chillers { expect chiller.kind is :chiller }
  }

  for rack in hall.racks {
    expect rack.breaker.kind is :breaker and rack.switch.kind is :switch
  }

  for link in hall.links { expect link.a.kind is :switch and link.b.kind is :switch }

  names =
    hall.parts.map(it => it.name) + hall.rooms.map(it => it.name) + hall.racks.map(it => it.name)
  expect Set.of(names).size == 24 + 6 + 18
}

fn building_of(name: Str) -> Str { name.cut('-').0 }

test "every hall is soundly wired, and has a rack or a room that depends on another building" {
  for number in 1..=9999 {
    hall = invent(number)
    expect_sound(hall)
    expect hall.racks.any(
      rack => building_of(hall.parts[rack.breaker].name) != building_of(rack.name)
    )
      or hall.rooms.any(
        room => building_of(hall.parts[room.chillers[1]].name) != building_of(room.name)
      )
  }
}

test "a hall depends on its number alone" {
  expect invent(7) == invent(7) and invent(7).racks != invent(8).racks
}

// If this fails, games that are already saved would find themselves in different halls.
test "the halls are the same as in earlier releases" {
  halls = List.filled_by(100, i => "{invent(1 + i * 100)}").join("\n")
  expect codec.hex(sha256.sha256(halls))
    == "46504d1b8f94bdc3295bb0d717c4d4195f19950c9017f795a4ba8a09b39b3b2d"
}
