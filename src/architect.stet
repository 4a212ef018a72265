// Invents halls. Each starts as three tidy buildings, and then some of its cables and pipes are
// swapped, so that racks which look far apart depend on the same things.
import random { Rng }
import ./hall { Hall, HallNumber, Link, Part, PartId, PartKind, Rack, Room, RoomId, Service, Watts }

const buildings: List<Text> = ["north", "east", "west"]
const breakers_per_building = 3
const rooms_per_building = 2  // There are as many chillers, and as many switches.
const racks_per_room = 3

// A saved game has only its hall's number, so a number has to give the same hall in every release.
pub fn invent(number: HallNumber) -> Hall {
  var rng = random.new(number), parts = List<Part>()
  feeds = buildings.map(building => add(edit parts, Part { name: "{building}-feed", kind: :feed }))
  breakers =
    add_row(edit parts, edit rng, :breaker, breakers_per_building, feeds, [2500, 3000, 3500])
  chillers =
    add_row(edit parts, edit rng, :chiller, rooms_per_building, breakers, [3000, 3500, 4000])
  switches = add_row(edit parts, edit rng, :switch, rooms_per_building, breakers, [0])
  rooms = invent_rooms(edit rng, chillers)
  Hall {
    number,
    parts,
    racks: invent_racks(edit rng, rooms, breakers, switches),
    rooms,
    links: invent_links(edit rng, switches),
    services: [
      Service { name: "checkout", size: 4, work: 1200 },
      Service { name: "search", size: 6, work: 1800 },
      Service { name: "photos", size: 8, work: 2400 },
    ],
  }
}

fn add(edit parts: List<Part>, take part: Part) -> PartId {
  parts.push(part)
  PartId(parts.size - 1)
}

// Adds parts of one kind to every building, each with one of the ratings.
fn add_row(
  edit parts: List<Part>,
  edit rng: Rng,
  kind: PartKind,
  per_building: Size,
  supplies: [PartId],
  ratings: [Watts],
) -> List<PartId> {
  var added = List<PartId>()
  for i, supply in wire(edit rng, buildings.size * per_building, supplies, swaps: 2) {
    name = "{buildings[i / per_building]}-{kind.name}-{i % per_building + 1}"
    rating = ratings[rng.below(ratings.size)]
    added.push(add(edit parts, Part { name, kind, powered_by: supply, rating }))
  }

  added
}

// Shares out the supplies among `count` users in order, and then swaps some pairs of them.
fn wire(edit rng: Rng, count: Size, supplies: [PartId], swaps: Size) -> List<PartId> {
  var wired = List.filled_by(count, i => supplies[i * supplies.size / count])
  for _ in 0..swaps { wired.swap(rng.below(count), rng.below(count)) }
  wired
}

// Each room has a chiller of its own, and borrows another room's.
fn invent_rooms(edit rng: Rng, chillers: [PartId]) -> List<Room> {
  var rooms = List<Room>()
  for i, own in chillers {
    borrowed = chillers[(i + rng.between(1, chillers.size - 1)) % chillers.size]
    name = "{buildings[i / rooms_per_building]}-{Char(u8('a' + i % rooms_per_building))}"
    rooms.push(Room { name, chillers: [own, borrowed] })
  }

  rooms
}

fn invent_racks(
  edit rng: Rng,
  rooms: [Room],
  breakers: [PartId],
  switches: [PartId],
) -> List<Rack> {
  count = rooms.size * racks_per_room
  power = wire(edit rng, count, breakers, swaps: 4)
  network = wire(edit rng, count, switches, swaps: 2)
  List.filled_by(count, i => Rack {
    name: "{rooms[i / racks_per_room].name}{i % racks_per_room + 1}",
    room: RoomId(i / racks_per_room),
    breaker: power[i],
    switch: network[i],
    slots: rng.between(5, 8),
  })
}

// A ring with one shortcut across it. Losing one switch doesn't split it, but losing two may.
fn invent_links(edit rng: Rng, switches: [PartId]) -> List<Link> {
  count = switches.size
  var links = List.filled_by(count, i => Link { a: switches[i], b: switches[(i + 1) % count] })
  start = rng.below(count / 2)
  links.push(Link { a: switches[start], b: switches[start + count / 2] })
  links
}
