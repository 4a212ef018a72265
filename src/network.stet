// Which racks can reach each other.
import ./hall { Hall, PartId, RackId }
import ./plant { Plant, is_cooled, is_working }

// A set of working switches that are linked together, known by the first of them.
pub type Island = PartId

// Each rack's island, or none if the rack lacks power, cooling or a working switch.
pub type Reach = SideTable<RackId, Island?>

// `side` marks some of the parts. It's sealed if no link between working switches crosses its edge.
pub spec fn is_sealed(hall: Hall, works: fn(PartId) -> Bool, side: Set<PartId>) -> Bool {
  every link in hall.links {
    if works(link.a) and works(link.b) { side.has(link.a) == side.has(link.b) }
  }
}

// No path of working switches joins these two.
pub spec fn are_parted(hall: Hall, works: fn(PartId) -> Bool, a: PartId, b: PartId) -> Bool {
  any side: Set<PartId> { is_sealed(hall, works, side) and side.has(a) != side.has(b) }
}

// Just the racks that have power, cooling and a working switch have an island.
spec fn has_the_live_racks(hall: Hall, plant: Plant, reach: Reach) -> Bool {
  reach.items.size == hall.racks.size and every i, rack in hall.racks {
    (reach.items[i] is not none)
      == (is_working(plant, rack.breaker)
        and is_cooled(plant, rack.room)
        and is_working(plant, rack.switch))
  }
}

// However the network is split, a rack is on the same side as its island. So racks that share an
// island have a path between them.
spec fn joins_only_the_linked(hall: Hall, plant: Plant, reach: Reach) -> Bool {
  reach.items.size == hall.racks.size and every side: Set<PartId> {
    if is_sealed(hall, it => is_working(plant, it), side) {
      every i, rack in hall.racks {
        if reach.items[i] is some(island) { side.has(island) == side.has(rack.switch) }
      }
    }
  }
}

// A rack's island is its switch's, and working switches that are linked have the same one. So racks
// that have a path between them share an island.
spec fn joins_all_the_linked(hall: Hall, plant: Plant, reach: Reach, islands: [Island]) -> Bool {
  reach.items.size == hall.racks.size
    and (every i, rack in hall.racks {
      if reach.items[i] is some(island) { islands.get(Int(rack.switch)) == island }
    })
    and every link in hall.links {
      if is_working(plant, link.a) and is_working(plant, link.b) {
        islands.get(Int(link.a)) == islands.get(Int(link.b))
      }
    }
}

// Two racks share an island just when both have power and cooling, and a path of working switches
// joins them.
pub spec fn is_surveyed(hall: Hall, plant: Plant, reach: Reach) -> Bool {
  opaque
  has_the_live_racks(hall, plant, reach)
    and joins_only_the_linked(hall, plant, reach)
    and any islands: List<Island> { joins_all_the_linked(hall, plant, reach, islands) }
}

pub proof fn survey_ignores_strain(hall: Hall, before: Plant, after: Plant, reach: Reach) {
  require is_surveyed(hall, before, reach), after.has_same_stoppages(before)
  claim is_surveyed(hall, after, reach)
}

pub spec fn island_of(reach: Reach, rack: RackId) -> Island? {
  if Int(rack) < reach.items.size { reach.items[Int(rack)] } else { none }
}

// Every rack runs, and can reach every other. This is only for claims, but a test of every hall has
// to run it.
pub fn is_whole(reach: Reach) -> Bool {
  reach.items.all(island => island is not none and island == reach.items[0])
}

pub fn survey(hall: Hall, plant: Plant) -> Reach {
  claim is_surveyed(hall, plant, result)

  islands = find_islands(hall, it => plant.works(it))
  reach = Reach.filled_by(hall.racks, rack => {
    if plant.runs(rack) and plant.works(rack.switch) { islands[rack.switch] } else { none }
  })

  // These are the islands that `is_surveyed` asks for.
  prove joins_all_the_linked(hall, plant, reach, islands.items)
  reach
}

// Each switch's island, given which of them work. One that doesn't is on its own. Each link pulls
// its two ends to the lower of their islands, until they all agree.
fn find_islands(hall: Hall, works: fn(PartId) -> Bool) -> SideTable<PartId, Island> {
  var islands = SideTable<PartId, Island> { items: List.filled_by(hall.parts.size, i => PartId(i)) }
  loop {
    invariant every side: Set<PartId> {
      if is_sealed(hall, works, side) {
        every i, island in islands.items { side.has(island) == side.has(PartId(i)) }
      }
    }

    invariant every i, island in islands.items {
      island == PartId(i) or (works(PartId(i)) and works(island))
    }

    link = hall.links.first_where(it => {
      works(it.a) and works(it.b) and islands[it.a] != islands[it.b]
    }) else return islands

    lower = min(islands[link.a], islands[link.b])
    islands[link.a] = lower
    islands[link.b] = lower
  }
}

// This switch and the others on its island, given which of them work.
pub fn switches_reached(hall: Hall, switch: PartId, works: fn(PartId) -> Bool) -> Set<PartId> {
  claim result.has(switch) and is_sealed(hall, works, result)
  claim every it: PartId {
    if result.has(it) { it == switch or works(it) }
  }

  claim every side: Set<PartId> {
    if is_sealed(hall, works, side) {
      every it: PartId {
        if result.has(it) { side.has(it) == side.has(switch) }
      }
    }
  }

  islands = find_islands(hall, works)
  own = islands[switch]
  var reached = Set<PartId>()
  for i, island in islands.items {
    invariant every it: PartId {
      reached.has(it) == (Int(it) < i and islands.items[Int(it)] == own)
    }

    if island == own { reached.add(PartId(i)) }
  }

  reached
}

// The island that has the most of these racks. In a tie, it's the one with the hall's earliest
// rack.
pub fn main_island(reach: Reach, racks: [RackId]) -> Island? {
  claim result is none or any rack in racks { island_of(reach, rack) == result }
  claim every rack in racks {
    if island_of(reach, rack) is some(island) {
      result is some(largest)
        and racks.count(it => island_of(reach, it) == island)
          <= racks.count(it => island_of(reach, it) == largest)
    }
  }

  reachable = racks.filter(rack => reach[rack] is not none)
  best =
    try reachable.min_by(rack => (-racks.count(other => reach[other] == reach[rack]), Int(rack)))
  reach[best]
}
