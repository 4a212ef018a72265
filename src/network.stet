// Which racks can reach each other.
import ./hall { Hall, PartId, RackId, RoomId }
import ./plant { Plant, is_cooled, is_working }
import ./timeline { EventId }

// A set of working switches that are linked together, known by the first of them.
pub type Island = PartId

// Each rack's island, or none if the rack lacks power, cooling or a working switch.
pub type Reach = SideTable<RackId, Island?>

// `side` marks some of the parts. It's sealed if no link between working switches crosses its edge.
spec fn is_sealed(hall: Hall, works: fn(PartId) -> Bool, side: Set<PartId>) -> Bool {
  every link in hall.links {
    if works(link.a) and works(link.b) { side.has(link.a) == side.has(link.b) }
  }
}

// Just the racks that have power, cooling and a working switch have an island.
spec fn has_the_live_racks(hall: Hall, plant: Plant, reach: Reach) -> Bool {
  reach.items.size == hall.racks.size and every i, rack in hall.racks {
    (reach.items[i] is not none)
      == (is_working(plant, rack.breaker)
        and is_cooled(plant, rack.room)
        and is_working(plant, rack.switch))
  }
}

// However the network is split, a rack is on the same side as its island. So racks that share an
// island have a path between them.
spec fn joins_only_the_linked(hall: Hall, plant: Plant, reach: Reach) -> Bool {
  reach.items.size == hall.racks.size and every side: Set<PartId> {
    if is_sealed(hall, it => is_working(plant, it), side) {
      every i, rack in hall.racks {
        if reach.items[i] is some(island) { side.has(island) == side.has(rack.switch) }
      }
    }
  }
}

// A rack's island is its switch's, and working switches that are linked have the same one. So racks
// that have a path between them share an island.
spec fn joins_all_the_linked(hall: Hall, plant: Plant, reach: Reach, islands: [Island]) -> Bool {
  reach.items.size == hall.racks.size
    and (every i, rack in hall.racks {
      if reach.items[i] is some(island) { islands.get(Int(rack.switch)) == island }
    })
    and every link in hall.links {
      if is_working(plant, link.a) and is_working(plant, link.b) {
        islands.get(Int(link.a)) == islands.get(Int(link.b))
      }
    }
}

// Two racks share an island just when both have power and cooling, and a path of working switches
// joins them.
pub spec fn is_surveyed(hall: Hall, plant: Plant, reach: Reach) -> Bool {
  opaque
  has_the_live_racks(hall, plant, reach)
    and joins_only_the_linked(hall, plant, reach)
    and any islands: List<Island> { joins_all_the_linked(hall, plant, reach, islands) }
}

pub proof fn survey_ignores_strain(hall: Hall, before: Plant, after: Plant, reach: Reach) {
  require is_surveyed(hall, before, reach), after.has_same_stoppages(before)
  claim is_surveyed(hall, after, reach)
}

pub spec fn island_of(reach: Reach, rack: RackId) -> Island? {
  if Int(rack) < reach.items.size { reach.items[Int(rack)] } else { none }
}

// Every rack runs, and can reach every other.
pub spec fn is_whole(reach: Reach) -> Bool {
  every island in reach.items { island is not none and island == reach.items[0] }
}

pub fn survey(hall: Hall, plant: Plant) -> Reach {
  claim is_surveyed(hall, plant, result)

  islands = find_islands(hall, plant)
  reach = Reach.filled_by(hall.racks, rack => {
    if plant.runs(rack) and plant.works(rack.switch) { islands[rack.switch] } else { none }
  })

  // These are the islands that `is_surveyed` asks for.
  prove joins_all_the_linked(hall, plant, reach, islands.items)
  reach
}

// Each link pulls its two ends to the lower of their islands, until they all agree.
fn find_islands(hall: Hall, plant: Plant) -> SideTable<PartId, Island> {
  var islands = SideTable<PartId, Island> { items: List.filled_by(hall.parts.size, i => PartId(i)) }
  loop {
    invariant every side: Set<PartId> {
      if is_sealed(hall, it => is_working(plant, it), side) {
        every i, island in islands.items { side.has(island) == side.has(PartId(i)) }
      }
    }

    link = hall.links.first_where(it => {
      plant.works(it.a) and plant.works(it.b) and islands[it.a] != islands[it.b]
    }) else return islands

    lower = min(islands[link.a], islands[link.b])
    islands[link.a] = lower
    islands[link.b] = lower
  }
}

// No path of working switches joins these two.
spec fn are_parted(hall: Hall, works: fn(PartId) -> Bool, a: PartId, b: PartId) -> Bool {
  any side: Set<PartId> { is_sealed(hall, works, side) and side.has(a) != side.has(b) }
}

// These alone would part the two switches, and they wouldn't if any one of them were left out.
spec fn is_minimal_cut(hall: Hall, cut: [PartId], a: PartId, b: PartId) -> Bool {
  are_parted(hall, it => not cut.has(it), a, b) and every spared in cut {
    not are_parted(hall, it => it == spared or not cut.has(it), a, b)
  }
}

// This switch, and the working ones that it can reach.
fn island_around(hall: Hall, switch: PartId, works: fn(PartId) -> Bool) -> Set<PartId> {
  var found = Set.of([switch])
  loop {
    invariant found.has(switch)
    invariant every it: PartId {
      if found.has(it) { it == switch or works(it) }
    }

    invariant every side: Set<PartId> {
      if is_sealed(hall, works, side) {
        every it: PartId {
          if found.has(it) { side.has(it) == side.has(switch) }
        }
      }
    }

    link = hall.links.first_where(it => {
      works(it.a) and works(it.b) and found.has(it.a) != found.has(it.b)
    }) else return found

    found.extend([link.a, link.b])
  }
}

// The switches outside an island that are linked to it.
fn border(hall: Hall, island: Set<PartId>) -> List<PartId> {
  claim every it: PartId {
    result.has(it)
      == (not island.has(it) and any link in hall.links {
        (link.a == it and island.has(link.b)) or (link.b == it and island.has(link.a))
      })
  }

  var found = List<PartId>()
  for link in hall.links {
    if island.has(link.a) != island.has(link.b) {
      found.push_unique(if island.has(link.a) { link.b } else { link.a })
    }
  }

  found
}

// Of the stopped switches around this one's island, those that the group would reach if no others
// had stopped.
fn cut_between(hall: Hall, plant: Plant, switch: PartId, group: Island) -> List<PartId> {
  spec is_cut_off = is_working(plant, switch)
    and is_working(plant, group)
    and are_parted(hall, it => is_working(plant, it), switch, group)
  claim if is_cut_off {
    is_minimal_cut(hall, result, switch, group) and every it in result { not is_working(plant, it) }
  }

  near = island_around(hall, switch, it => plant.works(it))
  around = border(hall, near)
  far = island_around(hall, group, it => not around.has(it))
  facing = border(hall, far)
  cut = around.filter(it => facing.has(it))

  prove if is_cut_off {
    every it in around { not is_working(plant, it) }
  }

  // The cut walls in `far`, which has the group and not the switch.
  prove if is_cut_off { not near.has(group) }
  prove is_sealed(hall, it => not around.has(it), near)
  prove if is_cut_off { not far.has(switch) }
  prove if is_cut_off { is_sealed(hall, it => not cut.has(it), far) }
  prove if is_cut_off { are_parted(hall, it => not cut.has(it), switch, group) }

  // Each of its switches is linked to both `near` and `far`, so it would join them.
  prove every spared in cut {
    every side: Set<PartId> {
      if is_cut_off and is_sealed(hall, it => it == spared or not cut.has(it), side) {
        side.has(switch) == side.has(group)
      }
    }
  } by {
    prove is_sealed(hall, it => is_working(plant, it), side)
    prove is_sealed(hall, it => not around.has(it), side)
    prove side.has(spared) == side.has(switch)
    prove side.has(spared) == side.has(group)
  }

  cut
}

// The events that cut a switch off from a service's group, which is its own stoppage if it has one.
pub fn barriers(hall: Hall, plant: Plant, switch: PartId, group: Island?) -> List<EventId> {
  if not plant.works(switch) { return plant.stoppages([switch]) }
  island = group else panic("a copy whose switch works can only be cut off from other copies")
  plant.stoppages(cut_between(hall, plant, switch, island))
}

// The island that has the most of these racks. In a tie, it's the one with the hall's earliest
// rack.
pub fn main_island(reach: Reach, racks: [RackId]) -> Island? {
  claim result is none or any rack in racks { island_of(reach, rack) == result }
  claim every rack in racks {
    if island_of(reach, rack) is some(island) {
      result is some(largest)
        and racks.count(it => island_of(reach, it) == island)
          <= racks.count(it => island_of(reach, it) == largest)
    }
  }

  reachable = racks.filter(rack => reach[rack] is not none)
  best =
    try reachable.min_by(rack => (-racks.count(other => reach[other] == reach[rack]), Int(rack)))
  reach[best]
}
