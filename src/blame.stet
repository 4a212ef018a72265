// Why a copy is gone, and which switches are to blame if it's cut off. The rule is the same for a
// whole copy and a half-built one.
import ./fleet { Grouping }
import ./hall { Hall, PartId, Rack }
import ./network { Island, are_parted, is_sealed }
import ./plant { Plant, is_working }
import ./timeline { EventId }

// The causes of losing a copy in this rack, or of losing touch with it, in the order that a report
// gives them. `origin` is the event that put the copy there, unless the builder did.
pub fn why_gone(
  hall: Hall,
  plant: Plant,
  rack: Rack,
  origin: EventId?,
  grouping: Grouping,
) -> List<EventId> {
  var causes: List<EventId> = match plant.rack_stoppage(rack) {
    some(stoppage) => [stoppage]
    none => barriers(hall, plant, rack.switch, grouping.main_island)
  }

  if origin is some(event) { causes.push(event) }

  // A regrouping only leaves behind a copy that could still have served.
  if plant.runs(rack) and plant.works(rack.switch) and grouping.regrouping is some(event) {
    causes.push(event)
  }

  causes
}

// The events that cut a switch off from a service's group, which is its own stoppage if it has one.
pub fn barriers(hall: Hall, plant: Plant, switch: PartId, main_island: Island?) -> List<EventId> {
  if not plant.works(switch) { return plant.stoppages([switch]) }
  island = main_island else panic("a copy whose switch works can only be cut off from other copies")
  plant.stoppages(cut_between(hall, plant, switch, island))
}

// These alone would part the two switches, and they wouldn't if any one of them were left out.
spec fn is_minimal_cut(hall: Hall, cut: [PartId], a: PartId, b: PartId) -> Bool {
  are_parted(hall, it => not cut.has(it), a, b) and every spared in cut {
    not are_parted(hall, it => it == spared or not cut.has(it), a, b)
  }
}

// Of the stopped switches around this one's island, those that the main island would reach if no
// others had stopped.
fn cut_between(hall: Hall, plant: Plant, switch: PartId, main_island: Island) -> List<PartId> {
  spec is_cut_off = is_working(plant, switch)
    and is_working(plant, main_island)
    and are_parted(hall, it => is_working(plant, it), switch, main_island)
  claim if is_cut_off {
    is_minimal_cut(hall, result, switch, main_island)
      and every it in result { not is_working(plant, it) }
  }

  near = network.switches_reached(hall, switch, it => plant.works(it))
  around = border(hall, near)
  far = network.switches_reached(hall, main_island, it => not around.has(it))
  facing = border(hall, far)
  cut = around.filter(it => facing.has(it))

  prove if is_cut_off {
    every it in around { not is_working(plant, it) }
  }

  // The cut walls in `far`, which has the main island and not the switch.
  prove if is_cut_off { not near.has(main_island) }
  prove is_sealed(hall, it => not around.has(it), near)
  prove if is_cut_off { not far.has(switch) }
  prove if is_cut_off { is_sealed(hall, it => not cut.has(it), far) }
  prove if is_cut_off { are_parted(hall, it => not cut.has(it), switch, main_island) }

  // Each of its switches is linked to both `near` and `far`, so it would join them.
  prove every spared in cut {
    every side: Set<PartId> {
      if is_cut_off and is_sealed(hall, it => it == spared or not cut.has(it), side) {
        side.has(switch) == side.has(main_island)
      }
    }
  } by {
    prove is_sealed(hall, it => is_working(plant, it), side)
    prove is_sealed(hall, it => not around.has(it), side)
    prove side.has(spared) == side.has(switch)
    prove side.has(spared) == side.has(main_island)
  }

  cut
}

// The switches outside a set that are linked to one inside it.
fn border(hall: Hall, inside: Set<PartId>) -> List<PartId> {
  claim every it: PartId {
    result.has(it)
      == (not inside.has(it) and any link in hall.links {
        (link.a == it and inside.has(link.b)) or (link.b == it and inside.has(link.a))
      })
  }

  var found = List<PartId>()
  for link in hall.links {
    if inside.has(link.a) != inside.has(link.b) {
      found.push_unique(if inside.has(link.a) { link.b } else { link.a })
    }
  }

  found
}
