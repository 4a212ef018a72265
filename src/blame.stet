// Why a copy is gone. The rule is the same for a whole copy and a half-built one.
import ./fleet { Grouping }
import ./hall { Hall, Rack }
import ./network
import ./plant { Plant }
import ./timeline { EventId }

// The causes of losing a copy in this rack, or of losing touch with it, in the order that a report
// gives them. `origin` is the event that put the copy there, unless the builder did.
pub fn why_gone(
  hall: Hall,
  plant: Plant,
  rack: Rack,
  origin: EventId?,
  grouping: Grouping,
) -> List<EventId> {
  var causes: List<EventId> = match plant.rack_stoppage(rack) {
    some(stoppage) => [stoppage]
    none => network.barriers(hall, plant, rack.switch, grouping.main_island)
  }

  if origin is some(event) { causes.push(event) }

  // A regrouping only leaves behind a copy that could still have served.
  if plant.runs(rack) and plant.works(rack.switch) and grouping.regrouping is some(event) {
    causes.push(event)
  }

  causes
}
