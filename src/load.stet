// How much power copies draw. All of it turns into heat.
import ./hall { Hall, PartId, RackId, RoomId, Service, Slots, Watts }
import ./timeline { EventId }

const idle_watts_per_slot = 100

// What one copy draws. `causes` says why that's more than it drew there on a calm night, if it is.
pub data Draw { rack: RackId, watts: Int, causes: List<EventId> = [] }

pub fn idle_watts(copy_slots: Int) -> Int { copy_slots * idle_watts_per_slot }

// A service's work is shared evenly, so the fewer copies serve it, the more each draws.
pub fn work_watts(service: Service, serving: Int) -> Int {
  require serving >= 1

  service.work.ceil_div(serving)
}

pub fn on_breaker(hall: Hall, draws: [Draw], breaker: PartId) -> List<Draw> {
  draws.filter(draw => hall.racks[draw.rack].breaker == breaker)
}

pub fn in_room(hall: Hall, draws: [Draw], room: RoomId) -> List<Draw> {
  draws.filter(draw => hall.racks[draw.rack].room == room)
}

pub fn total(draws: [Draw]) -> Int { draws.sum(draw => draw.watts) }

pub fn cooling(hall: Hall, chillers: [PartId]) -> Int {
  chillers.sum(chiller => hall.parts[chiller].rating)
}
