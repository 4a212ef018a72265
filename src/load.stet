// How much power copies draw. All of it turns into heat.
import ./hall { Hall, PartId, RackId, RoomId, Service, Slots, Watts }

const idle_watts_per_slot = 100
const work_watts_per_size = 600

// What one copy draws.
pub data Draw { rack: RackId, watts: Int }

pub fn idle_watts(copy_slots: Int) -> Int { copy_slots * idle_watts_per_slot }

// A service's work is shared evenly, so the fewer copies serve it, the more each draws.
pub fn work_watts(service: Service, serving: Int) -> Int {
  require serving >= 1

  (service.size * work_watts_per_size).ceil_div(serving)
}

pub fn on_breaker(hall: Hall, draws: [Draw], breaker: PartId) -> Int {
  draws.sum(draw => if hall.racks[draw.rack].breaker == breaker { draw.watts } else { 0 })
}

pub fn in_room(hall: Hall, draws: [Draw], room: RoomId) -> Int {
  draws.sum(draw => if hall.racks[draw.rack].room == room { draw.watts } else { 0 })
}

pub fn cooling(hall: Hall, chillers: [PartId]) -> Int {
  chillers.sum(chiller => hall.parts[chiller].rating)
}
