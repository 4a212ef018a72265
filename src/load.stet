// How much power copies draw. All of it turns into heat.
import ./hall { Hall, PartId, RackId, RoomId, Service, Slots, Watts }
import ./timeline { EventId }

const idle_watts_per_slot = 100

// What one copy draws. `causes` says why that's more than it drew there on a calm night, if it is.
pub data Draw { rack: RackId, watts: Int, causes: List<EventId> = [] }

pub fn idle_watts(copy_slots: Int) -> Int { copy_slots * idle_watts_per_slot }

// A service's work is shared evenly, so the fewer copies serve it, the more each draws.
pub fn work_watts(service: Service, serving: Int) -> Int {
  require serving >= 1

  service.work.ceil_div(serving)
}

pub fn on_breaker(hall: Hall, draws: [Draw], breaker: PartId) -> List<Draw> {
  draws.filter(draw => hall.racks[draw.rack].breaker == breaker)
}

pub fn in_room(hall: Hall, draws: [Draw], room: RoomId) -> List<Draw> {
  draws.filter(draw => hall.racks[draw.rack].room == room)
}

pub fn total(draws: [Draw]) -> Int { draws.sum(draw => draw.watts) }

pub fn cooling(hall: Hall, chillers: [PartId]) -> Int {
  chillers.sum(chiller => hall.parts[chiller].rating)
}

spec fn watts_on(hall: Hall, draws: [Draw], breaker: PartId) -> Int {
  draws.filter(it => hall.racks.get(Int(it.rack))?.breaker == breaker).sum(it => it.watts)
}

spec fn heat_in(hall: Hall, draws: [Draw], room: RoomId) -> Int {
  draws.filter(it => hall.racks.get(Int(it.rack))?.room == room).sum(it => it.watts)
}

// No breaker carries more than its limit, and no room makes more heat than all its chillers take.
pub spec fn is_bearable(hall: Hall, draws: [Draw]) -> Bool {
  (every id: PartId {
    if hall.parts.get(Int(id)) is some(part) { watts_on(hall, draws, id) <= part.rating }
  })
    and every id: RoomId {
      if hall.rooms.get(Int(id)) is some(room) {
        heat_in(hall, draws, id) <= room.chillers.sum(it => hall.parts.get(Int(it))?.rating else 0)
      }
    }
}
