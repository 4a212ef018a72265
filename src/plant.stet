// The state of the hall's equipment during a night. Nothing is repaired before morning.
import ./hall { Hall, Part, PartId, Rack, RoomId }
import ./load { Draw }
import ./timeline { EventId, Timeline }

// The strain, in watt-minutes, at which a breaker trips and a room overheats.
const breaker_tolerance = 5_000
const room_tolerance = 20_000

// Of a part or a room.
pub data Condition {
  // The event that put it out of action, or none while it works.
  stopped_by: EventId? = none,
  // This grows each minute by the watts that it can't handle, and shrinks by those it has to spare.
  strain: Size = 0,
  // What each minute adds to the strain, until the load or the capacity changes.
  drift: Int = 0,
  // The events behind that strain.
  strained_by: List<EventId> = [],
}

// `shortfalls` is why the capacity is less than on a calm night, if it is.
fn Condition.bear(edit self, draws: [Draw], capacity: Int, shortfalls: [EventId] = []) {
  if @stopped_by is not none { return }
  excess = load.total(draws) - capacity
  @drift = max(excess, -@strain)
  @bear_again()
  if excess > 0 {
    for cause in shortfalls + draws.flat_map(draw => draw.causes) {
      @strained_by.push_unique(cause)
    }
  }
}

fn Condition.bear_again(edit self) {
  if @stopped_by is not none { return }
  @strain = max(@strain + @drift, 0)
  if @strain == 0 { @strained_by.clear() }
}

pub data Plant { parts: SideTable<PartId, Condition>, rooms: SideTable<RoomId, Condition> }

pub fn Plant.new(hall: Hall) -> Plant {
  claim result.is_pristine()
  claim result.parts.items.size == hall.parts.size and result.rooms.items.size == hall.rooms.size

  Plant {
    parts: SideTable<PartId, Condition>.filled(hall.parts, Condition {}),
    rooms: SideTable<RoomId, Condition>.filled(hall.rooms, Condition {}),
  }
}

pub spec fn is_working(plant: Plant, part: PartId) -> Bool {
  plant.parts.items.get(Int(part)) is some(condition) and condition.stopped_by is none
}

pub spec fn is_cooled(plant: Plant, room: RoomId) -> Bool {
  plant.rooms.items.get(Int(room)) is some(condition) and condition.stopped_by is none
}

// Nothing has stopped, and nothing is strained.
pub spec fn Plant.is_pristine(self) -> Bool {
  every condition in @parts.items + @rooms.items { condition == Condition {} }
}

pub fn Plant.works(self, part: PartId) -> Bool { @parts[part].stopped_by is none }

// Whether a rack has power and cooling.
pub fn Plant.runs(self, rack: Rack) -> Bool {
  @works(rack.breaker) and @rooms[rack.room].stopped_by is none
}

// The events that stopped any of these parts.
pub fn Plant.stoppages(self, parts: [PartId]) -> List<EventId> {
  parts.filter_map(part => @parts[part].stopped_by)
}

// Why a rack can't run, or none while it can. Cooling is beside the point for a rack without power.
pub fn Plant.rack_stoppage(self, rack: Rack) -> EventId? {
  @parts[rack.breaker].stopped_by else @rooms[rack.room].stopped_by
}

pub fn Plant.break_part(edit self, hall: Hall, part: PartId, edit timeline: Timeline) {
  claim timeline.breakages().last() is some(event)
    and timeline.breakages() == (old timeline).breakages() + [event]
    and hall.parts.get(Int(part))?.name == event.subject
    and event.minute == timeline.now

  // That part stops, and nothing else changes.
  claim every id: PartId {
    is_working(self, id) == (is_working(old self, id) and id != part)
      and is_tripping(self, id) == is_tripping(old self, id)
  }

  claim @rooms == old @rooms

  name = hall.parts[part].name
  if @works(part) {
    @parts[part].stopped_by = timeline.record(:broken, name, "The gremlin broke {name}.", [])
  } else {
    _ = timeline.record(:broken, name, "The gremlin broke {name}, which had already stopped.", [])
  }
}

pub spec fn Plant.has_same_stoppages(self, other: Plant) -> Bool {
  @parts.items.size == other.parts.items.size
    and @rooms.items.size == other.rooms.items.size
    and (every i, part in @parts.items { part.stopped_by == other.parts.items[i].stopped_by })
    and every i, room in @rooms.items { room.stopped_by == other.rooms.items[i].stopped_by }
}

// Runs the breakers and the rooms for one minute under this load.
pub fn Plant.bear(edit self, hall: Hall, draws: [Draw]) {
  claim @has_same_stoppages(old self)
  claim if (old self).is_pristine() and load.is_bearable(hall, draws) { self == old self }

  for id: PartId, part in hall.parts {
    if part.kind is :breaker {
      @parts[id].bear(load.on_breaker(hall, draws, id), part.rating)
    }
  }

  for id: RoomId, room in hall.rooms {
    cooling = load.cooling(hall, room.chillers.filter(chiller => @works(chiller)))
    @rooms[id].bear(load.in_room(hall, draws, id), cooling, @stoppages(room.chillers))
  }
}

// Runs them for another minute under the same load. Nothing may have stopped since.
pub fn Plant.bear_again(edit self) {
  claim @has_same_stoppages(old self)
  claim if (old self).is_pristine() { self == old self }

  for edit part in @parts.items { part.bear_again() }
  for edit room in @rooms.items { room.bear_again() }
}

pub spec fn is_tripping(plant: Plant, part: PartId) -> Bool {
  plant.parts.items.get(Int(part)) is some(condition) and condition.strain >= 5_000
}

pub spec fn is_overheating(plant: Plant, room: RoomId) -> Bool {
  plant.rooms.items.get(Int(room)) is some(condition) and condition.strain >= 20_000
}

pub spec fn has_power(plant: Plant, part: Part) -> Bool {
  if part.powered_by is some(supply) { is_working(plant, supply) } else { true }
}

// A part keeps working unless it has tripped, or has no power.
spec fn parts_follow_the_rules(hall: Hall, before: Plant, after: Plant) -> Bool {
  every id: PartId {
    if hall.parts.get(Int(id)) is some(part) {
      is_working(after, id)
        == (is_working(before, id) and not is_tripping(before, id) and has_power(after, part))
    }
  }
}

// A room keeps running unless it has overheated, or has no working chiller.
pub spec fn rooms_follow_the_rules(hall: Hall, before: Plant, after: Plant) -> Bool {
  every id: RoomId {
    if hall.rooms.get(Int(id)) is some(room) {
      is_cooled(after, id)
        == (is_cooled(before, id)
          and not is_overheating(before, id)
          and room.chillers.any(it => is_working(after, it)))
    }
  }
}

// Stops everything that has been strained too far, or depends on something that has stopped.
pub fn Plant.spread(edit self, hall: Hall, edit timeline: Timeline) {
  claim timeline.breakages() == (old timeline).breakages()
  claim if (old self).is_pristine() and hall.rooms.all(room => not room.chillers.is_empty()) {
    self == old self and Timeline.record never called
  }

  claim if hall.lists_supplies_first() { parts_follow_the_rules(hall, old self, self) }
  claim rooms_follow_the_rules(hall, old self, self)

  // Nothing stops without an event.
  claim timeline.events.size > (old timeline).events.size
    or (timeline.events.size == (old timeline).events.size and self == old self)

  @stop_parts(hall, edit timeline)
  @stop_rooms(hall, edit timeline)
}

fn Plant.stop_parts(edit self, hall: Hall, edit timeline: Timeline) {
  claim timeline.breakages() == (old timeline).breakages()
  claim if hall.lists_supplies_first() { parts_follow_the_rules(hall, old self, self) }

  // One pass is enough, since a part is listed after the one that powers it.
  for id: PartId, part in hall.parts {
    invariant every other: PartId {
      is_tripping(self, other) == is_tripping(old self, other)
        and (Int(other) < id or is_working(self, other) == is_working(old self, other))
    }

    invariant every other: PartId {
      if hall.lists_supplies_first()
          and Int(other) < id
          and hall.parts.get(Int(other)) is some(done) {
        is_working(self, other)
          == (is_working(old self, other)
            and not is_tripping(old self, other)
            and has_power(self, done))
      }
    }

    if not @works(id) { continue }
    if part.powered_by is some(supply) and @parts[supply].stopped_by is some(cause) {
      text = "{part.name} lost its power from {hall.parts[supply].name}."
      @parts[id].stopped_by = timeline.record(:lost_power, part.name, text, [cause])
    } else if @parts[id].strain >= breaker_tolerance {
      text = "{part.name} tripped, after carrying more than its {part.rating} W."
      @parts[id].stopped_by = timeline.record(:tripped, part.name, text, @parts[id].strained_by)
    }
  }
}

fn Plant.stop_rooms(edit self, hall: Hall, edit timeline: Timeline) {
  claim timeline.breakages() == (old timeline).breakages()
  claim rooms_follow_the_rules(hall, old self, self)

  for id: RoomId, room in hall.rooms {
    invariant every other: RoomId {
      is_overheating(self, other) == is_overheating(old self, other)
        and (Int(other) < id or is_cooled(self, other) == is_cooled(old self, other))
    }

    invariant every other: RoomId {
      if Int(other) < id and hall.rooms.get(Int(other)) is some(done) {
        is_cooled(self, other)
          == (is_cooled(old self, other)
            and not is_overheating(old self, other)
            and done.chillers.any(it => is_working(self, it)))
      }
    }

    if @rooms[id].stopped_by is not none { continue }
    if not room.chillers.any(chiller => @works(chiller)) {
      text = "Room {room.name} shut down, with no chiller running."
      @rooms[id].stopped_by =
        timeline.record(:lost_cooling, room.name, text, @stoppages(room.chillers))
    } else if @rooms[id].strain >= room_tolerance {
      text = "Room {room.name} overheated and shut down."
      @rooms[id].stopped_by = timeline.record(:overheated, room.name, text, @rooms[id].strained_by)
    }
  }
}
