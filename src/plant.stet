// The state of the hall's equipment during a night. Nothing is repaired before morning.
import ./hall { Hall, PartId, Rack, RackId, RoomId }
import ./timeline { EventId, Timeline }

pub data Condition {
  // The event that put it out of action, or none while it works.
  stopped_by: EventId? = none,
}

pub data Plant { parts: SideTable<PartId, Condition>, rooms: SideTable<RoomId, Condition> }

pub fn Plant.new(hall: Hall) -> Plant {
  Plant {
    parts: SideTable<PartId, Condition>.filled(hall.parts, Condition {}),
    rooms: SideTable<RoomId, Condition>.filled(hall.rooms, Condition {}),
  }
}

pub fn Plant.works(self, part: PartId) -> Bool { @parts[part].stopped_by is none }

// Whether a rack has power and cooling.
pub fn Plant.runs(self, rack: Rack) -> Bool {
  @works(rack.breaker) and @rooms[rack.room].stopped_by is none
}

// The events that stopped any of these parts.
pub fn Plant.stoppages(self, parts: [PartId]) -> List<EventId> {
  parts.filter_map(part => @parts[part].stopped_by)
}

// Why a rack can't run. It's empty while the rack has power and cooling.
pub fn Plant.rack_stoppages(self, hall: Hall, id: RackId) -> List<EventId> {
  rack = hall.racks[id]
  [@parts[rack.breaker].stopped_by, @rooms[rack.room].stopped_by].filter_map(event => event)
}

pub fn Plant.break_part(edit self, hall: Hall, part: PartId, edit timeline: Timeline) {
  name = hall.parts[part].name
  if @works(part) {
    @parts[part].stopped_by = timeline.record(:broken, name, "The gremlin broke {name}.", [])
  } else {
    _ = timeline.record(:broken, name, "The gremlin broke {name}, which had already stopped.", [])
  }
}

// Stops everything that depends on something that has stopped.
pub fn Plant.spread(edit self, hall: Hall, edit timeline: Timeline) {
  // One pass is enough, since a part is listed after the one that powers it.
  for id: PartId, part in hall.parts {
    if not @works(id) { continue }
    if part.powered_by is some(supply) and @parts[supply].stopped_by is some(cause) {
      text = "{part.name} lost its power from {hall.parts[supply].name}."
      @parts[id].stopped_by = timeline.record(:lost_power, part.name, text, [cause])
    }
  }

  for id: RoomId, room in hall.rooms {
    if @rooms[id].stopped_by is not none { continue }
    if not room.chillers.any(chiller => @works(chiller)) {
      text = "Room {room.name} shut down, with no chiller running."
      @rooms[id].stopped_by =
        timeline.record(:lost_cooling, room.name, text, @stoppages(room.chillers))
    }
  }
}
