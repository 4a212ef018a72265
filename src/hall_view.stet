// A hall as its players see it, with names in place of ids.
import json { Json }
import ./hall { Hall, Part, PartKind, Service }
import ./sabotage

data PartView {
  name: Text,
  kind: PartKind,
  powered_by: Text?,
  price: Int?,
  limit_watts: Int?,
  cooling_watts: Int?,
}

data RoomView { name: Text, chillers: List<Text> }
data RackView { name: Text, room: Text, breaker: Text, switch: Text, slots: Int }
data ServiceView { name: Text, size: Int, work_watts: Int }

pub data HallView {
  number: Int,
  services: List<ServiceView>,
  racks: List<RackView>,
  rooms: List<RoomView>,
  parts: List<PartView>,
  links: List<(Text, Text)>,
}

pub HallView is Json

pub fn of(hall: Hall) -> HallView {
  HallView {
    number: hall.number,
    services: hall.services.map(service => ServiceView {
      name: service.name,
      size: service.size,
      work_watts: service.work,
    }),
    racks: hall.racks.map(rack => RackView {
      name: rack.name,
      room: rack.room.name,
      breaker: rack.breaker.name,
      switch: rack.switch.name,
      slots: rack.slots,
    }),
    rooms: hall.rooms.map(room => RoomView {
      name: room.name,
      chillers: room.chillers.map(id => id.name),
    }),
    parts: hall.parts.map(part => of_part(hall, part)),
    links: hall.links.map(link => (link.a.name, link.b.name)),
  }
}

fn of_part(hall: Hall, part: Part) -> PartView {
  PartView {
    name: part.name,
    kind: part.kind,
    powered_by: part.powered_by.map(id => hall.parts[id].name),
    price: sabotage.price(part.kind),
    limit_watts: if part.kind is :breaker { part.rating } else { none },
    cooling_watts: if part.kind is :chiller { part.rating } else { none },
  }
}
