// The buildings that a game is played in. Nothing here changes during a game.
import json { Json }

pub type PartId = index of Hall.parts
pub type RoomId = index of Hall.rooms
pub type RackId = index of Hall.racks
pub type ServiceId = index of Hall.services

pub type Watts = Int where 0 <= it <= 1_000_000
pub type Slots = Int where 1 <= it <= 100

pub type PartKind = feed | breaker | chiller | switch
pub PartKind is Json

pub data Part {
  name: Text,
  kind: PartKind,
  // A part is listed after the one that powers it. Only a feed has none.
  powered_by: PartId? = none,
  // What a breaker's racks may draw, or the heat that a chiller takes from each of its rooms.
  rating: Watts = 0,
}

pub data Room { name: Text, chillers: List<PartId> }

pub data Rack { name: Text, room: RoomId, breaker: PartId, switch: PartId, slots: Slots }

// A cable between two switches.
pub data Link { a: PartId, b: PartId }

// `size` is the slots that the service would fill if it ran as one piece, and `work` is the
// power that serving its users takes.
pub data Service { name: Text, size: Slots, work: Watts }

pub const hall_count = 9999
pub type HallNumber = Int where 1 <= it <= hall_count

pub data Hall {
  number: HallNumber,
  parts: List<Part>,
  rooms: List<Room>,
  racks: List<Rack>,
  links: List<Link>,
  services: List<Service>,
}

pub fn Hall.find_rack(self, name: Str) -> RackId? {
  RackId(try @racks.find_where(rack => rack.name == name))
}

pub fn Hall.find_part(self, name: Str) -> PartId? {
  PartId(try @parts.find_where(part => part.name == name))
}

pub fn Hall.rack_ids(self) -> List<RackId> { List.filled_by(@racks.size, i => RackId(i)) }

pub fn Hall.lists_supplies_first(self) -> Bool {
  every i, part in @parts {
    if part.powered_by is some(supply) { Int(supply) < i } else { true }
  }
}
