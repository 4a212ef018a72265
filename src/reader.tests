// Follows a service's copies as a player would, from the placement and the timeline's texts alone.
import ./hall { Hall }
import ./placement { Placement }
import ./timeline { Event, EventId }

pub type Reader {
  service: Text,
  // The racks in which it was last told that the service is running.
  pub readonly group: Set<Text>,
  // Where the latest rebuild reads from.
  source: Text? = none,
  unread: EventId = 0,
}

pub fn Reader.new(placement: Placement) -> Reader {
  Reader { service: placement.service, group: Set.of(placement.racks) }
}

// The racks that the event's text names, in its own order.
pub fn racks_named(hall: Hall, event: Event) -> List<Text> {
  words = event.text.words().map(word => Text(word.cut('.').0.cut(',').0))
  words.filter(word => hall.find_rack(word) is not none)
}

// Reads on to the end of this minute.
pub fn Reader.read_through(edit self, hall: Hall, events: [Event], minute: Int) {
  while events.get(@unread) is some(event) and event.minute <= minute {
    if event.subject == @service { @follow(event.text, racks_named(hall, event)) }
    @unread += 1
  }
}

// Nothing is ever read from a copy, or shifted onto one, that was last said to be lost or cut off.
fn Reader.follow(edit self, text: Str, racks: [Text]) {
  if text.contains(" its copy in ") {
    _ = @group.swap_remove(racks[0])
  } else if text.contains(" regrouped on ") {
    @group.extend(racks)
  } else if text.contains(" rebuild from ") {
    expect @group.has(racks[0])
    @source = racks[0]
  } else if text.contains(" has a new copy in ") {
    expect @source is some(source) and @group.has(source)
    @group.add(racks[0])
  } else if text.contains(" shifted its work onto ") {
    expect Set.of(racks) == @group
  }
}
