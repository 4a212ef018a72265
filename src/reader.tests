// Reads a timeline as a player would, from its texts alone. No other check picks those apart.
import ./hall { Hall }
import ./placement { Placement }
import ./timeline { Event, EventId }

// The racks that the event's text names, in its own order.
pub fn racks_named(hall: Hall, event: Event) -> List<Text> {
  words = event.text.words().map(word => Text(word.cut('.').0.cut(',').0))
  words.filter(word => hall.find_rack(word) is not none)
}

// What an event's text says about a service's copies, with their racks.
pub type News =
  | gone(Text)  // lost or cut off
  | half_built_lost(Text)
  | regrouped(List<Text>)
  | rebuild_began(from: Text, to: Text)
  | rebuilt(Text)
  | shifted(List<Text>)
  | other

// The text has to fit the event's kind, so that a check can't miss an event for its wording.
pub fn news_in(hall: Hall, event: Event) -> News {
  news = news_from(event.text, racks_named(hall, event))
  expect match event.kind {
    :copy_lost | :copy_cut_off => news is :gone(_)
    :rebuild_abandoned => news is :half_built_lost(_) | :other
    :regrouped => news is :regrouped(_)
    :rebuild_started => news is :rebuild_began(_, _)
    :rebuilt => news is :rebuilt(_)
    :load_shifted => news is :shifted(_)
    else => news is :other
  }

  news
}

fn news_from(text: Str, racks: List<Text>) -> News {
  if text.contains(" its copy in ") { return :gone(racks[0]) }
  if text.contains(" its half-built copy in ") { return :half_built_lost(racks[0]) }
  if text.contains(" regrouped on ") { return :regrouped(racks) }
  if text.contains(" rebuild from ") { return :rebuild_began(from: racks[0], to: racks[1]) }
  if text.contains(" has a new copy in ") { return :rebuilt(racks[0]) }
  if text.contains(" shifted its work onto ") { return :shifted(racks) }
  :other
}

// The rack in which a copy was lost or cut off, whether it was whole or half-built.
pub fn News.lost_rack(self) -> Text? {
  if self is :gone(rack) | :half_built_lost(rack) { rack } else { none }
}

// Follows one service's copies, from its placement on.
pub type Reader {
  service: Text,
  // The racks in which it was last told that the service is running.
  pub readonly group: Set<Text>,
  // Where the latest rebuild reads from.
  source: Text? = none,
  unread: EventId = 0,
}

pub fn Reader.new(placement: Placement) -> Reader {
  Reader { service: placement.service, group: Set.of(placement.racks) }
}

// Reads on to the end of this minute.
pub fn Reader.read_through(edit self, hall: Hall, events: [Event], minute: Int) {
  while events.get(@unread) is some(event) and event.minute <= minute {
    if event.subject == @service { @follow(news_in(hall, event)) }
    @unread += 1
  }
}

// Nothing is ever read from a copy, or shifted onto one, that was last said to be lost or cut off.
fn Reader.follow(edit self, news: News) {
  match news {
    :gone(rack) => _ = @group.swap_remove(rack)
    :regrouped(racks) => @group.extend(racks)
    :rebuild_began(from, _) => {
      expect @group.has(from)
      @source = from
    }
    :rebuilt(rack) => {
      expect @source is some(source) and @group.has(source)
      @group.add(rack)
    }
    :shifted(racks) => expect Set.of(racks) == @group
    :half_built_lost(_) | :other => {}
  }
}
