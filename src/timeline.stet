// What happened during a night, and what caused what.
import json { Json }

pub const night_minutes = 480
pub type Minute = Int where 0 <= it < night_minutes

// An event's position in its timeline.
pub type EventId = Size

pub type EventKind =
  | broken  // by the gremlin
  | lost_power
  | lost_cooling
  | tripped
  | overheated
  | load_shifted
  | copy_lost
  | copy_cut_off
  | rebuild_started
  | rebuild_abandoned
  | rebuilt
  | service_down
  | service_up

pub EventKind is Json

pub fn EventKind.stops_equipment(self) -> Bool {
  self is :broken | :lost_power | :lost_cooling | :tripped | :overheated
}

pub data Event { minute: Minute, kind: EventKind, subject: Text, text: Text, causes: List<EventId> }

// Only the gremlin's failures have no cause, and a cause comes before its effect. So following
// causes from any event has to end at one of those failures.
pub spec fn is_explained(events: [Event]) -> Bool {
  every id, event in events {
    (event.kind is :broken) == event.causes.is_empty()
      and every cause in event.causes { cause < id }
  }
}

pub type Timeline { pub readonly events: List<Event> = [], pub now: Minute = 0 }
  claim is_explained(@events)

pub fn Timeline.new() -> Timeline { Timeline {} }

// Adds an event at the current minute.
pub fn Timeline.record(
  edit self,
  kind: EventKind,
  subject: Str,
  text: Str,
  causes: [EventId],
) -> EventId {
  require (kind is :broken) == causes.is_empty()
  require causes.all(cause => cause < @events.size)

  @events.push(Event { minute: @now, kind, subject, text, causes })
  @events.size - 1
}

// A chain has every cause of each of its events.
pub spec fn is_chain(events: [Event], chain: [EventId]) -> Bool {
  every id in chain {
    id < events.size and every cause in events[id].causes { chain.has(cause) }
  }
}

// So a chain that has any event has one of the gremlin's failures.
pub proof fn chain_leads_back(events: [Event], chain: [EventId], id: EventId) {
  require is_explained(events), is_chain(events, chain), chain.has(id)
  claim any root in chain { events[root].kind is :broken }
  decreases id

  if events[id].causes.first() is some(cause) { chain_leads_back(events, chain, cause) }
}

// Returns these events and all that led to them, earliest first.
pub fn Timeline.chain(self, ends: [EventId]) -> List<EventId> {
  require ends.all(end => end < @events.size)
  claim is_chain(@events, result) and every end in ends { result.has(end) }

  var wanted = Set.of(ends), chain = List<EventId>()
  for id, event in reverse @events {
    invariant every other: EventId {
      chain.has(other) == (wanted.has(other) and id <= other < @events.size)
    }

    invariant every end in ends { wanted.has(end) }
    invariant every done in chain {
      every cause in @events[done].causes { wanted.has(cause) }
    }

    if wanted.has(id) {
      chain.insert(0, id)
      wanted.extend(event.causes)
    }
  }

  chain
}
