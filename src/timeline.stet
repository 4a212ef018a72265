// What happened during a night, and what caused what.
import json { Json }

pub const night_minutes = 480
pub type Minute = Int where 0 <= it < night_minutes

// An event's position in its timeline.
pub type EventId = Size

pub type EventKind =
  | broken  // by the gremlin
  | lost_power
  | lost_cooling
  | tripped
  | overheated
  | load_shifted
  | copy_lost
  | copy_cut_off
  | rebuild_started
  | rebuild_abandoned
  | rebuilt
  | service_down
  | service_up
  | regrouped  // on copies that were cut off

pub EventKind is Json

pub fn EventKind.stops_equipment(self) -> Bool {
  self is :broken | :lost_power | :lost_cooling | :tripped | :overheated
}

pub data Event { minute: Minute, kind: EventKind, subject: Text, text: Text, causes: List<EventId> }

// Only the gremlin's failures have no cause, and a cause comes before its effect. So following
// causes from any event has to end at one of those failures.
pub spec fn is_explained(events: [Event]) -> Bool {
  every id, event in events {
    (event.kind is :broken) == event.causes.is_empty()
      and every cause in event.causes { cause < id }
  }
}

pub type Timeline { pub readonly events: List<Event> = [], pub now: Minute = 0 }
  claim is_explained(@events)

pub fn Timeline.new() -> Timeline { Timeline {} }

// The events in which the gremlin broke something.
pub spec fn Timeline.breakages(self) -> [Event] { @events.filter(it => it.kind is :broken) }

// Adds an event at the current minute.
pub fn Timeline.record(
  edit self,
  kind: EventKind,
  subject: Str,
  text: Str,
  causes: [EventId],
) -> EventId {
  require (kind is :broken) == causes.is_empty()
  require causes.all(cause => cause < @events.size)
  claim if kind is not :broken { @breakages() == (old self).breakages() }

  @events.push(Event { minute: @now, kind, subject, text, causes })
  @events.size - 1
}

// A chain has every cause of each of its events.
pub spec fn is_chain(events: [Event], chain: [EventId]) -> Bool {
  every id in chain {
    id < events.size and every cause in events[id].causes { chain.has(cause) }
  }
}

// So a chain that has any event has one of the gremlin's failures.
pub proof fn chain_leads_back(events: [Event], chain: [EventId], id: EventId) {
  require is_explained(events), is_chain(events, chain), chain.has(id)
  claim any root in chain { events[root].kind is :broken }
  decreases id

  if events[id].causes.first() is some(cause) { chain_leads_back(events, chain, cause) }
}

// Whether the event is a cause of another in the chain.
pub spec fn leads_on(events: [Event], chain: [EventId], id: EventId) -> Bool {
  any effect in chain { effect < events.size and events[effect].causes.has(id) }
}

// Earliest first, and none twice.
pub spec fn is_in_order(chain: [EventId]) -> Bool {
  every i in 1..chain.size { chain[i - 1] < chain[i] }
}

// Returns these events and all that led to them, earliest first.
pub fn Timeline.chain(self, ends: [EventId]) -> List<EventId> {
  require ends.all(end => end < @events.size)
  claim is_chain(@events, result) and every end in ends { result.has(end) }
  claim every id in result { ends.has(id) or leads_on(@events, result, id) }
  claim is_in_order(result)

  var wanted = Set.of(ends), chain = List<EventId>()
  for id, event in reverse @events {
    invariant every other: EventId {
      chain.has(other) == (wanted.has(other) and id <= other < @events.size)
    }

    invariant every end in ends { wanted.has(end) }
    invariant every other: EventId {
      if wanted.has(other) { ends.has(other) or leads_on(@events, chain, other) }
    }

    invariant every done in chain {
      every cause in @events[done].causes { wanted.has(cause) }
    }

    if wanted.has(id) {
      chain.insert(0, id)
      wanted.extend(event.causes)
    }
  }

  chain
}
