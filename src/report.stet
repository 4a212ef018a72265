// The morning's report, which traces each outage back to the gremlin's failures.
import ./outage_log { Loss, Outage, total_minutes }
import ./timeline {
  Event, EventId, EventKind, Timeline, chain_leads_back, is_chain, is_in_order, leads_on,
}

// A part or a room, and the copies that were lost because it stopped.
pub data Dependency { name: Text, racks: List<Text> }

pub data Explanation {
  outage: Outage,
  // Between them, these list each rack that had a loss once. The widest comes first.
  dependencies: List<Dependency>,
  // The losses and everything that led to them, in order.
  chain: List<EventId>,
}

pub data Report { events: List<Event>, explanations: List<Explanation> }

// The minutes that each service was down, added together.
pub fn Report.downtime(self) -> Int {
  claim result == total_minutes(@explanations.map(it => it.outage))

  @explanations.sum(it => it.outage.until - it.outage.from)
}

pub fn Report.downtime_of(self, service: Str) -> Int {
  @explanations.sum(it => if it.outage.service == service {
    it.outage.until - it.outage.from
  } else {
    0
  })
}

// The chain has each of the outage's losses, every cause of each event in it, and a failure that
// the gremlin chose.
pub spec fn leads_back(events: [Event], explanation: Explanation) -> Bool {
  chain = explanation.chain
  is_chain(events, chain)
    and (every loss in explanation.outage.losses { chain.has(loss.event) })
    and any root in chain { events[root].kind is :broken }
}

// Each event in the chain is one of the outage's losses, or a cause of another in the chain. Causes
// come before their effects, so each leads on to a loss.
pub spec fn has_nothing_else(events: [Event], explanation: Explanation) -> Bool {
  chain = explanation.chain
  is_in_order(chain) and every id in chain {
    explanation.outage.losses.any(loss => loss.event == id) or leads_on(events, chain, id)
  }
}

spec fn times_listed(dependencies: [Dependency], rack: Text) -> Int {
  dependencies.sum(it => it.racks.count(listed => listed == rack))
}

// The dependencies list each rack in which the outage lost a copy exactly once, and no other rack.
pub spec fn lists_racks_once(dependencies: [Dependency], losses: [Loss]) -> Bool {
  every rack: Text {
    times_listed(dependencies, rack) == if losses.any(loss => loss.rack == rack) { 1 } else { 0 }
  }
}

pub fn write(timeline: Timeline, outages: [Outage]) -> Report {
  claim result.events == timeline.events and result.explanations.map(it => it.outage) == outages
  claim every it in result.explanations { leads_back(result.events, it) }
  claim every it in result.explanations { has_nothing_else(result.events, it) }
  claim every it in result.explanations { lists_racks_once(it.dependencies, it.outage.losses) }

  Report { events: timeline.events, explanations: outages.map(outage => explain(timeline, outage)) }
}

fn explain(timeline: Timeline, outage: Outage) -> Explanation {
  require not outage.losses.is_empty()
  claim result.outage == outage and leads_back(timeline.events, result)
  claim has_nothing_else(timeline.events, result)
  claim lists_racks_once(result.dependencies, outage.losses)

  chain = timeline.chain(outage.losses.map(loss => loss.event))
  proof chain_leads_back(timeline.events, chain, outage.losses[0].event)
  dependencies = find_dependencies(timeline, earliest_in_each_rack(outage.losses))
  Explanation { outage, dependencies, chain }
}

// A rack can have several losses, as when its copy is cut off and then loses its power. An outage
// has them in the order that they happened.
fn earliest_in_each_rack(losses: [Loss]) -> List<Loss> {
  claim every rack: Text {
    result.count(it => it.rack == rack) == if losses.any(it => it.rack == rack) { 1 } else { 0 }
  }

  claim every loss in result { losses.first_where(it => it.rack == loss.rack) == loss }

  var earliest = List<Loss>()
  for loss in losses {
    if not earliest.any(it => it.rack == loss.rack) { earliest.push(loss) }
  }

  earliest
}

// Keeps taking the stoppage that's behind the most losses left.
fn find_dependencies(timeline: Timeline, losses: [Loss]) -> List<Dependency> {
  claim every rack: Text {
    times_listed(result, rack) == losses.count(it => it.rack == rack)
  }

  var dependencies = List<Dependency>()
  var left = losses.map(loss => (loss.rack, stoppages_behind(timeline, loss)))
  while not left.is_empty() {
    invariant every rack: Text {
      times_listed(dependencies, rack) + left.count(it => it.0 == rack)
        == losses.count(it => it.rack == rack)
    }

    widest = widest_stoppage(left)
    racks = left.filter(((_, causes)) => causes.has(widest)).map(((rack, _)) => rack)
    proof splits_racks(left, widest)
    dependencies.push(Dependency { name: timeline.events[widest].subject, racks })
    left.retain(((_, causes)) => not causes.has(widest))
  }

  dependencies
}

spec fn width(left: [(Text, List<EventId>)], stoppage: EventId) -> Int {
  left.count(it => it.1.has(stoppage))
}

// `left` has each rack with the stoppages behind it. In a tie this takes the latest, which is the
// nearer to the copies if one led to the other: the breaker that they share, and not its feed.
fn widest_stoppage(left: [(Text, List<EventId>)]) -> EventId {
  claim width(left, result) > 0
  claim every other: EventId {
    width(left, other) < width(left, result)
      or (width(left, other) == width(left, result) and other <= result)
  }

  stoppages = left.flat_map(((_, causes)) => causes)
  prove every id: EventId { stoppages.has(id) == (width(left, id) > 0) }
  stoppages.max_by(id => (left.count(((_, causes)) => causes.has(id)), id))
    else panic("a copy is only lost because something stopped")
}

// A stoppage is either behind a rack or not, so taking it drops no rack and repeats none.
proof fn splits_racks(left: [(Text, List<EventId>)], stoppage: EventId) {
  claim every rack: Text {
    left.filter(it => it.1.has(stoppage)).map(it => it.0).count(it => it == rack)
        + left.filter(it => not it.1.has(stoppage)).count(it => it.0 == rack)
      == left.count(it => it.0 == rack)
  }
}

// The stoppages that a lost copy depended on. That's fewer than its chain has, since what only
// explains why a copy was in its rack, or why its service left it, isn't something that it depended
// on there.
fn stoppages_behind(timeline: Timeline, loss: Loss) -> List<EventId> {
  var found = Set.of([loss.event])
  for id, event in reverse timeline.events {
    if found.has(id) {
      found.extend(
        event.causes.filter(it => not only_explains(timeline.events[it].kind, event.kind))
      )
    }
  }

  found.keys().filter(id => timeline.events[id].kind.stops_equipment())
}

// Whether a cause only says how the copy that was lost came to be there, or to be left behind.
table only_explains(cause: EventKind, effect: EventKind) -> Bool {
  :rebuilt         | :copy_lost or :copy_cut_off => true
  :rebuild_started | :rebuild_abandoned          => true
  :regrouped       | _                           => true
  _                | _                           => false
}
