// The morning's report, which traces each outage back to the gremlin's failures.
import ./fleet { Loss, Outage }
import ./timeline { Event, EventId, Timeline }

// A part or a room, and the copies that were lost because it stopped.
pub data Dependency { name: Text, racks: List<Text> }

pub data Explanation {
  outage: Outage,
  // Between them, these account for each of the outage's losses once. The widest comes first.
  dependencies: List<Dependency>,
  // The losses and everything that led to them, in order.
  chain: List<EventId>,
}

pub data Report { events: List<Event>, explanations: List<Explanation> }

// The minutes that each service was down, added together.
pub fn Report.downtime(self) -> Int { @explanations.sum(it => it.outage.until - it.outage.from) }

pub fn write(timeline: Timeline, outages: [Outage]) -> Report {
  Report { events: timeline.events, explanations: outages.map(outage => explain(timeline, outage)) }
}

fn explain(timeline: Timeline, outage: Outage) -> Explanation {
  chain = timeline.chain(outage.losses.map(loss => loss.event))
  Explanation { outage, dependencies: find_dependencies(timeline, outage.losses, chain), chain }
}

// Keeps taking the stoppage that's behind the most losses left. In a tie it takes the latest, which
// is the nearest to the copies: the breaker that they share, and not the feed above it.
fn find_dependencies(timeline: Timeline, losses: [Loss], chain: [EventId]) -> List<Dependency> {
  stoppages = chain.filter(id => timeline.events[id].kind.stops_equipment())
  var dependencies = List<Dependency>()
  var left = losses.map(loss => (loss.rack, timeline.chain([loss.event])))
  while not left.is_empty() {
    widest = stoppages.max_by(id => (left.count(((_, causes)) => causes.has(id)), id))
      else panic("every chain has one of the gremlin's failures")
    racks = left.filter(((_, causes)) => causes.has(widest)).map(((rack, _)) => rack)
    dependencies.push(Dependency { name: timeline.events[widest].subject, racks })
    left.retain(((_, causes)) => not causes.has(widest))
  }

  dependencies
}
