// Checks any night against the model, the witness and the reader, and checks that its report
// explains its outages.
import ./fixtures { ample_budget, night_in }
import ./hall { Hall }
import ./model { World }
import ./placement { Placement }
import ./reader { Reader, news_in }
import ./report { Dependency, Explanation, Report }
import ./sabotage { Failure }
import ./timeline { Event, EventId }
import ./witness { Witness }

// Plays a night, checks it and returns its report. The placements have to be in the hall's order.
pub fn check_night(hall: Hall, placements: [Placement], failures: [Failure]) -> Report {
  expect night_in(hall, placements, []).events.is_empty()

  morning = night_in(hall, placements, failures, ample_budget)
  var seen = Witness(placements, failures), readers = placements.map(it => Reader(it))
  expected = model.minutes_down(hall, placements, failures, (minute, world) => {
    seen.watch(minute, world)
    for event in morning.events {
      if event.minute == minute { expect_switches_to_blame(world, morning, event) }
    }

    // A player can tell which copies each service is running on.
    for i, edit reader in readers {
      reader.read_through(hall, morning.events, minute)
      expect reader.group == Set.of(world.services[i].serving)
    }
  })

  expect hall.services.map(service => morning.minutes_down(service.name)) == expected
  expect morning.downtime() == expected.sum(minutes => minutes.size)
  seen.expect_true(hall, morning)
  expect_explained(morning, failures)
  expect_losses_told(hall, morning)
  origins = morning.origins(hall, placements)
  expect_fair_blame(hall, morning, origins)
  expect_origins_told(morning, origins)
  morning
}

fn Report.minutes_down(self, service: Str) -> List<Int> {
  outages = @explanations.map(it => it.outage).filter(it => it.service == service)
  outages.flat_map(it => List.filled_by(it.until - it.from, i => it.from + i))
}

fn expect_explained(morning: Report, failures: [Failure]) {
  for Explanation { outage, dependencies, chain } in morning.explanations {
    expect not outage.losses.is_empty() and outage.losses.all(loss => chain.has(loss.event))
    for id in chain {
      event = morning.events[id]
      expect event.causes.all(
        cause => chain.has(cause) and morning.events[cause].minute <= event.minute
      )
      if event.causes.is_empty() {
        expect failures.has(Failure { part: event.subject, minute: event.minute })
      }
    }

    expect dependencies.flat_map(it => it.racks).sorted()
      == Set.of(outage.losses.map(it => it.rack)).keys().sorted()
    for it in dependencies {
      expect chain.any(id => morning.events[id].subject == it.name)
    }
  }
}

// Follows the copies through the timeline's texts, as a player would. For each event that loses a
// copy, whole or half-built, it returns the event that put that copy there, unless the builder did.
fn Report.origins(self, hall: Hall, placements: [Placement]) -> Map<EventId, EventId> {
  var arrivals = Map<(Text, Text), EventId>(), origins = Map<EventId, EventId>()
  for id, event in @events {
    news = news_in(hall, event)
    if news is :rebuild_began(_, rack) | :rebuilt(rack) {
      arrivals[(event.subject, rack)] = id
    } else if news.lost_rack() is some(rack) {
      match arrivals.get((event.subject, rack)) {
        some(origin) => origins[id] = origin
        none => expect placements.any(it => it.service == event.subject and it.racks.has(rack))
      }
    }
  }

  origins
}

// A chain accounts for each copy that it says was lost, and has only what led to the outage's.
fn expect_origins_told(morning: Report, origins: Map<EventId, EventId>) {
  for id, origin in origins { expect morning.events[id].causes.has(origin) }
  for Explanation { outage, chain, .. } in morning.explanations {
    for id in chain {
      if origins.get(id) is some(origin) { expect chain.has(origin) }
      expect outage.losses.any(loss => loss.event == id)
        or chain.any(effect => morning.events[effect].causes.has(id))
    }
  }
}

// Every loss that the timeline gives a service while it's already down is in that outage's chain.
fn expect_losses_told(hall: Hall, morning: Report) {
  for Explanation { outage, chain, .. } in morning.explanations {
    for id, event in morning.events {
      is_during = event.subject == outage.service and outage.from < event.minute < outage.until
      if is_during and news_in(hall, event).lost_rack() is not none { expect chain.has(id) }
    }
  }
}

// All that's behind an event, apart from a regrouping and what only put a lost copy in its rack.
fn Report.behind(self, id: EventId, origins: Map<EventId, EventId>) -> List<EventId> {
  var found: List<EventId> = [id], next = 0
  while next < found.size {
    for cause in @events[found[next]].causes {
      if origins.get(found[next]) != cause and @events[cause].kind is not :regrouped {
        found.push_unique(cause)
      }
    }

    next += 1
  }

  found
}

// `trails` has the events behind each loss. A part or a room stopped at its first event.
fn expect_widest(hall: Hall, morning: Report, name: Text, trails: [List<EventId>]) {
  equipment = hall.parts.map(it => it.name) + hall.rooms.map(it => it.name)
  chosen = morning.events.find_where(it => it.subject == name) else panic("it never stopped")
  width = trails.count(trail => trail.has(chosen))
  expect equipment.has(name) and width > 0

  for other in equipment {
    rival = morning.events.find_where(it => it.subject == other) else continue

    // Of two that tie, the later wins. It's the nearer to the copies, if one led to the other.
    expect (trails.count(trail => trail.has(rival)), rival) <= (width, chosen)
  }
}

// Each dependency lists the copies that depended on it where they were, unless an earlier one does.
// Only a rack's earliest loss counts. Each is the widest of those left, and the latest in a tie.
fn expect_fair_blame(hall: Hall, morning: Report, origins: Map<EventId, EventId>) {
  for Explanation { outage, dependencies, .. } in morning.explanations {
    var left = outage.losses.filter(loss => {
      outage.losses.all(other => other.rack != loss.rack or other.event >= loss.event)
    })

    for Dependency { name, racks } in dependencies {
      blamed = left.filter(
        loss => morning.behind(loss.event, origins).any(id => morning.events[id].subject == name)
      )
      expect racks.sorted() == blamed.map(loss => loss.rack).sorted()
      expect_widest(hall, morning, name, left.map(loss => morning.behind(loss.event, origins)))
      left.retain(loss => not blamed.has(loss))
    }
  }
}

// The switches that an event says cut a copy off would do that alone, and wouldn't without any one
// of them. `world` is as it was in the event's minute.
fn expect_switches_to_blame(world: World, morning: Report, event: Event) {
  hall = world.hall
  rack = news_in(hall, event).lost_rack() else return
  if not world.runs(rack) { return }

  own = world.switch_of(rack)
  service = world.services[hall.services.find_where(it => it.name == event.subject) else never]
  blamed = event.causes
    .map(id => morning.events[id].subject)
    .filter(name => hall.parts.any(it => it.name == name and it.kind is :switch))
  expect blamed.all(name => world.dead.has(name))

  // With no group to be parted from, a copy can only have lost its own switch.
  if service.serving.is_empty() {
    expect blamed == [own]
  } else {
    expect not world.would_reach(own, service, dead: blamed)
    for spared in blamed {
      expect world.would_reach(own, service, dead: blamed.filter(it => it != spared))
    }
  }
}
