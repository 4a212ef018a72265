// The minutes in which a service was down, and the copies that it had lost.
import ./timeline { EventId }

// A copy that a service had to do without, and the event that took it.
pub data Loss { rack: Text, event: EventId }

// The service was down from the minute `from`, and up again at `until`, unless that's the morning.
pub data Outage { service: Text, from: Int, until: Int, losses: List<Loss> }

pub spec fn total_minutes(outages: [Outage]) -> Int { outages.sum(it => it.until - it.from) }

// How many of these outages charge the service for this minute.
pub spec fn times_charged(outages: [Outage], service: Text, minute: Int) -> Int {
  outages.count(it => it.service == service and it.from <= minute < it.until)
}

// The outages are all in this service's name, and none ends before it begins.
pub spec fn is_sound(outages: [Outage], service: Text) -> Bool {
  every outage in outages { outage.service == service and outage.from <= outage.until }
}

// Whether the service was down in the minute before `now`.
pub fn was_down(outages: [Outage], now: Int) -> Bool { outages.last()?.until == now }

// Counts the minute `now` as downtime, and adds any of these losses that its outage doesn't have
// yet.
pub fn charge(edit outages: List<Outage>, service: Text, now: Int, losses: [Loss]) {
  proved require is_sound(outages, service)
  claim is_sound(outages, service)
  claim total_minutes(outages) == total_minutes(old outages) + 1
  claim every name: Text {
    every minute: Int {
      times_charged(outages, name, minute)
        == times_charged(old outages, name, minute)
          + if name == service and minute == now { 1 } else { 0 }
    }
  }

  if not was_down(outages, now) {
    outages.push(Outage { service, from: now, until: now, losses: [] })
  }

  edit outage = outages[outages.size - 1]
  outage.until = now + 1
  for loss in losses { outage.losses.push_unique(loss) }
}
