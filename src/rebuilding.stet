// Replacing the copies that a service has lost. Each service rebuilds one at a time.
import ./fleet { Fleet, Job, Loss, Rebuild, Replica }
import ./hall { Hall, RackId }
import ./network { Reach }
import ./plant { Plant }
import ./timeline { EventId, Timeline }

const minutes_per_slot = 10

// A copy that's cut off keeps its slots until it's replaced.
pub fn free_slots(hall: Hall, fleets: [Fleet], rack: RackId) -> Int {
  hall.racks[rack].slots - fleets.sum(fleet => fleet.slots_in(rack))
}

// The emptiest rack that the source can reach, and that has room and no copy of the service yet.
// Like a real scheduler, it knows nothing of what racks share.
fn choose_target(
  hall: Hall,
  fleets: [Fleet],
  fleet: Fleet,
  reach: Reach,
  source: RackId,
) -> RackId? {
  candidates = hall.rack_ids().filter(rack => {
    reach[rack] == reach[source]
      and fleet.slots_in(rack) == 0
      and free_slots(hall, fleets, rack) >= fleet.plan.copy_slots()
  })

  candidates.min_by(rack => (-free_slots(hall, fleets, rack), Int(rack)))
}

// Returns the rebuild that a service can begin now, if there is one.
pub fn propose(hall: Hall, fleets: [Fleet], fleet: Fleet, reach: Reach) -> Job? {
  claim if result is some(job) {
    fleet.replicas.any(it => it.rack == job.source and it.status is :connected)
      and reach[job.target] == reach[job.source]
  }

  claim if result is some(job) {
    fleets.sum(it => it.slots_in(job.target)) + fleet.plan.copy_slots()
        <= hall.racks[job.target].slots
      and not fleet.replicas.any(it => it.rack == job.target)
  }

  if fleet.rebuild is not none { return none }

  // One that's only cut off may still be of use, so lost copies are replaced first.
  missing = fleet.replicas.filter(it => it.status is not :connected)
  replaces = try missing.min_by(it => (it.status is :cut_off(_), Int(it.rack)))
  source = try fleet.replicas.filter(it => it.status is :connected).min_by(it => Int(it.rack))
  target = try choose_target(hall, fleets, fleet, reach, source.rack)
  Job { source: source.rack, target, replaces: replaces.rack }
}

pub fn start(edit fleet: Fleet, hall: Hall, job: Job, edit timeline: Timeline) {
  minutes = fleet.plan.copy_slots() * minutes_per_slot
  text =
    "{fleet.name()} began a {minutes}-minute rebuild from {job.source.name} to {job.target.name}."
  cause = fleet.replica_in(job.replaces).status.cause() else panic("a missing copy is replaced")
  started_by = timeline.record(:rebuild_started, fleet.name(), text, [cause])
  fleet.rebuild = Rebuild { job, ends: timeline.now + minutes, started_by }
}

// Abandons the service's rebuild if either end of it is gone, or finishes it if its time has come.
pub fn advance(edit fleet: Fleet, hall: Hall, plant: Plant, reach: Reach, edit timeline: Timeline) {
  // A copy appears only at the end of a rebuild whose source is still there, and can still reach
  // it.
  claim if fleet.replicas != old fleet.replicas {
    (old fleet.rebuild) is some(done)
      and done.ends == timeline.now
      and (old fleet.replicas).any(it => it.rack == done.job.source and it.status is :connected)
      and reach[done.job.target] == reach[done.job.source]
  }

  Rebuild { job, ends, started_by } = fleet.rebuild else return
  target = hall.racks[job.target]
  if fleet.replica_in(job.source).status.cause() is some(cause) {
    text = "{fleet.name()} lost the source of its rebuild in {target.name}."
    _ = timeline.record(:rebuild_abandoned, fleet.name(), text, [cause])
    fleet.rebuild = none
  } else if reach[job.target] != reach[job.source] {
    text = "{fleet.name()} lost its half-built copy in {target.name}."
    causes: List<EventId> = match plant.rack_stoppage(target) {
      some(cause) => [cause]
      none => network.barriers(hall, plant, target.switch)
    }

    event = timeline.record(:rebuild_abandoned, fleet.name(), text, causes + [started_by])
    fleet.setback = Loss { rack: target.name, event }
    fleet.rebuild = none
  } else if timeline.now == ends {
    text =
      "{fleet.name()} has a new copy in {target.name}, in place of the one in {job.replaces.name}."
    event = timeline.record(:rebuilt, fleet.name(), text, [started_by])
    fleet.replica_in(job.replaces) = Replica { rack: job.target, rebuilt_by: event }
    fleet.rebuild = none
  }
}
