// Replacing the copies that a service has lost. Each service rebuilds one at a time.
import ./blame
import ./fleet { Fleet, Grouping, Job, Rebuild, Replica, is_grouped }
import ./hall { Hall, RackId }
import ./network { Reach, island_of }
import ./outage_log { Loss }
import ./plant { Plant }
import ./timeline { EventId, Timeline }

const minutes_per_slot = 10

// No rack has two copies of one service, or more than it has slots for.
pub spec fn fit_their_racks(hall: Hall, fleets: [Fleet]) -> Bool {
  every id: RackId {
    if hall.racks.get(Int(id)) is some(rack) {
      (every fleet in fleets { fleet.copies_in(id) <= 1 })
        and fleets.sum(fleet => fleet.slots_in(id)) <= rack.slots
    }
  }
}

// A copy that's cut off keeps its slots until it's replaced.
pub fn free_slots(hall: Hall, fleets: [Fleet], rack: RackId) -> Int {
  hall.racks[rack].slots - fleets.sum(fleet => fleet.slots_in(rack))
}

spec fn room_in(hall: Hall, fleets: [Fleet], rack: RackId) -> Int {
  hall.racks[rack].slots
    - fleets.sum(it => if it.copies_in(rack) > 0 { it.plan.copy_slots() } else { 0 })
}

// The rack is on the source's island, and has room for a copy and none of this service's.
spec fn could_take_copy(
  hall: Hall,
  fleets: [Fleet],
  fleet: Fleet,
  reach: Reach,
  source: RackId,
  rack: RackId,
) -> Bool {
  Int(rack) < hall.racks.size
    and island_of(reach, rack) == island_of(reach, source)
    and fleet.copies_in(rack) == 0
    and room_in(hall, fleets, rack) >= fleet.plan.copy_slots()
}

// Of the racks that the source can reach, and that have room and no copy of the service yet, this
// is its spare, or else the emptiest. Like a real scheduler, it knows nothing of what racks share.
fn choose_target(
  hall: Hall,
  fleets: [Fleet],
  fleet: Fleet,
  reach: Reach,
  source: RackId,
) -> RackId? {
  // No spare, however poor, holds up a rebuild or sends it where it can't go.
  claim match result {
    some(target) => could_take_copy(hall, fleets, fleet, reach, source, target)
    none => every rack: RackId {
      not could_take_copy(hall, fleets, fleet, reach, source, rack)
    }
  }

  // It's the service's own spare if that will do. Otherwise nobody's spare comes into it.
  claim if fleet.plan.spare is some(spare)
      and could_take_copy(hall, fleets, fleet, reach, source, spare) {
    result == spare
  } else if result is some(target) {
    every rack: RackId {
      if could_take_copy(hall, fleets, fleet, reach, source, rack) {
        room_in(hall, fleets, rack) < room_in(hall, fleets, target)
          or (room_in(hall, fleets, rack) == room_in(hall, fleets, target)
            and Int(target) <= Int(rack))
      }
    }
  }

  candidates = hall.rack_ids().filter(rack => {
    reach[rack] == reach[source]
      and fleet.slots_in(rack) == 0
      and free_slots(hall, fleets, rack) >= fleet.plan.copy_slots()
  })

  prove every rack: RackId {
    if Int(rack) < hall.racks.size { hall.rack_ids()[Int(rack)] == rack }
  }

  prove every rack: RackId {
    candidates.has(rack) == could_take_copy(hall, fleets, fleet, reach, source, rack)
  }

  if fleet.plan.spare is some(spare) and candidates.has(spare) { return spare }
  candidates.min_by(rack => (-free_slots(hall, fleets, rack), Int(rack)))
}

// Returns the rebuild that a service can begin now, if there is one.
fn propose(hall: Hall, fleets: [Fleet], fleet: Fleet, reach: Reach) -> Job? {
  claim if result is some(job) {
    fleet.replicas.any(it => it.rack == job.source and it.status is :connected)
      and reach[job.target] == reach[job.source]
  }

  claim if result is some(job) {
    fleets.sum(it => it.slots_in(job.target)) + fleet.plan.copy_slots()
        <= hall.racks[job.target].slots
      and not fleet.replicas.any(it => it.rack == job.target)
      and fleet.rebuild is none
  }

  if fleet.rebuild is not none { return none }

  // One that's only cut off may still be of use, so lost copies are replaced first.
  missing = fleet.replicas.filter(it => it.status is not :connected)
  replaces = try missing.min_by(it => (it.status is :cut_off(_), Int(it.rack)))
  source = try fleet.replicas.filter(it => it.status is :connected).min_by(it => Int(it.rack))
  target = try choose_target(hall, fleets, fleet, reach, source.rack)
  Job { source: source.rack, target, replaces: replaces.rack }
}

// Begins a rebuild for each service that can, in order, so each sees the slots that the last took.
pub fn start_all(edit fleets: List<Fleet>, hall: Hall, reach: Reach, edit timeline: Timeline) {
  proved require fit_their_racks(hall, fleets)
  claim fit_their_racks(hall, fleets)
  claim timeline.breakages() == (old timeline).breakages()
  claim if every it in old fleets { it.is_as_placed() } {
    fleets == old fleets and Timeline.record never called
  }

  claim fleets.size == (old fleets).size
    and every i, fleet in fleets { fleet == Fleet { ..(old fleets)[i], rebuild: fleet.rebuild } }

  for i in 0..fleets.size {
    job = propose(hall, fleets, fleets[i], reach) else continue
    spec before = fleets
    start(edit fleets[i], hall, job, edit timeline)

    prove every rack: RackId {
      fleets.sum(it => it.slots_in(rack))
        == before.sum(it => it.slots_in(rack))
          + if rack == job.target { before[i].plan.copy_slots() } else { 0 }
    }
  }
}

fn start(edit fleet: Fleet, hall: Hall, job: Job, edit timeline: Timeline) {
  claim fleet.rebuild?.job == job and fleet == Fleet { ..old fleet, rebuild: fleet.rebuild }

  minutes = fleet.plan.copy_slots() * minutes_per_slot
  text =
    "{fleet.name()} began a {minutes}-minute rebuild from {job.source.name} to {job.target.name}."
  cause = fleet.replica_in(job.replaces).status.cause() else panic("a missing copy is replaced")
  started_by = timeline.record(:rebuild_started, fleet.name(), text, [cause])
  fleet.rebuild = Rebuild { job, ends: timeline.now + minutes, started_by }
}

// The rack has no power, cooling or switch, or no path to a copy that's serving.
spec fn is_out_of_touch(fleet: Fleet, reach: Reach, rack: RackId) -> Bool {
  island_of(reach, rack) is none or any replica in fleet.replicas {
    replica.status is :connected and island_of(reach, replica.rack) != island_of(reach, rack)
  }
}

// Abandons the service's rebuild if either end of it is gone, or finishes it if its time has come.
// Returns the half-built copy, if that was lost.
pub fn advance(
  edit fleet: Fleet,
  hall: Hall,
  plant: Plant,
  reach: Reach,
  grouping: Grouping,
  edit timeline: Timeline,
) -> Loss? {
  // A copy appears only at the end of a rebuild whose source is still there, and can still reach
  // it.
  claim if fleet.replicas != old fleet.replicas {
    (old fleet.rebuild) is some(done)
      and done.ends == timeline.now
      and (old fleet.replicas).any(it => it.rack == done.job.source and it.status is :connected)
      and reach[done.job.target] == reach[done.job.source]
  }

  // It lands in the rack that was planned, in place of the copy that was to be replaced.
  claim fleet.replicas.size == (old fleet.replicas).size and every i, replica in fleet.replicas {
    replica == (old fleet.replicas)[i]
      or ((old fleet.rebuild) is some(done)
        and replica.rack == done.job.target
        and (old fleet.replicas)[i].rack == done.job.replaces)
  }

  // So it takes no slots but those that were set aside, and a rebuild's plan never changes.
  claim every rack: RackId { fleet.copies_in(rack) <= (old fleet).copies_in(rack) }
  claim fleet.rebuild is none or fleet.rebuild == old fleet.rebuild
  claim fleet.plan == old fleet.plan and fleet.outages == old fleet.outages

  // The new copy joins the largest group, so it's right that it counts at once.
  claim if is_grouped(old fleet.replicas, reach) { is_grouped(fleet.replicas, reach) }

  // A half-built copy is lost just as a whole one would be, whatever became of its source.
  claim if (old fleet.rebuild) is some(work)
      and is_out_of_touch(old fleet, reach, work.job.target) {
    fleet.rebuild is none and result?.rack == hall.racks[work.job.target].name
  }

  rebuild = try fleet.rebuild
  if not fleet.is_in_touch_with(reach, rebuild.job.target) {
    fleet.rebuild = none
    return tell_target_lost(fleet.name(), rebuild, hall, plant, grouping, edit timeline)
  }

  if fleet.replica_in(rebuild.job.source).status.cause() is some(cause) {
    fleet.rebuild = none
    tell_source_lost(fleet.name(), rebuild, hall, cause, edit timeline)
  } else if timeline.now == rebuild.ends {
    fleet.rebuild = none
    finish(edit fleet, rebuild, hall, edit timeline)
  }

  none
}

fn tell_target_lost(
  service: Str,
  rebuild: Rebuild,
  hall: Hall,
  plant: Plant,
  grouping: Grouping,
  edit timeline: Timeline,
) -> Loss {
  target = hall.racks[rebuild.job.target]
  text = "{service} lost its half-built copy in {target.name}."
  causes = blame.why_gone(hall, plant, target, rebuild.started_by, grouping)
  Loss { rack: target.name, event: timeline.record(:rebuild_abandoned, service, text, causes) }
}

// Nothing has happened to the target's rack, so it isn't one of the service's losses.
fn tell_source_lost(
  service: Str,
  rebuild: Rebuild,
  hall: Hall,
  cause: EventId,
  edit timeline: Timeline,
) {
  text = "{service} lost the source of its rebuild in {hall.racks[rebuild.job.target].name}."
  _ = timeline.record(:rebuild_abandoned, service, text, [cause])
}

fn finish(edit fleet: Fleet, rebuild: Rebuild, hall: Hall, edit timeline: Timeline) {
  Job { target, replaces, .. } = rebuild.job
  text = "{fleet.name()} has a new copy in {target.name}, in place of the one in {replaces.name}."
  event = timeline.record(:rebuilt, fleet.name(), text, [rebuild.started_by])
  fleet.replica_in(replaces) = Replica { rack: target, rebuilt_by: event }
}
