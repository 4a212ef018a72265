// The services' part of a minute: they find their groups, end their rebuilds, and are charged if
// they're down.
part of night

// The service is charged for the minute `now` if it's down, and for nothing else.
spec fn is_charged(before: Fleet, after: Fleet, reach: Reach, now: Int) -> Bool {
  after.has_sound_log()
    and total_minutes(after.outages)
      == total_minutes(before.outages) + (if is_down(after, reach) { 1 } else { 0 })
    and every service: Text {
      every minute: Int {
        times_charged(after.outages, service, minute)
          == times_charged(before.outages, service, minute)
            + if minute == now and after.plan.service.name == service and is_down(after, reach) {
              1
            } else {
              0
            }
      }
    }
}

proof fn charges_add_up(before: [Fleet], after: [Fleet], reach: Reach, now: Int) {
  require before.size == after.size
  require every i, fleet in after { is_charged(before[i], fleet, reach, now) }
  claim after.sum(it => total_minutes(it.outages))
    == before.sum(it => total_minutes(it.outages)) + after.count(it => is_down(it, reach))
  claim every service: Text {
    every minute: Int {
      after.sum(it => times_charged(it.outages, service, minute))
        == before.sum(it => times_charged(it.outages, service, minute))
          + if minute == now {
            after.count(it => it.plan.service.name == service and is_down(it, reach))
          } else {
            0
          }
    }
  }
}

spec fn takes_no_more_room(before: Fleet, after: Fleet) -> Bool {
  after.plan == before.plan
    and every rack: RackId { after.copies_in(rack) <= before.copies_in(rack) }
}

fn serve_all(
  edit fleets: List<Fleet>,
  hall: Hall,
  plant: Plant,
  reach: Reach,
  edit timeline: Timeline,
) {
  proved require fit_their_racks(hall, fleets)
  proved require every fleet in fleets { fleet.has_sound_log() }
  claim timeline.breakages() == (old timeline).breakages()
  claim fit_their_racks(hall, fleets)
    and fleets.map(it => it.plan) == (old fleets).map(it => it.plan)
  claim fleets.size == (old fleets).size
    and every i, fleet in fleets { is_charged((old fleets)[i], fleet, reach, timeline.now) }
  claim every i, fleet in fleets {
    moves_only_by_rebuild((old fleets)[i], fleet, reach, timeline.now)
  }

  claim every fleet in fleets { is_grouped(fleet.replicas, reach) }

  claim if network.is_whole(reach) and every it in old fleets { it.is_up_as_placed() } {
    fleets == old fleets and Timeline.record never called
  }

  for edit fleet in fleets { serve(edit fleet, hall, plant, reach, edit timeline) }
}

fn serve(edit fleet: Fleet, hall: Hall, plant: Plant, reach: Reach, edit timeline: Timeline) {
  proved require fleet.has_sound_log()
  claim timeline.breakages() == (old timeline).breakages()
  claim if (old fleet).is_up_as_placed() and network.is_whole(reach) {
    fleet == old fleet and Timeline.record never called
  }

  claim takes_no_more_room(old fleet, fleet)
  claim moves_only_by_rebuild(old fleet, fleet, reach, timeline.now)
  claim is_charged(old fleet, fleet, reach, timeline.now)
  claim is_grouped(fleet.replicas, reach)

  grouping = fleet.find_group(hall, plant, reach, edit timeline)
  prove every rack: RackId { fleet.copies_in(rack) == (old fleet).copies_in(rack) }
  before_rebuild = fleet.losses(hall)
  half_built = rebuilding.advance(edit fleet, hall, plant, reach, grouping, edit timeline)
  proof up_when_enough(fleet.replicas, reach, fleet.plan.needs)

  was_down = outage_log.was_down(fleet.outages, timeline.now)
  fleet.tell_health(was_down, hall, edit timeline)
  if not fleet.is_up() {
    // A copy that has just been replaced is no part of an outage that's only now beginning.
    var losses = if was_down { before_rebuild } else { fleet.losses(hall) }
    if half_built is some(loss) { losses.push(loss) }
    outage_log.charge(edit fleet.outages, fleet.plan.service.name, timeline.now, losses)
  }

  fleet.shift_load(hall, edit timeline)
}

// In a minute in which no group has changed, all that's left is to charge those that are down.
fn charge_all(edit fleets: List<Fleet>, hall: Hall, reach: ProofOnly<Reach>, now: Minute) {
  proved require fit_their_racks(hall, fleets)
  proved require every fleet in fleets {
    fleet.has_sound_log() and is_grouped(fleet.replicas, reach)
  }

  claim fit_their_racks(hall, fleets)
    and fleets.map(it => it.plan) == (old fleets).map(it => it.plan)
  claim fleets.size == (old fleets).size and every i, fleet in fleets {
    fleet.replicas == (old fleets)[i].replicas and is_charged((old fleets)[i], fleet, reach, now)
  }

  claim if every it in old fleets { it.is_up_as_placed() } { fleets == old fleets }

  for edit fleet in fleets {
    proof up_when_enough(fleet.replicas, reach, fleet.plan.needs)
    if not fleet.is_up() {
      outage_log.charge(edit fleet.outages, fleet.plan.service.name, now, [])
    }
  }
}
