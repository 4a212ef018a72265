// The terms in which a night's claims are stated. The server runs none of this.
part of night

// The equipment and the copies as they stood in one minute. Only proofs keep these.
spec data Snapshot { plant: Plant, reach: Reach, fleets: List<Fleet> }

spec fn is_down(fleet: Fleet, reach: Reach) -> Bool {
  opaque
  not has_enough(fleet.replicas, reach, fleet.plan.needs)
}

// Each service's minutes without enough copies, added together.
spec fn minutes_down(past: [Snapshot]) -> Int {
  past.sum(then => then.fleets.count(it => is_down(it, then.reach)))
}

// This is 1 if the service lacked enough copies in that minute, and otherwise 0.
spec fn times_down(past: [Snapshot], service: Text, minute: Int) -> Int {
  then = past.get(minute) else return 0
  then.fleets.count(it => it.plan.service.name == service and is_down(it, then.reach))
}

// There's a fleet for each deployment, and they fit their racks.
spec fn follow_the_plan(hall: Hall, deployments: [Deployment], fleets: [Fleet]) -> Bool {
  fleets.map(it => it.plan) == deployments and fit_their_racks(hall, fleets)
}

// The outages so far are just the minutes in which a service lacked enough copies.
spec fn Night.is_fairly_charged(self) -> Bool {
  (every fleet in @fleets { fleet.has_sound_log() })
    and @fleets.sum(it => total_minutes(it.outages)) == minutes_down(@past)
    and every service: Text {
      every minute: Int {
        @fleets.sum(it => times_charged(it.outages, service, minute))
          == times_down(@past, service, minute)
      }
    }
}

// The latest minute's survey still holds, and so do the groups that were found by it.
spec fn Night.is_up_to_date(self, hall: Hall) -> Bool {
  @past.last() is some(then)
    and network.is_surveyed(hall, @plant, then.reach)
    and every fleet in @fleets { is_grouped(fleet.replicas, then.reach) }
}

// What the rest of a minute has to do once its failures have spread, however it goes about it.
spec fn Night.has_ended_minute(self, before: Night, hall: Hall) -> Bool {
  @past.last() is some(now)
    and @past == before.past + [now]
    and now.plant == @plant
    and now.fleets == @fleets
    and @plant.has_same_stoppages(before.plant)
    and @is_up_to_date(hall)
    and @is_fairly_charged()
    and follow_the_plan(hall, before.fleets.map(it => it.plan), @fleets)
    and @fleets.size == before.fleets.size
    and every i, fleet in @fleets {
      moves_only_by_rebuild(before.fleets[i], fleet, now.reach, before.timeline.now)
    }
}

spec fn tells_of(hall: Hall, event: Event, strike: Strike) -> Bool {
  event.minute == strike.minute and hall.parts.get(Int(strike.part))?.name == event.subject
}

// Each of these events is a failure that the gremlin chose, at the minute that they chose.
spec fn were_chosen(hall: Hall, events: [Event], strikes: [Strike]) -> Bool {
  every event in events {
    any strike in strikes { tells_of(hall, event, strike) }
  }
}

// Each failure that the gremlin chose for a minute before `until` is among these events.
spec fn are_told(hall: Hall, events: [Event], strikes: [Strike], until: Int) -> Bool {
  every strike in strikes {
    if strike.minute < until {
      any event in events { tells_of(hall, event, strike) }
    }
  }
}

spec fn is_struck(strikes: [Strike], part: PartId, minute: Int) -> Bool {
  any strike in strikes { strike.part == part and strike.minute == minute }
}

// A copy is where it was, unless its rebuild has just ended. Then it's in the rack that was
// planned, which has power, cooling and a connection to the copy that it was read from.
spec fn moves_only_by_rebuild(before: Fleet, after: Fleet, reach: Reach, now: Int) -> Bool {
  after.replicas.size == before.replicas.size and every i, replica in after.replicas {
    replica.rack == before.replicas[i].rack
      or (before.rebuild is some(done)
        and done.ends == now
        and replica.rack == done.job.target
        and before.replicas.any(it => it.rack == done.job.source)
        and island_of(reach, done.job.source) is not none
        and island_of(reach, done.job.source) == island_of(reach, replica.rack))
  }
}

// `now` is what this minute makes of that equipment and those copies. A part stops just when the
// gremlin breaks it, it trips or it loses its power, and none is repaired.
spec fn comes_next(
  hall: Hall,
  strikes: [Strike],
  minute: Int,
  plant: Plant,
  fleets: [Fleet],
  now: Snapshot,
) -> Bool {
  opaque
  (every id: PartId {
    if hall.lists_supplies_first() and hall.parts.get(Int(id)) is some(part) {
      is_working(now.plant, id)
        == (is_working(plant, id)
          and not is_struck(strikes, id, minute)
          and not is_tripping(plant, id)
          and has_power(now.plant, part))
    }
  })
    and rooms_follow_the_rules(hall, plant, now.plant)
    and now.fleets.size == fleets.size
    and every i, fleet in now.fleets { moves_only_by_rebuild(fleets[i], fleet, now.reach, minute) }
}

spec fn plant_before(hall: Hall, past: [Snapshot], minute: Int) -> Plant {
  if past.get(minute - 1) is some(then) { then.plant } else { Plant(hall) }
}

spec fn fleets_before(deployments: [Deployment], past: [Snapshot], minute: Int) -> List<Fleet> {
  if past.get(minute - 1) is some(then) { then.fleets } else { deployments.map(it => Fleet(it)) }
}

// It begins with everything working and the builder's copies, and each minute follows the last.
spec fn is_one_night(
  hall: Hall,
  deployments: [Deployment],
  strikes: [Strike],
  past: [Snapshot],
) -> Bool {
  every minute, now in past {
    comes_next(
      hall,
      strikes,
      minute,
      plant_before(hall, past, minute),
      fleets_before(deployments, past, minute),
      now,
    )
  }
}

// Whether its parts are in order, each room has a chiller, and all the racks are connected.
pub fn is_well_built(hall: Hall) -> Bool {
  hall.lists_supplies_first()
    and hall.rooms.all(room => not room.chillers.is_empty())
    and network.is_whole(network.survey(hall, Plant(hall)))
}

// The gremlin breaks nothing, and nothing in the hall or the placement would fail by itself.
spec fn is_calm_night(hall: Hall, deployments: [Deployment], strikes: [Strike]) -> Bool {
  strikes.is_empty() and is_well_built(hall) and placement.is_stable(hall, deployments)
}

// Everything is as it was when the night began, and it's a calm one if the gremlin breaks nothing.
spec fn Night.is_calm_so_far(self, hall: Hall) -> Bool {
  @plant == Plant(hall)
    and (every fleet in @fleets { fleet.is_as_placed() })
    and is_calm_night(hall, @fleets.map(it => it.plan), [])
}
