// Plays out a night, a minute at a time.
import ./fleet { Fleet }
import ./hall { Hall, RackId }
import ./network { Reach }
import ./placement { Deployment }
import ./plant { Plant }
import ./rebuilding { fit_their_racks }
import ./report { Report }
import ./sabotage { Strike }
import ./timeline { Minute, Timeline, night_minutes }

type Night { plant: Plant, fleets: List<Fleet>, timeline: Timeline }

pub fn play(hall: Hall, deployments: [Deployment], strikes: [Strike]) -> Report {
  proved require placement.fits(hall, deployments)
  claim every explanation in result.explanations { report.leads_back(result.events, explanation) }
  claim every it in result.explanations {
    report.lists_racks_once(it.dependencies, it.outage.losses)
  }

  night = run(hall, deployments, strikes)
  outages = night.fleets.flat_map(fleet => fleet.outages).sorted_by(outage => outage.from)
  report.write(night.timeline, outages)
}

fn run(hall: Hall, deployments: [Deployment], strikes: [Strike]) -> Night {
  proved require placement.fits(hall, deployments)

  var night = Night(hall, deployments)
  for minute in 0..night_minutes {
    invariant fit_their_racks(hall, night.fleets)

    night.play_minute(hall, strikes, minute)
  }

  night
}

fn Night.new(hall: Hall, deployments: [Deployment]) -> Night {
  proved require placement.fits(hall, deployments)
  claim fit_their_racks(hall, result.fleets)

  fleets = deployments.map(plan => Fleet(plan))
  prove every rack: RackId {
    fleets.sum(it => it.slots_in(rack))
      == deployments.sum(it => if it.racks.has(rack) { it.copy_slots() } else { 0 })
  }

  Night { plant: Plant(hall), fleets, timeline: Timeline() }
}

fn Night.play_minute(edit self, hall: Hall, strikes: [Strike], minute: Minute) {
  proved require fit_their_racks(hall, @fleets)
  claim fit_their_racks(hall, @fleets)

  @timeline.now = minute
  for strike in strikes {
    if strike.minute == minute { @plant.break_part(hall, strike.part, edit @timeline) }
  }

  @plant.spread(hall, edit @timeline)
  reach = network.survey(hall, @plant)
  serve_all(edit @fleets, hall, @plant, reach, edit @timeline)
  rebuilding.start_all(edit @fleets, hall, reach, edit @timeline)
  @plant.bear(hall, @fleets.flat_map(fleet => fleet.draws()))
}

// What a minute of serving does to a fleet.
spec fn has_served(before: Fleet, after: Fleet) -> Bool {
  after.plan == before.plan
    and every rack: RackId { after.copies_in(rack) <= before.copies_in(rack) }
}

fn serve_all(
  edit fleets: List<Fleet>,
  hall: Hall,
  plant: Plant,
  reach: Reach,
  edit timeline: Timeline,
) {
  proved require fit_their_racks(hall, fleets)
  claim fit_their_racks(hall, fleets)

  for done, edit fleet in fleets {
    invariant every i in 0..done { has_served((old fleets)[i], fleets[i]) }
    invariant every i in done..fleets.size { fleets[i] == (old fleets)[i] }

    serve(edit fleet, hall, plant, reach, edit timeline)
  }

  prove every rack: RackId {
    fleets.sum(it => it.slots_in(rack)) <= (old fleets).sum(it => it.slots_in(rack))
  } by {
    prove every i, fleet in fleets { fleet.slots_in(rack) <= (old fleets)[i].slots_in(rack) }
  }
}

fn serve(edit fleet: Fleet, hall: Hall, plant: Plant, reach: Reach, edit timeline: Timeline) {
  claim has_served(old fleet, fleet)

  fleet.regroup(hall, plant, reach, edit timeline)
  prove every rack: RackId { fleet.copies_in(rack) == (old fleet).copies_in(rack) }
  rebuilding.advance(edit fleet, hall, plant, reach, edit timeline)
  fleet.log_minute(hall, edit timeline)
  fleet.shift_load(hall, edit timeline)
}
