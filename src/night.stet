// Plays out a night, a minute at a time.
part night_rules, serving

import ./fleet { Fleet, has_enough, is_grouped, up_when_enough }
import ./hall { Hall, PartId, RackId }
import ./load { Draw }
import ./network { Reach, island_of }
import ./outage_log { Outage, times_charged, total_minutes }
import ./placement { Deployment }
import ./plant { Plant, has_power, is_tripping, is_working, rooms_follow_the_rules }
import ./rebuilding { fit_their_racks }
import ./report { Report }
import ./sabotage { Strike }
import ./timeline { Event, Minute, Timeline, night_minutes }

type Night {
  plant: Plant,
  fleets: List<Fleet>,
  timeline: Timeline,
  past: ProofOnly<List<Snapshot>> = proof_only([]),
}

pub fn play(hall: Hall, deployments: [Deployment], strikes: [Strike]) -> Report {
  proved require placement.fits(hall, deployments)
  claim every explanation in result.explanations { report.leads_back(result.events, explanation) }
  claim every it in result.explanations { report.has_nothing_else(result.events, it) }
  claim every it in result.explanations {
    report.lists_racks_once(it.dependencies, it.outage.losses)
  }

  // The events that have no cause, where every chain begins, are just the gremlin's failures.
  claim were_chosen(hall, result.events.filter(it => it.causes.is_empty()), strikes)
  claim are_told(hall, result.events.filter(it => it.causes.is_empty()), strikes, night_minutes)

  // If the gremlin breaks nothing, nothing happens. The second claim shows that this isn't just
  // because `record` would panic at an event that has no cause.
  claim if strikes.is_empty() { result.events.is_empty() and result.explanations.is_empty() }
  claim if is_calm_night(hall, deployments, strikes) { Timeline.record never called }

  // A service is charged once for each minute in which too few of its copies had power, cooling and
  // a connection to each other, and for no other.
  spec past = run(hall, deployments, strikes).past
  claim result.downtime() == minutes_down(past)
  claim every service: Text {
    every minute: Int {
      times_charged(result.explanations.map(it => it.outage), service, minute)
        == times_down(past, service, minute)
    }
  }

  night = run(hall, deployments, strikes)

  // The first event has nothing before it, so it can only be one of the gremlin's.
  prove if night.timeline.events.first() is some(first) { night.timeline.breakages().has(first) }
  prove if strikes.is_empty() { night.timeline.events.is_empty() }
  report.write(night.timeline, outages_of(night.fleets))
}

// Earliest first.
fn outages_of(fleets: [Fleet]) -> List<Outage> {
  claim total_minutes(result) == fleets.sum(it => total_minutes(it.outages))
  claim every service: Text {
    every minute: Int {
      times_charged(result, service, minute)
        == fleets.sum(it => times_charged(it.outages, service, minute))
    }
  }

  fleets.flat_map(fleet => fleet.outages).sorted_by(outage => outage.from)
}

fn run(hall: Hall, deployments: [Deployment], strikes: [Strike]) -> Night {
  proved require placement.fits(hall, deployments)
  claim result.past.size == night_minutes and result.is_fairly_charged()
  claim is_one_night(hall, deployments, strikes, result.past)
  claim were_chosen(hall, result.timeline.breakages(), strikes)
  claim are_told(hall, result.timeline.breakages(), strikes, night_minutes)
  claim every then in result.past {
    network.is_surveyed(hall, then.plant, then.reach)
      and follow_the_plan(hall, deployments, then.fleets)
  }

  claim if is_calm_night(hall, deployments, strikes) { Timeline.record never called }

  var night = Night(hall, deployments)
  for minute in 0..night_minutes {
    // What each minute hands on to the next.
    invariant follow_the_plan(hall, deployments, night.fleets)
    invariant night.past.size == minute and night.is_fairly_charged()
    invariant minute == 0 or night.is_up_to_date(hall)
    invariant is_one_night(hall, deployments, strikes, night.past)
    invariant night.plant == plant_before(hall, night.past, minute)
      and night.fleets == fleets_before(deployments, night.past, minute)
    invariant were_chosen(hall, night.timeline.breakages(), strikes)
    invariant are_told(hall, night.timeline.breakages(), strikes, minute)
    invariant if is_calm_night(hall, deployments, strikes) {
      night.is_calm_so_far(hall) and Timeline.record never called
    }

    invariant every then in night.past {
      network.is_surveyed(hall, then.plant, then.reach)
        and follow_the_plan(hall, deployments, then.fleets)
    }

    night.play_minute(hall, strikes, minute)
  }

  night
}

fn Night.new(hall: Hall, deployments: [Deployment]) -> Night {
  proved require placement.fits(hall, deployments)
  claim follow_the_plan(hall, deployments, result.fleets)
  claim result.plant == Plant(hall) and every it in result.fleets { it.is_as_placed() }
  claim result.fleets == deployments.map(plan => Fleet(plan))
  claim result.past.is_empty() and result.is_fairly_charged()

  fleets = deployments.map(plan => Fleet(plan))
  prove every rack: RackId {
    fleets.sum(it => it.slots_in(rack))
      == deployments.sum(it => if it.racks.has(rack) { it.copy_slots() } else { 0 })
  }

  Night { plant: Plant(hall), fleets, timeline: Timeline() }
}

fn Night.play_minute(edit self, hall: Hall, strikes: [Strike], minute: Minute) {
  proved require fit_their_racks(hall, @fleets)
  proved require @past.size == minute and @is_fairly_charged()
  proved require minute == 0 or @is_up_to_date(hall)
  proved require were_chosen(hall, @timeline.breakages(), strikes)
  proved require are_told(hall, @timeline.breakages(), strikes, minute)
  claim were_chosen(hall, @timeline.breakages(), strikes)
  claim are_told(hall, @timeline.breakages(), strikes, minute + 1)
  claim fit_their_racks(hall, @fleets)
    and @fleets.map(it => it.plan) == (old @fleets).map(it => it.plan)
  claim @is_fairly_charged() and @is_up_to_date(hall)

  claim if strikes.is_empty() and (old self).is_calm_so_far(hall) {
    @plant == old @plant and @fleets == old @fleets and Timeline.record never called
  }

  claim @past.last() is some(now)
    and comes_next(hall, strikes, minute, old @plant, old @fleets, now)

  // The snapshot is of the real equipment and copies.
  claim @past.size == minute + 1 and @past[..minute] == old @past
  claim @past.last() is some(now)
    and now.plant == @plant
    and now.fleets == @fleets
    and network.is_surveyed(hall, now.plant, now.reach)

  @timeline.now = minute
  told = @timeline.events.size
  break_parts(edit @plant, hall, strikes, edit @timeline)
  @plant.spread(hall, edit @timeline)

  // In most minutes nothing stops and no rebuild ends, so there's nothing to work out again. A
  // debrief plays thousands of nights, and needs that to be quick.
  is_news = @timeline.events.size > told or @fleets.any(it => it.rebuild?.ends == minute)
  if minute == 0 or is_news { @adjust(hall) } else { @carry_on(hall) }
}

// The rest of a minute in which the copies may be lost, regroup, be rebuilt or draw another load.
fn Night.adjust(edit self, hall: Hall) {
  proved require fit_their_racks(hall, @fleets)
  proved require @past.size == @timeline.now and @is_fairly_charged()
  claim @timeline.breakages() == (old @timeline).breakages()
  claim @has_ended_minute(old self, hall)

  claim if (old self).is_calm_so_far(hall) {
    @plant == old @plant and @fleets == old @fleets and Timeline.record never called
  }

  reach = network.survey(hall, @plant)
  serve_all(edit @fleets, hall, @plant, reach, edit @timeline)
  spec served = @fleets
  rebuilding.start_all(edit @fleets, hall, reach, edit @timeline)
  prove every i, fleet in @fleets { is_down(fleet, reach) == is_down(served[i], reach) }
  proof charges_add_up(old @fleets, @fleets, reach, @timeline.now)
  spec surveyed = @plant
  @plant.bear(hall, draws_of(@fleets))
  proof network.survey_ignores_strain(hall, surveyed, @plant, reach)
  @past = proof_only(@past + [Snapshot { plant: @plant, reach, fleets: @fleets }])
}

// The rest of a minute that's like the last. Only the downtime and the strain add up.
fn Night.carry_on(edit self, hall: Hall) {
  proved require fit_their_racks(hall, @fleets) and @is_up_to_date(hall)
  proved require @past.size == @timeline.now and @is_fairly_charged()
  claim @timeline.breakages() == (old @timeline).breakages()
  claim @has_ended_minute(old self, hall)
  claim if (old @plant).is_pristine() and every it in old @fleets { it.is_up_as_placed() } {
    @plant == old @plant and @fleets == old @fleets and Timeline.record never called
  }

  spec reach = @past[@past.size - 1].reach
  charge_all(edit @fleets, hall, proof_only(reach), @timeline.now)
  proof charges_add_up(old @fleets, @fleets, reach, @timeline.now)
  @plant.bear_again()
  proof network.survey_ignores_strain(hall, old @plant, @plant, reach)
  @past = proof_only(@past + [Snapshot { plant: @plant, reach, fleets: @fleets }])
}

fn draws_of(fleets: [Fleet]) -> List<Draw> {
  claim if every it in fleets { it.is_up_as_placed() } {
    result == fleets.map(it => it.plan).flat_map(it => it.calm_load())
  }

  fleets.flat_map(fleet => fleet.draws())
}

// Breaks the parts that the gremlin chose for the current minute.
fn break_parts(edit plant: Plant, hall: Hall, strikes: [Strike], edit timeline: Timeline) {
  proved require were_chosen(hall, timeline.breakages(), strikes)
  proved require are_told(hall, timeline.breakages(), strikes, timeline.now)
  claim were_chosen(hall, timeline.breakages(), strikes)
  claim are_told(hall, timeline.breakages(), strikes, timeline.now + 1)
  claim plant.rooms == old plant.rooms and every id: PartId {
    is_working(plant, id)
        == (is_working(old plant, id) and not is_struck(strikes, id, timeline.now))
      and is_tripping(plant, id) == is_tripping(old plant, id)
  }

  claim timeline.events.size > (old timeline).events.size
    or (timeline.events.size == (old timeline).events.size and plant == old plant)

  for done, strike in strikes {
    invariant every id: PartId {
      is_working(plant, id)
          == (is_working(old plant, id) and not is_struck(strikes[..done], id, timeline.now))
        and is_tripping(plant, id) == is_tripping(old plant, id)
    }

    invariant were_chosen(hall, timeline.breakages(), strikes)
    invariant are_told(hall, timeline.breakages(), strikes, timeline.now)
    invariant are_told(hall, timeline.breakages(), strikes[..done], timeline.now + 1)

    if strike.minute == timeline.now { plant.break_part(hall, strike.part, edit timeline) }
  }
}
