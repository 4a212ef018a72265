// Plays out a night, a minute at a time.
import ./fleet { Fleet }
import ./hall { Hall }
import ./network
import ./placement { Deployment }
import ./plant { Plant }
import ./rebuilding
import ./report { Report }
import ./sabotage { Strike }
import ./timeline { Timeline, night_minutes }

pub fn play(hall: Hall, deployments: [Deployment], strikes: [Strike]) -> Report {
  claim every explanation in result.explanations { report.leads_back(result.events, explanation) }
  claim every it in result.explanations {
    report.lists_racks_once(it.dependencies, it.outage.losses)
  }

  var timeline = Timeline(), plant = Plant(hall), fleets = deployments.map(plan => Fleet(plan))
  for minute in 0..night_minutes {
    timeline.now = minute
    for strike in strikes {
      if strike.minute == minute { plant.break_part(hall, strike.part, edit timeline) }
    }

    plant.spread(hall, edit timeline)
    reach = network.survey(hall, plant)
    for edit fleet in fleets {
      fleet.regroup(hall, plant, reach, edit timeline)
      rebuilding.advance(edit fleet, hall, plant, reach, edit timeline)
      fleet.log_minute(hall, edit timeline)
      fleet.shift_load(hall, edit timeline)
    }

    for i in 0..fleets.size {
      job = rebuilding.propose(hall, fleets, fleets[i], reach) else continue
      rebuilding.start(edit fleets[i], hall, job, edit timeline)
    }

    plant.bear(hall, fleets.flat_map(fleet => fleet.draws()))
  }

  outages = fleets.flat_map(fleet => fleet.outages).sorted_by(outage => outage.from)
  report.write(timeline, outages)
}
