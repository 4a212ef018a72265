// Looks back on a night by playing it again in other ways.
part advice

import json { Json }
import ./attack { Attack }
import ./game { PlayedNight }
import ./hall { Hall }
import ./night
import ./placement { Deployment, Placement }
import ./report { Report }
import ./sabotage { Failure }

// One of the gremlin's failures, and the night's downtime had just that one been left out.
pub data WeighedFailure is Json { part: Text, minute: Int, downtime_without: Int }

// A move of the gremlin's, and what comes of it.
pub data Outcome { failures: List<Failure>, report: Report }

// An attack that takes the service down for these `minutes`, while no smaller subset of it does.
pub data WeakPoint is Json { service: Text, parts: List<Text>, cost: Int, minutes: Int }

pub data Debrief {
  downtime: Int,
  failures: List<WeighedFailure>,
  worst: Outcome,
  weak_points: List<WeakPoint>,
  advice: Advice?,
}

// It's given one night and not the game, so it can't tell of another.
pub fn of(hall: Hall, budget: Int, played: PlayedNight) -> Debrief {
  spec placed = placement.deploy(hall, played.placements)

  // No attack does more harm than the worst, and nor did the gremlin's own move.
  claim every it in attack.all(hall, budget) {
    replay(hall, budget, placed, it.failures(hall)).downtime() <= result.worst.report.downtime()
  }

  claim played.report.downtime() <= result.worst.report.downtime()

  // The worst is what was played, or else it has the report that playing it gives. `replay` checks
  // on every call that the game would accept it.
  claim result.worst == Outcome { failures: played.failures, report: played.report }
    or result.worst.report == replay(hall, budget, placed, result.worst.failures)

  // The advised relocation leaves a legal placement, on which no attack does more than is promised,
  // and nor does the gremlin's own move. The promise is less than the worst. It's only tested that
  // this placement is the builder's with just that one copy elsewhere.
  claim if result.advice is some(advice) {
    advice.worst_downtime < result.worst.report.downtime()
      and advice.relocation.deploy(hall, played.placements) is some(relocated)
      and replay(hall, budget, relocated, played.failures).downtime() <= advice.worst_downtime
      and every it in attack.all(hall, budget) {
        replay(hall, budget, relocated, it.failures(hall)).downtime() <= advice.worst_downtime
      }
  }

  // Of the relocations that are tried, no legal one gets under what's promised, or under the worst
  // if there's no advice. The advised one is among them, so its promise is exact. That every legal
  // relocation is tried is only tested.
  spec least = result.advice?.worst_downtime else result.worst.report.downtime()
  claim if result.advice is some(advice) {
    all_relocations(hall, played.placements).has(advice.relocation)
  }

  claim every relocation in all_relocations(hall, played.placements) {
    if relocation.deploy(hall, played.placements) is some(relocated) {
      replay(hall, budget, relocated, played.failures).downtime() >= least
        or any it in attack.all(hall, budget) {
          replay(hall, budget, relocated, it.failures(hall)).downtime() >= least
        }
    }
  }

  deployments = placement.deploy(hall, played.placements) catch _ {
    panic("it was legal when it was made")
  }

  attacks = attack.all(hall, budget)
  var outcomes = attacks.map(it => {
    failures = it.failures(hall)
    Outcome { failures, report: replay(hall, budget, deployments, failures) }
  })

  weak_points = hall.services.flat_map(it => weak_points_of(it.name, attacks, outcomes))

  // The first wins a tie, so the gremlin's own move is the worst only if it did strictly more.
  outcomes.push(Outcome { failures: played.failures, report: played.report })
  worst = outcomes.max_by(it => it.report.downtime()) else never
  threats = outcomes.sorted_by(it => -it.report.downtime()).map(it => it.failures)
  prove every threat in threats {
    threat == played.failures or any it in attacks { threat == it.failures(hall) }
  }

  Debrief {
    downtime: played.report.downtime(),
    failures: played.failures.map(failure => {
      others = played.failures.filter(it => it != failure)
      downtime_without = replay(hall, budget, deployments, others).downtime()
      WeighedFailure { part: failure.part, minute: failure.minute, downtime_without }
    }),
    worst,
    weak_points,
    advice: advise(hall, budget, played.placements, threats, worst.report.downtime()),
  }
}

// `outcomes` has one for each attack. Breaking more can do less harm, so it isn't enough to leave
// out one part at a time. But any subset that takes the service down has a weak point within it,
// which is cheaper, and so has already been found.
fn weak_points_of(service: Str, attacks: [Attack], outcomes: [Outcome]) -> List<WeakPoint> {
  var found = List<WeakPoint>()
  for i, outcome in outcomes {
    minutes = outcome.report.downtime_of(service)
    parts = outcome.failures.map(it => it.part)
    if minutes > 0 and not found.any(smaller => smaller.parts.all(part => parts.has(part))) {
      found.push(WeakPoint { service, parts, cost: attacks[i].cost, minutes })
    }
  }

  found
}

// The report that the game would give for this move of the gremlin's.
fn replay(hall: Hall, budget: Int, deployments: [Deployment], failures: [Failure]) -> Report {
  proved require placement.fits(hall, deployments)
  claim result == night.play(hall, deployments, sabotage.buy(hall, failures, budget))
  claim result.downtime() >= 0

  strikes = sabotage.buy(hall, failures, budget) catch _ { panic("the budget buys it") }
  night.play(hall, deployments, strikes)
}
