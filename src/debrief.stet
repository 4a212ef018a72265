// Looks back on a night by playing it again in other ways.
import json { Json }
import ./attack
import ./game { PlayedNight }
import ./hall { Hall }
import ./night
import ./placement { Deployment }
import ./report { Report }
import ./sabotage { Failure }

// One of the gremlin's failures, and the night's downtime had just that one been left out.
pub data WeighedFailure is Json { part: Text, minute: Int, downtime_without: Int }

// A move of the gremlin's, and what comes of it.
pub data Outcome { failures: List<Failure>, report: Report }

pub data Debrief { downtime: Int, failures: List<WeighedFailure>, worst: Outcome }

// It's given one night and not the game, so it can't tell of another.
pub fn of(hall: Hall, budget: Int, played: PlayedNight) -> Debrief {
  deployments = placement.deploy(hall, played.placements) catch _ {
    panic("it was legal when it was made")
  }

  attacks = attack.all(hall, budget)
  var outcomes = attacks.map(it => {
    failures = it.failures(hall)
    Outcome { failures, report: replay(hall, budget, deployments, failures) }
  })

  // The first wins a tie, so the gremlin's own move is the worst only if it did strictly more.
  outcomes.push(Outcome { failures: played.failures, report: played.report })
  worst = outcomes.max_by(it => it.report.downtime()) else never

  Debrief {
    downtime: played.report.downtime(),
    failures: played.failures.map(failure => {
      others = played.failures.filter(it => it != failure)
      downtime_without = replay(hall, budget, deployments, others).downtime()
      WeighedFailure { part: failure.part, minute: failure.minute, downtime_without }
    }),
    worst,
  }
}

// The report that the game would give for this move of the gremlin's.
fn replay(hall: Hall, budget: Int, deployments: [Deployment], failures: [Failure]) -> Report {
  proved require placement.fits(hall, deployments)

  strikes = sabotage.buy(hall, failures, budget) catch _ { panic("the budget buys it") }
  night.play(hall, deployments, strikes)
}
