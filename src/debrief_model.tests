// A slow, plain debrief, written from the rules in README.md. It skips nothing, and shares only the
// playing of a night with the real one.
import ./debrief { Advice, Debrief, Relocation, Outcome, WeakPoint, WeighedFailure }
import ./game { PlayedNight }
import ./hall { Hall }
import ./night
import ./placement { Placement }
import ./report { Report }
import ./sabotage { Failure }

// Returns none if the game would refuse either move.
fn play(hall: Hall, budget: Int, placements: [Placement], failures: [Failure]) -> Report? {
  deployments = placement.deploy(hall, placements) catch _ { return none }
  night.play(hall, deployments, sabotage.buy(hall, failures, budget) catch _ { return none })
}

fn cost(hall: Hall, parts: [Int]) -> Int {
  parts.sum(i => match hall.parts[i].kind {
    :chiller => 1
    :breaker => 2
    :feed => 4
    :switch => 99
  })
}

// The sets that the budget buys and that begin with `parts`. A part is its position in the hall.
fn sets_from(hall: Hall, budget: Int, parts: [Int]) -> List<List<Int>> {
  if cost(hall, parts) > budget { return [] }
  var sets: List<List<Int>> = [copy parts]
  for next in ((parts.last() else -1) + 1)..hall.parts.size {
    sets += sets_from(hall, budget, parts + [next])
  }

  sets
}

fn weak_points(hall: Hall, sets: [List<Int>], outcomes: [Outcome]) -> List<WeakPoint> {
  var found = List<WeakPoint>()
  for service in hall.services {
    minutes = outcomes.map(it => {
      outages = it.report.explanations.map(explanation => explanation.outage)
      outages
        .filter(outage => outage.service == service.name)
        .sum(outage => outage.until - outage.from)
    })

    for i, set in sets {
      var is_weak = minutes[i] >= 1
      for j, other in sets {
        if j != i and other.all(part => set.has(part)) and minutes[j] >= 1 { is_weak = false }
      }

      if is_weak {
        parts = set.map(part => hall.parts[part].name)
        found.push(WeakPoint {
          service: service.name,
          parts,
          cost: cost(hall, set),
          minutes: minutes[i],
        })
      }
    }
  }

  found
}

pub fn relocated(take placements: List<Placement>, relocation: Relocation) -> List<Placement> {
  edit changed =
    placements.first_where(it => it.service == relocation.service) else panic("it's placed")
  changed.racks[changed.racks.find(relocation.from) else panic("a copy is there")] = relocation.to
  placements
}

// Every legal relocation, in the hall's order, with the most that any of the `threats` does after
// it.
fn weigh_relocations(
  hall: Hall,
  budget: Int,
  placements: List<Placement>,
  threats: [Outcome],
) -> List<Advice> {
  var weighed = List<Advice>()
  for service in hall.services {
    for from in hall.racks {
      if not placements.any(it => it.service == service.name and it.racks.has(from.name)) {
        continue
      }

      for to in hall.racks {
        relocation = Relocation { service: service.name, from: from.name, to: to.name }
        after = relocated(placements, relocation)
        harms = threats.filter_map(it => play(hall, budget, after, it.failures)?.downtime())
        if to != from and harms.max() is some(worst_downtime) {
          weighed.push(Advice { relocation, worst_downtime })
        }
      }
    }
  }

  weighed
}

pub fn of(hall: Hall, budget: Int, played: PlayedNight) -> Debrief {
  PlayedNight { placements, failures, report } = played
  sets = sets_from(hall, budget, []).sorted_by(it => it.size).sorted_by(it => cost(hall, it))
  attacks = sets.map(set => {
    parts = set.map(i => Failure { part: hall.parts[i].name })
    Outcome { failures: parts, report: play(hall, budget, placements, parts) else never }
  })

  threats = attacks + [Outcome { failures, report }]
  var worst = threats[0]
  for it in threats {
    if it.report.downtime() > worst.report.downtime() { worst = it }
  }

  ranked = weigh_relocations(hall, budget, placements, threats).sorted_by(it => it.worst_downtime)
  Debrief {
    downtime: report.downtime(),
    failures: List.filled_by(failures.size, i => WeighedFailure {
      part: failures[i].part,
      minute: failures[i].minute,
      downtime_without: (play(hall, budget, placements, failures[..i] + failures[i + 1..])
        else never).downtime(),
    }),
    weak_points: weak_points(hall, sets, attacks),
    advice: ranked.first_where(it => it.worst_downtime < worst.report.downtime()),
    worst,
  }
}
