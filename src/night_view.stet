// A night as its players see it: the moves, and the morning's report once it has been played.
import json { Json }
import ./game { Game, NightNumber, budgets }
import ./placement { Placement }
import ./report { Explanation, Report }
import ./sabotage { Failure }
import ./timeline { EventId, EventKind }

data EventView { id: Int, minute: Int, kind: EventKind, text: Text, causes: List<EventId> }
data DependencyView { name: Text, lost_copies: List<Text> }

data OutageView {
  service: Text,
  from: Int,
  until: Int,
  minutes: Int,
  shared_dependencies: List<DependencyView>,
  chain: List<EventView>,
}

pub data ReportView { downtime: Int, outages: List<OutageView>, timeline: List<EventView> }
pub ReportView is Json

pub data NightView {
  night: Int,
  budget: Int,
  services: List<Placement>,
  failures: List<Failure>? = none,
  report: ReportView? = none,
}

pub NightView is Json { writes_null = true }

// Returns none until the builder has placed that night's copies.
pub fn of(game: Game, night: NightNumber) -> NightView? {
  budget = budgets[night - 1]
  if game.nights.get(night - 1) is some(played) {
    (services, failures) = (played.placements, played.failures)
    NightView { night, budget, services, failures, report: of_report(played.report) }
  } else if night == game.nights.size + 1 {
    NightView { night, budget, services: try game.placed }
  } else {
    none
  }
}

pub fn of_report(report: Report) -> ReportView {
  ReportView {
    downtime: report.downtime(),
    outages: report.explanations.map(explanation => of_outage(report, explanation)),
    timeline: List.filled_by(report.events.size, id => of_event(report, id)),
  }
}

fn of_outage(report: Report, explanation: Explanation) -> OutageView {
  Explanation { outage, dependencies, chain } = explanation
  OutageView {
    service: outage.service,
    from: outage.from,
    until: outage.until,
    minutes: outage.until - outage.from,
    shared_dependencies: dependencies.map(it => DependencyView {
      name: it.name,
      lost_copies: it.racks,
    }),
    chain: chain.map(id => of_event(report, id)),
  }
}

fn of_event(report: Report, id: EventId) -> EventView {
  event = report.events[id]
  EventView { id, minute: event.minute, kind: event.kind, text: event.text, causes: event.causes }
}
