// A debrief as its players see it.
import json { Json }
import ./debrief { Debrief, WeakPoint, WeighedFailure }
import ./game { NightNumber }
import ./night_view { ReportView }
import ./sabotage { Failure }

data WorstView { failures: List<Failure>, report: ReportView }
data AdviceView { service: Text, from: Text, to: Text, worst_downtime: Int }

pub data DebriefView {
  night: Int,
  downtime: Int,
  failures: List<WeighedFailure>,
  worst: WorstView,
  weak_points: List<WeakPoint>,
  advice: AdviceView?,
}

pub DebriefView is Json { writes_null = true }

pub fn of(night: NightNumber, found: Debrief) -> DebriefView {
  Debrief { downtime, failures, worst, weak_points, advice } = found
  DebriefView {
    night,
    downtime,
    failures,
    worst: WorstView { failures: worst.failures, report: night_view.of_report(worst.report) },
    weak_points,
    advice: advice.map(it => AdviceView {
      service: it.relocation.service,
      from: it.relocation.from,
      to: it.relocation.to,
      worst_downtime: it.worst_downtime,
    }),
  }
}
