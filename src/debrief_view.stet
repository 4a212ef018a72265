// A debrief as its players see it.
import json { Json }
import ./debrief { Debrief, WeighedFailure }
import ./game { NightNumber }

pub data DebriefView { night: Int, downtime: Int, failures: List<WeighedFailure> }
pub DebriefView is Json { writes_null = true }

pub fn of(night: NightNumber, found: Debrief) -> DebriefView {
  DebriefView { night, downtime: found.downtime, failures: found.failures }
}
