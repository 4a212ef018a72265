// Finds the best copy to relocate.
part of debrief

// One of the service's copies goes to another rack.
pub data Relocation { service: Text, from: Text, to: Text }

// `worst_downtime` is the most that any attack, or the gremlin's own move, would do after it.
pub data Advice { relocation: Relocation, worst_downtime: Int }

// The copy keeps its place in its service's list.
fn Relocation.applied_to(self, placements: [Placement]) -> List<Placement> {
  claim result.map(it => (it.service, it.spare)) == placements.map(it => (it.service, it.spare))

  placements.map(it => Placement {
    ..it,
    racks: it.racks.map(rack => if it.service == @service and rack == @from { @to } else { rack }),
  })
}

// Returns none if the game would refuse the placement that this leaves.
fn Relocation.deploy(self, hall: Hall, placements: [Placement]) -> List<Deployment>? {
  claim if result is some(relocated) {
    placement.fits(hall, relocated) and placement.is_stable(hall, relocated)
  }

  placement.deploy(hall, @applied_to(placements)) catch _ { return none }
}

// Each copy to each other rack, legal or not, in the order in which ties are settled.
fn all_relocations(hall: Hall, placements: [Placement]) -> List<Relocation> {
  racks = hall.racks.map(rack => rack.name)
  hall.services.flat_map(service => {
    racks
      .filter(rack => placements.any(it => it.service == service.name and it.racks.has(rack)))
      .flat_map(from => racks
        .filter(to => to != from)
        .map(to => Relocation { service: service.name, from, to }))
  })
}

// The first legal relocation after which the worst of the `threats` does least, if that's under
// `worst`. The threats' order only affects how long this takes.
fn advise(
  hall: Hall,
  budget: Int,
  placements: [Placement],
  take threats: List<List<Failure>>,
  worst: Int,
) -> Advice? {
  claim if result is some(advice) {
    advice.worst_downtime < worst
      and all_relocations(hall, placements).has(advice.relocation)
      and advice.relocation.deploy(hall, placements) is some(relocated)
      and every it in old threats {
        replay(hall, budget, relocated, it).downtime() <= advice.worst_downtime
      }
  }

  // After any legal relocation, some threat does at least as much as is promised.
  claim every relocation in all_relocations(hall, placements) {
    if relocation.deploy(hall, placements) is some(relocated) {
      any it in old threats {
        replay(hall, budget, relocated, it).downtime() >= (result?.worst_downtime else worst)
      }
    }
  }

  var best: Advice? = none
  for relocation in all_relocations(hall, placements) {
    invariant is_permutation(threats, old threats)

    deployments = relocation.deploy(hall, placements) else continue
    to_beat = best?.worst_downtime else worst
    if worst_under(to_beat, hall, budget, deployments, edit threats) is some(worst_downtime) {
      best = Advice { relocation, worst_downtime }
    }
  }

  best
}

// The most downtime that any of the threats does, or none as soon as one reaches `limit`. That one
// goes to the front, since it's likely to rule out the next relocation too. Playing every threat
// after every relocation would take up to 70,000 nights.
fn worst_under(
  limit: Int,
  hall: Hall,
  budget: Int,
  deployments: [Deployment],
  edit threats: List<List<Failure>>,
) -> Int? {
  proved require placement.fits(hall, deployments)
  require not threats.is_empty()
  claim is_permutation(threats, old threats)
  claim if result is some(most) {
    most < limit
      and every it in old threats { replay(hall, budget, deployments, it).downtime() <= most }
  }

  claim any it in old threats {
    replay(hall, budget, deployments, it).downtime() >= (result else limit)
  }

  var most = 0
  for i in 0..threats.size {
    invariant if i == 0 {
      most == 0
    } else {
      any it in threats { replay(hall, budget, deployments, it).downtime() == most }
    }

    most = max(most, replay(hall, budget, deployments, threats[i]).downtime())
    if most >= limit {
      threats[..=i].rotate_right(1)
      return none
    }
  }

  most
}
