// Finds the best copy to move.
part of debrief

// One of the service's copies goes to another rack.
pub data Move { service: Text, from: Text, to: Text }

// `worst_downtime` is the most that any attack, or the gremlin's own move, would do after it.
pub data Advice { move: Move, worst_downtime: Int }

// The copy keeps its place in its service's list.
fn Move.applied_to(self, placements: [Placement]) -> List<Placement> {
  placements.map(it => Placement {
    ..it,
    racks: it.racks.map(rack => if it.service == @service and rack == @from { @to } else { rack }),
  })
}

// Each copy to each other rack, legal or not, in the order in which ties are settled.
fn all_moves(hall: Hall, placements: [Placement]) -> List<Move> {
  racks = hall.racks.map(rack => rack.name)
  hall.services.flat_map(service => {
    racks
      .filter(rack => placements.any(it => it.service == service.name and it.racks.has(rack)))
      .flat_map(from => racks
        .filter(to => to != from)
        .map(to => Move { service: service.name, from, to }))
  })
}

// The first legal move after which the worst of the `threats` does least, if that's under `worst`.
// The threats' order only affects how long this takes.
fn advise(
  hall: Hall,
  budget: Int,
  placements: [Placement],
  take threats: List<List<Failure>>,
  worst: Int,
) -> Advice? {
  var best: Advice? = none
  for move in all_moves(hall, placements) {
    deployments = placement.deploy(hall, move.applied_to(placements)) catch _ { continue }
    to_beat = best?.worst_downtime else worst
    if worst_under(to_beat, hall, budget, deployments, edit threats) is some(worst_downtime) {
      best = Advice { move, worst_downtime }
    }
  }

  best
}

// The most downtime that any of the threats does, or none as soon as one reaches `limit`. That one
// goes to the front, since it's likely to rule out the next move too. Playing every threat after
// every move would take up to 70,000 nights.
fn worst_under(
  limit: Int,
  hall: Hall,
  budget: Int,
  deployments: [Deployment],
  edit threats: List<List<Failure>>,
) -> Int? {
  proved require placement.fits(hall, deployments)

  var most = 0
  for i in 0..threats.size {
    most = max(most, replay(hall, budget, deployments, threats[i]).downtime())
    if most >= limit {
      threats[..=i].rotate_right(1)
      return none
    }
  }

  most
}
