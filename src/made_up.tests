// Makes up nights at random, and has audit.tests check them.
import random { Rng }
import ./architect
import ./audit { check_night }
import ./fixtures { ample_budget, night_in }
import ./hall { Hall }
import ./placement { Placement }
import ./reader
import ./report { Report }
import ./sabotage { Failure }
import ./timeline { Event, EventKind }

// A legal placement, made up at random.
pub fn any_placements(hall: Hall, edit rng: Rng) -> List<Placement> {
  loop {
    placements = hall.services.map(service => {
      needs = rng.between(1, 6)
      racks = rng.sample(hall.racks, rng.between(needs, needs + 4)).map(rack => rack.name)
      Placement { service: service.name, needs, racks }
    })

    _ = placement.deploy(hall, placements) catch _ { continue }
    return placements
  }
}

// Gives most of the services a spare. They often name the same rack, or one that another fills.
pub fn name_any_spares(edit placements: List<Placement>, hall: Hall, edit rng: Rng) {
  racks = rng.sample(hall.racks, 3).map(rack => rack.name)
  for edit it in placements {
    spare = racks[rng.below(racks.size)]
    if rng.chance(0.9) and not it.racks.has(spare) { it.spare = spare }
  }
}

// More than any budget buys, at minutes that often fall in a rebuild or on its last minute.
fn any_failures(hall: Hall, edit rng: Rng) -> List<Failure> {
  parts = rng.sample(hall.parts.filter(part => part.kind is not :switch), rng.between(1, 4))
  parts.map(part => Failure {
    part: part.name,
    minute: if rng.chance(0.8) { 10 * rng.below(6) } else { rng.below(480) },
  })
}

data Moves { hall: Hall, placements: List<Placement>, failures: List<Failure> }

fn any_moves(seed: Int, has_spares: Bool) -> Moves {
  var rng = random.new(seed)
  hall = architect.invent(rng.between(1, 9999))
  var placements = any_placements(hall, edit rng)
  failures = any_failures(hall, edit rng)
  if has_spares { name_any_spares(edit placements, hall, edit rng) }
  Moves { hall, placements, failures }
}

fn Moves.play(self) -> Report { night_in(@hall, @placements, @failures, ample_budget) }

fn Moves.audit(self) -> Report { check_night(@hall, @placements, @failures) }

test "a made-up night agrees with the model, and explains its outages" (seed: Int) {
  _ = any_moves(seed, has_spares: each(false, true)).audit()
}

test "500 nights agree with the model, and have every kind of event between them" {
  set_time_limit(120s)
  has_spares = each(false, true)
  var seen = Set<Text>()
  for seed in 0..500 {
    seen.extend(any_moves(seed, has_spares).audit().events.map(event => event.kind.name))
  }

  expect seen.size == EventKind.all.size
}

// Chance seldom strikes just as a rebuild ends, so this aims at its new rack and its old one.
test "nights with a failure in the minute that a rebuild ends agree with the model" {
  set_time_limit(120s)
  has_spares = each(false, true)
  for seed in 0..100 {
    moves = any_moves(seed, has_spares)
    Moves { hall, placements, failures } = moves
    end = moves.play().events.first_where(it => it.kind is :rebuilt) else continue
    for rack in hall.racks.filter(it => reader.racks_named(hall, end).has(it.name)) {
      aimed = Failure { part: hall.parts[rack.breaker].name, minute: end.minute }
      if not failures.any(it => it.part == aimed.part) {
        _ = check_night(hall, placements, failures + [aimed])
      }
    }
  }
}

// Chance seldom stops enough switches for one to be beside the point, so this aims at their power.
test "nights on which the network falls apart agree with the model" {
  set_time_limit(120s)
  has_spares = each(false, true)
  for seed in 0..200 {
    moves = any_moves(seed, has_spares)
    var rng = random.new(seed), supplies = List<Text>()
    for switch in rng.sample(moves.hall.parts.filter(it => it.kind is :switch), 3) {
      supplies.push_unique(moves.hall.parts[switch.powered_by else never].name)
    }

    failures = supplies.map(part => Failure { part, minute: 10 * rng.below(4) })
    _ = check_night(moves.hall, moves.placements, failures)
  }
}

fn Report.regroupings(self) -> List<Event> { @events.filter(it => it.kind is :regrouped) }

// Few nights have a regrouping, so this looks through more of them than the model has time for.
test "nights on which a service regroups agree with the model" {
  set_time_limit(120s)
  has_spares = each(false, true)
  var count = 0
  for seed in 500..3000 {
    moves = any_moves(seed, has_spares)
    if not moves.play().regroupings().is_empty() { count += moves.audit().regroupings().size }
  }

  expect count >= 50
}
