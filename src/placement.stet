// The builder's move: where each service's copies go, and how many it needs.
import json { Json }
import ./hall { Hall, PartId, RackId, RoomId, Service, Slots }
import ./load { Draw }
import ./refusal { Refusal }

// The slots that all of the builder's copies may fill.
pub const slot_allowance = 60

pub type Needs = Int where 1 <= it <= 100

// One service's part of the move, as the builder wrote it. `spare` is the rack that its rebuilds
// prefer. Naming one takes no slots and no power, and doesn't keep other services out of it.
pub data Placement { service: Text, needs: Needs, racks: List<Text>, spare: Text? = none }
pub Placement is Json

// The same, with its names looked up.
pub data Deployment { service: Service, needs: Needs, racks: List<RackId>, spare: RackId? = none }

// Any `needs` copies have to hold the whole service between them, and each has a slot of overhead.
pub fn Deployment.copy_slots(self) -> Int { @service.size.ceil_div(@needs) + 1 }

spec fn has_no_repeats(racks: [RackId]) -> Bool {
  every rack: RackId { racks.count(it => it == rack) <= 1 }
}

// The copies fit the allowance and their racks, and no rack has two of one service.
pub spec fn fits(hall: Hall, deployments: [Deployment]) -> Bool {
  deployments.sum(it => it.racks.size * it.copy_slots()) <= slot_allowance
    and (every it in deployments { has_no_repeats(it.racks) })
    and every id: RackId {
      if hall.racks.get(Int(id)) is some(rack) {
        deployments.sum(it => if it.racks.has(id) { it.copy_slots() } else { 0 }) <= rack.slots
      }
    }
}

// What each of a service's copies draws while they're all serving.
pub spec fn Deployment.calm_watts(self) -> Int {
  100 * @copy_slots() + if @racks.is_empty() { 0 } else { @service.work.ceil_div(@racks.size) }
}

pub spec fn Deployment.calm_load(self) -> [Draw] {
  @racks.map(rack => Draw { rack, watts: @calm_watts() })
}

// Each service has the copies that it needs, and together they overload nothing.
pub spec fn is_stable(hall: Hall, deployments: [Deployment]) -> Bool {
  (every it in deployments { it.racks.size >= it.needs })
    and load.is_bearable(hall, deployments.flat_map(it => it.calm_load()))
}

spec fn has_spare_apart(deployment: Deployment) -> Bool {
  every rack in deployment.racks { deployment.spare != rack }
}

spec fn is_as_written(hall: Hall, deployment: Deployment, placement: Placement) -> Bool {
  deployment.service.name == placement.service
    and deployment.needs == placement.needs
    and (deployment.spare is none) == (placement.spare is none)
    and (if deployment.spare is some(spare) { hall.racks.get(Int(spare))?.name == placement.spare })
    and deployment.racks.size == placement.racks.size
    and every i, rack in deployment.racks { hall.racks.get(Int(rack))?.name == placement.racks[i] }
}

// Returns a deployment for each of the hall's services, in the hall's order, or fails with a
// Refusal.
pub fn deploy(hall: Hall, placements: [Placement]) -> List<Deployment> {
  claim if succeeds { fits(hall, result) and is_stable(hall, result) }
  claim if succeeds {
    every it in result { has_spare_apart(it) }
  }

  claim if succeeds {
    result.map(it => it.service) == hall.services and every it in result {
      any placement in placements { is_as_written(hall, it, placement) }
    }
  }

  for placement in placements {
    if not hall.services.any(service => service.name == placement.service) {
      fail Refusal { reason: :unknown_name, message: "There is no service {placement.service}." }
    }
  }

  deployments = hall.services.map(service => deploy_one(hall, service, placements))
  check_space(hall, deployments)
  check_calm_night(hall, deployments)
  deployments
}

fn deploy_one(hall: Hall, service: Service, placements: [Placement]) -> Deployment {
  claim if succeeds {
    has_no_repeats(result.racks) and result.racks.size >= result.needs and has_spare_apart(result)
  }

  claim if succeeds {
    result.service == service
      and any placement in placements { is_as_written(hall, result, placement) }
  }

  placement = match placements.filter(it => it.service == service.name) {
    [only] => only
    [] => fail Refusal { reason: :service_left_out, message: "{service.name} has to be placed." }
    else => fail Refusal { reason: :listed_twice, message: "{service.name} is placed twice." }
  }

  var racks = List<RackId>()
  for name in placement.racks {
    rack = rack_named(hall, name)
    if racks.has(rack) {
      fail Refusal {
        reason: :listed_twice,
        message: "{name} can hold only one copy of {service.name}.",
      }
    }

    racks.push(rack)
  }

  spare: RackId? = if placement.spare is some(name) { rack_named(hall, name) } else { none }
  if spare is some(rack) and racks.has(rack) {
    message = "{hall.racks[rack].name} has a copy of {service.name}, so it can't be its spare."
    fail Refusal { reason: :listed_twice, message }
  }

  if racks.size < placement.needs {
    message =
      "{service.name} needs {placement.needs.with_noun("copy", "copies")}, and has {racks.size}."
    fail Refusal { reason: :too_few_copies, message }
  }

  deployment = Deployment { service, needs: placement.needs, racks, spare }
  prove placements.has(placement) and is_as_written(hall, deployment, placement)
  deployment
}

fn rack_named(hall: Hall, name: Str) -> RackId {
  claim if succeeds { hall.racks.get(Int(result))?.name == name }

  hall.find_rack(name)
    else fail Refusal { reason: :unknown_name, message: "There is no rack {name}." }
}

fn check_space(hall: Hall, deployments: [Deployment]) {
  for id: RackId, rack in hall.racks {
    used = deployments.sum(it => if it.racks.has(id) { it.copy_slots() } else { 0 })
    if used > rack.slots {
      message = "{rack.name} has {rack.slots} slots, and its copies would fill {used}."
      fail Refusal { reason: :rack_full, message }
    }
  }

  total = deployments.sum(it => it.racks.size * it.copy_slots())
  if total > slot_allowance {
    message = "The copies would fill {total} slots, and you may fill {slot_allowance}."
    fail Refusal { reason: :over_slot_allowance, message }
  }
}

// A hall that failed by itself would have an outage that no gremlin explains.
fn check_calm_night(hall: Hall, deployments: [Deployment]) {
  claim if succeeds {
    load.is_bearable(hall, deployments.flat_map(it => it.calm_load()))
  }

  draws = deployments.flat_map(calm_draws)
  for id: PartId, part in hall.parts {
    watts = load.total(load.on_breaker(hall, draws, id))
    if watts > part.rating {
      message = "{part.name} would carry {watts} W, and its limit is {part.rating} W."
      fail Refusal { reason: :breaker_overloaded, message }
    }
  }

  for id: RoomId, room in hall.rooms {
    heat = load.total(load.in_room(hall, draws, id))
    cooling = load.cooling(hall, room.chillers)
    if heat > cooling {
      message = "{room.name} would make {heat} W of heat, and its chillers take {cooling} W."
      fail Refusal { reason: :room_too_hot, message }
    }
  }
}

fn calm_draws(deployment: Deployment) -> List<Draw> {
  claim result == deployment.calm_load()

  watts = load.idle_watts(deployment.copy_slots())
    + load.work_watts(deployment.service, deployment.racks.size)
  deployment.racks.map(rack => Draw { rack, watts })
}
