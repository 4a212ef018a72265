// A slow, plain night, written from the rules in README.md. It shares only the hall's data and the
// moves with the real one, and knows everything by its name.
import ./hall { Hall, Rack }
import ./placement { Placement }
import ./sabotage { Failure }

pub data Work { from: Text, to: Text, replaces: Text, minutes_left: Int }

pub data ModelService {
  needs: Int,
  slots: Int,
  work: Int,
  racks: List<Text>,
  spare: Text?,
  serving: List<Text> = [],
  rebuild: Work? = none,
}

pub data World {
  hall: Hall,
  services: List<ModelService>,
  dead: Set<Text> = Set(),
  strain: Map<Text, Int> = Map(),
}

pub fn World.rack(self, name: Str) -> Rack {
  @hall.racks.first_where(it => it.name == name) else panic("no such rack")
}

pub fn World.runs(self, name: Str) -> Bool {
  rack = @rack(name)
  not @dead.has(@hall.parts[rack.breaker].name) and not @dead.has(@hall.rooms[rack.room].name)
}

pub fn World.switch_of(self, rack: Str) -> Text { @hall.parts[@rack(rack).switch].name }

// The working switches that this one can reach, itself included.
pub fn World.island(self, first: Text) -> Set<Text> {
  var seen = Set.of([first]), size = 0
  while seen.size > size {
    size = seen.size
    for link in @hall.links {
      (a, b) = (@hall.parts[link.a].name, @hall.parts[link.b].name)
      if seen.has(a) and not @dead.has(b) { seen.add(b) }
      if seen.has(b) and not @dead.has(a) { seen.add(a) }
    }
  }

  seen
}

// Whether this switch could reach the service's group, if nothing had stopped but `dead`.
pub fn World.would_reach(self, switch: Text, service: ModelService, dead: [Text]) -> Bool {
  island = World { ..self, dead: Set.of(dead) }.island(switch)
  not dead.has(switch) and service.serving.any(rack => island.has(@switch_of(rack)))
}

// The running racks that this one can talk to, itself included.
pub fn World.neighbors(self, name: Str) -> List<Text> {
  first = @switch_of(name)
  if not @runs(name) or @dead.has(first) { return [] }
  seen = @island(first)
  @hall.racks
    .filter(it => seen.has(@hall.parts[it.switch].name) and @runs(it.name))
    .map(it => it.name)
}

fn World.in_hall_order(self, names: [Text]) -> List<Text> {
  @hall.racks.map(it => it.name).filter(name => names.has(name))
}

fn World.fail_equipment(edit self) {
  for _ in 0..3 {
    for part in @hall.parts {
      is_unpowered = part.powered_by is some(supply) and @dead.has(@hall.parts[supply].name)
      if is_unpowered or (@strain.get(part.name) else 0) >= 5000 { @dead.add(part.name) }
    }
  }

  for room in @hall.rooms {
    is_uncooled = room.chillers.all(id => @dead.has(@hall.parts[id].name))
    if is_uncooled or (@strain.get(room.name) else 0) >= 20_000 { @dead.add(room.name) }
  }
}

fn World.serve(self, take service: ModelService) -> ModelService {
  service.serving = []
  for name in @in_hall_order(service.racks) {
    group = @neighbors(name).filter(it => service.racks.has(it))
    if group.size > service.serving.size { service.serving = group }
  }

  if service.rebuild.take() is some(work)
      and service.serving.has(work.from)
      and @neighbors(work.from).has(work.to) {
    if work.minutes_left > 1 {
      service.rebuild = Work { ..work, minutes_left: work.minutes_left - 1 }
    } else {
      service.racks = service.racks.filter(it => it != work.replaces) + [work.to]
      service.serving = @in_hall_order(service.serving + [work.to])
    }
  }

  service
}

fn World.free(self, name: Str) -> Int {
  users = @services.filter(it => it.racks.has(name) or it.rebuild?.to == name)
  @rack(name).slots - users.sum(it => it.slots)
}

fn World.next_rebuild(self, service: ModelService) -> Work? {
  from = try service.serving.first()
  missing = @in_hall_order(service.racks).filter(it => not service.serving.has(it))
  replaces = try (missing.first_where(it => not @runs(it)) else missing.first())
  var to: Text? = none, most = service.slots - 1
  for name in @neighbors(from) {
    if not service.racks.has(name) and @free(name) > most { (to, most) = (name, @free(name)) }
  }

  if service.spare is some(spare) {
    is_useless = not @runs(spare) or not @neighbors(from).has(spare) or service.racks.has(spare)
    if not is_useless and @free(spare) >= service.slots { to = spare }
  }

  Work { from, to: try to, replaces, minutes_left: 10 * service.slots }
}

fn World.add_strain(edit self) {
  var excess = Map<Text, Int>()
  for part in @hall.parts {
    if part.kind is :breaker { excess[part.name] = -part.rating }
  }

  for room in @hall.rooms {
    running = room.chillers.filter(id => not @dead.has(@hall.parts[id].name))
    excess[room.name] = -running.sum(id => @hall.parts[id].rating)
  }

  for service in @services {
    count = service.serving.size
    for name in service.racks.filter(it => @runs(it)) {
      is_working = count >= service.needs and service.serving.has(name)
      watts = 100 * service.slots + if is_working { (service.work + count - 1) / count } else { 0 }
      excess.get_or_insert(@hall.parts[@rack(name).breaker].name, 0) += watts
      excess.get_or_insert(@hall.rooms[@rack(name).room].name, 0) += watts
    }
  }

  for name, watts in excess { @strain[name] = max(0, (@strain.get(name) else 0) + watts) }
}

// The minutes in which each service is down. The placements have to be in the hall's order.
// `watch` is shown the world after each minute in which anything changed.
pub fn minutes_down(
  hall: Hall,
  placements: [Placement],
  failures: [Failure],
  watch: fn(Int, World),
) -> List<List<Int>> {
  var world = World { hall, services: [] }, down = List.filled(placements.size, List<Int>())
  for i, service in hall.services {
    Placement { needs, racks, spare, .. } = placements[i]
    slots = (service.size + needs - 1) / needs + 1
    world.services.push(ModelService { needs, slots, work: service.work, racks, spare })
  }

  var is_settled = false
  for minute in 0..480 {
    // Working through the quiet minutes too would make the tests ten times as slow.
    if not is_settled or failures.any(it => it.minute == minute) {
      before = (copy world.dead, copy world.services, copy world.strain)
      for failure in failures {
        if failure.minute == minute { world.dead.add(failure.part) }
      }

      world.fail_equipment()
      world.services = world.services.map(service => world.serve(service))
      for i in 0..world.services.size {
        if world.services[i].rebuild is none {
          world.services[i].rebuild = world.next_rebuild(world.services[i])
        }
      }

      world.add_strain()
      watch(minute, world)
      is_settled = before == (world.dead, world.services, world.strain)
    }

    for i, service in world.services {
      if service.serving.size < service.needs { down[i].push(minute) }
    }
  }

  down
}
