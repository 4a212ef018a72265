// Watches the model's night, and works out from how it changes which events a report should have,
// and what caused each. It believes nothing that the real night recorded.
import ./hall { Hall }
import ./model { ModelService, Work, World }
import ./placement { Placement }
import ./reader { racks_named }
import ./report { Report }
import ./sabotage { Failure }
import ./timeline { Event, EventKind }

// Names an event without its id or its wording, as in "30 copy_lost search east-a1".
type Label = Text

fn label(minute: Int, kind: EventKind, subject: Str, racks: [Text]) -> Label {
  "{minute} {kind} {subject} {racks.sorted().join(" ")}"
}

fn label_of(hall: Hall, event: Event) -> Label {
  label(event.minute, event.kind, event.subject, racks_named(hall, event))
}

type Notebook {
  minute: Int = 0,
  causes: Map<Label, Set<Label>> = Map(),
  stopped_by: Map<Text, Label> = Map(),  // for each part or room that has stopped
}

fn Notebook.note(
  edit self,
  kind: EventKind,
  subject: Str,
  racks: [Text],
  causes: [Label],
) -> Label {
  event = label(@minute, kind, subject, racks)
  @causes[event] = Set.of(causes)
  event
}

fn Notebook.stop(edit self, kind: EventKind, name: Str, causes: [Label]) {
  event = @note(kind, name, [], causes)
  if not @stopped_by.has(name) { @stopped_by[name] = event }
}

// What took a rack away from the service: its breaker, its room, its switch, or else the stopped
// switches around its island from which links lead to the group without passing through another.
fn Notebook.why_gone(self, world: World, service: ModelService, name: Str) -> List<Label> {
  hall = world.hall
  rack = world.rack(name)
  for own in [hall.parts[rack.breaker].name, hall.rooms[rack.room].name, world.switch_of(name)] {
    if @stopped_by.get(own) is some(event) { return [event] }
  }

  island = world.island(world.switch_of(name))
  links = hall.links.map(link => Set.of([hall.parts[link.a].name, hall.parts[link.b].name]))
  ends = links.filter(link => link.has_any(island)).flat_map(link => link.keys())
  around = ends.filter(end => world.dead.has(end))
  around
    .filter(switch => world.would_reach(switch, service, dead: around.filter(it => it != switch)))
    .map(switch => @stopped_by[switch])
}

// What has been seen of one service. The maps are by rack.
type Story {
  name: Text,
  running: List<Text>,
  rebuilt_by: Map<Text, Label> = Map(),
  taken_by: Map<Text, Label> = Map(),
  rebuild: (Work, Label)? = none,
  shift: (List<Text>, Label)? = none,
  is_down: Bool = false,
  outages: List<Set<(Text, Label)>> = [],  // Each one's losses, with their racks.
}

fn Story.origin(self, rack: Str) -> List<Label> {
  if @rebuilt_by.get(rack) is some(event) { [event] } else { [] }
}

// Returns the regrouping, if the group is now copies that were cut off a minute ago.
fn Story.watch_copies(
  edit self,
  world: World,
  service: ModelService,
  edit book: Notebook,
) -> Label? {
  old_group = @running.filter(rack => not @taken_by.has(rack))
  cut_off_by = service.serving.filter_map(rack => copy @taken_by.get(rack))
  for rack in @running {
    if service.serving.has(rack) {
      _ = @taken_by.swap_remove(rack)
    } else if not world.runs(rack) or not @taken_by.has(rack) {
      kind: EventKind = if world.runs(rack) { :copy_cut_off } else { :copy_lost }
      @taken_by[rack] =
        book.note(kind, @name, [rack], book.why_gone(world, service, rack) + @origin(rack))
    }
  }

  @running = service.racks.filter(rack => world.runs(rack))
  if cut_off_by.is_empty() { return none }
  expect cut_off_by.size == service.serving.size

  stopped = old_group.filter(rack => world.neighbors(rack).is_empty())
  left_behind = old_group.filter(rack => not stopped.has(rack))
  new_barriers = left_behind
    .flat_map(rack => book.why_gone(world, service, rack))
    .filter(switch => switch.starts_with("{book.minute} "))
  causes = cut_off_by + stopped.map(rack => @taken_by[rack]) + new_barriers
  regrouping = book.note(:regrouped, @name, service.serving, causes)
  for rack in left_behind { book.causes[@taken_by[rack]].add(regrouping) }
  regrouping
}

// An outage that goes on has each loss as it happens, even of a copy that's about to be replaced.
fn Story.watch_further_losses(edit self, service: ModelService) {
  if @is_down and service.serving.size < service.needs {
    for rack, event in @taken_by { @outages[@outages.size - 1].add((rack, event)) }
  }
}

// Returns the half-built copy that was lost, if one was.
fn Story.watch_rebuild_end(
  edit self,
  world: World,
  service: ModelService,
  regrouping: Label?,
  edit book: Notebook,
) -> (Text, Label)? {
  (work, start) = try @rebuild.take()

  // It's lost as a whole copy would be: its rack can't talk at all, or not to those that serve.
  if not Set.of(world.neighbors(work.to)).has_all(Set.of(service.serving + [work.to])) {
    var causes = book.why_gone(world, service, work.to) + [start]
    if regrouping is some(event) and world.neighbors(work.to).has(work.to) { causes.push(event) }
    return (work.to, book.note(:rebuild_abandoned, @name, [work.to], causes))
  }

  if @taken_by.get(work.from) is some(cause) {
    _ = book.note(:rebuild_abandoned, @name, [work.to], [cause])
  } else if service.racks.has(work.to) {
    @rebuilt_by[work.to] = book.note(:rebuilt, @name, [work.to, work.replaces], [start])
    _ = @taken_by.swap_remove(work.replaces)
  } else {
    @rebuild = (work, start)
  }

  none
}

fn Story.watch_rebuild_start(edit self, service: ModelService, edit book: Notebook) {
  if @rebuild is none and service.rebuild is some(work) {
    causes = [@taken_by[work.replaces]]
    @rebuild = (work, book.note(:rebuild_started, @name, [work.from, work.to], causes))
  }
}

fn Story.watch_health(
  edit self,
  service: ModelService,
  half_built: (Text, Label)?,
  edit book: Notebook,
) {
  was_down = replace(edit @is_down, service.serving.size < service.needs)
  if @is_down and not was_down {
    _ = book.note(:service_down, @name, [], @taken_by.values())
    @outages.push(Set())
  } else if was_down and not @is_down {
    _ = book.note(:service_up, @name, [], service.serving.flat_map(rack => @origin(rack)))
  }

  if @is_down {
    edit losses = @outages[@outages.size - 1]
    for rack, event in @taken_by { losses.add((rack, event)) }
    if half_built is some(loss) { losses.add(loss) }
  }

  if @is_down or @taken_by.is_empty() {
    @shift = none
  } else if @shift?.0 != service.serving {
    @shift = (service.serving, book.note(:load_shifted, @name, service.serving, @taken_by.values()))
  }
}

// Why the service draws more in a rack than it would on a calm night.
fn Story.why_hotter(self, rack: Text) -> List<Label> {
  if @shift is some((racks, event)) and racks.has(rack) {
    @origin(rack) + [event]
  } else {
    @origin(rack)
  }
}

pub type Witness {
  failures: List<Failure>,
  stories: List<Story>,
  book: Notebook = Notebook {},
  strain: Map<Text, Int> = Map(),
  strained_by: Map<Text, Set<Label>> = Map(),
}

pub fn Witness.new(placements: [Placement], failures: [Failure]) -> Witness {
  Witness { failures, stories: placements.map(it => Story { name: it.service, running: it.racks }) }
}

pub fn Witness.watch(edit self, minute: Int, world: World) {
  @book.minute = minute
  @watch_equipment(world)
  for i, edit story in @stories {
    service = world.services[i]
    regrouping = story.watch_copies(world, service, edit @book)
    story.watch_further_losses(service)
    half_built = story.watch_rebuild_end(world, service, regrouping, edit @book)
    story.watch_rebuild_start(service, edit @book)
    story.watch_health(service, half_built, edit @book)
  }

  @watch_strain(world)
}

fn Witness.watch_equipment(edit self, world: World) {
  hall = world.hall
  for failure in @failures {
    if failure.minute == @book.minute { @book.stop(:broken, failure.part, []) }
  }

  for part in hall.parts {
    if not world.dead.has(part.name) or @book.stopped_by.has(part.name) { continue }
    if part.powered_by is some(supply) and world.dead.has(hall.parts[supply].name) {
      @book.stop(:lost_power, part.name, [@book.stopped_by[hall.parts[supply].name]])
    } else {
      @book.stop(:tripped, part.name, @strained_by[part.name].keys())
    }
  }

  for room in hall.rooms {
    if not world.dead.has(room.name) or @book.stopped_by.has(room.name) { continue }
    chillers = @lost_chillers(hall, room.name)
    if chillers.size == room.chillers.size {
      @book.stop(:lost_cooling, room.name, chillers)
    } else {
      @book.stop(:overheated, room.name, @strained_by[room.name].keys())
    }
  }
}

// `name` may be a breaker's, which has none.
fn Witness.lost_chillers(self, hall: Hall, name: Str) -> List<Label> {
  room = hall.rooms.first_where(it => it.name == name) else return []
  room.chillers.filter_map(id => copy @book.stopped_by.get(hall.parts[id].name))
}

// Strain is blamed on what was amiss in the minutes when it grew, since it was last at nothing.
fn Witness.watch_strain(edit self, world: World) {
  for name, strain in world.strain {
    if strain == 0 { _ = @strained_by.swap_remove(name) }
    if strain <= (@strain.get(name) else 0) { continue }
    var causes = @lost_chillers(world.hall, name)
    for rack in world.hall.racks {
      if name != world.hall.parts[rack.breaker].name and name != world.hall.rooms[rack.room].name {
        continue
      }

      for story in @stories {
        if story.running.has(rack.name) { causes += story.why_hotter(rack.name) }
      }
    }

    @strained_by.get_or_insert(name, Set()).extend(causes)
  }

  @strain = world.strain
}

// The report has just the events that were seen, with just their causes, and just their losses.
pub fn Witness.expect_true(self, hall: Hall, morning: Report) {
  labels = morning.events.map(event => label_of(hall, event))
  expect labels.sorted() == @book.causes.keys().sorted()
  for id, event in morning.events {
    expect (labels[id], event.causes.map(cause => labels[cause]).sorted())
      == (labels[id], @book.causes[labels[id]].keys().sorted())
  }

  for story in @stories {
    outages = morning.explanations.map(it => it.outage).filter(it => it.service == story.name)
    expect outages.map(it => it.losses.map(loss => (loss.rack, labels[loss.event])).sorted())
      == story.outages.map(losses => losses.keys().sorted())
  }
}
