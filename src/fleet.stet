// One service's copies during a night.
import ./blame
import ./hall { Hall, RackId }
import ./load { Draw }
import ./network { Island, Reach, island_of }
import ./outage_log { Loss, Outage }
import ./placement { Deployment }
import ./plant { Plant }
import ./timeline { EventId, Timeline }

// A connected copy is on the service's main island. One that's cut off still runs, somewhere else.
pub type Status = connected | cut_off(EventId) | lost(EventId)

// The event that took a copy away from its service, or none while it's connected.
pub fn Status.cause(self) -> EventId? {
  match self {
    :connected => none
    :cut_off(event) | :lost(event) => event
  }
}

pub data Replica { rack: RackId, status: Status = :connected, rebuilt_by: EventId? = none }

// Where a service's group is in one minute.
pub data Grouping {
  // The island that the group is on, or none if no copy is connected.
  main_island: Island?,
  // The event in which the service went back to copies that were cut off, if it has just done that.
  regrouping: EventId? = none,
}

// Marks a copy that isn't in its service's group as lost or cut off, and tells of it if that's
// news.
fn Replica.drop_out(
  edit self,
  service: Str,
  hall: Hall,
  plant: Plant,
  grouping: Grouping,
  edit timeline: Timeline,
) {
  rack = hall.racks[@rack]
  is_lost = not plant.runs(rack)
  is_news = @status is :connected or (is_lost and @status is :cut_off(_))
  if not is_news { return }

  causes = blame.why_gone(hall, plant, rack, @rebuilt_by, grouping)
  if is_lost {
    text = "{service} lost its copy in {rack.name}."
    @status = :lost(timeline.record(:copy_lost, service, text, causes))
  } else {
    text = "{service} lost touch with its copy in {rack.name}."
    @status = :cut_off(timeline.record(:copy_cut_off, service, text, causes))
  }
}

// Reading the copy in `source` to make one in `target`, which takes the place of the one in
// `replaces`.
pub data Job { source: RackId, target: RackId, replaces: RackId }
pub data Rebuild { job: Job, ends: Int, started_by: EventId }

// These racks are doing the work of missing copies as well as their own.
pub data Shift { racks: List<RackId>, event: EventId }

pub data Fleet {
  plan: Deployment,
  replicas: List<Replica>,
  shift: Shift? = none,
  rebuild: Rebuild? = none,
  outages: List<Outage> = [],
}

// It's just as the builder placed it.
pub spec fn Fleet.is_untouched(self) -> Bool {
  @replicas == @plan.racks.map(rack => Replica { rack })
    and self == Fleet { plan: @plan, replicas: @replicas }
}

pub fn Fleet.new(plan: Deployment) -> Fleet {
  claim result.plan == plan and result.is_untouched()
  claim every rack: RackId { result.copies_in(rack) == plan.racks.count(it => it == rack) }

  Fleet { plan, replicas: plan.racks.map(rack => Replica { rack }) }
}

pub fn Fleet.name(self) -> Str { @plan.service.name }

pub fn Fleet.connected_count(self) -> Int { @replicas.count(it => it.status is :connected) }

// The racks of its group, in the order of its placement.
fn Fleet.serving_racks(self) -> List<RackId> {
  @replicas.filter(it => it.status is :connected).map(it => it.rack)
}

pub fn Fleet.is_up(self) -> Bool { @connected_count() >= @plan.needs }

// Whether a copy in this rack would be neither lost nor cut off.
pub fn Fleet.is_in_touch_with(self, reach: Reach, rack: RackId) -> Bool {
  reach[rack] is not none
    and @replicas.all(it => it.status is not :connected or reach[it.rack] == reach[rack])
}

pub fn Fleet.replica_in(self, rack: RackId) -> edit Replica {
  @replicas.first_where(it => it.rack == rack) else panic("a Job names racks that have a copy")
}

// This counts a half-built copy too.
pub spec fn Fleet.copies_in(self, rack: RackId) -> Int {
  @replicas.count(it => it.rack == rack) + if @rebuild?.job.target == rack { 1 } else { 0 }
}

// The slots that the service fills in a rack, or has set aside there for a rebuild.
pub fn Fleet.slots_in(self, rack: RackId) -> Int {
  claim result == if @copies_in(rack) > 0 { @plan.copy_slots() } else { 0 }

  is_there = @replicas.any(it => it.rack == rack) or @rebuild?.job.target == rack
  if is_there { @plan.copy_slots() } else { 0 }
}

// The copies that aren't connected.
pub fn Fleet.losses(self, hall: Hall) -> List<Loss> {
  @replicas.filter_map(replica => Loss {
    rack: hall.racks[replica.rack].name,
    event: try replica.status.cause(),
  })
}

// The copies that count are all of those on one island, and no island has more.
pub spec fn is_grouped(replicas: [Replica], reach: Reach) -> Bool {
  (every a in replicas {
    if a.status is :connected {
      island_of(reach, a.rack) is not none and every b in replicas {
        (b.status is :connected) == (island_of(reach, b.rack) == island_of(reach, a.rack))
      }
    }
  })
    and every a in replicas {
      if island_of(reach, a.rack) is some(island) {
        copies_on(replicas, reach, island) <= replicas.count(it => it.status is :connected)
      }
    }
}

pub spec fn copies_on(replicas: [Replica], reach: Reach, island: Island) -> Int {
  replicas.count(it => island_of(reach, it.rack) == island)
}

// The spec's rule for being up. It looks only at where the copies are, and not at their status.
pub spec fn has_enough(replicas: [Replica], reach: Reach, needs: Int) -> Bool {
  any replica in replicas {
    island_of(reach, replica.rack) is some(island) and copies_on(replicas, reach, island) >= needs
  }
}

// Once its copies are grouped, a service is up just when the spec says that it is.
pub proof fn up_when_enough(replicas: [Replica], reach: Reach, needs: Int) {
  require is_grouped(replicas, reach), needs >= 1
  claim (replicas.count(it => it.status is :connected) >= needs)
    == has_enough(replicas, reach, needs)
}

// Brings each copy's status up to date with the equipment.
pub fn Fleet.find_group(
  edit self,
  hall: Hall,
  plant: Plant,
  reach: Reach,
  edit timeline: Timeline,
) -> Grouping {
  claim is_grouped(@replicas, reach)
  claim timeline.breakages() == (old timeline).breakages()

  // A regrouping is recorded just when a copy that was cut off serves again.
  claim (result.regrouping is not none) == any i, replica in @replicas {
    replica.status is :connected and (old @replicas)[i].status is :cut_off(_)
  }

  claim if result.regrouping is none { Timeline.record(kind: :regrouped) never called }
  claim if result.regrouping is some(id) {
    timeline.events.get(id) is some(event)
      and event.kind is :regrouped
      and event.subject == @plan.service.name
      and event.minute == timeline.now
  }

  // No copy appears, moves or is forgotten.
  claim @replicas.size == (old @replicas).size
    and every i, replica in @replicas { replica.rack == (old @replicas)[i].rack }
  claim self == Fleet { ..old self, replicas: @replicas }
  claim if (old self).is_untouched() and network.is_whole(reach) {
    self == old self and Timeline.record never called
  }

  main_island = network.main_island(reach, @replicas.map(it => it.rack))
  prove every a in @replicas {
    if island_of(reach, a.rack) is some(island) {
      main_island is some(largest)
        and copies_on(@replicas, reach, island) <= copies_on(@replicas, reach, largest)
    }
  }

  // Islands only ever split, so if any copy comes back, those that do are the whole group.
  returning = @replicas.filter(
    it => it.status is :cut_off(_) and main_island is not none and reach[it.rack] == main_island
  )
  var grouping = Grouping { main_island }
  if not returning.is_empty() {
    old_group = @serving_racks()
    @drop_stopped_copies(hall, plant, reach, grouping, edit timeline)
    grouping.regrouping =
      @tell_regrouping(old_group, returning, main_island, hall, plant, edit timeline)
  }

  service = @plan.service.name
  for done, edit replica in @replicas {
    invariant every i in 0..done {
      (@replicas[i].status is :connected)
        == (main_island is not none and island_of(reach, @replicas[i].rack) == main_island)
    }

    invariant every i, it in @replicas { it.rack == (old @replicas)[i].rack }

    if main_island is not none and reach[replica.rack] == main_island {
      replica.status = :connected
    } else {
      replica.drop_out(service, hall, plant, grouping, edit timeline)
    }
  }

  prove every island: Island {
    copies_on(@replicas, reach, island) == copies_on(old @replicas, reach, island)
  }

  prove if main_island is some(island) {
    copies_on(@replicas, reach, island) == @replicas.count(it => it.status is :connected)
  }

  grouping
}

// Drops the copies that have lost their power, cooling or switch. A timeline tells of those before
// a regrouping, and of the copies that it leaves behind after it.
fn Fleet.drop_stopped_copies(
  edit self,
  hall: Hall,
  plant: Plant,
  reach: Reach,
  grouping: Grouping,
  edit timeline: Timeline,
) {
  service = @plan.service.name
  for edit replica in @replicas {
    if reach[replica.rack] is none {
      replica.drop_out(service, hall, plant, grouping, edit timeline)
    }
  }
}

// Tells that the service has left `old_group` for the `returning` copies, on `main_island`.
fn Fleet.tell_regrouping(
  self,
  old_group: [RackId],
  returning: [Replica],
  main_island: Island?,
  hall: Hall,
  plant: Plant,
  edit timeline: Timeline,
) -> EventId {
  var causes = returning.filter_map(it => it.status.cause())
  for rack in old_group {
    if @replica_in(rack).status.cause() is some(loss) {
      causes.push(loss)
    } else {
      for barrier in network.barriers(hall, plant, hall.racks[rack].switch, main_island) {
        if timeline.events[barrier].minute == timeline.now { causes.push_unique(barrier) }
      }
    }
  }

  names = returning.sorted_by(it => Int(it.rack)).map(it => hall.racks[it.rack].name).join(", ")
  timeline.record(:regrouped, @name(), "{@name()} regrouped on {names}.", causes)
}

// Notes which copies are covering for missing ones. A service that's down has no work to shift.
pub fn Fleet.shift_load(edit self, hall: Hall, edit timeline: Timeline) {
  racks = @serving_racks()
  if not @is_up() or racks.size == @replicas.size {
    @shift = none
  } else if @shift?.racks != racks {
    names = racks.map(rack => hall.racks[rack].name).join(", ")
    watts = load.work_watts(@plan.service, racks.size)
    text = "{@name()} shifted its work onto {names}, at {watts} W a copy."
    event = timeline.record(:load_shifted, @name(), text, @losses(hall).map(it => it.event))
    @shift = Shift { racks, event }
  }
}

pub fn Fleet.draws(self) -> List<Draw> {
  claim if @is_untouched() and @plan.racks.size >= @plan.needs { result == @plan.calm_load() }

  @replicas.filter(it => it.status is not :lost(_)).map(replica => @draw_of(replica))
}

fn Fleet.draw_of(self, replica: Replica) -> Draw {
  claim if @is_untouched()
      and @plan.racks.size >= @plan.needs
      and replica == Replica { rack: replica.rack } {
    result == Draw { rack: replica.rack, watts: @plan.calm_watts() }
  }

  var draw = Draw { rack: replica.rack, watts: load.idle_watts(@plan.copy_slots()) }
  if replica.rebuilt_by is some(event) { draw.causes.push(event) }
  if replica.status is :connected and @is_up() {
    draw.watts += load.work_watts(@plan.service, @connected_count())
    if @shift is some(shift) { draw.causes.push(shift.event) }
  }

  draw
}

pub spec fn Fleet.has_sound_log(self) -> Bool { outage_log.is_sound(@outages, @plan.service.name) }

// Tells that the service has gone down or come back up, if it has done either since the last
// minute.
pub fn Fleet.tell_health(self, was_down: Bool, hall: Hall, edit timeline: Timeline) {
  if was_down and @is_up() {
    rebuilds = @replicas.filter(it => it.status is :connected).filter_map(it => it.rebuilt_by)
    _ = timeline.record(:service_up, @name(), "{@name()} came back up.", rebuilds)
  } else if not was_down and not @is_up() {
    text = "{@name()} went down, with {@connected_count()} of the {@plan.needs} that it needs."
    _ = timeline.record(:service_down, @name(), text, @losses(hall).map(it => it.event))
  }
}
