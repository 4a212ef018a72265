// One service's copies during a night.
part grouping, workload

import ./blame
import ./hall { Hall, RackId }
import ./load { Draw }
import ./network { Island, Reach, island_of }
import ./outage_log { Loss, Outage }
import ./placement { Deployment }
import ./plant { Plant }
import ./timeline { EventId, Timeline }

// A connected copy is on the service's main island. One that's cut off still runs, somewhere else.
pub type Status = connected | cut_off(EventId) | lost(EventId)

// The event that took a copy away from its service, or none while it's connected.
pub fn Status.cause(self) -> EventId? {
  match self {
    :connected => none
    :cut_off(event) | :lost(event) => event
  }
}

pub data Replica { rack: RackId, status: Status = :connected, rebuilt_by: EventId? = none }

// Reading the copy in `source` to make one in `target`, which takes the place of the one in
// `replaces`.
pub data Job { source: RackId, target: RackId, replaces: RackId }
pub data Rebuild { job: Job, ends: Int, started_by: EventId }

pub data Fleet {
  plan: Deployment,
  replicas: List<Replica>,
  shift: Shift? = none,
  rebuild: Rebuild? = none,
  outages: List<Outage> = [],
}

// It's just as the builder placed it.
pub spec fn Fleet.is_as_placed(self) -> Bool {
  @replicas == @plan.racks.map(rack => Replica { rack })
    and self == Fleet { plan: @plan, replicas: @replicas }
}

// It's just as the builder placed it, with at least the copies that it needs.
pub spec fn Fleet.is_up_as_placed(self) -> Bool {
  @is_as_placed() and @plan.racks.size >= @plan.needs
}

pub fn Fleet.new(plan: Deployment) -> Fleet {
  claim result.plan == plan and result.is_as_placed()
  claim every rack: RackId { result.copies_in(rack) == plan.racks.count(it => it == rack) }

  Fleet { plan, replicas: plan.racks.map(rack => Replica { rack }) }
}

pub fn Fleet.name(self) -> Str { @plan.service.name }

pub fn Fleet.connected_count(self) -> Int { @replicas.count(it => it.status is :connected) }

// The racks of its group, in the order of its placement.
fn Fleet.serving_racks(self) -> List<RackId> {
  @replicas.filter(it => it.status is :connected).map(it => it.rack)
}

pub fn Fleet.is_up(self) -> Bool { @connected_count() >= @plan.needs }

// Whether a copy in this rack would be neither lost nor cut off.
pub fn Fleet.is_in_touch_with(self, reach: Reach, rack: RackId) -> Bool {
  reach[rack] is not none
    and @replicas.all(it => it.status is not :connected or reach[it.rack] == reach[rack])
}

pub fn Fleet.replica_in(self, rack: RackId) -> edit Replica {
  @replicas.first_where(it => it.rack == rack) else panic("a Job names racks that have a copy")
}

// This counts a half-built copy too.
pub spec fn Fleet.copies_in(self, rack: RackId) -> Int {
  @replicas.count(it => it.rack == rack) + if @rebuild?.job.target == rack { 1 } else { 0 }
}

// The slots that the service fills in a rack, or has set aside there for a rebuild.
pub fn Fleet.slots_in(self, rack: RackId) -> Int {
  claim result == if @copies_in(rack) > 0 { @plan.copy_slots() } else { 0 }

  is_there = @replicas.any(it => it.rack == rack) or @rebuild?.job.target == rack
  if is_there { @plan.copy_slots() } else { 0 }
}

// The copies that aren't connected.
pub fn Fleet.losses(self, hall: Hall) -> List<Loss> {
  @replicas.filter_map(replica => Loss {
    rack: hall.racks[replica.rack].name,
    event: try replica.status.cause(),
  })
}

pub spec fn Fleet.has_sound_log(self) -> Bool { outage_log.is_sound(@outages, @plan.service.name) }

// Tells that the service has gone down or come back up, if it has done either since the last
// minute.
pub fn Fleet.tell_health(self, was_down: Bool, hall: Hall, edit timeline: Timeline) {
  if was_down and @is_up() {
    rebuilds = @replicas.filter(it => it.status is :connected).filter_map(it => it.rebuilt_by)
    _ = timeline.record(:service_up, @name(), "{@name()} came back up.", rebuilds)
  } else if not was_down and not @is_up() {
    text = "{@name()} went down, with {@connected_count()} of the {@plan.needs} that it needs."
    _ = timeline.record(:service_down, @name(), text, @losses(hall).map(it => it.event))
  }
}
