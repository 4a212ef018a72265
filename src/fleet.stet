// One service's copies during a night.
import ./hall { Hall, RackId }
import ./network { Reach }
import ./placement { Deployment }
import ./plant { Plant }
import ./timeline { EventId, Timeline }

// A connected copy is on the service's main island. One that's cut off still runs, somewhere else.
pub type Status = connected | cut_off(EventId) | lost(EventId)

pub data Replica { rack: RackId, status: Status = :connected }

// A copy that a service had to do without, and the event that took it.
pub data Loss { rack: Text, event: EventId }

// The service was down from the minute `from`, and up again at `until`, unless that's the morning.
pub data Outage { service: Text, from: Int, until: Int, losses: List<Loss> }

pub data Fleet { plan: Deployment, replicas: List<Replica>, outages: List<Outage> = [] }

pub fn Fleet.new(plan: Deployment) -> Fleet {
  Fleet { plan, replicas: plan.racks.map(rack => Replica { rack }) }
}

pub fn Fleet.name(self) -> Str { @plan.service.name }

pub fn Fleet.connected_count(self) -> Int { @replicas.count(it => it.status is :connected) }

pub fn Fleet.is_up(self) -> Bool { @connected_count() >= @plan.needs }

// The copies that aren't connected.
pub fn Fleet.losses(self, hall: Hall) -> List<Loss> {
  @replicas.filter_map(replica => match replica.status {
    :connected => none
    :cut_off(event) | :lost(event) => Loss { rack: hall.racks[replica.rack].name, event }
  })
}

// Brings each copy's status up to date with the equipment.
pub fn Fleet.regroup(edit self, hall: Hall, plant: Plant, reach: Reach, edit timeline: Timeline) {
  main = network.main_island(reach, @replicas.map(it => it.rack))
  service = @plan.service.name
  for edit replica in @replicas {
    rack = hall.racks[replica.rack]
    if main is not none and reach[replica.rack] == main {
      replica.status = :connected
    } else if not plant.runs(rack) and replica.status is not :lost(_) {
      text = "{service} lost its copy in {rack.name}."
      causes = plant.rack_stoppages(hall, replica.rack)
      replica.status = :lost(timeline.record(:copy_lost, service, text, causes))
    } else if replica.status is :connected {
      text = "{service}'s copy in {rack.name} was cut off."
      causes = network.barriers(hall, plant, rack.switch)
      replica.status = :cut_off(timeline.record(:copy_cut_off, service, text, causes))
    }
  }
}

// Counts the current minute as downtime, unless the service is up.
pub fn Fleet.log_minute(edit self, hall: Hall, edit timeline: Timeline) {
  if @is_up() { return }
  now = timeline.now
  losses = @losses(hall)
  if @outages.last()?.until != now {
    text = "{@name()} went down, with {@connected_count()} of the {@plan.needs} that it needs."
    _ = timeline.record(:service_down, @name(), text, losses.map(it => it.event))
    @outages.push(Outage { service: @name(), from: now, until: now, losses: [] })
  }

  edit outage = @outages[@outages.size - 1]
  outage.until = now + 1
  for loss in losses { outage.losses.push_unique(loss) }
}
