// How a service's work is shared among its copies, and the power that they draw.
part of fleet

// These racks are doing the work of missing copies as well as their own.
pub data Shift { racks: List<RackId>, event: EventId }

// Notes which copies are covering for missing ones. A service that's down has no work to shift.
pub fn Fleet.shift_load(edit self, hall: Hall, edit timeline: Timeline) {
  racks = @serving_racks()
  if not @is_up() or racks.size == @replicas.size {
    @shift = none
  } else if @shift?.racks != racks {
    names = racks.map(rack => hall.racks[rack].name).join(", ")
    watts = load.work_watts(@plan.service, racks.size)
    text = "{@name()} shifted its work onto {names}, at {watts} W a copy."
    event = timeline.record(:load_shifted, @name(), text, @losses(hall).map(it => it.event))
    @shift = Shift { racks, event }
  }
}

pub fn Fleet.draws(self) -> List<Draw> {
  claim if @is_up_as_placed() { result == @plan.calm_load() }

  @replicas.filter(it => it.status is not :lost(_)).map(replica => @draw_of(replica))
}

fn Fleet.draw_of(self, replica: Replica) -> Draw {
  claim if @is_up_as_placed() and replica == Replica { rack: replica.rack } {
    result == Draw { rack: replica.rack, watts: @plan.calm_watts() }
  }

  var draw = Draw { rack: replica.rack, watts: load.idle_watts(@plan.copy_slots()) }
  if replica.rebuilt_by is some(event) { draw.causes.push(event) }
  if replica.status is :connected and @is_up() {
    draw.watts += load.work_watts(@plan.service, @connected_count())
    if @shift is some(shift) { draw.causes.push(shift.event) }
  }

  draw
}
