// Which of a service's copies count, and which are lost or cut off.
part of fleet

// Where a service's group is in one minute.
pub data Grouping {
  // The island that the group is on, or none if no copy is connected.
  main_island: Island?,
  // The event in which the service went back to copies that were cut off, if it has just done that.
  regrouping: EventId? = none,
}

// The copies that count are all of those on one island, and no island has more.
pub spec fn is_grouped(replicas: [Replica], reach: Reach) -> Bool {
  (every a in replicas {
    if a.status is :connected {
      island_of(reach, a.rack) is not none and every b in replicas {
        (b.status is :connected) == (island_of(reach, b.rack) == island_of(reach, a.rack))
      }
    }
  })
    and every a in replicas {
      if island_of(reach, a.rack) is some(island) {
        copies_on(replicas, reach, island) <= replicas.count(it => it.status is :connected)
      }
    }
}

pub spec fn copies_on(replicas: [Replica], reach: Reach, island: Island) -> Int {
  replicas.count(it => island_of(reach, it.rack) == island)
}

// The spec's rule for being up. It looks only at where the copies are, and not at their status.
pub spec fn has_enough(replicas: [Replica], reach: Reach, needs: Int) -> Bool {
  any replica in replicas {
    island_of(reach, replica.rack) is some(island) and copies_on(replicas, reach, island) >= needs
  }
}

// Once its copies are grouped, a service is up just when the spec says that it is.
pub proof fn up_when_enough(replicas: [Replica], reach: Reach, needs: Int) {
  require is_grouped(replicas, reach), needs >= 1
  claim (replicas.count(it => it.status is :connected) >= needs)
    == has_enough(replicas, reach, needs)
}

// Brings each copy's status up to date with the equipment.
pub fn Fleet.find_group(
  edit self,
  hall: Hall,
  plant: Plant,
  reach: Reach,
  edit timeline: Timeline,
) -> Grouping {
  claim is_grouped(@replicas, reach)
  claim timeline.breakages() == (old timeline).breakages()

  // A regrouping is recorded just when a copy that was cut off serves again.
  claim (result.regrouping is not none) == any i, replica in @replicas {
    replica.status is :connected and (old @replicas)[i].status is :cut_off(_)
  }

  claim if result.regrouping is none { Timeline.record(kind: :regrouped) never called }
  claim if result.regrouping is some(id) {
    timeline.events.get(id) is some(event)
      and event.kind is :regrouped
      and event.subject == @plan.service.name
      and event.minute == timeline.now
  }

  // No copy appears, moves or is forgotten.
  claim @replicas.size == (old @replicas).size
    and every i, replica in @replicas { replica.rack == (old @replicas)[i].rack }
  claim self == Fleet { ..old self, replicas: @replicas }
  claim if (old self).is_as_placed() and network.is_whole(reach) {
    self == old self and Timeline.record never called
  }

  main_island = network.main_island(reach, @replicas.map(it => it.rack))
  prove every a in @replicas {
    if island_of(reach, a.rack) is some(island) {
      main_island is some(largest)
        and copies_on(@replicas, reach, island) <= copies_on(@replicas, reach, largest)
    }
  }

  // Islands only ever split, so if any copy comes back, those that do are the whole group.
  returning = @replicas.filter(
    it => it.status is :cut_off(_) and main_island is not none and reach[it.rack] == main_island
  )
  var grouping = Grouping { main_island }
  if not returning.is_empty() {
    old_group = @serving_racks()
    @drop_stopped_copies(hall, plant, reach, grouping, edit timeline)
    grouping.regrouping =
      @tell_regrouping(old_group, returning, main_island, hall, plant, edit timeline)
  }

  service = @plan.service.name
  for done, edit replica in @replicas {
    invariant every i in 0..done {
      (@replicas[i].status is :connected)
        == (main_island is not none and island_of(reach, @replicas[i].rack) == main_island)
    }

    invariant every i, it in @replicas { it.rack == (old @replicas)[i].rack }

    if main_island is not none and reach[replica.rack] == main_island {
      replica.status = :connected
    } else {
      replica.drop_out(service, hall, plant, grouping, edit timeline)
    }
  }

  prove every island: Island {
    copies_on(@replicas, reach, island) == copies_on(old @replicas, reach, island)
  }

  prove if main_island is some(island) {
    copies_on(@replicas, reach, island) == @replicas.count(it => it.status is :connected)
  }

  grouping
}

// Marks a copy that isn't in its service's group as lost or cut off, and tells of it if that's
// news.
fn Replica.drop_out(
  edit self,
  service: Str,
  hall: Hall,
  plant: Plant,
  grouping: Grouping,
  edit timeline: Timeline,
) {
  rack = hall.racks[@rack]
  is_lost = not plant.runs(rack)
  is_news = @status is :connected or (is_lost and @status is :cut_off(_))
  if not is_news { return }

  causes = blame.why_gone(hall, plant, rack, @rebuilt_by, grouping)
  if is_lost {
    text = "{service} lost its copy in {rack.name}."
    @status = :lost(timeline.record(:copy_lost, service, text, causes))
  } else {
    text = "{service} lost touch with its copy in {rack.name}."
    @status = :cut_off(timeline.record(:copy_cut_off, service, text, causes))
  }
}

// Drops the copies that have lost their power, cooling or switch. A timeline tells of those before
// a regrouping, and of the copies that it leaves behind after it.
fn Fleet.drop_stopped_copies(
  edit self,
  hall: Hall,
  plant: Plant,
  reach: Reach,
  grouping: Grouping,
  edit timeline: Timeline,
) {
  service = @plan.service.name
  for edit replica in @replicas {
    if reach[replica.rack] is none {
      replica.drop_out(service, hall, plant, grouping, edit timeline)
    }
  }
}

// Tells that the service has left `old_group` for the `returning` copies, on `main_island`.
fn Fleet.tell_regrouping(
  self,
  old_group: [RackId],
  returning: [Replica],
  main_island: Island?,
  hall: Hall,
  plant: Plant,
  edit timeline: Timeline,
) -> EventId {
  var causes = returning.filter_map(it => it.status.cause())
  for rack in old_group {
    if @replica_in(rack).status.cause() is some(loss) {
      causes.push(loss)
    } else {
      for barrier in blame.barriers(hall, plant, hall.racks[rack].switch, main_island) {
        if timeline.events[barrier].minute == timeline.now { causes.push_unique(barrier) }
      }
    }
  }

  names = returning.sorted_by(it => Int(it.rack)).map(it => hall.racks[it.rack].name).join(", ")
  timeline.record(:regrouped, @name(), "{@name()} regrouped on {names}.", causes)
}
