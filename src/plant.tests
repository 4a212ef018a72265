import ./fixtures { small_hall }

// Breaks the parts one after another, and returns the plant and what happened to it.
fn after_breaking(hall: Hall, names: Str) -> (Plant, Timeline) {
  var plant = Plant(hall), timeline = Timeline()
  for name in names.words() {
    plant.break_part(hall, hall.find_part(name) else panic("no such part"), edit timeline)
    plant.spread(hall, edit timeline)
  }

  (plant, timeline)
}

fn stopped_racks(names: Str) -> Text {
  hall = small_hall()
  (plant, _) = after_breaking(hall, names)
  var stopped = List<Text>()
  for rack in hall.racks {
    if plant.rack_stoppage(rack) is not none { stopped.push(rack.name) }
  }

  stopped.join(" ")
}

test "a rack stops with its breaker, its feed or its room's last chiller" {
  expect stopped_racks("") == ""
  expect stopped_racks("b1") == "a b"
  expect stopped_racks("feed") == "a b c d e"
  expect stopped_racks("c2") == ""
  expect stopped_racks("c1") == "d e"
  expect stopped_racks("aux") == "d e"
  expect stopped_racks("c1 b4") == "a b c d e"
}

test "each stoppage names its cause" {
  (_, timeline) = after_breaking(small_hall(), "aux c1")
  expect timeline.events.map(event => "{event.text} {event.causes}") == [
    "The gremlin broke aux. []",
    "c1 lost its power from aux. [0]",
    "s1 lost its power from aux. [0]",
    "s3 lost its power from aux. [0]",
    "Room right shut down, with no chiller running. [1]",
    "The gremlin broke c1, which had already stopped. []",
  ]
}
