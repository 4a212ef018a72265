import ./architect
import ./fixtures { breaking, place }
import ./game { NightNumber, budgets }
import ./placement { Placement }

// Plays a night in hall 1, and debriefs it.
fn debrief_of(number: NightNumber, placements: [Placement], failures: [Failure]) -> Debrief {
  (hall, budget) = (architect.invent(1), budgets[number - 1])
  report =
    night.play(hall, placement.deploy(hall, placements), sabotage.buy(hall, failures, budget))
  of(hall, budget, PlayedNight { placements, failures, report })
}

fn Debrief.weighed(self) -> List<Text> {
  @failures.map(it => "{it.part} at {it.minute}: {it.downtime_without}")
}

test "the gremlin's timing can do more than any attack" {
  failures = [Failure { part: "east-chiller-2", minute: 40 }, Failure { part: "north-breaker-1" }]
  found = debrief_of(
    2,
    [
      place("checkout", 3, "north-a3 west-b2 west-b1 east-a1 west-a2"),
      place("search", 2, "east-a2 east-b3 east-a3 west-a1"),
      place("photos", 4, "east-b1 north-b2 north-b1 north-a3 west-b2 west-a2"),
    ],
    failures,
  )

  expect found.downtime == 881
  expect found.weighed() == ["east-chiller-2 at 40: 0", "north-breaker-1 at 0: 0"]
}

test "breaking more can do less harm" {
  found = debrief_of(
    2,
    [
      place("checkout", 3, "north-a2 west-a1 east-a3 west-a2"),
      place("search", 2, "north-a2 north-b1 west-b3 west-b2"),
      place("photos", 2, "east-a2 north-a1 east-a3 north-b3"),
    ],
    breaking("east-breaker-1 north-chiller-1"),
  )

  expect found.downtime == 50
  expect found.weighed() == ["east-breaker-1 at 0: 0", "north-chiller-1 at 0: 500"]
}
