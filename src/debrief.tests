import ./architect
import ./fixtures { breaking, place }
import ./game { NightNumber, budgets }

// Plays a night in hall 1, and debriefs it.
fn debrief_of(number: NightNumber, placements: [Placement], failures: [Failure]) -> Debrief {
  (hall, budget) = (architect.invent(1), budgets[number - 1])
  report =
    night.play(hall, placement.deploy(hall, placements), sabotage.buy(hall, failures, budget))
  of(hall, budget, PlayedNight { placements, failures, report })
}

fn Debrief.weighed(self) -> List<Text> {
  @failures.map(it => "{it.part} at {it.minute}: {it.downtime_without}")
}

fn Debrief.calls_worst(self, failures: [Failure], downtime: Int) -> Bool {
  @worst.failures == failures and @worst.report.downtime() == downtime
}

fn Debrief.weaknesses(self, service: Str) -> List<Text> {
  @weak_points
    .filter(it => it.service == service)
    .map(it => "{it.parts.join(" ")}, at {it.cost}: {it.minutes}")
}

fn Debrief.weak_point_counts(self) -> List<Int> {
  ["checkout", "search", "photos"].map(service => @weaknesses(service).size)
}

fn Debrief.advises(self, service: Str, from: Str, to: Str, worst_downtime: Int) -> Bool {
  @advice == Advice { move: Move { service, from, to }, worst_downtime }
}

test "if no attack does any harm, the worst is to break nothing" {
  found = debrief_of(
    1,
    [
      place("checkout", 1, "north-b3 north-a3 west-a2 east-a3"),
      place("search", 2, "west-b2 west-a3 east-b1 east-a2 east-b3"),
      place("photos", 2, "east-a1 west-b1 east-b2"),
    ],
    [Failure { part: "west-breaker-2", minute: 5 }],
  )

  expect found.calls_worst([], 0) and found.worst.report.events.is_empty()
  expect found.weak_points.is_empty() and found.advice is none
}

test "of attacks that tie, the first is the worst" {
  found = debrief_of(
    1,
    [
      place("checkout", 2, "north-b1 east-a1 west-b3 north-a3"),
      place("search", 2, "east-b1 north-b2 north-b1"),
      place("photos", 2, "north-a2 west-a1 north-a1 west-a3"),
    ],
    [],
  )

  expect found.failures.is_empty()
  expect found.calls_worst(breaking("north-breaker-1"), 40)
  expect found.weak_point_counts() == [1, 3, 0]
  expect found.weaknesses("checkout") == ["north-breaker-2, at 2: 30"]
  expect found.weaknesses("search") == [
    "north-breaker-1, at 2: 40",
    "east-breaker-1, at 2: 40",
    "north-chiller-2 west-chiller-2, at 2: 40",
  ]

  expect found.advice is none
}

test "the gremlin's timing can do more than any attack" {
  failures = [Failure { part: "east-chiller-2", minute: 40 }, Failure { part: "north-breaker-1" }]
  found = debrief_of(
    2,
    [
      place("checkout", 3, "north-a3 west-b2 west-b1 east-a1 west-a2"),
      place("search", 2, "east-a2 east-b3 east-a3 west-a1"),
      place("photos", 4, "east-b1 north-b2 north-b1 north-a3 west-b2 west-a2"),
    ],
    failures,
  )

  expect found.downtime == 881
  expect found.weighed() == ["east-chiller-2 at 40: 0", "north-breaker-1 at 0: 0"]
  expect found.calls_worst(failures, 881)
  expect found.weak_point_counts() == [5, 5, 6]
  expect found.weaknesses("photos")[0] == "north-chiller-2 west-chiller-2, at 2: 30"
  expect found.advises("checkout", "west-b1", "west-a3", 90)
}

test "breaking more can do less harm" {
  found = debrief_of(
    2,
    [
      place("checkout", 3, "north-a2 west-a1 east-a3 west-a2"),
      place("search", 2, "north-a2 north-b1 west-b3 west-b2"),
      place("photos", 2, "east-a2 north-a1 east-a3 north-b3"),
    ],
    breaking("east-breaker-1 north-chiller-1"),
  )

  expect found.downtime == 50
  expect found.weighed() == ["east-breaker-1 at 0: 0", "north-chiller-1 at 0: 500"]
  expect found.calls_worst(breaking("east-breaker-1 north-chiller-2"), 970)
  expect found.weak_point_counts() == [7, 6, 7]
  expect found.advises("photos", "north-a1", "west-a1", 510)
}

test "the last night's budget buys four chillers" {
  found = debrief_of(
    3,
    [
      place("checkout", 3, "north-b2 east-a2 north-a1 east-a3 east-b1"),
      place("search", 3, "east-a1 west-a1 north-b1 east-b1"),
      place("photos", 3, "north-a1 east-a3 north-b1 east-b2"),
    ],
    [Failure { part: "east-feed", minute: 100 }],
  )

  expect found.downtime == 433
  expect found.calls_worst(
    breaking("east-chiller-1 east-chiller-2 west-chiller-1 west-chiller-2"),
    1360,
  )

  expect found.weak_point_counts() == [28, 26, 31]
  expect found.advises("search", "north-b1", "west-a2", 1262)

  // east-breaker-1, north-chiller-1 and west-chiller-1 take photos down, and no two of them do.
  expect found.weaknesses("photos").filter(it => it.contains("east-breaker-1"))
    == ["east-breaker-1, at 2: 40"]
}

test "a last night with 30 copies" {
  found = debrief_of(
    3,
    [
      place(
        "checkout",
        4,
        "north-a1 north-a3 north-b2 east-a1 east-a3 east-b2 west-a1 west-a3 west-b2 west-b3",
      ),
      place(
        "search",
        6,
        "north-a2 north-b1 north-b3 east-a2 east-b1 east-b3 west-a2 west-b1 west-b3 north-a1",
      ),
      place(
        "photos",
        8,
        "north-a1 north-a2 north-b2 north-b3 east-a1 east-a3 east-b2 west-a1 west-a3 west-b2",
      ),
    ],
    breaking("north-feed"),
  )

  expect found.downtime == 980
  expect found.calls_worst(breaking("north-breaker-1 north-chiller-2 west-chiller-1"), 1176)
  expect found.weak_point_counts() == [7, 34, 42]
  expect found.advises("photos", "north-a1", "east-a2", 980)
}
