import random { Rng }
import ./architect
import ./debrief_model
import ./fixtures { breaking, first_placement, place, practice_game, sturdy_placement }
import ./game { NightNumber, budgets }
import ./made_up { any_placements, name_any_spares }

// That night of a practice game, with these moves. The nights before it are calm.
fn practice_night(
  hall: Hall,
  number: NightNumber,
  placements: [Placement],
  failures: [Failure],
) -> PlayedNight {
  calm_nights = List.filled(number - 1, List<Failure>())
  practice_game(hall.number, placements, calm_nights + [copy failures]).played_night(number)
}

// Debriefs a night, and checks that the game accepts the worst attack and the advice, and that they
// do what was promised.
fn act_on_debrief(hall: Hall, number: NightNumber, played: PlayedNight) -> Debrief {
  found = of(hall, budgets[number - 1], played)
  Outcome { failures, report } = found.worst
  expect practice_night(hall, number, played.placements, failures).report == report
  expect report.downtime() >= played.report.downtime()
  if found.advice is some(advice) {
    placements = debrief_model.relocated(played.placements, advice.relocation)
    again = of(hall, budgets[number - 1], practice_night(hall, number, placements, played.failures))
    expect again.worst.report.downtime() == advice.worst_downtime
      and advice.worst_downtime < report.downtime()
  }

  found
}

// Plays a night in hall 1, and debriefs it.
fn debrief_of(number: NightNumber, placements: [Placement], failures: [Failure]) -> Debrief {
  hall = architect.invent(1)
  act_on_debrief(hall, number, practice_night(hall, number, placements, failures))
}

fn Debrief.weighed(self) -> List<Text> {
  @failures.map(it => "{it.part} at {it.minute}: {it.downtime_without}")
}

fn Debrief.calls_worst(self, failures: [Failure], downtime: Int) -> Bool {
  @worst.failures == failures and @worst.report.downtime() == downtime
}

fn Debrief.weaknesses(self, service: Str) -> List<Text> {
  @weak_points
    .filter(it => it.service == service)
    .map(it => "{it.parts.join(" ")}, at {it.cost}: {it.minutes}")
}

fn Debrief.weak_point_counts(self) -> List<Int> {
  ["checkout", "search", "photos"].map(service => @weaknesses(service).size)
}

fn Debrief.advises(self, service: Str, from: Str, to: Str, worst_downtime: Int) -> Bool {
  @advice == Advice { relocation: Relocation { service, from, to }, worst_downtime }
}

test "if no attack does any harm, the worst is to break nothing" {
  found = debrief_of(1, sturdy_placement(), breaking("west-breaker-2", at: 5))
  expect found.calls_worst([], 0) and found.worst.report.events.is_empty()
  expect found.weak_points.is_empty() and found.advice is none
}

// In hall 1, several attacks on this cost 40 minutes, and none costs more on the first night.
fn tied_placement() -> List<Placement> {
  [
    place("checkout", 2, "north-b1 east-a1 west-b3 north-a3"),
    place("search", 2, "east-b1 north-b2 north-b1"),
    place("photos", 2, "north-a2 west-a1 north-a1 west-a3"),
  ]
}

test "of attacks that tie, the first is the worst" {
  found = debrief_of(1, tied_placement(), [])
  expect found.failures.is_empty()
  expect found.calls_worst(breaking("north-breaker-1"), 40)
  expect found.weak_point_counts() == [1, 3, 0]
  expect found.weaknesses("checkout") == ["north-breaker-2, at 2: 30"]
  expect found.weaknesses("search") == [
    "north-breaker-1, at 2: 40",
    "east-breaker-1, at 2: 40",
    "north-chiller-2 west-chiller-2, at 2: 40",
  ]

  expect found.advice is none
}

test "the gremlin's timing can do more than any attack" {
  failures = breaking("east-chiller-2", at: 40) + breaking("north-breaker-1")
  found = debrief_of(
    2,
    [
      place("checkout", 3, "north-a3 west-b2 west-b1 east-a1 west-a2"),
      place("search", 2, "east-a2 east-b3 east-a3 west-a1"),
      place("photos", 4, "east-b1 north-b2 north-b1 north-a3 west-b2 west-a2"),
    ],
    failures,
  )

  expect found.downtime == 881
  expect found.weighed() == ["east-chiller-2 at 40: 0", "north-breaker-1 at 0: 0"]
  expect found.calls_worst(failures, 881)
  expect found.weak_point_counts() == [5, 5, 6]
  expect found.weaknesses("photos")[0] == "north-chiller-2 west-chiller-2, at 2: 30"
  expect found.advises("checkout", "west-b1", "west-a3", 90)
}

test "breaking more can do less harm" {
  found = debrief_of(
    2,
    [
      place("checkout", 3, "north-a2 west-a1 east-a3 west-a2"),
      place("search", 2, "north-a2 north-b1 west-b3 west-b2"),
      place("photos", 2, "east-a2 north-a1 east-a3 north-b3"),
    ],
    breaking("east-breaker-1 north-chiller-1"),
  )

  expect found.downtime == 50
  expect found.weighed() == ["east-breaker-1 at 0: 0", "north-chiller-1 at 0: 500"]
  expect found.calls_worst(breaking("east-breaker-1 north-chiller-2"), 970)
  expect found.weak_point_counts() == [7, 6, 7]
  expect found.advises("photos", "north-a1", "west-a1", 510)
}

test "the last night's budget buys four chillers" {
  found = debrief_of(
    3,
    [
      place("checkout", 3, "north-b2 east-a2 north-a1 east-a3 east-b1"),
      place("search", 3, "east-a1 west-a1 north-b1 east-b1"),
      place("photos", 3, "north-a1 east-a3 north-b1 east-b2"),
    ],
    breaking("east-feed", at: 100),
  )

  expect found.downtime == 433
  expect found.calls_worst(
    breaking("east-chiller-1 east-chiller-2 west-chiller-1 west-chiller-2"),
    1360,
  )

  expect found.weak_point_counts() == [28, 26, 31]
  expect found.advises("search", "north-b1", "west-a2", 1262)

  // east-breaker-1, north-chiller-1 and west-chiller-1 take photos down, and no two of them do.
  expect found.weaknesses("photos").filter(it => it.contains("east-breaker-1"))
    == ["east-breaker-1, at 2: 40"]
}

test "a last night with 30 copies" {
  found = debrief_of(
    3,
    [
      place(
        "checkout",
        4,
        "north-a1 north-a3 north-b2 east-a1 east-a3 east-b2 west-a1 west-a3 west-b2 west-b3",
      ),
      place(
        "search",
        6,
        "north-a2 north-b1 north-b3 east-a2 east-b1 east-b3 west-a2 west-b1 west-b3 north-a1",
      ),
      place(
        "photos",
        8,
        "north-a1 north-a2 north-b2 north-b3 east-a1 east-a3 east-b2 west-a1 west-a3 west-b2",
      ),
    ],
    breaking("north-feed"),
  )

  expect found.downtime == 980
  expect found.calls_worst(breaking("north-breaker-1 north-chiller-2 west-chiller-1"), 1176)
  expect found.weak_point_counts() == [7, 34, 42]
  expect found.advises("photos", "north-a1", "east-a2", 980)
}

test "a debrief plays the night with its spares" {
  chillers = breaking("east-chiller-1 west-chiller-1")
  found = debrief_of(1, first_placement(photos_spare: "west-b1"), chillers)
  expect found.downtime == 0 and found.calls_worst(breaking("north-breaker-1"), 50)
  expect found.weak_points == debrief_of(1, first_placement(), chillers).weak_points[..5]
  expect found.advises("photos", "north-a3", "north-b2", 40)
}

test "a copy is never advised to move to its own service's spare" {
  expect debrief_of(1, first_placement(), []).advises("photos", "north-a3", "north-b3", 40)
  own = debrief_of(1, first_placement(photos_spare: "north-b3"), [])
  expect own.advises("photos", "north-a3", "east-b3", 40)
  others = debrief_of(1, first_placement(search_spare: "north-b3"), [])
  expect others.advises("photos", "north-a3", "north-b3", 40)
}

// Makes up a night. Its services are in any order, and its failures are timed to fall in rebuilds.
fn any_night(number: NightNumber, has_spares: Bool, edit rng: Rng) -> (Hall, PlayedNight) {
  hall = architect.invent(rng.between(1, 9999))
  var placements = any_placements(hall, edit rng), failures = List<Failure>()
  rng.shuffle(edit placements)
  for part in rng.sample(hall.parts, 8) {
    more = failures + [Failure { part: part.name, minute: 10 * rng.below(6) }]
    if sabotage.is_within(hall, more, budgets[number - 1]) { failures = more }
  }

  if has_spares { name_any_spares(edit placements, hall, edit rng) }
  (hall, practice_night(hall, number, placements, failures))
}

test "a debrief agrees with a plain one that plays every attack after every relocation" {
  set_time_limit(120s)
  has_spares = each(false, true)
  (number, seed) = each((1, 0), (1, 1), (1, 2), (1, 3), (1, 4), (1, 5), (2, 6), (2, 7), (3, 8))
  var rng = random.new(seed)
  (hall, played) = any_night(number, has_spares, edit rng)
  budget = budgets[number - 1]
  expect of(hall, budget, played) == debrief_model.of(hall, budget, played)
}

test "a player can act on the debriefs of made-up nights" {
  set_time_limit(120s)
  has_spares = each(false, true)
  var rng = random.new(0), advised = 0
  for round in 0..30 {
    number = 1 + round % 3
    (hall, played) = any_night(number, has_spares, edit rng)
    if act_on_debrief(hall, number, played).advice is not none { advised += 1 }
  }

  expect advised > 20
}

test "the gremlin's own move isn't the worst if it only ties with an attack" {
  found = debrief_of(1, tied_placement(), breaking("east-breaker-1", at: 9))
  expect found.downtime == 40 and found.calls_worst(breaking("north-breaker-1"), 40)
}

test "a report that an earlier release saved is the worst's only if its move did strictly more" {
  hall = architect.invent(1)
  timed = breaking("east-breaker-2") + breaking("east-chiller-2", at: 40)
  worst = of(hall, 3, practice_night(hall, 2, first_placement(), [])).worst
  for failures in [breaking("east-breaker-1"), worst.failures, timed] {
    var saved = practice_night(hall, 2, first_placement(), failures)
    saved.report.events[0].text = "This is how it was told then."
    expect of(hall, 3, saved).worst
      == if failures == timed { Outcome { failures, report: saved.report } } else { worst }
  }
}
