import ./fixtures { breaking, spread_out }
import ./outage_log { Outage }
import ./refusal { Refusal }
import ./report { Explanation }

fn new_game() -> Game {
  Game {
    builder: :taken(Player { id: "ann", name: "Ann" }),
    gremlin: :taken(Player { id: "bo", name: "Bo" }),
    hall_number: 1,
  }
}

// A finished game, each of whose nights had one outage of that many minutes.
fn finished_game(minutes: [Int]) -> Game {
  nights = minutes.map(until => {
    outage = Outage { service: "search", from: 0, until, losses: [] }
    report = Report {
      events: [],
      explanations: [Explanation { outage, dependencies: [], chain: [] }],
    }

    PlayedNight { placements: [], failures: [], report }
  })

  Game { ..new_game(), nights }
}

test "the players take turns for three nights" {
  var game = new_game()
  for number in 1..=3 {
    expect game.turn() == :builder
    expect game.sabotage("bo", number, []) fails error.Error { status: 409, .. }
    expect game.place("bo", number, spread_out()) fails error.Error { status: 403, .. }
    expect game.place("ann", number % 3 + 1, spread_out()) fails error.Error { status: 409, .. }
    game.place("ann", number, spread_out())

    expect game.turn() == :gremlin
    expect game.place("ann", number, spread_out()) fails error.Error { status: 409, .. }
    expect game.sabotage("ann", number, []) fails error.Error { status: 403, .. }
    game.sabotage("bo", number, [])
  }

  expect game.turn() is none and game.winner() == :builder and game.downtime() == 0
  expect game.place("ann", 3, spread_out()) fails error.Error { status: 409, .. }
}

test "the budget grows each night, and a refused move can be made again" {
  var game = new_game()
  chillers =
    breaking("north-chiller-1 north-chiller-2 east-chiller-1 east-chiller-2 west-chiller-1")
  for number in 1..=3 {
    expect game.place("ann", number, []) fails Refusal { reason: :service_left_out, .. }
    game.place("ann", number, spread_out())
    expect game.sabotage("bo", number, chillers[..number + 2]) fails Refusal {
      reason: :over_budget,
      ..,
    }

    game.sabotage("bo", number, chillers[..number + 1])
  }
}

test "the builder wins by staying within the allowance" {
  expect finished_game([400, 400, 400]).winner() == :builder
  expect finished_game([400, 400, 401]).winner() == :gremlin
}

test "leaving forfeits a game, unless it's over" {
  for (member, winner) in [("ann", Side.gremlin), ("bo", Side.builder)] {
    var game = new_game(), finished = finished_game([0, 0, 0])
    game.leave(member)
    finished.leave(member)
    expect game.winner() == winner and game.turn() is none and finished.winner() == :builder
  }
}
