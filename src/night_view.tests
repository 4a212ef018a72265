// The proofs stop at the Report, so this checks that a player is sent all of it, as it is.
import ./fixtures { breaking, hall_1816_placement, practice_game, spread_out }
import ./game { PlayedNight }

fn expect_event(sent: json.Node, report: Report, id: EventId) {
  event = report.events[id]
  expect sent.at("id").int() == id and sent.at("minute").int() == event.minute
  expect sent.at("kind").text() == event.kind.name and sent.at("text").text() == event.text
  expect sent.at("causes").decode<List<EventId>>() == event.causes
}

fn expect_outage(sent: json.Node, report: Report, explanation: Explanation) {
  Explanation { outage, dependencies, chain } = explanation
  expect sent.at("service").text() == outage.service
  expect sent.at("from").int() == outage.from and sent.at("until").int() == outage.until
  expect sent.at("minutes").int() == outage.until - outage.from
  expect sent.at("chain").items().count() == chain.size
  for i, id in chain { expect_event(sent.at("chain").item(i), report, id) }

  shared = sent.at("shared_dependencies")
  expect shared.items().map(it => (it.at("name").text(), it.at("lost_copies").decode<List<Text>>()))
    == dependencies.map(it => (it.name, it.racks))
}

test "each night shows its own budget, moves and report" {
  moves = ["east-chiller-1", "west-breaker-1", "north-feed"].map(parts => breaking(parts, at: 7))
  game = practice_game(1, spread_out(), moves)
  expect game.nights[2].report.explanations.size > 1
  for night in 1..=3 {
    sent = json.parse(json.encode(of(game, night) else panic("it was played")))
    PlayedNight { placements, failures, report } = game.nights[night - 1]
    expect sent.at("night").int() == night and sent.at("budget").int() == night + 1
    expect sent.at("services").decode<List<Placement>>() == placements
    expect sent.at("failures").decode<List<Failure>>() == failures

    morning = sent.at("report")
    expect morning.at("downtime").int() == report.downtime()
    expect morning.at("timeline").items().count() == report.events.size
    for id in 0..report.events.size { expect_event(morning.at("timeline").item(id), report, id) }
    expect morning.at("outages").items().count() == report.explanations.size
    for i, it in report.explanations { expect_outage(morning.at("outages").item(i), report, it) }
  }
}

test "a night that an earlier release saved still blames the switch that it blamed then" {
  var game = practice_game(1816, hall_1816_placement(), [[], [], breaking("east-feed")])
  edit saved = game.nights[2].report
  saved.events[16].causes = [8, 9, 7]
  saved.explanations[1].dependencies[0].name = "west-switch-2"
  saved.explanations[1].chain = [0, 1, 2, 3, 7, 8, 9, 16]

  search = (of(game, 3)?.report else panic("it was played")).outages[1]
  expect search.shared_dependencies
    == [DependencyView { name: "west-switch-2", lost_copies: ["west-a2"] }]
  expect search.chain.map(it => it.id) == [0, 1, 2, 3, 7, 8, 9, 16]
  expect search.chain[7].causes == [8, 9, 7]
}
