// Tries the built server at its largest sizes, on real sockets and files.
import exec
import json { Json }
import settings
import tasks
import unix
import web

data Login is Json { name: Text, password: Text }
data Joined is Json { token: Text }
data Game is Json { id: Text, nights_played: Int, downtime: Int }
data Games is Json { games: List<Game> }
data Rack is Json { name: Text }
data Hall is Json { racks: List<Rack> }
data Placement is Json { service: Text, needs: Int, racks: List<Text>, spare: Text? = none }
data BuilderMove is Json { services: List<Placement> }
data Report is Json { downtime: Int }
data Night is Json { report: Report? }
data Advice is Json { service: Text, from: Text, to: Text, worst_downtime: Int }
data Debrief is Json { advice: Advice? }

const max_games = 200

const attacks: List<Text> = [
  `{"failures":[{"part":"east-breaker-1"}]}`,
  `{"failures":[{"part":"north-breaker-1"},{"part":"east-chiller-1","minute":20}]}`,
  `{"failures":[{"part":"north-feed"}]}`,
]

// Starts the server, and waits until it says that it's ready.
fn start() -> exec.Child {
  program = settings.program("PROGRAM") else panic("PROGRAM isn't set")
  options = exec.Start { output: :pipe, error: :inherit, overrides: exec.any_environment() }
  :started(server) = exec.start(program, options) else panic("the server didn't start")
  if Exec.stream(server, :output)?.next() is none { panic("the server didn't start") }
  server
}

// Plays a whole game with 30 copies, the most that the allowance holds, and returns its downtime.
// In every other hall, each service has a spare.
fn play(api: web.Client, hall: Int) -> Int {
  id = api.post_json<Game>(
    "/games",
    json.object().put("side", "both").put("hall", hall).finish(),
  ).id
  racks = api.get_json<Hall>("/games/{id}/hall").racks.map(rack => rack.name)
  move = BuilderMove {
    services: List.filled_by(3, i => Placement {
      service: ["checkout", "search", "photos"][i],
      needs: 8,
      racks: List.filled_by(10, n => racks[(i * 10 + n) % racks.size]),
      spare: if hall % 2 == 0 { racks[(i * 10 + 10) % racks.size] } else { none },
    }),
  }

  var downtime = 0
  for i, attack in attacks {
    _ = api.post_json<Night>("/games/{id}/nights/{i + 1}/placement", json.encode(move))
    night = api.post_json<Night>("/games/{id}/nights/{i + 1}/failures", attack)
    downtime += night.report?.downtime else panic("the night wasn't played")
  }

  downtime
}

// Thirty copies in hall 1, which have the most moves for a debrief to try. `spares` has one
// for each service, or is empty.
fn crowded_move(spares: [Str]) -> Text {
  services: List<(Text, Int, Text)> = [
    (
      "checkout",
      4,
      "north-a1 north-a3 north-b2 east-a1 east-a3 east-b2 west-a1 west-a3 west-b2 west-b3",
    ),
    (
      "search",
      6,
      "north-a2 north-b1 north-b3 east-a2 east-b1 east-b3 west-a2 west-b1 west-b3 north-a1",
    ),
    (
      "photos",
      8,
      "north-a1 north-a2 north-b2 north-b3 east-a1 east-a3 east-b2 west-a1 west-a3 west-b2",
    ),
  ]

  json.encode(BuilderMove {
    services: List.filled_by(services.size, i => {
      (service, needs, racks) = services[i]
      Placement { service, needs, racks: racks.words().map(it => Text(it)), spare: spares.get(i) }
    }),
  })
}

fn expect_within<E>(limit: Duration, what: Str, work: fn() fails E) {
  began = Clock.monotonic()
  work()
  if Clock.monotonic() - began > limit { panic("{what} took over {limit}") }
}

// The largest debrief comes in time, and doesn't hold up a move.
fn debrief_during_a_move(api: web.Client, spares: [Str], advised_rack: Str) {
  ids = List.filled_by(2, _ => api.post_json<Game>("/games", `{"side":"both","hall":1}`).id)
  for i, attack in attacks {
    _ = api.post_json<Night>("/games/{ids[0]}/nights/{i + 1}/placement", crowded_move(spares))
    _ = api.post_json<Night>("/games/{ids[0]}/nights/{i + 1}/failures", attack)
  }

  _ = tasks.all(
    () => expect_within(10s, "a debrief", () => {
      advice = api.get_json<Debrief>("/games/{ids[0]}/nights/3/debrief").advice
      if advice
          != Advice { service: "photos", from: "north-a1", to: advised_rack, worst_downtime: 980 } {
        panic("the advice is wrong")
      }
    }),
    () => {
      _ = tasks.sleep(50ms)
      expect_within(1s, "a move", () => {
        _ = api.post_json<Night>("/games/{ids[1]}/nights/1/placement", crowded_move(spares))
      })
    },
  )

  for id in ids {
    _ = api.request("/games/{id}", web.Request { method: "DELETE" })
  }
}

fn expect_refusal(api: web.Client, path: Url, body: Str, status: Int) {
  request = web.Request { method: "POST", body: :bytes("application/json", copy body.bytes) }
  if not (api.send(path, request) is :response(response) and response.status == status) {
    panic("a request wasn't refused with {status}")
  }
}

fn main() {
  url = settings.url("URL") else panic("URL isn't set")
  var api = web.Client { site: web.site(url) }, server = start()
  login = Login { name: "ann", password: "a long password" }
  token = api.post_json<Joined>("/join", json.encode(login)).token
  api.auth = web.bearer_from_secret(copy token, url)
  debrief_during_a_move(api, spares: [], advised_rack: "east-a2")
  debrief_during_a_move(api, spares: ["east-b1", "west-a1", "east-a2"], advised_rack: "east-b1")
  downtimes = List.filled_by(max_games, i => play(api, hall: i + 1))
  expect_refusal(api, "/games", `{"side":"both"}`, 409)

  // The games are really on the disk.
  _ = exec.stop(server, :kill, 0s)
  server = start()
  games = api.get_json<Games>("/games?limit={max_games}").games.reversed()
  if games.map(game => game.downtime) != downtimes { panic("a night is lost") }

  // The largest body that's read, and one that's too large.
  _ = api.request("/games/{games[0].id}", web.Request { method: "DELETE" })
  id = api.post_json<Game>("/games", `{"side":"both"}`).id
  for (count, status) in [(5_900, 422), (6_000, 413)] {
    racks = List.filled(count, Text("north-a1"))
    move = BuilderMove { services: [Placement { service: "checkout", needs: 1, racks }] }
    expect_refusal(api, "/games/{id}/nights/1/placement", json.encode(move), status)
  }

  // An account with the most games is deleted in one change.
  _ = api.request("/me", web.Request { method: "DELETE" })
  expect_refusal(api, "/games", `{"side":"both"}`, 401)

  // On Windows, :term is a kill.
  stopped = exec.stop(server, :term, 10s)
  if stopped is not :exited(0) and Process.system() is not :windows {
    panic("the server didn't stop cleanly")
  }
}
