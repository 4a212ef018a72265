// These tests run the real server on a simulated network, disk and clock.
import json
import tasks
import server/access_test { Customer }
import server/request_search
import server/scenarios {
  Reply, TestClient, anonymous, as_user, day, kill, start, stored_rows, wait,
}
import server/two_worlds
import ./fixtures { breaking, first_placement, spread_out, sturdy_placement }
import ./game { Side }
import ./placement { Placement }
import ./sabotage { Failure }

with scenarios

fn with_server(scenario: fn()) { scenarios.run(main, scenario) }

fn sign_up(name: Str) -> TestClient {
  as_user(name).with_login(anonymous().post("/join", "name={name}&password={name}+password", :form))
}

fn log_in(name: Str) -> TestClient {
  as_user(name)
    .with_login(anonymous().post("/login", "name={name}&password={name}+password", :form))
}

test "a new game seats its maker, and has an invitation unless they play both sides" {
  with_server(() => {
    ann = sign_up("ann")
    duel = ann.post("/games", `{"side":"gremlin"}`)
    expect duel.status() == 201 and duel.text_at("gremlin") == "ann"
    expect duel.json_at("builder") == "null" and duel.text_at("invitation").size == 32

    practice = ann.post("/games", `{"side":"both"}`)
    expect practice.text_at("builder") == "ann" and practice.text_at("gremlin") == "ann"
    expect practice.json_at("invitation") == "null"

    expect ann.post("/games", `{"side":"referee"}`).status() == 400
    expect anonymous().post("/games", `{"side":"both"}`).status() == 401
  })
}

test "a game is played in the hall that was asked for, or else in any" {
  with_server(() => {
    ann = sign_up("ann")
    id = ann.post("/games", `{"side":"both","hall":7}`).text_at("id")
    hall = ann.get("/games/{id}/hall")
    expect hall.int_at("number") == 7 and hall.int_at("racks.size") == 18
    expect hall.text_at("racks.0.name") == "north-a1" and hall.text_at("racks.0.room") == "north-a"

    expect 1 <= ann.post("/games", `{"side":"both"}`).int_at("hall") <= 9999
    expect ann.post("/games", `{"side":"both","hall":0}`).status() == 400
    expect ann.post("/games", `{"side":"both","hall":10000}`).status() == 400
  })
}

// Starts a game in hall 1 in which the player has both seats, and returns its path.
fn start_practice(player: TestClient) -> Text {
  "/games/{player.post("/games", `{"side":"both","hall":1}`).text_at("id")}"
}

test "a hall shows its parts, links, rooms and services" {
  with_server(() => {
    ann = sign_up("ann")
    hall = ann.get("{start_practice(ann)}/hall")
    expect hall.int_at("parts.size") == 24 and hall.int_at("links.size") == 7
    expect hall.json_at("links.0") == `["north-switch-1","north-switch-2"]`
    expect hall.json_at("rooms.0")
      == `{"name":"north-a","chillers":["north-chiller-1","east-chiller-1"]}`
    expect hall.json_at("services.2") == `{"name":"photos","size":8,"work_watts":2400}`

    parts = List.filled_by(24, i => hall.json_at("parts.{i}"))
    for part in [
      `{"name":"east-feed","kind":"feed","price":4}`,
      `{"name":"east-breaker-1","kind":"breaker","powered_by":"east-feed","price":2,"limit_watts":3000}`,
      `{"name":"east-chiller-1","kind":"chiller","powered_by":"east-breaker-1","price":1,"cooling_watts":3000}`,
      `{"name":"north-switch-2","kind":"switch","powered_by":"east-breaker-1"}`,
    ] {
      expect parts.has(part)
    }
  })
}

fn accept(guest: TestClient, game: Reply) -> Reply {
  body = json.object().put("invitation", game.text_at("invitation")).finish()
  guest.post("/invitations/accept", body)
}

// Returns the game's path.
fn start_duel(builder: TestClient, gremlin: TestClient) -> Text {
  game = builder.post("/games", `{"side":"builder","hall":1}`)
  expect accept(gremlin, game).status() == 200
  "/games/{game.text_at("id")}"
}

test "an invitation seats one opponent, and nobody else sees the game" {
  with_server(() => {
    (ann, bo, cy) = (sign_up("ann"), sign_up("bo"), sign_up("cy"))
    game = ann.post("/games", `{"side":"gremlin"}`)
    path = "/games/{game.text_at("id")}"
    expect bo.get(path).status() == 404
    expect accept(ann, game).text_at("error") == "own_game"
    expect accept(bo, game).text_at("builder") == "bo"
    expect accept(cy, game).status() == 404

    expect ann.get(path).text_at("builder") == "bo" and bo.get(path).json_at("invitation") == "null"
    expect cy.get(path).status() == 404 and cy.delete(path).status() == 404
    expect bo.get("/games").int_at("games.size") == 1 and cy.get("/games").int_at("games.size") == 0
  })
}

test "when two people accept an invitation at once, only one gets the seat" {
  with_server(() => {
    game = sign_up("ann").post("/games", `{"side":"builder"}`)
    guests = [sign_up("bo"), sign_up("cy")]
    statuses = simulate(only: [], () => tasks.map_index(2, i => accept(guests[i], game).status()))
    expect statuses.sorted() == [200, 404]
  })
}

test "games are listed newest first, in pages" {
  with_server(() => {
    ann = sign_up("ann")
    ids = List.filled_by(20, _ => ann.post("/games", `{"side":"both"}`).text_at("id"))
    first = ann.get("/games?limit=19")
    for i in 0..19 { expect first.text_at("games.{i}.id") == ids[19 - i] }

    second = ann.get("/games?from={first.text_at("next").percent_encode()}")
    expect second.text_at("games.0.id") == ids[0] and second.json_at("next") == "null"
  })
}

test "a page has from 1 to 200 games" {
  with_server(() => {
    ann = sign_up("ann")
    _ = start_practice(ann)
    for (limit, status) in [(0, 400), (1, 200), (200, 200), (201, 400)] {
      expect ann.get("/games?limit={limit}").status() == status
    }
  })
}

test "a new game that's sent twice under one idempotency key is made once" {
  with_server(() => {
    ann = sign_up("ann")
    careful_ann = ann.with_header("idempotency-key", "make")
    expect careful_ann.post("/games", `{"side":"builder","hall":1}`).status() == 201
    again = careful_ann.post("/games", `{"side":"builder","hall":1}`)
    expect again.status() == 409 and again.text_at("error") == "already_done"
    expect ann.get("/games").int_at("games.size") == 1
  })
}

test "logging out ends a token, and logging in again finds the member's games" {
  with_server(() => {
    ann = sign_up("ann")
    game = start_practice(ann)
    expect ann.post("/logout", "").status() == 204
    expect ann.get("/games").status() == 401

    listed = log_in("ann").get("/games")
    expect listed.int_at("games.size") == 1 and "/games/{listed.text_at("games.0.id")}" == game
  })
}

test "a game that one player leaves stays for the other, and takes its invitation with it" {
  with_server(() => {
    (ann, bo) = (sign_up("ann"), sign_up("bo"))
    path = start_duel(ann, bo)
    expect ann.delete(path).status() == 204
    expect ann.get(path).status() == 404 and bo.get(path).json_at("builder") == "null"

    unplayed = ann.post("/games", `{"side":"builder"}`)
    expect ann.delete("/games/{unplayed.text_at("id")}").status() == 204
    expect accept(bo, unplayed).status() == 404
  })
}

fn send_placement(builder: TestClient, game: Str, night: Int, services: [Placement]) -> Reply {
  builder.post("{game}/nights/{night}/placement", json.object().put("services", services).finish())
}

fn send_failures(gremlin: TestClient, game: Str, night: Int, failures: [Failure]) -> Reply {
  gremlin.post("{game}/nights/{night}/failures", json.object().put("failures", failures).finish())
}

test "two players play a whole game" {
  with_server(() => {
    (ann, bo) = (sign_up("ann"), sign_up("bo"))
    game = start_duel(ann, bo)
    expect bo.get("{game}/nights/1").status() == 404
    for night in 1..=2 {
      expect send_placement(ann, game, night, spread_out()).status() == 201
      plan = bo.get("{game}/nights/{night}")
      expect plan.text_at("services.0.racks.0") == "north-a1" and plan.json_at("report") == "null"
      expect bo.get(game).text_at("turn") == "gremlin"
      expect send_failures(bo, game, night, []).int_at("report.downtime") == 0
    }

    expect send_placement(ann, game, 3, spread_out()).status() == 201
    morning = send_failures(bo, game, 3, breaking("north-feed"))

    // Search is back after one 30-minute rebuild. Photos runs out of space one copy short.
    expect morning.int_at("report.downtime") == 30 + 480
    expect morning.text_at("report.outages.0.chain.0.text") == "The gremlin broke north-feed."
    expect morning.text_at("report.outages.0.shared_dependencies.0.name") == "north-feed"
    expect ann.get("{game}/nights/3").body == morning.body

    ended = ann.get(game)
    expect ended.text_at("winner") == "builder" and ended.json_at("turn") == "null"
    expect ended.int_at("downtime") == morning.int_at("report.downtime")
    expect send_placement(ann, game, 3, spread_out()).text_at("error") == "game_over"
    expect send_placement(ann, game, 4, spread_out()).status() == 404
  })
}

test "a move that's refused says why, and changes nothing" {
  with_server(() => {
    (ann, bo, cy) = (sign_up("ann"), sign_up("bo"), sign_up("cy"))
    game = start_duel(ann, bo)
    expect send_placement(cy, game, 1, spread_out()).status() == 404
    expect send_placement(bo, game, 1, spread_out()).text_at("error") == "wrong_side"
    expect send_failures(bo, game, 1, []).text_at("message")
      == "It's the builder's turn, on night 1."
    expect ann.post("{game}/nights/1/placement", `{"services":[]}`).status() == 422
    expect send_placement(ann, game, 1, spread_out()).status() == 201

    dear = send_failures(bo, game, 1, breaking("north-feed"))
    expect dear.status() == 422
    expect dear.body == `{"error":"over_budget","message":"That costs 4, and you have 2."}`
    late = `{"failures":[{"part":"north-chiller-1","minute":480}]}`
    expect bo.post("{game}/nights/1/failures", late).status() == 400
    expect bo.get(game).int_at("nights_played") == 0 and cy.get("{game}/nights/1").status() == 404
  })
}

test "when a move is sent twice at once, it's played once" {
  with_server(() => {
    (ann, bo) = (sign_up("ann"), sign_up("bo"))
    game = start_duel(ann, bo)
    expect send_placement(ann, game, 1, spread_out()).status() == 201
    replies = simulate(only: [], () => tasks.map_index(3, i => match i {
      0 => send_failures(bo, game, 1, breaking("north-breaker-1"))
      1 => send_placement(ann, game, 2, spread_out())
      else => send_failures(bo, game, 1, breaking("east-breaker-1"))
    }))

    expect [replies[0].status(), replies[2].status()].sorted() == [201, 409]
    expect ann.get("{game}/nights/1").body
      == replies[if replies[0].status() == 201 { 0 } else { 2 }].body
    expect ann.get(game).int_at("nights_played") == 1
  })
}

// The first night in README.md, just as it's typed there.
const first_placement_json = """
  \{"services":[
    \{"service":"checkout", "needs":2, "racks":["east-a1","east-b1","west-a1"]},
    \{"service":"search",   "needs":2, "racks":["north-a2","east-b2","west-b2"]},
    \{"service":"photos",   "needs":2, "racks":["north-a3","east-a3","west-a3"]}]}
  """

const first_failures_json = `{"failures":[{"part":"east-breaker-1","minute":60}]}`

fn expect_not_played(player: TestClient, game: Str, night: Int) {
  reply = player.get("{game}/nights/{night}/debrief")
  expect reply.status() == 409 and reply.text_at("error") == "not_played"
}

fn expect_no_debriefs(outsider: TestClient, game: Str) {
  for night in 1..=3 {
    reply = outsider.get("{game}/nights/{night}/debrief")
    expect reply.status() == 404 and reply.body == outsider.get("{game}/nights/{night}").body
    expect anonymous().get("{game}/nights/{night}/debrief").status() == 401
  }
}

test "a night's players get its debrief once it has been played, and nobody else ever does" {
  with_server(() => {
    (ann, bob, eve) = (sign_up("ann"), sign_up("bob"), sign_up("eve"))
    game = start_duel(ann, bob)
    for (player, move, body) in [
      (ann, "placement", first_placement_json),
      (bob, "failures", first_failures_json),
    ] {
      for asker in [ann, bob] { expect_not_played(asker, game, 1) }
      expect_no_debriefs(eve, game)
      expect player.post("{game}/nights/1/{move}", body).status() == 201
    }

    path = "{game}/nights/1/debrief"
    saved = stored_rows()
    first = ann.get(path)
    expect first.status() == 200 and bob.get(path).body == first.body and stored_rows() == saved
    expect_no_debriefs(eve, game)
    for night in ["0", "4", "-1", "one"] {
      expect ann.get("{game}/nights/{night}/debrief").status() == 404
    }

    expect send_placement(ann, game, 2, spread_out()).status() == 201
      and bob.delete(game).status() == 204
    expect ann.get(path).body == first.body
    kill()
    start([])
    expect ann.get(path).body == first.body
    for night in 2..=3 { expect_not_played(ann, game, night) }
    expect_no_debriefs(bob, game)
  })
}

// Plays the first night in a practice game, and returns the night's path.
fn practice_night(player: TestClient, services: [Placement], failures: [Failure]) -> Text {
  game = start_practice(player)
  expect send_placement(player, game, 1, services).status() == 201
  expect send_failures(player, game, 1, failures).status() == 201
  "{game}/nights/1"
}

test "the first night's debrief" {
  with_server(() => {
    ann = sign_up("ann")
    worst = `[{"part":"east-chiller-1","minute":0},{"part":"west-chiller-1","minute":0}]`
    played =
      ann.get(practice_night(ann, first_placement(), breaking("east-chiller-1 west-chiller-1")))
    expect played.int_at("report.downtime") == 196
    night = practice_night(ann, first_placement(), breaking("east-breaker-1", at: 60))
    expect ann.get("{night}/debrief").body
      == [
        `{"night":1,"downtime":30,`,
        `"failures":[{"part":"east-breaker-1","minute":60,"downtime_without":0}],`,
        `"worst":{"failures":`,
        worst,
        `,"report":`,
        played.json_at("report"),
        `},"weak_points":[`,
        `{"service":"checkout","parts":["east-breaker-1"],"cost":2,"minutes":30},`,
        `{"service":"search","parts":["east-breaker-2"],"cost":2,"minutes":40},`,
        `{"service":"search","parts":["west-breaker-2"],"cost":2,"minutes":40},`,
        `{"service":"photos","parts":["north-breaker-1"],"cost":2,"minutes":50},`,
        `{"service":"photos","parts":["north-breaker-2"],"cost":2,"minutes":50},`,
        `{"service":"photos","parts":["east-chiller-1","west-chiller-1"],"cost":2,"minutes":196}],`,
        `"advice":{"service":"photos","from":"north-a3","to":"north-b3","worst_downtime":40}}`,
      ].join("")
  })
}

test "a debrief's advice is null if no relocation helps" {
  with_server(() => {
    ann = sign_up("ann")
    night = practice_night(ann, sturdy_placement(), [])
    expect ann.get("{night}/debrief").body
      == `{"night":1,"downtime":0,"failures":[],"worst":{"failures":[],`
        + `"report":{"downtime":0,"outages":[],"timeline":[]}},"weak_points":[],"advice":null}`
  })
}

test "both players get the same debrief while the game goes on around it" {
  set_time_limit(120s)
  with_server(() => {
    (ann, bob) = (sign_up("ann"), sign_up("bob"))
    game = start_duel(ann, bob)
    expect send_placement(ann, game, 1, first_placement()).status() == 201
    expect send_failures(bob, game, 1, breaking("east-breaker-1", at: 60)).status() == 201
    expect send_placement(ann, game, 2, spread_out()).status() == 201

    path = "{game}/nights/1/debrief"
    before = ann.get(path)
    replies = simulate(only: [], () => tasks.map_index(3, i => match i {
      0 => ann.get(path)
      1 => send_failures(bob, game, 2, breaking("north-breaker-1"))
      else => bob.get(path)
    }))

    expect replies.map(it => it.status()) == [200, 201, 200]
    expect replies[0].body == before.body and replies[2].body == before.body
  })
}

test "the gremlin wins by playing, and a night can still be debriefed afterward" {
  with_server(() => {
    (ann, bob) = (sign_up("ann"), sign_up("bob"))
    game = start_duel(ann, bob)
    timed = `[{"part":"east-breaker-2","minute":0},{"part":"east-chiller-2","minute":40}]`
    for i, (failures, downtime) in [
      (`[{"part":"east-chiller-1"},{"part":"west-chiller-1"}]`, 196),
      (timed, 736),
      (`[{"part":"east-breaker-1"},{"part":"west-breaker-1"}]`, 1596),
    ] {
      night = "{game}/nights/{i + 1}"
      expect send_placement(ann, game, i + 1, first_placement()).status() == 201
      expect ann.get(game).json_at("winner") == "null"
      expect bob.post("{night}/failures", `{"failures":` + failures + "}").status() == 201
      expect ann.get(game).int_at("downtime") == downtime
    }

    ended = ann.get(game)
    expect ended.text_at("winner") == "gremlin" and ended.json_at("turn") == "null"

    debrief = ann.get("{game}/nights/2/debrief")
    expect debrief.int_at("downtime") == 540
    expect debrief.json_at("failures")
      == `[{"part":"east-breaker-2","minute":0,"downtime_without":0},`
        + `{"part":"east-chiller-2","minute":40,"downtime_without":40}]`
    expect debrief.json_at("worst.failures") == timed
    expect debrief.json_at("worst.report") == ann.get("{game}/nights/2").json_at("report")

    count = debrief.int_at("weak_points.size")
    weak = List.filled_by(count, i => debrief.text_at("weak_points.{i}.service"))
    expect ["checkout", "search", "photos"].map(name => weak.count(it => it == name)) == [4, 7, 8]
    expect debrief.json_at("advice")
      == `{"service":"photos","from":"north-a3","to":"north-b3","worst_downtime":90}`
  })
}

test "the builder may place before the gremlin has joined" {
  with_server(() => {
    (ann, bob) = (sign_up("ann"), sign_up("bob"))
    made = ann.post("/games", `{"side":"builder","hall":1}`)
    game = "/games/{made.text_at("id")}"
    expect send_placement(ann, game, 1, first_placement()).status() == 201
    expect ann.get(game).text_at("turn") == "gremlin"

    expect accept(bob, made).status() == 200
    expect bob.get("{game}/nights/1").json_at("services") == json.encode(first_placement())
    expect send_failures(bob, game, 1, breaking("east-breaker-1", at: 60)).int_at("report.downtime")
      == 30
  })
}

test "a night shows its services in the builder's order, which makes no difference to its report" {
  with_server(() => {
    ann = sign_up("ann")
    backward = first_placement().reversed()
    failures = breaking("east-breaker-1", at: 60)
    night = ann.get(practice_night(ann, backward, failures))
    expect night.json_at("services") == json.encode(backward)
    expect night.json_at("report")
      == ann.get(practice_night(ann, first_placement(), failures)).json_at("report")
  })
}

test "breaking a part that has already stopped costs its price, and does nothing" {
  with_server(() => {
    ann = sign_up("ann")
    game = start_practice(ann)
    failures = breaking("east-breaker-1", at: 60) + breaking("east-chiller-1", at: 70)
    expect send_placement(ann, game, 1, first_placement()).status() == 201
    dear = send_failures(ann, game, 1, failures)
    expect dear.status() == 422
    expect dear.body == `{"error":"over_budget","message":"That costs 3, and you have 2."}`
    expect send_failures(ann, game, 1, []).status() == 201

    expect send_placement(ann, game, 2, first_placement()).status() == 201
    morning = send_failures(ann, game, 2, failures)
    expect morning.status() == 201 and morning.int_at("report.downtime") == 30
    expect morning.text_at("report.timeline.7.text")
      == "The gremlin broke east-chiller-1, which had already stopped."
    expect morning.json_at("report.timeline.7.causes") == "[]"
    expect morning.int_at("report.outages.size") == 1
    count = morning.int_at("report.outages.0.chain.size")
    expect List.filled_by(count, i => morning.int_at("report.outages.0.chain.{i}.id")) == [0, 3, 4]

    expect ann.get("{game}/nights/2/debrief").json_at("failures")
      == `[{"part":"east-breaker-1","minute":60,"downtime_without":0},`
        + `{"part":"east-chiller-1","minute":70,"downtime_without":30}]`
  })
}

test "a spare is checked, shown to both players and kept" {
  with_server(() => {
    (ann, bob) = (sign_up("ann"), sign_up("bob"))
    game = start_duel(ann, bob)
    night = "{game}/nights/1"
    for (spare, code) in [
      ("south-a1", "unknown_name"),
      ("north-b", "unknown_name"),
      ("west-a3", "listed_twice"),
    ] {
      refused = send_placement(ann, game, 1, first_placement(photos_spare: spare))
      expect refused.status() == 422 and refused.text_at("error") == code
      expect ann.get(game).text_at("turn") == "builder"
    }

    move = first_placement_json
      .replace(`"west-b2"]`, `"west-b2"], "spare":null`)
      .replace(`"west-a3"]`, `"west-a3"], "spare":"west-b1"`)
    placed = ann.post("{night}/placement", move)
    expect placed.status() == 201 and bob.get(night).body == placed.body
    expect placed.json_at("services")
      == [
        `[{"service":"checkout","needs":2,"racks":["east-a1","east-b1","west-a1"]},`,
        `{"service":"search","needs":2,"racks":["north-a2","east-b2","west-b2"]},`,
        `{"service":"photos","needs":2,"racks":["north-a3","east-a3","west-a3"],"spare":"west-b1"}]`,
      ].join("")

    kill()
    start([])
    expect bob.get(night).body == placed.body
    morning = send_failures(bob, game, 1, breaking("east-chiller-1 west-chiller-1"))
    expect morning.json_at("services") == placed.json_at("services")
    expect morning.int_at("report.downtime") == 0 and ann.get(night).body == morning.body
  })
}

test "a spare is only for the night on which it was named" {
  with_server(() => {
    (ann, bob) = (sign_up("ann"), sign_up("bob"))
    game = start_duel(ann, bob)
    chillers = breaking("east-chiller-1 west-chiller-1")
    expect send_placement(ann, game, 1, first_placement(photos_spare: "west-b1")).status() == 201
    first = send_failures(bob, game, 1, chillers)
    expect first.contains("rebuild from north-a3 to west-b1")

    expect send_placement(ann, game, 2, first_placement()).status() == 201
    second = send_failures(bob, game, 2, chillers)
    expect second.contains("rebuild from north-a3 to north-a1") and not second.contains("spare")
    expect second.int_at("report.downtime") == 196
    expect bob.get("{game}/nights/1").body == first.body
  })
}

// This runs many times, with a crash, a power loss or a disk fault at each write in turn.
test "whatever fails, an acknowledged night is kept, and a retry doesn't play another" {
  with_server(() => {
    (ann, bo) = (sign_up("ann"), sign_up("bo"))
    game = start_duel(ann, bo)
    expect send_placement(ann, game, 1, spread_out()).status() == 201
    careful_bo = bo.with_header("idempotency-key", "night-1")
    reply = simulate(() => send_failures(careful_bo, game, 1, breaking("north-breaker-1")))
    if reply.end is :status(201) { expect ann.get("{game}/nights/1").body == reply.body }

    retry = send_failures(careful_bo, game, 1, breaking("north-breaker-1"))
    expect retry.status() == 201 and ann.get("{game}/nights/1").body == retry.body
    expect ann.get(game).int_at("nights_played") == 1
  })
}

test "a report isn't kept for a retry once its game is gone" {
  with_server(() => {
    ann = sign_up("ann")
    game = start_practice(ann)
    expect send_placement(ann, game, 1, spread_out()).status() == 201
    careful_ann = ann.with_header("idempotency-key", "night-1")
    expect send_failures(careful_ann, game, 1, breaking("north-breaker-1")).status() == 201
    expect ann.delete(game).status() == 204
    expect send_failures(careful_ann, game, 1, breaking("north-breaker-1")).status() == 404
  })
}

// Only games count toward a member's limit, so nothing else that they leave behind may be large.
test "a write's idempotency key takes little room, however large its reply" {
  with_server(() => {
    (ann, bo) = (sign_up("ann"), sign_up("bo"))
    made = ann.with_header("idempotency-key", "make").post("/games", `{"side":"builder","hall":1}`)
    game = "/games/{made.text_at("id")}"
    expect accept(bo.with_header("idempotency-key", "accept"), made).status() == 200
    for i, parts in ["", "east-breaker-1", "north-feed"] {
      key = "night-{i + 1}"
      (careful_ann, careful_bo) =
        (ann.with_header("idempotency-key", key), bo.with_header("idempotency-key", key))
      expect send_placement(careful_ann, game, i + 1, spread_out()).status() == 201
      expect send_failures(careful_bo, game, i + 1, breaking(parts)).status() == 201
    }

    expect bo.get("{game}/nights/3").body.size > 4_000
    for player in [ann, bo] {
      expect player.with_header("idempotency-key", "leave").delete(game).status() == 204
    }

    for row in stored_rows() { expect row.value.size < 2_000 }
  })
}

test "deleting an account forfeits its games" {
  with_server(() => {
    (ann, bo) = (sign_up("ann"), sign_up("bo"))
    game = start_duel(ann, bo)
    expect ann.delete("/me").status() == 204
    wait(1h)
    expect bo.get(game).text_at("winner") == "gremlin" and not bo.get(game).contains("ann")
  })
}

test "an invitation dies with its maker's account" {
  with_server(() => {
    (ann, bo) = (sign_up("ann"), sign_up("bo"))
    game = ann.post("/games", `{"side":"builder"}`)
    simulate(only: [], () => {
      expect ann.delete("/me").status() == 204
      expect accept(bo, game).status() == 404
    })
  })
}

test "whoever accepts an invitation as its maker's account is deleted wins, or is too late" {
  with_server(() => {
    (ann, bo) = (sign_up("ann"), sign_up("bo"))
    game = ann.post("/games", `{"side":"builder"}`)
    statuses = simulate(only: [], () => tasks.map_index(2, i => match i {
      0 => ann.delete("/me").status()
      else => accept(bo, game).status()
    }))

    seen = bo.get("/games/{game.text_at("id")}")
    expect statuses == [204, seen.status()]
    expect seen.status() == 404 or seen.text_at("winner") == "gremlin"
  })
}

fn is_stored(text: Str) -> Bool { stored_rows().any(row => row.value.contains(text)) }

// No time passes here, so it doesn't help if a background job would put things right.
test "from the moment that an account is deleted, it has left every game" {
  stage = each("invited", "to place", "to be broken")
  with_server(() => {
    (ann, bo) = (sign_up("ann"), sign_up("bo"))
    game = ann.post("/games", `{"side":"builder","hall":1}`)
    path = "/games/{game.text_at("id")}"
    if stage != "invited" { expect accept(bo, game).status() == 200 }
    if stage == "to be broken" {
      expect send_placement(ann, path, 1, spread_out()).status() == 201
    }

    expect is_stored(`"ann"`)
    simulate(only: [], () => {
      expect ann.delete("/me").status() == 204
      expect not is_stored(`"ann"`)
    })

    if stage != "invited" {
      expect send_failures(bo, path, 1, []).text_at("error") == "game_over"
    }
  })
}

// Whoever has the invitation is meant to find the game by it.
test "nobody else can tell that Ann has a game" {
  set_time_limit(120s)
  two_worlds.run(
    with_server,
    worlds => {
      (ann, bo) = (sign_up("ann"), sign_up("bo"))
      _ = worlds.secretly(
        owner: ann,
        outsiders: [bo, anonymous()],
        () => ann.post("/games", `{"side":"builder"}`),
      )

      // Her session has to be used in both worlds. Otherwise only one of them saves when it was
      // last seen, and a token that's drawn later can differ by chance.
      expect ann.get("/games").status() == 200
    },
    except: ["POST /invitations/accept"],
  )
}

test "nobody else can tell that a move was made, or what came of it" {
  set_time_limit(5m)
  side = each(Side.all)
  two_worlds.run(with_server, worlds => {
    (ann, bo, cy) = (sign_up("ann"), sign_up("bo"), sign_up("cy"))
    game = start_duel(ann, bo)
    _ = start_duel(ann, cy)  // Playing Ann in another game doesn't let Cy into this one.

    // The outsiders try every word and number that Ann is sent, so her debrief has to be short.
    if side is :gremlin {
      expect send_placement(ann, game, 1, first_placement()).status() == 201
    }

    _ = worlds.secretly(owner: ann, outsiders: [cy, anonymous()], () => match side {
      :builder => send_placement(ann, game, 1, spread_out())
      :gremlin => send_failures(bo, game, 1, breaking("north-breaker-1"))
    })

    worlds.also_get(["{game}/nights/1", "{game}/nights/1/debrief"])
  })
}

// A customer is the two players of a game. A night has no names in it, so each customer breaks a
// different part, by which the access test can tell whose night it has been shown.
fn set_up_customer(name: Str) -> Customer {
  (builder, gremlin, second_session) = (sign_up(name), sign_up("{name}2"), log_in(name))
  game = start_duel(builder, gremlin)
  expect send_placement(builder, game, 1, spread_out()).status() == 201
  part = if name == access_test.names[0] { "north-breaker-1" } else { "west-breaker-2" }
  expect send_failures(gremlin, game, 1, breaking(part)).status() == 201
  Customer {
    people: [builder, gremlin],
    leavers: [(second_session, second_session.new_request("POST", "/logout", ""))],
  }
}

test "each route keeps players of different games apart" {
  set_time_limit(5m)
  access_test.run(with_server, set_up_customer, [
    :shared_input("POST /invitations/accept", "invitation"),
  ])
}

test "no sequence of requests breaks a rule" (seed: request_search.Seed) {
  request_search.run(with_server, seed, set_up_customer)
}

test "an old session needs the password to delete the account" {
  with_server(() => {
    ann = sign_up("ann")
    wait(day)
    expect ann.delete("/me").status() == 403
    expect ann.call("DELETE", "/me", `{"password":"ann password"}`).status() == 204
  })
}
