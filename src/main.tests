// These tests run the real server on a simulated network, disk and clock.
import server/access_test { Customer }
import server/request_search
import server/scenarios { Reply, TestClient, anonymous, as_user, day, kill, start, wait }

with scenarios

fn with_server(scenario: fn()) { scenarios.run(main, scenario) }

fn sign_up(name: Str) -> TestClient {
  as_user(name).with_login(anonymous().post("/join", "name={name}&password={name}+password", :form))
}

fn log_in(name: Str) -> TestClient {
  as_user(name)
    .with_login(anonymous().post("/login", "name={name}&password={name}+password", :form))
}

test "a new game seats its maker, and has an invitation unless they play both sides" {
  with_server(() => {
    ann = sign_up("ann")
    duel = ann.post("/games", `{"side":"gremlin"}`)
    expect duel.status() == 201 and duel.text_at("gremlin") == "ann"
    expect duel.json_at("builder") == "null" and duel.text_at("invitation").size == 32

    practice = ann.post("/games", `{"side":"both"}`)
    expect practice.text_at("builder") == "ann" and practice.text_at("gremlin") == "ann"
    expect practice.json_at("invitation") == "null"

    expect ann.post("/games", `{"side":"referee"}`).status() == 400
    expect anonymous().post("/games", `{"side":"both"}`).status() == 401
  })
}

fn set_up_customer(name: Str) -> Customer {
  (owner, spare) = (sign_up(name), log_in(name))
  Customer { people: [owner], leavers: [(spare, spare.new_request("POST", "/logout", ""))] }
}

test "each route keeps players of different games apart" {
  set_time_limit(5m)
  access_test.run(with_server, set_up_customer)
}

test "no sequence of requests breaks a rule" (seed: request_search.Seed) {
  request_search.run(with_server, seed, set_up_customer)
}

test "an old session needs the password to delete the account" {
  with_server(() => {
    ann = sign_up("ann")
    wait(day)
    expect ann.delete("/me").status() == 403
    expect ann.call("DELETE", "/me", `{"password":"ann password"}`).status() == 204
  })
}
