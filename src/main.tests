// These tests run the real server on a simulated network, disk and clock.
import server/access_test { Customer }
import server/request_search
import server/scenarios { TestClient, anonymous, as_user, day, kill, start, wait }
import server/two_worlds
import ./samples

fn with_server(scenario: fn()) { scenarios.run(main, scenario) }

fn sign_up(name: Str) -> TestClient {
  as_user(name).with_login(anonymous().post("/join", "name={name}&password={name}+password", :form))
}

fn log_in(name: Str) -> TestClient {
  as_user(name)
    .with_login(anonymous().post("/login", "name={name}&password={name}+password", :form))
}

const new_game = "\{\"title\":\"Workshop\",\"river\":{samples.river_json}}"

test "a facilitator's river is kept, with its defaults filled in" with scenarios {
  with_server(() => {
    ann = sign_up("ann")
    game = ann.get("/games/{ann.post("/games", new_game).text_at("id")}")
    expect game.text_at("river.reaches.1.villages.0.name") == "Lowfield"
    expect game.int_at("river.reaches.1.villages.0.bank_height") == 150

    refused = ann.post("/games", new_game.replace("Ferry", "Upton"))
    expect refused.status() == 400 and refused.contains("repeated_name")
  })
}

test "a game is started once for each idempotency key, even across a crash" with scenarios {
  with_server(() => {
    ann = sign_up("ann").with_header("idempotency-key", "k")
    first = ann.post("/games", new_game)
    expect first.status() == 201

    kill()
    start([])
    expect ann.post("/games", new_game).text_at("id") == first.text_at("id")
  })
}

test "an old session needs the password to delete the account" with scenarios {
  with_server(() => {
    ann = sign_up("ann")
    wait(day)
    expect ann.delete("/me").status() == 403
    expect ann.call("DELETE", "/me", `{"password":"ann password"}`).status() == 204
  })
}

// A customer is a facilitator.
fn set_up_customer(name: Str) -> Customer {
  (owner, spare) = (sign_up(name), log_in(name))
  _ = owner.post("/games", new_game.replace("Workshop", "{name}'s workshop"))
  Customer { people: [owner], leavers: [(spare, spare.new_request("POST", "/logout", ""))] }
}

test "each route keeps games apart" with scenarios {
  set_time_limit(5m)
  access_test.run(with_server, set_up_customer)
}

// This fails if a generated request breaks a rule in state.stet, causes a panic or gets a 500.
test "no sequence of requests breaks a rule" (seed: request_search.Seed) with scenarios {
  request_search.run(with_server, seed, set_up_customer)
}

test "nobody else can tell that Ann has a game" with scenarios {
  two_worlds.run(with_server, worlds => {
    (ann, bo) = (set_up_customer("ann").people[0], set_up_customer("bo").people[0])
    _ = worlds.secretly(
      owner: ann,
      outsiders: [bo, anonymous()],
      () => ann.post("/games", new_game),
    )
  })
}
