// These tests run the real server on a simulated network, disk and clock.
import json
import server/access_test { Customer }
import server/request_search
import server/scenarios { Reply, TestClient, anonymous, as_user, day, wait }

fn with_server(scenario: fn()) { scenarios.run(main, scenario) }

// ## Accounts

fn sign_up(name: Str) -> TestClient {
  as_user(name).with_login(anonymous().post("/join", "name={name}&password={name}+password", :form))
}

fn log_in(name: Str) -> TestClient {
  as_user(name)
    .with_login(anonymous().post("/login", "name={name}&password={name}+password", :form))
}

test "an old session needs the password to delete the account" with scenarios {
  with_server(() => {
    ann = sign_up("ann")
    wait(day)
    expect ann.delete("/me").status() == 403
    expect ann.call("DELETE", "/me", `{"password":"ann password"}`).status() == 204
  })
}

// ## Parishes

// A hundredth of a degree of latitude is about 1.1 km.
fn post_parish(client: TestClient, name: Str, latitude: F64) -> Reply {
  body = json.object().put("name", name).put("latitude", latitude).put("longitude", -1.96)
  client.post("/parishes", body.finish())
}

test "a member adds a parish that has a name and a place on the globe" with scenarios {
  with_server(() => {
    ann = sign_up("ann")
    expect post_parish(ann, "Haworth", 53.83).text_at("name") == "Haworth"
    expect post_parish(ann, " ", 53.83).status() == 400
    expect post_parish(ann, "Thule", 90.5).status() == 400
    expect post_parish(anonymous(), "Keighley", 53.87).status() == 401
  })
}

fn add_parish(client: TestClient, name: Str, latitude: F64) -> Text {
  post_parish(client, name, latitude).text_at("id")
}

test "parishes within 8 km are each other's neighbors" with scenarios {
  with_server(() => {
    ann = sign_up("ann")
    haworth = add_parish(ann, "Haworth", 53.83)
    keighley = add_parish(ann, "Keighley", 53.901)
    _ = add_parish(ann, "Halifax", 53.757)

    for (parish, neighbor) in [(haworth, "Keighley"), (keighley, "Haworth")] {
      shown = ann.get("/parishes/{parish}")
      expect shown.int_at("neighbors.size") == 1 and shown.text_at("neighbors.0.name") == neighbor
    }

    expect ann.get("/parishes/nowhere").status() == 404
  })
}

test "two parishes may share a name, unless they're neighbors" with scenarios {
  with_server(() => {
    (ann, bo) = (sign_up("ann"), sign_up("bo"))
    newton = add_parish(ann, "Newton", 53.83)
    again = post_parish(bo, " NEWTON", 53.84)
    expect again.status() == 409 and again.header("location") == "/parishes/{newton}"

    _ = add_parish(bo, "Newton", 52.0)
    _ = add_parish(bo, "Oldham", 53.54)
    expect bo.get("/parishes?name=new").int_at("parishes.size") == 2

    first = bo.get("/parishes?limit=2")
    expect bo.get("/parishes?from={first.text_at("next")}").text_at("parishes.0.name") == "Oldham"
  })
}

// ## Every route

// The tests below find each route by themselves, and start from the requests that are made here.
fn set_up_customer(name: Str) -> Customer {
  (owner, spare) = (sign_up(name), log_in(name))
  Customer { people: [owner], leavers: [(spare, spare.new_request("POST", "/logout", ""))] }
}

test "each route keeps members' searches apart" with scenarios {
  set_time_limit(5m)
  access_test.run(with_server, set_up_customer, [:shared("/parishes/*")])
}

test "no sequence of requests breaks a rule" (seed: request_search.Seed) with scenarios {
  request_search.run(with_server, seed, set_up_customer)
}
