// These tests run the real server on a simulated network, disk and clock. They're about accounts
// and every route at once, and src/scenes/ has those for each feature.
import json
import server/access_test { Customer }
import server/request_search
import server/scenarios { TestClient, anonymous, as_user, day, wait }
import server/two_worlds
import ./entry { Role }
import ./scenes/helpers {
  Register, Wanted, baptism, burial, john_thackeray, post_ancestor, register_of, sign_up, unnamed,
  want, wedding,
}

pub fn with_server(scenario: fn()) { scenarios.run(main, scenario) }

// ## Accounts

fn log_in(name: Str) -> TestClient {
  as_user(name)
    .with_login(anonymous().post("/login", "name={name}&password={name}+password", :form))
}

test "an old session needs the password to delete the account" with scenarios {
  with_server(() => {
    ann = sign_up("ann")
    wait(day)
    expect ann.delete("/me").status() == 403
    expect ann.call("DELETE", "/me", `{"password":"ann password"}`).status() == 204
  })
}

// ## Every route

// The tests below find each route by themselves, and start from the requests that are made here.
fn set_up_customer(name: Str) -> Customer {
  (owner, spare) = (sign_up(name), log_in(name))
  register = register_of(owner, "Haworth {name}")
  entry = register.add(burial("1850", john_thackeray))
  _ = register.correct(entry, baptism("1790", john_thackeray))
  wanted = want(owner, john_thackeray.trade(name))
  _ = wanted.revise(john_thackeray.trade(name).married("1815"))
  _ = owner.put("/me/contact", json.object().put("contact", "{name}@example.org").finish())
  _ = wanted.reject(register.add(burial("1860", john_thackeray)))
  buried = register.add(burial("1861", john_thackeray))
  _ = wanted.accept(buried)

  // A cousin accepts the same entry, so that there's an introduction to keep private.
  _ = want(sign_up("{name}cousin"), john_thackeray.of(register)).accept(buried)
  Customer { people: [owner], leavers: [(spare, spare.new_request("POST", "/logout", ""))] }
}

// `access_test` wants to have seen an acceptance in each role.
fn set_up_with_relatives(name: Str) -> Customer {
  customer = set_up_customer(name)
  owner = customer.people[0]
  register = register_of(owner, "Keighley {name}", 53.87)
  wanted = want(owner, john_thackeray.trade(name).of(register))
  namesakes = john_thackeray.father(john_thackeray).mother(john_thackeray)
  buried = register.add(burial("1850", namesakes.spouse(john_thackeray)))
  married = register.add(wedding("1850", namesakes, namesakes))
  for role in Role.all {
    entry = if role.principal is :person { buried } else { married }
    expect wanted.accept_as(entry, role.name).text_at("accepted.0.role") == role.name
    _ = wanted.withdraw(entry)
  }

  // While this second ancestor is there, the test can't get `POST /ancestors` to work.
  _ = wanted.delete()
  customer
}

test "each route keeps members' searches apart" with scenarios {
  set_time_limit(5m)
  access_test.run(with_server, set_up_with_relatives, [
    // The registers are open to everyone, so anyone may name any parish or be offered any entry.
    :shared("/parishes/*"),
    :shared("/entries/*"),
    :shared_reply("GET /ancestors/:id/leads"),
    :shared_reply("GET /inbox"),
    :shared_input("POST /ancestors/:id/leads/:entry_id/reject", "entry_id"),
    :shared_input("POST /ancestors/:id/leads/:entry_id/accept", "entry_id"),
    :shared_input("POST /ancestors", "parish"),
    :shared_input("PUT /ancestors/:id", "parish"),
  ])
}

test "no sequence of requests breaks a rule" (seed: request_search.Seed) with scenarios {
  set_time_limit(5m)
  request_search.run(with_server, seed, set_up_customer)
}

// ## What outsiders can tell

// This runs in two worlds, and Ann posts her ancestor in only one. Then Bo and a guest try every
// route, and the test fails if they're sent anything different.
test "nobody else can tell whom Ann is looking for" with scenarios {
  set_time_limit(120s)
  two_worlds.run(with_server, worlds => {
    (ann, bo) = (set_up_customer("ann").people[0], set_up_customer("bo").people[0])
    _ = worlds.secretly(
      owner: ann,
      outsiders: [bo, anonymous()],
      () => post_ancestor(ann, john_thackeray),
    )
  })
}

// Bo may accept any entry, and is then meant to learn who else has.
const accepting = "POST /ancestors/:id/leads/:entry_id/accept"

// `two_worlds` can't make up these two writes by itself.
fn try_undoing(member: TestClient, wanted: Wanted, register: Register, entry: Str) {
  _ = register.by(member).correct(entry, burial("1849", john_thackeray))
  _ = wanted.by(member).withdraw(entry)
}

// Ann is the transcriber, since whoever is can tell that somebody has accepted their entry.
test "nobody else can tell what Ann has rejected, or accepted alone" with scenarios {
  set_time_limit(5m)
  rejects = each(true, false)
  telling: List<Str> = if rejects { [] } else { [accepting] }
  two_worlds.run(with_server, except: telling, worlds => {
    (ann, bo) = (sign_up("ann"), sign_up("bo"))
    haworth = register_of(ann)
    (anns, bos) = (want(ann, john_thackeray), want(bo, john_thackeray))
    buried = haworth.add(burial("1850", john_thackeray))
    baptized = haworth.add(baptism("1790", john_thackeray))
    _ = bos.accept(baptized)
    _ = worlds.secretly(owner: ann, outsiders: [bo, anonymous()], () => {
      if rejects { anns.reject(baptized) } else { anns.accept(buried) }
    })

    try_undoing(bo, bos, haworth, buried)
  })
}

test "an introduction doesn't tell Bo what else Ann knows" with scenarios {
  set_time_limit(5m)
  two_worlds.run(with_server, worlds => {
    (ann, bo) = (sign_up("ann"), sign_up("bo"))
    haworth = register_of(ann)
    (entry, anns) = (haworth.add(burial("1850", john_thackeray)), want(ann, john_thackeray))
    _ = anns.accept(entry)
    expect want(bo, john_thackeray).accept(entry).int_at("researchers.size") == 1
    _ = worlds.secretly(owner: ann, outsiders: [bo], () => {
      anns.revise(unnamed.surname("Thackray").born("1790").trade("weaver"))
    })

    try_undoing(bo, anns, haworth, entry)
  })
}

test "only those who are introduced to Ann can tell how to reach her" with scenarios {
  set_time_limit(5m)
  two_worlds.run(with_server, except: [accepting], worlds => {
    (ann, bo, cy) = (sign_up("ann"), sign_up("bo"), sign_up("cy"))
    haworth = register_of(ann)
    (entry, bos) = (haworth.add(burial("1850", john_thackeray)), want(bo, john_thackeray))
    for member in [ann, cy] { _ = want(member, john_thackeray).accept(entry) }

    _ = bos.reject(entry)
    _ = worlds.secretly(owner: cy, outsiders: [bo, anonymous()], () => {
      ann.put("/me/contact", `{"contact":"ann@example.org"}`)
    })

    try_undoing(bo, bos, haworth, entry)
  })
}
