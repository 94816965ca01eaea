// Keeping a list of wanted ancestors.
import server/scenarios
import /src/main { with_server }
import ./helpers { john_thackeray, sign_up, unnamed, want }

with scenarios

test "a researcher keeps, revises and deletes their wanted ancestors" {
  with_server(() => {
    (ann, bo) = (sign_up("ann"), sign_up("bo"))
    wanted = want(ann, john_thackeray.born("1785/1795"))
    expect wanted.show().text_at("known.born") == "1785-01-01/1795-12-31"
    expect wanted.by(bo).show().status() == 404
    expect bo.get("/ancestors").int_at("ancestors.size") == 0

    expect wanted.revise(unnamed.surname("Holt")).json_at("known")
      == `{"born":"../..","died":"../.."}`
    expect ann.get("/ancestors").text_at("ancestors.0.surname") == "Holt"

    expect wanted.delete().status() == 204
    expect wanted.show().status() == 404
  })
}

test "a wanted ancestor needs a name, a real parish and dates that fit one life" {
  with_server(() => {
    ann = sign_up("ann")
    for (body, code) in [
      (`{"surname":"?","born":"1790"}`, "no_name"),
      (`{"forename":"not known","surname":"N/A"}`, "no_name"),
      (`{"surname":"Holt","parish":"nowhere"}`, "no_such_parish"),
      (`{"surname":"Holt","born":"1790","married":"1795"}`, "impossible_dates"),
    ] {
      expect ann.post("/ancestors", body).text_at("error") == code
    }
  })
}
