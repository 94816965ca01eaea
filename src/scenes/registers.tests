// Adding parishes, and posting and correcting entries.
import tasks
import server/scenarios { anonymous }
import /src/main { with_server }
import ./helpers {
  Register, baptism, burial, john_thackeray, named, post_parish, register_of, sign_up, unnamed,
}

with scenarios

// ## Parishes

test "a member adds a parish that has a name and a place on the globe" {
  with_server(() => {
    ann = sign_up("ann")
    expect post_parish(ann, "Haworth", 53.83).text_at("name") == "Haworth"
    expect post_parish(ann, " ", 53.83).status() == 400
    expect post_parish(ann, "Thule", 90.5).status() == 400
    expect post_parish(anonymous(), "Keighley", 53.87).status() == 401
  })
}

test "parishes within 8 km are each other's neighbors" {
  with_server(() => {
    ann = sign_up("ann")
    haworth = register_of(ann, "Haworth", 53.83)
    keighley = register_of(ann, "Keighley", 53.901)
    _ = register_of(ann, "Halifax", 53.757)

    for (register, neighbor) in [(haworth, "Keighley"), (keighley, "Haworth")] {
      shown = ann.get("/parishes/{register.parish}")
      expect shown.int_at("neighbors.size") == 1 and shown.text_at("neighbors.0.name") == neighbor
    }

    expect ann.get("/parishes/nowhere").status() == 404
  })
}

test "two parishes may share a name, unless they're neighbors" {
  with_server(() => {
    (ann, bo) = (sign_up("ann"), sign_up("bo"))
    newton = register_of(ann, "Newton", 53.83)
    again = post_parish(bo, " NEWTON", 53.84)
    expect again.status() == 409 and again.header("location") == "/parishes/{newton.parish}"

    _ = register_of(bo, "Newton", 52.0)
    _ = register_of(bo, "Oldham", 53.54)
    expect bo.get("/parishes?name=new").int_at("parishes.size") == 2

    first = bo.get("/parishes?limit=2")
    expect bo.get("/parishes?from={first.text_at("next")}").text_at("parishes.0.name") == "Oldham"
  })
}

test "a parish isn't added where it would have over 300 neighbors" {
  set_time_limit(120s)
  with_server(() => {
    ann = sign_up("ann")
    for number in 0..=300 { _ = register_of(ann, "St Mary {number}", 51.51) }
    expect post_parish(ann, "St Paul", 51.51).text_at("error") == "crowded"
  })
}

// ## Entries

test "a posted entry is shown to every member, as it was written" {
  with_server(() => {
    (haworth, ann) = (register_of(sign_up("vic")), sign_up("ann"))
    id = haworth.add(burial("1850-06", unnamed.forename("Jno").aged(60)))

    shown = ann.get("/entries/{id}")
    expect shown.text_at("date") == "1850-06" and shown.text_at("parish_name") == "Haworth"
    expect shown.json_at("person") == `{"forename":"Jno","age":"60"}`
    expect ann.get("/parishes/{haworth.parish}/entries").text_at("entries.0.id") == id
    expect anonymous().get("/entries/{id}").status() == 401
  })
}

test "an entry that can't be right is refused, with the reason" {
  with_server(() => {
    haworth = register_of(sign_up("vic"))
    nowhere = Register { ..haworth, parish: "nowhere" }
    expect nowhere.post(burial("1850", john_thackeray)).text_at("field") == "parish"
    expect haworth.post(burial("1850-13", john_thackeray)).text_at("field") == "date"
    future = haworth.post(burial("2850", john_thackeray))
    expect future.status() == 400 and future.text_at("error") == "in_the_future"
  })
}

test "only its transcriber corrects an entry, and not into a copy of another" {
  with_server(() => {
    (haworth, ann) = (register_of(sign_up("vic")), sign_up("ann"))
    (first, second) = (burial("1850", john_thackeray), burial("1851", john_thackeray))
    id = haworth.add(first)

    expect haworth.by(ann).correct(id, second).status() == 403
    for _ in 0..2 { expect haworth.correct(id, second).status() == 200 }
    expect ann.get("/entries/{id}").text_at("date") == "1851"

    expect haworth.post(first).status() == 201
    expect haworth.correct(id, first).status() == 409
  })
}

// ## Copies

test "when two volunteers post the same entry at once, it's kept once" {
  with_server(() => {
    volunteers = [sign_up("vic"), sign_up("wyn")]
    (haworth, entry) = (register_of(volunteers[0]), burial("1850", john_thackeray))
    replies = simulate(only: [], () => tasks.map(volunteers, who => haworth.by(who).post(entry)))
    [kept, refused] = replies.sorted_by(reply => reply.status()) else panic("there are two")
    expect refused.status() == 409 and refused.header("location") == "/entries/{kept.text_at("id")}"
  })
}

test "two people whose names differ only in an initial each get an entry" {
  with_server(() => {
    haworth = register_of(sign_up("vic"))
    for forename in each(["J.", "M."], ["John A.", "John B."]) {
      entry = baptism("1790-03-14", named(forename, "Holt"))
      expect haworth.post(entry).status() == 201
      expect haworth.post(entry).status() == 409
    }
  })
}

test "a forename that differs only in its spaces or punctuation is a copy" {
  with_server(() => {
    (first, again) = each(("Eliz-th", "Eliz.th"), ("Eliz-th", "Eliz'th"), ("Mary Ann", "Maryann"))
    haworth = register_of(sign_up("vic"))
    id = haworth.add(baptism("1790-03-14", named(first, "Pickles")))
    retyped = baptism("1790-03-14", named(again, "Pickles"))
    expect haworth.post(retyped).text_at("error") == "duplicate"
    expect haworth.correct(id, retyped).text_at("person.forename") == again
  })
}

test "two people whose names differ only in a digit or a vowel sign each get an entry" {
  with_server(() => {
    haworth = register_of(sign_up("vic"))
    for forename in each(["Twin 1", "Twin 2"], ["राम", "रीमा"]) {
      expect haworth.post(baptism("1790-03-14", named(forename, "Holt"))).status() == 201
    }
  })
}
