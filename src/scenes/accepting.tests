// Accepting a lead sharpens the search, and introduces the others who accepted it.
import tasks
import server/scenarios
import /src/main { with_server }
import ./helpers {
  ann_and_her_register, baptism, burial, entry_of, introductions, john_thackeray, mary_holt, named,
  register_of, sign_up, unnamed, want, wedding,
}

with scenarios

// ## Sharpening the search

test "accepting a baptism rules out what can't follow it, until it's withdrawn" {
  with_server(() => {
    (ann, haworth) = (sign_up("ann"), register_of(sign_up("vic")))
    wanted = want(ann, john_thackeray)
    baptized = haworth.add(baptism("1790-03-14", john_thackeray))
    fitting = haworth.add(burial("1850-06-10", john_thackeray.aged(60)))
    ruled_out = [
      haworth.add(baptism("1792-01-01", john_thackeray)),
      haworth.add(burial("1790-03-13", john_thackeray)),
      haworth.add(burial("1850-06-10", john_thackeray.aged(59))),
      haworth.add(wedding("1797", john_thackeray, unnamed)),
    ]

    for _ in 0..2 {
      expect wanted.accept(baptized).text_at("known.born") == "1787-03-16/1790-03-14"
    }

    expect wanted.all_leads().entry_ids() == [fitting]
    for entry in ruled_out { expect wanted.accept(entry).text_at("error") == "not_a_lead" }

    expect wanted.withdraw(baptized).status() == 204
    expect wanted.all_leads().leads.size == 6
  })
}

test "accepting a wedding finds a wife's burial under her married name" {
  with_server(() => {
    (ann, vic) = (sign_up("ann"), sign_up("vic"))
    (haworth, keighley) = (register_of(vic), register_of(vic, "Keighley", 53.87))
    wanted = want(ann, mary_holt)
    married = haworth.add(wedding("1815-06-10", john_thackeray, mary_holt.aged(24)))
    wife = named("Mary", "Thackray").aged(59).spouse(unnamed.forename("Jno"))
    buried = keighley.add(burial("1850-06-10", wife))

    expect wanted.best_leads().entry_ids() == [married]
    expect wanted.accept(married).text_at("accepted.0.role") == "bride"

    lead = wanted.best_leads().only()
    expect lead.entry.id == buried
    expect lead.reasons.map(reason => reason.about)
      == ["surname", "forename", "spouse_forename", "parish", "age"]
  })
}

test "accepted entries sharpen a search alike, whichever was transcribed first" {
  with_server(() => {
    (ann, haworth) = ann_and_her_register()
    (wanted, ruth_holt) = (want(ann, unnamed.forename("Ruth")), named("Ruth", "Holt"))
    entries = [entry_of("late_baptism", "1800", ruth_holt), burial("1850", ruth_holt)]
    for at in each([0, 1], [1, 0]) {
      expect wanted.accept(haworth.add(entries[at])).status() == 200
    }

    _ = haworth.add(wedding("1815", unnamed, named("Ruth", "Hill")))
    expect wanted.all_leads().entry_ids() == []
  })
}

// ## Changes that clash

test "of two leads that rule each other out, only one is accepted" {
  with_server(() => {
    (ann, haworth) = ann_and_her_register()
    wanted = want(ann, john_thackeray)
    burials = ["1850", "1851"].map(year => haworth.add(burial(year, john_thackeray)))
    statuses = simulate(only: [], () => tasks.map(burials, entry => wanted.accept(entry).status()))
    expect statuses.sorted() == [200, 409]
  })
}

test "of an acceptance and a revision that clash, only one is saved" {
  with_server(() => {
    (ann, haworth) = ann_and_her_register()
    (entry, wanted) = (haworth.add(burial("1850", john_thackeray)), want(ann, john_thackeray))
    statuses = simulate(only: [], () => {
      tasks.map([true, false], accepts => {
        revision = john_thackeray.born("1860")
        (if accepts { wanted.accept(entry) } else { wanted.revise(revision) }).status()
      })
    })

    expect statuses.sorted() == [200, 409]
    expect wanted.show().int_at("accepted.size") == Int(statuses[0] == 200)
  })
}

test "a lead that is accepted and rejected at once ends up rejected" {
  with_server(() => {
    (ann, haworth) = ann_and_her_register()
    (entry, wanted) = (haworth.add(burial("1850", john_thackeray)), want(ann, john_thackeray))
    _ = simulate(only: [], () => {
      tasks.map([true, false], accepts => {
        if accepts { wanted.accept(entry) } else { wanted.reject(entry) }
      })
    })

    expect wanted.show().int_at("accepted.size") == 0
    expect wanted.accept(entry).text_at("error") == "rejected"
    expect wanted.withdraw(entry).status() == 404
  })
}

test "neither the researcher nor the volunteer can make accepted dates clash" {
  with_server(() => {
    (ann, haworth) = (sign_up("ann"), register_of(sign_up("vic")))
    wanted = want(ann, john_thackeray.born("1790"))
    entry = haworth.add(burial("1850", john_thackeray))
    expect wanted.accept(entry).status() == 200

    expect wanted.revise(unnamed.surname("Thackeray").born("1860")).status() == 409
    expect wanted.show().text_at("born") == "1790"

    correction = burial("1750", john_thackeray)
    expect haworth.correct(entry, correction).text_at("error") == "accepted"
    expect wanted.delete().status() == 204
    expect haworth.correct(entry, correction).status() == 200
  })
}

// ## Introductions

test "two who accept the same entry are introduced, and nobody else is" {
  with_server(() => {
    (ann, bo, cy) = (sign_up("ann"), sign_up("bo"), sign_up("cy"))
    haworth = register_of(cy)
    entry = haworth.add(burial("1850", john_thackeray))
    other_entry = haworth.add(baptism("1790", john_thackeray))
    (anns, bos, cys) =
      (want(ann, john_thackeray), want(bo, john_thackeray), want(cy, john_thackeray))
    expect ann.put("/me/contact", `{"contact":"ann@example.org"}`).status() == 204
    expect cys.reject(entry).status() == 204 and cys.accept(other_entry).status() == 200

    // Ann isn't introduced to herself, nor twice to Bo.
    for wanted in [anns, want(ann, john_thackeray)] {
      expect wanted.accept(entry).json_at("researchers") == "[]"
    }

    expect bos.accept(entry).json_at("researchers")
      == `[{"name":"ann","contact":"ann@example.org","role":"person"}]`
    expect ann.get("/introductions").json_at("introductions.0.researchers")
      == `[{"name":"bo","role":"person"}]`
    expect introductions(cy) == 0

    expect ann.put("/me/contact", `{"contact":""}`).status() == 204
    expect not bo.get("/introductions").contains("example.org")
  })
}

test "an introduction ends when either side's acceptance does" {
  with_server(() => {
    (ann, bo) = (sign_up("ann"), sign_up("bo"))
    entry = register_of(bo).add(burial("1850", john_thackeray))
    (anns, bos) = (want(ann, john_thackeray), want(bo, john_thackeray))
    _ = simulate(only: [], () => tasks.map([anns, bos], wanted => wanted.accept(entry)))

    expect introductions(ann) == 1 and introductions(bo) == 1
    path = each("{bos.path()}/accepted/{entry}", bos.path(), "/me")
    expect bo.delete(path).status() == 204
    expect introductions(ann) == 0
    expect anns.show().text_at("accepted.0.entry.id") == entry
    if path != "/me" { expect introductions(bo) == 0 }
  })
}
