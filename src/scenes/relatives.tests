// Leads in which the ancestor is a parent or a spouse, and surnames that are borrowed.
import tasks
import server/scenarios { start }
import /src/main { with_server }
import ./helpers {
  Entry, Register, Someone, ann_and_her_register, ann_holt, baptism, burial, john, john_pickles,
  mary, mary_holt, mary_pickles, named, sign_up, unnamed, want, wedding, william, william_pickles,
}

with scenarios

const wanted_william: Someone = william_pickles.sex("male").born("1790")
const wanted_mary: Someone = mary_holt.sex("female").born("1795")

// Only his father has a written surname.
const son_of_william: Someone =
  john.age("2 days").father(william_pickles.trade("weaver")).mother(mary)

const sons_baptism: Entry = baptism("1820-05-07", son_of_william)

// ## What is offered

test "a father is offered his child's baptism, unless relatives are left out" {
  with_server(() => {
    (ann, haworth) = ann_and_her_register()
    _ = haworth.add(sons_baptism)
    wanted = want(ann, wanted_william.trade("weaver").of(haworth))
    for relatives in [none, some(true)] {
      expect wanted.all_leads(relatives).points()
        == ["father 93: surname 38, forename 25, trade 10, parish 15, date 5"]
    }

    expect wanted.all_leads(relatives: false).points() == []
    expect not ann.get("{wanted.path()}/leads").contains("birth_range")
    expect ann.get("/inbox?relatives=perhaps").status() == 400
  })
}

test "a parent has to be of an age, and alive, to have had the child" {
  with_server(() => {
    (ann, haworth) = ann_and_her_register()
    _ = haworth.add(sons_baptism)
    for (parent, expected) in [
      (wanted_william.died("1819-07-10"), "father 83"),
      (wanted_william.died("1819-07-09"), ""),
      (wanted_william.born("1807"), "father 78"),
      (wanted_william.born("1809"), ""),
      (wanted_mary.died("1820-05-05"), "mother 45"),
      (wanted_mary.died("1820-05-04"), ""),
      (wanted_mary.born("1764"), "mother 40"),
      (wanted_mary.born("1763"), ""),
    ] {
      expect want(ann, parent.of(haworth)).all_leads().scores() == expected
    }
  })
}

test "a groom's father needn't have lived to the wedding" {
  with_server(() => {
    (ann, haworth) = ann_and_her_register()
    _ = haworth.add(wedding("1845-06-01", john_pickles.aged(25).father(william), ann_holt))
    for (died, expected) in [("1830", "groom_father 83"), ("1815", "")] {
      expect want(ann, wanted_william.died(died).of(haworth)).all_leads().scores() == expected
    }
  })
}

test "a husband needn't have lived to his widow's burial" {
  with_server(() => {
    (ann, haworth) = ann_and_her_register()
    _ = haworth.add(burial("1850-06-10", mary_pickles.sex("female").aged(55).spouse(william)))
    for (died, expected) in [("1830", "spouse 78"), ("1805", "")] {
      expect want(ann, wanted_william.died(died).of(haworth)).all_leads().scores() == expected
    }
  })
}

// ## Borrowed surnames

test "a child borrows his father's surname, but is shown and copied without it" {
  with_server(() => {
    (ann, haworth) = ann_and_her_register()
    entry = haworth.add(sons_baptism)
    expect want(ann, john_pickles.born("1820").of(haworth)).all_leads().points()
      == ["person 112: surname 38, forename 19, parish 15, date 20, age 20"]
    expect want(ann, named("John", "Smith").born("1820").of(haworth)).all_leads().points()
      == ["person 54: forename 19, surname -20, parish 15, date 20, age 20"]

    shown = ann.get("/entries/{entry}").json_at("person")
    expect shown.starts_with(`{"forename":"John","age":"2 days",`)
    expect haworth.post(baptism("1820-05-07", son_of_william.surname("Pickles"))).status() == 201
  })
}

test "a mother borrows her husband's surname, as a married name" {
  with_server(() => {
    (ann, haworth) = ann_and_her_register()
    _ = haworth.add(sons_baptism)
    expect want(ann, wanted_mary.spouse(william_pickles).of(haworth)).all_leads().points() == [
      "mother 105: surname 38, forename 25, spouse_forename 12, spouse_surname 10, parish 15, date 5",
    ]

    mrs_smith = wanted_mary.spouse(named("William", "Smith"))
    expect want(ann, mrs_smith.of(haworth)).all_leads().points() == [
      "mother 32: forename 25, surname -20, spouse_forename 12, spouse_surname -5, parish 15, date 5",
    ]

    for single in [wanted_mary, wanted_mary.surname("Pickles")] {
      expect want(ann, single.of(haworth)).all_leads().points()
        == ["mother 45: forename 25, parish 15, date 5"]
    }
  })
}

test "a spouse whose sex isn't given has the ancestor's" {
  with_server(() => {
    (ann, haworth) = ann_and_her_register()
    _ = haworth.add(burial("1850-06-10", william_pickles.aged(60).spouse(mary)))
    wife = mary_holt.born("1795").spouse(william_pickles).of(haworth)
    expect want(ann, wife.sex("female")).all_leads().points()
      == ["spouse 100: surname 38, forename 25, spouse_forename 12, spouse_surname 10, parish 15"]
    expect want(ann, wife).all_leads().points()
      == ["spouse 42: forename 25, surname -20, spouse_forename 12, spouse_surname 10, parish 15"]

    for single in [wanted_mary, wanted_mary.surname("Pickles")] {
      expect want(ann, single.of(haworth)).all_leads().points()
        == ["spouse 40: forename 25, parish 15"]
    }
  })
}

// ## The dates that accepting a relative gives

test "accepting a child's baptism says that the father lived till then, and no more" {
  with_server(() => {
    (ann, haworth) = ann_and_her_register()
    (entry, wanted) = (haworth.add(sons_baptism), want(ann, wanted_william.of(haworth)))
    _ = haworth.add(baptism("1790-03-14", william_pickles))
    _ = haworth.add(burial("1815", william_pickles))
    _ = haworth.add(baptism("1822-08-04", named("Ann", "Pickles").father(william).mother(mary)))
    at_first = "father 61, person 76, person 56, father 61"
    expect wanted.all_leads().scores() == at_first

    expect wanted.accept(entry).text_at("accepted.0.role") == "father"
    for _ in 0..2 {
      expect wanted.show().text_at("known.born") == "1790-01-01/1790-12-31"
      expect wanted.show().text_at("known.died").starts_with("1819-07-10/")
      expect wanted.all_leads().points() == [
        "person 76: surname 25, forename 16, parish 15, date 20",
        "father 73: surname 25, forename 16, spouse_forename 12, parish 15, date 5",
      ]

      start([])
    }

    expect wanted.revise(wanted_william.died("1819-07-09")).text_at("error") == "impossible_dates"
    expect wanted.withdraw(entry).status() == 204
    expect wanted.all_leads().scores() == at_first
  })
}

test "accepting a groom's mother gives her a husband, but not that wedding or her son's age" {
  with_server(() => {
    (ann, haworth) = ann_and_her_register()
    son = unnamed.aged(25).father(william_pickles).mother(mary)
    entry = haworth.add(wedding("1845-06-01", son, unnamed))
    _ = haworth.add(wedding("1845-06-01", unnamed, mary_holt))
    _ = haworth.add(burial("1830", mary_pickles))
    _ = haworth.add(baptism("1795", mary_pickles))
    wanted = want(ann, wanted_mary.of(haworth))
    expect wanted.all_leads().scores() == "groom_mother 34, bride 67"

    reply = wanted.accept(entry)
    expect reply.text_at("known.born") == "1795-01-01/1795-12-31"
    expect reply.text_at("known.died").starts_with("1819-06-02/")
    expect wanted.all_leads().scores() == "bride 67, person 57"
  })
}

test "accepting a spouse gives a range for their wedding, and not the burial" {
  with_server(() => {
    (ann, haworth) = ann_and_her_register()
    entry = haworth.add(burial("1820-06-10", mary_pickles.sex("female").aged(20).spouse(william)))
    _ = haworth.add(wedding("1818", unnamed.surname("Pickles"), mary))
    _ = haworth.add(burial("1860", unnamed.surname("Pickles")))
    wanted = want(ann, wanted_william.of(haworth))
    expect wanted.accept(entry).text_at("known.died").starts_with("1811-05-12/")
    expect wanted.all_leads().points() == [
      "groom 65: surname 28, spouse_forename 12, parish 15, date 10",
      "person 43: surname 28, parish 15",
    ]
  })
}

// ## The surnames that accepting a relative gives

// Her researcher doesn't know that she was born a Holt.
const wife_of_william: Someone = mary.born("1795").spouse(william_pickles)

fn add_marys_baptism_and_wedding(register: Register) {
  _ = register.add(baptism("1795-04-05", mary_holt))
  _ = register.add(wedding("1818-05-04", william_pickles, mary_holt))
}

fn married_daughters_burial(mother: Someone) -> Entry {
  burial("1850-06-10", named("Ann", "Greenwood").father(william_pickles).mother(mother))
}

test "accepting a married daughter's burial hides none of her mother's entries" {
  with_server(() => {
    (ann, haworth) = ann_and_her_register()
    add_marys_baptism_and_wedding(haworth)
    entry = haworth.add(married_daughters_burial(mary))
    _ = haworth.add(burial("1860-01-10", named("Mary", "Greenwood")))
    wanted = want(ann, wife_of_william.sex("female").of(haworth))
    expect wanted.all_leads(relatives: false).scores() == "person 49, bride 56, person 29"

    expect wanted.accept_as(entry, "mother").status() == 200
    expect wanted.all_leads().scores() == "person 49, bride 56, person 29"
  })
}

test "accepting a husband's burial hides none of his wife's entries, if her sex is left out" {
  with_server(() => {
    (ann, haworth) = ann_and_her_register()
    add_marys_baptism_and_wedding(haworth)
    entry = haworth.add(burial("1850-06-10", william_pickles.spouse(each(mary, mary_pickles))))
    wanted = want(ann, wife_of_william.of(haworth))
    expect wanted.accept_as(entry, "spouse").status() == 200
    expect wanted.all_leads().scores() == "person 51, bride 58"
  })
}

test "accepting a mother who is written under her maiden name gives her birth surname" {
  with_server(() => {
    (ann, haworth) = ann_and_her_register()
    add_marys_baptism_and_wedding(haworth)
    entry = haworth.add(married_daughters_burial(mary_holt))
    wanted = want(ann, wife_of_william.sex("female").of(haworth))
    expect wanted.accept_as(entry, "mother").status() == 200
    expect wanted.all_leads().scores() == "person 83, bride 90"
  })
}

// ## Choosing a role

const namesakes_baptism: Entry = baptism("1820-05-07", john_pickles.father(john_pickles))

test "an entry is one lead, in its best role among those that are asked for" {
  with_server(() => {
    (ann, haworth) = ann_and_her_register()
    _ = haworth.add(baptism("1820-05-07", john_pickles.father(john.trade("weaver"))))
    weaver = want(ann, john_pickles.trade("weaver").of(haworth))
    expect weaver.all_leads().scores() == "father 82"
    expect weaver.all_leads(relatives: false).scores() == "person 72"
    expect want(ann, john_pickles.of(haworth)).all_leads().scores() == "person 72"
  })
}

test "a researcher chooses the role to accept, and is introduced in it" {
  with_server(() => {
    (ann, haworth) = ann_and_her_register()
    (bob, entry) = (sign_up("bob"), haworth.add(namesakes_baptism))
    (anns, bobs) = (want(ann, john_pickles.of(haworth)), want(bob, john_pickles.of(haworth)))
    expect anns.all_leads().scores() == "person 72" and bobs.all_leads().scores() == "person 72"

    for role in ["uncle", ""] { expect anns.accept_as(entry, role).status() == 400 }
    for role in ["mother", "spouse", "groom", "groom_father"] {
      refused = anns.accept_as(entry, role)
      expect refused.status() == 409 and refused.text_at("error") == "not_a_lead"
    }

    for _ in 0..2 { expect anns.accept_as(entry, "father").status() == 200 }
    again = anns.accept_as(entry, "person")
    expect again.status() == 409 and again.text_at("error") == "other_role"
    expect anns.accept(entry).text_at("accepted.0.role") == "father"
    expect anns.all_leads().scores() == ""

    expect bobs.accept(entry).json_at("researchers") == `[{"name":"ann","role":"father"}]`
    expect ann.get("/introductions").json_at("introductions.0.researchers")
      == `[{"name":"bob","role":"person"}]`
  })
}

test "of two roles that are accepted at once, only one is saved" {
  with_server(() => {
    (ann, haworth) = ann_and_her_register()
    entry = haworth.add(namesakes_baptism)
    (wanted, roles) = (want(ann, john_pickles.of(haworth)), ["person", "father"])
    statuses =
      simulate(only: [], () => tasks.map(roles, role => wanted.accept_as(entry, role).status()))
    expect statuses.sorted() == [200, 409]
    expect wanted.show().text_at("accepted.0.role") == roles[Int(statuses[1] == 200)]
  })
}
