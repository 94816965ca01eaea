// How an entry's age is read, with and without an ancestor's leeway.
import tasks
import server/scenarios { start }
import /src/main { with_server }
import ./helpers {
  Entry, Someone, ann_and_her_register, ann_holt, baptism, burial, inbox, john_pickles,
  post_ancestor, sign_up, want, wedding, william, william_pickles,
}

with scenarios

fn william_born(date: Str) -> Someone { william_pickles.sex("male").born(date) }

const burial_at_60: Entry = burial("1850-06-10", william_pickles.aged(60))

// ## The limits of a baptism and a wedding

test "a baptism's age is under 3, and earns nothing if that's all that it says" {
  with_server(() => {
    (age, leeway, score, birth_range) = each<(Str, Int, Int, Str?)>(
      ("", 0, 92, none),
      ("infant", 0, 92, "1797-06-02/1800-06-01"),
      ("2", 0, 112, "1797-06-02/1798-06-01"),
      ("2", 1, 112, "1797-06-02/1799-06-01"),
      ("2", 3, 92, "1797-06-02/1800-06-01"),
    )

    (ann, haworth) = ann_and_her_register()
    _ = haworth.add(baptism("1800-06-01", john_pickles.age(age)))
    lead = want(ann, john_pickles.born("1798").leeway(leeway).of(haworth)).all_leads().only()
    expect lead.score == score and lead.birth_range == birth_range
  })
}

test "a minor at a wedding is at least 12" {
  with_server(() => {
    (ann, haworth) = ann_and_her_register()
    _ = haworth.add(wedding("1845-06-01", john_pickles.age("minor"), ann_holt))
    lead = want(ann, john_pickles.born("1826").leeway(0).of(haworth)).all_leads().only()
    expect lead.score == 87 and lead.birth_range == "1824-06-02/1833-06-01"
  })
}

// ## What leeway offers

test "an ancestor's leeway is a whole number from 0 to 3, and is always shown" {
  with_server(() => {
    (ann, sought) = (sign_up("ann"), william_born("1790"))
    wanted = want(ann, sought.leeway(3))
    for bad in ["4", "-1", "1.5", `"two"`, `"2"`, `""`, "true"] {
      ancestor = sought.set("age_leeway", bad)
      expect post_ancestor(ann, ancestor).status() == 400
      expect wanted.revise(ancestor).status() == 400
    }

    expect wanted.show().int_at("age_leeway") == 3
    expect ann.get("/ancestors").int_at("ancestors.0.age_leeway") == 3

    for ancestor in [sought, sought.set("age_leeway", "null")] {
      posted = post_ancestor(ann, ancestor)
      expect posted.status() == 201 and posted.json_at("age_leeway") == "0"
      expect wanted.revise(ancestor).json_at("age_leeway") == "0"
    }
  })
}

test "revising the leeway offers an age that's two years out, for that ancestor alone" {
  with_server(() => {
    (ann, haworth) = ann_and_her_register()
    (entry, sought) = (haworth.add(burial_at_60), william_born("1792").of(haworth))
    wanted = want(ann, sought)
    expect wanted.all_leads().points() == []
    expect wanted.revise(sought.leeway(1)).status() == 200
    expect wanted.all_leads().points() == [] and wanted.accept(entry).status() == 409

    expect wanted.revise(sought.leeway(2)).status() == 200
    expect wanted.all_leads().points() == ["person 82: surname 38, forename 19, parish 15, age 10"]
    for path in ["{wanted.path()}/leads", "/inbox"] {
      expect ann.get(path).text_at("leads.0.birth_range") == "1787-05-12/1792-06-10"
      expect ann.get(path).text_at("leads.0.entry.person.age") == "60"
    }

    for member in [ann, sign_up("bob")] { expect want(member, sought).all_leads().points() == [] }
  })
}

test "more leeway reaches further, and earns fewer points for the age" {
  with_server(() => {
    (ann, haworth) = ann_and_her_register()
    _ = haworth.add(burial_at_60)
    for (born, leeway, expected) in [
      ("1790", 0, "person 92"),
      ("1790", 1, "person 87"),
      ("1790", 2, "person 82"),
      ("1790", 3, "person 82"),
      ("1786", 2, ""),
      ("1786", 3, "person 82"),
    ] {
      wanted = want(ann, william_born(born).leeway(leeway).of(haworth))
      expect wanted.all_leads().scores() == expected
    }

    // Each lead in one inbox has its own ancestor's range, and the newest ancestor's comes first.
    expect inbox(ann).leads[1..].map(lead => lead.birth_range else "") == [
      "1786-05-12/1793-06-10",
      "1787-05-12/1792-06-10",
      "1788-05-12/1791-06-10",
      "1789-05-12/1790-06-10",
    ]
  })
}

test "only a plain number of years gets the leeway" {
  with_server(() => {
    (age, born, expected) = each(
      ("about 60", "1793", "person 82"),
      ("about 60", "1794", ""),
      ("6 months", "1849-03", ""),
      ("60 years", "1792", "person 82"),
    )

    (ann, haworth) = ann_and_her_register()
    _ = haworth.add(burial("1850-06-10", william_pickles.age(age)))
    expect want(ann, william_born(born).leeway(3).of(haworth)).all_leads().scores() == expected
  })
}

test "a groom's age has the leeway, for him and for his father" {
  with_server(() => {
    (ann, haworth) = ann_and_her_register()
    _ = haworth.add(wedding("1845-06-01", john_pickles.aged(25).father(william), ann_holt))
    for (sought, expected) in [
      (john_pickles.born("1821"), "groom 92"),
      (william_born("1790").died("1817"), "groom_father 83"),
    ] {
      expect want(ann, sought.leeway(0).of(haworth)).all_leads().scores() == ""
      expect want(ann, sought.leeway(1).of(haworth)).all_leads().scores() == expected
    }
  })
}

// ## Leeway and decisions

test "an accepted age is read with the leeway that the ancestor has now" {
  with_server(() => {
    (ann, haworth) = ann_and_her_register()
    buried = haworth.add(burial_at_60)
    baptized = haworth.add(baptism("1796-03-04", william_pickles))
    sought = william_born("1785/1795").of(haworth)
    wanted = want(ann, sought.leeway(2))
    expect wanted.all_leads().entry_ids() == [buried, baptized]

    expect wanted.accept(buried).text_at("known.born") == "1787-05-12/1792-06-10"
    expect wanted.all_leads().entry_ids() == []

    expect wanted.revise(sought.leeway(3)).status() == 200
    for _ in 0..2 {
      expect wanted.show().text_at("known.born") == "1786-05-12/1793-06-10"
      expect wanted.all_leads().entry_ids() == [baptized]
      start([])
    }
  })
}

test "the leeway can't be lowered while an accepted entry needs it" {
  with_server(() => {
    (ann, haworth) = ann_and_her_register()
    (entry, sought) = (haworth.add(burial_at_60), william_born("1792").of(haworth))
    wanted = want(ann, sought.leeway(3))
    expect wanted.accept(entry).status() == 200
    expect wanted.revise(sought.leeway(2)).status() == 200

    refused = wanted.revise(each(sought, sought.leeway(0), sought.leeway(1)))
    expect refused.status() == 409 and refused.text_at("error") == "impossible_dates"
    expect wanted.show().int_at("age_leeway") == 2

    expect wanted.withdraw(entry).status() == 204
    expect wanted.revise(sought.leeway(0)).status() == 200
  })
}

test "of an acceptance and a lower leeway that clash, only one is saved" {
  with_server(() => {
    (ann, haworth) = ann_and_her_register()
    (entry, sought) = (haworth.add(burial_at_60), william_born("1792").of(haworth))
    wanted = want(ann, sought.leeway(2))
    statuses = simulate(only: [], () => {
      tasks.map([true, false], accepts => {
        (if accepts { wanted.accept(entry) } else { wanted.revise(sought.leeway(1)) }).status()
      })
    })

    expect statuses.sorted() == [200, 409]
    shown = wanted.show()
    expect (shown.int_at("accepted.size"), shown.int_at("age_leeway"))
      == if statuses[0] == 200 { (1, 2) } else { (0, 1) }
  })
}

test "a rejection covers the age as it was written, whatever the leeway" {
  with_server(() => {
    (ann, haworth) = ann_and_her_register()
    (entry, sought) = (haworth.add(burial_at_60), william_born("1790").of(haworth))
    wanted = want(ann, sought.leeway(3))
    expect wanted.reject(entry).status() == 204

    expect haworth.correct(entry, Entry { ..burial_at_60, date: "1850-06-11" }).status() == 200
    _ = haworth.add(burial_at_60)
    about = haworth.add(burial("1850-06-10", william_pickles.age("about 60")))
    for leeway in 0..=3 {
      expect wanted.revise(sought.leeway(leeway)).status() == 200
      expect wanted.all_leads().entry_ids() == [about]
    }
  })
}
