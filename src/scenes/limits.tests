// The limits that README.md warns of. These answers may surprise a user, but the owner has chosen
// to keep them.
import json
import server/scenarios
import /src/main { with_server }
import ./helpers {
  ann_and_her_register, ann_holt, baptism, burial, john_pickles, mary, mary_holt, mary_pickles,
  named, post_ancestor, register_of, sign_up, want, wedding, william, william_pickles,
}

with scenarios

// ## Points and names

test "a wedding's usual age goes by the ancestor's dates, and not by the entry's age" {
  with_server(() => {
    (ann, haworth) = ann_and_her_register()
    _ = haworth.add(wedding("1845-06-01", john_pickles.aged(60), ann_holt))
    expect want(ann, john_pickles.born("1780/1805").of(haworth)).all_leads().points()
      == ["groom 82: surname 38, forename 19, parish 15, date 5, age 5"]
  })
}

// These 16 years are a day short, since 1800 had no leap day.
test "a wedding's usual age is counted in days" {
  with_server(() => {
    (ann, haworth) = ann_and_her_register()
    _ = haworth.add(wedding("1806-06-01", john_pickles, ann_holt))
    for (born, expected) in [("1790-05-31", "bride 77"), ("1790-06-01", "bride 72")] {
      expect want(ann, ann_holt.born(born).of(haworth)).all_leads().scores() == expected
    }
  })
}

test "a mother's maiden name is taken as married if the father's surname isn't written" {
  with_server(() => {
    (ann, haworth) = ann_and_her_register()
    first = haworth.add(baptism("1820-05-07", john_pickles.father(william).mother(mary_holt)))
    _ = haworth.add(baptism("1822-08-04", named("Ann", "Pickles").father(william).mother(mary)))
    wanted = want(ann, mary_holt.sex("female").of(haworth))
    expect wanted.all_leads().scores() == "mother 90, mother 40"

    expect wanted.accept(first).status() == 200
    expect wanted.all_leads().points()
      == ["mother 32: forename 25, surname -20, spouse_forename 12, parish 15"]
  })
}

test "a man's borrowed surname is taken as his own, even from a married daughter" {
  with_server(() => {
    (ann, haworth) = ann_and_her_register()
    daughter = named("Ann", "Greenwood").father(william).mother(mary_pickles)
    hers = haworth.add(burial("1850-06-10", daughter))
    _ = haworth.add(baptism("1790-03-14", william_pickles))
    last = haworth.add(burial("1860", named("William", "Greenwood")))
    wanted = want(ann, william.born("1790").of(haworth))
    at_first = "father 31, person 51, person 31"
    expect wanted.all_leads().scores() == at_first

    expect wanted.accept_as(hers, "father").status() == 200
    left = wanted.all_leads().only()
    expect left.entry.id == last and left.score == 63

    expect wanted.withdraw(hers).status() == 204
    expect wanted.all_leads().scores() == at_first
  })
}

test "junior is read as a forename" {
  with_server(() => {
    (ann, haworth) = ann_and_her_register()
    his = haworth.add(baptism("1790-03-14", named("John junior", "Pickles")))
    _ = haworth.add(burial("1850", named("William junior", "Pickles")))
    wanted = want(ann, john_pickles.of(haworth))
    expect wanted.all_leads().scores() == "person 66, person -13"

    expect wanted.accept(his).status() == 200
    expect wanted.all_leads().scores() == "person 63"
  })
}

// ## Revisions and corrections

test "an ancestor's sex can be revised against an accepted entry" {
  with_server(() => {
    (ann, haworth) = ann_and_her_register()
    wanted = want(ann, john_pickles.of(haworth))
    expect wanted.accept(haworth.add(wedding("1815", john_pickles, ann_holt))).status() == 200
    expect wanted.revise(john_pickles.sex("female").of(haworth)).status() == 200
    expect wanted.show().text_at("accepted.0.role") == "groom"
  })
}

test "a departed member's entry stays, and whoever takes their name can't correct it" {
  with_server(() => {
    (ann, vic) = (sign_up("ann"), sign_up("vic"))
    haworth = register_of(vic)
    entry = haworth.add(burial("1850", john_pickles))
    expect vic.delete("/me").status() == 204

    expect ann.get("/entries/{entry}").text_at("date") == "1850"
    expect want(ann, john_pickles.of(haworth)).all_leads().scores() == "person 72"

    refused = haworth.by(sign_up("vic")).correct(entry, burial("1851", john_pickles))
    expect refused.status() == 403 and refused.text_at("error") == "not_yours"
  })
}

// ## What a request may have

test "an empty sex, an unknown age or a long trade is refused, but an empty age isn't" {
  with_server(() => {
    (_, haworth) = ann_and_her_register()
    for (person, status) in [
      (john_pickles.sex(""), 400),
      (john_pickles.age("unknown"), 400),
      (john_pickles.trade("x".repeat(81)), 400),
      (john_pickles.age(""), 201),
      (john_pickles.trade("é".repeat(80)), 201),
    ] {
      expect haworth.post(burial("1850", person)).status() == status
    }
  })
}

test "an ancestor has at most 10 other surnames" {
  with_server(() => {
    (ann, haworth) = ann_and_her_register()
    for (count, status) in [(10, 201), (11, 400)] {
      others = json.encode(List.filled_by(count, at => "Holt{"s".repeat(at)}"))
      ancestor = john_pickles.set("other_surnames", others).of(haworth)
      expect post_ancestor(ann, ancestor).status() == status
    }
  })
}

test "a page of the inbox has 1 to 200 leads" {
  with_server(() => {
    ann = sign_up("ann")
    expect [0, 1, 200, 201].map(limit => ann.get("/inbox?limit={limit}").status())
      == [400, 200, 200, 400]
  })
}
