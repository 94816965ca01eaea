// A rejected lead stays rejected, and so does whatever says the same.
import tasks
import server/scenarios { power_loss, start }
import /src/main { with_server }
import ./helpers {
  Entry, Register, Someone, Wanted, ann_and_her_register, any_score, baptism, burial, inbox,
  john_pickles, john_thackeray, named, register_of, sign_up, want,
}

with scenarios

test "a rejected lead doesn't come back, however it or the search changes" {
  with_server(() => {
    (ann, haworth) = (sign_up("ann"), register_of(sign_up("vic")))
    (entry, wanted) = (haworth.add(burial("1850", john_thackeray)), want(ann, john_thackeray))
    for _ in 0..2 { expect wanted.reject(entry).status() == 204 }

    expect wanted.revise(john_thackeray.died("1850")).status() == 200
    corrected = burial("1850-06", john_thackeray)
    expect haworth.correct(entry, corrected).status() == 200
    expect haworth.by(ann).post(corrected).status() == 409
    power_loss()
    start([])
    expect wanted.all_leads().entry_ids() == []
  })
}

test "a rejected lead doesn't come back in other capitals" {
  with_server(() => {
    (ann, haworth) = ann_and_her_register()
    entry = haworth.add(baptism("1790-03-14", named("Geo.W.", "Pickles")))
    wanted = want(ann, named("George", "Pickles").born("1790").of(haworth))
    expect wanted.reject(entry).status() == 204

    again = haworth.post(baptism("1790-03-14", named("GEO.W.", "PICKLES")))
    expect again.status() == 409 and again.text_at("error") == "duplicate"
    expect wanted.all_leads().entry_ids() == []
  })
}

test "rejecting a soldier in one regiment leaves his namesake in another" {
  with_server(() => {
    (ann, haworth) = ann_and_her_register()
    smith = named("John", "Smith")
    trades = ["Private, 14th Foot", "Private, 76th Foot", "PRIVATE 14TH FOOT"]
    replies = trades.map(trade => haworth.post(burial("1813", smith.trade(trade))))
    expect replies.map(reply => reply.status()) == [201, 201, 409]
    expect replies[2].text_at("error") == "duplicate"

    wanted = want(ann, smith.of(haworth))
    expect wanted.reject(replies[0].text_at("id")).status() == 204
    expect wanted.all_leads().entry_ids() == [replies[1].text_at("id")]
  })
}

test "a rejection is for one ancestor only" {
  with_server(() => {
    (ann, bo) = (sign_up("ann"), sign_up("bo"))
    entry = register_of(bo).add(burial("1850", john_thackeray))
    (father, son) = (want(ann, john_thackeray), want(ann, john_thackeray))
    bos = want(bo, john_thackeray)
    expect father.reject(entry).status() == 204
    expect son.by(bo).reject(entry).status() == 404 and son.reject("nothing").status() == 404
    expect son.best_leads().entry_ids() == [entry] and bos.best_leads().entry_ids() == [entry]
    expect father.delete().status() == 204
  })
}

// This runs many times, each with a crash, a power loss, a full disk or a failed sync at another
// step.
test "whatever fails, a rejection that was acknowledged is kept" {
  with_server(() => {
    (ann, haworth) = ann_and_her_register()
    wanted = want(ann, john_thackeray)
    entries = ["1850", "1851", "1852"].map(year => haworth.add(burial(year, john_thackeray)))
    replies = simulate(() => tasks.map(entries, entry => wanted.reject(entry)))

    left = wanted.best_leads("min_score=0").entry_ids()
    for index, reply in replies {
      if reply.end is :status(204) { expect not left.has(entries[index]) }
    }
  })
}

// ## After a correction

const wanted_john: Someone = john_pickles.born("1790")

// John Pickles's baptism, on this day of March 1790.
fn baptism_on(day: Int) -> Entry { baptism("1790-03-{day}", john_pickles) }

fn correct_to(day: Int, register: Register, entry_id: Str) {
  expect register.correct(entry_id, baptism_on(day)).status() == 200
}

// Ann and Bob both want John. Ann rejected `entry`, his baptism on the 14th, and it has since been
// corrected to the 15th.
data Corrected { anns: Wanted, bobs: Wanted, haworth: Register, entry: Text }

fn reject_and_correct() -> Corrected {
  (ann, bob, haworth) = (sign_up("ann"), sign_up("bob"), register_of(sign_up("vic")))
  (anns, bobs) = (want(ann, wanted_john.of(haworth)), want(bob, wanted_john.of(haworth)))
  entry = haworth.add(baptism_on(14))
  expect anns.reject(entry).status() == 204
  correct_to(15, haworth, entry)
  Corrected { anns, bobs, haworth, entry }
}

// Returns the new entry's id.
fn add_by_another_volunteer(register: Register, entry: Entry) -> Text {
  reply = register.by(sign_up("wyn")).post(entry)
  expect reply.status() == 201
  reply.text_at("id")
}

// The ancestor is offered just these baptisms, and their researcher's inbox has nothing else.
fn expect_offered(wanted: Wanted, entry_ids: [Text]) {
  leads = wanted.all_leads()
  expect leads.entry_ids() == entry_ids
  expect inbox(wanted.researcher, any_score).entry_ids().reversed() == entry_ids
  for points in leads.points() {
    expect points == "person 83: surname 32, forename 16, parish 15, date 20"
  }
}

test "a rejected wording doesn't come back when it's posted again" {
  with_server(() => {
    Corrected { anns, bobs, haworth, entry } = reject_and_correct()
    retyped = baptism("1790-03-14", named("JOHN", "pickles").trade("not stated"))
    copy_of_it = each(baptism_on(14), Entry { ..retyped, source: "page 2" })
    again = add_by_another_volunteer(haworth, copy_of_it)
    for _ in 0..2 {
      expect_offered(anns, [])
      expect anns.accept(again).status() == 409
      expect_offered(bobs, [entry, again])
      start([])
    }
  })
}

test "an entry is hidden only while it's corrected to a rejected wording" {
  with_server(() => {
    Corrected { anns, haworth, .. } = reject_and_correct()
    other = haworth.add(baptism_on(16))
    expect_offered(anns, [other])
    correct_to(14, haworth, other)
    expect_offered(anns, [])
    correct_to(17, haworth, other)
    expect_offered(anns, [other])
  })
}

test "a wording that a rejected entry only had later is offered" {
  with_server(() => {
    Corrected { anns, haworth, entry, .. } = reject_and_correct()
    correct_to(18, haworth, entry)
    expect_offered(anns, [haworth.add(baptism_on(15))])
  })
}

test "a rejected wording is still offered for the researcher's other ancestors" {
  with_server(() => {
    Corrected { anns, haworth, entry, .. } = reject_and_correct()
    again = add_by_another_volunteer(haworth, baptism_on(14))
    second = want(anns.researcher, wanted_john.of(haworth))
    expect anns.all_leads().entry_ids() == []
    expect_offered(second, [entry, again])
  })
}

test "rejecting an entry again after a correction covers both wordings" {
  with_server(() => {
    Corrected { anns, haworth, entry, .. } = reject_and_correct()
    expect anns.reject(entry).status() == 204
    correct_to(18, haworth, entry)
    for day in [14, 15] { _ = haworth.add(baptism_on(day)) }
    expect_offered(anns, [])
  })
}

test "a rejection that races a correction covers the wording that it met" {
  with_server(() => {
    Corrected { bobs, haworth, entry, .. } = reject_and_correct()
    _ = simulate(only: [], () => {
      tasks.map([true, false], rejects => {
        if rejects {
          expect bobs.reject(entry).status() == 204
        } else {
          correct_to(16, haworth, entry)
        }
      })
    })

    correct_to(18, haworth, entry)
    for day in [15, 16] { _ = haworth.add(baptism_on(day)) }
    expect bobs.best_leads().leads.size == 1
  })
}
