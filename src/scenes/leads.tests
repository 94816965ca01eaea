// Which entries are offered, and in what order, in an ancestor's list and in the inbox.
import server/scenarios
import /src/main { with_server }
import ./helpers {
  ann_and_her_register, any_score, baptism, burial, inbox, john_pickles, john_thackeray, mary,
  named, register_of, sign_up, unnamed, want, wedding,
}

with scenarios

// ## An ancestor's list

test "entries from before and after the search are offered, best first" {
  with_server(() => {
    (ann, haworth) = (sign_up("ann"), register_of(sign_up("vic")))
    plain = haworth.add(burial("1851", john_thackeray))
    wanted = want(ann, john_thackeray.born("1785/1795"))
    aged = haworth.add(burial("1850-06-10", john_thackeray.aged(60)))
    _ = haworth.add(burial("1784", john_thackeray))
    _ = haworth.add(burial("1852", named("John", "Smith")))
    brother = haworth.add(burial("1853", named("James", "Thackeray")))

    expect wanted.best_leads().entry_ids() == [aged, plain]
    expect wanted.best_leads("min_score=-100").entry_ids() == [aged, plain, brother]

    best = wanted.best_leads("limit=1")
    expect best.total == 2
    expect best.only().birth_range == "1789-05-12/1790-06-10"
    expect best.only().reasons[2].about == "age"
  })
}

test "leads that tie are listed as they were posted, and a parish's entries newest first" {
  with_server(() => {
    (ann, haworth) = ann_and_her_register()
    entries = ["1851", "1850", "1852"].map(year => haworth.add(burial(year, john_pickles)))
    best = want(ann, john_pickles.of(haworth)).best_leads(any_score)
    expect best.entry_ids() == entries and best.scores() == "person 57, person 57, person 57"

    path = "/parishes/{haworth.parish}/entries?limit=2"
    first = ann.get(path)
    expect first.int_at("entries.size") == 2
    expect [0, 1].map(at => first.text_at("entries.{at}.date")) == ["1852", "1850"]

    rest = ann.get("{path}&from={first.text_at("next")}")
    expect rest.int_at("entries.size") == 1 and rest.text_at("entries.0.date") == "1851"
    expect rest.json_at("next") == "null"
  })
}

test "a surname counts for more where it's rare, and neighbors count as the same place" {
  with_server(() => {
    (ann, vic) = (sign_up("ann"), sign_up("vic"))
    (haworth, keighley) = (register_of(vic), register_of(vic, "Keighley", 53.87))
    london = register_of(vic, "London", 51.51)
    for year in 1700..1720 {
      _ = keighley.add(burial("{year}", unnamed.surname("Thackray")))
    }

    _ = keighley.add(burial("1720", unnamed.surname("Smith")))
    _ = keighley.add(burial("1720", mary))
    entry = burial("1850", john_thackeray)
    (common, rare) = (haworth.add(entry), london.add(entry))

    best = want(ann, john_thackeray.born("1790")).best_leads()
    expect best.entry_ids() == [rare, common]
    expect best.leads.map(lead => lead.reasons[0].points) == [38, 14]
    expect best.leads[1].reasons[0].why.ends_with("21 of 22 entries.")
  })
}

test "a burial aged 60 is offered for a man 13 days short of that, but not 28" {
  with_server(() => {
    (ann, haworth) = (sign_up("ann"), register_of(sign_up("vic")))
    entry = haworth.add(burial("1850-06-12", john_thackeray.aged(60)))
    sought = john_thackeray.born("1790-06-10")
    expect want(ann, sought.died("1850-05-28")).all_leads().entry_ids() == [entry]
    expect want(ann, sought.died("1850-05-13")).all_leads().entry_ids() == []
  })
}

test "a marriage of cousins is one lead, for the spouse who fits" {
  with_server(() => {
    (ann, haworth) = (sign_up("ann"), register_of(sign_up("vic")))
    cousin = named("Mary", "Thackeray")
    _ = haworth.add(wedding("1815", john_thackeray, cousin))

    lead = want(ann, cousin).all_leads().only()
    expect lead.role == "bride" and lead.reasons[0].why.ends_with("1 of 1 entry.")
  })
}

// ## The inbox

test "the inbox has every ancestor's undecided leads, newest entry first" {
  with_server(() => {
    (ann, haworth) = (sign_up("ann"), register_of(sign_up("vic")))
    (_, holt) = (want(ann, john_thackeray), want(ann, unnamed.surname("Holt")))
    expect inbox(ann).entry_ids() == []

    first = haworth.add(burial("1850", john_thackeray))
    second = haworth.add(baptism("1790", unnamed.surname("Holt")))
    third = haworth.add(baptism("1790", john_thackeray))
    expect inbox(ann).entry_ids() == [third, second, first]
    expect inbox(haworth.transcriber).entry_ids() == []

    page = inbox(ann, "limit=2")
    expect page.leads[1].ancestor == holt.id
    rest = "limit=1&from={page.next else panic("there's a third lead")}"
    expect inbox(ann, rest).entry_ids() == [first]
    expect ann.get("/inbox?{rest}").json_at("next") == "null"

    expect holt.reject(second).status() == 204
    expect inbox(ann, "from=nonsense").entry_ids() == [third, first]
    expect inbox(ann, "from={"z".repeat(10_000)}.z").entry_ids() == [third, first]
  })
}

test "a page stops early only on a server with over 1,000 entries" {
  set_time_limit(5m)
  with_server(() => {
    (ann, haworth) = (sign_up("ann"), register_of(sign_up("vic")))
    for _ in 0..200 { _ = want(ann, mary.born("1790")) }

    // Only the oldest entry is a lead. The others are long, so each counts as much work.
    oldest = haworth.add(baptism("1790", mary))
    wordy = mary.trade("x".repeat(80))
    is_small = each(true, false)
    for number in 1..(if is_small { 1_000 } else { 1_001 }) {
      _ = haworth.add(burial("{1000 + number / 2}-0{1 + number % 2}", wordy))
    }

    var query = "min_score=0&limit=200", offered = List<Text>(), pages = 0
    loop {
      page = inbox(ann, query)
      offered += page.entry_ids()
      pages += 1
      query = "min_score=0&limit=200&from={page.next else break}"
    }

    expect offered == List.filled(200, oldest)
    expect (pages == 1) == is_small
  })
}
