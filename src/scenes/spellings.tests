// How spellings and blanks score, from the request to the reply.
import server/scenarios
import /src/main { with_server }
import ./helpers {
  Someone, ann_and_her_register, baptism, inbox, john_pickles, named, unnamed, want,
  william_pickles,
}

with scenarios

// What the inbox offers for an ancestor who was born in 1790, when the only entry is a baptism in
// their own parish and year. Call it on an empty server.
fn points_for(wanted: Someone, baptized: Someone) -> List<Text> {
  (ann, haworth) = ann_and_her_register()
  _ = want(ann, wanted.born("1790").of(haworth))
  _ = haworth.add(baptism("1790-03-14", baptized))
  inbox(ann).points()
}

// ## Spellings

test "John Grey's baptism is offered for John Gray" {
  with_server(() => {
    expect points_for(named("John", "Gray"), named("John", "Grey"))
      == ["person 84: surname 30, forename 19, parish 15, date 20"]
  })
}

test "a baptism is offered in each spelling that README.md says is caught" {
  with_server(() => {
    (wanted, found) =
      each(("Whitehead", "Whithead"), ("McIntosh", "Mackintosh"), ("Moller", "Møller"))
    expect points_for(named("Phoebe", wanted), named("Phœbe", found))
      == ["person 80: surname 30, forename 15, parish 15, date 20"]
  })
}

test "an ending in o, a doubled consonant or ey after l doesn't hide a lead" {
  pair = each(
    ["Munro", "Munroe"],
    ["Pasco", "Pascoe"],
    ["Barlow", "Barlo"],
    ["Bachus", "Bacchus"],
    ["Dixon", "Dixxon"],
    ["Nichols", "Nicchols"],
    ["Clay", "Cley"],
  )

  with_server(() => {
    (ann, haworth) = ann_and_her_register()
    first = each(0, 1)
    entry = haworth.add(baptism("1790-03-14", named("John", pair[1 - first])))
    wanted = want(ann, named("John", pair[first]).born("1790").of(haworth))
    expect wanted.all_leads().scores() == "person 84"
    expect wanted.accept(entry).status() == 200
  })
}

test "Pask's baptism isn't offered for Pascoe" {
  with_server(() => {
    expect points_for(named("John", "Pascoe"), named("John", "Pask")) == []
  })
}

test "Zacchariah's baptism is offered for Zachariah" {
  with_server(() => {
    expect points_for(named("Zachariah", "Pickles"), named("Zacchariah", "Pickles"))
      == ["person 88: surname 38, forename 15, parish 15, date 20"]
  })
}

test "Hanna's baptism is offered for Hannah" {
  with_server(() => {
    expect points_for(named("Hannah", "Pickles"), named("Hanna", "Pickles"))
      == ["person 88: surname 38, forename 15, parish 15, date 20"]
  })
}

test "a relative's forename and trade agree in another spelling" {
  with_server(() => {
    wanted = john_pickles.mother(unnamed.forename("Ellen")).father(unnamed.trade("joiner"))
    found = john_pickles.mother(unnamed.forename("Elen")).father(unnamed.trade("joyner"))
    expect points_for(wanted, found) == [
      "person 110: surname 38, forename 19, father_trade 6, mother_forename 12, parish 15, date 20",
    ]
  })
}

test "a forename is found when no space parts it from the next" {
  with_server(() => {
    forenames = each("W.John", "John.W.", "Wm.John", "John/Jack", "John,Henry", "John\u{2010}Henry")
    expect points_for(john_pickles, named(forenames, "Pickles"))
      == ["person 92: surname 38, forename 19, parish 15, date 20"]
  })
}

// ## Blanks

test "a forename that isn't stated costs nothing" {
  with_server(() => {
    forename = each("Not stated", "N/A", "[unnamed]", "Ø.")
    expect points_for(named("Hannah", "Pickles"), named(forename, "Pickles"))
      == ["person 73: surname 38, parish 15, date 20"]
  })
}

test "a surname that isn't stated doesn't lose the lead" {
  with_server(() => {
    expect points_for(john_pickles, named("John", "not stated"))
      == ["person 54: forename 19, parish 15, date 20"]
  })
}

test "initials that are run together neither win nor lose points" {
  with_server(() => {
    expect points_for(named("Ann", "Pickles"), named(each("J.W.", "A.N."), "Pickles"))
      == ["person 73: surname 38, parish 15, date 20"]
  })
}

test "a surname of N.N. doesn't lose the lead" {
  with_server(() => {
    expect points_for(john_pickles, named("John", each("N.N.", "N. N.")))
      == ["person 54: forename 19, parish 15, date 20"]
  })
}

test "a surname of initials with no full stop is borrowed from the father" {
  with_server(() => {
    (surname, expected) =
      each(("N N", "person 92"), ("J W", "person 92"), ("J-W", "person 92"), ("JW", ""))
    (ann, haworth) = ann_and_her_register()
    _ = haworth.add(baptism("1790-03-14", named("John", surname).father(william_pickles)))
    expect want(ann, john_pickles.born("1790").of(haworth)).all_leads().scores() == expected
  })
}

test "a father whom neither side knows earns nothing" {
  with_server(() => {
    both = john_pickles.father(unnamed.forename("not known"))
    expect points_for(both, both) == ["person 92: surname 38, forename 19, parish 15, date 20"]
  })
}
