import ./entry { Entry }
import ./people { Person }
import ./state { EntryRow, Neighbors }

// These lie in a line, so Haworth and Bingley are each next to Keighley, but not to each other.
type Town = haworth | keighley | bingley

// Any of these can be a surname or a forename.
table Said | text: Str    | sound: Str? {
  thomas   | "Thomas"     | "Thomas"
  thommas  | "Thommas"    | "Thomas"
  james    | "James"      | "James"
  blank    | "not stated" | none
}

data Someone { forename: Said, surname: Said }
data Sketch { town: Town, first: Someone, spouse: Someone? }

fn Someone.person(self) -> Person { Person { forename: @forename.text, surname: @surname.text } }

fn Sketch.entry(self) -> Entry {
  spouse = @spouse else return Entry { kind: :burial, parish: @town.name, person: @first.person() }
  Entry { kind: :marriage, parish: @town.name, groom: @first.person(), bride: spouse.person() }
}

fn Sketch.sounds(self, field: Field) -> List<Str> {
  people: List<Someone> = if @spouse is some(spouse) { [@first, spouse] } else { [@first] }
  people.filter_map(who => if field is :surname { who.surname.sound } else { who.forename.sound })
}

fn state_with(sketches: [Sketch]) -> State {
  var state = State {}
  for town in ["haworth", "bingley"] {
    state.neighbors.put((town, "keighley"), Neighbors {})
    state.neighbors.put(("keighley", town), Neighbors {})
  }

  for index, sketch in sketches {
    row = EntryRow { transcriber: "vic", posted_at: Moment.epoch(), entry: sketch.entry() }
    state.entries.put("e{index}", row)
  }

  state
}

test "a share is what counting the nearby entries by hand gives" (sketches: [Sketch; 10]) {
  state = state_with(sketches)
  var census = Census(state)
  for town in Town.all {
    nearby = sketches.filter(sketch => (Int(sketch.town) - Int(town)).abs() <= 1)
    for field in [Field.surname, Field.forename] {
      for name in ["Thomas", "James"] {
        key = Person { forename: name, surname: name }.words(field)[0].key
        expect census.share(town.name, field, key) == Share {
          bearers: nearby.count(sketch => sketch.sounds(field).has(name)),
          total: nearby.count(sketch => not sketch.sounds(field).is_empty()),
        }
      }
    }
  }
}
