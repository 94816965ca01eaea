// A wanted ancestor, as their researcher describes them.
import json { Json }
import ./dates { Leeway, When, blank_date }
import ./names { Word }
import ./people { Name, Person, Relative, Sex }
import ./timeline { Event }

pub type Surnames = List<Name> where it.size <= 10, "can have at most 10 names"

// Every field may be blank. `surname` is the one that they were born with, and `other_surnames` are
// aliases, or spellings that don't sound like it.
pub data Ancestor is Json {
  forename: Name? = none,
  surname: Name? = none,
  other_surnames: Surnames = [],
  sex: Sex? = none,
  born: When? = none,
  married: When? = none,
  died: When? = none,
  parish: Text? = none,
  trade: Name? = none,
  father: Relative? = none,
  mother: Relative? = none,
  spouse: Relative? = none,
  age_leeway: Leeway? = none,
}

pub fn Ancestor.leeway(self) -> Leeway { @age_leeway else 0 }

pub fn Ancestor.person(self) -> Person {
  Person {
    forename: @forename,
    surname: @surname,
    sex: @sex,
    trade: @trade,
    father: @father,
    mother: @mother,
    spouse: @spouse,
  }
}

pub fn Ancestor.surnames(self) -> List<Word> {
  @person().words(:surname) + @other_surnames.filter_map(name => names.surname(name))
}

pub fn Ancestor.parish_id(self) -> Text? {
  if @parish is some(id) and not id.is_blank() { id } else { none }
}

// A blank date gives no event, since a blank `married` doesn't say that they lived to marry.
pub fn Ancestor.events(self) -> List<Event> {
  var events = List<Event>()
  if @born is some(date) and date != blank_date {
    events.push(Event { kind: :birth, date: date.span })
  }

  if @married is some(date) and date != blank_date {
    events.push(Event { kind: :marriage, date: date.span })
  }

  if @died is some(date) and date != blank_date {
    events.push(Event { kind: :death, date: date.span })
  }

  events
}
