// A person as a register describes them, and the facts in that description that can be compared.
import json { Json }
import ./copies
import ./dates { Age }
import ./names { Word }

pub type Name = Text where it.char_count() <= 80, "can have at most 80 characters"
pub type Sex = female | male

pub fn Sex.opposite(self) -> Sex {
  if self is :male { :female } else { :male }
}

// Every field may be blank.
pub data Relative is Json { forename: Name?, surname: Name?, trade: Name? }

pub data Person is Json {
  forename: Name? = none,
  surname: Name? = none,
  sex: Sex? = none,
  age: Age? = none,
  trade: Name? = none,
  father: Relative? = none,
  mother: Relative? = none,
  spouse: Relative? = none,
}

pub type Field =
  | surname
  | forename
  | trade
  | father_forename
  | father_surname
  | father_trade
  | mother_forename
  | mother_surname
  | mother_trade
  | spouse_forename
  | spouse_surname
  | spouse_trade

// What is written in the field, which is "" if it was left out.
pub fn Person.written(self, field: Field) -> Str {
  match field {
    :surname => @surname else ""
    :forename => @forename else ""
    :trade => @trade else ""
    :father_forename => @father?.forename else ""
    :father_surname => @father?.surname else ""
    :father_trade => @father?.trade else ""
    :mother_forename => @mother?.forename else ""
    :mother_surname => @mother?.surname else ""
    :mother_trade => @mother?.trade else ""
    :spouse_forename => @spouse?.forename else ""
    :spouse_surname => @spouse?.surname else ""
    :spouse_trade => @spouse?.trade else ""
  }
}

// The words in a field that can be compared. A field is blank if it has none.
pub fn Person.words(self, field: Field) -> List<Word> {
  claim if @written(field).is_empty() { result.is_empty() }
  claim if field is :surname { result.size <= 1 }

  text = @written(field)
  if text.is_empty() { return [] }

  word = match field {
    :forename | :father_forename | :mother_forename | :spouse_forename =>
      return names.forenames(text)
    :surname | :father_surname | :mother_surname | :spouse_surname => names.surname(text)
    :trade | :father_trade | :mother_trade | :spouse_trade => names.trade(text)
  }

  if word is some(found) { [found] } else { [] }
}

// What the field says, whatever its case, spaces and punctuation.
pub fn Person.gist(self, field: Field) -> Text {
  if field is :forename | :father_forename | :mother_forename | :spouse_forename {
    copies.gist_of_forenames(@written(field))
  } else {
    copies.gist(@written(field))
  }
}

pub fn Person.as_relative(self) -> Relative {
  Relative { forename: @forename, surname: @surname, trade: @trade }
}

// All that a register says of a relative, who may have been left out.
pub fn Person.of(relative: Relative?, sex: Sex?, take spouse: Relative?) -> Person {
  Person {
    forename: relative?.forename,
    surname: relative?.surname,
    trade: relative?.trade,
    sex,
    spouse,
  }
}
