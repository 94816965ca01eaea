// Birth surnames and married names. The first half of the rule says which an accepted entry gives,
// and the second says which are looked for in another entry.
import ./ancestor { Ancestor }
import ./entry { Sighting }
import ./names { Word, distinct }
import ./people { Sex }

// The surnames that an ancestor may have been born with, and those that they may have taken later.
// Knowing a birth surname rules out entries under any other, but a married name rules out nothing.
pub data KnownSurnames { at_birth: List<Word>, married: List<Word> }

pub spec fn KnownSurnames.is_blank(self) -> Bool { @at_birth.size == 0 and @married.size == 0 }

// ## What the accepted entries give

// Whether the researcher gave this surname, or an accepted entry has it for someone other than a
// relative who only borrows it and isn't known to be male.
pub spec fn is_vouched_for(
  surname: Word,
  ancestor: Ancestor,
  accepted: [Sighting],
  sex: Sex?,
) -> Bool {
  ancestor.surnames().has(surname) or any sighting in accepted {
    sighting.person.words(:surname).has(surname)
      and (not sighting.event.kind.is_as_relative()
        or sighting.lender is none
        or (sighting.person.sex else sex) == :male)
  }
}

// `sex` is the ancestor's, if the researcher or an accepted entry gives it.
pub fn KnownSurnames.of(ancestor: Ancestor, accepted: [Sighting], sex: Sex?) -> KnownSurnames {
  claim every word in result.at_birth { is_vouched_for(word, ancestor, accepted, sex) }

  var husbands = List<Word>()
  if sex != :male {
    husbands = ancestor.person().words(:spouse_surname)
      + accepted.flat_map(sighting => sighting.person.words(:spouse_surname))
  }

  var at_birth = ancestor.surnames(), married = List<Word>()
  for sighting in accepted {
    invariant every known in at_birth { is_vouched_for(known, ancestor, accepted, sex) }

    for word in sighting.person.words(:surname) {
      match origin_of(word, sighting, sex, husbands) {
        :birth => at_birth.push(word)
        :marriage => married.push(word)
        :doubtful => {}
      }
    }
  }

  KnownSurnames { at_birth: distinct(at_birth), married: distinct(husbands + married) }
}

// How someone came by a surname. A `doubtful` one may never have been theirs, so it adds nothing.
type Origin = birth | marriage | doubtful

// `husbands` has the surnames of the ancestor's known spouses, and is empty for a man.
fn origin_of(surname: Word, sighting: Sighting, sex: Sex?, husbands: [Word]) -> Origin {
  match sighting.event.kind {
    :birth | :baptism => :birth
    // A widow marries again under her late husband's name.
    :marriage | :late_baptism => if husbands.any(husband => husband.key == surname.key) {
      :marriage
    } else {
      :birth
    }
    :death | :burial => if sex == :male { :birth } else { :marriage }
    :fatherhood | :motherhood | :wedlock => origin_for_relative(surname, sighting, sex)
  }
}

fn origin_for_relative(surname: Word, relative: Sighting, sex: Sex?) -> Origin {
  if (relative.person.sex else sex) == :male { return :birth }

  spouse_has_another = relative.person.words(:spouse_surname).any(other => other.key != surname.key)
  if not spouse_has_another { return :marriage }

  // If it's written for her, it's her maiden name. If it's borrowed, it may be a married
  // daughter's.
  if relative.lender is none { :birth } else { :doubtful }
}

// ## What is looked for

// The surnames under which the ancestor could appear in this entry. `known_sex` is theirs.
pub fn KnownSurnames.wanted_in(self, sighting: Sighting, known_sex: Sex?) -> List<Word> {
  // A spouse whose sex the entry doesn't give is taken to have the ancestor's.
  sex = sighting.person.sex else if sighting.event.kind is :wedlock { known_sex } else { none }

  // A mother or a wife borrows a married name, and anyone else borrows a birth surname.
  if sighting.lender is not none {
    return if sighting.event.kind.is_as_relative() and sex == :female {
      @married
    } else {
      @at_birth
    }
  }

  if sighting.event.kind is :baptism or sex == :male { @at_birth } else { @at_birth + @married }
}
