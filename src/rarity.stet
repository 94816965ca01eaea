// How much a shared name is worth. Two Smiths in one parish are a coincidence, and two Thackerays
// probably aren't.

// Of the `total` entries around a parish that give a name, `bearers` give this one.
pub data Share { bearers: Size, total: Size }

// A locality is weighed as if it had this many more entries with other names. Otherwise the first
// name to be transcribed there would be the commonest possible.
const unseen_entries = 500

// A name that one person in this many bears earns half of the bonus.
const halfway = 200

// A part of `most`, which is all of it for a name that nobody bears, and falls as its share grows.
fn bonus(share: Share, most: Int) -> Int {
  population = i128(share.total) + unseen_entries
  Int(most * population / (population + halfway * i128(share.bearers)))
}

pub fn surname_points(share: Share) -> Int {
  claim 10 <= result <= 50

  10 + bonus(share, 40)
}

pub fn forename_points(share: Share) -> Int {
  claim 5 <= result <= 25

  5 + bonus(share, 20)
}

pub proof fn a_rarer_name_never_earns_less(rarer: Share, commoner: Share) {
  require rarer.total == commoner.total and rarer.bearers <= commoner.bearers

  claim surname_points(rarer) >= surname_points(commoner)
  claim forename_points(rarer) >= forename_points(commoner)
}

// Rare is one entry or at most 1 in 200, and common is ten entries or more and at least 1 in 20.
pub proof fn a_rare_surname_earns_more(rare: Share, common: Share) {
  require rare.bearers <= 1 or 200 * rare.bearers <= rare.total
  require common.bearers >= 10 and 20 * common.bearers >= common.total

  claim surname_points(rare) >= surname_points(common) + 10
}
