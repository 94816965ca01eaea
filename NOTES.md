# Notes

## Open questions
- Should a man's borrowed surname add nothing, when he's accepted as a relative and a different one is
  written for his wife? It's taken as his birth surname, since hers is then likely to be her maiden name.
- Should the endings ew and ue be heard? Hearing ow parted Androw from Andrew, and Ascoe from Askue. They're
  left silent, since hearing ew would part Askew from Askue and Matthew from Math., and join Andrew to Andrea.

## Rules that must always hold
1. I'm never offered an entry in a role that is impossible given the dates that I've given and accepted,
   in any role, however well the name fits. The rules on dates, below, say what's impossible.
2. A blank field, mine or the register's, neither wins nor loses me points. In any of the forms that
   README.md lists, it scores exactly as if the field were left out. A borrowed surname is no blank.
3. The points listed on a lead add up exactly to its score.
4. I'm never offered an entry that I rejected for that ancestor, nor one that says what it said when
   I rejected it.
5. A surname that is rare around the parish counts for more than one that is common there.
6. Nobody else sees or changes my searches, and I'm introduced only to people who accepted an entry
   that I accepted too.
7. Two spellings that would agree as surnames also agree as forenames and as trades, unless README.md
   names them as an exception.
8. The dates that I've given and accepted for an ancestor can always belong to one life.
9. No entry that would be a lead in any role is kept from me, unless I've decided about it, it says what
   I rejected, it scores less than I asked for, or I asked to leave that role out. No entry comes twice
   for one ancestor.
10. If nothing changes meanwhile, following the inbox's `next` to the end gives me every lead exactly
    once, newest entry first, wherever the pages stop.
11. Accepting someone as a relative never makes that entry's baptism, wedding, burial or age their own.
12. One ancestor's `age_leeway` changes nothing for any other ancestor, mine or someone else's.
13. Raising an ancestor's `age_leeway` never rules out an entry that was possible before.
14. A surname that an accepted relative only borrowed never rules out another entry, unless they're known
    to be male.
15. Entries whose names and trades differ only in case, spaces or punctuation say the same. A different
    digit, in one that isn't blank, makes another entry.
16. Saved data still opens after an upgrade, with every entry and acceptance, and what I rejected stays
    rejected.

## Other rules
Dates
- An age that's a plain number of years is read with the ancestor's `age_leeway` either way, but never
  below 0, in every kind of entry and every role. No other age gets any. Where other dates narrow down
  the day, an age is counted in days, and may be up to 32 days out.
- Leeway doesn't stretch the limits of a life, such as 3 for a `baptism` and 12 for a marriage. Nor does it
  count when an entry is refused for its age, or is compared with a copy or a rejected wording.
- A researcher's own dates rule entries out, just as the dates of accepted entries do.
- Nobody marries before 12 or lives past 111, and a burial is within 30 days of the death.
- Nobody is baptized or buried twice, but two entries whose dates overlap may record one event.
  Anyone may marry more than once.
- An age at burial is the age at death. "About" allows 3 units either way, an infant is under 3, and
  full age is 21. An age over 110 is refused.
- Dates are read as Gregorian, from the year 1000, and years begin in January. So a transcriber
  writes February 1720/21 as 1721-02, and 29 February 1700 as 1700-02.
- An entry is refused if it's dated in the future, or if its age doesn't suit its kind.
- A wedding that isn't on a known date earns 5 points if it falls between the ages of 16 and 45, and
  the birth is known to within 30 years. A late baptism earns points only by its age.

A relative's dates
- The person, groom or bride was born on some day that the entry allows. On that day, each parent was at
  least 12, the mother was alive and under 56, and the father had died at most 300 days before.
- A spouse's wedding fell between the person's twelfth birthday and the entry's date, so someone whom
  the entry makes under 12, even with the leeway, has no spouse. Once accepted, that range counts as a
  known date of marriage.
- A relative needn't be alive on the entry's date.
- A parent earns 5 points if the birth can fall between their ages of 16 and 45, given all of their
  dates, and both births are known to within 30 years. A relative gets no other points for a date or an
  age, and no `birth_range`.

Names
- Of several forenames, one that agrees is enough.
- One letter is an initial only in a script that has capitals, so 李 is a name. Initials with nothing
  between them, as in JW, are read as a name. In a surname, a space, hyphen, full stop, comma or slash
  always parts them, so H O L T is blank.
- A lead needs the ancestor's own surname or forename to agree.
- A father is male, a mother is female, and each is the other's spouse. A `spouse` is married to the
  person, and has the opposite sex if the person's is given. Otherwise they have the ancestor's, whether
  the researcher gave that or an accepted entry did.
- Anyone not known to be male may also appear under a spouse's surname, except at their own infant
  baptism. While their birth surname is unknown, a different written surname counts as a blank.
- An accepted wedding or late baptism gives their birth surname, unless that's a known spouse's. An
  accepted burial gives it only for someone known to be male, and is otherwise taken as a married name.
- An accepted relative's surname is a birth surname if they're known to be male, whatever their spouse's
  is. Anyone else's is a married name, unless a different one is written there for their spouse. Then it's
  a birth surname if it's written, and adds nothing if it's borrowed.
- Rarity is a name's share of the entries, of all years, in the entry's parish and its neighbors. So
  scores move as more is transcribed. Only the baptized, married and buried are counted.

Borrowed surnames
- A family's surname is the first that isn't blank of the person's, their father's and their mother's. A
  groom and a bride each have their own family.
- The person, groom or bride borrows it if their own is blank. So does a relative whose forename isn't.
- A female relative's is compared only with married names, and anyone else's only with birth surnames.
  If it differs, it costs 20 and rules nothing out. With no surname of that kind, it counts neither way.
- It counts as a written one would when it agrees, for rarity, and when the person, groom or bride is
  accepted. The points for a father's, mother's or spouse's surname, copies, and entries as they're shown
  go by what's written.

Leads and decisions
- An entry is one lead, in its best role, and a decision covers the whole entry. A tie goes to the first
  of `person`, `groom`, `bride`, `father`, `mother`, `spouse`, `groom_father`, `groom_mother`,
  `bride_father` and `bride_mother`. With `relatives=false`, it's the best of the first three.
- Accepting takes the best of all roles, or the one in `?role=`. That gets 400 if it's no role, even an
  empty one, and 409 if the entry is no lead in that role or is already accepted in another.
- A decision is for one wanted ancestor. Deleting the ancestor deletes its decisions, so posting them
  again starts afresh.
- A lead can be accepted whatever it scores. An accepted one can still be rejected, which is final.
- A rejection follows its entry through every correction. It also hides any other entry for as long as
  that says the same as the rejected one did then, and accepting such an entry gets 409 `rejected`. An
  acceptance that already stands is left alone.
- Rejecting an entry again after a correction covers its new wording as well as the old.
- A rejection that was saved before wordings were kept covers what its entry said at the upgrade. Any saved
  wording hides what says the same by today's rules.
- A saved ancestor whose names are all blank is kept, and has no leads until they're given a name.
- Accepting adds the entry's names, relatives, trade, sex, parish and dates to the search. Accepting a
  relative adds their own names, trade, sex and spouse, the parish, and a relative's dates.
- Revising an ancestor is refused if the new dates clash with an accepted entry. So is lowering their
  `age_leeway`, or leaving it out, if the accepted entries need it to fit those dates or each other.
- An introduction shows an account's name, its contact and whom in the entry it accepted. It ends when
  either side's acceptance does.

Parishes, entries and accounts
- Every member may both transcribe and search.
- A parish is never changed or removed. One with the same name as a neighbor is refused as a copy.
- An entry that says the same as another, apart from its source, case, accents, spaces, punctuation and
  how its blanks are written, is refused with 409, and the `location` header names the first. So Maryann
  is a copy of Mary Ann, though its transcriber may correct one to the other. A transcription that
  differs in anything else is a new entry, even in an initial, or in having N.N. in place of a blank.
- Digits and vowel signs count for copies and rejected wordings, but not for which names agree. So do a
  script's other signs, such as a virama or a tone mark. A field with no letters is blank whatever its
  digits, but "Unknown 1" and "Unknown 2" are two entries, though each scores as a blank.
- Saved entries that already say the same stay separate, and each can still be corrected. They're
  accepted one by one, but rejecting one hides the others.
- An entry is never removed.
- Deleting an account deletes its ancestors, decisions and contact. Its parishes and entries stay.
- A member may have 1,000 parishes, 100,000 entries, 200 ancestors and 20,000 decisions, and 50
  accepted entries for each ancestor. A new parish may have 300 neighbors. Going over gets 409.
  The quota of decisions also applies to the wordings that their rejections keep.
- A name or trade may have 80 characters, a parish's name 120, a contact 300 and a source 500. An
  ancestor may have 10 other surnames.
