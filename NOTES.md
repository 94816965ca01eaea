# Notes

## Open questions
1. **Is rejecting an entry again, after a correction, a new decision?** It's taken as one, so it covers
   the new wording as well as the old. So that nobody can add wordings without end, a member's rejected
   wordings are held to the quota of 20,000 decisions. The alternative is for a repeat to do nothing.

## Rules that must always hold
1. I'm never offered an entry that is impossible given the dates that I've given and accepted,
   however well the name fits. The rules on dates, below, say what's impossible.
2. A blank field, mine or the register's, neither wins nor loses me points. In any of the forms that
   README.md lists, it scores exactly as if the field were left out.
3. The points listed on a lead add up exactly to its score.
4. I'm never offered an entry that I rejected for that ancestor, nor one that says what it said when
   I rejected it.
5. A surname that is rare around the parish counts for more than one that is common there.
6. Nobody else sees or changes my searches, and I'm introduced only to people who accepted an entry
   that I accepted too.
7. Two spellings that would agree as surnames also agree as forenames and as trades, unless README.md
   names them as an exception.
8. The dates that I've given and accepted for an ancestor can always belong to one life.
9. No entry that would be a lead is kept from me, unless I've decided about it, it says what I
   rejected, or it scores less than I asked for.
10. If nothing changes meanwhile, following the inbox's `next` to the end gives me every lead exactly
    once, newest entry first, wherever the pages stop.

## Other rules
Dates
- A stated age is taken at its word. So "60" means exactly 60, and only "about 60" gives leeway. But
  where other dates narrow down the day, it's counted in days, and may be up to 32 days out.
- A researcher's own dates rule entries out, just as the dates of accepted entries do.
- Nobody marries before 12 or lives past 111, and a burial is within 30 days of the death.
- Nobody is baptized or buried twice, but two entries whose dates overlap may record one event.
  Anyone may marry more than once.
- An age at burial is the age at death. "About" allows 3 units either way, an infant is under 3, and
  full age is 21. An age over 110 is refused.
- Dates are read as Gregorian, from the year 1000, and years begin in January. So a transcriber
  writes February 1720/21 as 1721-02, and 29 February 1700 as 1700-02.
- An entry is refused if it's dated in the future, or if its age doesn't suit its kind.
- A wedding that isn't on a known date earns 5 points if it falls between the ages of 16 and 45, and
  the birth is known to within 30 years. A late baptism earns points only by its age.

Names
- Of several forenames, one that agrees is enough.
- One letter is an initial only in a script that has capitals, so 李 is a name. Initials with nothing
  between them, as in JW, are read as a name.
- A lead needs the ancestor's own surname or forename to agree. Only the person baptized, married or
  buried is matched, and not the relatives whom an entry mentions.
- Anyone not known to be male may also appear under a spouse's surname, except at an infant baptism.
  While their birth surname is unknown, a different surname counts as a blank.
- An accepted wedding or late baptism gives their birth surname, unless that's a known spouse's. An
  accepted burial gives it only for someone known to be male, and is otherwise taken as a married name.
- Rarity is a name's share of the entries, of all years, in the entry's parish and its neighbors. So
  scores move as more is transcribed.

Leads and decisions
- A marriage is one lead, for whichever spouse fits better, and a decision covers the whole entry.
- A decision is for one wanted ancestor. Deleting the ancestor deletes its decisions, so posting them
  again starts afresh.
- A lead can be accepted whatever it scores. An accepted one can still be rejected, which is final.
- A rejection follows its entry through every correction. It also hides any other entry for as long as
  that says the same as the rejected one did then, and accepting such an entry gets 409 `rejected`. An
  acceptance that already stands is left alone.
- Rejecting an entry again after a correction covers its new wording as well as the old.
- A rejection that was saved before wordings were kept covers what its entry said at the upgrade.
- A saved ancestor whose names are all blank is kept, and has no leads until they're given a name.
- Accepting adds the entry's names, relatives, trade, sex, parish and dates to the search.
- Revising an ancestor is refused if the new dates clash with an accepted entry.
- An introduction shows an account's name, its contact and whom in the entry it accepted. It ends when
  either side's acceptance does.

Parishes, entries and accounts
- Every member may both transcribe and search.
- A parish is never changed or removed. One with the same name as a neighbor is refused as a copy.
- An entry that says the same as another, apart from its source, case, punctuation and how its blanks
  are written, is refused with 409, and the `location` header names the first. A transcription
  that differs at all, even in an initial, is a new entry.
- Saved entries that already say the same stay separate, and each can still be corrected. They're
  accepted one by one, but rejecting one hides the others.
- An entry is never removed.
- Deleting an account deletes its ancestors, decisions and contact. Its parishes and entries stay.
- A member may have 1,000 parishes, 100,000 entries, 200 ancestors and 20,000 decisions, and 50
  accepted entries for each ancestor. A new parish may have 300 neighbors. Going over gets 409.
  The quota of decisions also applies to the wordings that their rejections keep.
- A name or trade may have 80 characters, a parish's name 120, a contact 300 and a source 500. An
  ancestor may have 10 other surnames.
