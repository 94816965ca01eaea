# Notes

## Rules that must always hold
1. I'm never offered an entry in a role that is impossible given the dates that I've given and accepted,
   however well the name fits. The rules on dates, below, say what's impossible.
2. The dates that I've given and accepted for an ancestor can always belong to one life.
3. A blank field, mine or the register's, neither wins nor loses me points. In any of the forms that
   README.md lists, it scores exactly as if the field were left out. A borrowed surname is no blank.
4. The points listed on a lead add up exactly to its score.
5. I'm never offered an entry that I rejected for that ancestor, however it's corrected, nor one that says
   what it said when I rejected it.
6. A surname that is rare around the parish counts for more than one that is common there.
7. Nobody else sees or changes my searches, and I'm introduced only to people who accepted an entry
   that I accepted too.
8. Two spellings that would agree as surnames also agree as forenames and as trades, unless README.md
   names them as an exception.
9. No entry that would be a lead in any role is kept from me, unless I've decided about it, it says what
   I rejected, it scores less than I asked for, or I asked to leave that role out. No entry comes twice
   for one ancestor. If nothing changes meanwhile, following the inbox's `next` to the end gives me all
   of them, newest entry first, wherever the pages stop.
10. Accepting someone as a relative never makes that entry's baptism, wedding, burial or age their own.
    A surname that they only borrowed never rules out another entry, unless they're known to be male.
11. An ancestor's `age_leeway` changes nothing for any other ancestor, mine or someone else's, and raising
    it never rules out an entry that was possible before.
12. Entries whose names and trades differ only in case, spaces or punctuation say the same. A different
    digit, in one that isn't blank, makes another entry.
13. Saved data still opens after an upgrade, with every entry, acceptance and rejection.

## Other rules
These are the rules that neither SPEC.md nor README.md gives.

### Dates
- Nobody marries before 12 or lives past 111, and a burial is within 30 days of the death. Nobody is
  baptized or buried twice, but two entries whose dates overlap may record one event. Anyone may marry
  more than once.
- An age at burial is the age at death. "About" allows 3 units either way, an infant is under 3, and
  full age is 21.
- Leeway never takes an age below 0 or stretches the limits of a life. Nor does it count when an entry is
  refused for its age, or is compared with a copy or a rejected wording.
- Dates are read as Gregorian, from the year 1000, and years begin in January. So a transcriber
  writes February 1720/21 as 1721-02, and 29 February 1700 as 1700-02.
- An entry is refused if it's dated in the future, or if an age is over 110 or doesn't suit its kind.
- On some day when the person, groom or bride could have been born, each parent was at least 12, the
  mother was alive and under 56, and the father had died at most 300 days before.
- A spouse's wedding fell between the person's twelfth birthday and the entry's date, so someone whom
  the entry makes under 12, even with the leeway, has no spouse. Once accepted, that range counts as a
  known date of marriage.

### Points
- The 5 points for a wedding or a child at a usual age need the ancestor's birth, and the wedding or the
  child's birth, each to be known to within 30 years. A parent's go by all of their dates.
- The date of a late baptism earns nothing.
- Rarity is a name's share of the entries, of all years, in the entry's parish and its neighbors. So
  scores move as more is transcribed.

### Names
- A lead needs the ancestor's own surname or forename to agree.
- One letter is an initial only in a script that has capitals, so 李 is a name. In a surname, a space,
  hyphen, full stop, comma or slash always parts initials, so H O L T is blank.
- A father is male, a mother is female, and each is the other's spouse. The ancestor's sex is the one that
  the researcher gave, or else an accepted entry's.
- Anyone not known to be male may also appear under a spouse's surname, except at their own infant
  baptism. While their birth surname is unknown, a different written surname counts as a blank.
- An accepted wedding or late baptism gives their birth surname, unless that's a known spouse's. An
  accepted burial gives it only for someone known to be male, and is otherwise taken as a married name.
  An accepted relative who is known to be male gets one whatever is written for his wife.
- A groom and a bride each borrow a surname from their own family.
- A female relative's borrowed surname is compared only with married names, and anyone else's only with
  birth surnames. If the ancestor has no surname of that kind, it counts neither way.
- A borrowed surname counts as a written one would for rarity, and when the person, groom or bride is
  accepted. Copies, and the points for a father's, mother's or spouse's surname, go by what's written.

### Leads and decisions
- A tie between roles goes to the first of `person`, `groom`, `bride`, `father`, `mother`, `spouse`,
  `groom_father`, `groom_mother`, `bride_father` and `bride_mother`.
- Accepting with `?role=` gets 400 if that's no role, even an empty one, and 409 if the entry is no lead
  in that role or is already accepted in another.
- A lead can be accepted whatever it scores. An accepted one can still be rejected.
- Accepting adds the entry's names, relatives, trade, sex, parish and dates to the search. Accepting a
  relative adds their own names, trade, sex and spouse, the parish, and a relative's dates.
- A decision is for one wanted ancestor. Deleting the ancestor deletes its decisions, so posting them
  again starts afresh.
- Another entry is hidden only while it says what a rejected one said, and accepting it then gets 409
  `rejected`. An acceptance that already stands is left alone. Rejecting an entry again after a correction
  covers its new wording as well as the old.
- A rejection that was saved before wordings were kept covers what its entry said at the upgrade. Any saved
  wording hides what says the same by today's rules.
- A saved ancestor whose names are all blank is kept, and has no leads until they're given a name.
- An introduction ends when either side's acceptance does.

### Parishes, entries and accounts
- Every member may both transcribe and search.
- A parish with the same name as a neighbor is refused as a copy.
- When an entry is refused as a copy, the `location` header names the first. Maryann is a copy of Mary Ann,
  though its transcriber may correct one to the other.
- How a blank is written doesn't tell entries apart, but N.N. in place of a blank does. A field with no
  letters is blank whatever its digits, but "Unknown 1" and "Unknown 2" are two entries, though each scores
  as a blank. A script's other signs, such as a virama or a tone mark, count as its vowel signs do. None of
  these signs, and no digit, affects which names agree.
- Saved entries that already say the same stay separate, and each can still be corrected. They're
  accepted one by one, but rejecting one hides the others.
- An entry is never removed. Deleting an account deletes its ancestors, decisions and contact, and its
  parishes and entries stay.
