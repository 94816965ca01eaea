# Reviews

## 2027-01-09, at d1e7be0

I ran the built server, and tried:
- Odd ages, dates, leeways, blanks and queries, and about 90 pairs of surnames.
- 900 random lives with 3,094 true entries, as the person, a parent and a spouse, with ages as far out as
  the leeway allows. Each was offered and accepted, and `known` kept the true dates, apart from 28 that
  fell on the one-day limits in README.md.
- A stranger on each private route, repeats, eight callers at once, leaving and rejoining, and paging.
- A kill during writes, which lost none of 4,786 acknowledged rejections, a data file cut short, data
  behind a link, and a second server on the same data.
- 100,000 entries in 301 neighboring parishes, with 200 ancestors and 20,000 decisions. No list or page
  that I timed took over 0.7 s.

I found nothing wrong with dates, leeway, privacy, storage or speed.

### Bugs, worst first
Everything in a case has the same parish, and lists are asked for with `min_score=-999`.

1. **Munroe is never offered for Munro.** Post the baptism of John Munroe on 1790-03-14, and want John
   Munro, born "1790".
   - Right: a lead at 84, as Smyth is for Smith. README.md says that the rules catch "how the last vowel is
     written, or a silent e", so a researcher has no reason to list it in `other_surnames`.
   - Seen: no lead in either list, and accepting gets 409 `not_a_lead`. Monro/Monroe, Pasco/Pascoe,
     Brisco/Briscoe, Rosco/Roscoe, Montagu/Montague, Barlow/Barlo and Bristow/Bristo are missed too. Yet
     Pask is offered at 84 as "a form of Pascoe".
2. **Entries that differ only in a number are refused as copies.** Post two burials in "1813" of John
   Smith, with the trades "Private, 14th Foot" and "Private, 76th Foot".
   - Right: 201 for both. NOTES.md overlooks only the source, case, punctuation and blanks, and says that
     "a transcription that differs at all" is a new entry.
   - Seen: the second gets 409 `duplicate`, and isn't stored. So it does with the forenames "Twin 1" and
     "Twin 2", and with राम and रीमा, which differ in their vowel signs.
3. **A surname of initials with no full stop loses the lead.** Post the baptism on 1790-03-14 of John, with
   the surname "N N" and the father William Pickles. Want John Pickles, born "1790".
   - Right: a lead at 92, as with "N.N." or no surname. README.md says that a name of only initials is
     blank, and NOTES.md excepts just those "with nothing between them". As a forename, "N N" is blank.
   - Seen: no lead. "J W" and "J-W" are read as another family's surname too.
4. **Cley is never offered for Clay.** Use case 1 with those two surnames.
   - Right: a lead at 84, as Grey is for Gray. README.md says that ay and ey agree at the end of a name of
     one syllable, and excepts only Ley.
   - Seen: no lead, and accepting gets 409. Blay/Bley is missed too.

### For the owner to decide
README.md or NOTES.md allows each of these. I tried them, and they could hurt a user.

- **Any member can read a contact unseen.** I wanted just "Pickles", accepted another member's entry, read
  their name and contact, and took the acceptance back. Their introductions were empty afterwards.
- **Any member can stop an entry from being corrected,** by accepting it. Its transcriber gets 409.
- **Any member can close a place for good.** After 301 parishes at one spot, the next got 409 `crowded`.
- **Accepting a guessed surname can hide the true baptism.** Want Mary, born "1795", spouse William Pickles,
  with no surname or sex. Mary Holt's baptism in 1795 is a lead at 54. Accept William's burial, which names
  his spouse Mary, and it's gone, as Pickles is now her birth surname. It stays if she's marked female.
- **Two real people can be one entry.** A second John Smith buried in "1850" gets 409, even from another page.
- **"Widow Greenwood" scores -7 for Ann Greenwood,** so her burial isn't shown at the usual `min_score`.
- **Some common variants are never offered,** such as Heywood/Haywood and Owen/Owens.
- **A rejection by mistake can't be undone,** short of deleting the ancestor with all of their decisions.
- **A few impossible entries are offered,** though SPEC.md says never. A man born on 1790-06-10 who died on
  1850-05-28 gets 117 for a burial "aged 60" on 1850-06-10. Someone born in 2000 is offered an undated burial
  aged 90. The other way round, a baptism on the day before a third birthday can be missed.
- **An ancestor's sex can be revised against an accepted entry.** One accepted as a groom was made female,
  with 200, and no warning. NOTES.md asks only that the dates don't clash.

## 2027-01-09, at d287b66

A second review of the same code, so the four bugs above still stand. I ran the built server, and tried:
- Data saved by four earlier versions, each with 1,500 entries and up to 200 decisions. Every entry,
  acceptance and `known` date was kept, and no rejected wording came back when it was posted again.
- The inbox against each ancestor's own list, after 300 attempts to correct an entry. They agreed.
- About 6,000 parents and spouses at the edges of their dates, against a model that uses the calendar.
  52 differed, each by one day.
- Parishes at the poles and the date line, and finding parishes by odd names, a page at a time.
- The quotas of ancestors, acceptances and decisions, with 16 callers at once. Deleting an ancestor with
  20,000 rejections of very long entries took 0.5 s, and their account could be deleted too.
- 200 ancestors with 50 accepted entries each, on 1,000 weddings full of forenames. The inbox took 13 s,
  and other members weren't held up. slow/big_inbox.stet passes.
- Each letter of 27 names doubled, 30 pairs of forenames, and what accepting does to other leads.

I found nothing wrong with upgrades, quotas, parishes or speed.

### Bugs, worst first
Everything in a case has the same parish, and lists are asked for with `min_score=-999`.

1. **Bacchus is never offered for Bachus.** Post the baptism of John Bacchus on 1790-03-14, and want John
   Bachus, born "1790".
   - Right: a lead at 84, as Allwood is for Alwood. README.md says that the rules catch "a doubled letter",
     so a researcher has no reason to list it in `other_surnames`.
   - Seen: no lead, and accepting gets 409 `not_a_lead`. Nicchols/Nichols, Dixxon/Dixon, Shepherrd/Shepherd
     and Thomppson/Thompson are missed too. As forenames, Zacchariah/Zachariah, Zaccheus/Zacheus and
     Sapphira/Saphira score 13 instead of 88, which is under the usual `min_score`.
   - Phoeby/Phoebe and Jessey/Jesse also score 13, though README.md says that "how the last vowel is
     written" is caught. These belong with Munroe, above.
2. **A rejected lead comes back in other capitals or punctuation.** Post the baptism of "Geo.W." Pickles on
   1790-03-14, want George Pickles, born "1790", and reject it. Post it again as "GEO.W." "PICKLES".
   - Right: 409 `duplicate`, and no lead. NOTES.md says that a copy is one whatever its case and punctuation,
     and its rule 4 that I'm never offered what I rejected. README.md's remark on GEO.W. is about which
     names agree, and not about copies.
   - Seen: 201. It's in both lists at 79, and accepting it gets 200. So it goes with "ANN.E." and then
     "Ann.E.", and with "Eliz-th" and then "Eliz.th" or "Eliz'th".
3. **A groom aged 60 earns points for marrying "at a usual age".** Post the marriage on 1845-06-01 of John
   Pickles, aged 60, and Ann Holt. Want John Pickles, born "1780/1805".
   - Right: 77, with no reason about the date. NOTES.md gives the 5 points to a wedding that "falls between
     the ages of 16 and 45".
   - Seen: 82, with "A birth in 1780-01-01/1805-12-31 puts the marriage at a usual age", beside a
     `birth_range` of 1784-06-02/1785-06-01. A groom aged 14 earns them too, for a man born "1825/1835".
     The other way round, Ann Holt, born "1790-06-01", gets none for a wedding on 1806-06-01, her 16th birthday.

### For the owner to decide
README.md or NOTES.md allows each of these, or doesn't rule it out. I tried them, and they could hurt a user.

- **Accepting a married daughter's burial hides her mother's own entries.** Want Mary, female, born "1795",
  spouse William Pickles. Her baptism and wedding as Mary Holt are leads at 51 and 58. Accept her as `mother`
  in the burial of Ann Greenwood, whose parents are William Pickles and Mary. Both leads are gone, as
  Greenwood is now her birth surname, and no reply says so. README.md says that a mother borrows a surname
  "as a married name", but NOTES.md makes it a birth surname here. Unlike the case above, she's marked female.
- **Accepting a mother under her maiden name counts against her other children.** Want Mary Holt, female, and
  accept the baptism of John Pickles, son of William and Mary Holt, with no surname written for William. Holt
  becomes her married name, and Pickles doesn't. The baptism of Ann Pickles, daughter of William and Mary,
  loses 20 for "Pickles isn't Holt", and her burial as Mary Pickles still isn't offered.
- **Many usual abbreviations cost 60 points.** Fredk, Alexr, Abm, Nathl, Edmd, Andw, Ricd, Jn, Cath, Lizzie
  and Fanny score 13 where Jno scores 88, and so do the Latin Gulielmi and Thomae. You settled that the lists
  stay, but README.md says that forenames agree "by their abbreviations and other forms", and doesn't say
  that it knows those of only 27 names.
- **An entry can change between reading a lead and accepting it.** John Pickles's baptism in 1790 was
  corrected to Thomas's in 1794. Accepting it then got 200, and moved John's `known` birth.
- **"Junior" is a forename.** After accepting "John junior" Pickles for John, the burial of "William junior"
  went from 7 to 83, with "junior agrees".
- **A mother can have two children three months apart.** With a birth on 1820-03-12 accepted, one on
  1820-06-12 is offered at 77, though SPEC.md says that what's impossible never is.
- **A rejected entry with no surname comes back as "N.N.",** which README.md lists as a blank. NOTES.md says
  both that copies overlook how blanks are written, and that an initial makes a new entry.
- **Some slips can never be mended.** Haworth posted 6 km from its place stays there, and the right one gets
  409. Once a transcriber has deleted their account, nobody can correct their entries.
