# Reviews

## 2027-01-09, at d1e7be0

I ran the built server, and tried:
- Odd ages, dates, leeways, blanks and queries, and about 90 pairs of surnames.
- 900 random lives with 3,094 true entries, as the person, a parent and a spouse, with ages as far out as
  the leeway allows. Each was offered and accepted, and `known` kept the true dates, apart from 28 that
  fell on the one-day limits in README.md.
- A stranger on each private route, repeats, eight callers at once, leaving and rejoining, and paging.
- A kill during writes, which lost none of 4,786 acknowledged rejections, a data file cut short, data
  behind a link, and a second server on the same data.
- 100,000 entries in 301 neighboring parishes, with 200 ancestors and 20,000 decisions. No list or page
  that I timed took over 0.7 s.

I found nothing wrong with dates, leeway, privacy, storage or speed.

### Bugs, worst first
Everything in a case has the same parish, and lists are asked for with `min_score=-999`.

1. **Munroe is never offered for Munro.** Post the baptism of John Munroe on 1790-03-14, and want John
   Munro, born "1790".
   - Right: a lead at 84, as Smyth is for Smith. README.md says that the rules catch "how the last vowel is
     written, or a silent e", so a researcher has no reason to list it in `other_surnames`.
   - Seen: no lead in either list, and accepting gets 409 `not_a_lead`. Monro/Monroe, Pasco/Pascoe,
     Brisco/Briscoe, Rosco/Roscoe, Montagu/Montague, Barlow/Barlo and Bristow/Bristo are missed too. Yet
     Pask is offered at 84 as "a form of Pascoe".
2. **Entries that differ only in a number are refused as copies.** Post two burials in "1813" of John
   Smith, with the trades "Private, 14th Foot" and "Private, 76th Foot".
   - Right: 201 for both. NOTES.md overlooks only the source, case, punctuation and blanks, and says that
     "a transcription that differs at all" is a new entry.
   - Seen: the second gets 409 `duplicate`, and isn't stored. So it does with the forenames "Twin 1" and
     "Twin 2", and with राम and रीमा, which differ in their vowel signs.
3. **A surname of initials with no full stop loses the lead.** Post the baptism on 1790-03-14 of John, with
   the surname "N N" and the father William Pickles. Want John Pickles, born "1790".
   - Right: a lead at 92, as with "N.N." or no surname. README.md says that a name of only initials is
     blank, and NOTES.md excepts just those "with nothing between them". As a forename, "N N" is blank.
   - Seen: no lead. "J W" and "J-W" are read as another family's surname too.
4. **Cley is never offered for Clay.** Use case 1 with those two surnames.
   - Right: a lead at 84, as Grey is for Gray. README.md says that ay and ey agree at the end of a name of
     one syllable, and excepts only Ley.
   - Seen: no lead, and accepting gets 409. Blay/Bley is missed too.

### For the owner to decide
README.md or NOTES.md allows each of these. I tried them, and they could hurt a user.

- **Any member can read a contact unseen.** I wanted just "Pickles", accepted another member's entry, read
  their name and contact, and took the acceptance back. Their introductions were empty afterwards.
- **Any member can stop an entry from being corrected,** by accepting it. Its transcriber gets 409.
- **Any member can close a place for good.** After 301 parishes at one spot, the next got 409 `crowded`.
- **Accepting a guessed surname can hide the true baptism.** Want Mary, born "1795", spouse William Pickles,
  with no surname or sex. Mary Holt's baptism in 1795 is a lead at 54. Accept William's burial, which names
  his spouse Mary, and it's gone, as Pickles is now her birth surname. It stays if she's marked female.
- **Two real people can be one entry.** A second John Smith buried in "1850" gets 409, even from another page.
- **"Widow Greenwood" scores -7 for Ann Greenwood,** so her burial isn't shown at the usual `min_score`.
- **Some common variants are never offered,** such as Heywood/Haywood and Owen/Owens.
- **A rejection by mistake can't be undone,** short of deleting the ancestor with all of their decisions.
- **A few impossible entries are offered,** though SPEC.md says never. A man born on 1790-06-10 who died on
  1850-05-28 gets 117 for a burial "aged 60" on 1850-06-10. Someone born in 2000 is offered an undated burial
  aged 90. The other way round, a baptism on the day before a third birthday can be missed.
- **An ancestor's sex can be revised against an accepted entry.** One accepted as a groom was made female,
  with 200, and no warning. NOTES.md asks only that the dates don't clash.
