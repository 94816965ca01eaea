# Notes

## Open questions
- **Should a stated age be taken at its word?** Old registers are often a year or two out, but the
  spec says that an impossible entry is never offered. So "60" means exactly 60, and only
  "about 60" gives leeway. A true burial whose age is wrong can therefore be missed.
- **Are the researcher's own dates "accepted dates"?** They're treated so. They rule entries out just
  as the dates of accepted entries do, so a researcher should give a range as wide as their doubt.
- **Who is a volunteer?** The spec has no roles, so every member may both transcribe and search, and
  nobody moderates what they post.

## Rules that must always hold
1. I'm never offered an entry that is impossible given the dates that I've given and accepted,
   however well the name fits.
2. A blank field, mine or the register's, neither wins nor loses me points.
3. The points listed on a lead add up exactly to its score.
4. A lead that I've rejected stays rejected.
5. A surname that is rare around the parish counts for more than one that is common there.
6. Nobody else sees or changes my searches, and I'm introduced only to people who accepted an entry
   that I accepted too.
