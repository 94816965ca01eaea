import ./names { forename_keys, trade }

test "a forename agrees with its abbreviations, its pet forms and its Latin" {
  forms = each(
    "William Wm. Gulielmus Willyam",
    "John Jno Johannes Jhon",
    "Mary Maria Marie Polly",
    "Elizabeth Elisabeth Eliz. Betty",
    "Catherine Katherine Kate",
    "Ann Anne Hannah",
  )

  expect forename_keys(forms).size == 1
}

test "each form of a forename agrees with its own other spellings" {
  forms = each(
    "Hannah Hanna Hanah Ann",
    "Ellen Elen Ellin Eleanor",
    "Helen Hellen",
    "Isabella Isabela",
    "Eliza Elisa Eliz. Elis.",
    "Betty Bettie Elizabeth",
    "Nancy Nancey",
    "Sally Salley",
    "Susannah Susana",
    "Johannes Johanes John Jno Jon",
    "Rebecca Rebekah",
    "Stephen Steven",
    "Joan Joanne Joanna Johannah Jane",
  )

  expect forename_keys(forms).size == 1
}

test "forenames that only sound a little alike don't agree" {
  names = each(
    "John Joan",
    "John Jane",
    "Mary Martha",
    "Edmund Edward",
    "Ellen Allen",
    "Joseph Joyce Josiah",
    "Elizabeth Elias",
    "Elizabeth Ellis",
    "John Jonas",
    "Jane Jonah",
    "Jane Johnny",
    "Eleanor Neil",
  )

  expect forename_keys(names).size == names.words().count()
}

test "of two forenames that sound alike, the exact spelling says which is meant" {
  (one, other) = each(
    ("Jane Joan Joane Joann Joanne Jone", "John Jon Johne"),
    ("John Johnny Johnnie Johny Jonny", "Jane Joanna Joana"),
    ("Jonah", "Jane Joannah"),
    ("Jonas Jonus", "John Johannes Joanes"),
    ("Joyce Joice Joyse Joise Joys", "Joseph Jos. Joss"),
    ("Elias Ellias Elyas Ellis Ellys Ellice", "Elizabeth Eliz. Elliz."),
    ("Neil Neill Neal Neale", "Eleanor Nell Nel"),
  )

  expect forename_keys(one).size == 1 and forename_keys(other).size == 1
  expect forename_keys(one) != forename_keys(other)
}

test "different forenames don't agree" {
  expect forename_keys("John Joan James Mary Mark Martha Margaret Ann Ellen Allen").size == 10
  expect forename_keys(usual_forenames.values().join(" ")).size
    == Set.of(usual_forenames.values()).size
}

test "a trade agrees with its other names" {
  expect trade("Ag. Lab.")?.key == trade("laborer")?.key
  expect trade("Cordwainer")?.key == trade("shoe maker")?.key
  expect trade("weaver")?.key != trade("tailor")?.key
}

test "each name for a trade agrees with its own other spellings" {
  names = each(
    "joiner joyner carpenter",
    "cordwainer cordwayner",
    "sailor saylor",
    "victualler victualer",
  )

  expect Set.of(names.words().map(name => trade(name)?.key else panic("it's blank"))).size == 1
}
