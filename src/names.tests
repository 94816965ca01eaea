fn surname_keys(names: Str) -> Set<Text> {
  Set.of(names.split(',').map(name => surname(name)?.key else panic("it's blank")))
}

fn forename_keys(names: Str) -> Set<Text> { Set.of(forenames(names).map(word => word.key)) }

test "a surname's usual spellings agree" {
  spellings = each(
    "Smith,Smyth,SMYTHE",
    "Thackeray,Thackray,Thackwray,Thackery",
    "Clark,Clarke",
    "Taylor,Tailor,Tayler",
    "Thompson,Thomson",
    "Johnson,Jonson",
    "Phillips,Philips,Fillips",
    "Brown,Browne,Broun",
    "Reid,Read,Reade",
    "Bailey,Bayly,Baillie",
    "French,ffrench",
    "O'Brien,O Brien,OBryan",
    "Müller,Muller",
    "Иванов,ИВАНОВ",
  )

  expect surname_keys(spellings).size == 1
}

test "surnames that sound the same agree" {
  spellings = each(
    "Gray,Grey",
    "Stephens,Stevens",
    "Dixon,Dickson",
    "Hirst,Hurst",
    "Rogers,Rodgers",
    "Shepherd,Sheppard",
    "Pearson,Pierson",
    "Greenwood,Grenewood",
    "McDonald,MacDonald",
    "Hannah,Hanna",
  )

  expect surname_keys(spellings).size == 1
}

test "different surnames don't agree" {
  names = "Hall,Hill,Hull,Holt,Ball,Bailey,Smith,Sneed,Thacker,Thackeray,Baker,Barker,Иванов,王"
    + ",Bell,Wood,Ward"
  expect surname_keys(names).size == names.split(',').count()
}

test "a forename agrees with its abbreviations, its pet forms and its Latin" {
  forms = each(
    "William Wm. Gulielmus Willyam",
    "John Jno Johannes Jhon",
    "Mary Maria Marie Polly",
    "Elizabeth Elisabeth Eliz. Betty",
    "Catherine Katherine Kate",
    "Ann Anne Hannah",
  )

  expect forename_keys(forms).size == 1
}

test "different forenames don't agree" {
  expect forename_keys("John Joan James Mary Mark Martha Margaret Ann Ellen Allen").size == 10
  expect forename_keys(usual_forenames.values().join(" ")).size
    == Set.of(usual_forenames.values()).size
}

test "each of several forenames counts, but an initial doesn't" {
  expect forenames("Mary-Ann J. Rose").map(word => word.written) == ["Mary", "Ann", "Rose"]
}

test "a trade agrees with its other names" {
  expect trade("Ag. Lab.")?.key == trade("laborer")?.key
  expect trade("Cordwainer")?.key == trade("shoe maker")?.key
  expect trade("weaver")?.key != trade("tailor")?.key
}

test "what stands in for a blank is blank" {
  blank = each("", "  ", "---", "?", "[illegible]", "Unknown", "X")
  expect surname(blank) is none and trade(blank) is none and forenames(blank).is_empty()
}

test "any word that isn't blank has a key" (text: Text) {
  if surname(text) is some(word) { expect not word.key.is_empty() }
}
