// The abbreviations, pet forms and Latin of the usual forenames, and the other names for trades.
// Each is known by its sound, so it needn't be listed in every spelling.
import ./sounds { sound_of }

// Maps the sound of each word in a group to that of the group's first.
fn usual_forms(groups: [Text]) -> Map<Text, Text> {
  var usual = Map<Text, Text>()
  for group in groups {
    heard = group.words().map(word => sound_of(word))
    for sound in heard {
      if usual.get(sound) is some(other) and other != heard[0] { panic("two groups share a sound") }

      usual[sound] = heard[0]
    }
  }

  usual
}

pub const usual_forenames: Map<Text, Text> = usual_forms([
  "alice alicia alce",
  "ann anna annie hannah nancy",
  "benjamin benj benjn ben",
  "catherine katharina catharina kate kitty",
  "charles chas carolus",
  "edward edw edwd edwardus ned",
  "eleanor ellen elena helen helena nell",
  "elizabeth eliz elizth eliza elizabetha betty betsy bess",
  "george geo georgius",
  "henry hy henricus harry",
  "isabel isabella",
  "james jas jacobus",
  "jane joanna johanna jenny",
  "john jno johannes johannis joannes jack",
  "joseph jos josephus",
  "margaret margt margareta peggy",
  "martha patty",
  "mary molly polly",
  "peter petrus",
  "ralph radulphus rafe",
  "richard rich richd ricardus dick",
  "robert robt robertus",
  "samuel saml sam",
  "sarah sara sally",
  "susan susanna susannah",
  "thomas thos tho tom",
  "william wm will willm gulielmus willelmus",
])

pub const usual_trades: Map<Text, Text> = usual_forms([
  "blacksmith smith",
  "carpenter joiner",
  "collier coalminer miner",
  "farmer yeoman husbandman",
  "innkeeper publican victualler",
  "labourer lab labr aglab agriculturallabourer farmlabourer",
  "mariner sailor seaman",
  "shoemaker cordwainer",
  "weaver webster",
])

// These sound like a form of another forename, so only their exact spelling tells which is meant.
pub table name_spelled(letters: Str) -> Str? {
  "joan" or "joane" or "joann" or "joanne" or "jone" => "jane"                 // not John
  "johnny" or "johnnie" or "johny" or "jonny" => "john"                        // not Joanna
  "jonah"                                     => "jonah"                       // not Joanna
  "jonas" or "jonus"                          => "jonas"                       // not Johannes
  "joyce" or "joice" or "joyse" or "joise" or "joys" => "joyce"                // not Jos.
  "elias" or "ellias" or "elyas" or "ellis" or "ellys" or "ellice" => "elias"  // not Eliz.
  "neil" or "neill" or "neal" or "neale"      => "neil"                        // not Nell
  else                                        => none
}
