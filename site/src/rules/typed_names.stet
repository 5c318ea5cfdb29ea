// Whom the names in a form's inviters field mean: what's suggested while one is typed, which chip
// it makes once it's entered, and what's saved for that chip.
import text_search
import ./network { Network }
import ./roster { Name, is_same_name, member_key, read_name, read_names }

const most_suggestions = 50

// The member whose whole name this is, as their own entry spells it. An old record may have any
// kind of space in a name, so one that's just been typed may have other spaces between its words.
fn member_named(network: Network, name: Str, is_just_typed: Bool) -> Text? {
  if network.find(name) is some(person) { return network.people[person].name }
  if not is_just_typed { return none }
  network.people.first_where(it => reads_as(name, it.name))?.name
}

fn reads_as(typed: Str, name: Str) -> Bool {
  read_name(typed) is some(one) and read_name(name) is some(other) and is_same_name(one, other)
}

// Enter takes the first suggestion. So there are none until a name is begun, and someone whose
// whole name was typed comes first, even if they have a chip already or are the member in the form.
pub fn suggestions_for(network: Network, typed: Str, own_name: Str, chips: [Text]) -> List<Text> {
  if read_name(typed) is none { return [] }

  whole: Text? = if reads_as(typed, own_name) {
    own_name.trim()
  } else {
    member_named(network, typed, is_just_typed: true)
  }

  var taken = Set.of(chips.map(it => member_key(it)))
  _ = taken.add(member_key(own_name))
  var names = network.people.map(it => it.name)
  names.retain(it => {
    text_search.contains(it, typed) and not taken.has(member_key(it)) and it != whole
  })

  names.sort()
  if whole is some(name) { names.insert(0, name) }
  names.truncate(most_suggestions)
  names
}

// One chip for each person who's been entered. A member's has their own spelling.
pub fn chips_for(network: Network, entered: [Text]) -> List<Text> {
  names = entered.map(it => member_named(network, it, is_just_typed: true) else it.trim())
  Map.of(names, it => (member_key(it), it)).values()
}

// A member's name is saved as it stands, and any other chip is read as a list's cell would be. A
// chip may be from the record and untouched, so it only means someone whom the record takes it for.
pub fn names_to_save(network: Network, chips: [Text]) -> List<Name> {
  chips.flat_map(chip => {
    name = member_named(network, chip, is_just_typed: false) else return read_names(chip)
    [Name(name)]
  })
}
