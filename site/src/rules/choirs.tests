// Choirs for the other tests to use: as people, as records, as lists to paste, and generated.
import time { Date }
import ./census { Census }
import ./roster { Member, Roster, read_name, read_names }
import ./routes { Person }
import ./sheet

pub fn march(day: Int) -> Date { Date.of(2025, 3, day) else panic("March has that day") }

pub fn founder(day: Int, inviters: List<Size> = []) -> Person {
  Person { name: "", joined: march(day), is_founder: true, inviters }
}

pub fn singer(day: Int, inviters: List<Size>) -> Person {
  Person { name: "", joined: march(day), is_founder: false, inviters }
}

pub fn everyone_by(day: Int, people: [Person]) -> Census { Census(people, march(day), :everyone) }

// Half of the generated people leave, on the day that they joined or soon after.
fn leaving_date(day: Int, stay: u8) -> Date? {
  if stay % 2 == 0 { none } else { march(day + Int(stay) / 2 % 5) }
}

// What a generated person is made from.
pub data Seed { gap: u8, role: u8, stay: u8, inviters: (u8, u8, u8) }

// Makes people in order of joining. Many share a day, so that invitations can go round in circles,
// and some are founders, uninvited, or invited by someone who joined later.
pub fn grown_from(seeds: [Seed]) -> List<Person> {
  size = min(seeds.size, 24)
  var people = List<Person>(), day = 1
  for position, seed in seeds[..size] {
    day += Int(seed.gap) % 2
    (first, second, third) = seed.inviters
    var inviters: List<Size> = [
      Int(first) % max(position, 1),
      Int(second) % size,
      Int(third) % size,
    ]
    inviters.truncate([1, 2, 1, 3, 1, 2, 1, 0][Int(seed.role) % 8])
    is_founder = position == 0 or seed.role % 23 == 22
    left = leaving_date(day, seed.stay)
    people.push(Person { name: "P{position}", joined: march(day), is_founder, inviters, left })
  }

  people
}

pub fn member(name: Str, day: Int, invited_by: Str = "", is_founder: Bool = false) -> Member {
  Member {
    name: read_name(name) else panic("that's a name"),
    joined: march(day),
    invited_by: read_names(invited_by),
    is_founder,
  }
}

pub fn roster_of(members: [Member]) -> Roster {
  var choir = Roster("Test choir")
  for each_member in members {
    choir.add(each_member) catch _ { panic("the names differ") }
  }

  choir
}

pub fn members_in(list: Str) -> List<Member> { sheet.read(list, "").in_order_of_joining() }

// Why this list is refused, or "none" if it isn't.
pub fn refusal(list: Str) -> Text {
  _ = sheet.read(list, "") catch e { return e.reason }
  "none"
}

// The record that this list gives, unless it's refused.
pub fn outcome(list: Str) -> Roster? {
  sheet.read(list, "") catch _ { return none }
}

// Cy, Di and Ed leave, and Cy's invitation brings Hal in a month after that.
pub const with_leavers = """
  Name,Joined,Invited by,Founder,Left
  Ann,2026-01-06,,yes,
  Bo,2026-01-13,Ann,,
  Cy,2026-01-13,Ann,,2026-02-10
  Di,2026-01-20,Bo,,2026-03-03
  Ed,2026-01-20,Bo,,2026-03-10
  Flo,2026-01-27,Di,,
  Gil,2026-02-03,Cy,,
  Hal,2026-03-10,Cy,,
  """

pub const friends: List<Text> = [
  "Ann", "Bo", "Cy", "Di", "Ed", "Flo", "Gil", "Hal", "Ida", "Jo", "Kit", "Lou",
]

// A list in which the founder invited everyone, so that each of them is a route.
pub fn miriam_and(invited: [Text]) -> Text {
  "Miriam,2026-01-06,,yes\n" + invited.map(it => "{it},2026-01-13,Miriam\n").join("")
}

// A list in which each member invited the next, who joined a week later.
pub fn chain_of(names: [Text]) -> Text {
  List
    .filled_by(names.size, it => {
      joined = march(1).plus_days(7 * it) else panic("that's a date")
      "{names[it]},{joined},{if it == 0 { "" } else { names[it - 1] }}"
    })
    .join("\n")
}

// Each person's own name, and other ways to type it.
const spellings: List<List<Text>> = [
  ["Ann", "ann", "ANN"],
  ["Ann Lee", "ann lee", "ANN LEE"],
  ["Bo", "bo", "bO"],
  ["Cy", "cy", "CY"],
  ["Pat ONeil", "pat oneil", "PAT ONEIL"],
  ["Pat O’Neil", "Pat O'Neil", "pat o‘neil", "PAT OʼNEIL"],
  ["Tomás", "TOMÁS", "Toma\u{301}s"],
  ["Zoe", "zoe", "ZOE"],
  ["Zoë", "zoë", "ZOE\u{308}"],
]

// A generated name. A model goes by `who` it means, and so never has to compare names.
pub data Mention { person: u8, spelling: u8 }

pub fn Mention.who(self) -> Size { Int(@person) % spellings.size }

pub fn Mention.spelled(self) -> Text {
  ways = spellings[@who()]
  ways[Int(@spelling) % ways.size]
}

// A generated member. There are few people and days, so that many invitations are late or tied.
pub data Entry { person: u8, date: u8, role: u8, stay: u8, invited_by: List<Mention> }

pub fn Entry.who(self) -> Size { Int(@person) % spellings.size }
pub fn Entry.name(self) -> Text { spellings[@who()][0] }
pub fn Entry.day(self) -> Int { 1 + Int(@date) % 3 }
pub fn Entry.is_founder(self) -> Bool { @role % 4 == 1 }
pub fn Entry.left(self) -> Date? { leaving_date(@day(), @stay) }

// The first mention of each inviter.
pub fn Entry.inviters(self) -> List<Mention> {
  var kept = List<Mention>()
  for mention in @invited_by {
    if kept.all(it => it.who() != mention.who()) { kept.push(mention) }
  }

  kept
}

pub fn Entry.member(self) -> Member {
  typed = @invited_by.map(it => it.spelled()).join("; ")
  Member { ..member(@name(), @day(), typed, is_founder: @is_founder()), left: @left() }
}

// The first entry for each person.
pub fn first_entries(entries: [Entry]) -> List<Entry> {
  var kept = List<Entry>()
  for entry in entries {
    if kept.all(it => it.who() != entry.who()) { kept.push(entry) }
  }

  kept
}

// A generated choir in which nearly everyone has several routes, and up to three are lifted out. It
// begins with a chain, so that the routes may part some way from the founder.
pub data Tangle { chain: u8, seeds: List<Seed>, lifts: List<u8> }

pub fn Tangle.people(self) -> List<Person> {
  var people: List<Person> = [founder(1)], day = 1
  chain = Int(@chain) % 3
  for last in 0..chain { people.push(singer(1, [last])) }

  size = min(@seeds.size, 20)
  for count, seed in @seeds[..size] {
    day += Int(seed.gap) % 2
    (first, second, third) = seed.inviters
    (recent, earlier) = (max(count - Int(first) % 3, 0), Int(second) % (count + 1))
    var inviters: List<Size> = [chain + recent, chain + earlier, chain + Int(third) % (size + 1)]
    inviters.truncate([2, 3, 1][Int(seed.role) % 3])
    left = leaving_date(day, seed.stay)
    people.push(Person { ..singer(day, inviters), is_founder: seed.role % 23 == 22, left })
  }

  people
}

pub fn Tangle.lifted(self) -> List<Size> {
  size = @people().size
  @lifts[..min(@lifts.size, 3)].map(it => Size((Int(it) + 1) % size))
}
