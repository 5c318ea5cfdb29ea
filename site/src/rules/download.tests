import time { Date }
import ./choirs { member, roster_of }
import ./roster { Member, read_name }
import ./sample
import ./sheet { read }

test "what's written reads back" {
  odd = roster_of([
    member("=1+1", 1, is_founder: true),
    member("Jo \"Basso\"", 2, "=1+1; 't Hart"),
    member("'t Hart", 2),
  ])
  choir = each(odd, sample.choir())
  expect read(write(choir), choir.title) == choir
}

// Pieces that a CSV file or a spreadsheet might take for something other than part of a name.
const awkward: List<Text> = [
  "Jo",
  "'",
  "\"",
  "=",
  "+",
  "-",
  "@",
  " ",
  "\t",
  "\n",
  "1",
  "Name",
  "yes",
  "é",
  "\u{a0}",
  "\u{feff}",
  "＝",
]

data Oddity { pieces: (u8, u8, u8), size: u8, joined: Date, left: Date?, inviters: List<u8> }

fn Oddity.typed(self) -> Text {
  [@pieces.0, @pieces.1, @pieces.2][..=Int(@size) % 3]
    .map(it => awkward[Int(it) % awkward.size])
    .join("")
}

test "any record with a founder reads back as it was written" (oddities: List<Oddity>) {
  var choir = roster_of([member("Ann", 1, is_founder: true)])
  for oddity in oddities {
    name = read_name(oddity.typed()) else continue
    invited_by =
      oddity.inviters.filter_map(it => read_name(oddities[Int(it) % oddities.size].typed()))
    left = oddity.left.map(it => max(it, oddity.joined))
    choir.put(Member { name, joined: oddity.joined, invited_by, left })
  }

  expect read(write(choir), choir.title) == choir
}
