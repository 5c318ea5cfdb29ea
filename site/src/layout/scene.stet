// What the picture is to show, once everything in it has come to rest.
import time { Date }
import ../rules/calendar { Stop }
import ../rules/census { Census }
import ../rules/snowball { Fate, Snowball }
import ./layers { Layer }
import ./lumps { Lumps }
import ./threads { Thread }

pub type Mode = whole | sliced | lumpy

// `branches` and `layers` have an item for each person, and `census` says who of them has joined.
pub data Scene {
  mode: Mode,
  ball: Snowball,
  branches: List<Size?>,
  layers: List<Layer>,
  threads: List<Thread>,
  lumps: Lumps?,  // These are only worked out while they show.
  stops: List<Stop>,
  date: Date?,
  census: Census,
}

pub fn Scene.reach(self) -> F64 {
  if @lumps is some(it) { return it.reach }
  if @census.joined == 0 { 0.0 } else { @layers[@census.joined - 1].reach }
}

// This is none for someone who has yet to join.
pub fn Scene.fate(self, person: Size) -> Fate? { @ball.fates[..@census.joined].get(person) }

// Those who have joined, and have this fate.
pub fn Scene.those(self, wanted: Fate) -> List<Size> { @ball.those(wanted, @census.joined) }

// This counts all who have no route by now, whether or not there's room to draw them.
pub fn Scene.loose_caption(self) -> Text? {
  count = @those(:loose).size
  if count == 0 { none } else { "No route in: {count}" }
}
