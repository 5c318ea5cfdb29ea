// What the picture is to show, once everything in it has come to rest.
import ../rules/snowball { Snowball, Stop }
import ./layers { Layer }
import ./threads { Thread }

pub type Mode = whole | sliced

// `branches` and `layers` have an item for each person, of whom the first `joined` have joined.
pub data Scene {
  mode: Mode,
  ball: Snowball,
  branches: List<Size?>,
  layers: List<Layer>,
  threads: List<Thread>,
  stops: List<Stop>,
  joined: Size,
}

pub fn Scene.reach(self) -> F64 {
  if @joined == 0 { 0.0 } else { @layers[@joined - 1].reach }
}
