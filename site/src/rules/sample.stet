// The invented choir that a first visit shows.
import ./roster { Roster }
import ./sheet

const members: Str = embed "sample.csv"

pub fn choir() -> Roster {
  sheet.read(members, "Larch Street Choir") catch _ { panic("the sample is well formed") }
}
