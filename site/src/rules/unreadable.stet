// Why a list is refused, in words for the person who gave it.

pub data Unreadable { reason: Text }

pub fn on_line(line: Size, reason: Str) -> Unreadable {
  Unreadable { reason: "Line {line}: {reason}." }
}
