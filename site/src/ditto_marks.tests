// Lists in which a quotation mark makes one cell of several lines.
import test_tabs { css }
import ./visits { open_still, open_with, ranking, refusals, start_with, start_with_file, tally }

with test_tabs

const with_dittos = """
  Name,Joined,Invited by,Notes
  Ann,2026-01-06,,alto
  Bo,2026-01-13,Ann,"
  Cy,2026-01-20,Bo,"
  Di,2026-01-27,Ann,tenor
  """

const with_long_note = """
  Name,Joined,Invited by,Notes
  Ann,2026-01-06,,alto
  Bo,2026-01-13,Ann,"Moved house
  in May"
  Cy,2026-01-20,Bo,"Away, back 2026-06-02"
  Di,2026-01-27,Ann,tenor
  """

const refused_at_line_3 = "Line 3: a cell runs over several lines and has a date in it, so it may "
  + "be hiding a member's row. Look for a stray quotation mark (\")."

test "a list whose ditto marks would hide a member is refused, and stays in the dialog" {
  set_time_limit(120s)
  (separator, is_file) = each((",", false), ("\t", false), (",", true))
  list = with_dittos.replace(",", separator)
  tab = open_still()
  if is_file { start_with_file(tab, list) } else { start_with(tab, list) }
  expect tally(tab) == ["54 in the ball"] and tab.stored(:local, "choir") is none
  expect refusals(tab) == [refused_at_line_3]
  expect tab.value("Its members") == list
}

test "a note of several lines is only refused if it has a date" {
  set_time_limit(120s)
  tab = open_with(with_long_note)
  expect tally(tab) == ["4 in the ball"] and ranking(tab) == ["Bo 1", "Ann 3"]
  start_with(tab, with_long_note.replace("in May", "on 2026-05-01"))
  expect refusals(tab) == [refused_at_line_3]
}

test "ditto marks on either side of a name are refused, though no date is between them" {
  set_time_limit(120s)
  tab = open_with("""
    Name,Voice,Joined,Invited by,Notes
    Ann,alto,2026-01-06,,new
    Bo,bass,2026-01-13,Ann,"
    Cy,",2026-01-20,Bo,keen
    """)
  expect refusals(tab) == [
    "Line 3: a cell runs over several lines between two ditto marks, so it may be hiding a "
      + "member's row. Look for a stray quotation mark (\").",
  ]
  expect tally(tab) == ["54 in the ball"]
}

test "an address of two lines isn't taken for ditto marks, though it ends in a comma" {
  set_time_limit(120s)
  tab = open_with("""
    Name,Joined,Invited by,Address
    Ann,2026-01-06,,"12 High St,
    Leeds,"
    Bo,2026-01-13,Ann,
    """)
  expect tally(tab) == ["2 in the ball"]
  expect tab.texts(css(".ranking p"))[0] == "Nobody in the ball depends on anyone but a founder."
}
