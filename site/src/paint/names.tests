test "a long name keeps as many letters in any alphabet" {
  letter = each("a", "ж", "მ", "e\u{301}")
  expect shortened(letter.repeat(20)) == letter.repeat(20)
  expect shortened(letter.repeat(21)) == "{letter.repeat(19)}…"
}

expect shortened("Александра Константиновна") == "Александра Констант…"
