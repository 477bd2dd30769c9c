test "a request may go up to each limit, and no further" {
  flows = List.filled(384, "1").join(",")
  expect parse("MEASURE alder 2026-05-01T00 {flows}") succeeds
  expect parse("MEASURE alder 2026-05-01T00 {flows},1") fails :too_many_hours

  expect parse("RETRACT alder 2026-05-01T00 2026-05-16T23") succeeds
  expect parse("RETRACT alder 2026-05-01T00 2026-05-17T00") fails :too_many_hours

  expect parse("FLOWS {"a".repeat(32)}") succeeds
  expect parse("FLOWS {"a".repeat(33)}") fails :bad_name

  head = "alder x 2026-05-01T00 2026-05-01T00"
  expect parse("SCALE {head} 100") succeeds
  expect parse("SCALE {head} 100.001") fails :bad_factor

  sign = each("", "-")
  expect parse("SHIFT {head} {sign}384") succeeds
  expect parse("SHIFT {head} {sign}385") fails :bad_offset
}

// Only a line that isn't a command closes the connection.
test "a command with the wrong words is still a command, and bytes that aren't text are not" {
  words = "FORECAST MEASURE RETRACT SCALE SHIFT REDRAW RESCALE WITHDRAW JOIN FLOWS"
    + " CONTRIBUTIONS EFFECT"
  for word in words.words() { expect parse(word) fails :bad_arguments }

  for word in "INFLOWS BALANCE ADJUSTMENTS WATCH".words() {
    expect parse("{word} alder") fails :bad_arguments
  }

  expect parse([0xff]) fails :unknown_command
  expect parse_login([0xff]) fails :not_signed_in
}
