expect read_hour("1970-01-02T01") == 25
expect read_flow("12.5") == 12_500
expect flows_text([0, 10_000, 1, -1_500]) == "0,10,0.001,-1.5"

test "a malformed or impossible hour is refused" {
  word = each("", "6", "2026-02-30T00", "2026-05-01T24", "2026-05-01T06:30", "1969-12-31T23")
  expect read_hour(word) is none
}

test "a flow is refused rather than rounded or cut down" {
  expect read_flow(each("", "-1", "0.0001", "1000000.001", "NaN", "99999999999999999999")) is none
}

test "hours and flows read back as they're written" (day: u16, hour_of_day: u8, flow: Flow) {
  hour = Int(day) * 24 + hour_of_day
  expect read_hour(hour_text(hour)) == hour
  expect read_flow(thousandths_text(flow)) == flow
}
