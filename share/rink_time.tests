fn at_rink(date: Str, reading: Str) -> Text? {
  found = try moment(try time.Date.parse(date), try time.TimeOfDay.parse(reading))
  time.format(found)
}

test "the rink's clock follows summer time" {
  expect at_rink("2027-03-27", "09:00") == "2027-03-27T09:00:00.000Z"
  expect at_rink("2027-03-28", "01:30") is none
  expect at_rink("2027-03-28", "09:00") == "2027-03-28T08:00:00.000Z"
  expect at_rink("2027-10-31", "01:30") == "2027-10-31T00:30:00.000Z"
  expect day_and_clock(time.parse("2027-10-02T23:30:00Z") else never) == "Sun 3 Oct, 00:30"
}

expect [0m, 59m, 60m, 135m].map(span) == ["0 min", "59 min", "1 h", "2 h 15 min"]

fn next_after(from: Str, shown: Str) -> Text {
  "{next_at(time.TimeOfDay.parse(shown) else never, time.parse(from) else never)}"[..16]
}

test "a time of day is the next that the clock shows, past midnight or a change of the clocks" {
  expect next_after("2027-03-06T11:01:00Z", "11:01") == "2027-03-06T11:01"
  expect next_after("2027-03-06T23:31:00Z", "00:10") == "2027-03-07T00:10"
  expect next_after("2027-10-31T00:31:00Z", "01:10") == "2027-10-31T01:10"  // its second 01:10
  expect next_after("2027-03-28T00:31:00Z", "01:10") == "2027-03-29T00:10"  // Sunday has none.
}
