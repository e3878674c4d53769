fn at(day: Str, hour: time.Hour, minute: time.MinuteOrSecond) -> Moment {
  moment(time.Date.parse(day) else never, time.TimeOfDay.of(hour, minute, 0) else never)
}

test "a time in Cologne is one moment, in winter, in summer and as the clocks change" {
  expect at("2027-02-04", 19, 11) == time.parse("2027-02-04T18:11:00Z")
  expect at("2027-07-01", 19, 11) == time.parse("2027-07-01T17:11:00Z")
  expect at("2027-03-28", 2, 30) == time.parse("2027-03-28T01:30:00Z")
  expect at("2027-10-31", 2, 30) == time.parse("2027-10-31T00:30:00Z")
}

test "any day and time that a coach can send is a moment, on the right side of today" (
  date: time.Date,
  time_of_day: time.TimeOfDay,
) {
  now = at("2027-03-01", 10, 0)
  if date != day(now) {
    expect (moment(date, time_of_day) < now) == (date < day(now))
  }
}
