// Scenes start on Monday 1 March 2027, so the tests' days are in that month.
pub fn march(day_of_month: Int) -> Day {
  time.Date { year: 2027, month: 3, day: 1 }.day_number() + day_of_month - 1
}

expect weekday(march(1)) == :monday
expect start_of_week(march(13)) == march(7) and start_of_week(march(14)) == march(14)

test "weekdays agree with the calendar" (day: time.DayNumber) {
  expect Int(weekday(day)) == date(day).weekday() % 7
}
