import time

// Four years, so that one has a leap day.
type Day = Int where 0 <= it <= 4 * 365
type Minutes = Int where 0 <= it < 24 * 60

test "a past time is accepted with its own year, and refused with the one before" (
  day: Day,
  minute: Minutes,
  typed_after: Minutes,
) {
  date = time.Date.of(2027, 1, 1)?.plus_days(day) else panic("not a date")
  year_before = date.plus_months(-12) else panic("not a date")
  meant = date.start_of_day() + 1m * minute
  now = meant + each(0s, 1m * typed_after)
  expect check_past(meant, now, field: "at") succeeds

  // Summer time doesn't start or end on the same date each year.
  mistyped = year_before.start_of_day() + 1m * minute + 1h * each(0, -1, 1)
  expect check_past(mistyped, now, field: "at") fails e and e.message.contains("over a year ago")
}
