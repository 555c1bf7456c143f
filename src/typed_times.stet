// The limits on a time that someone types.
import calls

// No screen shows a year, so a wrong one has to be caught as it's typed. A year is an hour short if
// it ends in summer time and didn't begin in it.
const shortest_year = 24h * 365 - 1h

// Refuses a time that someone typed, unless it could be when something happened.
pub fn check_past(at: Moment, now: Moment, field: Str) {
  if at > now {
    fail calls.invalid("That time hasn't come yet.", field: field)
  }

  if at <= now - shortest_year {
    fail calls.invalid("That's over a year ago. Check the date.", field: field)
  }
}
