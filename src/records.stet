// How anything is written in the log.
import calls

// Who wrote something, by their account's id, and when.
pub data Stamp { by: Text, at: Moment }

pub data Record<T> { facts: T, recorded: Stamp }

const year = 24h * 366

// Refuses a time that someone typed, unless it could be when something happened.
pub fn check_past(at: Moment, now: Moment, field: Str) {
  if at > now {
    fail calls.invalid("That time hasn't come yet.", field: field)
  }

  if at < now - year {
    fail calls.invalid("That's over a year ago. Check the date.", field: field)
  }
}
