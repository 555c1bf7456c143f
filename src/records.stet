// How anything is written in the log.

// Who wrote something, by their account's id, and when.
pub data Stamp { by: Text, at: Moment }

pub data Record<T> { facts: T, recorded: Stamp }
