// The time, for a form to fill in. The page asks each time, since either clock can jump while it's
// open.
import server/backend { Now }

// A form's times are whole minutes.
export query this_minute(now: Now) -> Moment { now.round_down(1m) }
