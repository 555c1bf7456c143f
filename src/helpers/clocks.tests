// The time in a scene, on the server and on a tablet.
import time
import server/scenarios { host, wait }

// A time on the day that every scene is set, such as "10:04".
pub fn clock(text: Str) -> Moment { time.parse("2027-03-01T{text}:00Z") else panic("not a time") }

pub fn wait_until(at: Moment) { wait(at - Clock.now()) }

pub fn move_tablet_clock(by: Duration) { host("tablet").move_clock(by) }

// A page reads the clock of the machine that its steps are taken on.
pub fn on_tablet(steps: fn()) { host("tablet").run_function(steps) }
