// A helper for tests in which several people act at once.
import tasks
import server/scenarios { Reply, wait }

// Makes `count` calls together, and returns their replies. Starting the server takes up most of a
// run, so a simulation gets only a few orders. Each gap between the callers gets its own few, and
// the widest make sure that both the first caller and the last get to win.
pub fn race(count: Size, call: concurrent fn(Int) -> Reply) -> List<Reply> {
  gap = each(0us, 1us, 30us, 100us, 300us, 1ms, 3ms, 10ms, 1s)
  is_reversed = each(false, true)
  simulate(only: [], () => tasks.map_index(count, i => {
    turn = if is_reversed { count - 1 - i } else { i }
    if gap * turn > 0us { wait(gap * turn) }
    call(i)
  }))
}
