// The warning that a shift's start hasn't come yet, as after the server's clock was put right.
import icons { Icon }
import ../../src/board

pub view FutureShifts() {
  live numbers = Server.board.future_shifts()

  if @numbers is some(numbers) and not numbers.is_empty() {
    is_one = numbers.size == 1
    <div class="alert warning future-shifts" role="status">
      <Icon name={icons.clock}/>
      <span>
        <b>
          for i, number in numbers key number {
            if i > 0 { ", " }
            <a href="/shifts/{number}">"Shift {number}"</a>
          }
          " {if is_one { "starts" } else { "start" }} in the future. "
        </b>
        "New loads are missing from this log and its kilos until the shift lead corrects "
        if is_one { "its start." } else { "their starts, in that order." }
      </span>
    </div>
  }
}
