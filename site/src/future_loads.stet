// The warning that some loads' times haven't come yet, as after the server's clock was put right.
import icons { Icon }
import ../../src/board
import ./words

pub view FutureLoads() {
  live numbers = Server.board.future_loads()

  if @numbers is some(numbers) and not numbers.is_empty() {
    is_one = numbers.size == 1
    <div class="alert warning future" role="status">
      <Icon name={icons.clock}/>
      <span>
        <b>
          "{words.loads(numbers.size)} {if is_one { "has a time" } else { "have times" }} in the future: "
        </b>
        for i, number in numbers key number {
          if i > 0 { ", " }
          <a href="/loads/{number}">"#{number}"</a>
        }
        if is_one {
          ". Faults can miss it until its time is corrected."
        } else {
          ". Faults can miss them until their times are corrected."
        }
      </span>
    </div>
  }
}
