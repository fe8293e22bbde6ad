// Datagrams wait in the system's buffer until the loop reads them. The system drops any that don't
// fit, and tells neither their sender nor the loop.
import net
import sockets
import tasks

const report_interval = 1s

// Logs how many datagrams were lost, at most once a second and once more at the end, and only
// returns once it's canceled. It has a task of its own, so that it costs the loop nothing and still
// notices the end of a burst.
pub fn report_losses(socket: net.Socket) {
  var reported = u32(0)
  loop {
    is_last = tasks.sleep(report_interval) is not :woke
    :ok(:number(count)) = Datagrams.get_option(socket, :dropped) else {
      Log.line("this system doesn't count the datagrams that it drops, so no loss will be logged")
      _ = tasks.sleep(forever)
      return
    }

    // The system's count has 32 bits, and wraps around.
    total = u32.wrap(count)
    if total != reported {
      Log.line("lost {total -% reported} datagrams that came faster than they could be handled")
      reported = total
    }

    if is_last { return }
  }
}
