// Datagrams wait in the system's buffer until the loop reads them. The system drops any that don't
// fit, and tells neither their sender nor the loop.
import net
import sockets
import tasks

// Linux doubles this, and charges about 830 bytes for a small datagram. So there's room for as many
// small cues as the schedule can hold.
const wanted_bytes = 4 << 20

const report_interval = 1s

// Asks for a buffer that holds a large burst, and logs it if the system allows less.
pub fn enlarge(socket: net.Socket) {
  _ = Datagrams.set_option(socket, :receive_buffer, :number(wanted_bytes))
  if Datagrams.get_option(socket, :receive_buffer) is :ok(:number(bytes)) and bytes < wanted_bytes {
    Log.line(
      "the receive buffer is only {bytes} bytes; for large bursts, raise net.core.rmem_max to {wanted_bytes}"
    )
  }
}

// Logs how many datagrams were lost, at most once a second and once more at the end, and only
// returns once it's canceled. It has a task of its own, so that it costs the loop nothing and still
// notices the end of a burst.
pub fn report_losses(socket: net.Socket) {
  var reported = u32(0)
  loop {
    is_last = tasks.sleep(report_interval) is not :woke
    :ok(:number(count)) = Datagrams.get_option(socket, :dropped) else {
      Log.line("this system doesn't count the datagrams that it drops, so no loss will be logged")
      _ = tasks.sleep(forever)
      return
    }

    // The system's count has 32 bits, and wraps around.
    total = u32.wrap(count)
    if total != reported {
      Log.line("lost {total -% reported} datagrams that came faster than they could be handled")
      reported = total
    }

    if is_last { return }
  }
}
