// Keeps a connection open after its last message, until the device has had time to read it all.
// Input that reaches a closed socket resets the connection, and what's still on its way is lost.
import net
import tasks
import server/listener
import ./protocol
import ./relay { pipe_timeout }

// A device that reads nothing for this long is dropped.
pub const stall_timeout = 60s

const slow_pace = 10_000  // This is in bytes a second. A slower reader may count as stalled.
const check_interval = 100ms

// Ignores the device's input until it closes the connection or runs out of time. One that has had
// no data has only a few lines to read, so it doesn't keep its room once its system has those.
pub fn linger(socket: net.ConnId, has_had_data: Bool) fails listener.EndReason {
  if listener.is_draining() { return }  // The listener has its own wait for a shutdown.

  Net.shutdown(socket)
  var untaken = Net.unacked_bytes(socket), taken_at = Clock.monotonic(), heard_at = taken_at
  while untaken > 0 or has_had_data {
    var ignored = List<u8>()
    input = tasks.limit_waits(check_interval, () => {
      Net.read(socket, edit ignored, protocol.max_chunk_size)
    })

    if listener.is_draining() { return Net.close(socket) }
    if input is not :ok(_) | :timed_out { return }  // It can send no more, so closing is safe.

    now = Clock.monotonic()
    if input is :ok(_) { heard_at = now }
    if replace(edit untaken, Net.unacked_bytes(socket)) > untaken { taken_at = now }
    if now < taken_at + stall_timeout { continue }
    if untaken > 0 { fail :aborted }

    // Its system has everything, so the relay can't see whether it's still reading.
    if now >= heard_at + stall_timeout or now >= taken_at + time_to_read(socket) { return }
  }
}

fn time_to_read(socket: net.ConnId) -> Duration {
  min(Duration.from_seconds(Net.bytes_written(socket) / slow_pace), pipe_timeout)
}
