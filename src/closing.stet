// Keeps a connection open after its last message, until the device has had time to read it all.
// Input that reaches a closed socket resets the connection, and what's still on its way is lost.
import net
import tasks
import server/listener
import ./protocol

// A device that reads nothing for this long is dropped.
pub const stall_timeout = 60s

const slow_pace = 10_000  // This is in bytes a second. A slower reader may count as stalled.
const check_interval = 100ms

// A device that only goes on sending looks just like one that's still reading. Without this limit,
// it could keep one of the relay's connections for hours after a large document.
const max_reading_time = 10m

// Ignores the device's input until it closes the connection or runs out of time.
pub fn linger(socket: net.ConnId, has_had_data: Bool) fails listener.EndReason {
  if listener.is_draining() { return }  // The listener has its own wait for a shutdown.

  Net.shutdown(socket)
  var reader = Reader(socket, has_had_data)
  while Clock.monotonic() < reader.deadline() {
    input = discard_input(socket)
    if listener.is_draining() { return Net.close(socket) }
    if input is :ended { return }  // It can send no more, so closing is safe.

    reader.observe(Clock.monotonic(), Net.unacked_bytes(socket), has_sent: input is :bytes)
  }

  if reader.untaken > 0 { fail :aborted }  // It has stalled, so the connection is reset.
}

type Discarded = nothing | bytes | ended

fn discard_input(socket: net.ConnId) -> Discarded {
  var input = List<u8>()
  match tasks.limit_waits(
    check_interval,
    () => Net.read(socket, edit input, protocol.max_chunk_size),
  ) {
    :ok(_) => :bytes
    :timed_out => :nothing
    else => :ended
  }
}

// What the relay can see of a device that has been sent its last message.
type Reader {
  has_had_data: Bool,
  reading_time: Duration,   // how long a slow device would need for all that it was sent
  untaken: Int,             // the bytes that its system has yet to take in
  taken_at: MonotonicTime,  // when its system last took some
  heard_at: MonotonicTime,  // when it last sent anything
}

fn Reader.new(socket: net.ConnId, has_had_data: Bool) -> Reader {
  now = Clock.monotonic()
  reading_time = min(Duration.from_seconds(Net.bytes_written(socket) / slow_pace), max_reading_time)
  untaken = Net.unacked_bytes(socket)
  Reader { has_had_data, reading_time, untaken, taken_at: now, heard_at: now }
}

fn Reader.observe(edit self, now: MonotonicTime, untaken: Int, has_sent: Bool) {
  if has_sent { @heard_at = now }
  if untaken < @untaken { @taken_at = now }
  @untaken = untaken
}

// When to stop waiting for the device, unless it's seen to do more before then.
fn Reader.deadline(self) -> MonotonicTime {
  stalled_at = @taken_at + stall_timeout
  if @untaken > 0 { return stalled_at }

  // With no data it has only a few lines to read, and the listener's own wait is enough for those.
  if not @has_had_data { return @taken_at }

  // Its system has everything, so the only sign that it's still reading is that it's still sending.
  max(stalled_at, min(@heard_at + stall_timeout, @taken_at + @reading_time))
}
