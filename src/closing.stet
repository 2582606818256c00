// How a connection ends, and which goodbye its device gets. There are three ways.
//
// - The relay dismisses the device. Relay.dismiss or a resume has put the goodbye in its outbox.
// - No more can be read, as when the device closes its side or stops partway through a command. It
//   may still be reading, so it gets what's in its outbox, and then any goodbye from `ending_for`.
// - The connection is cut off by a shutdown, a reset, a stalled write or a panic, or was never let
//   in. Its outbox is lost, and `send_goodbye` writes any goodbye from `ending_for`.
//
// In the first two, talk.handle_connection delivers the last messages and calls `close`. In all
// three, a device that had arrived goes through `disconnect`, which decides what its partner hears.
import net
import shared_state
import tasks
import tls { Tls }
import server/listener
import ./device { DeviceId }
import ./protocol { Ending, Message }
import ./relay { Shared }

// A device that reads nothing for this long is dropped.
pub const stall_timeout = 60s

const slow_pace = 10_000  // This is in bytes a second. A slower reader may count as stalled.
const check_interval = 100ms

// A device that only goes on sending looks just like one that's still reading. Without this limit,
// it could keep one of the relay's connections for hours after a large document.
const max_reading_time = 10m

// ## Goodbyes

table ending_for(reason: listener.EndReason) -> Ending? {
  :full       => :busy
  :draining   => :shutting_down
  :idle       => :expired
  :too_long   => :bad_command
  :closed     => none
  :aborted    => none
  :stopped(_) => none
}

pub fn with_goodbye(take messages: List<Message>, reason: listener.EndReason) -> List<Message> {
  if ending_for(reason) is some(ending) { messages.push(:bye(ending)) }
  messages
}

// The listener calls this whenever a connection ends, unless handle_connection returned normally.
pub fn send_goodbye(socket: net.Conn, reason: listener.EndReason) {
  if ending_for(reason) is some(ending) { _ = Net.write(socket, protocol.encode(:bye(ending))) }
}

// Tells the relay that no more commands will come from this connection. The device is then away if
// it has a kept pipe, and otherwise has left. A shutdown holds nobody's place.
//
// A Session's cleanup calls this again, which is safe. An id is never reused, so by then it names
// either nobody, or a device that's away already.
pub fn disconnect(id: DeviceId) {
  if listener.is_draining() {
    shared_state.change(Shared, (relay, tx) => relay.leave(edit tx, id, :shutting_down))
  } else {
    shared_state.change(Shared, (relay, tx) => relay.drop_out(edit tx, id))
  }
}

// ## The end of the input
// The listener reports a close without TLS's close_notify as a reset, which is `:aborted`. To the
// relay it's a close like any other, and these two functions keep it so.

// Whether a read that failed for this reason leaves no way, or no time, to deliver anything more.
pub fn is_cut_off(socket: net.ConnId, reason: listener.EndReason) -> Bool {
  reason is :draining or reason is :aborted and Tls.ending(socket) != :closed_without_notify
}

// Waits for the test or the timeout, even if the input ends meanwhile. The listener reads ahead and
// would fail at once, but the commands before the end still count, so a later read has to find it.
pub fn wait_past_end(
  edit connection: listener.Connection,
  key: tasks.Notify,
  timeout: Duration,
  test: concurrent nonblocking fn() -> Bool,
) {
  deadline = Clock.monotonic() + timeout
  _ = connection.wait_for(key, timeout, test) catch :aborted {
    _ = key.wait_until(deadline - Clock.monotonic(), test)
    return
  }
}

// ## After the last message

pub fn close(edit connection: listener.Connection, has_had_data: Bool) {
  connection.flush()
  connection.mark_idle()
  linger(connection.socket, has_had_data)
}

// Ignores the device's input until it closes the connection or runs out of time. Input that reached
// a closed socket would reset the connection, and what's still on its way would be lost.
fn linger(socket: net.ConnId, has_had_data: Bool) fails listener.EndReason {
  if listener.is_draining() { return }  // The listener has its own wait for a shutdown.

  Net.shutdown(socket)
  var reader = Reader(socket, has_had_data)
  while Clock.monotonic() < reader.deadline() {
    input = discard_input(socket)
    if listener.is_draining() { return Net.close(socket) }
    if input is :ended { return }  // It can send no more, so closing is safe.

    reader.observe(Clock.monotonic(), Net.unacked_bytes(socket), has_sent: input is :bytes)
  }

  if reader.untaken > 0 { fail :aborted }  // It has stalled, so the connection is reset.
}

type Discarded = nothing | bytes | ended

fn discard_input(socket: net.ConnId) -> Discarded {
  var input = List<u8>()
  match tasks.limit_waits(
    check_interval,
    () => Net.read(socket, edit input, protocol.max_chunk_size),
  ) {
    :ok(_) => :bytes
    :timed_out => :nothing
    else => :ended
  }
}

// What the relay can see of a device that has been sent its last message.
type Reader {
  has_had_data: Bool,
  reading_time: Duration,   // how long a slow device would need for all that it was sent
  untaken: Int,             // the bytes that its system has yet to take in
  taken_at: MonotonicTime,  // when its system last took some
  heard_at: MonotonicTime,  // when it last sent anything
}

fn Reader.new(socket: net.ConnId, has_had_data: Bool) -> Reader {
  now = Clock.monotonic()
  reading_time = min(Duration.from_seconds(Net.bytes_written(socket) / slow_pace), max_reading_time)
  untaken = Net.unacked_bytes(socket)
  Reader { has_had_data, reading_time, untaken, taken_at: now, heard_at: now }
}

fn Reader.observe(edit self, now: MonotonicTime, untaken: Int, has_sent: Bool) {
  if has_sent { @heard_at = now }
  if untaken < @untaken { @taken_at = now }
  @untaken = untaken
}

// When to stop waiting for the device, unless it's seen to do more before then.
fn Reader.deadline(self) -> MonotonicTime {
  stalled_at = @taken_at + stall_timeout
  if @untaken > 0 { return stalled_at }

  // With no data it has only a few lines to read, and the listener's own wait is enough for those.
  if not @has_had_data { return @taken_at }

  // Its system has everything, so the only sign that it's still reading is that it's still sending.
  max(stalled_at, min(@heard_at + stall_timeout, @taken_at + @reading_time))
}
