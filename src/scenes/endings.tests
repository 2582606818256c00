// How a connection ends, and what its device still gets. See closing.stet.
import net
import tasks
import server/scenarios { checkpoint, close, send_sigterm, wait, write_bytes_until }
import ../main {
  ChunkSize, expect_chunk, expect_goodbye, open_pipe, open_pipe_of_sockets, receive, send,
  send_chunk, settle, tap, tap_together, taps_line, with_server,
}
import ../protocol { PipeKind }
import ../tappers { tune }

with scenarios

// ## The last messages

// How a pipe can end, and what Bob is told after Ann's document.
table PipeEnding | from_ann: Str         | from_bob: Str | to_bob: Str {
  finished       | "done\n"              | "done\n"      | "done\nbye finished\n"
  rejected       | "reject wrong file\n" | ""            | "bye rejected wrong file\n"
  ann_is_refused | "done\ndone\n"        | ""            | "done\nbye partner-left\n"
}

// What a device can do while it reads. Part of a command is as likely as a whole one.
type Noise = receipt | answer | stray_tap | bytes(List<u8>) | close_sending_side

fn make_noise(socket: net.Conn, noise: Noise) {
  _ = match noise {
    :receipt => Net.write(socket, "got 1\n")
    :answer => Net.write(socket, "send 2\nok")
    :stray_tap => Net.write(socket, "taps 99999\n")
    :bytes(bytes) => Net.write(socket, bytes)
    :close_sending_side => return Net.shutdown(socket)
  }
}

// Reads until the relay closes the connection, which it mustn't do by a reset.
fn read_to_end(socket: net.Conn) -> Text {
  var received = List<u8>()
  while socket.next() is some(bytes) { received.extend(bytes) }
  received.utf8_lossy()
}

type PauseMs = Int where 0 <= it <= 9000

test "however a pipe ends, a device that keeps reading gets all that it's due, whatever it sends" (
  ending: PipeEnding,
  chunk_size: ChunkSize,
  steps: [(PauseMs, Noise); 6],
) {
  chunk = "x".repeat(chunk_size)
  with_server(() => {
    sockets = open_pipe_of_sockets(if ending is :finished { :plain } else { each(PipeKind.all) })
    (ann, bob) = (sockets[0], sockets[1])
    bob.add(ending.from_bob)
    wait(100ms)
    for _ in steps { send_chunk(ann, chunk) }
    ann.add(ending.from_ann)
    wait(100ms)

    for (pause, noise) in steps {
      wait(Duration.from_ms(pause))
      make_noise(bob, noise)
      expect_chunk(bob, chunk)
    }

    expect read_to_end(bob) == ending.to_bob
  })
}

test "a device that stops partway through a command gets all that it was due, and then `expired`" (
  kind: PipeKind,
  noise: Noise,
) {
  chunk = "x".repeat(16_000)
  with_server(() => {
    sockets = open_pipe_of_sockets(kind)
    (ann, bob) = (sockets[0], sockets[1])
    bob.add("send 5\nthe")
    wait(50s)
    for _ in 0..6 { send_chunk(ann, chunk) }
    for count in 1..=6 {
      wait(9s)
      if count > 3 { make_noise(bob, noise) }
      expect_chunk(bob, chunk)
    }

    expect read_to_end(bob) == "bye expired\n"
  })
}

test "a device that confirms and closes its sending side is answered, but gets no `bye`" {
  with_server(() => {
    ann = net.connect("127.0.0.1", 8090)
    ann.add(taps_line(tune))
    tap("bob", tune)
    settle()
    line = receive("bob")
    expect ann.next() == "heard\n{line}".bytes

    ann.add(line.replace("word", "confirm"))
    Net.shutdown(ann)
    expect read_to_end(ann) == "confirmed\n"
    expect_goodbye("bob", "", "partner-left")
  })
}

// ## Devices that are dropped

test "a receiver that stops reading is dropped, and the sender is told" {
  with_server(() => {
    open_pipe("ann", "bob", :plain)
    for _ in 0..30 { expect send("ann", "send 4000\n{"x".repeat(4000)}") == "" }
    wait(2m)
    expect_goodbye("ann", "", "partner-left")
  })
}

test "a sender that stops partway through a chunk is dropped after a minute" {
  with_server(() => {
    open_pipe("ann", "bob", :plain)
    expect send("ann", "send 5\nthe") == ""
    wait(59s)
    expect receive("bob") == ""
    wait(2s)
    expect_goodbye("ann", "", "expired")
    expect_goodbye("bob", "", "partner-left")
  })
}

// Ends a pipe once Bob has read this many chunks. He then sends a tap at each interval, and this
// returns how long that goes on working.
fn time_until_dropped(chunk_count: Size, interval: Duration) -> Duration {
  chunk = "x".repeat(60_000)
  sockets = open_pipe_of_sockets(:plain)
  (ann, bob) = (sockets[0], sockets[1])
  for _ in 0..chunk_count {
    send_chunk(ann, chunk)
    expect_chunk(bob, chunk)
  }

  ann.add("reject\n")
  expect read_to_end(bob) == "bye rejected\n"
  start = Clock.monotonic()
  loop {
    wait(interval)
    for _ in 0..2 {  // The first to be refused only brings the reset.
      if Net.write(bob, "taps 1\n") is :closed { return Clock.monotonic() - start }
      wait(10ms)
    }

    expect Clock.monotonic() - start < 1h
  }
}

// The listener waits up to 8 s more for a device that's sending.
test "a device that only goes on sending is dropped, once it has had time to read everything" {
  (chunk_count, time) = each((0, 0s), (1, 60s), (20, 120s), (110, 10m))
  with_server(() => {
    expect time <= time_until_dropped(chunk_count, 1s) <= time + 10s
  })
}

test "a device that's silent after its goodbye is dropped after a minute, whatever it had to read" {
  with_server(() => { expect time_until_dropped(20, 63s) < 64s })
}

// ## Shutdowns

test "a shutdown says goodbye to a waiting device, and doesn't wait for it" {
  with_server(() => {
    expect send("ann", "taps 0 300\n") == "heard\n"
    since = checkpoint()
    send_sigterm()
    expect since.exit_codes() == [0]
    expect checkpoint().at - since.at < 1000
    expect receive("ann") == "bye shutting-down\n"
  })
}

test "a shutdown isn't blamed on the partner of a sender who's being slowed" {
  with_server(() => {
    open_pipe("ann", "bob", :plain)
    for _ in 0..30 { expect send("ann", "send 4000\n{"x".repeat(4000)}") == "" }
    _ = tasks.all(send_sigterm, () => {
      wait(500ms)
      expect receive("bob").ends_with("xbye shutting-down\n")
    })

    expect receive("ann") == "bye shutting-down\n"
  })
}

type ChunkCount = Int where 0 <= it <= 30

test "a shutdown tells both partners why, however far they have got" (
  is_open: Bool,
  chunk_count: ChunkCount,
  is_midway: Bool,
  bobs_delay_ms: u8,
) {
  with_server(() => {
    if is_open {
      open_pipe("ann", "bob", :plain)
      for _ in 0..chunk_count { expect send("ann", "send 4000\n{"x".repeat(4000)}") == "" }
    } else {
      _ = tap_together("ann", "bob", tune)
    }

    if is_midway { expect send("ann", "send 5\nthe") == "" }
    _ = tasks.all(send_sigterm, () => {
      wait(Duration.from_ms(bobs_delay_ms))
      rest = write_bytes_until("bob", "", 4s, _ => false).bytes().utf8_lossy()
      expect rest.replace("data 4000\n{"x".repeat(4000)}", "") == "bye shutting-down\n"
    })

    expect receive("ann") == "bye shutting-down\n"
  })
}

test "a shutdown ends a kept pipe, and doesn't wait for a device that's away" {
  with_server(() => {
    open_pipe("ann", "bob", :kept)
    open_pipe("cat", "dan", :kept)
    close("cat")
    expect receive("dan") == "away\n"
    since = checkpoint()
    send_sigterm()
    expect since.exit_codes() == [0] and checkpoint().at - since.at < 1000
    for device in ["ann", "bob", "dan"] { expect receive(device) == "bye shutting-down\n" }
  })
}

test "a shutdown doesn't wait for a device that has been sent its goodbye" {
  with_server(() => {
    open_pipe("ann", "bob", :plain)
    expect_goodbye("ann", "send 2\nhireject\n", "rejected")
    wait(5s)
    since = checkpoint()
    send_sigterm()
    expect since.exit_codes() == [0] and checkpoint().at - since.at < 1000
    expect receive("bob") == "data 2\nhibye rejected\n"
  })
}
