// The helpers for the tests in scenes/. Those run the real main on a simulated network and clock,
// so a wait takes no time and a race can be repeated.
import net
import tasks
import server/listener
import server/scenarios { checkpoint, close, send_sigterm, wait, write_bytes, write_bytes_until }
import ./closing
import ./judge
import ./protocol { PipeKind }
import ./relay { Shared }
import ./rhythm { TapTime }
import ./talk
import ./tappers { shifted, tune }

with scenarios

pub fn with_server(scenario: fn()) {
  scenarios.run(main, settings: ["--listen", "127.0.0.1:8090"], scenario)
}

// ## Talking to the relay

// Sends text on the named connection, which stays open, and returns the immediate reply.
pub fn send(device: Str, text: Str) -> Text {
  write_bytes(device, text, 100ms).bytes().utf8_lossy()
}

pub fn receive(device: Str) -> Text { send(device, "") }

// Sends the input, and expects the relay to give this reason and close the connection.
pub fn expect_goodbye(device: Str, input: [u8], reason: Str) {
  reply = write_bytes(device, input, 100ms)
  expect reply.bytes().utf8_lossy() == "bye {reason}\n"
  expect reply.is_closed()
}

// When a word or a pipe runs out, either device may be the first to notice.
pub fn expect_one_to_expire(a: Str, b: Str) {
  expect [receive(a), receive(b)].sorted() == ["bye expired\n", "bye partner-left\n"]
}

// ## Pairing

pub fn taps_line(times: [TapTime]) -> Text { "taps {times.map(time => "{time}").join(" ")}\n" }

pub fn tap(device: Str, times: [TapTime]) { expect send(device, taps_line(times)) == "heard\n" }

pub fn settle() { wait(1s) }

// Expects both devices to have just been shown the same word, and returns it.
pub fn expect_word(a: Str, b: Str) -> Text {
  line = receive(a)
  expect receive(b) == line
  ["word", word] = line.words().list() else panic("{a} got no word, but {line}")
  word
}

// Has two devices tap together on different clocks, and returns their word.
pub fn tap_together(a: Str, b: Str, times: [TapTime]) -> Text {
  tap(a, times)
  tap(b, shifted(times, 1_799_000_000_000))
  settle()
  expect_word(a, b)
}

pub fn confirm_line(word: Str, kind: PipeKind) -> Text {
  match kind {
    :plain => "confirm {word}\n"
    :kept => "confirm {word} keep\n"
  }
}

// ## Opening a pipe

// Expects the text to be an `open KEY`, and returns the key.
pub fn expect_key(text: Str) -> Text {
  key = text.trim_prefix("open ").trim_suffix("\n")
  expect text == "open {key}\n"
  expect key.size == 32 and key.bytes.all(digit => digit is '0'..='9' | 'a'..='f')
  key
}

fn expect_open(text: Str, kind: PipeKind) {
  match kind {
    :plain => expect text == "open\n"
    :kept => _ = expect_key(text)
  }
}

// Has two devices tap together and confirm, and returns what each is told after `confirmed`.
fn confirm_together(a: Str, b: Str, kind: PipeKind) -> (Text, Text) {
  line = confirm_line(tap_together(a, b, tune), kind)
  expect send(a, line) == "confirmed\n"
  reply = send(b, line)
  expect reply.starts_with("confirmed\n")
  (receive(a), reply.trim_prefix("confirmed\n"))
}

pub fn open_pipe(a: Str, b: Str, kind: PipeKind) {
  (to_a, to_b) = confirm_together(a, b, kind)
  for text in [to_a, to_b] { expect_open(text, kind) }
}

// This is for a test that resumes, so the pipe is a kept one.
pub fn open_pipe_with_keys(a: Str, b: Str) -> (Text, Text) {
  (to_a, to_b) = confirm_together(a, b, :kept)
  (expect_key(to_a), expect_key(to_b))
}

// Opens a pipe between two bare sockets, which a test can read at its own pace.
pub fn open_pipe_of_sockets(kind: PipeKind) -> List<net.Conn> {
  sockets = List.filled_by(2, _ => net.connect("127.0.0.1", 8090))
  var devices = sockets.map(socket => listener.wrap_outgoing(socket.id(), 60s))
  for edit device in devices { device.send(taps_line(tune)) }
  for edit device in devices {
    expect device.read_line(100) == "heard"
    device.send(confirm_line(device.read_line(100).utf8_lossy().trim_prefix("word "), kind))
  }

  for edit device in devices {
    expect device.read_exact(10) == "confirmed\n"
    expect_open("{device.read_until('\n', 100).utf8_lossy()}\n", kind)
  }

  sockets
}

// ## Chunks on bare sockets

pub type ChunkSize = Int where 1 <= it <= 16_000

pub fn send_chunk(socket: net.Conn, chunk: Str) { socket.add("send {chunk.size}\n{chunk}") }

// This doesn't read ahead, so the relay sees the device's true pace.
pub fn expect_chunk(socket: net.Conn, chunk: Str) {
  expected = "data {chunk.size}\n{chunk}"
  var received = List<u8>()
  while received.size < expected.size {
    expect Net.read(socket, edit received, expected.size - received.size) is :ok(_)
  }

  expect received == expected
}

// ## Scenes

test "a shutdown says goodbye to a waiting device, and doesn't wait for it" {
  with_server(() => {
    expect send("ann", "taps 0 300\n") == "heard\n"
    since = checkpoint()
    send_sigterm()
    expect since.exit_codes() == [0]
    expect checkpoint().at - since.at < 1000
    expect receive("ann") == "bye shutting-down\n"
  })
}

test "a device expires a minute after its last taps" {
  with_server(() => {
    expect receive("silent") == ""
    tap("ann", [0])
    wait(50s)
    expect send("ann", "taps 1\n") == "more\nheard\n"
    wait(58s)
    expect_goodbye("silent", "", "expired")
    expect receive("ann") == "more\n"
    wait(2s)
    expect_goodbye("ann", "", "expired")
  })
}

test "a pipe expires after ten minutes with no data in either direction" {
  with_server(() => {
    open_pipe("ann", "bob", :plain)
    for _ in 0..3 {
      wait(599s)
      expect send("ann", "send 2\nhi") == "" and receive("bob") == "data 2\nhi"
    }

    wait(600s)
    expect_one_to_expire("ann", "bob")
  })
}

test "taps don't keep a pipe from expiring" {
  with_server(() => {
    open_pipe("ann", "bob", :plain)
    wait(590s)
    for device in ["ann", "bob"] { expect send(device, "taps 1\n") == "" }
    wait(11s)
    expect_one_to_expire("ann", "bob")
  })
}

// What a device can say in a pipe that's neither data nor its end.
table Chatter | line: Str               | reply: Str {
  silence     | ""                      | ""
  taps        | "taps 1\n"              | ""
  confirm     | "confirm amber-otter\n" | "wrong-word\n"
}

test "only data puts off a pipe's end, whatever else either device says in its last minute" (
  steps: [(Chatter, Chatter); 3],
) {
  with_server(() => {
    open_pipe("ann", "bob", :plain)
    wait(540s)
    for (from_ann, from_bob) in steps {
      wait(15s)
      expect send("ann", from_ann.line) == from_ann.reply
      expect send("bob", from_bob.line) == from_bob.reply
    }

    wait(16s)
    expect_one_to_expire("ann", "bob")
  })
}

test "a shutdown isn't blamed on the partner of a sender who's being slowed" {
  with_server(() => {
    open_pipe("ann", "bob", :plain)
    for _ in 0..30 { expect send("ann", "send 4000\n{"x".repeat(4000)}") == "" }
    _ = tasks.all(send_sigterm, () => {
      wait(500ms)
      expect receive("bob").ends_with("xbye shutting-down\n")
    })

    expect receive("ann") == "bye shutting-down\n"
  })
}

type ChunkCount = Int where 0 <= it <= 30

test "a shutdown tells both partners why, however far they have got" (
  is_open: Bool,
  chunk_count: ChunkCount,
  is_midway: Bool,
  bobs_delay_ms: u8,
) {
  with_server(() => {
    if is_open {
      open_pipe("ann", "bob", :plain)
      for _ in 0..chunk_count { expect send("ann", "send 4000\n{"x".repeat(4000)}") == "" }
    } else {
      _ = tap_together("ann", "bob", tune)
    }

    if is_midway { expect send("ann", "send 5\nthe") == "" }
    _ = tasks.all(send_sigterm, () => {
      wait(Duration.from_ms(bobs_delay_ms))
      rest = write_bytes_until("bob", "", 4s, _ => false).bytes().utf8_lossy()
      expect rest.replace("data 4000\n{"x".repeat(4000)}", "") == "bye shutting-down\n"
    })

    expect receive("ann") == "bye shutting-down\n"
  })
}

test "a receiver that stops reading is dropped, and the sender is told" {
  with_server(() => {
    open_pipe("ann", "bob", :plain)
    for _ in 0..30 { expect send("ann", "send 4000\n{"x".repeat(4000)}") == "" }
    wait(2m)
    expect_goodbye("ann", "", "partner-left")
  })
}

test "a sender that stops partway through a chunk is dropped after a minute" {
  with_server(() => {
    open_pipe("ann", "bob", :plain)
    expect send("ann", "send 5\nthe") == ""
    wait(59s)
    expect receive("bob") == ""
    wait(2s)
    expect_goodbye("ann", "", "expired")
    expect_goodbye("bob", "", "partner-left")
  })
}

test "receipts don't keep a pipe from expiring" {
  with_server(() => {
    open_pipe("ann", "bob", :kept)
    wait(599s)
    expect send("ann", "send 2\nhi") == ""
    wait(590s)
    expect send("bob", "got 2\n") == "data 2\nhi" and receive("ann") == "delivered 2\n"
    wait(10s)
    expect_one_to_expire("ann", "bob")
  })
}

test "the ten idle minutes run on while a device is away" {
  with_server(() => {
    open_pipe("ann", "bob", :kept)
    wait(9m)
    close("ann")
    wait(59s)
    expect receive("bob") == "away\n"
    wait(1s)
    expect_goodbye("bob", "", "expired")
  })
}

test "a shutdown ends a kept pipe, and doesn't wait for a device that's away" {
  with_server(() => {
    open_pipe("ann", "bob", :kept)
    open_pipe("cat", "dan", :kept)
    close("cat")
    expect receive("dan") == "away\n"
    since = checkpoint()
    send_sigterm()
    expect since.exit_codes() == [0] and checkpoint().at - since.at < 1000
    for device in ["ann", "bob", "dan"] { expect receive(device) == "bye shutting-down\n" }
  })
}

test "a resume starts the ten idle minutes again, for both devices" {
  with_server(() => {
    (ann, _) = open_pipe_with_keys("ann", "bob")
    wait(590s)
    expect send("ann-again", "resume {ann} 0\n") == "resumed 0 0\n"
    wait(598s)
    expect receive("ann-again") == "" and receive("bob") == "away\nback\n"
    wait(2s)
    expect_one_to_expire("ann-again", "bob")
  })
}

test "the idle minutes run out even if both are away, counting from either's data or resume" {
  (activity, is_late) = (each("none", "data", "resume"), each(false, true))
  with_server(() => {
    (ann, bob) = open_pipe_with_keys("ann", "bob")
    if activity != "none" { wait(5m) }
    if activity == "data" { expect send("bob", "send 2\nhi") == "" }
    if activity == "resume" {
      close("bob")
      expect send("bob", "resume {bob} 0\n") == "resumed 0 0\n"
    }

    wait(9m)
    for device in ["ann", "bob"] { close(device) }
    wait(if is_late { 61s } else { 59s })
    reply = send("ann", "resume {ann} 0\n")
    if is_late {
      expect reply == "bye unknown-key\n"
    } else {
      expect reply == "resumed 0 0\naway\n" + if activity == "data" { "data 2\nhi" } else { "" }
    }
  })
}

// How a pipe can end, and what Bob is told after Ann's document.
table PipeEnding | from_ann: Str         | from_bob: Str | to_bob: Str {
  finished       | "done\n"              | "done\n"      | "done\nbye finished\n"
  rejected       | "reject wrong file\n" | ""            | "bye rejected wrong file\n"
  ann_is_refused | "done\ndone\n"        | ""            | "done\nbye partner-left\n"
}

// What a device can do while it reads. Part of a command is as likely as a whole one.
type Noise = receipt | answer | stray_tap | bytes(List<u8>) | close_sending_side

fn make_noise(socket: net.Conn, noise: Noise) {
  _ = match noise {
    :receipt => Net.write(socket, "got 1\n")
    :answer => Net.write(socket, "send 2\nok")
    :stray_tap => Net.write(socket, "taps 99999\n")
    :bytes(bytes) => Net.write(socket, bytes)
    :close_sending_side => return Net.shutdown(socket)
  }
}

// Reads until the relay closes the connection, which it mustn't do by a reset.
fn read_to_end(socket: net.Conn) -> Text {
  var received = List<u8>()
  while socket.next() is some(bytes) { received.extend(bytes) }
  received.utf8_lossy()
}

type PauseMs = Int where 0 <= it <= 9000

test "however a pipe ends, a device that keeps reading gets all that it's due, whatever it sends" (
  ending: PipeEnding,
  chunk_size: ChunkSize,
  steps: [(PauseMs, Noise); 6],
) {
  chunk = "x".repeat(chunk_size)
  with_server(() => {
    sockets = open_pipe_of_sockets(if ending is :finished { :plain } else { each(PipeKind.all) })
    (ann, bob) = (sockets[0], sockets[1])
    bob.add(ending.from_bob)
    wait(100ms)
    for _ in steps { send_chunk(ann, chunk) }
    ann.add(ending.from_ann)
    wait(100ms)

    for (pause, noise) in steps {
      wait(Duration.from_ms(pause))
      make_noise(bob, noise)
      expect_chunk(bob, chunk)
    }

    expect read_to_end(bob) == ending.to_bob
  })
}

test "a device that stops partway through a command gets all that it was due, and then `expired`" (
  kind: PipeKind,
  noise: Noise,
) {
  chunk = "x".repeat(16_000)
  with_server(() => {
    sockets = open_pipe_of_sockets(kind)
    (ann, bob) = (sockets[0], sockets[1])
    bob.add("send 5\nthe")
    wait(50s)
    for _ in 0..6 { send_chunk(ann, chunk) }
    for count in 1..=6 {
      wait(9s)
      if count > 3 { make_noise(bob, noise) }
      expect_chunk(bob, chunk)
    }

    expect read_to_end(bob) == "bye expired\n"
  })
}

test "a device that confirms and closes its sending side is answered, but gets no `bye`" {
  with_server(() => {
    ann = net.connect("127.0.0.1", 8090)
    ann.add(taps_line(tune))
    tap("bob", tune)
    settle()
    line = receive("bob")
    expect ann.next() == "heard\n{line}".bytes

    ann.add(line.replace("word", "confirm"))
    Net.shutdown(ann)
    expect read_to_end(ann) == "confirmed\n"
    expect_goodbye("bob", "", "partner-left")
  })
}

// Ends a pipe once Bob has read this many chunks. He then sends a tap at each interval, and this
// returns how long that goes on working.
fn time_until_dropped(chunk_count: Size, interval: Duration) -> Duration {
  chunk = "x".repeat(60_000)
  sockets = open_pipe_of_sockets(:plain)
  (ann, bob) = (sockets[0], sockets[1])
  for _ in 0..chunk_count {
    send_chunk(ann, chunk)
    expect_chunk(bob, chunk)
  }

  ann.add("reject\n")
  expect read_to_end(bob) == "bye rejected\n"
  start = Clock.monotonic()
  loop {
    wait(interval)
    for _ in 0..2 {  // The first to be refused only brings the reset.
      if Net.write(bob, "taps 1\n") is :closed { return Clock.monotonic() - start }
      wait(10ms)
    }

    expect Clock.monotonic() - start < 1h
  }
}

// The listener waits up to 8 s more for a device that's sending.
test "a device that only goes on sending is dropped, once it has had time to read everything" {
  (chunk_count, time) = each((0, 0s), (1, 60s), (20, 120s), (110, 10m))
  with_server(() => {
    expect time <= time_until_dropped(chunk_count, 1s) <= time + 10s
  })
}

test "a device that's silent after its goodbye is dropped after a minute, whatever it had to read" {
  with_server(() => { expect time_until_dropped(20, 63s) < 64s })
}

test "a shutdown doesn't wait for a device that has been sent its goodbye" {
  with_server(() => {
    open_pipe("ann", "bob", :plain)
    expect_goodbye("ann", "send 2\nhireject\n", "rejected")
    wait(5s)
    since = checkpoint()
    send_sigterm()
    expect since.exit_codes() == [0] and checkpoint().at - since.at < 1000
    expect receive("bob") == "data 2\nhibye rejected\n"
  })
}

// Work takes no time here, so this stands in for a crowd. It's main, but after the first two
// seconds nobody is judged until `free_at`.
fn with_busy_server(free_at: Duration, scenario: fn()) {
  scenarios.run(() => {
    with Shared = relay.new() {
      _ = listener.serve(
        "127.0.0.1",
        8090,
        talk.options,
        _ => {},
        connection => talk.handle_connection(edit connection),
        closing.send_goodbye,
        background: () => {
          tasks.cancel_when(judge.run, () => { _ = tasks.sleep(2s) })
          _ = tasks.sleep(free_at - 2s)
          judge.run()
        },
      )
    }

    0
  }, scene: scenario)
}

test "two who confirm in time get their pipe, however late the relay judges them" {
  with_busy_server(free_at: 90s, () => {
    word = tap_together("ann", "bob", tune)
    wait(50s)
    for device in ["ann", "bob"] { expect send(device, "confirm {word}\n") == "confirmed\n" }
    wait(40s)
    for device in ["ann", "bob"] { expect receive(device) == "open\n" }
  })
}

test "a word that's withdrawn leaves each device a fresh minute" {
  with_server(() => {
    _ = tap_together("ann", "bob", tune)
    wait(50s)
    tap("cy", tune)
    settle()
    for device in ["ann", "bob"] { expect receive(device) == "withdrawn\nmore\n" }
    wait(59s)
    for device in ["ann", "bob"] { expect receive(device) == "" }
    wait(1s)
    for device in ["ann", "bob"] { expect_goodbye(device, "", "expired") }
  })
}

type ConfirmMs = Int where 1000 <= it <= 59_000
type LagMs = Int where 2000 <= it <= 900_000

// The times are counted from the word, and the verdict comes `lag` after the second confirmation.
test "whenever two confirm and are judged, they get an answer, and then its full time" (
  times: [ConfirmMs; 2],
  lag: LagMs,
  has_rival: Bool,
) {
  (first, second) = (min(times[0], times[1]), max(times[0], times[1]))
  free_at = 1500ms + Duration.from_ms(second + lag)
  with_busy_server(free_at, () => {
    start = Clock.monotonic()
    word = tap_together("ann", "bob", tune)
    for (device, delay) in [("ann", first), ("bob", second - first)] {
      wait(Duration.from_ms(delay))
      expect send(device, "confirm {word}\n") == "confirmed\n"
    }

    wait(start + free_at - 500ms - Clock.monotonic())
    if has_rival { tap("cy", tune) }
    wait(1s)
    (answer, time) = if has_rival { ("withdrawn\nmore\n", 1m) } else { ("open\n", 10m) }
    for device in ["ann", "bob"] { expect receive(device) == answer }

    wait(time - 2s)
    for device in ["ann", "bob"] { expect receive(device) == "" }
    wait(2s)
    if has_rival {
      for device in ["ann", "bob"] { expect receive(device) == "bye expired\n" }
    } else {
      expect_one_to_expire("ann", "bob")
    }
  })
}

test "if only one confirms, the word runs out a minute after it was shown" (time: ConfirmMs) {
  confirmer = each("ann", "bob")
  with_busy_server(free_at: 5m, () => {
    word = tap_together("ann", "bob", tune)
    wait(Duration.from_ms(time))
    expect send(confirmer, "confirm {word}\n") == "confirmed\n"
    wait(59_200ms - Duration.from_ms(time))
    for device in ["ann", "bob"] { expect receive(device) == "" }
    wait(500ms)
    expect_one_to_expire("ann", "bob")
  })
}
