// The helpers for the tests in scenes/. Those run the real main on a simulated network and clock,
// so a wait takes no time and a race can be repeated.
import net
import server/listener
import server/scenarios { wait, write_bytes }
import ./protocol { PipeKind }
import ./rhythm { TapTime }
import ./tappers { shifted, tune }

pub fn with_server(scenario: fn()) {
  scenarios.run(main, settings: ["--listen", "127.0.0.1:8090"], scenario)
}

// ## Talking to the relay

// Sends text on the named connection, which stays open, and returns the immediate reply.
pub fn send(device: Str, text: Str) -> Text {
  write_bytes(device, text, 100ms).bytes().utf8_lossy()
}

pub fn receive(device: Str) -> Text { send(device, "") }

// Sends the input, and expects the relay to give this reason and close the connection.
pub fn expect_goodbye(device: Str, input: [u8], reason: Str) {
  reply = write_bytes(device, input, 100ms)
  expect reply.bytes().utf8_lossy() == "bye {reason}\n"
  expect reply.is_closed()
}

// When a word or a pipe runs out, either device may be the first to notice.
pub fn expect_one_to_expire(a: Str, b: Str) {
  expect [receive(a), receive(b)].sorted() == ["bye expired\n", "bye partner-left\n"]
}

// ## Pairing

pub fn taps_line(times: [TapTime]) -> Text { "taps {times.map(time => "{time}").join(" ")}\n" }

pub fn tap(device: Str, times: [TapTime]) { expect send(device, taps_line(times)) == "heard\n" }

pub fn settle() { wait(1s) }

// Expects both devices to have just been shown the same word, and returns it.
pub fn expect_word(a: Str, b: Str) -> Text {
  line = receive(a)
  expect receive(b) == line
  ["word", word] = line.words().list() else panic("{a} got no word, but {line}")
  word
}

// Has two devices tap together on different clocks, and returns their word.
pub fn tap_together(a: Str, b: Str, times: [TapTime]) -> Text {
  tap(a, times)
  tap(b, shifted(times, 1_799_000_000_000))
  settle()
  expect_word(a, b)
}

pub fn confirm_line(word: Str, kind: PipeKind) -> Text {
  match kind {
    :plain => "confirm {word}\n"
    :kept => "confirm {word} keep\n"
  }
}

// ## Opening a pipe

// Expects the text to be an `open KEY`, and returns the key.
pub fn expect_key(text: Str) -> Text {
  key = text.trim_prefix("open ").trim_suffix("\n")
  expect text == "open {key}\n"
  expect key.size == 32 and key.bytes.all(digit => digit is '0'..='9' | 'a'..='f')
  key
}

fn expect_open(text: Str, kind: PipeKind) {
  match kind {
    :plain => expect text == "open\n"
    :kept => _ = expect_key(text)
  }
}

// Has two devices tap together and confirm, and returns what each is told after `confirmed`.
fn confirm_together(a: Str, b: Str, kind: PipeKind) -> (Text, Text) {
  line = confirm_line(tap_together(a, b, tune), kind)
  expect send(a, line) == "confirmed\n"
  reply = send(b, line)
  expect reply.starts_with("confirmed\n")
  (receive(a), reply.trim_prefix("confirmed\n"))
}

pub fn open_pipe(a: Str, b: Str, kind: PipeKind) {
  (to_a, to_b) = confirm_together(a, b, kind)
  for text in [to_a, to_b] { expect_open(text, kind) }
}

// This is for a test that resumes, so the pipe is a kept one.
pub fn open_pipe_with_keys(a: Str, b: Str) -> (Text, Text) {
  (to_a, to_b) = confirm_together(a, b, :kept)
  (expect_key(to_a), expect_key(to_b))
}

// Opens a pipe between two bare sockets, which a test can read at its own pace.
pub fn open_pipe_of_sockets(kind: PipeKind) -> List<net.Conn> {
  sockets = List.filled_by(2, _ => net.connect("127.0.0.1", 8090))
  var devices = sockets.map(socket => listener.wrap_outgoing(socket.id(), 60s))
  for edit device in devices { device.send(taps_line(tune)) }
  for edit device in devices {
    expect device.read_line(100) == "heard"
    device.send(confirm_line(device.read_line(100).utf8_lossy().trim_prefix("word "), kind))
  }

  for edit device in devices {
    expect device.read_exact(10) == "confirmed\n"
    expect_open("{device.read_until('\n', 100).utf8_lossy()}\n", kind)
  }

  sockets
}

// ## Chunks on bare sockets

pub type ChunkSize = Int where 1 <= it <= 16_000

pub fn send_chunk(socket: net.Conn, chunk: Str) { socket.add("send {chunk.size}\n{chunk}") }

// This doesn't read ahead, so the relay sees the device's true pace.
pub fn expect_chunk(socket: net.Conn, chunk: Str) {
  expected = "data {chunk.size}\n{chunk}"
  var received = List<u8>()
  while received.size < expected.size {
    expect Net.read(socket, edit received, expected.size - received.size) is :ok(_)
  }

  expect received == expected
}
