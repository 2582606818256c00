// Runs the built relay's kept pipes at their largest sizes: a large document that's resumed again
// and again, a byte at a time, and then as many devices away as can be, with all their bytes held.
import exec
import net
import random
import settings
import server/listener { Connection }

const chunk_size = 64 << 10
const window = 4 * chunk_size

type Device { socket: net.Conn, connection: Connection, key: Text = "" }

fn main() {
  program = Env.get("PROGRAM") else panic("PROGRAM isn't set")
  port = settings.port("PORT") else panic("PORT isn't set")
  command = exec.any_program(program, ["--listen", "127.0.0.1:{port}"])
  :started(server) = exec.start(command, exec.Start { output: :pipe, error: :inherit })
    else panic("the server didn't start")
  if Exec.stream(server, :output)?.next() is none { panic("the server didn't start") }

  pass_large_document(port)
  pass_single_bytes(port)
  fill_every_place(port)
  if exec.stop(server, :term, 10s) is not :exited(0) { panic("the server didn't stop cleanly") }
}

// The receiver resumes partway through each window of the 128 MB.
fn pass_large_document(port: net.Port) {
  var pair = open_pipes(port, 1)
  for round in 0..512 {
    pair[0].send_window(round)
    pair[1].expect_bytes(window_of(round))
    (partway, end) = (round * window + 1000, (round + 1) * window)
    pair[1] = resume(port, pair[1].key, partway, "0 0")
    pair[1].expect_bytes(window_of(round)[1000..])
    pair[1].socket.add("got {end}\n")
    pair[0].expect_lines(["away", "back", "delivered {partway}", "delivered {end}"])
  }

  finish(edit pair)
}

fn pass_single_bytes(port: net.Port) {
  var pair = open_pipes(port, 1)
  for _ in 0..window / 4096 {
    pair[0].socket.add("send 1\nx".repeat(4096))
    pair[1].expect_bytes("x".repeat(4096))
  }

  pair[1] = resume(port, pair[1].key, 0, "0 0")
  pair[1].expect_bytes("x".repeat(window))
  pair[1].socket.add("got {window}\n")
  pair[0].expect_lines(["away", "back", "delivered {window}"])
  finish(edit pair)
}

fn fill_every_place(port: net.Port) {
  var keys = List<Text>()
  for _ in 0..5 {
    var devices = open_pipes(port, 100)
    exchange_windows(edit devices, keys.size)
    keys += devices.map(device => device.key)
  }

  // Those 1,000 are away, and as many again can connect.
  var crowd = List<Device>()
  for _ in 0..5 { crowd.append(open_pipes(port, 100)) }
  exchange_windows(edit crowd, 0)
  _ = crowd.pop()
  crowd[998].expect_lines(["bye partner-left"])
  _ = crowd.pop()

  for i in 0..crowd.size by 2 {
    crowd[i].socket.add("reject\n")
    for edit device in crowd[i..i + 2] { device.expect_lines(["bye rejected"]) }
  }

  crowd.clear()
  for i in 0..keys.size by 2 {
    var first = resume(port, keys[i], 0, "{window} 0")
    first.expect_lines(["away"])
    first.expect_bytes(window_of(i + 1))
    var second = resume(port, keys[i + 1], 0, "{window} 0")
    second.expect_bytes(window_of(i))
    first.expect_lines(["back"])
  }
}

fn connect(port: net.Port) -> Device {
  socket = net.connect("127.0.0.1", port)
  connection = listener.wrap_outgoing(socket.id(), 60s)
  Device { socket, connection }
}

// Devices 0 and 1 share a pipe, as do 2 and 3, and so on.
fn open_pipes(port: net.Port, pair_count: Size) -> List<Device> {
  var devices = List.filled_by(2 * pair_count, _ => connect(port))

  // No taps are sent until every connection has been accepted, so that they settle together.
  for device in devices { device.socket.add("confirm amber-otter\n") }
  for edit device in devices { device.expect_lines(["wrong-word"]) }
  for i, device in devices {
    var rng = random.new(i / 2), time = 0, line = "taps"
    for _ in 0..24 {
      time += rng.between(150, 900)
      line.add(" {time}")
    }

    device.socket.add("{line}\n")
  }

  for edit device in devices {
    device.expect_lines(["heard"])
    word = device.read_after("word ")
    device.socket.add("confirm {word} keep\n")
  }

  for edit device in devices {
    device.expect_lines(["confirmed"])
    device.key = device.read_after("open ")
  }

  devices
}

fn resume(port: net.Port, key: Str, count: Int, progress: Str) -> Device {
  var device = connect(port)
  device.key = key
  device.socket.add("resume {key} {count}\n")
  device.expect_lines(["resumed {progress}"])
  device
}

fn exchange_windows(edit devices: [Device], first_seed: Int) {
  for i in 0..devices.size {
    devices[i].send_window(first_seed + i)
    devices[i ^ 1].expect_bytes(window_of(first_seed + i))
  }
}

fn finish(edit pair: [Device]) {
  for device in pair { device.socket.add("done\n") }
  for edit device in pair { device.expect_lines(["done", "bye finished"]) }
}

fn window_of(seed: Int) -> List<u8> {
  var rng = random.new(seed)
  rng.bytes(window)
}

fn Device.send_window(self, seed: Int) {
  for chunk in window_of(seed).chunks(chunk_size) {
    @socket.add(concat(["send {chunk_size}\n", chunk]))
  }
}

fn Device.read_after(edit self, prefix: Str) -> Text {
  line = @connection.read_line(100).utf8_lossy()
  line.strip_prefix(prefix) else panic("expected {prefix}, but got {line}")
}

fn Device.expect_lines(edit self, lines: [Str]) {
  for expected in lines {
    rest = @read_after(expected)
    if rest != "" { panic("expected {expected}, but got {expected}{rest}") }
  }
}

fn Device.expect_bytes(edit self, expected: [u8]) {
  var received = List<u8>()
  while received.size < expected.size {
    size = @read_after("data ").to_int() else panic("a chunk has no size")
    if size > chunk_size { panic("a chunk is too large") }
    received.extend(@connection.read_exact(size))
  }

  if received != expected { panic("a document was changed") }
}
