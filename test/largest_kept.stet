// Runs the built relay's kept pipes at their largest sizes: a large document that's resumed again
// and again, a byte at a time, and then as many devices away as can be, with all their bytes held.
import net
import random
import ./devices { Device, chunk_size, connect, connect_all, send_command, start_relay, taps_line }

const window = 4 * chunk_size

fn main() {
  relay = start_relay()
  pass_large_document(relay.port)
  pass_single_bytes(relay.port)
  fill_every_place(relay.port)
  relay.stop()
}

// The receiver resumes partway through each window of the 128 MB.
fn pass_large_document(port: net.Port) {
  var pair = open_pipes(port, 1)
  for round in 0..512 {
    send_window(pair[0], round)
    expect_bytes(edit pair[1], window_of(round))
    (partway, end) = (round * window + 1000, (round + 1) * window)
    pair[1] = resume(port, pair[1].key, partway, "0 0")
    expect_bytes(edit pair[1], window_of(round)[1000..])
    pair[1].send("got {end}\n")
    pair[0].expect_lines(["away", "back", "delivered {partway}", "delivered {end}"])
  }

  finish(edit pair)
}

fn pass_single_bytes(port: net.Port) {
  var pair = open_pipes(port, 1)
  for _ in 0..window / 4096 {
    pair[0].send("send 1\nx".repeat(4096))
    expect_bytes(edit pair[1], "x".repeat(4096))
  }

  pair[1] = resume(port, pair[1].key, 0, "0 0")
  expect_bytes(edit pair[1], "x".repeat(window))
  pair[1].send("got {window}\n")
  pair[0].expect_lines(["away", "back", "delivered {window}"])
  finish(edit pair)
}

fn fill_every_place(port: net.Port) {
  var keys = List<Text>()
  for _ in 0..5 {
    var devices = open_pipes(port, 100)
    exchange_windows(edit devices, keys.size)
    keys += devices.map(device => device.key)
  }

  // Those 1,000 are away, and as many again can connect.
  var crowd = List<Device>()
  for _ in 0..5 { crowd.append(open_pipes(port, 100)) }
  exchange_windows(edit crowd, 0)
  _ = crowd.pop()
  crowd[998].expect_lines(["bye partner-left"])
  _ = crowd.pop()

  for i in 0..crowd.size by 2 {
    crowd[i].send("reject\n")
    for edit device in crowd[i..i + 2] { device.expect_lines(["bye rejected"]) }
  }

  crowd.clear()
  for i in 0..keys.size by 2 {
    var first = resume(port, keys[i], 0, "{window} 0")
    first.expect_lines(["away"])
    expect_bytes(edit first, window_of(i + 1))
    var second = resume(port, keys[i + 1], 0, "{window} 0")
    expect_bytes(edit second, window_of(i))
    first.expect_lines(["back"])
  }
}

// Devices 0 and 1 share a pipe, as do 2 and 3, and so on.
fn open_pipes(port: net.Port, pair_count: Size) -> List<Device> {
  var devices = connect_all(port, 2 * pair_count)
  for i, device in devices { device.send(taps_line([i / 2], 24)) }
  for edit device in devices {
    device.expect_lines(["heard"])
    word = device.read_after("word ")
    device.send("confirm {word} keep\n")
  }

  for edit device in devices {
    device.expect_lines(["confirmed"])
    device.key = device.read_after("open ")
  }

  devices
}

fn resume(port: net.Port, key: Str, count: Int, progress: Str) -> Device {
  var device = connect(port)
  device.key = key
  device.send("resume {key} {count}\n")
  device.expect_lines(["resumed {progress}"])
  device
}

fn exchange_windows(edit devices: [Device], first_seed: Int) {
  for i in 0..devices.size {
    send_window(devices[i], first_seed + i)
    expect_bytes(edit devices[i ^ 1], window_of(first_seed + i))
  }
}

fn finish(edit pair: [Device]) {
  for device in pair { device.send("done\n") }
  for edit device in pair { device.expect_lines(["done", "bye finished"]) }
}

fn window_of(seed: Int) -> List<u8> {
  var rng = random.new(seed)
  rng.bytes(window)
}

fn send_window(device: Device, seed: Int) {
  for chunk in window_of(seed).chunks(chunk_size) { device.send(send_command(chunk)) }
}

fn expect_bytes(edit device: Device, expected: [u8]) {
  var received = List<u8>()
  while received.size < expected.size {
    size = device.read_after("data ").to_int() else panic("a chunk has no size")
    if size > chunk_size { panic("a chunk is too large") }
    received.extend(device.connection.read_exact(size))
  }

  if received != expected { panic("a document was changed") }
}
