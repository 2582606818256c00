// Runs the built relay at its largest sizes: a full crowd, a large document in each direction at
// once, and the longest notes. slow/crowd.sh runs this with the longest rhythms too. Tests of
// behavior and races are in src/scenes.
import net
import random
import tasks
import ./devices { Device, chunk_size, connect_all, send_command, start_relay, taps_line }

const pair_count = 500
const chunk_count = 2048

fn main() {
  tap_count = (Env.get("TAP_COUNT") else "32").to_int() else panic("TAP_COUNT isn't a number")
  relay = start_relay()

  // Devices 0 and 1 tap together, as do 2 and 3, and so on.
  var devices = connect_all(relay.port, 2 * pair_count)
  sockets = devices.map(device => device.socket.id())  // One task writes while another reads.

  extra = net.connect("127.0.0.1", relay.port)
  extra.add("taps 0\n")
  if (extra.next() else []) != "bye busy\n" { panic("a full relay took another device") }

  for i in 0..2 { devices[i].send(taps_from(i, tap_count)) }
  pair_everyone(edit devices[..2])

  // The first pipe has to stay lively while the rest of the crowd is being judged.
  for i in 2..devices.size { devices[i].send(taps_from(i, tap_count)) }
  _ = tasks.sleep(1.5s)
  start = Clock.monotonic()
  exchange_greetings(edit devices[..2])
  if Clock.monotonic() - start > 2s { panic("the crowd stalled an open pipe") }

  pair_everyone(edit devices[2..])
  exchange_greetings(edit devices)
  _ = tasks.all(
    () => tasks.each(edit devices[..2], (i, device) => expect_document(edit device, i ^ 1)),
    () => send_document(sockets[0], 0),
    () => send_document(sockets[1], 1),
  )

  reject_partway(sockets[2], edit devices[2..4])
  for i in 4..devices.size by 2 { devices[i].send(reject_line(i)) }
  for i in 4..devices.size by 2 {
    devices[i].expect_lines(["bye rejected"])
    devices[i + 1].expect_lines(["bye rejected {note_from(i)}"])
  }

  relay.stop()
}

// Every device makes the same false start first, which would be a rival to all if it were kept.
fn taps_from(device: Int, tap_count: Int) -> Text {
  taps_line([pair_count, device / 2], tap_count, clock: device * 1_000_003)
}

fn pair_everyone(edit devices: [Device]) {
  var words = List<Text>()
  for edit device in devices {
    device.expect_lines(["heard"])
    words.push(device.read_after("word "))
  }

  if words.chunks(2).any(pair => pair[0] != pair[1]) { panic("partners have different words") }
  if Set.of(words).size != words.size / 2 { panic("two pairs have the same word") }

  for i, word in words { devices[i].send("confirm {word}\n") }
  for edit device in devices { device.expect_lines(["confirmed", "open"]) }
}

fn exchange_greetings(edit devices: [Device]) {
  for i in 0..devices.size { devices[i].send("send 4\n{i.zero_pad(3)}\n") }
  for i in 0..devices.size { devices[i].expect_lines(["data 4", (i ^ 1).zero_pad(3)]) }
}

fn send_document(socket: net.ConnId, seed: Int) {
  var rng = random.new(seed)
  for _ in 0..chunk_count { socket.add(send_command(rng.bytes(chunk_size))) }
  socket.add("done\n")
}

fn expect_document(edit device: Device, seed: Int) {
  var rng = random.new(seed)
  for _ in 0..chunk_count {
    device.expect_lines(["data {chunk_size}"])
    chunk = device.connection.read_exact(chunk_size)
    if chunk != rng.bytes(chunk_size) { panic("a chunk was changed") }
  }

  device.expect_lines(["done", "bye finished"])
}

fn note_from(device: Int) -> Text { device.zero_pad(4) + "é".repeat(98) }

// This is the longest note, on the longest line.
fn reject_line(device: Int) -> Text { "reject{" ".repeat(1841)}{note_from(device)}\n" }

// The sender still has chunks on their way when its connection is closed, and has to get the note.
fn reject_partway(socket: net.ConnId, edit pair: [Device]) {
  _ = tasks.cancel_when(
    () => tasks.each(edit pair, (i, device) => {
      if i == 0 {
        device.expect_lines(["bye rejected {note_from(3)}"])
      } else {
        reject_after_first_chunk(edit device)
      }
    }),
    () => {
      send_document(socket, 2) catch _ {}  // The relay may close before this has been canceled.
      _ = tasks.sleep(forever)
    },
  )
}

fn reject_after_first_chunk(edit device: Device) {
  device.expect_lines(["data {chunk_size}"])
  device.send(reject_line(3))
  loop {
    _ = device.connection.read_exact(chunk_size)
    line = device.read_line()
    if line == "bye rejected" { return }
    if line != "data {chunk_size}" { panic("expected data or a goodbye, but got {line}") }
  }
}
