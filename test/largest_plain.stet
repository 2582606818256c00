// Runs the built relay at its largest sizes: a full crowd, a large document in each direction at
// once, and the longest notes. slow/crowd.sh runs this with the longest rhythms too. Tests of
// behavior and races are in src/scenes.
import exec
import net
import random
import settings
import tasks
import server/listener { Connection }

const pair_count = 500
const chunk_size = 64 << 10
const chunk_count = 2048

fn main() {
  program = Env.get("PROGRAM") else panic("PROGRAM isn't set")
  port = settings.port("PORT") else panic("PORT isn't set")
  tap_count = (Env.get("TAP_COUNT") else "32").to_int() else panic("TAP_COUNT isn't a number")
  command = exec.any_program(program, ["--listen", "127.0.0.1:{port}"])
  :started(server) = exec.start(command, exec.Start { output: :pipe, error: :inherit })
    else panic("the server didn't start")
  if Exec.stream(server, :output)?.next() is none { panic("the server didn't start") }

  // Devices 0 and 1 tap together, as do 2 and 3, and so on.
  var sockets = List<net.Conn>()
  for _ in 0..2 * pair_count { sockets.push(net.connect("127.0.0.1", port)) }
  var devices = sockets.map(socket => listener.wrap_outgoing(socket.id(), 60s))
  wait_until_accepted(edit devices)

  extra = net.connect("127.0.0.1", port)
  extra.add("taps 0\n")
  if (extra.next() else []) != "bye busy\n" { panic("a full relay took another device") }

  for i in 0..2 { devices[i].send(taps_line(i, tap_count)) }
  pair_everyone(edit devices[..2])

  // The first pipe has to stay lively while the rest of the crowd is being judged.
  for i in 2..devices.size { devices[i].send(taps_line(i, tap_count)) }
  _ = tasks.sleep(1.5s)
  start = Clock.monotonic()
  exchange_greetings(edit devices[..2])
  if Clock.monotonic() - start > 2s { panic("the crowd stalled an open pipe") }

  pair_everyone(edit devices[2..])
  exchange_greetings(edit devices)
  _ = tasks.all(
    () => tasks.each(edit devices[..2], (i, device) => expect_document(edit device, i ^ 1)),
    () => send_document(sockets[0], 0),
    () => send_document(sockets[1], 1),
  )

  reject_partway(sockets[2], edit devices[2..4])
  for i in 4..devices.size by 2 { devices[i].send(reject_line(i)) }
  for i in 4..devices.size by 2 {
    expect_line(edit devices[i], "bye rejected")
    expect_line(edit devices[i + 1], "bye rejected {note_from(i)}")
  }

  if exec.stop(server, :term, 10s) is not :exited(0) { panic("the server didn't stop cleanly") }
}

// Every device makes the same false start first, which would be a rival to all if it were kept.
fn taps_line(device: Int, tap_count: Int) -> Text {
  var time = device * 1_000_003, line = "taps"
  for seed in [pair_count, device / 2] {
    var rng = random.new(seed)
    time += 5000
    for _ in 0..tap_count {
      time += rng.between(150, 900)
      line.add(" {time}")
    }
  }

  "{line}\n"
}

fn read_line(edit device: Connection) -> Text { device.read_line(300).utf8_lossy() }

fn expect_line(edit device: Connection, expected: Str) {
  line = read_line(edit device)
  if line != expected { panic("expected {expected}, but got {line}") }
}

// The listener takes in about one connection a millisecond, so without this a device's taps could
// settle before its partner's had been read.
fn wait_until_accepted(edit devices: [Connection]) {
  for edit device in devices { device.send("confirm amber-otter\n") }
  for edit device in devices { expect_line(edit device, "wrong-word") }
}

fn pair_everyone(edit devices: [Connection]) {
  var words = List<Text>()
  for edit device in devices {
    expect_line(edit device, "heard")
    line = read_line(edit device)
    words.push(line.strip_prefix("word ") else panic("expected a word, but got {line}"))
  }

  if words.chunks(2).any(pair => pair[0] != pair[1]) { panic("partners have different words") }
  if Set.of(words).size != words.size / 2 { panic("two pairs have the same word") }

  for i, word in words { devices[i].send("confirm {word}\n") }
  for edit device in devices {
    expect_line(edit device, "confirmed")
    expect_line(edit device, "open")
  }
}

fn exchange_greetings(edit devices: [Connection]) {
  for i in 0..devices.size { devices[i].send("send 4\n{i.zero_pad(3)}\n") }
  for i in 0..devices.size {
    expect_line(edit devices[i], "data 4")
    expect_line(edit devices[i], (i ^ 1).zero_pad(3))
  }
}

fn send_document(socket: net.Conn, seed: Int) {
  var rng = random.new(seed)
  for _ in 0..chunk_count {
    socket.add(concat(["send {chunk_size}\n", rng.bytes(chunk_size)]))
  }

  socket.add("done\n")
}

fn expect_document(edit device: Connection, seed: Int) {
  var rng = random.new(seed)
  for _ in 0..chunk_count {
    expect_line(edit device, "data {chunk_size}")
    if device.read_exact(chunk_size) != rng.bytes(chunk_size) { panic("a chunk was changed") }
  }

  expect_line(edit device, "done")
  expect_line(edit device, "bye finished")
}

fn note_from(device: Int) -> Text { device.zero_pad(4) + "é".repeat(98) }

// This is the longest note, on the longest line.
fn reject_line(device: Int) -> Text { "reject{" ".repeat(1841)}{note_from(device)}\n" }

// The sender still has chunks on their way when its connection is closed, and has to get the note.
fn reject_partway(socket: net.Conn, edit pair: [Connection]) {
  _ = tasks.cancel_when(
    () => tasks.each(edit pair, (i, device) => {
      if i == 0 {
        expect_line(edit device, "bye rejected {note_from(3)}")
      } else {
        reject_after_first_chunk(edit device)
      }
    }),
    () => {
      send_document(socket, 2) catch _ {}  // The relay may close before this has been canceled.
      _ = tasks.sleep(forever)
    },
  )
}

fn reject_after_first_chunk(edit device: Connection) {
  expect_line(edit device, "data {chunk_size}")
  device.send(reject_line(3))
  loop {
    _ = device.read_exact(chunk_size)
    line = read_line(edit device)
    if line == "bye rejected" { return }
    if line != "data {chunk_size}" { panic("expected data or a goodbye, but got {line}") }
  }
}
