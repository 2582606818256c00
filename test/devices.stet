// The built relay and its devices, for the scripts that are written in Stet.
import exec
import net
import random
import settings
import server/listener { Connection }

pub const chunk_size = 64 << 10

pub type Relay { server: exec.Child, pub readonly port: net.Port }

pub fn start_relay() -> Relay {
  program = Env.get("PROGRAM") else panic("PROGRAM isn't set")
  port = settings.port("PORT") else panic("PORT isn't set")
  command = exec.any_program(program, ["--listen", "127.0.0.1:{port}"])
  :started(server) = exec.start(command, exec.Start { output: :pipe, error: :inherit })
    else panic("the server didn't start")
  if Exec.stream(server, :output)?.next() is none { panic("the server didn't start") }
  Relay { server, port }
}

pub fn Relay.stop(self) {
  if exec.stop(@server, :term, 10s) is not :exited(0) { panic("the server didn't stop cleanly") }
}

pub data Device {
  socket: net.Conn,
  connection: Connection,  // This reads from the socket.
  key: Text = "",          // This is set in a kept pipe.
}

pub fn connect(port: net.Port) -> Device {
  socket = net.connect("127.0.0.1", port)
  connection = listener.wrap_outgoing(socket.id(), 60s)
  Device { socket, connection }
}

// Returns once the relay has answered them all. It takes in about one connection a millisecond, so
// without that wait, a device's taps could settle before its partner's had been read.
pub fn connect_all(port: net.Port, count: Size) -> List<Device> {
  var devices = List.filled_by(count, _ => connect(port))
  for device in devices { device.send("confirm amber-otter\n") }
  for edit device in devices { device.expect_lines(["wrong-word"]) }
  devices
}

// Draws a rhythm from each seed, with a pause between them that starts over. Devices tap together
// if their last seeds are the same, whatever their clocks read.
pub fn taps_line(seeds: [Int], tap_count: Int, clock: Int = 0) -> Text {
  var time = clock, line = "taps"
  for seed in seeds {
    var rng = random.new(seed)
    for _ in 0..tap_count {
      time += rng.between(150, 900)
      line.add(" {time}")
    }

    time += 5000
  }

  "{line}\n"
}

pub fn send_command(chunk: [u8]) -> List<u8> { concat(["send {chunk.size}\n", chunk]) }

pub fn Device.send(self, bytes: [u8]) { @socket.add(bytes) }

pub fn Device.read_line(edit self) -> Text { @connection.read_line(300).utf8_lossy() }

// Expects the next line to begin with the prefix, and returns the rest of it.
pub fn Device.read_after(edit self, prefix: Str) -> Text {
  line = @read_line()
  line.strip_prefix(prefix) else panic("expected {prefix}, but got {line}")
}

pub fn Device.expect_lines(edit self, lines: [Str]) {
  for expected in lines {
    line = @read_line()
    if line != expected { panic("expected {expected}, but got {line}") }
  }
}
