// These tests run the real main on a simulated network and clock, so a wait takes no time and a
// race can be repeated.
import server/scenarios { checkpoint, send_sigterm, write_bytes }

with scenarios

fn with_server(scenario: fn()) {
  scenarios.run(main, settings: ["--listen", "127.0.0.1:8090"], scenario)
}

// Sends text on the named connection, which stays open, and returns the immediate reply.
fn send(device: Str, text: Str) -> Text { write_bytes(device, text, 100ms).bytes().utf8_lossy() }

fn receive(device: Str) -> Text { send(device, "") }

// Sends text, and expects the relay to give this reason and close the connection.
fn expect_goodbye(device: Str, text: Str, reason: Str) {
  reply = write_bytes(device, text, 100ms)
  expect reply.bytes().utf8_lossy() == "bye {reason}\n"
  expect reply.is_closed()
}

test "taps are acknowledged, and bad input closes the connection" {
  with_server(() => {
    expect send("ann", "taps 0 300\r\ntaps 900\n") == "waiting\nwaiting\n"
    expect_goodbye("ann", "taps 899\n", "taps-out-of-order")
    expect_goodbye("bob", "taps{" 1".repeat(65)}\n", "too-many-taps")
    expect_goodbye("cat", "hello\ntaps 1\n", "bad-command")
    expect_goodbye("dan", "taps {"0".repeat(3000)}\n", "bad-command")
  })
}

test "a shutdown says goodbye to a waiting device, and doesn't wait for it" {
  with_server(() => {
    expect send("ann", "taps 0 300\n") == "waiting\n"
    since = checkpoint()
    send_sigterm()
    expect since.exit_codes() == [0]
    expect checkpoint().at - since.at < 1000
    expect receive("ann") == "bye shutting-down\n"
  })
}
