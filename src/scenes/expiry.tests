// When a device, a word or a pipe runs out of time.
import tasks
import server/listener
import server/scenarios { close, wait }
import ../closing
import ../judge
import ../main {
  expect_goodbye, expect_one_to_expire, open_pipe, open_pipe_with_keys, receive, send, settle, tap,
  tap_together, with_server,
}
import ../relay { Shared }
import ../talk
import ../tappers { tune }

with scenarios

// ## Before the pipe opens

test "a device expires a minute after its last taps" {
  with_server(() => {
    expect receive("silent") == ""
    tap("ann", [0])
    wait(50s)
    expect send("ann", "taps 1\n") == "more\nheard\n"
    wait(58s)
    expect_goodbye("silent", "", "expired")
    expect receive("ann") == "more\n"
    wait(2s)
    expect_goodbye("ann", "", "expired")
  })
}

test "a word that's withdrawn leaves each device a fresh minute" {
  with_server(() => {
    _ = tap_together("ann", "bob", tune)
    wait(50s)
    tap("cy", tune)
    settle()
    for device in ["ann", "bob"] { expect receive(device) == "withdrawn\nmore\n" }
    wait(59s)
    for device in ["ann", "bob"] { expect receive(device) == "" }
    wait(1s)
    for device in ["ann", "bob"] { expect_goodbye(device, "", "expired") }
  })
}

// ## A busy relay

// Work takes no time here, so this stands in for a crowd. It's main, but after the first two
// seconds nobody is judged until `free_at`.
fn with_busy_server(free_at: Duration, scenario: fn()) {
  scenarios.run(() => {
    with Shared = relay.new() {
      _ = listener.serve(
        "127.0.0.1",
        8090,
        talk.options,
        _ => {},
        connection => talk.handle_connection(edit connection),
        closing.send_goodbye,
        background: () => {
          tasks.cancel_when(judge.run, () => { _ = tasks.sleep(2s) })
          _ = tasks.sleep(free_at - 2s)
          judge.run()
        },
      )
    }

    0
  }, scene: scenario)
}

test "two who confirm in time get their pipe, however late the relay judges them" {
  with_busy_server(free_at: 90s, () => {
    word = tap_together("ann", "bob", tune)
    wait(50s)
    for device in ["ann", "bob"] { expect send(device, "confirm {word}\n") == "confirmed\n" }
    wait(40s)
    for device in ["ann", "bob"] { expect receive(device) == "open\n" }
  })
}

type ConfirmMs = Int where 1000 <= it <= 59_000
type LagMs = Int where 2000 <= it <= 900_000

// The times are counted from the word, and the verdict comes `lag` after the second confirmation.
test "whenever two confirm and are judged, they get an answer, and then its full time" (
  times: [ConfirmMs; 2],
  lag: LagMs,
  has_rival: Bool,
) {
  (first, second) = (min(times[0], times[1]), max(times[0], times[1]))
  free_at = 1500ms + Duration.from_ms(second + lag)
  with_busy_server(free_at, () => {
    start = Clock.monotonic()
    word = tap_together("ann", "bob", tune)
    for (device, delay) in [("ann", first), ("bob", second - first)] {
      wait(Duration.from_ms(delay))
      expect send(device, "confirm {word}\n") == "confirmed\n"
    }

    wait(start + free_at - 500ms - Clock.monotonic())
    if has_rival { tap("cy", tune) }
    wait(1s)
    (answer, time) = if has_rival { ("withdrawn\nmore\n", 1m) } else { ("open\n", 10m) }
    for device in ["ann", "bob"] { expect receive(device) == answer }

    wait(time - 2s)
    for device in ["ann", "bob"] { expect receive(device) == "" }
    wait(2s)
    if has_rival {
      for device in ["ann", "bob"] { expect receive(device) == "bye expired\n" }
    } else {
      expect_one_to_expire("ann", "bob")
    }
  })
}

test "if only one confirms, the word runs out a minute after it was shown" (time: ConfirmMs) {
  confirmer = each("ann", "bob")
  with_busy_server(free_at: 5m, () => {
    word = tap_together("ann", "bob", tune)
    wait(Duration.from_ms(time))
    expect send(confirmer, "confirm {word}\n") == "confirmed\n"
    wait(59_200ms - Duration.from_ms(time))
    for device in ["ann", "bob"] { expect receive(device) == "" }
    wait(500ms)
    expect_one_to_expire("ann", "bob")
  })
}

// ## An idle pipe

test "a pipe expires after ten minutes with no data in either direction" {
  with_server(() => {
    open_pipe("ann", "bob", :plain)
    for _ in 0..3 {
      wait(599s)
      expect send("ann", "send 2\nhi") == "" and receive("bob") == "data 2\nhi"
    }

    wait(600s)
    expect_one_to_expire("ann", "bob")
  })
}

test "taps don't keep a pipe from expiring" {
  with_server(() => {
    open_pipe("ann", "bob", :plain)
    wait(590s)
    for device in ["ann", "bob"] { expect send(device, "taps 1\n") == "" }
    wait(11s)
    expect_one_to_expire("ann", "bob")
  })
}

// What a device can say in a pipe that's neither data nor its end.
table Chatter | line: Str               | reply: Str {
  silence     | ""                      | ""
  taps        | "taps 1\n"              | ""
  confirm     | "confirm amber-otter\n" | "wrong-word\n"
}

test "only data puts off a pipe's end, whatever else either device says in its last minute" (
  steps: [(Chatter, Chatter); 3],
) {
  with_server(() => {
    open_pipe("ann", "bob", :plain)
    wait(540s)
    for (from_ann, from_bob) in steps {
      wait(15s)
      expect send("ann", from_ann.line) == from_ann.reply
      expect send("bob", from_bob.line) == from_bob.reply
    }

    wait(16s)
    expect_one_to_expire("ann", "bob")
  })
}

test "receipts don't keep a pipe from expiring" {
  with_server(() => {
    open_pipe("ann", "bob", :kept)
    wait(599s)
    expect send("ann", "send 2\nhi") == ""
    wait(590s)
    expect send("bob", "got 2\n") == "data 2\nhi" and receive("ann") == "delivered 2\n"
    wait(10s)
    expect_one_to_expire("ann", "bob")
  })
}

test "the ten idle minutes run on while a device is away" {
  with_server(() => {
    open_pipe("ann", "bob", :kept)
    wait(9m)
    close("ann")
    wait(59s)
    expect receive("bob") == "away\n"
    wait(1s)
    expect_goodbye("bob", "", "expired")
  })
}

test "a resume starts the ten idle minutes again, for both devices" {
  with_server(() => {
    (ann, _) = open_pipe_with_keys("ann", "bob")
    wait(590s)
    expect send("ann-again", "resume {ann} 0\n") == "resumed 0 0\n"
    wait(598s)
    expect receive("ann-again") == "" and receive("bob") == "away\nback\n"
    wait(2s)
    expect_one_to_expire("ann-again", "bob")
  })
}

test "the idle minutes run out even if both are away, counting from either's data or resume" {
  (activity, is_late) = (each("none", "data", "resume"), each(false, true))
  with_server(() => {
    (ann, bob) = open_pipe_with_keys("ann", "bob")
    if activity != "none" { wait(5m) }
    if activity == "data" { expect send("bob", "send 2\nhi") == "" }
    if activity == "resume" {
      close("bob")
      expect send("bob", "resume {bob} 0\n") == "resumed 0 0\n"
    }

    wait(9m)
    for device in ["ann", "bob"] { close(device) }
    wait(if is_late { 61s } else { 59s })
    reply = send("ann", "resume {ann} 0\n")
    if is_late {
      expect reply == "bye unknown-key\n"
    } else {
      expect reply == "resumed 0 0\naway\n" + if activity == "data" { "data 2\nhi" } else { "" }
    }
  })
}
