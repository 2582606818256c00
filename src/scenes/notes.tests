// The note that a `reject` can give its partner.
import tasks
import server/scenarios { close, write_bytes, write_bytes_until }
import ../main {
  expect_goodbye, open_pipe, open_pipe_with_keys, receive, send, settle, tap, tap_together,
  with_server,
}
import ../protocol { PipeKind }
import ../tappers { tune }

with scenarios

// ## What arrives

test "only the partner is told why a device rejected" {
  with_server(() => {
    open_pipe("ann", "bob", each(PipeKind.all))
    expect send("ann", "send 5\nhello") == "" and receive("bob") == "data 5\nhello"
    expect_goodbye("bob", "reject too big for this phone\n", "rejected")
    expect_goodbye("ann", "", "rejected too big for this phone")
  })
}

test "a note follows all that the partner was due, even `done`" {
  with_server(() => {
    open_pipe("ann", "bob", each(PipeKind.all))
    expect_goodbye("ann", "send 5\nhellodone\nreject wrong file\n", "rejected")
    expect receive("bob") == "data 5\nhellodone\nbye rejected wrong file\n"
  })
}

test "a note arrives whole, less the white space at its ends" {
  (line, reason) = each(
    ("reject   not  this one \r\n", "rejected not  this one"),
    ("reject   \n", "rejected"),
    ("reject {"é".repeat(100)}\n", "rejected {"é".repeat(100)}"),
  )

  with_server(() => {
    open_pipe("ann", "bob", :plain)
    expect_goodbye("ann", line, "rejected")
    expect_goodbye("bob", "", reason)
  })
}

test "a device that's 262,144 bytes ahead can still send a note" {
  chunk = "x".repeat(65_536)
  with_server(() => {
    open_pipe("ann", "bob", :kept)
    for _ in 0..4 {
      expect send("ann", "send 65536\n{chunk}") == "" and receive("bob") == "data 65536\n{chunk}"
    }

    expect_goodbye("ann", "reject no receipts\n", "rejected")
    expect_goodbye("bob", "", "rejected no receipts")
  })
}

test "a slow receiver gets the note after the whole document" {
  chunk = "x".repeat(4000)
  with_server(() => {
    open_pipe("ann", "bob", each(PipeKind.all))
    for _ in 0..30 { expect send("ann", "send 4000\n{chunk}") == "" }
    expect send("ann", "reject wrong file\n") == ""
    expect receive("bob") == "data 4000\n{chunk}".repeat(30) + "bye rejected wrong file\n"
    expect_goodbye("ann", "", "rejected")
  })
}

test "a note that looks like a command or a message is only a note" {
  note = each("done", "data 5", "send 5", "bye finished", "a\u{2028}done", "a\\ndone")
  with_server(() => {
    open_pipe("ann", "bob", :plain)
    expect_goodbye("ann", "reject {note}\nhello\nsend 2\nhi", "rejected")
    expect_goodbye("bob", "", "rejected {note}")
  })
}

// ## Notes that are refused

test "a note that's too long, has a control or isn't UTF-8 is a bad command" {
  note = each(concat(["é".repeat(100), "x"]), concat(["a\tb"]), concat(["a\rdone"]), [0xff])
  with_server(() => {
    open_pipe("ann", "bob", :plain)
    expect write_bytes("ann", concat(["reject ", note, "\n"]), 100ms).bytes() == "bye bad-command\n"
    expect_goodbye("bob", "", "partner-left")
  })
}

test "a note that's too long is a bad command, even before anyone has confirmed" {
  with_server(() => {
    _ = tap_together("ann", "bob", tune)
    expect_goodbye("ann", "reject {"x".repeat(201)}\n", "bad-command")
    expect_goodbye("bob", "", "partner-left")
  })
}

// ## Who gets it, and from when

test "no note passes until both have confirmed" {
  with_server(() => {
    word = tap_together("ann", "bob", tune)
    confirmer: Text? = each(none, "ann", "bob")
    if confirmer is some(device) { expect send(device, "confirm {word}\n") == "confirmed\n" }
    expect_goodbye("ann", "reject my number is 555 0100\n", "rejected")
    expect_goodbye("bob", "", "rejected")
  })
}

test "a note can follow the second confirmation at once" {
  with_server(() => {
    word = tap_together("ann", "bob", tune)
    expect send("bob", "confirm {word}\n") == "confirmed\n"
    expect send("ann", "confirm {word}\nreject sorry\n") == "confirmed\nopen\nbye rejected\n"
    expect receive("bob") == "open\nbye rejected sorry\n"
  })
}

test "no note reaches a former partner, once their word is withdrawn" {
  with_server(() => {
    _ = tap_together("ann", "bob", tune)
    tap("cat", tune)
    settle()
    expect receive("ann") == "withdrawn\nmore\n" and receive("bob") == "withdrawn\nmore\n"
    expect_goodbye("ann", "reject too many of us\n", "rejected")
    expect receive("bob") == "" and receive("cat") == "more\n"
  })
}

test "a note from a device with no partner goes nowhere" {
  with_server(() => {
    open_pipe("ann", "bob", :plain)
    expect_goodbye("cy", "reject nobody here\n", "rejected")
    expect receive("ann") == "" and receive("bob") == ""
    expect send("ann", "send 5\nhello") == "" and receive("bob") == "data 5\nhello"
  })
}

test "a partner who's away never gets the note" {
  with_server(() => {
    (_, bob) = open_pipe_with_keys("ann", "bob")
    close("bob")
    expect receive("ann") == "away\n"
    expect_goodbye("ann", "reject gave up\n", "rejected")
    expect_goodbye("bob-again", "resume {bob} 0\n", "unknown-key")
  })
}

test "a note goes to the connection that has resumed, and not to the one that it replaced" {
  with_server(() => {
    (_, bob) = open_pipe_with_keys("ann", "bob")
    expect send("ann", "send 5\nhello") == "" and receive("bob") == "data 5\nhello"
    expect send("bob-again", "resume {bob} 0\n") == "resumed 0 0\ndata 5\nhello"
    expect send("ann", "reject wrong file\n") == "away\nback\nbye rejected\n"
    expect_goodbye("bob", "", "replaced")
    expect_goodbye("bob-again", "", "rejected wrong file")
  })
}

test "if four devices reject at once, one of each pair gets its own partner's note" {
  devices = ["ann", "bob", "cat", "dan"]
  with_server(() => {
    open_pipe("ann", "bob", :plain)
    open_pipe("cat", "dan", :kept)
    replies = simulate(only: [], () => tasks.map(devices, device => {
      write_bytes_until(device, "reject from {device}\n", 2s, _ => false).bytes().utf8_lossy()
    }))

    for first in [0, 2] {
      slower = if replies[first] == "bye rejected\n" { first + 1 } else { first }
      expect replies[slower] == "bye rejected from {devices[slower ^ 1]}\n"
      expect replies[slower ^ 1] == "bye rejected\n"
    }
  })
}
