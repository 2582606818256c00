// Dropping out of a kept pipe, and coming back with a key.
import net
import tasks
import server/listener
import server/scenarios { close, wait, write_bytes_until }
import ../main {
  expect_goodbye, open_pipe, open_pipe_with_keys, receive, send, send_chunk, with_server,
}

with scenarios

// ## Keys

test "each device in a kept pipe gets a key of its own" {
  with_server(() => {
    (ann, bob) = open_pipe_with_keys("ann", "bob")
    (cat, dan) = open_pipe_with_keys("cat", "dan")
    expect Set.of([ann, bob, cat, dan]).size == 4
  })
}

// Among 512 random keys, the chance that any place lacks any digit is under one in 10^11.
test "no part of a key is fixed, or follows from another part" {
  var keys = List<Text>()
  with_server(() => {
    for _ in 0..256 {
      (ann, bob) = open_pipe_with_keys("ann", "bob")
      keys += [ann, bob]
      expect_goodbye("ann", "reject\n", "rejected")
      for device in ["ann", "bob"] { close(device) }
    }
  })

  for at in 0..32 {
    expect Set.of(keys.map(key => key[at])).size == 16
    for other in 0..at {
      expect Set.of(keys.map(key => (key[at], key[other]))).size > 128
    }
  }
}

test "a relay that's started again gives new keys" {
  var keys = Set<Text>()
  for _ in 0..2 {
    with_server(() => { keys.add(open_pipe_with_keys("ann", "bob").0) })
  }

  expect keys.size == 2
}

// ## Being away

test "a place is held for two minutes after a drop" {
  with_server(() => {
    open_pipe("ann", "bob", :kept)
    expect send("ann", "send 2\nhisend 5\nthe") == ""
    close("ann")
    expect receive("bob") == "data 2\nhiaway\n"
    wait(119s)
    expect send("bob", "got 2\n" + "send 3\nyes".repeat(10) + "done\n") == ""
    wait(1s)
    expect_goodbye("bob", "", "partner-left")
  })
}

test "each place is held from its own drop" {
  with_server(() => {
    open_pipe("ann", "bob", :kept)
    open_pipe("cat", "dan", :kept)
    close("cat")
    wait(30s)
    close("ann")
    wait(89s)
    expect receive("bob") == "away\n" and receive("dan") == "away\n"
    wait(1s)
    expect receive("bob") == "" and receive("dan") == "bye partner-left\n"
    wait(30s)
    expect_goodbye("bob", "", "partner-left")
  })
}

test "a kept pipe doesn't finish while a device is away" {
  with_server(() => {
    open_pipe("ann", "bob", :kept)
    expect send("ann", "done\n") == ""
    close("ann")
    expect receive("bob") == "done\naway\n"
    expect send("bob", "done\n") == ""
    wait(2m)
    expect_goodbye("bob", "", "partner-left")
  })
}

test "in a kept pipe, a receiver that stops reading is away, and no longer holds up the sender" {
  with_server(() => {
    open_pipe("ann", "bob", :kept)
    for _ in 0..30 { expect send("ann", "send 4000\n{"x".repeat(4000)}") == "" }
    wait(65s)
    expect receive("ann") == "away\n"
    for _ in 0..35 { expect send("ann", "send 4000\n{"x".repeat(4000)}") == "" }
    expect send("ann", "send 2144\n{"x".repeat(2144)}") == ""
    expect_goodbye("ann", "send 1\nx", "too-far-ahead")
  })
}

test "in a kept pipe, a sender that stops partway through a chunk is away after a minute" {
  with_server(() => {
    open_pipe("ann", "bob", :kept)
    expect send("ann", "send 5\nthe") == ""
    wait(61s)
    expect_goodbye("ann", "", "expired")
    expect receive("bob") == "away\n"
  })
}

test "an empty chunk reaches a partner who's connected, but isn't held for one who's away" {
  with_server(() => {
    (_, bob) = open_pipe_with_keys("ann", "bob")
    expect send("ann", "send 0\n") == "" and receive("bob") == "data 0\n"
    close("bob")
    expect receive("ann") == "away\n"
    expect send("ann", "send 0\ndone\n") == ""
    expect send("bob", "resume {bob} 0\n") == "resumed 0 0\ndone\n"
    expect receive("ann") == "back\n"
    expect_goodbye("bob", "done\n", "finished")
    expect receive("ann") == "done\nbye finished\n"
  })
}

test "a device can get 262,144 bytes ahead of a partner who's away" {
  chunks = List.filled_by(4, i => "{i}".repeat(65_536))
  with_server(() => {
    (_, bob) = open_pipe_with_keys("ann", "bob")
    close("bob")
    expect receive("ann") == "away\n"
    for chunk in chunks { expect send("ann", "send 65536\n{chunk}") == "" }
    expect send("bob", "resume {bob} 0\n")
      == "resumed 0 0\n" + chunks.map(chunk => "data 65536\n{chunk}").join("")
    expect receive("ann") == "back\n"

    expect send("bob", "got 1\n") == "" and receive("ann") == "delivered 1\n"
    expect send("ann", "send 1\nx") == "" and receive("bob") == "data 1\nx"
    expect_goodbye("ann", "send 1\ny", "too-far-ahead")
    expect_goodbye("bob", "", "partner-left")
  })
}

test "a refused command ends the pipe for a partner who's away too" {
  with_server(() => {
    (ann, bob) = open_pipe_with_keys("ann", "bob")
    close("bob")
    expect receive("ann") == "away\n"
    command = each("nonsense\n", "resume {ann} 0\n", "resume {bob} 0\n")
    expect_goodbye("ann", command, "bad-command")
    for key in [ann, bob] { expect_goodbye(key, "resume {key} 0\n", "unknown-key") }
  })
}

// ## Coming back

test "a device that resumes is sent the rest of its partner's document" {
  with_server(() => {
    (_, bob) = open_pipe_with_keys("ann", "bob")
    expect send("ann", "send 5\nhello") == ""
    close("bob")
    expect receive("ann") == "away\n"
    expect send("ann", "send 5\nworlddone\n") == ""
    expect send("bob", "resume {bob} 3\n") == "resumed 0 0\ndata 7\nloworlddone\n"
    expect receive("ann") == "back\ndelivered 3\n"
  })
}

test "a device that resumes is told where to send on from, and half a chunk doesn't count" {
  with_server(() => {
    (ann, _) = open_pipe_with_keys("ann", "bob")
    expect send("ann", "send 5\nhellosend 5\nwo") == ""
    close("ann")
    expect receive("bob") == "data 5\nhelloaway\n"
    expect send("bob", "got 5\n") == ""
    expect send("ann", "resume {ann} 0\n") == "resumed 5 5\n"
    expect send("ann", "send 5\nworld") == ""
    expect receive("bob") == "back\ndata 5\nworld"
  })
}

test "a device that's told `expired` partway through a command can resume" {
  partial = each("send 5\nthe", "got")
  with_server(() => {
    (ann, _) = open_pipe_with_keys("ann", "bob")
    expect send("ann", partial) == ""
    wait(61s)
    expect_goodbye("ann", "", "expired")
    expect send("ann-again", "resume {ann} 0\n") == "resumed 0 0\n"
    expect receive("bob") == "away\nback\n"
  })
}

test "both devices can be away, and the pipe finishes when the second is back" {
  with_server(() => {
    (ann, bob) = open_pipe_with_keys("ann", "bob")
    expect send("ann", "send 2\nhidone\n") == ""
    close("ann")
    expect receive("bob") == "data 2\nhidone\naway\n"
    expect send("bob", "got 2\ndone\n") == ""
    close("bob")
    expect send("ann", "resume {ann} 0\n") == "resumed 2 2 done\naway\ndone\n"
    expect send("bob", "resume {bob} 2\n") == "resumed 0 0 done\ndone\nbye finished\n"
    expect receive("ann") == "back\nbye finished\n"
    for key in [ann, bob] { expect_goodbye(key, "resume {key} 0\n", "unknown-key") }
  })
}

test "a key works again after each drop, for two minutes" {
  with_server(() => {
    (ann, bob) = open_pipe_with_keys("ann", "bob")
    for _ in 0..3 {
      close("ann")
      wait(119s)
      expect send("ann", "resume {ann} 0\n") == "resumed 0 0\n"
      expect receive("bob") == "away\nback\n"
    }

    // The first hold to run out ends the pipe for both.
    close("ann")
    wait(1m)
    close("bob")
    wait(61s)
    for key in [ann, bob] { expect_goodbye(key, "resume {key} 0\n", "unknown-key") }
  })
}

// ## Resumes that are refused

test "a resume that's refused changes nothing for the pair" {
  with_server(() => {
    (ann, bob) = open_pipe_with_keys("ann", "bob")
    expect send("ann", "send 5\nhello") == ""
    expect send("bob", "got 3\n") == "data 5\nhello"
    close("bob")
    expect receive("ann") == "delivered 3\naway\n"

    for at, key in ["0".repeat(32), "{bob.first_bytes(31)}", "{bob}0", "nonsense"] {
      expect_goodbye("guesser-{at}", "resume {key} 3\n", "unknown-key")
    }

    for count in [2, 6] {
      expect_goodbye("bob-{count}", "resume {bob} {count}\n", "bad-count")
    }

    expect_goodbye("ann-again", "resume {ann} 1\n", "bad-count")
    expect send("tapper", "taps 0\nresume {bob} 5\n") == "heard\nbye bad-command\n"
    expect send("confirmer", "confirm amber-otter\nresume {bob} 5\n")
      == "wrong-word\nbye bad-command\n"
    expect receive("ann") == ""

    expect_goodbye("ann", "reject\n", "rejected")
    expect_goodbye("bob", "resume {bob} 5\n", "unknown-key")
  })
}

test "a resume is checked for its spelling, then its key, and then its count" {
  zeros = "0".repeat(32)
  with_server(() => {
    (_, bob) = open_pipe_with_keys("ann", "bob")
    expect_goodbye("cat", "resume {zeros} -1\n", "unknown-key")
    expect_goodbye("dan", "resume {zeros} x\n", "bad-command")
    expect_goodbye("eve", concat(["resume ", [0xff], " 0\n"]), "bad-command")
    expect_goodbye("fay", "resume {bob} -1\n", "bad-count")
    expect receive("ann") == "" and receive("bob") == ""
  })
}

// ## Replacing a connection

test "a resume replaces a connection that looks alive, and nothing more from that one counts" {
  late = each("send 3\nold", "done\n", "reject\n", "reject why\n", "got 7\n", "nonsense\n")
  with_server(() => {
    (ann, _) = open_pipe_with_keys("ann", "bob")
    expect send("ann-again", "resume {ann} 0\n") == "resumed 0 0\n"
    expect receive("bob") == "away\nback\n"
    expect_goodbye("ann", late, "replaced")
    close("ann")
    expect send("ann-again", "send 3\nnew") == ""
    wait(3m)
    expect receive("bob") == "data 3\nnew"
  })
}

test "a connection that has stalled can be replaced, and its later drop doesn't count" {
  chunk = "x".repeat(5000)
  with_server(() => {
    (_, bob) = open_pipe_with_keys("ann", "bob")
    for _ in 0..24 { expect send("ann", "send 5000\n{chunk}") == "" }
    expect send("bob-again", "resume {bob} 0\n")
      == "resumed 0 0\n" + "data 5000\n{chunk}".repeat(24)
    wait(4m)
    expect receive("ann") == "away\nback\n" and receive("bob-again") == ""
  })
}

test "of several connections that resume at once, just one is left with the place" {
  with_server(() => {
    (ann, _) = open_pipe_with_keys("ann", "bob")
    replies = simulate(only: [], () => tasks.map_index(3, i => {
      write_bytes_until("ann-{i}", "resume {ann} 0\n", 2s, _ => false).bytes().utf8_lossy()
    }))

    expect replies.count(reply => reply == "resumed 0 0\nbye replaced\n") == 2
    expect receive("bob") == "away\nback\n".repeat(3)
    expect_goodbye("ann", "", "replaced")
    for i in 0..3 { _ = send("ann-{i}", "send 1\n{i}") }
    expect receive("bob") == "data 1\n{replies.find("resumed 0 0\n") else panic("one is left")}"
  })
}

// Passes the document and returns the partner's. Until it has sent all of that, it gives up each
// connection partway through a chunk, and leaves every other one looking alive.
fn exchange_despite_drops(key: Str, document: Str, chunk_size: Size) -> List<u8> {
  var received = List<u8>(), abandoned = List<net.Conn>()
  loop {
    socket = net.connect("127.0.0.1", 8090)
    var device = listener.wrap_outgoing(socket.id(), 60s)
    socket.add("resume {key} {received.size}\n")
    greeting = device.read_line(100).utf8_lossy()
    ["resumed", sent, _] = greeting.words().list() else panic("it was told {greeting}")
    rest = document[sent.to_int() else panic("it was told {greeting}")..]
    if rest.is_empty() {
      socket.add("done\n")
    } else {
      send_chunk(socket, rest.first_bytes(chunk_size))
    }

    // It reads what has come so far, or to the end once it has sent everything.
    while rest.is_empty() or device.buffered_size() > 0 {
      line = device.read_line(100).utf8_lossy()
      if line == "bye finished" { return received }
      if line.strip_prefix("data ") is some(size) {
        received.extend(device.read_exact(size.to_int() else panic("it was told {line}")))
        socket.add("got {received.size}\n")
      }
    }

    socket.add("send 5\nth")
    _ = tasks.sleep(10ms)
    if rest.size / chunk_size % 2 == 0 { abandoned.push(socket) }
  }
}

test "two devices that keep dropping out at the same time still exchange their documents" {
  documents = ["a", "b"].map(name => List.filled_by(1000, i => "{name}{i} ").join(""))
  with_server(() => {
    (ann, bob) = open_pipe_with_keys("ann", "bob")
    (to_ann, to_bob) = simulate(
      only: [],
      () => tasks.all(
        () => exchange_despite_drops(ann, documents[0], 700),
        () => exchange_despite_drops(bob, documents[1], 1100),
      ),
    )

    expect to_ann == documents[1] and to_bob == documents[0]
  })
}
