// Receipts in a kept pipe, which let it finish and limit how far ahead a sender gets.
import tasks
import server/listener
import server/scenarios
import ../main {
  expect_chunk, expect_goodbye, open_pipe, open_pipe_of_sockets, receive, send, send_chunk,
  tap_together, with_server,
}
import ../tappers { tune }

with scenarios

test "a receipt is refused outside a kept pipe" {
  with_server(() => {
    expect_goodbye("cat", "got 0\n", "bad-command")
    word = tap_together("ann", "bob", tune)
    expect send("ann", "confirm {word} keep\n") == "confirmed\n"
    expect send("bob", "confirm {word}\n") == "confirmed\nopen\n"
    expect receive("ann") == "open\n"
    expect_goodbye("ann", "got 0\n", "bad-command")
    expect_goodbye("bob", "", "partner-left")
  })
}

test "a kept pipe finishes once every byte has been reported" {
  with_server(() => {
    open_pipe("ann", "bob", :kept)
    expect send("ann", "send 5\nhellodone\n") == ""
    expect send("bob", "done\n") == "data 5\nhellodone\n"
    expect receive("ann") == "done\n"
    expect send("bob", "got 3\ngot 3\n") == "" and receive("ann") == "delivered 3\n"
    expect_goodbye("bob", "got 5\n", "finished")
    expect receive("ann") == "delivered 5\nbye finished\n"
  })
}

test "a kept pipe finishes at the last `done`, if the receipts came first" {
  with_server(() => {
    open_pipe("ann", "bob", :kept)
    expect send("ann", "send 2\nhidone\n") == ""
    expect send("bob", "got 2\nsend 3\nyes") == "data 2\nhidone\n"
    expect send("ann", "got 3\n") == "delivered 2\ndata 3\nyes"
    expect send("bob", "done\n") == "delivered 3\nbye finished\n"
    expect receive("ann") == "done\nbye finished\n"
  })
}

test "a count that goes back, or past what was sent, ends the pipe" {
  with_server(() => {
    open_pipe("ann", "bob", :kept)
    expect send("ann", "send 5\nhello") == ""
    expect send("bob", "got 0\ngot 3\n") == "data 5\nhello"
    expect_goodbye("bob", "got {each("2", "6", "-1", "9".repeat(30))}\n", "bad-count")
    expect receive("ann") == "delivered 3\nbye partner-left\n"
  })
}

test "a device can be 262,144 bytes ahead of the reports, and no more" {
  chunk = "x".repeat(65_536)
  with_server(() => {
    open_pipe("ann", "bob", :kept)
    for _ in 0..4 {
      expect send("ann", "send 65536\n{chunk}") == "" and receive("bob") == "data 65536\n{chunk}"
    }

    expect send("ann", "send 0\n") == "" and receive("bob") == "data 0\n"
    expect_goodbye("ann", "send 1\ny", "too-far-ahead")
    expect_goodbye("bob", "", "partner-left")
  })
}

test "a slow receiver's receipts don't fall behind, though it sends one for each chunk" {
  (chunk, chunk_count) = ("x".repeat(1000), 200)
  with_server(() => {
    sockets = open_pipe_of_sockets(:kept)
    start = Clock.monotonic()
    _ = tasks.all(
      () => {
        for _ in 0..chunk_count { send_chunk(sockets[0], chunk) }
      },
      () => {
        for count in 1..=chunk_count {
          expect_chunk(sockets[1], chunk)
          sockets[1].add("got {count * chunk.size}\n")
          _ = tasks.sleep(100ms)
        }
      },
      () => {
        var ann = listener.wrap_outgoing(sockets[0].id(), 60s)
        for count in 1..=chunk_count {
          expect ann.read_line(100) == "delivered {count * chunk.size}"
          expect Clock.monotonic() - start < 100ms * count + 1s
        }
      },
    )
  })
}
