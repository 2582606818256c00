// Passing data through an open pipe.
import clock { FakeRandom }
import tasks
import server/scenarios { close, wait }
import ../main {
  ChunkSize, expect_chunk, expect_goodbye, expect_word, open_pipe, open_pipe_of_sockets, receive,
  send, send_chunk, settle, taps_line, with_server,
}
import ../protocol { PipeKind }
import ../tappers { other_tune, tune }

with scenarios

// ## Documents

test "data goes both ways, and only to the partner" {
  with_server(() => {
    open_pipe("ann", "bob", :plain)
    open_pipe("cat", "dan", :plain)
    expect send("ann", "send 8\nreject\n!send 2\nh") == ""
    expect send("bob", "send 3\nyes") == "data 8\nreject\n!"
    expect send("ann", "idone\n") == "data 3\nyes"
    expect send("bob", "send 6\nthanks") == "data 2\nhidone\n"
    expect_goodbye("bob", "done\n", "finished")
    expect receive("ann") == "data 6\nthanksdone\nbye finished\n"
    expect receive("cat") == "" and receive("dan") == ""
  })
}

test "a burst of chunks gets through at once, wherever its sender's turn ends" {
  count = each(255, 256, 257, 600)
  with_server(() => {
    open_pipe("ann", "bob", :plain)
    expect send("ann", "send 1\nx".repeat(count) + "done\n") == ""
    expect receive("bob") == "data 1\nx".repeat(count) + "done\n"
  })
}

test "no data can follow a device's `done`" {
  with_server(() => {
    open_pipe("ann", "bob", :plain)
    expect_goodbye("ann", "done\nsend 2\nhi", "not-open")
    expect receive("bob") == "done\nbye partner-left\n"
  })
}

test "a document that's cut off doesn't end in `done`" {
  with_server(() => {
    open_pipe("ann", "bob", :plain)
    expect send("ann", "send 2\nhisend 5\nthe") == ""
    close("ann")
    expect receive("bob") == "data 2\nhibye partner-left\n"
  })
}

// ## Slow receivers

test "a slow receiver gets everything in order, even after the sender has gone" {
  chunks = List.filled_by(40, i => "{i.zero_pad(4)}".repeat(1000))
  with_server(() => {
    open_pipe("ann", "bob", :plain)
    for chunk in chunks[..30] { expect send("ann", "send 4000\n{chunk}") == "" }
    open_pipe("cat", "dan", :plain)  // The others aren't held up.
    expect send("bob", "send 4\nwait").size == 30 * 4010
    expect receive("ann") == "data 4\nwait"

    for chunk in chunks { expect send("ann", "send 4000\n{chunk}") == "" }
    expect send("ann", "done\n") == ""
    close("ann")
    wait(5s)
    delivered = chunks.map(chunk => "data 4000\n{chunk}").join("")
    expect receive("bob") == "{delivered}done\nbye partner-left\n"
  })
}

// Ann sends a document as fast as she can. Every 100 ms, Bob reads a chunk and sends some answers.
// This returns the longest that an answer took to reach Ann.
fn slowest_answer(chunk_size: Size, answer_size: Size, answers_per_chunk: Size) -> Duration {
  chunk_count = 100
  sockets = open_pipe_of_sockets(:plain)
  (chunk, answer) = ("x".repeat(chunk_size), "y".repeat(answer_size))
  start = Clock.monotonic()
  (delays, _, _, _) = tasks.all(
    () => List.filled_by(chunk_count * answers_per_chunk, i => {
      expect_chunk(sockets[0], answer)
      Clock.monotonic() - (start + 100ms * (i / answers_per_chunk))
    }),
    () => {
      for _ in 0..chunk_count { send_chunk(sockets[0], chunk) }
    },
    () => {
      for _ in 0..chunk_count {
        expect_chunk(sockets[1], chunk)
        _ = tasks.sleep(100ms)
      }
    },
    () => {
      for i in 0..chunk_count {
        _ = tasks.sleep(start + 100ms * i - Clock.monotonic())
        for _ in 0..answers_per_chunk { send_chunk(sockets[1], answer) }
      }
    },
  )

  delays.max() else panic("Bob sent at least one answer")
}

test "a slow receiver's answers don't wait for the end of the document" {
  (chunk_size, answer_size, count) = each((65_536, 2, 1), (709, 1301, 10), (9353, 1301, 10))
  with_server(() => { expect slowest_answer(chunk_size, answer_size, count) < 1s })
}

test "a receiver that answers each chunk before it reads the next isn't dropped" {
  chunks = List.filled_by(100, i => "{i.zero_pad(4)}".repeat(2500))
  with_server(() => {
    sockets = open_pipe_of_sockets(:plain)
    _ = tasks.all(
      () => {
        for chunk in chunks { send_chunk(sockets[0], chunk) }
      },
      () => {
        for chunk in chunks {
          expect_chunk(sockets[1], chunk)
          _ = tasks.sleep(100ms)
          send_chunk(sockets[1], chunk)
        }
      },
      () => {
        for chunk in chunks { expect_chunk(sockets[0], chunk) }
      },
    )
  })
}

type AnswerSize = Int where 0 <= it <= 1500
type AnswerCount = Int where 1 <= it <= 10

test "a document never holds up what comes back for longer than a few of its chunks take" (
  chunk_size: ChunkSize,
  answer_size: AnswerSize,
  answers_per_chunk: AnswerCount,
) {
  with_server(() => {
    expect slowest_answer(chunk_size, answer_size, answers_per_chunk) < 1s
  })
}

// ## What other devices see

// Ann sends Bob a document, which he doesn't read yet. Meanwhile others wait, pair, use a pipe and
// are refused. This returns every byte that those others are sent, step by step.
fn outsiders_transcript(document: [Text], kind: PipeKind) -> List<Text> {
  var transcript = List<Text>()
  with_server(() => {
    open_pipe("ann", "bob", kind)
    for chunk in document { expect send("ann", "send {chunk.size}\n{chunk}") == "" }

    for device in ["cat", "dan"] { transcript.push(send(device, taps_line(tune))) }
    transcript.push(send("eve", taps_line(other_tune)))
    settle()
    word = expect_word("cat", "dan")
    transcript.push(word)
    for (device, text) in [
      ("eve", "confirm {word}\n"),
      ("cat", "confirm {word}\n"),
      ("dan", "confirm {word}\n"),
      ("cat", "send 2\nhi"),
      ("dan", "send 3\nyesdone\n"),
      ("eve", "send 2\nhi"),
      ("fay", "done\n"),
      ("gus", "hello\n"),
      ("hal", "taps 2 1\n"),
      ("ivy", "taps 1\nreject\n"),
      ("jon", "taps 1\n"),
      ("kim", "resume {"0".repeat(32)} 1\n"),
      ("lee", "got 1\n"),
      ("cat", "done\n"),
      ("dan", ""),
    ] {
      transcript.push(send(device, text))
    }

    delivered = document.map(chunk => "data {chunk.size}\n{chunk}").join("")
    expect receive("bob") == delivered
    wait(2m)
    transcript.push(receive("jon"))
  })

  transcript
}

test "what other devices are sent doesn't depend on a pair's document" {
  documents: List<List<Text>> = [
    ["the price is 400"],
    List.filled(2, "\nreject\nopen\nword amber-otter\n{taps_line(tune)}"),
    List.filled(30, "x".repeat(4000)),  // This fills Bob's outbox.
  ]

  // With the same random numbers, even their word has to be the same.
  (document, kind) = (documents[each(0..documents.size)], each(PipeKind.all))
  with Random = FakeRandom {} {
    transcript = outsiders_transcript(document, kind)
    with Random = FakeRandom {} { expect transcript == outsiders_transcript([], kind) }
  }
}
