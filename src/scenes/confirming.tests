// Confirming or rejecting a word, and which kind of pipe then opens.
import tasks
import server/scenarios { close, wait, write_bytes, write_bytes_until }
import ../main {
  confirm_line, expect_goodbye, expect_key, open_pipe, receive, send, tap, tap_together, taps_line,
  with_server,
}
import ../protocol { PipeKind }
import ../tappers { encore, other_tune, shifted, tune }

with scenarios

// ## Opening a pipe

test "the pipe opens when the second person confirms" {
  with_server(() => {
    word = tap_together("ann", "bob", tune)
    for _ in 0..2 { expect send("ann", "confirm {word}\n") == "confirmed\n" }
    expect receive("bob") == ""
    expect send("bob", "confirm {word}\n") == "confirmed\nopen\n"
    expect receive("ann") == "open\n"

    // They're no longer waiting, so their rhythm is free for others.
    _ = tap_together("cat", "dan", tune)
    expect receive("ann") == ""
  })
}

// With `only: []` there are no faults, and just the order of the server's tasks changes.
test "four devices that act at once end up in the right two pipes" {
  with_server(() => {
    outcomes = simulate(only: [], () => tasks.map_index(4, i => {
      device = "device-{i}"
      tap(device, shifted(if i < 2 { tune } else { other_tune }, i * 1000))
      line = write_bytes(device, "", 5s).bytes().utf8_lossy()
      replies = write_bytes_until(device, line.replace("word", "confirm"), 5s, reply => {
        reply.bytes().ends_with("open\n")
      })

      expect replies.bytes() == "confirmed\nopen\n"
      line
    }))

    expect outcomes[0] == outcomes[1] and outcomes[2] == outcomes[3] and outcomes[0] != outcomes[2]
  })
}

test "a rival who arrives just before the last confirmation voids both confirmations" {
  with_server(() => {
    first_word = tap_together("ann", "bob", tune)
    expect send("ann", "confirm {first_word}\n") == "confirmed\n"
    tap("eve", tune)
    expect send("bob", "confirm {first_word}\n") == "confirmed\nwithdrawn\nmore\n"
    expect receive("ann") == "withdrawn\nmore\n"

    word = tap_together("ann", "bob", encore)
    expect send("ann", "confirm {first_word}\n") == "wrong-word\n"
    expect send("bob", "confirm {word}\n") == "confirmed\n"
    expect send("ann", "confirm {word}\n") == "confirmed\nopen\n"
  })
}

test "no data passes until both have confirmed" {
  confirmer = each("", "ann", "bob")
  with_server(() => {
    expect_goodbye("eve", "send 2\nhi", "not-open")
    word = tap_together("ann", "bob", tune)
    if confirmer != "" { expect send(confirmer, "confirm {word}\n") == "confirmed\n" }
    expect_goodbye("ann", each("send 2\nhi", "done\n"), "not-open")
    expect_goodbye("bob", "", "partner-left")
  })
}

test "asking for a kept pipe passes no data until both have confirmed" {
  with_server(() => {
    word = tap_together("ann", "bob", tune)
    expect send("ann", "confirm {word} keep\n") == "confirmed\n"
    expect_goodbye("ann", "send 2\nhi", "not-open")
    expect_goodbye("bob", "", "partner-left")
  })
}

test "taps that cross with the pipe's opening are ignored" {
  with_server(() => {
    open_pipe("ann", "bob", :plain)
    expect send("ann", taps_line(encore)) == ""
    wait(2m)
    expect send("ann", "send 2\nhi") == "" and receive("bob") == "data 2\nhi"
  })
}

// ## Wrong words

test "nobody can confirm another pair's word" {
  with_server(() => {
    word = tap_together("ann", "bob", tune)
    other_word = tap_together("cat", "dan", other_tune)
    expect send("ann", "confirm {word}\n") == "confirmed\n"
    for device in ["cat", "eve"] { expect send(device, "confirm {word}\n") == "wrong-word\n" }
    expect send("bob", "confirm {other_word}\n") == "wrong-word\n"
    expect receive("ann") == ""
  })
}

test "a misspelt word changes nothing, but a `confirm` with no word is refused" {
  with_server(() => {
    word = tap_together("ann", "bob", tune)
    short = word.first_bytes(word.size - 1)
    for wrong in [short, "{short} keep", word.upper_ascii()] {
      expect send("ann", "confirm {wrong}\n") == "wrong-word\n" and receive("bob") == ""
    }

    expect send("ann", "confirm {word}\n") == "confirmed\n"
    expect send("bob", "confirm {word}\n") == "confirmed\nopen\n"
    expect receive("ann") == "open\n"
    expect_goodbye("cy", "confirm\n", "bad-command")
  })
}

// Any part of the word, or all of it, is replaced by any text.
test "any word but the one shown is a wrong word, and each device stands as it did" (
  start: u8,
  length: u8,
  typed: Text,
  kind: PipeKind,
  has_confirmed: Bool,
) {
  with_server(() => {
    word = tap_together("ann", "bob", tune)
    (before, rest) = (word.first_bytes(start % 16), word[min(Int(start % 16), word.size)..])
    wrong =
      before + typed.words().list().join("").first_bytes(1000) + rest[min(length, rest.size)..]
    if wrong == word or wrong == "" { return }

    if has_confirmed { expect send("ann", "confirm {word}\n") == "confirmed\n" }
    expect send("ann", confirm_line(wrong, kind)) == "wrong-word\n"
    expect send("bob", "confirm {word} keep\n")
      == if has_confirmed { "confirmed\nopen\n" } else { "confirmed\n" }
  })
}

// ## Giving up

test "either person can reject the word, even after confirming it" {
  (rejecter, other) = each(("ann", "bob"), ("bob", "ann"))
  with_server(() => {
    word = tap_together("ann", "bob", tune)
    expect send("ann", "confirm {word}\n") == "confirmed\n"
    expect_goodbye(rejecter, "reject\n", "rejected")
    expect_goodbye(other, "", "rejected")
  })
}

test "a device that has a word is told when its partner leaves" {
  with_server(() => {
    _ = tap_together("ann", "bob", tune)
    close("bob")
    expect_goodbye("ann", "", "partner-left")
  })
}

// ## Asking for a kept pipe

test "a pipe is kept only if each device's latest confirmation asks for that" {
  (first, latest, bobs) = (each("", " keep"), each("", " keep"), each("", " keep"))
  with_server(() => {
    word = tap_together("ann", "bob", tune)
    for wish in [first, latest] {
      expect send("ann", "confirm {word}{wish}\n") == "confirmed\n"
    }

    other_word = if word == "amber-otter" { "calm-otter" } else { "amber-otter" }
    expect send("ann", "confirm {other_word}{first}\n") == "wrong-word\n"

    reply = send("bob", "confirm {word}{bobs}\n")
    if latest == " keep" and bobs == " keep" {
      expect expect_key(receive("ann")) != expect_key(reply.trim_prefix("confirmed\n"))
    } else {
      expect reply == "confirmed\nopen\n" and receive("ann") == "open\n"
    }
  })
}

test "a plain pipe stays plain, though both then confirm its word with `keep`" {
  with_server(() => {
    word = tap_together("ann", "bob", tune)
    expect send("ann", "confirm {word}\n") == "confirmed\n"
    expect send("bob", "confirm {word}\n") == "confirmed\nopen\n"
    expect receive("ann") == "open\n"
    for device in ["ann", "bob"] {
      expect send(device, "confirm {word} keep\n") == "wrong-word\n"
    }

    expect send("ann", "send 5\nhello") == "" and receive("bob") == "data 5\nhello"
    close("bob")
    expect_goodbye("ann", "", "partner-left")
  })
}
