// Tapping, and the verdict that a device gets on its taps.
import server/scenarios { close, wait, write_bytes }
import ../main {
  expect_goodbye, expect_word, receive, send, settle, tap, tap_together, taps_line, with_server,
}
import ../rhythm { TapTime }
import ../tappers { Slip, encore, other_tune, shifted, tune, with_slip }

with scenarios

// ## Taps and when they're judged

test "taps are acknowledged, and bad input closes the connection" {
  with_server(() => {
    expect send("ann", "taps 0 300\r\ntaps 900\n") == "heard\nheard\n"
    expect_goodbye("ann", "taps 899\n", "taps-out-of-order")
    expect_goodbye("bob", "taps{" 1".repeat(65)}\n", "too-many-taps")
    expect_goodbye("cat", "hello\ntaps 1\n", "bad-command")
    expect_goodbye("dan", "taps {"0".repeat(3000)}\n", "bad-command")
  })
}

test "a device is told that it's alone, once its taps have settled" {
  with_server(() => {
    tap("ann", tune)
    tap("bob", other_tune)
    expect receive("ann") == ""
    settle()
    expect receive("ann") == "alone\n" and receive("bob") == "alone\n"
  })
}

// Ann sends each tap as it happens, this long after the one before. A `tap` takes 100 ms itself.
fn expect_one_verdict_at_the_end(delays: [Duration]) {
  tap("ann", [tune[0]])
  for at, delay in delays {
    wait(delay - 100ms)
    tap("ann", [tune[at + 1]])
  }

  wait(790ms)
  expect receive("ann") == ""
  expect write_bytes("ann", "", 20ms).bytes() == "more\n"
  wait(5s)
  expect receive("ann") == ""
}

test "a device that sends each tap as it happens is judged once, a second after the last" {
  with_server(() => expect_one_verdict_at_the_end([600ms, 600ms, 600ms]))
}

type DelayMs = Int where 100 <= it <= 990

test "a device is judged once, at any pace that leaves under a second between its lines" (
  delays: [DelayMs; 4],
) {
  count = each(0..=4)
  with_server(() => expect_one_verdict_at_the_end(delays[..count].map(ms => Duration.from_ms(ms))))
}

test "half a line doesn't hold up a verdict" {
  with_server(() => {
    expect send("ann", taps_line(tune) + "taps 90") == "heard\n"
    settle()
    expect receive("ann") == "alone\n"
    expect send("ann", "00\n") == "heard\n"
  })
}

// ## `alone` and `more`

test "a short rhythm or a steady beat needs more taps, even if both devices agree" {
  times = each(copy tune[..4], List.filled_by(30, i => TapTime(i * 400)))
  with_server(() => {
    for device in ["ann", "bob"] { tap(device, times) }
    settle()
    expect receive("ann") == "more\n" and receive("bob") == "more\n"
  })
}

test "a device that was alone is asked for more when a doubtful match turns up" {
  with_server(() => {
    tap("ann", tune)
    settle()
    expect receive("ann") == "alone\n"
    tap("bob", shifted(tune[..4], 999) + [TapTime(2999), TapTime(3500), TapTime(3800)])
    settle()
    expect receive("ann") == "more\n" and receive("bob") == "more\n"
  })
}

test "every device that was alone is asked for more when a newcomer resembles it" {
  with_server(() => {
    tap("ann", tune)
    settle()
    expect receive("ann") == "alone\n"
    for device in ["bob", "eve", "fay"] { tap(device, tune + encore) }
    settle()
    for device in ["ann", "bob", "eve", "fay"] { expect receive(device) == "more\n" }
  })
}

test "a device that has left is no longer compared" {
  with_server(() => {
    tap("ann", tune)
    tap("bob", tune)
    close("bob")
    settle()
    expect receive("ann") == "alone\n"
  })
}

// ## Getting a word

test "each pair gets its own word" {
  with_server(() => {
    expect tap_together("ann", "bob", tune) != tap_together("cat", "dan", other_tune)
    expect receive("ann") == ""
  })
}

test "a device that was alone gets a word when its partner turns up" {
  with_server(() => {
    tap("ann", tune)
    wait(59s)
    expect receive("ann") == "alone\n"
    tap("bob", tune)
    wait(1s)
    expect_goodbye("ann", "", "expired")

    expect receive("bob") == "alone\n"
    wait(55s)
    tap("cat", tune)
    settle()
    _ = expect_word("bob", "cat")
    wait(55s)  // The word has given them another minute.
    expect receive("bob") == ""
  })
}

test "a missed or doubled tap doesn't keep two devices from their word" {
  times = with_slip(tune, each(0..tune.size), each(Slip.missed, :doubled(120)))
  with_server(() => {
    tap("ann", tune)
    tap("cat", other_tune)
    tap("bob", shifted(times, -50_000))
    settle()
    _ = expect_word("ann", "bob")
    expect receive("cat") == "alone\n"
  })
}

test "a missed tap in a short rhythm is made up for by more taps" {
  with_server(() => {
    tap("ann", tune[..7])
    tap("bob", with_slip(tune[..7], 3, :missed))
    settle()
    expect receive("ann") == "more\n" and receive("bob") == "more\n"

    for device in ["ann", "bob"] { tap(device, tune[7..9]) }
    settle()
    _ = expect_word("ann", "bob")
  })
}

test "a word stands through more taps that agree, and not through ones that don't" {
  with_server(() => {
    _ = tap_together("ann", "bob", tune[..7])
    tap("ann", tune[7..])
    settle()
    expect receive("ann") == ""

    tap("bob", shifted([3100, 3200, 4900, 5000, 7000, 7100], 1_799_000_000_000))
    settle()
    expect receive("ann") == "withdrawn\nmore\n"
  })
}

// ## Rivals and copycats

// The relay can't tell which of Bob and Eve is the copycat. Ann can, since Bob has no word.
test "a flawless copycat can outscore a partner who missed a tap, but only until they tap again" {
  with_server(() => {
    for device in ["ann", "eve"] { tap(device, tune) }
    tap("bob", with_slip(tune, 4, :missed))
    settle()
    _ = expect_word("ann", "eve")
    expect receive("bob") == "more\n"

    for device in ["ann", "bob"] { tap(device, encore) }
    settle()
    expect receive("eve") == "withdrawn\nmore\n"
    line = receive("bob")
    expect line.starts_with("word ") and receive("ann") == "withdrawn\nmore\n{line}"
  })
}

test "a copycat makes the match doubtful, and more taps shake it off" {
  with_server(() => {
    for device in ["ann", "eve", "bob"] { tap(device, tune) }
    settle()
    for device in ["ann", "eve", "bob"] { expect receive(device) == "more\n" }

    for device in ["ann", "bob"] { tap(device, encore) }
    settle()
    _ = expect_word("ann", "bob")
    expect receive("eve") == ""
  })
}

test "a partner whose extra taps are late isn't handed to the copycat" {
  with_server(() => {
    for device in ["eve", "bob"] { tap(device, tune) }
    tap("ann", tune + encore)
    settle()
    for device in ["ann", "eve", "bob"] { expect receive(device) == "more\n" }
  })
}

test "a rival who turns up late gets the word withdrawn" {
  with_server(() => {
    first_word = tap_together("ann", "eve", tune)
    tap("bob", tune)
    settle()
    for device in ["ann", "eve"] { expect receive(device) == "withdrawn\nmore\n" }
    expect receive("bob") == "more\n"

    for device in ["ann", "bob"] { tap(device, encore) }
    settle()
    expect expect_word("ann", "bob") != first_word
  })
}

test "a rival whose own best match is someone else still gets the word withdrawn" {
  with_server(() => {
    _ = tap_together("ann", "eve", tune)
    _ = tap_together("bob", "fay", tune + encore)
    for device in ["ann", "eve"] { expect receive(device) == "withdrawn\nmore\n" }
  })
}

test "a rival who has too few taps for a match of its own still gets the word withdrawn" {
  with_server(() => {
    _ = tap_together("ann", "eve", tune[..6])
    tap("bob", tune[..5])
    settle()
    for device in ["ann", "eve"] { expect receive(device) == "withdrawn\nmore\n" }
    expect receive("bob") == "more\n"
  })
}
