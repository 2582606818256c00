// Pauses, which begin a new rhythm unless the device holds a word.
import server/scenarios { wait }
import ../main {
  expect_goodbye, expect_word, receive, send, settle, tap, tap_together, with_server,
}
import ../rhythm { TapTime }
import ../tappers { encore, other_tune, shifted, tune, with_slip }

with scenarios

// ## Without a word

test "a device that tapped by itself can start over with its partner" {
  with_server(() => {
    tap("ann", other_tune[..8])
    settle()
    expect receive("ann") == "alone\n"

    tap("ann", shifted(tune, 10_000))
    tap("bob", tune)
    settle()
    _ = expect_word("ann", "bob")
  })
}

test "a false start may be on the same line as the new rhythm" {
  with_server(() => {
    tap("ann", other_tune[..8] + shifted(tune, 10_000))
    tap("bob", tune)
    settle()
    _ = expect_word("ann", "bob")
  })
}

test "two devices can start over after a round that went badly" {
  with_server(() => {
    tap("ann", tune)
    tap("bob", other_tune)
    settle()
    expect receive("ann") == "alone\n" and receive("bob") == "alone\n"

    for device in ["ann", "bob"] { tap(device, shifted(tune, 12_000)) }
    settle()
    _ = expect_word("ann", "bob")
  })
}

type TapCount = Int where 0 <= it <= 12
type Pause = Int where 5000 <= it <= 1_000_000_000

// Has the device tap the start of a song and then pause, once for each try. This returns what its
// clock reads at the end.
fn make_false_starts(device: Str, song: [TapTime], tries: [(TapCount, Pause)]) -> Int {
  var now = 0
  for (count, pause) in tries {
    times = shifted(song[..count], now)
    last = times.last() else continue
    tap(device, times)
    settle()
    expect ["alone\n", "more\n"].has(receive(device))
    now = last + pause
  }

  now
}

test "whatever two people tapped before they both paused, they can then pair" (
  anns_tries: [(TapCount, Pause); 7],
  bobs_tries: [(TapCount, Pause); 2],
) {
  with_server(() => {
    anns_clock = make_false_starts("ann", tune, anns_tries)
    bobs_clock = make_false_starts("bob", other_tune, bobs_tries)
    tap("ann", shifted(encore, anns_clock - encore[0]))
    tap("bob", shifted(encore, bobs_clock - encore[0]))
    settle()
    _ = expect_word("ann", "bob")
  })
}

test "a pause of 4,999 ms forgets nothing, and one of 5,000 ms starts over" {
  pause = each(4999, 5000)
  with_server(() => {
    for device in ["ann", "bob"] { tap(device, tune[..5]) }
    settle()
    expect receive("ann") == "more\n" and receive("bob") == "more\n"

    for device in ["ann", "bob"] { tap(device, shifted([2100, 2400, 3100], pause)) }
    settle()
    if pause == 4999 {
      _ = expect_word("ann", "bob")
    } else {
      expect receive("ann") == "more\n" and receive("bob") == "more\n"
    }
  })
}

test "taps that are slow to arrive don't start over" {
  with_server(() => {
    for device in ["ann", "bob"] { tap(device, tune[..5]) }
    wait(30s)
    expect receive("ann") == "more\n" and receive("bob") == "more\n"

    for device in ["ann", "bob"] { tap(device, tune[5..7]) }
    settle()
    _ = expect_word("ann", "bob")
  })
}

test "the limit of 64 taps is for each rhythm, and taps stay in order across a pause" {
  with_server(() => {
    for device in ["ann", "bob"] { tap(device, List.filled_by(64, i => TapTime(i * 100))) }
    expect_goodbye("bob", "taps 11299\n", "too-many-taps")
    tap("ann", [11_300])
    expect_goodbye("ann", "taps 6400\n", "taps-out-of-order")
  })
}

test "a forgotten rhythm is nobody's rival, but that doesn't by itself pair the others" {
  with_server(() => {
    for device in ["ann", "bob", "cat"] { tap(device, tune) }
    settle()
    for device in ["ann", "bob", "cat"] { expect receive(device) == "more\n" }

    tap("cat", shifted(other_tune, 20_000))
    settle()
    expect receive("cat") == "alone\n" and receive("ann") == "" and receive("bob") == ""

    tap("ann", [5500])
    settle()
    _ = expect_word("ann", "bob")
    expect receive("cat") == ""
  })
}

test "a forgotten rhythm is nobody's match" {
  with_server(() => {
    tap("ann", tune + shifted(other_tune, 20_000))
    tap("bob", tune)
    settle()
    expect receive("ann") == "alone\n" and receive("bob") == "alone\n"
  })
}

test "a missed tap can restart just one device, and the two can then start over again" {
  times = tune + shifted(other_tune, 9500)
  with_server(() => {
    tap("ann", times)
    tap("bob", with_slip(times, tune.size, :missed))
    settle()
    expect receive("ann") == "alone\n" and receive("bob") == "alone\n"

    for device in ["ann", "bob"] { tap(device, shifted(tune, 21_000)) }
    settle()
    _ = expect_word("ann", "bob")
  })
}

// ## While a device holds a word

test "a stray touch while reading the word costs nothing" {
  with_server(() => {
    word = tap_together("ann", "bob", tune)
    tap("ann", [15_000])
    settle()
    expect receive("ann") == "" and receive("bob") == ""
    expect send("ann", "confirm {word}\n") == "confirmed\n"
    expect send("bob", "confirm {word}\n") == "confirmed\nopen\n"
    expect receive("ann") == "open\n"
  })
}

type EnoughTaps = Int where 6 <= it <= 12

test "no pause takes away a word, whether it's mine, my partner's or someone else's" (
  count: EnoughTaps,
  pauses: [Pause; 3],
) {
  toucher = each("ann", "bob", "cat")
  with_server(() => {
    for device in ["ann", "bob"] { tap(device, tune[..count]) }
    tap("cat", tune[..3])
    settle()
    _ = expect_word("ann", "bob")
    expect receive("cat") == "more\n"

    var now = tune[count - 1]
    for pause in pauses {
      now += pause
      tap(toucher, [now])
      settle()
      if toucher == "cat" { expect receive("cat") == "more\n" }
      expect receive("ann") == "" and receive("bob") == ""
    }
  })
}

test "stray touches that disagree do count against a weak match, with or without a pause" {
  delay = each(1000, 10_000)
  with_server(() => {
    for device in ["ann", "bob"] { tap(device, tune[..6]) }
    settle()
    _ = expect_word("ann", "bob")
    tap("ann", [tune[5] + delay])
    tap("bob", [tune[5] + 2 * delay])
    settle()
    for device in ["ann", "bob"] { expect receive(device) == "withdrawn\nmore\n" }
  })
}

test "a pause that came while a device held a word forgets nothing once the word is gone" {
  with_server(() => {
    for device in ["ann", "bob"] { tap(device, tune) }
    settle()
    _ = expect_word("ann", "bob")
    for device in ["ann", "bob"] { tap(device, [15_000]) }
    tap("eve", tune)
    settle()
    for device in ["ann", "bob"] { expect receive(device) == "withdrawn\nmore\n" }

    // These would be too few for a match without the taps before the pause.
    for device in ["ann", "bob"] { tap(device, [15_300, 16_000]) }
    settle()
    _ = expect_word("ann", "bob")
  })
}

test "a 65th tap disconnects a device that holds a word, even after a pause" {
  times = List.filled_by(64, i => TapTime(i / 3 * 1300 + [0, 200, 900][i % 3]))
  with_server(() => {
    _ = tap_together("ann", "bob", times)
    expect_goodbye("ann", "taps 40000\n", "too-many-taps")
    expect_goodbye("bob", "", "partner-left")
  })
}

test "starting over doesn't shake off a copycat's word, so it has to be rejected" {
  with_server(() => {
    for device in ["ann", "eve"] { tap(device, tune) }
    settle()
    _ = expect_word("ann", "eve")

    for device in ["ann", "bob"] { tap(device, shifted(other_tune, 20_000)) }
    settle()
    expect receive("ann") == "" and receive("bob") == "alone\n"

    expect_goodbye("ann", "reject\n", "rejected")
    tap("ann-again", other_tune)
    settle()
    _ = expect_word("ann-again", "bob")
  })
}
