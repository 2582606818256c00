test "a command is read once its line is whole" {
  expect next_command(each("", "taps 1")) is none
  expect next_command("taps -5 0 250\r\ntaps") == (:taps([-5, 0, 250]), 15)
  expect next_command("confirm amber-otter\n") == (:confirm(:known(14), :plain), 20)
  expect next_command("confirm amber-otter keep\n") == (:confirm(:known(14), :kept), 25)
}

test "the longest rhythm fits on a line" {
  expect next_command("taps{" -9007199254740992".repeat(64)}\n") is some((:taps(times), _))
    and times.size == 64
}

test "a chunk is read once its bytes are all there, whatever they look like" {
  expect next_command(each("send 5", "send 5\n", "send 5\ndone", "send 65536\n")) is none
  expect next_command("send 5\ndone\ndone\n") == (:send(Frozen.of(copy "done\n".bytes)), 12)
}

test "a chunk that's too large is refused before it arrives" {
  expect next_command("send {each("65537", "-1", "x", "9".repeat(30))}\n") fails :bad_command
}

test "a count is any whole number" {
  expect next_command("got 262144\n") == (:got(262_144), 11)
  expect next_command("got -1\n") == (:got(-1), 7)
  expect next_command("got {"9".repeat(30)}\n") == (:got(Int.max_value()), 35)
  expect next_command(each("got\n", "got x\n", "got 1.5\n", "got 1 2\n")) fails :bad_command
}

test "any word can be confirmed, though only one from the list can be right" {
  word = each(concat(["yes"]), concat(["keep"]), concat(["Amber-otter"]), [0xff])
  expect next_command(concat(["confirm ", word, "\n"]))?.0 == :confirm(:unknown, :plain)
  expect next_command(concat(["confirm ", word, " keep\n"]))?.0 == :confirm(:unknown, :kept)
  expect next_command(concat(["confirm ", word, " ", [0xff], "\n"])) fails :bad_command
}

test "a resume has a key and a count, and any word will do for the key" {
  expect next_command("resume nonsense 3\n") == (:resume("nonsense", 3), 18)
  expect next_command(each("resume\n", "resume 3\n", "resume key x\n")) fails :bad_command
}

fn command_in(line: Str) -> Command? { next_command("{line}\n")?.0 }

test "a note is the rest of the line, less the white space at its ends" {
  (before, after) = (each(" ", "   ", "\t", "\r "), each("", " \r", "\t\u{c}"))
  note = each("x", "not  this one", "reject", "reject reject", "send 5", "\u{a0}x\u{3000}")
  expect command_in("{each("", " ")}reject{before}{note}{after}") == :reject(Note(note))
  expect command_in("reject{before}{after}") == :reject(none)
  expect command_in("reject") == :reject(none)
  expect command_in(each("rejected", "rejectx y")) fails :bad_command
}

test "a note has at most 200 bytes, once it's trimmed" {
  note = each("x".repeat(200), "é".repeat(100), "🙂".repeat(50), "x{" ".repeat(198)}x")
  expect command_in("reject   {note}   ") == :reject(Note(note))
  expect command_in("reject {note}x") fails :bad_command
}

test "a note may have any character but a control" {
  for code in 0..=0x10ffff {
    char = Char.of(u32(code)) else continue
    if char == '\n' { continue }  // That ends the line.
    command = command_in("reject a{char}b") catch _ { none }
    is_allowed = 32 <= code <= 126 or code >= 160
    expect command == if is_allowed { :reject(Note("a{char}b")) } else { none }
  }
}

test "a control that isn't ASCII white space isn't trimmed from a note" {
  control = each("\u{0}", "\u{b}", "\u{1f}", "\u{85}")
  expect command_in("reject {each("{control}", "{control}a", "a{control}")}") fails :bad_command
}

test "a line that's malformed, too long or no command at all is refused" {
  text = each("", "taps", "taps 1.5", "taps 9007199254740993", "tap 1", "confirm")
  expect next_command("{text}\n") fails :bad_command
  expect next_command(
    "confirm {each("amber-otter", "yes")} {each("kept", "keep keep")}\n"
  ) fails :bad_command
  expect next_command([255, '\n']) fails :bad_command
  expect next_command("taps {"0".repeat(2043)}") fails :bad_command
}

test "no input makes the parser panic, or take more than there is" (number: Int, rest: List<u8>) {
  input = concat([each("", "taps {number}", "taps {number}\n", "send {number}\n"), rest])
  parsed = next_command(input) catch _ { return }
  if parsed is some((_, size)) { expect 1 <= size <= input.size }
}
