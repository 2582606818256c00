test "a command is read once its line is whole" {
  expect next_command(each("", "taps 1")) is none
  expect next_command("taps -5 0 250\r\ntaps") == (:taps([-5, 0, 250]), 15)
  expect next_command("confirm amber-otter\n") == (:confirm(14), 20)
}

test "the longest rhythm fits on a line" {
  expect next_command("taps{" -9007199254740992".repeat(64)}\n") is some((:taps(times), _))
    and times.size == 64
}

test "anything else is refused" {
  text = each("", "taps", "taps 1.5", "taps 9007199254740993", "tap 1", "confirm", "confirm yes")
  expect next_command("{text}\n") fails :bad_command
  expect next_command([255, '\n']) fails :bad_command
  expect next_command("taps {"0".repeat(2043)}") fails :bad_command
}

test "no input makes the parser panic, or take more than there is" (number: Int, rest: List<u8>) {
  input = concat([each("", "taps {number}", "taps {number}\n"), rest])
  parsed = next_command(input) catch _ { return }
  if parsed is some((_, size)) { expect 1 <= size <= input.size }
}
