// What a device and the relay say to each other, and how it's spelled. README.md describes it.
import ./rhythm { TapTime }

pub const max_line_size = 2048  // This has room for a whole rhythm of the longest timestamps.

pub type Command = taps(List<TapTime>)

pub type Message = waiting | bye(Ending)

// Why the relay is closing a connection.
pub table Ending    | label: Str {
  bad_command       | "bad-command"
  taps_out_of_order | "taps-out-of-order"
  too_many_taps     | "too-many-taps"
  expired           | "expired"
  busy              | "busy"
  shutting_down     | "shutting-down"
}

pub fn parse_command(line: [u8]) -> Command? {
  words = (try line.utf8()).words().list()
  match words {
    ["taps", _, ..] => :taps(try parse_times(words[1..]))
    else => none
  }
}

fn parse_times(words: [Str]) -> List<TapTime>? {
  var times = List<TapTime>()
  for word in words { times.push(try TapTime.of(try word.to_int())) }
  times
}

pub fn encode(message: Message) -> List<u8> {
  match message {
    :waiting => line("waiting")
    :bye(ending) => line("bye {ending.label}")
  }
}

fn line(text: Str) -> List<u8> { concat([text, "\n"]) }

expect parse_command("taps -5 0 250") == :taps([-5, 0, 250])
expect parse_command("taps 9007199254740992") == :taps([1 << 53])
expect parse_command(each("", "taps", "taps 1.5", "taps 9007199254740993", "tap 1", "\xff")) is none
