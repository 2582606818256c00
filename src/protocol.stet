// What a device and the relay say to each other, and how it's spelled. README.md describes it.
import ./rhythm { TapTime }
import ./words { Word }

const max_line_size = 2048  // This has room for a whole rhythm of the longest timestamps.
pub const max_chunk_size = 64 << 10

// Bytes that go through a pipe. They're frozen, so that a change to an outbox doesn't copy them.
pub type Chunk = Frozen<List<u8>>

// The secret that stands for one device's place in a kept pipe.
pub type PlaceKey = Text

// Why a device rejected, in its own words. With no control characters, it can't end its line early.
pub type Note = Text where 1 <= it.size <= 200 and not has_control(it)

fn has_control(text: Str) -> Bool {
  text.bytes.any(byte => byte <= 0x1f) or text.chars.any(char => Int(char) is 0x7f..=0x9f)
}

// A kept pipe has receipts, and outlasts a dropped connection.
pub type PipeKind = plain | kept

pub type Command =
  | taps(List<TapTime>)
  | confirm(Word?, PipeKind)  // This is none if it's not a word that the relay ever shows.
  | reject(Note?)
  | send(Chunk)
  | done
  | got(Int)
  | resume(PlaceKey, Int)

pub type Message =
  | heard
  | alone
  | more
  | word(Word)
  | withdrawn
  | confirmed
  | wrong_word
  | open
  | open_kept(PlaceKey)
  | data(Chunk)
  | done
  | delivered(Size)
  | away
  | back
  | resumed(Progress)
  | bye(Ending)

// How far a device had got with its own document when it dropped out.
pub data Progress { sent: Size, delivered: Size, is_done: Bool }

// Why the relay is closing a connection.
pub type Ending =
  | bad_command
  | taps_out_of_order
  | too_many_taps
  | not_open
  | bad_count
  | too_far_ahead
  | unknown_key
  | replaced
  | finished
  | rejected(Note?)
  | partner_left
  | expired
  | busy
  | shutting_down

table label(ending: Ending) -> Str {
  :bad_command       => "bad-command"
  :taps_out_of_order => "taps-out-of-order"
  :too_many_taps     => "too-many-taps"
  :not_open          => "not-open"
  :bad_count         => "bad-count"
  :too_far_ahead     => "too-far-ahead"
  :unknown_key       => "unknown-key"
  :replaced          => "replaced"
  :finished          => "finished"
  :rejected(_)       => "rejected"
  :partner_left      => "partner-left"
  :expired           => "expired"
  :busy              => "busy"
  :shutting_down     => "shutting-down"
}

// Returns the command that the input begins with and its size, or none if it hasn't all arrived.
pub fn next_command(input: [u8]) -> (Command, Size)? fails Ending {
  line_end = input.first_items(max_line_size).find('\n') else {
    if input.size >= max_line_size { fail :bad_command }
    return none
  }

  line_size = line_end + 1
  text = input[..line_end].utf8() else {
    // A word that isn't even UTF-8 is still just a wrong one.
    garbled = input[..line_end].utf8_lossy()
    return (parse_confirm(garbled.words().list()) else fail :bad_command, line_size)
  }

  parts = text.words().list()
  ["send", size_text] =
    parts else return (parse_line(text, parts) else fail :bad_command, line_size)

  size = size_text.parse_digits(10) else fail :bad_command
  if size > max_chunk_size { fail :bad_command }
  end = line_size + Size(size)
  (:send(Frozen.of(copy try input.slice(line_size, end))), end)
}

fn parse_line(text: Str, parts: [Str]) -> Command? {
  match parts {
    ["taps", _, ..] => :taps(try parse_times(parts[1..]))
    ["confirm", ..] => parse_confirm(parts)
    ["reject"] => :reject(none)
    ["reject", _, ..] => :reject(try Note.of(text.trim().trim_prefix("reject").trim()))
    ["done"] => :done
    ["got", count] => :got(try parse_count(count))
    ["resume", key, count] => :resume(key, try parse_count(count))
    else => none
  }
}

fn parse_confirm(parts: [Str]) -> Command? {
  match parts {
    ["confirm", word] => :confirm(words.parse(word), :plain)
    ["confirm", word, "keep"] => :confirm(words.parse(word), :kept)
    else => none
  }
}

fn parse_times(parts: [Str]) -> List<TapTime>? {
  var times = List<TapTime>()
  for part in parts { times.push(try TapTime.of(try part.to_int())) }
  times
}

// A number that doesn't fit in an Int is still a count, and as bad as any other that's too large.
fn parse_count(text: Str) -> Int? {
  text.parse_int() catch problem {
    if problem is :malformed { none } else { Int.max_value() }
  }
}

pub fn encode(message: Message) -> List<u8> {
  // Whatever a note says, it stays inside its goodbye, since only the last byte can end a line.
  claim if message is :bye(:rejected(some(note))) {
    result == "bye rejected ".bytes + note.bytes + "\n".bytes
      and every byte in result[..result.size - 1] { byte >= 32 }
  }

  match message {
    :heard => line("heard")
    :alone => line("alone")
    :more => line("more")
    :word(word) => line("word {words.spell(word)}")
    :withdrawn => line("withdrawn")
    :confirmed => line("confirmed")
    :wrong_word => line("wrong-word")
    :open => line("open")
    :open_kept(key) => line("open {key}")
    :data(chunk) => line("data {chunk.size}") + chunk.value
    :done => line("done")
    :delivered(count) => line("delivered {count}")
    :away => line("away")
    :back => line("back")
    :resumed(Progress { sent, delivered, is_done }) => {
      line("resumed {sent} {delivered}{if is_done { " done" } else { "" }}")
    }
    :bye(:rejected(some(note))) => line("bye rejected {note}")
    :bye(ending) => line("bye {label(ending)}")
  }
}

fn line(text: Str) -> List<u8> { concat([text, "\n"]) }
