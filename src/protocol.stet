// What a device and the relay say to each other, and how it's spelled. README.md describes it.
import ./rhythm { TapTime }
import ./words { Word }

const max_line_size = 2048  // This has room for a whole rhythm of the longest timestamps.
pub const max_chunk_size = 64 << 10

// Bytes that go through a pipe. They're frozen, so that a change to an outbox doesn't copy them.
pub type Chunk = Frozen<List<u8>>

// The secret that stands for one device's place in a kept pipe.
pub type PlaceKey = Text

// Why a device rejected, in its own words. With no control characters, it can't end its line early.
pub type Note = Text where 1 <= it.size <= 200 and not has_control(it)

fn has_control(text: Str) -> Bool {
  text.bytes.any(byte => byte <= 0x1f) or text.chars.any(char => Int(char) is 0x7f..=0x9f)
}

// A kept pipe has receipts, and outlasts a dropped connection.
pub type PipeKind = plain | kept

// The word that a `confirm` gives. It's unknown if it's not one that the relay ever shows.
pub type GivenWord = known(Word) | unknown

pub type Command =
  | taps(List<TapTime>)
  | confirm(GivenWord, PipeKind)
  | reject(Note?)
  | send(Chunk)
  | done
  | got(Int)
  | resume(PlaceKey, Int)

pub type Message =
  | heard
  | alone
  | more
  | word(Word)
  | withdrawn
  | confirmed
  | wrong_word
  | open
  | open_kept(PlaceKey)
  | data(Chunk)
  | done
  | delivered(Size)
  | away
  | back
  | resumed(Progress)
  | bye(Ending)

// How far a device had got with its own document when it dropped out.
pub data Progress { sent: Size, delivered: Size, is_done: Bool }

// Why the relay is closing a connection.
pub type Ending =
  | bad_command
  | taps_out_of_order
  | too_many_taps
  | not_open
  | bad_count
  | too_far_ahead
  | unknown_key
  | replaced
  | finished
  | rejected(Note?)
  | partner_left
  | expired
  | busy
  | shutting_down

table label(ending: Ending) -> Str {
  :bad_command       => "bad-command"
  :taps_out_of_order => "taps-out-of-order"
  :too_many_taps     => "too-many-taps"
  :not_open          => "not-open"
  :bad_count         => "bad-count"
  :too_far_ahead     => "too-far-ahead"
  :unknown_key       => "unknown-key"
  :replaced          => "replaced"
  :finished          => "finished"
  :rejected(_)       => "rejected"
  :partner_left      => "partner-left"
  :expired           => "expired"
  :busy              => "busy"
  :shutting_down     => "shutting-down"
}

// Returns the command that the input begins with and its size, or none if it hasn't all arrived.
pub fn next_command(input: [u8]) -> (Command, Size)? fails Ending {
  line = try first_line(input)
  line_size = line.size + 1
  match parse_line(line) else fail :bad_command {
    :command(command) => (command, line_size)
    :chunk_follows(size) => {
      bytes = try input.slice(line_size, line_size + size)
      (:send(Frozen.of(copy bytes)), line_size + size)
    }
  }
}

// Returns the line without its newline, or none if it hasn't all arrived.
fn first_line(input: [u8]) -> [u8]? fails Ending {
  if input.first_items(max_line_size).find('\n') is some(end) { return input[..end] }
  if input.size >= max_line_size { fail :bad_command }
  none
}

type ChunkSize = Int where 0 <= it <= max_chunk_size

// A line is a whole command, unless it's a `send`.
type Line = command(Command) | chunk_follows(ChunkSize)

// A line is read as bytes, and only the parts of it that have to be text are decoded.
fn parse_line(line: [u8]) -> Line? {
  parts = line.words().list()
  match parts {
    ["taps", _, ..] => :command(:taps(try parse_times(parts[1..])))
    ["confirm", word] => :command(:confirm(parse_word(word), :plain))
    ["confirm", word, "keep"] => :command(:confirm(parse_word(word), :kept))
    ["reject"] => :command(:reject(none))
    ["reject", _, ..] => :command(:reject(try parse_note(line)))
    ["send", size] => :chunk_follows(try ChunkSize.of(try size.parse_digits(10)))
    ["done"] => :command(:done)
    ["got", count] => :command(:got(try parse_count(count)))
    ["resume", key, count] => :command(:resume(try key.utf8(), try parse_count(count)))
    else => none
  }
}

fn parse_times(parts: [[u8]]) -> List<TapTime>? {
  var times = List<TapTime>()
  for part in parts { times.push(try TapTime.of(try part.to_int())) }
  times
}

// A word that isn't even UTF-8 is still just a wrong one.
fn parse_word(part: [u8]) -> GivenWord {
  if part.utf8() is some(text) and words.parse(text) is some(word) {
    :known(word)
  } else {
    :unknown
  }
}

fn parse_note(line: [u8]) -> Note? {
  Note.of((try line.utf8()).trim().trim_prefix("reject").trim())
}

// A number that doesn't fit in an Int is still a count, and as bad as any other that's too large.
fn parse_count(part: [u8]) -> Int? {
  (try part.utf8()).parse_int() catch problem {
    if problem is :malformed { none } else { Int.max_value() }
  }
}

pub fn encode(message: Message) -> List<u8> {
  // Whatever a note says, it stays inside its goodbye, since only the last byte can end a line.
  claim if message is :bye(:rejected(some(note))) {
    result == "bye rejected ".bytes + note.bytes + "\n".bytes
      and every byte in result[..result.size - 1] { byte >= 32 }
  }

  match message {
    :heard => line("heard")
    :alone => line("alone")
    :more => line("more")
    :word(word) => line("word {words.spell(word)}")
    :withdrawn => line("withdrawn")
    :confirmed => line("confirmed")
    :wrong_word => line("wrong-word")
    :open => line("open")
    :open_kept(key) => line("open {key}")
    :data(chunk) => line("data {chunk.size}") + chunk.value
    :done => line("done")
    :delivered(count) => line("delivered {count}")
    :away => line("away")
    :back => line("back")
    :resumed(Progress { sent, delivered, is_done }) => {
      line("resumed {sent} {delivered}{if is_done { " done" } else { "" }}")
    }
    :bye(:rejected(some(note))) => line("bye rejected {note}")
    :bye(ending) => line("bye {label(ending)}")
  }
}

fn line(text: Str) -> List<u8> { concat([text, "\n"]) }
