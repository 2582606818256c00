// What one device has sent through a kept pipe, and how much of that its partner has reported. The
// rest is held here, so that it can be sent again.
import ./protocol { Chunk, Ending }

const max_unreported = 256 << 10

// Small chunks are joined up to this size. Each change copies the list of pieces, so that has to
// stay short even if the bytes come one at a time.
const joined_size = 4096

pub type Document {
  pub readonly sent: Size = 0,
  pub readonly reported: Size = 0,
  pieces: List<Chunk> = [],  // the bytes after the first `reported`
}

pub fn Document.new() -> Document { Document {} }

pub fn Document.add(edit self, chunk: Chunk) fails Ending {
  if @sent - @reported + chunk.size > max_unreported { fail :too_far_ahead }

  @sent += chunk.size
  if @pieces.last() is some(last) and last.size + chunk.size <= joined_size {
    @pieces[@pieces.size - 1] = Frozen.of(last.value + chunk.value)
  } else if chunk.size > 0 {
    @pieces.push(chunk)
  }
}

// The partner has the first `count` bytes. This returns whether that's more than it had reported.
pub fn Document.report(edit self, count: Int) -> Bool fails Ending {
  if count < @reported or count > @sent { fail :bad_count }
  if count == @reported { return false }

  @pieces = without_first(@pieces, count - @reported)
  @reported = count
  true
}

pub fn Document.unreported(self) -> List<Chunk> { @pieces }

fn without_first(pieces: [Chunk], count: Size) -> List<Chunk> {
  var rest = List<Chunk>(), to_skip = count
  for piece in pieces {
    if to_skip >= piece.size {
      to_skip -= piece.size
    } else {
      rest.push(if to_skip == 0 { piece } else { Frozen.of(copy piece.value[to_skip..]) })
      to_skip = 0
    }
  }

  rest
}
