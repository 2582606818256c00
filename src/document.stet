// What one device has sent through a kept pipe, and how much of that its partner has reported. The
// rest is held here, so that it can be sent again.
import ./protocol { Chunk, Ending }

const max_unreported = 256 << 10

// Small chunks are joined up to this size. Each change copies the list of pieces, so that has to
// stay short even if the bytes come one at a time.
const joined_size = 4096

pub type Document {
  pub readonly sent: Size = 0,
  pub readonly reported: Size = 0,
  pieces: List<Chunk> = [],                                  // the bytes after the first `reported`
  pub readonly whole: ProofOnly<List<u8>> = proof_only([]),  // every byte that has been sent
}
  // The numbers are written out, so that a slip in the constants above fails the proof.
  claim @whole.size == @sent and @reported <= @sent <= @reported + 262_144
  claim joined(@pieces) == @whole[@reported..]

pub fn Document.new() -> Document { Document {} }

pub fn Document.add(edit self, chunk: Chunk) fails Ending {
  claim if old @sent + chunk.size <= old @reported + 262_144 {
    succeeds and @whole == old @whole + chunk.value and @reported == old @reported
  } else {
    fails :too_far_ahead and identical(self, old self)
  }

  if @sent - @reported + chunk.size > max_unreported { fail :too_far_ahead }

  @sent += chunk.size
  @whole = proof_only(@whole + chunk.value)
  if @pieces.last() is some(last) and last.size + chunk.size <= joined_size {
    @pieces[@pieces.size - 1] = Frozen.of(last.value + chunk.value)
  } else if chunk.size > 0 {
    @pieces.push(chunk)
  }
}

// The partner has the first `count` bytes. This returns whether that's more than it had reported.
pub fn Document.report(edit self, count: Int) -> Bool fails Ending {
  claim if old @reported <= count <= old @sent {
    succeeds and result == (count > old @reported) and @reported == count and @whole == old @whole
  } else {
    fails :bad_count and identical(self, old self)
  }

  if count == @reported { return false }

  @pieces = @after(count)
  @reported = count
  true
}

// What a partner who has the first `count` bytes still needs.
pub fn Document.after(self, count: Int) -> List<Chunk> fails Ending {
  claim if @reported <= count <= @sent {
    succeeds and joined(result) == @whole[count..]
  } else {
    fails :bad_count
  }

  if count < @reported or count > @sent { fail :bad_count }
  without_first(@pieces, count - @reported)
}

fn without_first(pieces: [Chunk], count: Size) -> List<Chunk> {
  proved require count <= joined(pieces).size
  claim joined(result) == joined(pieces)[count..]

  var rest = List<Chunk>(), to_skip = count
  for at, piece in pieces {
    invariant to_skip == max(count - joined(pieces[..at]).size, 0)
    invariant joined(rest) == joined(pieces[..at])[count - to_skip..]

    if to_skip >= piece.size {
      to_skip -= piece.size
    } else {
      rest.push(if to_skip == 0 { piece } else { Frozen.of(copy piece.value[to_skip..]) })
      to_skip = 0
    }
  }

  rest
}

pub spec fn joined(chunks: [Chunk]) -> [u8] {
  last = chunks.last() else return []
  joined(chunks[..chunks.size - 1]) + last.value
}
