import random

fn chunk_of(text: Str) -> Chunk { Frozen.of(copy text.bytes) }

fn Document.held_bytes(self) -> List<u8> { @after(@reported).flat_map(piece => piece.value) }

test "a report lets go of just the bytes that it covers" {
  var document = Document()
  for text in ["hello", "", "world"] { document.add(chunk_of(text)) }
  expect document.report(3) and not document.report(3)
  expect document.report(each(-1, 2, 11)) fails :bad_count
  expect document.held_bytes() == "loworld"
  expect document.report(10) and document.after(10).is_empty()
}

test "bytes that come one at a time are held in a few pieces" {
  var document = Document()
  for _ in 0..20_000 { document.add(chunk_of("x")) }
  expect document.after(0).size == 5
}

type ChunkSize = Int where 0 <= it <= 65_536
type Step = add_small(u8) | add(ChunkSize) | add_largest | report(i16) | report_all_but(i8)

test "a document agrees with a plain list of its bytes" (steps: [Step; 20]) {
  var document = Document(), whole = List<u8>(), reported = 0, rng = random.new(1)
  for step in steps {
    (size, count): (Int, Int) = match step {
      :add_small(n) => (n, reported)
      :add(n) => (n, reported)
      :add_largest => (65_536, reported)
      :report(n) => (0, reported + n)
      :report_all_but(n) => (0, whole.size - n)
    }

    chunk = Frozen.of(rng.bytes(size))
    if whole.size + size - reported > 262_144 {
      expect document.add(chunk) fails :too_far_ahead
    } else {
      document.add(chunk)
      whole.extend(chunk.value)
    }

    if reported <= count <= whole.size {
      expect document.report(count) == (count > reported)
      reported = count
    } else {
      expect document.report(count) fails :bad_count
    }

    expect (document.sent, document.reported) == (whole.size, reported)
    expect document.held_bytes() == whole[reported..]
    expect document.after(reported).all(piece => 1 <= piece.size <= 65_536)
  }
}
