// The taps that one device has sent, and the gaps between them.

pub const max_taps = 64

const max_tap_time = 1 << 53  // JavaScript's numbers are exact up to here.
const bounce_ms = 80          // A tap that follows another sooner than this is a doubled one.
const steady_ms = 60          // Two gaps in a row that differ by less than this are a steady beat.

// A reading of the device's own clock, in milliseconds.
pub type TapTime = Int where -max_tap_time <= it <= max_tap_time

// The time from one tap to the next. It's steady if it's about as long as the gap before it.
pub data Gap { ms: Int, is_steady: Bool }

// The times are private, so other modules can't tell what a device's clock read.
pub type Rhythm { times: List<TapTime> = [], pub readonly gaps: List<Gap> = [] }
  claim @gaps == gaps_without_bounces(intervals(@times))

pub type TapError = out_of_order | too_many

pub fn Rhythm.new() -> Rhythm { Rhythm {} }

// Adds taps to the end of the rhythm. The pause before them becomes a gap like any other.
pub fn Rhythm.add_taps(edit self, times: [TapTime]) fails TapError {
  // Every tap is kept as it was sent, and whether it's accepted doesn't depend on the clock's zero.
  claim succeeds == (old @times.size + times.size <= max_taps and (old @times + times).is_sorted())
  claim @times == if succeeds { old @times + times } else { old @times }

  all_times = @times + times
  if all_times.size > max_taps { fail :too_many }
  if not all_times.is_sorted() { fail :out_of_order }
  @gaps = gaps_without_bounces(intervals(all_times))
  @times = all_times
}

fn intervals(times: [TapTime]) -> List<Int> {
  claim result.size == max(times.size - 1, 0)
  claim every i in 0..result.size { result[i] == times[i + 1] - times[i] }

  List.filled_by(max(times.size - 1, 0), i => times[i + 1] - times[i])
}

fn gaps_without_bounces(intervals: [Int]) -> List<Gap> {
  var gaps = List<Gap>(), ms = 0
  for interval in intervals {
    ms += interval
    if ms < bounce_ms { continue }
    is_steady = gaps.last() is some(previous) and (ms - previous.ms).abs() < steady_ms
    gaps.push(Gap { ms, is_steady })
    ms = 0
  }

  gaps
}

// Whether `shifted` has the same timestamps as `original`, but with `offset` added to each.
pub spec fn is_shift_of(shifted: Rhythm, original: Rhythm, offset: Int) -> Bool {
  shifted.times.size == original.times.size
    and every i in 0..original.times.size { shifted.times[i] == original.times[i] + offset }
}

pub proof fn shift_keeps_gaps(shifted: Rhythm, original: Rhythm, offset: Int) {
  require is_shift_of(shifted, original, offset)
  claim shifted.gaps == original.gaps
}
