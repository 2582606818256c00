// The taps that one device has sent since it last started over, and the gaps between them.

pub const max_taps = 64

const max_tap_time = 1 << 53  // JavaScript's numbers are exact up to here.
const bounce_ms = 80          // A tap that follows another sooner than this is a doubled one.
const steady_ms = 60          // Two gaps in a row that differ by less than this are a steady beat.
const restart_ms = 5000       // A tap that follows a pause this long begins a new rhythm.

// A reading of the device's own clock, in milliseconds.
pub type TapTime = Int where -max_tap_time <= it <= max_tap_time

// The time from one tap to the next. It's steady if it's about as long as the gap before it.
pub data Gap { ms: Int, is_steady: Bool }

// The times are private, so other modules can't tell what a device's clock read.
pub type Rhythm { times: List<TapTime> = [], pub readonly gaps: List<Gap> = [] }
  claim @times.size <= 64 and @times.is_sorted() and are_gaps_between(@gaps, counted(@times))
  claim @gaps.size < 64 and every gap in @gaps { gap.ms >= 80 }

pub type TapError = out_of_order | too_many

pub fn Rhythm.new() -> Rhythm { Rhythm {} }

// Adds taps to the end of the rhythm. If it can restart, a long pause forgets all the taps before
// it. Any other pause becomes a gap for good.
pub fn Rhythm.add_taps(edit self, times: [TapTime], can_restart: Bool) fails TapError {
  claim succeeds == can_add(old @times, times, can_restart)
  claim @times == if succeeds { latest(old @times, times, can_restart) } else { old @times }

  var kept = copy @times
  for at, time in times {
    invariant kept == latest(@times, times[..at], can_restart)
    invariant every count in 0..=at { latest(@times, times[..count], can_restart).size <= 64 }

    if can_restart and kept.last() is some(previous) and time - previous >= restart_ms {
      kept.clear()
    }

    kept.push(time)
    if kept.size > max_taps { fail :too_many }
  }

  if not (@times + times).is_sorted() { fail :out_of_order }
  @gaps = gaps_without_bounces(kept)
  @times = kept
}

fn gaps_without_bounces(times: [TapTime]) -> List<Gap> {
  claim are_gaps_between(result, counted(times)) and every gap in result { gap.ms >= 80 }

  var gaps = List<Gap>(), last_counted = times.first() else return []
  for at, time in times {
    invariant last_counted == (counted(times[..at]).last() else times[0])

    ms = time - last_counted
    if ms < bounce_ms { continue }
    is_steady = gaps.last() is some(previous) and (ms - previous.ms).abs() < steady_ms
    gaps.push(Gap { ms, is_steady })
    last_counted = time
  }

  gaps
}

// ## Terms for claims
// The numbers are written out, so that a slip in the constants above fails the proof.

pub spec fn Rhythm.taps(self) -> [TapTime] { @times }

// The rhythm of a device that had these taps, once it has sent some more.
pub spec fn latest(had: [TapTime], sent: [TapTime], can_restart: Bool) -> [TapTime] {
  claim result == (had + sent).last_items(result.size) and result.last() == (had + sent).last()
  claim can_restart or result == had + sent

  time = sent.last() else return had
  earlier = latest(had, sent[..sent.size - 1], can_restart)
  if can_restart and follows_pause(earlier, time) { [time] } else { earlier + [time] }
}

pub spec fn follows_pause(earlier: [TapTime], time: TapTime) -> Bool {
  earlier.last() is some(previous) and time - previous >= 5000
}

// Whether the taps are in order, even across a pause, and no rhythm ever has more than 64.
pub spec fn can_add(had: [TapTime], sent: [TapTime], can_restart: Bool) -> Bool {
  all = had + sent
  (every i in 1..all.size { all[i - 1] <= all[i] })
    and every count in 0..=sent.size { latest(had, sent[..count], can_restart).size <= 64 }
}

// The taps that count. One that comes within 80 ms of the last that counted is a bounce.
pub spec fn counted(times: [TapTime]) -> [TapTime] {
  claim result.size <= times.size and result.is_empty() == times.is_empty()

  time = times.last() else return []
  earlier = counted(times[..times.size - 1])
  if earlier.last() is some(previous) and time - previous < 80 { earlier } else { earlier + [time] }
}

pub spec fn are_gaps_between(gaps: [Gap], taps: [TapTime]) -> Bool {
  gaps.size == max(taps.size - 1, 0) and every i in 0..gaps.size {
    gaps[i].ms == taps[i + 1] - taps[i]
      and gaps[i].is_steady == (i > 0 and -60 < gaps[i].ms - gaps[i - 1].ms < 60)
  }
}

// Whether `shifted` has the same timestamps as `original`, but with `offset` added to each.
pub spec fn is_shift_of(shifted: Rhythm, original: Rhythm, offset: Int) -> Bool {
  are_shifted(shifted.times, original.times, offset)
}

pub spec fn are_shifted(shifted: [TapTime], original: [TapTime], offset: Int) -> Bool {
  shifted.size == original.size
    and every i in 0..original.size { shifted[i] == original[i] + offset }
}

pub proof fn shift_keeps_gaps(shifted: Rhythm, original: Rhythm, offset: Int) {
  require is_shift_of(shifted, original, offset)
  claim shifted.gaps == original.gaps

  shift_keeps_bounces(shifted.times, original.times, offset)
}

proof fn shift_keeps_bounces(shifted: [TapTime], original: [TapTime], offset: Int) {
  require are_shifted(shifted, original, offset)
  claim are_shifted(counted(shifted), counted(original), offset)

  if not original.is_empty() {
    shift_keeps_bounces(shifted[..shifted.size - 1], original[..original.size - 1], offset)
  }
}
