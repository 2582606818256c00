// A proof that one missed or doubled tap costs at most 80 points, in any rhythm. Nothing here runs.
import ./alignment { best_ending_at, best_points, full_points }
import ./rhythm { Gap, Rhythm, TapTime, are_gaps_between, counted }

// Whether `original` has no bounces, and `slipped` is the same but for a tap that's missing at this
// position, or an extra one there. The extra one may come at any time.
pub spec fn is_one_slip(slipped: Rhythm, original: Rhythm, at: Int) -> Bool {
  are_spaced(original.taps())
    and (lacks_one(slipped.taps(), original.taps(), at)
      or lacks_one(original.taps(), slipped.taps(), at))
}

spec fn are_spaced(taps: [TapTime]) -> Bool {
  every i in 1..taps.size { taps[i] - taps[i - 1] >= 80 }
}

spec fn lacks_one(fewer: [TapTime], taps: [TapTime], at: Int) -> Bool {
  0 <= at < taps.size and fewer == taps.without(at)
}

pub proof fn one_slip_costs_little(slipped: Rhythm, original: Rhythm, at: Int) {
  require is_one_slip(slipped, original, at)
  claim best_points(original.gaps, slipped.gaps) >= full_points(original.gaps) - 80

  (a, b, taps, times) = (original.gaps, slipped.gaps, original.taps(), slipped.taps())
  spaced_taps_count([], taps)
  if lacks_one(times, taps, at) {
    spaced_taps_count([], times)
    missed_tap(a, b, taps, times, at)
  } else if at > 0 and times[at] - times[at - 1] < 80 {
    // The extra tap is a bounce.
    tap_bounces(times, at)
    same_start(a, b, taps, taps, a.size)
    alignment.best_is_highest(a, b, a.size, a.size)
  } else if at + 1 < times.size and times[at + 1] - times[at] < 80 {
    // The true tap that follows it is taken for a bounce.
    tap_bounces(times, at + 1)
    early_tap(a, b, taps, times.without(at + 1), at)
  } else {
    spaced_taps_count([], times)
    extra_tap(a, b, taps, times, at)
  }
}

// ## Which taps count

proof fn spaced_taps_count(earlier: [TapTime], taps: [TapTime]) {
  require are_spaced(counted(earlier) + taps)
  claim counted(earlier + taps) == counted(earlier) + taps

  if not taps.is_empty() { spaced_taps_count(earlier, taps[..taps.size - 1]) }
}

proof fn tap_bounces(times: [TapTime], at: Int) {
  require 0 < at < times.size, times[at] - times[at - 1] < 80, are_spaced(times.without(at))
  claim counted(times) == times.without(at)

  // All the taps before the bounce count, and so do all those after it.
  spaced_taps_count([], times[..at])
  spaced_taps_count(times[..at + 1], times[at + 1..])
}

// ## An alignment for each kind of slip
// In each, `a` is the gaps between `a_taps`, and `b` is those between `b_taps`.

spec fn are_spaced_by(gaps: [Gap], taps: [TapTime]) -> Bool {
  are_gaps_between(gaps, taps) and every gap in gaps { gap.ms >= 80 }
}

proof fn missed_tap(a: [Gap], b: [Gap], a_taps: [TapTime], b_taps: [TapTime], at: Int) {
  require are_spaced_by(a, a_taps), are_spaced_by(b, b_taps), lacks_one(b_taps, a_taps, at)
  claim best_points(a, b) >= full_points(a) - 80

  same_start(a, b, a_taps, b_taps, max(at - 1, 0))
  if at == a.size {
    alignment.best_is_highest(a, b, b.size, b.size)
  } else {
    // The two gaps beside it lose their points, and one that spans both costs 5.
    prove best_ending_at(a, b, at + 1, at) >= full_points(a[..at + 1]) - 55
    same_end(a, b, a_taps, b_taps, at + 1, at)
  }
}

proof fn extra_tap(a: [Gap], b: [Gap], a_taps: [TapTime], b_taps: [TapTime], at: Int) {
  require are_spaced_by(a, a_taps), are_spaced_by(b, b_taps), lacks_one(a_taps, b_taps, at)
  claim best_points(a, b) >= full_points(a) - 55

  same_start(a, b, a_taps, b_taps, max(at - 1, 0))
  if at == b.size {
    alignment.best_is_highest(a, b, a.size, a.size)
  } else {
    // The gap that it splits still lines up, at the price of a stray tap.
    prove best_ending_at(a, b, at, at + 1) >= full_points(a[..at]) - 30
    same_end(a, b, a_taps, b_taps, at, at + 1)
  }
}

proof fn early_tap(a: [Gap], b: [Gap], a_taps: [TapTime], b_taps: [TapTime], at: Int) {
  require are_spaced_by(a, a_taps), are_spaced_by(b, b_taps), 0 <= at < a_taps.size
  require b_taps.size == a_taps.size, 0 <= a_taps[at] - b_taps[at] < 80
  require every i in 0..a_taps.size { i == at or b_taps[i] == a_taps[i] }
  claim best_points(a, b) >= full_points(a) - 75

  same_start(a, b, a_taps, b_taps, max(at - 1, 0))
  if at == a.size {
    alignment.best_is_highest(a, b, at, at)
  } else {
    // The two gaps beside it are off by under 80 ms, so at worst they earn nothing.
    prove best_ending_at(a, b, at + 1, at + 1) >= full_points(a[..at + 1]) - 50
    same_end(a, b, a_taps, b_taps, at + 1, at + 1)
  }
}

// The `n` gaps before the slip earn all their points.
proof fn same_start(a: [Gap], b: [Gap], a_taps: [TapTime], b_taps: [TapTime], n: Int) {
  require are_spaced_by(a, a_taps), are_spaced_by(b, b_taps), 0 <= n <= min(a.size, b.size)
  require n == 0 or every i in 0..=n { a_taps[i] == b_taps[i] }
  claim best_ending_at(a, b, n, n) >= full_points(a[..n])
}

// So do those after it, except that the slip may make the first of them look steady.
proof fn same_end(a: [Gap], b: [Gap], a_taps: [TapTime], b_taps: [TapTime], i: Int, j: Int) {
  require are_spaced_by(a, a_taps), are_spaced_by(b, b_taps), alignment.can_meet(a, b, i, j)
  require a.size - i == b.size - j,
    every k in i..a_taps.size { i == a.size or a_taps[k] == b_taps[k - i + j] }
  claim best_points(a, b) >= best_ending_at(a, b, i, j) + full_points(a[i..]) - 25

  alignment.best_is_highest(a, b, a.size, b.size)
  if i < a.size {
    alignment.common_gaps_earn_all(a, b, i + 1, j + 1, a.size - i - 1)
  }
}
