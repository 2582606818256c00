// How alike two rhythms are.
//
// The two are aligned tap by tap, and each pair of gaps that lines up earns or loses points. Ten
// points are meant to be about one bit of evidence that the owners were tapping together.
import ./alignment { best_ending_at, best_points, can_end, can_meet }
import ./rhythm { Gap, Rhythm }

const exact_points = 25       // for two gaps of the same length
const stray_tap_points = -30  // for a tap that only one device has
const worst_error_ms = 135    // Gaps that are further apart than this lose no more.
const drift_divisor = 100     // Gaps may differ by 1% of their sum at no cost.
const max_slip = 6            // how many taps one device may be ahead of the other

// This is lower than any alignment's points, and stays so when more are added to it.
const unreachable = -1_000_000

// Returns the points of the best alignment. It runs until either rhythm ends, and the rest of the
// other is ignored, since one device's latest taps may still be on their way.
pub fn score(a: Rhythm, b: Rhythm) -> Int {
  claim result == best_points(a.gaps, b.gaps)

  best_alignment(a.gaps, b.gaps)
}

// Shifting all of one device's timestamps by the same amount never changes its score.
pub proof fn shift_keeps_score(shifted: Rhythm, original: Rhythm, offset: Int, other: Rhythm) {
  require rhythm.is_shift_of(shifted, original, offset)
  claim score(shifted, other) == score(original, other)
  claim score(other, shifted) == score(other, original)

  rhythm.shift_keeps_gaps(shifted, original, offset)
}

// For one of a's taps, a Row has the most points for an alignment that ends there, on each of b's
// taps that's within `max_slip` of it. The first and last slots are padding.
type Row = [Int; 2 * max_slip + 3]

const empty_row: Row = [unreachable; 2 * max_slip + 3]

fn best_alignment(a: [Gap], b: [Gap]) -> Int {
  proved require a.size < 64 and b.size < 64
  claim result == best_points(a, b)

  var one_back = empty_row, two_back = empty_row, best = unreachable
  for i in 0..=a.size {
    invariant is_row(one_back, a, b, i - 1, 64) and is_row(two_back, a, b, i - 2, 64)
    invariant is_best_before(best, a, b, i, 0)

    var row = empty_row
    for j in max(i - max_slip, 0)..min(i + max_slip, b.size) + 1 {
      invariant is_row(row, a, b, i, j)
      invariant is_best_before(best, a, b, i, j)

      slot = j - i + max_slip + 1
      var points = (i + j) * stray_tap_points  // One device missed the other's first taps.
      if i >= 1 and j >= 1 {
        (a_gap, b_gap) = (a[i - 1], b[j - 1])
        points = one_back[slot] + points_in_step(a_gap, b_gap)
        if i >= 2 {
          points = max(points, two_back[slot + 1] + points_split(b_gap, a[i - 2], a_gap))
        }

        if j >= 2 {
          points = max(points, one_back[slot - 1] + points_split(a_gap, b[j - 2], b_gap))
        }
      }

      row[slot] = points
      if i == a.size or j == b.size {
        proof alignment.best_is_highest(a, b, i, j)
        best = max(best, points)
      }
    }

    two_back = one_back
    one_back = row
  }

  proof alignment.best_is_at_most(a, b, best)
  best
}

// Strangers can keep the same steady beat by chance, so it can lose points but never earns any.
fn points_in_step(a: Gap, b: Gap) -> Int {
  points = closeness(a.ms, b.ms)
  if a.is_steady or b.is_steady { min(points, 0) } else { points }
}

// One device's gap against two of the other's: the first missed a tap, or the second added one.
fn points_split(whole: Gap, first: Gap, second: Gap) -> Int {
  closeness(whole.ms, first.ms + second.ms) + stray_tap_points
}

fn closeness(a_ms: Int, b_ms: Int) -> Int {
  claim result == alignment.likeness(a_ms, b_ms)

  error_ms = (a_ms - b_ms).abs() - (a_ms + b_ms) / drift_divisor
  proof table_is_right(error_ms.clamp(0, worst_error_ms))
  points_by_error[error_ms.clamp(0, worst_error_ms)]
}

// This falls from 25 through 0 at 84 ms to -40, as the logarithm of a bell curve does.
const points_by_error = List.filled_by(worst_error_ms + 1, ms => exact_points - ms * ms / 280)

// ## The proof

// Whether the row for a's tap `i` is right for b's first `done` taps, and unreachable elsewhere.
spec fn is_row(row: Row, a: [Gap], b: [Gap], i: Int, done: Int) -> Bool {
  every slot in 0..row.size {
    j = i + slot - max_slip - 1
    row[slot]
      == if j < done and can_meet(a, b, i, j) { best_ending_at(a, b, i, j) } else { unreachable }
  }
}

// Whether `best` covers every alignment that ends before (i, j), and overstates nothing.
spec fn is_best_before(best: Int, a: [Gap], b: [Gap], i: Int, j: Int) -> Bool {
  (best == unreachable or best <= best_points(a, b)) and every x in 0..=a.size {
    every y in 0..=b.size {
      if (x < i or x == i and y < j) and can_end(a, b, x, y) { best_ending_at(a, b, x, y) <= best }
    }
  }
}

proof fn table_is_right(ms: Int) {
  require 0 <= ms <= worst_error_ms
  claim points_by_error[ms] == alignment.points_for_error(ms)
}
