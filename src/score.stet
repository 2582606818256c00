// How alike two rhythms are.
//
// The two are aligned tap by tap, and each pair of gaps that lines up earns or loses points. Ten
// points are meant to be about one bit of evidence that the owners were tapping together.
import ./rhythm { Gap, Rhythm }

const exact_points = 25           // for two gaps of the same length
const worst_points = -40          // for two gaps that have nothing in common
const stray_tap_points = -30      // for a tap that only one device has
const ms_squared_per_point = 280  // So gaps that are 84 ms apart earn nothing.
const drift_divisor = 100         // Gaps may differ by 1% of their sum at no cost.
const max_slip = 6                // how many taps one device may be ahead of the other

// This is lower than any alignment's points, and stays so when more are added to it.
const unreachable = -1_000_000

// Returns the points of the best alignment. It runs until either rhythm ends, and the rest of the
// other is ignored, since one device's latest taps may still be on their way.
pub fn score(a: Rhythm, b: Rhythm) -> Int { best_alignment(a.gaps, b.gaps) }

fn best_alignment(a: [Gap], b: [Gap]) -> Int {
  // Row i and column j has the most points for an alignment that ends with a's tap i on b's tap j.
  width = b.size + 1
  var grid = List.filled((a.size + 1) * width, unreachable), best = unreachable
  for i in 0..=a.size {
    for j in max(i - max_slip, 0)..=min(i + max_slip, b.size) {
      at = i * width + j
      var points = (i + j) * stray_tap_points  // One device missed the other's first taps.
      if i >= 1 and j >= 1 {
        points = grid[at - width - 1] + points_in_step(a[i - 1], b[j - 1])
        if i >= 2 {
          points =
            max(points, grid[at - 2 * width - 1] + points_split(b[j - 1], a[i - 2], a[i - 1]))
        }

        if j >= 2 {
          points = max(points, grid[at - width - 2] + points_split(a[i - 1], b[j - 2], b[j - 1]))
        }
      }

      grid[at] = points
      if i == a.size or j == b.size { best = max(best, points) }
    }
  }

  best
}

// Strangers can keep the same steady beat by chance, so it can lose points but never earns any.
fn points_in_step(a: Gap, b: Gap) -> Int {
  points = closeness(a.ms, b.ms)
  if a.is_steady or b.is_steady { min(points, 0) } else { points }
}

// One device's gap against two of the other's: the first missed a tap, or the second added one.
fn points_split(whole: Gap, first: Gap, second: Gap) -> Int {
  closeness(whole.ms, first.ms + second.ms) + stray_tap_points
}

fn closeness(a_ms: Int, b_ms: Int) -> Int {
  error_ms = max((a_ms - b_ms).abs() - (a_ms + b_ms) / drift_divisor, 0)
  if error_ms > 1000 { return worst_points }  // The square of a long pause could overflow.
  max(exact_points - error_ms * error_ms / ms_squared_per_point, worst_points)
}
