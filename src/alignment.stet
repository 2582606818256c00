// What a score means, for the claims. It's README.md's rule with the numbers written out, and it
// shares no code with score.stet, so a slip there fails the proof.
//
// An alignment is a path through pairs (i, j), each of which takes a's tap i and b's tap j to be
// the same tap. Gap i runs from tap i to tap i + 1.
import ./rhythm { Gap }

// The points of the best alignment that runs to the end of either rhythm.
pub spec fn best_points(a: [Gap], b: [Gap]) -> Int {
  opaque
  best_with_lead_up_to(a, b, min(a.size, 6))
}

// The same, of those that end with a at most `lead` taps ahead of b.
spec fn best_with_lead_up_to(a: [Gap], b: [Gap], lead: Int) -> Int {
  decreases lead + 6

  i = min(a.size, b.size + lead)
  points = best_ending_at(a, b, i, i - lead)
  if lead <= -min(b.size, 6) { points } else { max(points, best_with_lead_up_to(a, b, lead - 1)) }
}

// Neither device may be more than six taps ahead of the other.
pub spec fn can_meet(a: [Gap], b: [Gap], i: Int, j: Int) -> Bool {
  0 <= i <= a.size and 0 <= j <= b.size and -6 <= i - j <= 6
}

pub spec fn can_end(a: [Gap], b: [Gap], i: Int, j: Int) -> Bool {
  can_meet(a, b, i, j) and (i == a.size or j == b.size)
}

// The points of the best alignment that gets as far as (i, j).
pub spec fn best_ending_at(a: [Gap], b: [Gap], i: Int, j: Int) -> Int {
  decreases i + j
  claim if can_meet(a, b, i, j) { result >= -40 * (i + j) }

  if not can_meet(a, b, i, j) { return 0 }
  if i == 0 or j == 0 { return -30 * (i + j) }

  var points = best_ending_at(a, b, i - 1, j - 1) + in_step(a[i - 1], b[j - 1])
  if can_meet(a, b, i - 2, j - 1) {
    points = max(points, best_ending_at(a, b, i - 2, j - 1) + split(b[j - 1], a[i - 2], a[i - 1]))
  }

  if can_meet(a, b, i - 1, j - 2) {
    points = max(points, best_ending_at(a, b, i - 1, j - 2) + split(a[i - 1], b[j - 2], b[j - 1]))
  }

  points
}

pub spec fn in_step(a: Gap, b: Gap) -> Int {
  if a.is_steady or b.is_steady { min(likeness(a.ms, b.ms), 0) } else { likeness(a.ms, b.ms) }
}

pub spec fn split(whole: Gap, first: Gap, second: Gap) -> Int {
  likeness(whole.ms, first.ms + second.ms) - 30
}

pub spec fn likeness(a_ms: Int, b_ms: Int) -> Int {
  points_for_error(max(max(a_ms - b_ms, b_ms - a_ms) - (a_ms + b_ms) / 100, 0))
}

pub spec fn points_for_error(ms: Int) -> Int {
  opaque

  claim -40 <= result <= 25
  claim if ms == 0 { result == 25 }
  claim if 0 <= ms <= 84 { result >= 0 }
  claim if ms >= 135 { result == -40 }

  max(25 - ms * ms / 280, -40)
}

// What a perfect copy of these gaps earns.
pub spec fn full_points(gaps: [Gap]) -> Int { 25 * gaps.count(gap => not gap.is_steady) }

// ## Lemmas

// No alignment beats the best.
pub proof fn best_is_highest(a: [Gap], b: [Gap], i: Int, j: Int) {
  require can_end(a, b, i, j)
  claim best_points(a, b) >= best_ending_at(a, b, i, j)

  lead_is_covered(a, b, i, j, min(a.size, 6))
}

proof fn lead_is_covered(a: [Gap], b: [Gap], i: Int, j: Int, lead: Int) {
  require can_end(a, b, i, j), i - j <= lead
  claim best_with_lead_up_to(a, b, lead) >= best_ending_at(a, b, i, j)
  decreases lead + 6

  if i - j < lead { lead_is_covered(a, b, i, j, lead - 1) }
}

// The best is one of the alignments, so a limit on all of those is a limit on it.
pub proof fn best_is_at_most(a: [Gap], b: [Gap], limit: Int) {
  require every i in 0..=a.size {
    every j in 0..=b.size {
      if can_end(a, b, i, j) { best_ending_at(a, b, i, j) <= limit }
    }
  }

  claim best_points(a, b) <= limit

  prove every lead in -min(b.size, 6)..=min(a.size, 6) { best_with_lead_up_to(a, b, lead) <= limit }
}

// Nothing earns more than a perfect copy.
pub proof fn none_beats_a_copy(a: [Gap], b: [Gap]) {
  claim best_points(a, b) <= full_points(a)

  prove every i in 0..=a.size {
    every j in 0..=b.size { best_ending_at(a, b, i, j) <= full_points(a) }
  } by {
    none_beats_a_copy_so_far(a, b, i, j)
  }
}

proof fn none_beats_a_copy_so_far(a: [Gap], b: [Gap], i: Int, j: Int) {
  require 0 <= i <= a.size
  claim best_ending_at(a, b, i, j) <= full_points(a[..i])
  decreases i

  if i >= 1 {
    none_beats_a_copy_so_far(a, b, i - 1, j - 1)
    none_beats_a_copy_so_far(a, b, i - 1, j - 2)
  }

  if i >= 2 { none_beats_a_copy_so_far(a, b, i - 2, j - 1) }
}

// An alignment can go on through `n` gaps that the two have in common, and earns all their points.
pub proof fn common_gaps_earn_all(a: [Gap], b: [Gap], i: Int, j: Int, n: Int) {
  require n >= 0, can_meet(a, b, i, j), can_meet(a, b, i + n, j + n)
  require every k in i..i + n { a[k] == b[k - i + j] and a[k].ms >= 0 }
  claim best_ending_at(a, b, i + n, j + n) >= best_ending_at(a, b, i, j) + full_points(a[i..i + n])
  decreases n

  if n > 0 { common_gaps_earn_all(a, b, i, j, n - 1) }
}

pub proof fn copy_earns_all(a: [Gap]) {
  require every gap in a { gap.ms >= 0 }
  claim best_points(a, a) == full_points(a)

  common_gaps_earn_all(a, a, 0, 0, a.size)
  best_is_highest(a, a, a.size, a.size)
  none_beats_a_copy(a, a)
}

// Two devices agree about their score.
pub proof fn sides_agree(a: [Gap], b: [Gap]) {
  claim best_points(a, b) == best_points(b, a)

  // Neither side's best is below the other's.
  other_side_is_no_lower(a, b)
  other_side_is_no_lower(b, a)
}

proof fn other_side_is_no_lower(a: [Gap], b: [Gap]) {
  claim best_points(a, b) <= best_points(b, a)

  prove every i in 0..=a.size {
    every j in 0..=b.size {
      if can_end(a, b, i, j) { best_ending_at(a, b, i, j) <= best_points(b, a) }
    }
  } by {
    sides_agree_so_far(a, b, i, j)
    best_is_highest(b, a, j, i)
  }

  best_is_at_most(a, b, best_points(b, a))
}

proof fn sides_agree_so_far(a: [Gap], b: [Gap], i: Int, j: Int) {
  claim best_ending_at(a, b, i, j) == best_ending_at(b, a, j, i)
  decreases i + j

  if i >= 1 and j >= 1 {
    sides_agree_so_far(a, b, i - 1, j - 1)
    sides_agree_so_far(a, b, i - 2, j - 1)
    sides_agree_so_far(a, b, i - 1, j - 2)
  }
}
