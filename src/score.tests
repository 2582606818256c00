import random
import ./rhythm { TapTime }
import ./tappers { encore, improvise, other_tune, rhythm_of, shifted, tap_along, tune }

fn score_of(a: [TapTime], b: [TapTime]) -> Int { score(rhythm_of(a), rhythm_of(b)) }

test "the same rhythm earns 25 points for each gap, and a different one loses points" {
  expect score_of(tune, tune) == 11 * 25
  expect score_of(tune, other_tune) < 0
  expect score_of(tune, each([], [5])) == 0
}

test "a clock may start anywhere, and run 2% fast" {
  expect score_of(tune, shifted(tune, each(1, -(1 << 53), (1 << 53) - 5080))) == 275
  expect score_of(tune + encore, (tune + encore).map(time => TapTime(time * 102 / 100))) == 18 * 25
}

test "a missed tap costs little, wherever it is" {
  var times = copy tune
  _ = times.remove(each(0..tune.size))
  expect score_of(tune, times) >= 195
}

test "a doubled tap costs little, wherever it is" {
  doubled = tune[each(0..tune.size)] + each(0, 40, 79, 80, 120, 170)
  expect score_of(tune, (tune + [doubled]).sorted()) >= 195
}

test "a steady beat earns nothing after its first gap" {
  beat = List.filled_by(64, i => TapTime(i * 400))
  expect score_of(beat, beat) == 25
}

test "taps that one device hasn't sent yet cost nothing, but different ones do" {
  expect score_of(tune + encore, tune) == 275
  expect score_of(tune + encore, tune + shifted(other_tune, 7000)) < 275
}

test "the longest pauses don't overflow" {
  expect score_of([-(1 << 53), 0, 1 << 53], [0, 100, 1 << 53]) <= 0
}

// This tries every alignment from these taps on, one at a time.
fn plain_points_from(a: [Gap], b: [Gap], i: Int, j: Int) -> Int? {
  if (i - j).abs() > 6 or i > a.size or j > b.size { return none }
  if i == a.size or j == b.size { return 0 }
  var totals = List<Int>()
  for (a_count, b_count) in [(1, 1), (1, 2), (2, 1)] {
    rest = plain_points_from(a, b, i + a_count, j + b_count) else continue
    a_ms = a[i..i + a_count].sum(gap => gap.ms)
    b_ms = b[j..j + b_count].sum(gap => gap.ms)
    error_ms = max(max(a_ms, b_ms) - min(a_ms, b_ms) - (a_ms + b_ms) / 100, 0)
    points = max(25 - error_ms.pow(2) / 280, -40)
    totals.push(
      rest
        + if a_count != b_count {
          points - 30
        } else if a[i].is_steady or b[j].is_steady {
          min(points, 0)
        } else {
          points
        }
    )
  }

  totals.max()
}

fn plain_score(a: [Gap], b: [Gap]) -> Int? {
  var totals = List<Int>()
  for skipped in 0..=6 {
    if plain_points_from(a, b, skipped, 0) is some(points) { totals.push(points - 30 * skipped) }
    if plain_points_from(a, b, 0, skipped) is some(points) { totals.push(points - 30 * skipped) }
  }

  totals.max()
}

type TapCount = Int where 0 <= it <= 10

test "the score is the best of all alignments, from either side" (
  seed: Int,
  a_count: TapCount,
  b_count: TapCount,
  are_together: Bool,
) {
  var rng = random.new(seed)
  times = improvise(edit rng, 10)
  other_times = if are_together { times } else { improvise(edit rng, 10) }
  a = rhythm_of(tap_along(edit rng, times.last_items(a_count)))
  b = rhythm_of(tap_along(edit rng, other_times.first_items(b_count)))
  expect score(a, b) == plain_score(a.gaps, b.gaps)
  expect score(b, a) == score(a, b)
}
