import random { Rng }
import ./rhythm { TapTime }
import ./tappers { encore, improvise, other_tune, rhythm_of, shifted, tap_along, tune }

fn score_of(a: [TapTime], b: [TapTime]) -> Int { score(rhythm_of(a), rhythm_of(b)) }

test "the same rhythm earns 25 points for each gap, and a different one loses points" {
  expect score_of(tune, tune) == 11 * 25
  expect score_of(tune, other_tune) < 0
  expect score_of(tune, each([], [5])) == 0
}

test "a clock may start anywhere, and run 2% fast" {
  expect score_of(tune, shifted(tune, each(1, -(1 << 53), (1 << 53) - 5080))) == 275
  expect score_of(tune + encore, (tune + encore).map(time => TapTime(time * 102 / 100))) == 18 * 25
}

test "a missed tap costs little, wherever it is" {
  var times = copy tune
  _ = times.remove(each(0..tune.size))
  expect score_of(tune, times) >= 195
}

test "a doubled tap costs little, wherever it is" {
  doubled = tune[each(0..tune.size)] + each(0, 40, 79, 80, 120, 170)
  expect score_of(tune, (tune + [doubled]).sorted()) >= 195
}

test "a steady beat earns nothing after its first gap" {
  beat = List.filled_by(64, i => TapTime(i * 400))
  expect score_of(beat, beat) == 25
}

test "taps that one device hasn't sent yet cost nothing, but different ones do" {
  expect score_of(tune + encore, tune) == 275
  expect score_of(tune + encore, tune + shifted(other_tune, 7000)) < 275
}

test "the longest pauses don't overflow" {
  expect score_of([-(1 << 53), 0, 1 << 53], [0, 100, 1 << 53]) <= 0
}

// ## A plain version
// It starts from the times that were sent, and takes nothing from the code or from its claims.

type PlainScorer { a: List<Int>, b: List<Int>, known: Map<(Int, Int), Int?> = Map() }

fn without_bounces(times: [TapTime]) -> List<Int> {
  var taps = List<Int>()
  for time in times {
    if taps.all(tap => time - tap >= 80) { taps.push(time) }
  }

  taps
}

fn keeps_the_beat(taps: [Int], i: Int) -> Bool {
  i > 0 and (taps[i + 1] - 2 * taps[i] + taps[i - 1]).abs() < 60
}

// This tries every alignment from a's tap i and b's tap j on.
fn PlainScorer.points_from(edit self, i: Int, j: Int) -> Int? {
  (a_last, b_last) = (max(@a.size - 1, 0), max(@b.size - 1, 0))
  if (i - j).abs() > 6 or i > a_last or j > b_last { return none }
  if i == a_last or j == b_last { return 0 }
  if @known.get((i, j)) is some(points) { return points }

  var totals = List<Int>()
  for (a_count, b_count) in [(1, 1), (1, 2), (2, 1)] {
    rest = @points_from(i + a_count, j + b_count) else continue
    (a_ms, b_ms) = (@a[i + a_count] - @a[i], @b[j + b_count] - @b[j])
    error_ms = max(max(a_ms, b_ms) - min(a_ms, b_ms) - (a_ms + b_ms) / 100, 0)
    points = max(25 - error_ms.pow(2) / 280, -40)
    totals.push(
      rest
        + if a_count != b_count {
          points - 30
        } else if keeps_the_beat(@a, i) or keeps_the_beat(@b, j) {
          min(points, 0)
        } else {
          points
        }
    )
  }

  @known[(i, j)] = totals.max()
  totals.max()
}

fn plain_score(a: [TapTime], b: [TapTime]) -> Int? {
  var scorer = PlainScorer { a: without_bounces(a), b: without_bounces(b) }, totals = List<Int>()
  for skipped in 0..=6 {
    if scorer.points_from(skipped, 0) is some(points) { totals.push(points - 30 * skipped) }
    if scorer.points_from(0, skipped) is some(points) { totals.push(points - 30 * skipped) }
  }

  totals.max()
}

fn expect_plain_score(a: [TapTime], b: [TapTime]) {
  expect score_of(a, b) == plain_score(a, b)
  expect score_of(b, a) == score_of(a, b)
}

type TapCount = Int where 0 <= it <= 10

test "the score is the best of all alignments, from either side" (
  seed: Int,
  a_count: TapCount,
  b_count: TapCount,
  are_together: Bool,
) {
  var rng = random.new(seed)
  times = improvise(edit rng, 10)
  other_times = if are_together { times } else { improvise(edit rng, 10) }
  a = tap_along(edit rng, times.last_items(a_count))
  expect_plain_score(a, tap_along(edit rng, other_times.first_items(b_count)))
}

// Makes up 64 taps. Many are right at the edge of being a bounce, or of keeping the beat.
fn awkward_taps(edit rng: Rng) -> List<TapTime> {
  var times = List<TapTime>(), time = 0, gap = 300
  for _ in 0..64 {
    times.push(time)
    gap = match rng.below(10) {
      0 => [0, 40, 79, 80, 81][rng.below(5)]
      1 | 2 => (gap + [-60, -59, 0, 59, 60][rng.below(5)]).abs()
      3 => rng.between(1000, 60_000)
      else => rng.between(150, 900)
    }

    time += gap
  }

  times
}

type Missed = Int where 0 <= it <= 9

// Moves each tap by up to `error_ms`, and loses some.
fn fumble(edit rng: Rng, times: [TapTime], error_ms: Int, missed: Missed) -> List<TapTime> {
  var recorded = List<TapTime>()
  for time in times { recorded.push(time + rng.between(-error_ms, error_ms)) }
  for _ in 0..missed { _ = recorded.remove(rng.below(recorded.size)) }
  recorded.sorted()
}

test "the longest rhythms get the best score, despite bounces, steady beats and missed taps" (
  seed: Int,
  a_missed: Missed,
  b_missed: Missed,
) {
  var rng = random.new(seed)
  times = awkward_taps(edit rng)
  a = fumble(edit rng, times, 0, a_missed)
  expect_plain_score(a, fumble(edit rng, times, [0, 20, 90][rng.below(3)], b_missed))
  expect_plain_score(a, awkward_taps(edit rng)[..rng.between(0, 64)])
}

test "a device may miss six taps at the start, but not seven" {
  var rng = random.new(1)
  times = improvise(edit rng, 64)
  for missed in 0..=8 { expect_plain_score(times, times[missed..]) }
  expect score_of(times, times[6..]) >= 120 and score_of(times, times[7..]) < 0
}
