fn gaps_of(batches: [List<TapTime>], can_restart: Bool = true) -> List<Gap> {
  var rhythm = Rhythm()
  for times in batches { rhythm.add_taps(times, can_restart) }
  rhythm.gaps
}

fn lengths_of(batches: [List<TapTime>], can_restart: Bool = true) -> List<Int> {
  gaps_of(batches, can_restart).map(gap => gap.ms)
}

test "gaps run on from one batch of taps to the next" {
  expect lengths_of([[-100]]).is_empty()
  expect lengths_of([[-100, 200, 900], [4000, 4250]]) == [300, 700, 3100, 250]
  expect lengths_of([[-(1 << 53), 1 << 53]], can_restart: false) == [1 << 54]
}

test "a tap that bounces counts once" {
  expect lengths_of([[0, 0, 300, 379, 900, 930]]) == [300, 600]
  expect lengths_of([[0, 300, 380, 900]]) == [300, 80, 520]
}

test "a gap is steady if it's about as long as the one before" {
  expect gaps_of([[0, 400, 859, 1378]]).map(gap => gap.is_steady) == [false, true, false]
}

test "time can't run backward, within a batch or between two" {
  expect gaps_of([[0, 500, 499]]) fails :out_of_order
  expect gaps_of([[0, 500], [499]]) fails :out_of_order
}

test "a rhythm has at most 64 taps" {
  full = List.filled_by(64, i => TapTime(i * 100))
  expect gaps_of([full]).size == 63
  expect gaps_of([full, [9000]]) fails :too_many
}

test "a pause of five seconds forgets all the taps before it, and a shorter one forgets none" {
  expect lengths_of([[0, 300], [5299, 5800]]) == [300, 4999, 501]
  expect lengths_of([[0, 300], [5300, 5800]]) == [500]
  expect lengths_of([[0, 300, 5300, 5800, 10_800, 11_000]]) == [200]
  expect lengths_of([[-(1 << 53), 1 << 53]]).is_empty()
}

test "a pause is measured from the previous tap, even if that was a bounce" {
  expect lengths_of([[0, 300, 350, 5349]]) == [300, 5049]
}

test "a rhythm that's forgotten on the same line still has to be in order and within the limit" {
  full = List.filled_by(64, i => TapTime(i * 100))
  expect gaps_of([full + full.map(time => TapTime(time + 11_300))]).size == 63
  expect gaps_of([full + [6400, 20_000]]) fails :too_many
  expect gaps_of([[500, 499, 20_000]]) fails :out_of_order
}
