// Rhythms for the tests, and simulated people who tap them.
import random { Rng }
import ./rhythm { Rhythm, TapTime }

// Two irregular rhythms that have nothing in common, and more taps to follow the first.
pub const tune: List<TapTime> = [0, 220, 900, 1250, 2100, 2290, 2800, 3090, 3850, 4270, 4450, 5080]

pub const other_tune: List<TapTime> = [
  0, 900, 1680, 1840, 2090, 2490, 3370, 3930, 4080, 4410, 5300, 5500,
]

pub const encore: List<TapTime> = [9000, 9700, 9950, 10_500, 10_680, 11_500, 11_850]

// This keeps every pause, as for a device that holds a word.
pub fn rhythm_of(times: [TapTime]) -> Rhythm {
  var rhythm = Rhythm()
  rhythm.add_taps(times, can_restart: false) catch problem {
    panic("a test's taps were refused: {problem}")
  }

  rhythm
}

pub fn shifted(times: [TapTime], offset: Int) -> List<TapTime> {
  times.map(time => TapTime(time + offset))
}

// Makes up a rhythm whose gaps are from 150 to 900 ms.
pub fn improvise(edit rng: Rng, tap_count: Size) -> List<TapTime> {
  var times = List<TapTime>(), time = 0
  for _ in 0..tap_count {
    times.push(time)
    time += rng.between(150, 900)
  }

  times
}

// The same, but no gap is within 60 ms of the one before it.
pub fn improvise_without_a_beat(edit rng: Rng, tap_count: Size) -> List<TapTime> {
  var times = List<TapTime>(), time = 0, gap = 0
  while times.size < tap_count {
    next_gap = rng.between(150, 900)
    if (next_gap - gap).abs() < 60 { continue }
    times.push(time)
    gap = next_gap
    time += gap
  }

  times
}

// A tap is missed, or another follows it after this many milliseconds.
pub type Slip = missed | doubled(u8)

pub fn with_slip(times: [TapTime], at: Size, slip: Slip) -> List<TapTime> {
  match slip {
    :missed => times[..at] + times[at + 1..]
    :doubled(delay) => (times + [TapTime(times[at] + delay)]).sorted()
  }
}

// Returns what a device records as its owner taps along. Its clock starts anywhere and runs up to
// 1% fast or slow, each tap is about 20 ms off, and one in 25 is missed and another doubled.
pub fn tap_along(edit rng: Rng, times: [TapTime]) -> List<TapTime> {
  offset = rng.between(-1_000_000_000, 1_000_000_000)
  per_mille = rng.between(990, 1010)
  var recorded = List<TapTime>()
  for time in times {
    if rng.chance(0.04) { continue }
    jitter = (20.0 * rng.normal()).to_int() else panic("a normal number is finite")
    tap = offset + time * per_mille / 1000 + jitter
    recorded.push(tap)
    if rng.chance(0.04) { recorded.push(tap + rng.between(10, 140)) }
  }

  recorded.sorted()
}
