import random { Rng }
import ./device { Device }
import ./rhythm { TapTime }
import ./tappers {
  Slip, encore, improvise, improvise_without_a_beat, other_tune, rhythm_of, shifted, tap_along,
  tune, with_slip,
}

// Each device's id is its position in the list.
fn devices_with(all_times: [List<TapTime>]) -> Devices {
  var devices = Devices()
  for id, times in all_times { devices.put(id, Device { rhythm: rhythm_of(times) }) }
  devices
}

fn clear_partner(devices: Devices, id: DeviceId) -> DeviceId? {
  best = try closest(devices, id)
  if is_clear_match(devices, id, best) { best } else { none }
}

test "two devices with the same rhythm match, and a third with another doesn't" {
  devices = devices_with([tune, other_tune, shifted(tune, 77_000)])
  expect [0, 1, 2].map(id => clear_partner(devices, id)) == [2, none, 0]
  expect closest(devices, 1) is none
}

test "a device doesn't match itself" { expect not is_clear_match(devices_with([tune]), 0, 0) }

test "it takes six good taps to match" {
  expect is_too_plain(rhythm_of(tune[..5])) and not is_too_plain(rhythm_of(tune[..6]))
  expect not is_clear_match(devices_with([copy tune[..5], copy tune[..5]]), 0, 1)
  expect is_clear_match(devices_with([copy tune[..6], copy tune[..6]]), 0, 1)
}

test "nobody wins a tie" {
  expect clear_partner(devices_with([tune, tune, tune]), each(0..3)) is none
}

test "a lead of two good gaps is clear, and a lead of one isn't" {
  expect is_clear_match(devices_with([tune, tune, copy tune[..10]]), 0, 1)
  expect not is_clear_match(devices_with([tune, tune, copy tune[..11]]), 0, 1)
}

test "a device's best match isn't enough, if that one has a better" {
  devices = devices_with([tune + encore, tune + encore, tune])
  expect clear_partner(devices, 0) == 1
  expect not is_clear_match(devices, 2, each(0, 1))
}

// Devices 0 and 1 tap together, as do 2 and 3, and so on.
fn crowd(edit rng: Rng, pair_count: Size, tap_count: Size) -> Devices {
  var all_times = List<List<TapTime>>()
  for _ in 0..pair_count {
    times = improvise(edit rng, tap_count)
    for _ in 0..2 { all_times.push(tap_along(edit rng, times)) }
  }

  devices_with(all_times)
}

test "in a crowd of sloppy tappers, most find their partner and nobody gets a stranger" {
  (tap_count, min_matched) = each((12, 100), (20, 170), (32, 190))
  var rng = random.new(each(1..=3))
  devices = crowd(edit rng, 100, tap_count)
  var matched = 0
  for id in 0..200 {
    partner = clear_partner(devices, id) else continue
    expect partner == id ^ 1
    matched += 1
  }

  expect matched >= min_matched
}

type EnoughTaps = Int where 9 <= it <= 63

test "any irregular rhythm of nine taps or more matches despite a slip, wherever that is" (
  seed: Int,
  tap_count: EnoughTaps,
  slip: Slip,
  offset: i32,
) {
  var rng = random.new(seed)
  times = improvise_without_a_beat(edit rng, tap_count)
  for at in 0..tap_count {
    devices = devices_with([times, shifted(with_slip(times, at, slip), offset)])
    expect clear_partner(devices, 0) == 1 and clear_partner(devices, 1) == 0
  }
}

test "in a crowd where one of each pair slips, everyone finds their partner" {
  slip = each(Slip.missed, :doubled(40), :doubled(80), :doubled(140))
  var rng = random.new(1), all_times = List<List<TapTime>>()
  for pair in 0..48 {
    times = improvise_without_a_beat(edit rng, 12)
    all_times += [times, shifted(with_slip(times, pair % 12, slip), pair * 1000)]
  }

  devices = devices_with(all_times)
  for id in 0..96 { expect clear_partner(devices, id) == id ^ 1 }
}
