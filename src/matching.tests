import random { Rng }
import ./device { Device }
import ./rhythm { TapTime }
import ./tappers { encore, improvise, other_tune, rhythm_of, shifted, tap_along, tune }

// Each device's id is its position in the list.
fn devices_with(all_times: [List<TapTime>]) -> Devices {
  var devices = Devices()
  for id, times in all_times { devices.put(id, Device { rhythm: rhythm_of(times) }) }
  devices
}

fn clear_partner(devices: Devices, id: DeviceId) -> DeviceId? {
  best = try closest(devices, id)
  if is_clear_match(devices, id, best) { best } else { none }
}

test "two devices with the same rhythm match, and a third with another doesn't" {
  devices = devices_with([tune, other_tune, shifted(tune, 77_000)])
  expect [0, 1, 2].map(id => clear_partner(devices, id)) == [2, none, 0]
  expect closest(devices, 1) is none
}

test "a device doesn't match itself" { expect not is_clear_match(devices_with([tune]), 0, 0) }

test "it takes six good taps to match" {
  expect is_too_plain(rhythm_of(tune[..5])) and not is_too_plain(rhythm_of(tune[..6]))
  expect not is_clear_match(devices_with([copy tune[..5], copy tune[..5]]), 0, 1)
  expect is_clear_match(devices_with([copy tune[..6], copy tune[..6]]), 0, 1)
}

test "nobody wins a tie" {
  expect clear_partner(devices_with([tune, tune, tune]), each(0..3)) is none
}

test "a lead of two good gaps is clear, and a lead of one isn't" {
  expect is_clear_match(devices_with([tune, tune, copy tune[..10]]), 0, 1)
  expect not is_clear_match(devices_with([tune, tune, copy tune[..11]]), 0, 1)
}

test "a device's best match isn't enough, if that one has a better" {
  devices = devices_with([tune + encore, tune + encore, tune])
  expect clear_partner(devices, 0) == 1
  expect not is_clear_match(devices, 2, each(0, 1))
}

// Devices 0 and 1 tap together, as do 2 and 3, and so on.
fn crowd(edit rng: Rng, pair_count: Size, tap_count: Size) -> Devices {
  var all_times = List<List<TapTime>>()
  for _ in 0..pair_count {
    times = improvise(edit rng, tap_count)
    for _ in 0..2 { all_times.push(tap_along(edit rng, times)) }
  }

  devices_with(all_times)
}

test "in a crowd of sloppy tappers, most find their partner and nobody gets a stranger" {
  (tap_count, min_matched) = each((12, 100), (20, 170), (32, 190))
  var rng = random.new(each(1..=3))
  devices = crowd(edit rng, 100, tap_count)
  var matched = 0
  for id in 0..200 {
    partner = clear_partner(devices, id) else continue
    expect partner == id ^ 1
    matched += 1
  }

  expect matched >= min_matched
}
