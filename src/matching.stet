// Decides which devices belong together.
import ./device { DeviceId, Devices }
import ./rhythm { Rhythm }
import ./score { score }

const min_score = 120    // Two strangers reach this about once in 10,000 tries.
const clear_margin = 50  // This is worth two or three taps that only the true partner has.
const faint_score = 30   // Below this, two rhythms don't even resemble each other.

// Whether each of the two is the other's best match by a clear margin.
pub fn is_clear_match(devices: Devices, a: DeviceId, b: DeviceId) -> Bool {
  a != b and is_clear_choice(devices, a, b) and is_clear_choice(devices, b, a)
}

fn is_clear_choice(devices: Devices, chooser: DeviceId, chosen: DeviceId) -> Bool {
  rhythm = devices.at(chooser).rhythm
  points = score(rhythm, devices.at(chosen).rhythm)
  if points < min_score { return false }
  not devices.any((id, rival) => {
    id != chooser and id != chosen and score(rhythm, rival.rhythm) > points - clear_margin
  })
}

// Returns the device whose rhythm is most like this one's, if any resembles it.
pub fn closest(devices: Devices, seeker: DeviceId) -> DeviceId? {
  rhythm = devices.at(seeker).rhythm
  var best: DeviceId? = none, points_to_beat = faint_score - 1
  for id in devices.keys() {
    if id == seeker { continue }
    points = score(rhythm, devices.at(id).rhythm)
    if points > points_to_beat {
      best = id
      points_to_beat = points
    }
  }

  best
}

// Whether the rhythm is too short or too steady to match even a perfect copy.
pub fn is_too_plain(rhythm: Rhythm) -> Bool { score(rhythm, rhythm) < min_score }
