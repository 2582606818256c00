// Decides which devices belong together.
import ./alignment { best_points, full_points }
import ./device { DeviceId, Devices }
import ./rhythm { Rhythm }
import ./score { score }
import ./slips

const min_score = 120    // Two strangers reach this about once in 10,000 tries.
const clear_margin = 50  // This is worth two or three taps that only the true partner has.
const faint_score = 30   // Below this, two rhythms don't even resemble each other.

// The rule for a match, as one of the two devices sees it. The numbers are written out, so that a
// slip in the constants above fails the proof.
pub spec fn leads_clearly(devices: Devices, chooser: DeviceId, chosen: DeviceId) -> Bool {
  opaque

  claim if result {
    chooser != chosen and devices.has(chooser) and devices.has(chosen)
  }

  mine = devices.get(chooser) else return false
  theirs = devices.get(chosen) else return false
  points = best_points(mine.rhythm.gaps, theirs.rhythm.gaps)
  chooser != chosen and points >= 120 and every id: DeviceId {
    if id != chooser and id != chosen and devices.get(id) is some(rival) {
      points >= best_points(mine.rhythm.gaps, rival.rhythm.gaps) + 50
    }
  }
}

spec fn points_between(devices: Devices, a: DeviceId, b: DeviceId) -> Int? {
  best_points((try devices.get(a)).rhythm.gaps, (try devices.get(b)).rhythm.gaps)
}

// Whether no other device's rhythm even resembles this one's.
pub spec fn is_alone(devices: Devices, seeker: DeviceId) -> Bool {
  every id: DeviceId {
    if id != seeker and points_between(devices, seeker, id) is some(points) { points < 30 }
  }
}

// Whether the device has tapped enough for a match, and lacks only someone to match.
pub spec fn awaits_others(devices: Devices, id: DeviceId) -> Bool {
  opaque
  devices.get(id) is some(device)
    and full_points(device.rhythm.gaps) >= 120
    and is_alone(devices, id)
}

pub spec fn are_partners(devices: Devices, a: DeviceId, b: DeviceId) -> Bool {
  leads_clearly(devices, a, b) and leads_clearly(devices, b, a)
}

// Whether each of the two is the other's best match by a clear margin.
pub fn is_clear_match(devices: Devices, a: DeviceId, b: DeviceId) -> Bool {
  claim result == are_partners(devices, a, b)

  is_clear_choice(devices, a, b) and is_clear_choice(devices, b, a)
}

fn is_clear_choice(devices: Devices, chooser: DeviceId, chosen: DeviceId) -> Bool {
  claim result == leads_clearly(devices, chooser, chosen)

  mine = devices.get(chooser) else return false
  theirs = devices.get(chosen) else return false
  points = score(mine.rhythm, theirs.rhythm)
  if chooser == chosen or points < min_score { return false }
  not has_rival(devices, chooser, chosen, mine.rhythm, points - clear_margin)
}

// Whether any device but `a` and `b` scores more than `points` against the rhythm.
fn has_rival(devices: Devices, a: DeviceId, b: DeviceId, rhythm: Rhythm, points: Int) -> Bool {
  claim if result {
    any id: DeviceId {
      id != a
        and id != b
        and devices.get(id) is some(rival)
        and best_points(rhythm.gaps, rival.rhythm.gaps) > points
    }
  }

  claim if not result {
    every id: DeviceId {
      if id != a and id != b and devices.get(id) is some(rival) {
        best_points(rhythm.gaps, rival.rhythm.gaps) <= points
      }
    }
  }

  devices.any((id, rival) => id != a and id != b and score(rhythm, rival.rhythm) > points)
}

// Returns the device whose rhythm is most like this one's, if any resembles it.
pub fn closest(devices: Devices, seeker: DeviceId) -> DeviceId? {
  claim (result is none) == is_alone(devices, seeker)
  claim every id: DeviceId {
    if leads_clearly(devices, seeker, id) { result == id }
  }

  claim if result is some(best) {
    best != seeker
      and points_between(devices, seeker, best) is some(most)
      and most >= 30
      and every id: DeviceId {
        if id != seeker and points_between(devices, seeker, id) is some(points) { points <= most }
      }
  }

  rhythm = devices.at(seeker).rhythm
  var best: DeviceId? = none, points_to_beat = faint_score - 1
  ids = devices.keys()
  prove every id: DeviceId {
    if devices.has(id) { ids.has(id) }
  }

  for at, id in ids {
    invariant if best is some(so_far) {
      so_far != seeker
        and points_between(devices, seeker, so_far) == points_to_beat
        and points_to_beat >= 30
    } else {
      points_to_beat == 29
    }

    invariant every other in ids[..at] {
      if other != seeker and points_between(devices, seeker, other) is some(points) {
        points <= points_to_beat
      }
    }

    if id == seeker { continue }
    points = score(rhythm, devices.at(id).rhythm)
    if points > points_to_beat {
      best = id
      points_to_beat = points
    }
  }

  best
}

// Whether the rival's taps call the device's verdict into doubt.
pub fn spoils_verdict(devices: Devices, rival: DeviceId, id: DeviceId) -> Bool {
  theirs = devices.get(rival) else return false
  mine = devices.get(id) else return false
  if id == rival { return false }
  match mine.stage {
    :alone => score(mine.rhythm, theirs.rhythm) >= faint_score
    :offered(offer) => {
      if offer.partner == rival { return false }
      points_needed = score(mine.rhythm, theirs.rhythm) + clear_margin

      // Most rivals are too weak to spoil any match, which saves working out the second score.
      points_needed > min_score
        and points_needed > score(mine.rhythm, devices.at(offer.partner).rhythm)
    }
    :tapping | :asked => false
  }
}

// Whether the rhythm is too short or too steady to match even a perfect copy.
pub fn is_too_plain(rhythm: Rhythm) -> Bool {
  claim result == (full_points(rhythm.gaps) < 120)

  proof alignment.copy_earns_all(rhythm.gaps)
  score(rhythm, rhythm) < min_score
}

// Nobody can be claimed by two devices at once.
pub proof fn at_most_one_leads(devices: Devices, chooser: DeviceId, a: DeviceId, b: DeviceId) {
  require leads_clearly(devices, chooser, a), leads_clearly(devices, chooser, b)
  claim a == b
}

// One missed or doubled tap doesn't keep two devices apart, on any two clocks, if their rhythm has
// eight gaps that aren't steady and nobody else's comes within 130 points of a perfect copy.
pub proof fn slip_keeps_match(
  devices: Devices,
  a: DeviceId,
  b: DeviceId,
  slipped: Rhythm,
  at: Int,
  offset: Int,
) {
  require a != b
    and devices.get(a) is some(mine)
    and devices.get(b) is some(theirs)
    and slips.is_one_slip(slipped, mine.rhythm, at)
    and rhythm.is_shift_of(theirs.rhythm, slipped, offset)
    and full_points(mine.rhythm.gaps) >= 8 * 25
    and every id: DeviceId {
      if id != a and id != b and devices.get(id) is some(rival) {
        best_points(mine.rhythm.gaps, rival.rhythm.gaps) <= full_points(mine.rhythm.gaps) - 130
          and best_points(theirs.rhythm.gaps, rival.rhythm.gaps)
            <= full_points(mine.rhythm.gaps) - 130
      }
    }

  claim leads_clearly(devices, a, b) and leads_clearly(devices, b, a)

  if devices.get(a) is some(mine) and devices.get(b) is some(theirs) {
    rhythm.shift_keeps_gaps(theirs.rhythm, slipped, offset)
    slips.one_slip_costs_little(slipped, mine.rhythm, at)
    alignment.sides_agree(mine.rhythm.gaps, theirs.rhythm.gaps)
  }
}

// When someone else starts over, their pause and the tap that ends it spoil nobody's match.
pub proof fn restart_keeps_match(
  before: Devices,
  after: Devices,
  restarter: DeviceId,
  chooser: DeviceId,
  chosen: DeviceId,
) {
  require leads_clearly(before, chooser, chosen), restarter != chooser, restarter != chosen
  require every id: DeviceId { id == restarter or identical(after.get(id), before.get(id)) }
  require after.get(restarter) is some(device) and device.rhythm.taps().size == 1
  claim leads_clearly(after, chooser, chosen)

  if after.get(chooser) is some(mine) and after.get(restarter) is some(theirs) {
    alignment.sides_agree(mine.rhythm.gaps, theirs.rhythm.gaps)
    alignment.none_beats_a_copy(theirs.rhythm.gaps, mine.rhythm.gaps)
  }
}

// Giving up on a rhythm as too plain never costs it a match.
pub proof fn plain_rhythm_leads_nowhere(devices: Devices, chooser: DeviceId, chosen: DeviceId) {
  require devices.get(chooser) is some(mine) and full_points(mine.rhythm.gaps) < 120
  claim not leads_clearly(devices, chooser, chosen)

  if devices.get(chooser) is some(mine) and devices.get(chosen) is some(theirs) {
    alignment.none_beats_a_copy(mine.rhythm.gaps, theirs.rhythm.gaps)
  }
}

pub proof fn only_rhythms_matter(before: Devices, after: Devices) {
  require every id: DeviceId { identical(after.get(id)?.rhythm, before.get(id)?.rhythm) }
  claim have_same_matches(before, after)
}

pub spec fn have_same_matches(before: Devices, after: Devices) -> Bool {
  (every a: DeviceId, b: DeviceId { leads_clearly(after, a, b) == leads_clearly(before, a, b) })
    and every id: DeviceId { awaits_others(after, id) == awaits_others(before, id) }
}
