// Proofs of what people rely on when they start over. Nothing here runs. Relay.add_taps is proved
// to leave a device with just the taps that `latest` gives, so these are about its real rhythm.
import ./rhythm { Rhythm, TapTime, are_shifted, follows_pause, latest }
import ./score { score }

// After a pause, a device scores with anyone just as if it had sent only the new taps.
pub proof fn false_start_costs_nothing(
  restarted: Rhythm,
  fresh: Rhythm,
  had: [TapTime],
  sent: [TapTime],
  other: Rhythm,
) {
  require sent.first() is some(first) and follows_pause(had, first)
  require restarted.taps() == latest(had, sent, true), fresh.taps() == latest([], sent, true)
  claim score(restarted, other) == score(fresh, other)
  claim score(other, restarted) == score(other, fresh)

  pause_forgets_all(had, sent)
}

proof fn pause_forgets_all(had: [TapTime], sent: [TapTime]) {
  require sent.first() is some(first) and follows_pause(had, first)
  claim latest(had, sent, true) == latest([], sent, true)

  if sent.size > 1 { pause_forgets_all(had, sent[..sent.size - 1]) }
}

// Two lines of taps leave the same rhythm as one line that has them all.
pub proof fn lines_make_no_difference(
  had: [TapTime],
  first: [TapTime],
  second: [TapTime],
  can_restart: Bool,
) {
  claim latest(latest(had, first, can_restart), second, can_restart)
    == latest(had, first + second, can_restart)

  if not second.is_empty() {
    lines_make_no_difference(had, first, second[..second.size - 1], can_restart)
  }
}

// On another clock, a rhythm begins at the same tap. So score.shift_keeps_score applies to it.
pub proof fn shift_keeps_start(
  had: [TapTime],
  sent: [TapTime],
  shifted_had: [TapTime],
  shifted_sent: [TapTime],
  offset: Int,
  can_restart: Bool,
) {
  require are_shifted(shifted_had, had, offset), are_shifted(shifted_sent, sent, offset)
  claim are_shifted(
    latest(shifted_had, shifted_sent, can_restart),
    latest(had, sent, can_restart),
    offset,
  )

  if not sent.is_empty() {
    end = sent.size - 1
    shift_keeps_start(had, sent[..end], shifted_had, shifted_sent[..end], offset, can_restart)
  }
}
