// Kept pipes, which have receipts and outlast a dropped connection.
part of relay

const hold_time = 2m
const max_away = 1000

pub const device_dropped = tasks.Notify.new()

// One device's part in a kept pipe. It's filed under that device's key until the pipe ends.
data Place {
  holder: DeviceId,
  document: Document = Document(),    // what this device has sent
  active_at: MonotonicTime,           // when its pipe opened, or it last sent data
  dropped_at: MonotonicTime? = none,  // This is set while it's away.
}

fn add_place(edit places: Table<PlaceKey, Place>, holder: DeviceId) -> PlaceKey {
  loop {
    key = codec.hex(Random.bytes(16))
    if places.has(key) { continue }
    places.put(key, Place { holder, active_at: Clock.monotonic() })
    return key
  }
}

fn Relay.key_of(self, id: DeviceId) -> PlaceKey? { (try @pipes.get(id)).key }

// ## Receipts

// The device has the first `count` bytes of its partner's document.
pub fn Relay.report(edit self, edit tx: Tx, id: DeviceId, count: Int) fails Ending {
  end = @pipes.get(id) else fail :bad_command
  partners_key = @key_of(end.partner) else fail :bad_command
  if @places.at_to_edit(partners_key).document.report(count) {
    @outboxes.post_if_connected(edit tx, end.partner, :delivered(count))
    @close_if_finished(edit tx, id)
  }
}

// ## Dropping out

// The device's connection has closed. It leaves, unless it has a place that can be held.
pub fn Relay.drop_out(edit self, edit tx: Tx, id: DeviceId) {
  key = @key_of(id) else return @leave(edit tx, id, :partner_left)
  if @places.at(key).dropped_at is not none { return }  // A cleanup may run twice.
  if @away_count() >= max_away { return @leave(edit tx, id, :partner_left) }

  @places.at_to_edit(key).dropped_at = Clock.monotonic()
  @outboxes.remove(id)
  @to_judge.remove(id)
  @outboxes.post_if_connected(edit tx, @pipes.at(id).partner, :away)
  tx.wake_all(device_dropped)
}

fn Relay.away_count(self) -> Int { @places.count((_, place) => place.dropped_at is not none) }

// When the pipe ends, if this device is away and neither comes back.
fn Relay.deadline(self, place: Place) -> MonotonicTime? {
  held_until = (try place.dropped_at) + hold_time
  partners = @places.at(try @key_of(@pipes.at(place.holder).partner))

  // A partner that's still connected counts the idle time itself, as in any pipe.
  if partners.dropped_at is none { return held_until }
  min(held_until, max(place.active_at, partners.active_at) + pipe_timeout)
}

pub fn Relay.next_deadline(self) -> MonotonicTime? {
  var deadlines = List<MonotonicTime>()
  @places.each((_, place) => {
    if @deadline(place) is some(due) { deadlines.push(due) }
  })

  deadlines.min()
}

// Ends one of the pipes whose deadline has come, if there are any.
pub fn Relay.end_overdue_pipe(edit self, edit tx: Tx, now: MonotonicTime) {
  overdue = @places.keys_where((_, place) => @deadline(place) is some(due) and now >= due)
  key = overdue.first() else return
  @dismiss(edit tx, @places.at(key).holder, :partner_left)
}
