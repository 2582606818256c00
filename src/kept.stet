// Kept pipes, which have receipts and outlast a dropped connection.
part of relay

const hold_time = 2m
const max_away = 1000

// A resume doesn't wait for the partner to catch up, as other commands do. Without this bound,
// thousands of them could grow a stalled partner's outbox until no change had the memory to edit
// it.
const max_backlog_to_resume = 10_000

pub const device_dropped = tasks.Notify.new()

// One device's part in a kept pipe. It's filed under that device's key until the pipe ends.
data Place {
  holder: DeviceId,
  document: Document = Document(),    // what this device has sent
  active_at: MonotonicTime,           // when its pipe opened, or it last sent data or resumed
  dropped_at: MonotonicTime? = none,  // This is set while it's away.
}

fn add_place(edit places: Table<PlaceKey, Place>, holder: DeviceId) -> PlaceKey {
  loop {
    key = codec.hex(Random.bytes(16))
    if places.has(key) { continue }
    places.put(key, Place { holder, active_at: Clock.monotonic() })
    return key
  }
}

fn Relay.key_of(self, id: DeviceId) -> PlaceKey? { (try @pipes.get(id)).key }

// ## Receipts

// The device has the first `count` bytes of its partner's document.
pub fn Relay.report(edit self, edit tx: Tx, id: DeviceId, count: Int) fails Ending {
  end = @pipes.get(id) else fail :bad_command
  partners_key = @key_of(end.partner) else fail :bad_command
  if @places.at_to_edit(partners_key).document.report(count) {
    @outboxes.post_if_connected(edit tx, end.partner, :delivered(count))
    @close_if_finished(edit tx, id)
  }
}

// ## Dropping out

// The device's connection has closed. It leaves, unless it has a place that can be held.
pub fn Relay.drop_out(edit self, edit tx: Tx, id: DeviceId) {
  key = @key_of(id) else return @leave(edit tx, id, :partner_left)
  if @places.at(key).dropped_at is not none { return }  // A cleanup may run twice.
  if @away_count() >= max_away { return @leave(edit tx, id, :partner_left) }

  @places.at_to_edit(key).dropped_at = Clock.monotonic()
  @outboxes.remove(id)
  @to_judge.remove(id)
  @outboxes.post_if_connected(edit tx, @pipes.at(id).partner, :away)
  tx.wake_all(device_dropped)
}

fn Relay.away_count(self) -> Int { @places.count((_, place) => place.dropped_at is not none) }

// When the pipe ends, if this device is away and neither comes back.
fn Relay.deadline(self, place: Place) -> MonotonicTime? {
  held_until = (try place.dropped_at) + hold_time
  partners = @places.at(try @key_of(@pipes.at(place.holder).partner))

  // A partner that's still connected counts the idle time itself, as in any pipe.
  if partners.dropped_at is none { return held_until }
  min(held_until, max(place.active_at, partners.active_at) + pipe_timeout)
}

pub fn Relay.next_deadline(self) -> MonotonicTime? {
  var deadlines = List<MonotonicTime>()
  @places.each((_, place) => {
    if @deadline(place) is some(due) { deadlines.push(due) }
  })

  deadlines.min()
}

// Ends one of the pipes whose deadline has come, if there are any.
pub fn Relay.end_overdue_pipe(edit self, edit tx: Tx, now: MonotonicTime) {
  overdue = @places.keys_where((_, place) => @deadline(place) is some(due) and now >= due)
  key = overdue.first() else return
  @dismiss(edit tx, @places.at(key).holder, :partner_left)
}

// ## Coming back

// A new connection takes the place that has this key, and reports `count` bytes. The pipe's end
// moves to its id, so the connection that held it is left with nothing to act on.
pub fn Relay.resume(edit self, edit tx: Tx, id: DeviceId, key: PlaceKey, count: Int) fails Ending {
  if @waiting.get(id)?.stage != :tapping { fail :bad_command }
  place = copy (@places.get(key) else fail :unknown_key)
  end = copy @pipes.at(place.holder)
  partners_end = copy @pipes.at(end.partner)
  partners_key = partners_end.key else panic("both ends of a kept pipe have keys")
  if @outboxes.backlog(end.partner) >= max_backlog_to_resume { fail :busy }
  is_news = @places.at_to_edit(partners_key).document.report(count)

  if place.dropped_at is none {
    @outboxes.post(edit tx, place.holder, :bye(:replaced))
    @outboxes.post_if_connected(edit tx, end.partner, :away)
  }

  @waiting.remove(id)
  @pipes.remove(place.holder)
  @pipes.put(id, end)
  @pipes.at_to_edit(end.partner).partner = id
  @places.put(key, Place { holder: id, document: place.document, active_at: Clock.monotonic() })

  (mine, theirs) = (place.document, @places.at(partners_key))
  progress = Progress { sent: mine.sent, delivered: mine.reported, is_done: end.is_done }
  @outboxes.post(edit tx, id, :resumed(progress))
  if theirs.dropped_at is not none { @outboxes.post(edit tx, id, :away) }
  for piece in theirs.document.unreported() { @outboxes.post(edit tx, id, :data(piece)) }
  if partners_end.is_done { @outboxes.post(edit tx, id, :done) }

  @outboxes.post_if_connected(edit tx, end.partner, :back)
  if is_news {
    @outboxes.post_if_connected(edit tx, end.partner, :delivered(count))
  }

  @close_if_finished(edit tx, id)
}
