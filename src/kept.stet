// Kept pipes, which have receipts and outlast a dropped connection.
part of relay

const hold_time = 2m
const max_away = 1000

// A resume doesn't wait for the partner to catch up, as other commands do. Without this bound,
// thousands of them could grow a stalled partner's outbox until no change had the memory to edit
// it.
const max_backlog_to_resume = 10_000

pub const device_dropped = tasks.Notify.new()

// One device's part in a kept pipe. It's filed under that device's key until the pipe ends.
data Place {
  holder: DeviceId,
  document: Document = Document(),  // what this device has sent
  active_at: MonotonicTime,  // when its pipe opened, or it last sent data or resumed
  dropped_at: MonotonicTime? = none,  // This is set while it's away.
  resumed_from: ProofOnly<Size> = proof_only(0),  // the count in its holder's `resume`
}

type Places = Table<PlaceKey, Place>

fn add_place(edit places: Places, holder: DeviceId) -> PlaceKey {
  // A key spells 16 fresh random bytes, all of them and nothing else.
  claim last Random.bytes(16) returned secret and result == codec.hex(secret)

  claim not (old places).has(result)
  claim places.get(result) is some(place)
    and place.holder == holder
    and place.document.sent == 0
    and place.dropped_at is none
    and place.resumed_from == 0
  claim every other: PlaceKey {
    other == result or identical(places.get(other), (old places).get(other))
  }

  loop {
    key = codec.hex(Random.bytes(16))
    if places.has(key) { continue }
    places.put(key, Place { holder, active_at: Clock.monotonic() })
    return key
  }
}

fn Relay.key_of(self, id: DeviceId) -> PlaceKey? { (try @pipes.get(id)).key }

// The key at the other end of the device's pipe, if that's a kept one.
fn Relay.opposite_key(self, id: DeviceId) -> PlaceKey? { @key_of((try @pipes.get(id)).partner) }

// The partner's place, for a device that has one of its own.
fn Relay.opposite_place(self, id: DeviceId) -> read Place {
  @places.at(@opposite_key(id) else panic("both ends of a kept pipe have keys"))
}

// ## Receipts

// The device has the first `count` bytes of its partner's document.
pub fn Relay.report(edit self, edit tx: Tx, id: DeviceId, count: Int) fails Ending {
  claim succeeds == (old self).can_report(id, count) and @spares_others(old self, id)
  claim @has_only_reported(old self, id, if succeeds { count } else { none })

  // Unless that finishes the pipe, only the partner is told, and it carries on as it was.
  claim if succeeds and @pipes.has(id) {
    identical(@pipes, old @pipes) and @outboxes.messages(id) == (old @outboxes).messages(id)
  }

  claim every key: PlaceKey {
    if @places.get(key) is some(place) {
      (old @places).get(key) is some(had)
        and identical(place, Place { ..had, document: place.document })
    }
  }

  claim if succeeds { not @waiting.has(id) } else { identical(@outboxes, old @outboxes) }

  // The pipe finishes if this was all that it was waiting for, and not otherwise.
  claim if succeeds and (old self).partners_place(id) is some(theirs) {
    @pipes.has(id)
      != (count == theirs.document.sent
        and theirs.dropped_at is none
        and (old self).are_both_done(id)
        and (old self).is_settled(id))
  }

  edit partners = @places.at_to_edit(@opposite_key(id) else fail :bad_command)
  if partners.document.report(count) {
    @outboxes.post_if_connected(edit tx, partners.holder, :delivered(count))
  }

  @finish_if_ready(edit tx, id)
}

// ## Dropping out

// The device's connection has closed. It leaves, unless it has a place that can be held.
pub fn Relay.drop_out(edit self, edit tx: Tx, id: DeviceId) {
  claim not @outboxes.has(id) and @spares_others(old self, id)
  claim every other: DeviceId {
    @outboxes.chunks(other) == if other == id { [] } else { (old @outboxes).chunks(other) }
  }

  claim if (old self).key_of(id) is not none
      and ((old self).is_away(id) or (old self).away_count() < 1000) {
    @is_away(id) and identical(@pipes, old @pipes)
  } else {
    not @pipes.has(id)
  }

  key = @key_of(id) else return @leave(edit tx, id, :partner_left)

  // It may be away already, since closing.disconnect runs more than once.
  if @places.at(key).dropped_at is none {
    if @away_count() >= max_away { return @leave(edit tx, id, :partner_left) }
    step_away(edit @places, edit @outboxes, edit tx, key, @pipes.at(id).partner)
    proof only_the_pair_sees_a_drop(old self, @places, key)
  }

  @outboxes.remove(id)
  @to_judge.remove(id)
  tx.wake_all(device_dropped)
}

// Starts to hold the place, and tells the partner. The caller deals with the holder's connection.
fn step_away(
  edit places: Places,
  edit boxes: Outboxes,
  edit tx: Tx,
  key: PlaceKey,
  partner: DeviceId,
) {
  places.at_to_edit(key).dropped_at = Clock.monotonic()
  boxes.post_if_connected(edit tx, partner, :away)
}

// Relay claims that each device's messages add up to its true screen. This says how those screens
// change when a place is marked as dropped: the holder's closes, and its partner's shows `away`.
proof fn only_the_pair_sees_a_drop(before: Relay, places: Places, key: PlaceKey) {
  require before.places.get(key) is some(had)
    and had.dropped_at is none
    and places.get(key) is some(place)
    and place.dropped_at is not none
    and identical(place, Place { ..had, dropped_at: place.dropped_at })
  require every other: PlaceKey {
    other == key or identical(places.get(other), before.places.get(other))
  }

  claim every id: DeviceId {
    before.key_of(id) == key or identical(place_in(before.pipes, places, id), before.place_of(id))
  }

  claim every id: DeviceId {
    screen_in(before.waiting, before.pipes, places, id)
      == if before.key_of(id) == key {
        :closed
      } else if before.opposite_key(id) == key {
        screen.next(before.true_screen(id), :away)
      } else {
        before.true_screen(id)
      }
  }
}

fn Relay.away_count(self) -> Int { @places.count((_, place) => place.dropped_at is not none) }

// When the pipe ends, if this device is away and neither comes back.
fn Relay.deadline(self, place: Place) -> MonotonicTime? {
  held_until = (try place.dropped_at) + hold_time
  partners = @opposite_place(place.holder)

  // A partner that's still connected counts the idle time itself, as in any pipe.
  if partners.dropped_at is none { return held_until }
  min(held_until, max(place.active_at, partners.active_at) + pipe_timeout)
}

pub fn Relay.next_deadline(self) -> MonotonicTime? {
  var deadlines = List<MonotonicTime>()
  @places.each((_, place) => {
    if @deadline(place) is some(due) { deadlines.push(due) }
  })

  deadlines.min()
}

// Ends one of the pipes whose deadline has come, if there are any.
pub fn Relay.end_overdue_pipe(edit self, edit tx: Tx, now: MonotonicTime) {
  // Only a pipe that someone is away from can end this way.
  claim every id: DeviceId {
    @is_same_for(old self, id)
      or (old self).is_away(id)
      or (old self).partners_place(id)?.dropped_at is not none
  }

  for key in @places.keys() {
    place = @places.at(key)
    if @deadline(place) is some(due) and now >= due {
      return @dismiss(edit tx, copy place.holder, :partner_left)
    }
  }
}

// ## Coming back

// A new connection takes the place that has this key, and reports `count` bytes.
pub fn Relay.resume(edit self, edit tx: Tx, id: DeviceId, key: PlaceKey, count: Int) fails Ending {
  // It takes the key and a good count. A resume that's refused changes nothing.
  claim succeeds == (old self).can_resume(id, key, count)
  claim if fails { identical(self, old self) }
  claim if (old @waiting).get(id)?.stage == :tapping and not (old @places).has(key) {
    fails :unknown_key
  }

  claim if succeeds and (old @places).get(key) is some(had) {
    @has_handed_over(old self, had.holder, id) and @has_only_reported(old self, had.holder, count)
  }

  claim if succeeds and @places.get(key) is some(place) {
    place.holder == id and place.resumed_from == count and place.dropped_at is none
  }

  if @waiting.get(id)?.stage != :tapping { fail :bad_command }
  holder = @places.get(key)?.holder else fail :unknown_key
  partners = @opposite_place(holder)
  missed = partners.document.after(count)
  if @outboxes.backlog(partners.holder) >= max_backlog_to_resume { fail :busy }

  // The proof steps show that these two calls hand the place over, and touch no count or outsider.
  spec partner = partners.holder
  prove @pipes.get(holder)?.partner == partner and @partner_of(holder) == partner
  @shut_out(edit tx, key)
  prove @is_same_for(old self, id) and identical(@place_of(partner), (old self).place_of(partner))
  @take_over(edit tx, id, key, count, missed)
  prove every other: DeviceId {
    other == holder or other == id or other == partner or @is_same_for(old self, other)
  }

  prove @has_handed_over(old self, holder, id) and @has_only_reported(old self, holder, none)

  // What's left is an ordinary report, to the partner that the old connection had.
  prove @partner_of(id) == (old self).partner_of(holder)
  @report(edit tx, id, count)
}

// Replaces any connection that still holds this place. Until `take_over`, its device is then away.
fn Relay.shut_out(edit self, edit tx: Tx, key: PlaceKey) {
  proved require @places.has(key)
  claim (old @places).get(key) is some(had)
    and @places.get(key) is some(place)
    and place.dropped_at is not none
    and identical(place, Place { ..had, dropped_at: place.dropped_at })
    and @spares_others(old self, had.holder)
  claim every other: PlaceKey {
    other == key or identical(@places.get(other), (old @places).get(other))
  }

  claim identical(self, Relay { ..old self, places: @places, outboxes: @outboxes })

  if @places.at(key).dropped_at is not none { return }
  holder = copy @places.at(key).holder
  @outboxes.post(edit tx, holder, :bye(:replaced))
  step_away(edit @places, edit @outboxes, edit tx, key, @pipes.at(holder).partner)
  proof only_the_pair_sees_a_drop(old self, @places, key)
}

// The pipe's end moves to the new connection's id, so the old one is left with nothing to act on.
fn Relay.take_over(
  edit self,
  edit tx: Tx,
  id: DeviceId,
  key: PlaceKey,
  count: Size,
  missed: [Chunk],
) {
  proved require @waiting.get(id)?.stage == :tapping
  proved require @places.get(key) is some(place)
    and place.dropped_at is not none
    and @partners_place(place.holder) is some(theirs)
    and count <= theirs.document.sent
    and document.joined(missed) == theirs.document.whole[count..]
  claim (old @places).get(key) is some(had)
    and @has_handed_over(old self, had.holder, id)
    and @pipes.get(id) == (old @pipes).get(had.holder)
    and @places.get(key) is some(place)
    and place.holder == id
    and place.resumed_from == count
    and place.dropped_at is none
    and identical(place.document, had.document)
  claim every other: PlaceKey {
    other == key or identical(@places.get(other), (old @places).get(other))
  }

  holder = copy @places.at(key).holder
  end = copy @pipes.at(holder)
  progress = Progress {
    sent: @places.at(key).document.sent,
    delivered: @places.at(key).document.reported,
    is_done: end.is_done,
  }

  is_partner_away = @opposite_place(holder).dropped_at is not none
  is_partner_done = @pipes.at(end.partner).is_done
  catch_up(edit @outboxes, edit tx, id, progress, is_partner_away, missed, is_partner_done)
  @outboxes.post_if_connected(edit tx, end.partner, :back)

  @waiting.remove(id)
  move_end(edit @pipes, holder, id)
  edit place = @places.at_to_edit(key)
  place.holder = id
  place.active_at = Clock.monotonic()
  place.dropped_at = none
  place.resumed_from = proof_only(count)

  // The rest is only for the prover. It restores Relay's claim that each device's messages add up
  // to its true screen, which is what says that no byte is lost or repeated.
  //
  // No other pipe shares an end or a key with this one, so its places and screens haven't changed.
  prove every other: DeviceId {
    if other != end.partner and other != holder and (old @pipes).get(other) is some(kept) {
      kept.partner != end.partner
        and kept.partner != holder
        and kept.partner != id
        and kept.key != key
    }
  }

  prove every other: DeviceId {
    if other != id and other != holder {
      identical(place_in(@pipes, @places, other), place_in(old @pipes, old @places, other))
    }
  }

  prove every other: DeviceId {
    if other != id and other != end.partner and other != holder {
      pipe_screen(@pipes, @places, other) == pipe_screen(old @pipes, old @places, other)
    }
  }

  // The new connection has caught up, the partner has heard `back`, and the old one is closed.
  prove identical(place_in(@pipes, @places, id), @places.get(key))
  prove @outboxes.screen(id) == pipe_screen(@pipes, @places, id)
  prove if @outboxes.screen(end.partner) is some(shown) {
    shown == pipe_screen(@pipes, @places, end.partner)
  }

  prove if @outboxes.screen(holder) is some(shown) { shown == :closed }
  prove screen_in(@waiting, @pipes, @places, holder) == :closed

  // Nobody else has been sent anything, so the claim holds for every device.
  prove every other: DeviceId {
    if other != id and other != end.partner and other != holder {
      screen_in(@waiting, @pipes, @places, other)
          == screen_in(old @waiting, old @pipes, old @places, other)
        and @outboxes.is_same_for(old @outboxes, other)
    }
  }

  prove every other: DeviceId {
    if @outboxes.screen(other) is some(shown) {
      shown == screen_in(@waiting, @pipes, @places, other)
    }
  }
}

fn move_end(edit pipes: Pipes, from: DeviceId, to: DeviceId) {
  proved require pipes.get(from) is some(end) and end.partner != from and pipes.has(end.partner)
  proved require not pipes.has(to)
  claim (old pipes).get(from) is some(end)
    and (old pipes).get(end.partner) is some(partners_end)
    and pipes.get(to) == end
    and not pipes.has(from)
    and pipes.get(end.partner) == PipeEnd { ..partners_end, partner: to }
    and every id: DeviceId {
      id == from or id == to or id == end.partner or pipes.get(id) == (old pipes).get(id)
    }

  end = copy pipes.at(from)
  pipes.remove(from)
  pipes.at_to_edit(end.partner).partner = to
  pipes.put(to, end)
}

// Tells a device that has resumed all that it needs to carry on.
fn catch_up(
  edit boxes: Outboxes,
  edit tx: Tx,
  id: DeviceId,
  progress: Progress,
  is_partner_away: Bool,
  missed: [Chunk],
  is_partner_done: Bool,
) {
  proved require boxes.screen(id) == :blank
  claim boxes.differs_only_at(old boxes, id)
  claim boxes.messages(id).get((old boxes).messages(id).size) == :resumed(progress)
  claim boxes.screen(id) == :kept(screen.KeptView {
    received: document.joined(missed),
    is_partner_done,
    delivered: progress.delivered,
    is_partner_away,
  })

  boxes.post(edit tx, id, :resumed(progress))
  if is_partner_away { boxes.post(edit tx, id, :away) }
  for at, piece in missed {
    invariant boxes.differs_only_at(old boxes, id)
    invariant boxes.messages(id).get((old boxes).messages(id).size) == :resumed(progress)
    invariant boxes.screen(id) == :kept(screen.KeptView {
      received: document.joined(missed[..at]),
      delivered: progress.delivered,
      is_partner_away,
    })

    boxes.post(edit tx, id, :data(piece))
  }

  if is_partner_done { boxes.post(edit tx, id, :done) }
}

// ## Terms for claims

spec fn Relay.place_of(self, id: DeviceId) -> Place? { place_in(@pipes, @places, id) }

spec fn place_in(pipes: Pipes, places: Places, id: DeviceId) -> Place? {
  places.get(try (try pipes.get(id)).key)
}

spec fn Relay.partners_place(self, id: DeviceId) -> Place? {
  @place_of((try @pipes.get(id)).partner)
}

spec fn Relay.partners_key(self, key: PlaceKey) -> PlaceKey? {
  @key_of((try @pipes.get((try @places.get(key)).holder)).partner)
}

spec fn Relay.is_away(self, id: DeviceId) -> Bool {
  @place_of(id) is some(place) and place.dropped_at is not none
}

spec fn Relay.bytes_sent(self, key: PlaceKey) -> [u8] {
  place = @places.get(key) else return []
  place.document.whole
}

spec fn Relay.count_reported(self, key: PlaceKey) -> Int {
  @places.get(key)?.document.reported else 0
}

// Whether the device can send this many more bytes without getting too far ahead.
spec fn Relay.can_hold(self, id: DeviceId, size: Int) -> Bool {
  place = @place_of(id) else return true
  place.document.sent + size <= place.document.reported + 262_144
}

// Whether the device is connected, and isn't waiting for any receipt.
spec fn Relay.is_settled(self, id: DeviceId) -> Bool {
  place = @place_of(id) else return true
  place.document.reported == place.document.sent and place.dropped_at is none
}

spec fn Relay.are_both_done(self, id: DeviceId) -> Bool {
  @pipes.get(id) is some(end) and end.is_done and @pipes.get(end.partner)?.is_done == true
}

spec fn Relay.can_report(self, id: DeviceId, count: Int) -> Bool {
  @partners_place(id) is some(theirs) and theirs.document.reported <= count <= theirs.document.sent
}

// Whether no count has changed, but for any that this device gave of its partner's document.
spec fn Relay.has_only_reported(self, before: Relay, id: DeviceId, count: Int?) -> Bool {
  every key: PlaceKey {
    if @places.has(key) and before.places.get(key) is some(had) {
      @count_reported(key)
        == if before.partner_of(id) == had.holder and count is some(given) {
          given
        } else {
          had.document.reported
        }
    }
  }
}

spec fn Relay.can_resume(self, id: DeviceId, key: PlaceKey, count: Int) -> Bool {
  @waiting.get(id)?.stage == :tapping
    and @places.get(key) is some(place)
    and @can_report(place.holder, count)
    and @pipes.get(place.holder) is some(end)
    and @outboxes.messages(end.partner).size < 10_000
}

// Whether one connection has been shut out, and another has its end of the pipe, unless that has
// finished since. Nobody else has been touched but the partner.
spec fn Relay.has_handed_over(self, before: Relay, from: DeviceId, to: DeviceId) -> Bool {
  end = before.pipes.get(from) else return false
  had = before.place_of(from) else return false
  not @pipes.has(from)
    and not @waiting.has(from)
    and not @waiting.has(to)
    and (every id: DeviceId {
      id == from or id == to or id == end.partner or @is_same_for(before, id)
    })
    and if @pipes.has(to) {
      @pipes.get(to) == end
        and @pipes.get(end.partner)?.is_done == before.pipes.get(end.partner)?.is_done
        and identical(
          @place_of(end.partner)?.resumed_from,
          before.place_of(end.partner)?.resumed_from,
        )
        and @outboxes.messages(to).get(before.outboxes.messages(to).size) is some(:resumed(told))
        and told.sent == had.document.sent
        and told.is_done == end.is_done
    } else {
      before.are_both_done(from)
    }
}

// What a device with a pipe ought to be showing. In a kept one, its connection has its partner's
// document from just where it said that it had got to, and knows of just what has been reported.
spec fn pipe_screen(pipes: Pipes, places: Places, id: DeviceId) -> screen.Screen? {
  end = try pipes.get(id)
  is_partner_done = pipes.get(end.partner)?.is_done == true
  mine = place_in(pipes, places, id) else return if is_partner_done { :partner_done } else { :open }
  if mine.dropped_at is not none { return :closed }
  theirs = place_in(pipes, places, end.partner) else return :garbled
  :kept(screen.KeptView {
    received: theirs.document.whole[min(mine.resumed_from, theirs.document.sent)..],
    is_partner_done,
    delivered: mine.document.reported,
    is_partner_away: theirs.dropped_at is not none,
  })
}
