// The state that all connections share, and its rules. A change runs on a draft, so if it fails or
// panics, the state stays as it was and the other connections carry on.
part kept, privacy

import codec
import shared_state { KeyQueue, SharedState, Table, Tx, Visitor }
import tasks
import ./device { Device, DeviceId, Devices, Offer }
import ./document { Document }
import ./matching { are_partners }
import ./outboxes { Outboxes }
import ./protocol { Chunk, Ending, Message, Note, PipeKind, PlaceKey, Progress }
import ./rhythm { TapTime }
import ./screen
import ./words { Word }

// With this many messages in a device's outbox, its partner has to wait.
const max_backlog = 4

pub const pipe_timeout = 10m

pub const judging_due = tasks.Notify.new()

pub shared port Shared = SharedState<Relay>

// One device's end of an open pipe. It's done once that device has finished sending.
data PipeEnd {
  partner: DeviceId,
  is_done: Bool = false,
  key: PlaceKey? = none,  // This is set in a kept pipe.
}

type Pipes = Table<DeviceId, PipeEnd>

// A device is first waiting, and then has a pipe. One that has been dismissed keeps just its
// outbox, until its task has sent the goodbye. One that's away keeps all but its outbox.
pub type Relay {
  waiting: Devices = Table(),
  pipes: Pipes = Table(),
  places: Places = Table(),
  outboxes: Outboxes = Outboxes(),
  to_judge: KeyQueue<DeviceId> = KeyQueue(),
  next_id: DeviceId = 0,
}
  // Partners have the same word, and nobody else has it.
  claim every id: DeviceId {
    if @offer_to(id) is some(mine) {
      mine.partner != id
        and @offer_to(mine.partner) is some(theirs)
        and theirs.partner == id
        and theirs.word == mine.word
    }
  }

  claim every a: DeviceId, b: DeviceId {
    if @offer_to(a) is some(mine) and @offer_to(b) is some(theirs) and mine.word == theirs.word {
      b == a or b == mine.partner
    }
  }

  // A pipe has exactly two ends, and a newcomer can't take over either.
  claim every id: DeviceId {
    if @pipes.get(id) is some(mine) {
      mine.partner != id and @pipes.get(mine.partner)?.partner == id and not @waiting.has(id)
    }
  }

  // Each end of a kept pipe has a place of its own, and each place has just one holder.
  claim every id: DeviceId {
    if @pipes.get(id) is some(end) and end.key is some(key) {
      @places.get(key)?.holder == id and @key_of(end.partner) is not none
    }
  }

  claim every key: PlaceKey {
    if @places.get(key) is some(place) { @key_of(place.holder) == key }
  }

  claim every id: DeviceId {
    if @place_of(id) is some(mine) and @partners_place(id) is some(theirs) {
      mine.resumed_from <= theirs.document.sent
    }
  }

  claim every id: DeviceId {
    if @waiting.has(id) or @pipes.has(id) and not @is_away(id) { @outboxes.has(id) }
  }

  claim every id: DeviceId {
    if @outboxes.has(id) or @pipes.has(id) { id < @next_id }
  }

  // What a device is sent tells it just where it stands, so the rules here are about what the two
  // people see. No message that changes its screen is left out, and none comes out of turn.
  claim every id: DeviceId {
    if @outboxes.screen(id) is some(shown) { shown == @true_screen(id) }
  }

  // Two devices are shown a word only when each is the other's best match by a clear margin.
  claim every method {
    every id: DeviceId {
      if @offer_to(id) is some(offer) and not (old self).was_offered(id, offer) {
        matching.leads_clearly(@waiting, id, offer.partner)
      }
    }
  }

  // A pipe opens only between two that have both confirmed, and whose match is still clear.
  // It's kept if both asked for that.
  claim every method except [resume, take_over] {
    every id: DeviceId {
      if @pipes.get(id) is some(end) and (old @pipes).get(id)?.partner != end.partner {
        (old self).offer_to(id) is some(offer)
          and offer.partner == end.partner
          and offer.is_confirmed
          and matching.leads_clearly(old @waiting, id, end.partner)
          and (end.key is not none)
            == (offer.asked_for == :kept and (old self).offer_to(end.partner)?.asked_for == :kept)
      }
    }
  }

  // Only `confirm` confirms, and a confirmation never carries over to another word or partner.
  claim every method except [confirm] {
    every id: DeviceId {
      if @offer_to(id) is some(offer) and offer.is_confirmed { (old self).offer_to(id) == offer }
    }
  }

  // A device is judged on the taps that it sent, and on nothing else.
  claim every method except [add_taps] {
    every id: DeviceId {
      if @waiting.get(id) is some(device) {
        device.rhythm.taps() == ((old @waiting).get(id)?.rhythm.taps() else [])
      }
    }
  }

  // A device is never shown a word twice, so a late confirmation can't pass for a new one.
  claim every id: DeviceId {
    if @offer_to(id) is some(offer) { @has_seen(id, offer.word) }
  }

  claim every method {
    every id: DeviceId, word: Word {
      if @waiting.has(id) and (old self).has_seen(id, word) {
        @has_seen(id, word)
          and if @offer_to(id) is some(offer) and offer.word == word {
            (old self).was_offered(id, offer)
          }
      }
    }
  }

  // Only `dismiss`, its callers and a resume end a device's wait, its pipe or a word that's still
  // deserved.
  claim every method except [
    dismiss,
    leave,
    finish,
    close_if_finished,
    report,
    resume,
    take_over,
    drop_out,
    end_overdue_pipe,
  ] {
    every id: DeviceId { @keeps_place(old self, id) }
  }

  // A device that has had a pipe never waits again, or gets another partner but by a resume.
  claim every method except [resume, take_over] {
    every id: DeviceId, partner: DeviceId {
      if (old self).is_past_pairing(id, partner) { @is_past_pairing(id, partner) }
    }
  }

  // Only `forward` and a resume put data in an outbox, and none is taken out until it's collected.
  claim every method except [
    forward,
    resume,
    take_over,
    collect_messages,
    arrive,
    leave,
    drop_out,
  ] {
    every id: DeviceId { @outboxes.chunks(id) == (old @outboxes).chunks(id) }
  }

  // Two keys that share a pipe do so until it ends.
  claim every method {
    every key: PlaceKey {
      if @places.has(key) and (old @places).has(key) {
        @partners_key(key) == (old self).partners_key(key)
      }
    }
  }

  // Only a resume gives a place to another connection.
  claim every method except [resume, take_over] {
    every key: PlaceKey {
      if @places.get(key) is some(place) and (old @places).get(key) is some(had) {
        place.holder == had.holder and place.resumed_from == had.resumed_from
      }
    }
  }

  // A kept document is just what was forwarded, and only a report says that any of it has arrived.
  claim every method except [forward] {
    every key: PlaceKey {
      if @places.has(key) { @bytes_sent(key) == (old self).bytes_sent(key) }
    }
  }

  claim every method except [report, resume] {
    every key: PlaceKey {
      if @places.has(key) { @count_reported(key) == (old self).count_reported(key) }
    }
  }

fn Relay.visit_tables(edit self, edit visitor: Visitor) {
  @waiting.visit(edit visitor)
  @pipes.visit(edit visitor)
  @places.visit(edit visitor)
  @outboxes.visit(edit visitor)
  @to_judge.visit(edit visitor)
}

pub fn new() -> SharedState<Relay> { shared_state.new(Relay {}, Relay.visit_tables) }

// ## Coming and going

pub fn Relay.arrive(edit self) -> DeviceId {
  claim not (old @outboxes).has(result) and @true_screen(result) == :blank
  claim @outboxes.messages(result).is_empty() and @outboxes.differs_only_at(old @outboxes, result)

  id = @next_id
  @next_id += 1
  @waiting.put(id, Device {})
  @outboxes.add(id)
  id
}

// Ends the device's part in everything, and has its task say goodbye.
pub fn Relay.dismiss(edit self, edit tx: Tx, id: DeviceId, ending: Ending) {
  claim @true_screen(id) == :closed and @spares_others(old self, id)
  claim not @pipes.has(id) and not @waiting.has(id)
  claim if (old self).partner_of(id) is some(partner) { not @pipes.has(partner) }
  claim every key: PlaceKey {
    if (old @places).get(key) is some(had)
        and had.holder != id
        and (old self).partner_of(id) != had.holder {
      identical(@places.get(key), had)
    } else {
      not @places.has(key)
    }
  }

  // Both are told of a rejection, after all that they were due. Only the partner gets the note, and
  // only if both have confirmed.
  claim if ending is :rejected(note) {
    @has_told(old self, id, :bye(:rejected(none)))
      and if (old self).partner_of(id) is some(partner) {
        may_pass = (old self).has_confirmed(id) and (old self).has_confirmed(partner)
        @has_told(old self, partner, :bye(:rejected(if may_pass { note } else { none })))
      }
  }

  if @partner_of(id) is some(partner) {
    partners_ending = @ending_for_partner(id, ending)
    @waiting.remove(partner)
    remove_end(edit @pipes, edit @places, partner)
    @outboxes.post_if_connected(edit tx, partner, :bye(partners_ending))
  }

  @waiting.remove(id)
  remove_end(edit @pipes, edit @places, id)
  @outboxes.post_if_connected(edit tx, id, :bye(without_note(ending)))
}

fn Relay.ending_for_partner(self, id: DeviceId, ending: Ending) -> Ending {
  if ending is not :rejected(_) | :finished | :shutting_down { return :partner_left }

  // No data passes until both have confirmed, and that goes for a note too.
  offer = @offer_to(id) else return ending
  if @have_both_confirmed(offer) { ending } else { without_note(ending) }
}

fn without_note(ending: Ending) -> Ending {
  if ending is :rejected(_) { :rejected(none) } else { ending }
}

fn remove_end(edit pipes: Pipes, edit places: Places, id: DeviceId) {
  claim every other: DeviceId {
    pipes.get(other) == if other == id { none } else { (old pipes).get(other) }
  }

  claim every key: PlaceKey {
    identical(
      places.get(key),
      if (old pipes).get(id)?.key == key { none } else { (old places).get(key) },
    )
  }

  if pipes.get(id)?.key is some(key) { places.remove(key) }
  pipes.remove(id)
}

// The device's connection has closed, so only its partner will see a goodbye.
pub fn Relay.leave(edit self, edit tx: Tx, id: DeviceId, ending: Ending) {
  claim not @outboxes.has(id) and @spares_others(old self, id)
  claim every other: DeviceId {
    @outboxes.chunks(other) == if other == id { [] } else { (old @outboxes).chunks(other) }
  }

  @dismiss(edit tx, id, ending)
  @outboxes.remove(id)
  @to_judge.remove(id)
}

fn Relay.offer_to(self, id: DeviceId) -> Offer? { (try @waiting.get(id)).offer() }

fn Relay.partner_of(self, id: DeviceId) -> DeviceId? {
  @offer_to(id)?.partner else @pipes.get(id)?.partner
}

pub fn Relay.has_messages(self, id: DeviceId) -> Bool {
  claim result == not @outboxes.messages(id).is_empty()

  @outboxes.backlog(id) > 0
}

pub fn Relay.collect_messages(edit self, edit tx: Tx, id: DeviceId) -> List<Message> {
  claim result == (old @outboxes).messages(id)
  claim @outboxes.messages(id).is_empty() and @outboxes.differs_only_at(old @outboxes, id)

  // The partner may be waiting for the room that this makes.
  if @pipes.get(id) is some(end) { tx.wake_all(outboxes.wake_key(end.partner)) }
  @outboxes.collect(id)
}

// ## Finding a partner

pub fn Relay.add_taps(edit self, edit tx: Tx, id: DeviceId, times: [TapTime]) fails Ending {
  // Taps join this device's rhythm and no other. A pause begins a new one, unless it holds a word.
  claim if (old @waiting).get(id) is some(had) {
    (taps, can_restart) = (had.rhythm.taps(), had.stage is not :offered(_))
    succeeds == rhythm.can_add(taps, times, can_restart)
      and @waiting.get(id) is some(now)
      and now.rhythm.taps() == if succeeds { rhythm.latest(taps, times, can_restart) } else { taps }
  } else {
    succeeds and identical(self, old self)
  }

  claim every other: DeviceId {
    other == id or identical(@waiting.get(other), (old @waiting).get(other))
  }

  // New taps take the device out of line, until they have settled.
  claim if succeeds and @waiting.has(id) { not @to_judge.has(id) }

  // Whatever the taps and pauses, only a verdict can take a word away.
  claim every holder: DeviceId { @offer_to(holder) == (old self).offer_to(holder) }

  edit device = @waiting.get_to_edit(id) else return
  device.rhythm.add_taps(times, can_restart: device.stage is not :offered(_)) catch problem {
    fail match problem {
      :out_of_order => Ending.taps_out_of_order
      :too_many => Ending.too_many_taps
    }
  }

  if device.stage is not :offered(_) { device.stage = :tapping }
  @to_judge.remove(id)  // The new taps have to settle first.
  @outboxes.post(edit tx, id, :heard)
}

pub fn Relay.request_judging(edit self, edit tx: Tx, id: DeviceId) {
  claim @to_judge.has(id) and identical(self, Relay { ..old self, to_judge: @to_judge })

  @to_judge.push_back(id)
  tx.wake_all(judging_due)
}

pub fn Relay.next_to_judge(edit self) -> DeviceId? { @to_judge.pop_front() }

// Compares the device's taps with everyone else's, and tells it where it stands. That goes for a
// device that has a word too, so a pipe opens only if the match is still clear.
pub fn Relay.judge(edit self, edit tx: Tx, id: DeviceId) {
  // A clear match gets a word, as long as any is free.
  claim every other: DeviceId, word: Word {
    if are_partners(old @waiting, id, other) and (old self).is_free(word, id, other) {
      @partner_of(id) == other
    }
  }

  // Once both have confirmed it, their pipe opens.
  claim if (old self).offer_to(id) is some(offer)
      and offer.is_confirmed
      and (old self).offer_to(offer.partner)?.is_confirmed == true
      and are_partners(old @waiting, id, offer.partner) {
    @pipes.get(id)?.partner == offer.partner
  }

  // A doubtful match doesn't keep its word.
  claim if @offer_to(id) is some(offer) { are_partners(old @waiting, id, offer.partner) }

  // A device that's left without a partner is asked for more taps, or told that it's alone.
  claim if (old @waiting).has(id) and @partner_of(id) is none { @was_turned_down(old @waiting, id) }

  @withdraw_if_doubtful(edit tx, id)
  if @offer_to(id) is some(offer) {
    if @have_both_confirmed(offer) { @open_pipe(edit tx, id, offer.partner) }
  } else if @waiting.has(id) {
    @seek_partner(edit tx, id)
  }

  // A device that gets a word is taken out of line, so this verdict counts for the partner too.
  @reopen_verdicts(edit tx, id)
  if @offer_to(id) is some(offer) { @reopen_verdicts(edit tx, offer.partner) }
}

// Puts each device back in line whose word or `alone` the rival's taps have called into doubt.
fn Relay.reopen_verdicts(edit self, edit tx: Tx, rival: DeviceId) {
  claim identical(self, Relay { ..old self, to_judge: @to_judge })

  for id in @waiting.keys() {
    if matching.spoils_verdict(@waiting, rival, id) { @request_judging(edit tx, id) }
  }
}

fn Relay.seek_partner(edit self, edit tx: Tx, id: DeviceId) {
  proved require @offer_to(id) is none
  claim every other: DeviceId, word: Word {
    if are_partners(old @waiting, id, other) and (old self).is_free(word, id, other) {
      @offer_to(id)?.partner == other
    }
  }

  claim if @offer_to(id) is some(offer) {
    are_partners(old @waiting, id, offer.partner)
  } else {
    @was_turned_down(old @waiting, id)
  }

  claim identical(@pipes, old @pipes)

  if matching.is_too_plain(@waiting.at(id).rhythm) {
    prove every other: DeviceId { not matching.leads_clearly(@waiting, id, other) } by {
      matching.plain_rhythm_leads_nowhere(@waiting, id, other)
    }

    return @ask_for_more(edit tx, id)
  }

  best = matching.closest(@waiting, id) else return @tell_alone(edit tx, id)

  @withdraw_if_doubtful(edit tx, best)
  if @offer_to(best) is none and matching.is_clear_match(@waiting, id, best) {
    if @fresh_word(id, best) is some(word) { return @offer_word(edit tx, id, best, word) }
  }

  @ask_for_more(edit tx, id)
}

fn Relay.tell_alone(edit self, edit tx: Tx, id: DeviceId) {
  proved require @offer_to(id) is none
  claim @waiting.get(id)?.stage == :alone and identical(@pipes, old @pipes)

  @waiting.at_to_edit(id).stage = :alone
  @outboxes.post(edit tx, id, :alone)
}

fn Relay.ask_for_more(edit self, edit tx: Tx, id: DeviceId) {
  claim identical(@pipes, old @pipes) and every other: DeviceId {
    @waiting.get(other)?.stage
      == if other == id and (old self).offer_to(id) is none {
        :asked
      } else {
        (old @waiting).get(other)?.stage
      }
  }

  edit device = @waiting.at_to_edit(id)
  if device.stage is :asked | :offered(_) { return }
  device.stage = :asked
  @outboxes.post(edit tx, id, :more)
}

// If two pairs had the same word, each person could be joined to an impostor and not see it. And if
// a device saw a word twice, a late confirmation of the first would pass for one of the second.
fn Relay.fresh_word(self, a: DeviceId, b: DeviceId) -> Word? {
  claim if result is some(word) {
    @is_free(word, a, b)
  } else {
    every word: Word { not @is_free(word, a, b) }
  }

  seen = @waiting.at(a).shown_words + @waiting.at(b).shown_words
  words.pick(word => not seen.has(word) and not @is_on_offer(word))
}

fn Relay.is_on_offer(self, word: Word) -> Bool {
  claim result or every id: DeviceId { @offer_to(id)?.word != word }
  claim if result {
    any id: DeviceId { @offer_to(id)?.word == word }
  }

  @waiting.any((_, device) => device.offer()?.word == word)
}

fn Relay.offer_word(edit self, edit tx: Tx, a: DeviceId, b: DeviceId, word: Word) {
  proved require @offer_to(a) is none and @offer_to(b) is none
  proved require are_partners(@waiting, a, b)
  proved require @is_free(word, a, b)
  claim identical(@pipes, old @pipes) and @offer_to(a)?.partner == b

  @waiting.at_to_edit(a).show(word, b)
  @waiting.at_to_edit(b).show(word, a)
  prove every id: DeviceId {
    @offer_to(id)
      == if id == a {
        Offer { partner: b, word }
      } else if id == b {
        Offer { partner: a, word }
      } else {
        (old self).offer_to(id)
      }
  }

  proof matching.only_rhythms_matter(old @waiting, @waiting)
  @to_judge.remove(a)
  @to_judge.remove(b)
  @outboxes.post_to_both(edit tx, a, b, :word(word))
}

// Taps that came after the word was offered, from either device or a rival, may have spoiled the
// match.
fn Relay.withdraw_if_doubtful(edit self, edit tx: Tx, id: DeviceId) {
  claim every other: DeviceId {
    @offer_to(other) is none or @offer_to(other) == (old self).offer_to(other)
  }

  claim if (old self).offer_to(id) is some(offer)
      and not are_partners(old @waiting, id, offer.partner) {
    @offer_to(id) is none
  } else {
    identical(self, old self)
  }

  claim matching.have_same_matches(old @waiting, @waiting) and identical(@pipes, old @pipes)
  claim every other: DeviceId {
    @waiting.get(other)?.shown_words == (old @waiting).get(other)?.shown_words
  }

  offer = @offer_to(id) else return
  if matching.is_clear_match(@waiting, id, offer.partner) { return }
  @waiting.at_to_edit(id).stage = :asked
  @waiting.at_to_edit(offer.partner).stage = :asked
  prove every other: DeviceId {
    @offer_to(other)
      == if other == id or other == offer.partner { none } else { (old self).offer_to(other) }
  }

  prove every other: DeviceId {
    if @offer_to(other) is some(kept) { kept.partner != id and kept.partner != offer.partner }
  }

  proof matching.only_rhythms_matter(old @waiting, @waiting)
  @outboxes.post_to_both(edit tx, id, offer.partner, :withdrawn)
  @outboxes.post_to_both(edit tx, id, offer.partner, :more)
}

// ## Confirming

// The device names the word, since the offer may have changed while its owner was looking.
pub fn Relay.confirm(edit self, edit tx: Tx, id: DeviceId, word: Word?, kind: PipeKind) {
  claim every other: DeviceId {
    @offer_to(other)
      == if other == id and (old self).offer_to(id) is some(had) and had.word == word {
        Offer { ..had, is_confirmed: true, asked_for: kind }
      } else {
        (old self).offer_to(other)
      }
  }

  // The second confirmation puts the pair in line for the verdict that opens their pipe.
  claim if @offer_to(id) is some(offer)
      and offer.word == word
      and @offer_to(offer.partner)?.is_confirmed == true {
    @to_judge.has(id)
  }

  offer = @offer_to(id) else return @outboxes.post(edit tx, id, :wrong_word)
  if offer.word != word { return @outboxes.post(edit tx, id, :wrong_word) }

  confirmed = Offer { ..offer, is_confirmed: true, asked_for: kind }
  @waiting.at_to_edit(id).stage = :offered(confirmed)
  @outboxes.post(edit tx, id, :confirmed)
  if @have_both_confirmed(confirmed) { @request_judging(edit tx, id) }
}

// Whether the device and its partner have both confirmed, and have yet to be judged.
pub fn Relay.is_owed_answer(self, id: DeviceId) -> Bool {
  @offer_to(id) is some(offer) and @have_both_confirmed(offer)
}

fn Relay.have_both_confirmed(self, offer: Offer) -> Bool {
  offer.is_confirmed and @offer_to(offer.partner) is some(other) and other.is_confirmed
}

fn Relay.open_pipe(edit self, edit tx: Tx, a: DeviceId, b: DeviceId) {
  proved require @offer_to(a) is some(offer) and offer.partner == b and @have_both_confirmed(offer)
  proved require are_partners(@waiting, a, b)
  claim @pipes.get(a)?.partner == b

  is_kept = @offer_to(a)?.asked_for == :kept and @offer_to(b)?.asked_for == :kept
  (key_a, key_b): (PlaceKey?, PlaceKey?) = if is_kept {
    (add_place(edit @places, a), add_place(edit @places, b))
  } else {
    (none, none)
  }

  @waiting.remove(a)
  @waiting.remove(b)
  @pipes.put(a, PipeEnd { partner: b, key: key_a })
  @pipes.put(b, PipeEnd { partner: a, key: key_b })
  @outboxes.post(edit tx, a, if key_a is some(key) { :open_kept(key) } else { :open })
  @outboxes.post(edit tx, b, if key_b is some(key) { :open_kept(key) } else { :open })
}

// ## The pipe

// Whether to read the device's next command, or to let its partner catch up first.
pub fn Relay.has_room(self, id: DeviceId) -> Bool {
  end = @pipes.get(id) else return true
  @outboxes.backlog(end.partner) < max_backlog
}

pub fn Relay.forward(edit self, edit tx: Tx, id: DeviceId, chunk: Chunk) fails Ending {
  // Data passes only through an open pipe. It joins the end of the partner's outbox, and no other.
  claim if (old @pipes).get(id) is some(end)
      and not end.is_done
      and (old self).can_hold(id, chunk.size) {
    succeeds
      and (@is_away(end.partner)
        or @outboxes.messages(end.partner)
          == (old @outboxes).messages(end.partner) + [Message.data(chunk)])
      and @outboxes.differs_only_at(old @outboxes, end.partner)
  } else {
    fails and identical(@outboxes, old @outboxes)
  }

  // In a kept pipe, it also joins the end of the sender's document, and no other.
  claim every key: PlaceKey {
    if succeeds and @key_of(id) == key {
      @bytes_sent(key) == (old self).bytes_sent(key) + chunk.value
    } else {
      identical(@places.get(key), (old @places).get(key))
    }
  }

  claim identical(self, Relay { ..old self, outboxes: @outboxes, places: @places })

  partner = @receiver(id)
  if @key_of(id) is some(key) {
    edit place = @places.at_to_edit(key)
    place.document.add(chunk)
    place.active_at = Clock.monotonic()
  }

  @outboxes.post_if_connected(edit tx, partner, :data(chunk))
}

// The device has nothing more to send, though it can still receive.
pub fn Relay.finish(edit self, edit tx: Tx, id: DeviceId) fails Ending {
  // The pipe stays open until both have finished.
  claim if (old @pipes).get(id) is some(end) and not end.is_done {
    succeeds
      and @spares_others(old self, id)
      and if (old self).is_settled(id) and (old self).has_finished(end.partner) {
        @true_screen(id) == :closed
          and @outboxes.messages(end.partner)
            == (old @outboxes).messages(end.partner) + [Message.done, :bye(:finished)]
      } else {
        @pipes.get(id) == PipeEnd { ..end, is_done: true }
          and @pipes.get(end.partner) == (old @pipes).get(end.partner)
      }
  } else {
    fails and identical(self, old self)
  }

  partner = @receiver(id)
  @pipes.at_to_edit(id).is_done = true
  @outboxes.post_if_connected(edit tx, partner, :done)
  @close_if_finished(edit tx, id)
}

fn Relay.close_if_finished(edit self, edit tx: Tx, id: DeviceId) {
  proved require @pipes.has(id)
  claim if (old @pipes).get(id) is some(end)
      and (old self).has_finished(id)
      and (old self).has_finished(end.partner) {
    not @pipes.has(id)
      and not @waiting.has(id)
      and @spares_others(old self, id)
      and @outboxes.messages(end.partner)
        == (old @outboxes).messages(end.partner) + [Message.bye(:finished)]
  } else {
    identical(self, old self)
  }

  if @has_finished(id) and @has_finished(@pipes.at(id).partner) { @dismiss(edit tx, id, :finished) }
}

// Whether the device has sent its whole document, has any receipts that it's due, and isn't away.
fn Relay.has_finished(self, id: DeviceId) -> Bool {
  claim result == (@pipes.get(id)?.is_done == true and @is_settled(id))

  end = @pipes.at(id)
  key = end.key else return end.is_done
  place = @places.at(key)
  end.is_done and place.document.reported == place.document.sent and place.dropped_at is none
}

fn Relay.receiver(self, sender: DeviceId) -> DeviceId fails Ending {
  end = @pipes.get(sender) else fail :not_open
  if end.is_done { fail :not_open }
  end.partner
}

// ## Terms for claims

// What the device ought to be showing.
spec fn Relay.true_screen(self, id: DeviceId) -> screen.Screen {
  screen_in(@waiting, @pipes, @places, id)
}

spec fn screen_in(waiting: Devices, pipes: Pipes, places: Places, id: DeviceId) -> screen.Screen {
  if pipe_screen(pipes, places, id) is some(shown) { return shown }
  device = waiting.get(id) else return :closed
  match device.stage {
    :tapping => :blank
    :alone => :alone
    :asked => :asked
    :offered(offer) => if offer.is_confirmed {
      :confirmed(offer.word)
    } else {
      :showing(offer.word)
    }
  }
}

// Whether neither device has been shown the word before, and nobody is being shown it now.
spec fn Relay.is_free(self, word: Word, a: DeviceId, b: DeviceId) -> Bool {
  not @has_seen(a, word)
    and not @has_seen(b, word)
    and every id: DeviceId { @offer_to(id)?.word != word }
}

spec fn Relay.has_seen(self, id: DeviceId, word: Word) -> Bool {
  @waiting.get(id) is some(device) and device.shown_words.has(word)
}

// Whether the device has confirmed the word that it holds, or that opened its pipe.
spec fn Relay.has_confirmed(self, id: DeviceId) -> Bool {
  @pipes.has(id) or @offer_to(id)?.is_confirmed == true
}

// Whether just this message has joined the device's queue, or nothing if it has no connection.
spec fn Relay.has_told(self, before: Relay, id: DeviceId, message: Message) -> Bool {
  @outboxes.messages(id)
    == before.outboxes.messages(id) + if before.outboxes.has(id) { [message] } else { [] }
}

// Whether the device stands as it should, if it had no match among those who were judged.
spec fn Relay.was_turned_down(self, judged: Devices, id: DeviceId) -> Bool {
  @waiting.get(id)?.stage == if matching.awaits_others(judged, id) { :alone } else { :asked }
}

// Whether the device has lost nothing, unless that's a word whose match had turned doubtful.
spec fn Relay.keeps_place(self, before: Relay, id: DeviceId) -> Bool {
  if before.pipes.has(id) { return @pipes.get(id) == before.pipes.get(id) }
  if before.offer_to(id) is some(had) and are_partners(before.waiting, id, had.partner) {
    return @pipes.has(id)
      or @was_offered(id, had) and (not had.is_confirmed or @offer_to(id)?.is_confirmed == true)
  }

  not before.waiting.has(id) or @waiting.has(id) or @pipes.has(id)
}

// Whether nothing has changed for anyone but this device and its partner.
spec fn Relay.spares_others(self, before: Relay, id: DeviceId) -> Bool {
  every other: DeviceId {
    if other != id and before.partner_of(id) != other { @is_same_for(before, other) }
  }
}

spec fn Relay.is_same_for(self, before: Relay, id: DeviceId) -> Bool {
  identical(@waiting.get(id), before.waiting.get(id))
    and @pipes.get(id) == before.pipes.get(id)
    and identical(@place_of(id), before.place_of(id))
    and @outboxes.is_same_for(before.outboxes, id)
}

// Whether the device is in a pipe with this partner, or has gone.
spec fn Relay.is_past_pairing(self, id: DeviceId, partner: DeviceId) -> Bool {
  id < @next_id and not @waiting.has(id) and (@pipes.get(id)?.partner else partner) == partner
}

spec fn Relay.was_offered(self, id: DeviceId, offer: Offer) -> Bool {
  @offer_to(id) is some(had) and had.partner == offer.partner and had.word == offer.word
}
