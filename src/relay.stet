// The state that all connections share, and its rules. A change runs on a draft, so if it fails or
// panics, the state stays as it was and the other connections carry on.
//
// The changes themselves are in its parts, which are listed in the order that a device meets them.
part arrivals, verdicts, confirming, pipes, kept, privacy

import codec
import shared_state { KeyQueue, SharedState, Table, Tx, Visitor }
import tasks
import ./device { Device, DeviceId, Devices, Offer }
import ./document { Document }
import ./matching { are_partners }
import ./outboxes { Outboxes }
import ./protocol { Chunk, Ending, GivenWord, Message, Note, PipeKind, PlaceKey, Progress }
import ./rhythm { TapTime }
import ./screen
import ./words { Word }

pub const pipe_timeout = 10m

pub shared port Shared = SharedState<Relay>

// One device's end of an open pipe. A device is done once it has sent `done`, and only the pipe as
// a whole is said to finish.
data PipeEnd {
  partner: DeviceId,
  is_done: Bool = false,
  key: PlaceKey? = none,  // This is set in a kept pipe.
}

type Pipes = Table<DeviceId, PipeEnd>

// A device is first waiting, and then has a pipe. One that has been dismissed keeps just its
// outbox, until its task has sent the goodbye. One that's away keeps all but its outbox.
pub type Relay {
  waiting: Devices = Table(),
  pipes: Pipes = Table(),
  places: Places = Table(),
  outboxes: Outboxes = Outboxes(),
  to_judge: KeyQueue<DeviceId> = KeyQueue(),
  next_id: DeviceId = 0,
}
  // Partners have the same word, and nobody else has it.
  claim every id: DeviceId {
    if @offer_to(id) is some(mine) {
      mine.partner != id
        and @offer_to(mine.partner) is some(theirs)
        and theirs.partner == id
        and theirs.word == mine.word
    }
  }

  claim every a: DeviceId, b: DeviceId {
    if @offer_to(a) is some(mine) and @offer_to(b) is some(theirs) and mine.word == theirs.word {
      b == a or b == mine.partner
    }
  }

  // A pipe has exactly two ends, and a newcomer can't take over either.
  claim every id: DeviceId {
    if @pipes.get(id) is some(mine) {
      mine.partner != id and @pipes.get(mine.partner)?.partner == id and not @waiting.has(id)
    }
  }

  // Each end of a kept pipe has a place of its own, and each place has just one holder.
  claim every id: DeviceId {
    if @pipes.get(id) is some(end) and end.key is some(key) {
      @places.get(key)?.holder == id and @key_of(end.partner) is not none
    }
  }

  claim every key: PlaceKey {
    if @places.get(key) is some(place) { @key_of(place.holder) == key }
  }

  claim every id: DeviceId {
    if @place_of(id) is some(mine) and @partners_place(id) is some(theirs) {
      mine.resumed_from <= theirs.document.sent
    }
  }

  claim every id: DeviceId {
    if @waiting.has(id) or @pipes.has(id) and not @is_away(id) { @outboxes.has(id) }
  }

  claim every id: DeviceId {
    if @outboxes.has(id) or @pipes.has(id) { id < @next_id }
  }

  // What a device is sent tells it just where it stands, so the rules here are about what the two
  // people see. No message that changes its screen is left out, and none comes out of turn.
  claim every id: DeviceId {
    if @outboxes.screen(id) is some(shown) { shown == @true_screen(id) }
  }

  // Two devices are shown a word only when each is the other's best match by a clear margin.
  claim every method {
    every id: DeviceId {
      if @offer_to(id) is some(offer) and not (old self).was_offered(id, offer) {
        matching.leads_clearly(@waiting, id, offer.partner)
      }
    }
  }

  // A pipe opens only between two that have both confirmed, and whose match is still clear.
  // It's kept if both asked for that.
  claim every method except [resume, take_over] {
    every id: DeviceId {
      if @pipes.get(id) is some(end) and (old @pipes).get(id)?.partner != end.partner {
        (old self).offer_to(id) is some(offer)
          and offer.partner == end.partner
          and offer.is_confirmed
          and matching.leads_clearly(old @waiting, id, end.partner)
          and (end.key is not none)
            == (offer.asked_for == :kept and (old self).offer_to(end.partner)?.asked_for == :kept)
      }
    }
  }

  // Only `confirm` confirms, and a confirmation never carries over to another word or partner.
  claim every method except [confirm] {
    every id: DeviceId {
      if @offer_to(id) is some(offer) and offer.is_confirmed { (old self).offer_to(id) == offer }
    }
  }

  // A device is judged on the taps that it sent, and on nothing else.
  claim every method except [add_taps] {
    every id: DeviceId {
      if @waiting.get(id) is some(device) {
        device.rhythm.taps() == ((old @waiting).get(id)?.rhythm.taps() else [])
      }
    }
  }

  // A device is never shown a word twice, so a late confirmation can't pass for a new one.
  claim every id: DeviceId {
    if @offer_to(id) is some(offer) { @has_seen(id, offer.word) }
  }

  claim every method {
    every id: DeviceId, word: Word {
      if @waiting.has(id) and (old self).has_seen(id, word) {
        @has_seen(id, word)
          and if @offer_to(id) is some(offer) and offer.word == word {
            (old self).was_offered(id, offer)
          }
      }
    }
  }

  // Only `dismiss`, its callers and a resume end a device's wait, its pipe or a word that's still
  // deserved.
  claim every method except [
    dismiss,
    leave,
    mark_done,
    finish_if_ready,
    report,
    resume,
    take_over,
    drop_out,
    end_overdue_pipe,
  ] {
    every id: DeviceId { @keeps_place(old self, id) }
  }

  // A device that has had a pipe never waits again, or gets another partner but by a resume.
  claim every method except [resume, take_over] {
    every id: DeviceId, partner: DeviceId {
      if (old self).is_past_pairing(id, partner) { @is_past_pairing(id, partner) }
    }
  }

  // Only `forward` and a resume put data in an outbox, and none is taken out until it's collected.
  claim every method except [
    forward,
    resume,
    take_over,
    collect_messages,
    arrive,
    leave,
    drop_out,
  ] {
    every id: DeviceId { @outboxes.chunks(id) == (old @outboxes).chunks(id) }
  }

  // Two keys that share a pipe do so until it ends.
  claim every method {
    every key: PlaceKey {
      if @places.has(key) and (old @places).has(key) {
        @partners_key(key) == (old self).partners_key(key)
      }
    }
  }

  // Only a resume gives a place to another connection.
  claim every method except [resume, take_over] {
    every key: PlaceKey {
      if @places.get(key) is some(place) and (old @places).get(key) is some(had) {
        place.holder == had.holder and place.resumed_from == had.resumed_from
      }
    }
  }

  // A kept document is just what was forwarded, and only a report says that any of it has arrived.
  claim every method except [forward] {
    every key: PlaceKey {
      if @places.has(key) { @bytes_sent(key) == (old self).bytes_sent(key) }
    }
  }

  claim every method except [report, resume] {
    every key: PlaceKey {
      if @places.has(key) { @count_reported(key) == (old self).count_reported(key) }
    }
  }

fn Relay.visit_tables(edit self, edit visitor: Visitor) {
  @waiting.visit(edit visitor)
  @pipes.visit(edit visitor)
  @places.visit(edit visitor)
  @outboxes.visit(edit visitor)
  @to_judge.visit(edit visitor)
}

pub fn new() -> SharedState<Relay> { shared_state.new(Relay {}, Relay.visit_tables) }

fn Relay.offer_to(self, id: DeviceId) -> Offer? { (try @waiting.get(id)).offer() }

fn Relay.partner_of(self, id: DeviceId) -> DeviceId? {
  @offer_to(id)?.partner else @pipes.get(id)?.partner
}

pub fn Relay.has_messages(self, id: DeviceId) -> Bool {
  claim result == not @outboxes.messages(id).is_empty()

  @outboxes.backlog(id) > 0
}

pub fn Relay.collect_messages(edit self, edit tx: Tx, id: DeviceId) -> List<Message> {
  claim result == (old @outboxes).messages(id)
  claim @outboxes.messages(id).is_empty() and @outboxes.differs_only_at(old @outboxes, id)

  // The partner may be waiting for the room that this makes.
  if @pipes.get(id) is some(end) { tx.wake_all(outboxes.wake_key(end.partner)) }
  @outboxes.collect(id)
}

// ## Terms for claims

// What the device ought to be showing.
spec fn Relay.true_screen(self, id: DeviceId) -> screen.Screen {
  screen_in(@waiting, @pipes, @places, id)
}

spec fn screen_in(waiting: Devices, pipes: Pipes, places: Places, id: DeviceId) -> screen.Screen {
  if pipe_screen(pipes, places, id) is some(shown) { return shown }
  device = waiting.get(id) else return :closed
  match device.stage {
    :tapping => :blank
    :alone => :alone
    :asked => :asked
    :offered(offer) => if offer.is_confirmed {
      :confirmed(offer.word)
    } else {
      :showing(offer.word)
    }
  }
}

spec fn Relay.has_seen(self, id: DeviceId, word: Word) -> Bool {
  @waiting.get(id) is some(device) and device.shown_words.has(word)
}

// Whether the device has lost nothing, unless that's a word whose match had turned doubtful.
spec fn Relay.keeps_place(self, before: Relay, id: DeviceId) -> Bool {
  if before.pipes.has(id) { return @pipes.get(id) == before.pipes.get(id) }
  if before.offer_to(id) is some(had) and are_partners(before.waiting, id, had.partner) {
    return @pipes.has(id)
      or @was_offered(id, had) and (not had.is_confirmed or @offer_to(id)?.is_confirmed == true)
  }

  not before.waiting.has(id) or @waiting.has(id) or @pipes.has(id)
}

// Whether nothing has changed for anyone but this device and its partner.
spec fn Relay.spares_others(self, before: Relay, id: DeviceId) -> Bool {
  every other: DeviceId {
    if other != id and before.partner_of(id) != other { @is_same_for(before, other) }
  }
}

spec fn Relay.is_same_for(self, before: Relay, id: DeviceId) -> Bool {
  identical(@waiting.get(id), before.waiting.get(id))
    and @pipes.get(id) == before.pipes.get(id)
    and identical(@place_of(id), before.place_of(id))
    and @outboxes.is_same_for(before.outboxes, id)
}

// Whether the device is in a pipe with this partner, or has gone.
spec fn Relay.is_past_pairing(self, id: DeviceId, partner: DeviceId) -> Bool {
  id < @next_id and not @waiting.has(id) and (@pipes.get(id)?.partner else partner) == partner
}

spec fn Relay.was_offered(self, id: DeviceId, offer: Offer) -> Bool {
  @offer_to(id) is some(had) and had.partner == offer.partner and had.word == offer.word
}
