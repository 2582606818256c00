// A proof that what one pair sends through its pipe makes no difference to what anyone else is
// sent. Nothing here runs. It follows two relays in which devices `a` and `b` send different
// documents and notes, and shows that those reach only their two outboxes, where nobody else can
// see them.
//
// It covers each function that looks in an outbox. Claims in main.stet keep the rest of the program
// from looking, so that does the same in both relays.
part of relay

pub type Twins { one: Relay, other: Relay, a: DeviceId, b: DeviceId }
  // `a` and `b` have a pipe between them, or have left it.
  claim @one.is_past_pairing(@a, @b) and @one.is_past_pairing(@b, @a)

  // The relays differ only in what's waiting to be sent to those two, and in their own places.
  claim identical(@one.waiting, @other.waiting)
  claim identical(@one.pipes, @other.pipes)
  claim every key: PlaceKey {
    @is_theirs(key) or identical(@one.places.get(key), @other.places.get(key))
  }

  claim identical(@one.to_judge, @other.to_judge) and @one.next_id == @other.next_id
  claim every id: DeviceId {
    id == @a or id == @b or @one.outboxes.messages(id) == @other.outboxes.messages(id)
  }

spec fn Twins.is_theirs(self, key: PlaceKey) -> Bool {
  @one.key_of(@a) == key or @one.key_of(@b) == key
}

// This starts from any open pipe in any relay.
pub fn Twins.of(relay: Relay, a: DeviceId) -> Twins? {
  claim (result is not none) == relay.pipes.has(a)

  Twins { one: relay, other: relay, a, b: (try relay.pipes.get(a)).partner }
}

// ## The secret

// Either of the pair sends a chunk, in just one of the relays.
pub fn Twins.send_secret(edit self, edit tx: Tx, is_from_a: Bool, is_in_one: Bool, chunk: Chunk) {
  sender = if is_from_a { @a } else { @b }
  if is_in_one {
    @one.forward(edit tx, sender, chunk) catch _ {}
  } else {
    @other.forward(edit tx, sender, chunk) catch _ {}
  }
}

// Either of the pair rejects, with a different note in each relay.
pub fn Twins.reject(edit self, edit tx: Tx, is_from_a: Bool, note: Note?, other_note: Note?) {
  sender = if is_from_a { @a } else { @b }
  @one.dismiss(edit tx, sender, :rejected(note))
  @other.dismiss(edit tx, sender, :rejected(other_note))
}

// ## What anyone else can see
// Each result says whether the two relays gave the same answer.

pub fn Twins.collect_messages(edit self, edit tx: Tx, id: DeviceId) -> Bool {
  claim result or id == @a or id == @b

  @one.collect_messages(edit tx, id) == @other.collect_messages(edit tx, id)
}

pub fn Twins.poll(self, id: DeviceId) -> Bool {
  claim result or id == @a or id == @b

  @one.has_messages(id) == @other.has_messages(id) and @one.has_room(id) == @other.has_room(id)
}

// A resume also looks at a backlog and a document, but only of the pipe whose key it gives.
pub proof fn resume_tells_nothing(twins: Twins, id: DeviceId, key: PlaceKey, count: Int) {
  require not twins.is_theirs(key)
  claim twins.one.can_resume(id, key, count) == twins.other.can_resume(id, key, count)
}
