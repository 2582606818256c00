// How a device joins the relay, and how its part in it ends.
part of relay

pub fn Relay.arrive(edit self) -> DeviceId {
  claim not (old @outboxes).has(result) and @true_screen(result) == :blank
  claim @outboxes.messages(result).is_empty() and @outboxes.differs_only_at(old @outboxes, result)

  id = @next_id
  @next_id += 1
  @waiting.put(id, Device {})
  @outboxes.add(id)
  id
}

// Ends the device's part in everything, and has its task say goodbye.
pub fn Relay.dismiss(edit self, edit tx: Tx, id: DeviceId, ending: Ending) {
  claim @true_screen(id) == :closed and @spares_others(old self, id)
  claim not @pipes.has(id) and not @waiting.has(id)
  claim if (old self).partner_of(id) is some(partner) { not @pipes.has(partner) }
  claim every key: PlaceKey {
    if (old @places).get(key) is some(had)
        and had.holder != id
        and (old self).partner_of(id) != had.holder {
      identical(@places.get(key), had)
    } else {
      not @places.has(key)
    }
  }

  // Both are told of a rejection, after all that they were due. Only the partner gets the note, and
  // only if both have confirmed.
  claim if ending is :rejected(note) {
    @has_told(old self, id, :bye(:rejected(none)))
      and if (old self).partner_of(id) is some(partner) {
        may_pass = (old self).has_confirmed(id) and (old self).has_confirmed(partner)
        @has_told(old self, partner, :bye(:rejected(if may_pass { note } else { none })))
      }
  }

  if @partner_of(id) is some(partner) {
    partners_ending = @ending_for_partner(id, ending)
    @waiting.remove(partner)
    remove_end(edit @pipes, edit @places, partner)
    @outboxes.post_if_connected(edit tx, partner, :bye(partners_ending))
  }

  @waiting.remove(id)
  remove_end(edit @pipes, edit @places, id)
  @outboxes.post_if_connected(edit tx, id, :bye(without_note(ending)))
}

fn Relay.ending_for_partner(self, id: DeviceId, ending: Ending) -> Ending {
  if ending is not :rejected(_) | :finished | :shutting_down { return :partner_left }

  // No data passes until both have confirmed, and that goes for a note too.
  offer = @offer_to(id) else return ending
  if @have_both_confirmed(offer) { ending } else { without_note(ending) }
}

fn without_note(ending: Ending) -> Ending {
  if ending is :rejected(_) { :rejected(none) } else { ending }
}

fn remove_end(edit pipes: Pipes, edit places: Places, id: DeviceId) {
  claim every other: DeviceId {
    pipes.get(other) == if other == id { none } else { (old pipes).get(other) }
  }

  claim every key: PlaceKey {
    identical(
      places.get(key),
      if (old pipes).get(id)?.key == key { none } else { (old places).get(key) },
    )
  }

  if pipes.get(id)?.key is some(key) { places.remove(key) }
  pipes.remove(id)
}

// The device's connection has closed, so only its partner will see a goodbye.
pub fn Relay.leave(edit self, edit tx: Tx, id: DeviceId, ending: Ending) {
  claim not @outboxes.has(id) and @spares_others(old self, id)
  claim every other: DeviceId {
    @outboxes.chunks(other) == if other == id { [] } else { (old @outboxes).chunks(other) }
  }

  @dismiss(edit tx, id, ending)
  @outboxes.remove(id)
  @to_judge.remove(id)
}

// ## Terms for claims

// Whether the device has confirmed the word that it holds, or that opened its pipe.
spec fn Relay.has_confirmed(self, id: DeviceId) -> Bool {
  @pipes.has(id) or @offer_to(id)?.is_confirmed == true
}

// Whether just this message has joined the device's queue, or nothing if it has no connection.
spec fn Relay.has_told(self, before: Relay, id: DeviceId, message: Message) -> Bool {
  @outboxes.messages(id)
    == before.outboxes.messages(id) + if before.outboxes.has(id) { [message] } else { [] }
}
