// Confirming a word, which opens the pipe once both devices have done it.
part of relay

// The device names the word, since the offer may have changed while its owner was looking.
pub fn Relay.confirm(edit self, edit tx: Tx, id: DeviceId, word: GivenWord, kind: PipeKind) {
  claim every other: DeviceId {
    @offer_to(other)
      == if other == id and (old self).offer_to(id) is some(had) and word == :known(had.word) {
        Offer { ..had, is_confirmed: true, asked_for: kind }
      } else {
        (old self).offer_to(other)
      }
  }

  // The second confirmation puts the pair in line for the verdict that opens their pipe.
  claim if @offer_to(id) is some(offer)
      and word == :known(offer.word)
      and @offer_to(offer.partner)?.is_confirmed == true {
    @to_judge.has(id)
  }

  offer = @offer_to(id) else return @outboxes.post(edit tx, id, :wrong_word)
  if word != :known(offer.word) { return @outboxes.post(edit tx, id, :wrong_word) }

  confirmed = Offer { ..offer, is_confirmed: true, asked_for: kind }
  @waiting.at_to_edit(id).stage = :offered(confirmed)
  @outboxes.post(edit tx, id, :confirmed)
  if @have_both_confirmed(confirmed) { @request_judging(edit tx, id) }
}

// Whether the device and its partner have both confirmed, and have yet to be judged.
pub fn Relay.is_owed_answer(self, id: DeviceId) -> Bool {
  @offer_to(id) is some(offer) and @have_both_confirmed(offer)
}

fn Relay.have_both_confirmed(self, offer: Offer) -> Bool {
  offer.is_confirmed and @offer_to(offer.partner) is some(other) and other.is_confirmed
}

fn Relay.open_pipe(edit self, edit tx: Tx, a: DeviceId, b: DeviceId) {
  proved require @offer_to(a) is some(offer) and offer.partner == b and @have_both_confirmed(offer)
  proved require are_partners(@waiting, a, b)
  claim @pipes.get(a)?.partner == b

  is_kept = @offer_to(a)?.asked_for == :kept and @offer_to(b)?.asked_for == :kept
  (key_a, key_b): (PlaceKey?, PlaceKey?) = if is_kept {
    (add_place(edit @places, a), add_place(edit @places, b))
  } else {
    (none, none)
  }

  @waiting.remove(a)
  @waiting.remove(b)
  @pipes.put(a, PipeEnd { partner: b, key: key_a })
  @pipes.put(b, PipeEnd { partner: a, key: key_b })
  @outboxes.post(edit tx, a, if key_a is some(key) { :open_kept(key) } else { :open })
  @outboxes.post(edit tx, b, if key_b is some(key) { :open_kept(key) } else { :open })
}
