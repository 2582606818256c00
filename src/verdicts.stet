// Takes in taps and judges them, which gives a device a word, `more` or `alone`.
part of relay

pub const judging_due = tasks.Notify.new()

pub fn Relay.add_taps(edit self, edit tx: Tx, id: DeviceId, times: [TapTime]) fails Ending {
  // Taps join this device's rhythm and no other. A pause begins a new one, unless it holds a word.
  claim if (old @waiting).get(id) is some(had) {
    (taps, can_restart) = (had.rhythm.taps(), had.stage is not :offered(_))
    succeeds == rhythm.can_add(taps, times, can_restart)
      and @waiting.get(id) is some(now)
      and now.rhythm.taps() == if succeeds { rhythm.latest(taps, times, can_restart) } else { taps }
  } else {
    succeeds and identical(self, old self)
  }

  claim every other: DeviceId {
    other == id or identical(@waiting.get(other), (old @waiting).get(other))
  }

  // New taps take the device out of line, until they have settled.
  claim if succeeds and @waiting.has(id) { not @to_judge.has(id) }

  // Whatever the taps and pauses, only a verdict can take a word away.
  claim every holder: DeviceId { @offer_to(holder) == (old self).offer_to(holder) }

  edit device = @waiting.get_to_edit(id) else return
  device.rhythm.add_taps(times, can_restart: device.stage is not :offered(_)) catch problem {
    fail match problem {
      :out_of_order => Ending.taps_out_of_order
      :too_many => Ending.too_many_taps
    }
  }

  if device.stage is not :offered(_) { device.stage = :tapping }
  @to_judge.remove(id)  // The new taps have to settle first.
  @outboxes.post(edit tx, id, :heard)
}

pub fn Relay.request_judging(edit self, edit tx: Tx, id: DeviceId) {
  claim @to_judge.has(id) and identical(self, Relay { ..old self, to_judge: @to_judge })

  @to_judge.push_back(id)
  tx.wake_all(judging_due)
}

pub fn Relay.next_to_judge(edit self) -> DeviceId? { @to_judge.pop_front() }

// Compares the device's taps with everyone else's, and tells it where it stands. That goes for a
// device that has a word too, so a pipe opens only if the match is still clear.
pub fn Relay.judge(edit self, edit tx: Tx, id: DeviceId) {
  // A clear match gets a word, as long as any is free.
  claim every other: DeviceId, word: Word {
    if are_partners(old @waiting, id, other) and (old self).is_free(word, id, other) {
      @partner_of(id) == other
    }
  }

  // Once both have confirmed it, their pipe opens.
  claim if (old self).offer_to(id) is some(offer)
      and offer.is_confirmed
      and (old self).offer_to(offer.partner)?.is_confirmed == true
      and are_partners(old @waiting, id, offer.partner) {
    @pipes.get(id)?.partner == offer.partner
  }

  // A doubtful match doesn't keep its word.
  claim if @offer_to(id) is some(offer) { are_partners(old @waiting, id, offer.partner) }

  // A device that's left without a partner is asked for more taps, or told that it's alone.
  claim if (old @waiting).has(id) and @partner_of(id) is none { @was_turned_down(old @waiting, id) }

  @withdraw_if_doubtful(edit tx, id)
  if @offer_to(id) is some(offer) {
    if @have_both_confirmed(offer) { @open_pipe(edit tx, id, offer.partner) }
  } else if @waiting.has(id) {
    @seek_partner(edit tx, id)
  }

  // A device that gets a word is taken out of line, so this verdict counts for the partner too.
  @reopen_verdicts(edit tx, id)
  if @offer_to(id) is some(offer) { @reopen_verdicts(edit tx, offer.partner) }
}

// Puts each device back in line whose word or `alone` the rival's taps have called into doubt.
fn Relay.reopen_verdicts(edit self, edit tx: Tx, rival: DeviceId) {
  claim identical(self, Relay { ..old self, to_judge: @to_judge })

  for id in @waiting.keys() {
    if matching.spoils_verdict(@waiting, rival, id) { @request_judging(edit tx, id) }
  }
}

fn Relay.seek_partner(edit self, edit tx: Tx, id: DeviceId) {
  proved require @offer_to(id) is none
  claim every other: DeviceId, word: Word {
    if are_partners(old @waiting, id, other) and (old self).is_free(word, id, other) {
      @offer_to(id)?.partner == other
    }
  }

  claim if @offer_to(id) is some(offer) {
    are_partners(old @waiting, id, offer.partner)
  } else {
    @was_turned_down(old @waiting, id)
  }

  claim identical(@pipes, old @pipes)

  if matching.is_too_plain(@waiting.at(id).rhythm) {
    prove every other: DeviceId { not matching.leads_clearly(@waiting, id, other) } by {
      matching.plain_rhythm_leads_nowhere(@waiting, id, other)
    }

    return @ask_for_more(edit tx, id)
  }

  best = matching.closest(@waiting, id) else return @tell_alone(edit tx, id)

  @withdraw_if_doubtful(edit tx, best)
  if @offer_to(best) is none and matching.is_clear_match(@waiting, id, best) {
    if @fresh_word(id, best) is some(word) { return @offer_word(edit tx, id, best, word) }
  }

  @ask_for_more(edit tx, id)
}

fn Relay.tell_alone(edit self, edit tx: Tx, id: DeviceId) {
  proved require @offer_to(id) is none
  claim @waiting.get(id)?.stage == :alone and identical(@pipes, old @pipes)

  @waiting.at_to_edit(id).stage = :alone
  @outboxes.post(edit tx, id, :alone)
}

fn Relay.ask_for_more(edit self, edit tx: Tx, id: DeviceId) {
  claim identical(@pipes, old @pipes) and every other: DeviceId {
    @waiting.get(other)?.stage
      == if other == id and (old self).offer_to(id) is none {
        :asked
      } else {
        (old @waiting).get(other)?.stage
      }
  }

  edit device = @waiting.at_to_edit(id)
  if device.stage is :asked | :offered(_) { return }
  device.stage = :asked
  @outboxes.post(edit tx, id, :more)
}

// If two pairs had the same word, each person could be joined to an impostor and not see it. And if
// a device saw a word twice, a late confirmation of the first would pass for one of the second.
fn Relay.fresh_word(self, a: DeviceId, b: DeviceId) -> Word? {
  claim if result is some(word) {
    @is_free(word, a, b)
  } else {
    every word: Word { not @is_free(word, a, b) }
  }

  seen = @waiting.at(a).shown_words + @waiting.at(b).shown_words
  words.pick(word => not seen.has(word) and not @is_on_offer(word))
}

fn Relay.is_on_offer(self, word: Word) -> Bool {
  claim result or every id: DeviceId { @offer_to(id)?.word != word }
  claim if result {
    any id: DeviceId { @offer_to(id)?.word == word }
  }

  @waiting.any((_, device) => device.offer()?.word == word)
}

fn Relay.offer_word(edit self, edit tx: Tx, a: DeviceId, b: DeviceId, word: Word) {
  proved require @offer_to(a) is none and @offer_to(b) is none
  proved require are_partners(@waiting, a, b)
  proved require @is_free(word, a, b)
  claim identical(@pipes, old @pipes) and @offer_to(a)?.partner == b

  @waiting.at_to_edit(a).show(word, b)
  @waiting.at_to_edit(b).show(word, a)
  prove every id: DeviceId {
    @offer_to(id)
      == if id == a {
        Offer { partner: b, word }
      } else if id == b {
        Offer { partner: a, word }
      } else {
        (old self).offer_to(id)
      }
  }

  proof matching.only_rhythms_matter(old @waiting, @waiting)
  @to_judge.remove(a)
  @to_judge.remove(b)
  @outboxes.post_to_both(edit tx, a, b, :word(word))
}

// Taps that came after the word was offered, from either device or a rival, may have spoiled the
// match.
fn Relay.withdraw_if_doubtful(edit self, edit tx: Tx, id: DeviceId) {
  claim every other: DeviceId {
    @offer_to(other) is none or @offer_to(other) == (old self).offer_to(other)
  }

  claim if (old self).offer_to(id) is some(offer)
      and not are_partners(old @waiting, id, offer.partner) {
    @offer_to(id) is none
  } else {
    identical(self, old self)
  }

  claim matching.have_same_matches(old @waiting, @waiting) and identical(@pipes, old @pipes)
  claim every other: DeviceId {
    @waiting.get(other)?.shown_words == (old @waiting).get(other)?.shown_words
  }

  offer = @offer_to(id) else return
  if matching.is_clear_match(@waiting, id, offer.partner) { return }
  @waiting.at_to_edit(id).stage = :asked
  @waiting.at_to_edit(offer.partner).stage = :asked
  prove every other: DeviceId {
    @offer_to(other)
      == if other == id or other == offer.partner { none } else { (old self).offer_to(other) }
  }

  prove every other: DeviceId {
    if @offer_to(other) is some(kept) { kept.partner != id and kept.partner != offer.partner }
  }

  proof matching.only_rhythms_matter(old @waiting, @waiting)
  @outboxes.post_to_both(edit tx, id, offer.partner, :withdrawn)
  @outboxes.post_to_both(edit tx, id, offer.partner, :more)
}

// ## Terms for claims

// Whether neither device has been shown the word before, and nobody is being shown it now.
spec fn Relay.is_free(self, word: Word, a: DeviceId, b: DeviceId) -> Bool {
  not @has_seen(a, word)
    and not @has_seen(b, word)
    and every id: DeviceId { @offer_to(id)?.word != word }
}

// Whether the device stands as it should, if it had no match among those who were judged.
spec fn Relay.was_turned_down(self, judged: Devices, id: DeviceId) -> Bool {
  @waiting.get(id)?.stage == if matching.awaits_others(judged, id) { :alone } else { :asked }
}
