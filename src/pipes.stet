// Passing data through an open pipe, and finishing it. kept.stet has what a kept pipe adds.
part of relay

// With this many messages in a device's outbox, its partner has to wait.
const max_backlog = 4

// Whether to read the device's next command, or to let its partner catch up first.
pub fn Relay.has_room(self, id: DeviceId) -> Bool {
  end = @pipes.get(id) else return true
  @outboxes.backlog(end.partner) < max_backlog
}

pub fn Relay.forward(edit self, edit tx: Tx, id: DeviceId, chunk: Chunk) fails Ending {
  // Data passes only through an open pipe. It joins the end of the partner's outbox, and no other.
  claim if (old @pipes).get(id) is some(end)
      and not end.is_done
      and (old self).can_hold(id, chunk.size) {
    succeeds
      and (@is_away(end.partner)
        or @outboxes.messages(end.partner)
          == (old @outboxes).messages(end.partner) + [Message.data(chunk)])
      and @outboxes.differs_only_at(old @outboxes, end.partner)
  } else {
    fails and identical(@outboxes, old @outboxes)
  }

  // In a kept pipe, it also joins the end of the sender's document, and no other.
  claim every key: PlaceKey {
    if succeeds and @key_of(id) == key {
      @bytes_sent(key) == (old self).bytes_sent(key) + chunk.value
    } else {
      identical(@places.get(key), (old @places).get(key))
    }
  }

  claim identical(self, Relay { ..old self, outboxes: @outboxes, places: @places })

  partner = @receiver(id)
  if @key_of(id) is some(key) {
    edit place = @places.at_to_edit(key)
    place.document.add(chunk)
    place.active_at = Clock.monotonic()
  }

  @outboxes.post_if_connected(edit tx, partner, :data(chunk))
}

// The device has sent `done`, so it has nothing more to send, though it can still receive.
pub fn Relay.mark_done(edit self, edit tx: Tx, id: DeviceId) fails Ending {
  // The pipe stays open until both are ready for it to finish.
  claim if (old @pipes).get(id) is some(end) and not end.is_done {
    succeeds
      and @spares_others(old self, id)
      and if (old self).is_settled(id) and (old self).is_ready_to_finish(end.partner) {
        @true_screen(id) == :closed
          and @outboxes.messages(end.partner)
            == (old @outboxes).messages(end.partner) + [Message.done, :bye(:finished)]
      } else {
        @pipes.get(id) == PipeEnd { ..end, is_done: true }
          and @pipes.get(end.partner) == (old @pipes).get(end.partner)
      }
  } else {
    fails and identical(self, old self)
  }

  partner = @receiver(id)
  @pipes.at_to_edit(id).is_done = true
  @outboxes.post_if_connected(edit tx, partner, :done)
  @finish_if_ready(edit tx, id)
}

fn Relay.finish_if_ready(edit self, edit tx: Tx, id: DeviceId) {
  proved require @pipes.has(id)
  claim if (old @pipes).get(id) is some(end)
      and (old self).is_ready_to_finish(id)
      and (old self).is_ready_to_finish(end.partner) {
    not @pipes.has(id)
      and not @waiting.has(id)
      and @spares_others(old self, id)
      and @outboxes.messages(end.partner)
        == (old @outboxes).messages(end.partner) + [Message.bye(:finished)]
  } else {
    identical(self, old self)
  }

  if @is_ready_to_finish(id) and @is_ready_to_finish(@pipes.at(id).partner) {
    @dismiss(edit tx, id, :finished)
  }
}

// Whether the device has sent its whole document, has any receipts that it's due, and isn't away.
fn Relay.is_ready_to_finish(self, id: DeviceId) -> Bool {
  claim result == (@pipes.get(id)?.is_done == true and @is_settled(id))

  end = @pipes.at(id)
  key = end.key else return end.is_done
  place = @places.at(key)
  end.is_done and place.document.reported == place.document.sent and place.dropped_at is none
}

fn Relay.receiver(self, sender: DeviceId) -> DeviceId fails Ending {
  end = @pipes.get(sender) else fail :not_open
  if end.is_done { fail :not_open }
  end.partner
}
