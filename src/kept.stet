// Kept pipes, which have receipts and outlast a dropped connection.
part of relay

// One device's part in a kept pipe. It's filed under that device's key until the pipe ends.
data Place {
  holder: DeviceId,
  document: Document = Document(),  // what this device has sent
}

fn add_place(edit places: Table<PlaceKey, Place>, holder: DeviceId) -> PlaceKey {
  loop {
    key = codec.hex(Random.bytes(16))
    if places.has(key) { continue }
    places.put(key, Place { holder })
    return key
  }
}

fn Relay.key_of(self, id: DeviceId) -> PlaceKey? { (try @pipes.get(id)).key }

// ## Receipts

// The device has the first `count` bytes of its partner's document.
pub fn Relay.report(edit self, edit tx: Tx, id: DeviceId, count: Int) fails Ending {
  end = @pipes.get(id) else fail :bad_command
  partners_key = @key_of(end.partner) else fail :bad_command
  if @places.at_to_edit(partners_key).document.report(count) {
    @outboxes.post(edit tx, end.partner, :delivered(count))
    @close_if_finished(edit tx, id)
  }
}
