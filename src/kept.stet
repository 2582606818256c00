// Kept pipes, which have receipts and outlast a dropped connection.
part of relay

// One device's part in a kept pipe. It's filed under that device's key until the pipe ends.
data Place { holder: DeviceId }

fn add_place(edit places: Table<PlaceKey, Place>, holder: DeviceId) -> PlaceKey {
  loop {
    key = codec.hex(Random.bytes(16))
    if places.has(key) { continue }
    places.put(key, Place { holder })
    return key
  }
}

fn Relay.key_of(self, id: DeviceId) -> PlaceKey? { (try @pipes.get(id)).key }
