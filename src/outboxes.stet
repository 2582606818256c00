// The messages that each device has yet to be sent. Only a device's own task writes to its socket,
// so its messages stay in order, and a slow device doesn't delay the others.
import shared_state { Table, Tx, Visitor }
import tasks
import ./device { DeviceId }
import ./protocol { Message }

const changed = tasks.Notify.new()

pub type Outboxes { boxes: Table<DeviceId, List<Message>> = Table() }

pub fn Outboxes.new() -> Outboxes { Outboxes {} }

pub fn Outboxes.visit(edit self, edit visitor: Visitor) { @boxes.visit(edit visitor) }

// The device's task waits on this.
pub fn wake_key(id: DeviceId) -> tasks.Notify { changed.derive(id) }

pub fn Outboxes.add(edit self, id: DeviceId) { @boxes.put(id, []) }

pub fn Outboxes.remove(edit self, id: DeviceId) { @boxes.remove(id) }

pub fn Outboxes.backlog(self, id: DeviceId) -> Size { @boxes.at(id).size }

pub fn Outboxes.post(edit self, edit tx: Tx, id: DeviceId, take message: Message) {
  claim @messages(id) == (old self).messages(id) + [message] and @differs_only_at(old self, id)
  claim if message is not :data(_) {
    every other: DeviceId { @chunks(other) == (old self).chunks(other) }
  }

  @boxes.at_to_edit(id).push(message)
  tx.wake_all(wake_key(id))
}

pub fn Outboxes.collect(edit self, id: DeviceId) -> List<Message> {
  replace(edit @boxes.at_to_edit(id), [])
}

// ## Terms for claims

pub spec fn Outboxes.messages(self, id: DeviceId) -> [Message] { @boxes.get(id) else [] }

pub spec fn Outboxes.chunks(self, id: DeviceId) -> [Message] {
  @messages(id).filter(message => message is :data(_))
}

pub spec fn Outboxes.differs_only_at(self, before: Outboxes, id: DeviceId) -> Bool {
  every other: DeviceId { other == id or @messages(other) == before.messages(other) }
}
