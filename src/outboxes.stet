// The messages that each device has yet to be sent. Only a device's own task writes to its socket,
// so its messages stay in order, and a slow device doesn't delay the others.
import shared_state { Table, Tx, Visitor }
import tasks
import ./device { DeviceId }
import ./protocol { Message }
import ./screen { Screen }

const changed = tasks.Notify.new()

data Outbox { messages: List<Message> = [], collected: ProofOnly<List<Message>> = proof_only([]) }

// Only `backlog` and `collect` tell what's in an outbox, and main.stet limits who calls those. If
// you add another way to look, limit that too, and cover it in privacy.stet.
pub type Outboxes { boxes: Table<DeviceId, Outbox> = Table() }
  // No message is taken back, repeated or reordered once it has been posted.
  claim every method {
    every id: DeviceId {
      if @has(id) { (old self).history(id).is_prefix_of(@history(id)) }
    }
  }

pub fn Outboxes.new() -> Outboxes { Outboxes {} }

pub fn Outboxes.visit(edit self, edit visitor: Visitor) { @boxes.visit(edit visitor) }

// The device's task waits on this.
pub fn wake_key(id: DeviceId) -> tasks.Notify { changed.derive(id) }

pub fn Outboxes.add(edit self, id: DeviceId) {
  proved require not @has(id)
  claim @screen(id) == :blank and @messages(id).is_empty() and @differs_only_at(old self, id)

  @boxes.put(id, Outbox {})
}

pub fn Outboxes.remove(edit self, id: DeviceId) {
  claim @screen(id) is none and @messages(id).is_empty() and @differs_only_at(old self, id)

  @boxes.remove(id)
}

pub fn Outboxes.backlog(self, id: DeviceId) -> Size {
  claim result == @messages(id).size

  @boxes.get(id)?.messages.size else 0
}

pub fn Outboxes.post(edit self, edit tx: Tx, id: DeviceId, take message: Message) {
  claim @messages(id) == (old self).messages(id) + [message] and @differs_only_at(old self, id)
  claim (old self).screen(id) is some(was) and @screen(id) == screen.next(was, message)
  claim if message is not :data(_) {
    every other: DeviceId { @chunks(other) == (old self).chunks(other) }
  }

  @boxes.at_to_edit(id).messages.push(message)
  tx.wake_all(wake_key(id))
}

// A device that has dropped out has no outbox. It's told what it missed when it resumes.
pub fn Outboxes.post_if_connected(edit self, edit tx: Tx, id: DeviceId, take message: Message) {
  claim @differs_only_at(old self, id)
  claim if (old self).screen(id) is some(was) {
    @messages(id) == (old self).messages(id) + [message]
      and @screen(id) == screen.next(was, message)
  } else {
    @is_same_for(old self, id)
  }

  claim if message is not :data(_) {
    every other: DeviceId { @chunks(other) == (old self).chunks(other) }
  }

  if @boxes.has(id) { @post(edit tx, id, message) }
}

pub fn Outboxes.post_to_both(edit self, edit tx: Tx, a: DeviceId, b: DeviceId, message: Message) {
  proved require a != b and message is not :data(_)
  claim every id: DeviceId {
    @chunks(id) == (old self).chunks(id)
      and if id == a or id == b {
        @messages(id) == (old self).messages(id) + [message]
          and (old self).screen(id) is some(was)
          and @screen(id) == screen.next(was, message)
      } else {
        @is_same_for(old self, id)
      }
  }

  @post(edit tx, a, message)
  @post(edit tx, b, message)
}

pub fn Outboxes.collect(edit self, id: DeviceId) -> List<Message> {
  claim result == (old self).messages(id) and @messages(id).is_empty()
  claim @history(id) == (old self).history(id) and @screen(id) == (old self).screen(id)
  claim @differs_only_at(old self, id)

  edit box = @boxes.at_to_edit(id)
  box.collected = proof_only(box.collected + box.messages)
  replace(edit box.messages, [])
}

// ## Terms for claims

pub spec fn Outboxes.has(self, id: DeviceId) -> Bool { @screen(id) is not none }

pub spec fn Outboxes.messages(self, id: DeviceId) -> [Message] {
  opaque
  @boxes.get(id)?.messages else []
}

// Every message that the device has been sent since it connected, and then those that are waiting.
spec fn Outboxes.history(self, id: DeviceId) -> [Message] {
  box = @boxes.get(id) else return []
  box.collected + box.messages
}

// What the device will show once it has had all of those.
pub spec fn Outboxes.screen(self, id: DeviceId) -> Screen? {
  opaque
  if @boxes.has(id) { screen.after(@history(id)) } else { none }
}

pub spec fn Outboxes.chunks(self, id: DeviceId) -> [Message] {
  opaque
  @messages(id).filter(message => message is :data(_))
}

pub spec fn Outboxes.differs_only_at(self, before: Outboxes, id: DeviceId) -> Bool {
  every other: DeviceId { other == id or @is_same_for(before, other) }
}

pub spec fn Outboxes.is_same_for(self, before: Outboxes, id: DeviceId) -> Bool {
  @messages(id) == before.messages(id) and @screen(id) == before.screen(id)
}
