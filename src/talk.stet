// Handles one device's connection. closing.stet says how it ends.
import shared_state
import tasks
import server/listener
import ./closing
import ./device { DeviceId }
import ./outboxes
import ./protocol { Command, Ending, Message, PlaceKey }
import ./relay { Relay, Shared, pipe_timeout }

// Taps are judged this long after they arrive, so that the partner's and any rival's are in too.
const settling_time = 1s
const waiting_timeout = 60s

const max_turn = 256       // how many chunks and receipts a device may send between two deliveries
const catch_up_time = 1ms  // long enough for the partner's task to collect, unless it's held up

pub const options: listener.Options = listener.Options {
  max_connections: 1000,  // Each verdict compares a device with all the others.
  write_timeout: closing.stall_timeout,
  shutdown_timeout: 4s,
  limits: tasks.Limits { cpu: :per_slice(10s), memory: 2 << 20 },
  files_per_connection: 0,
  memory_per_connection: 12 * protocol.max_chunk_size,  // Its outbox, its input and its output.
}

// Its cleanup tells the relay even if the connection is cut off, or its task panics.
unique type Session {
  id: DeviceId,
  expires_at: MonotonicTime,
  judge_at: MonotonicTime? = none,  // This is set while the device has taps that are settling.
  has_spoken: Bool = false,         // whether it has sent any command
  has_had_data: Bool = false,
} cleanup closing.disconnect(id)

fn arrive() -> DeviceId {
  claim last Relay.arrive returned id and result == id

  shared_state.change(Shared, (relay, _) => relay.arrive())
}

pub fn handle_connection(edit connection: listener.Connection) {
  // A connection looks at the relay, and runs its commands, only as the device that it arrived as.
  claim before Relay.has_messages(_, id) { last arrive returned own and id == own }
  claim before Relay.has_room(_, id) { last arrive returned own and id == own }
  claim before Relay.collect_messages(_, _, id) { last arrive returned own and id == own }
  claim before Session.run_command(runner, _) { last arrive returned own and runner.id == own }
  claim before Session.dismiss(leaver, _) { last arrive returned own and leaver.id == own }

  // It delivers each batch of messages that it collects, once, before it collects another. It adds
  // nothing but a goodbye.
  claim before Session.deliver(_, _, messages) {
    last Session.collect_messages returned collected
      and (messages == collected
        or messages.last() is some(:bye(ending)) and messages == collected + [Message.bye(ending)])
      and Session.collect_messages.calls.size == Session.deliver.calls.size + 1
  }

  // A batch that has a goodbye is the last.
  claim before Session.deliver(_, _, _) {
    every Session.deliver(_, _, earlier) returned _ {
      every message in earlier { message is not :bye(_) }
    }
  }

  var session = Session { id: arrive(), expires_at: Clock.monotonic() + waiting_timeout }
  last_messages = session.converse(edit connection)

  // The rest can take minutes, and the partner mustn't wait until then to hear of it.
  closing.disconnect(session.id)
  session.deliver(edit connection, last_messages)
  closing.close(edit connection, session.has_had_data)
}

// Delivers messages and runs commands until the device is dismissed or its input ends. This returns
// the messages that it's still due, with its goodbye if it gets one.
fn Session.converse(edit self, edit connection: listener.Connection) -> List<Message> {
  loop {
    invariant Session.collect_messages.calls.size == Session.deliver.calls.size

    messages = @collect_messages()
    if has_goodbye(messages) { return messages }

    @deliver(edit connection, messages)
    connection.mark_idle()
    if listener.is_draining() { fail listener.EndReason.draining }
    @run_timers()
    @take_input(edit connection) catch reason {
      if closing.is_cut_off(connection.socket, reason) { fail reason }
      return closing.with_goodbye(@collect_messages(), reason)
    }
  }
}

fn has_goodbye(messages: [Message]) -> Bool { messages.any(message => message is :bye(_)) }

fn has_messages(id: DeviceId) -> Bool { shared_state.read(Shared, relay => relay.has_messages(id)) }

fn has_room(id: DeviceId) -> Bool { shared_state.read(Shared, relay => relay.has_room(id)) }

fn is_owed_answer(id: DeviceId) -> Bool {
  shared_state.read(Shared, relay => relay.is_owed_answer(id))
}

// This takes the messages so that their chunks aren't held through the wait that follows.
fn Session.deliver(edit self, edit connection: listener.Connection, take messages: List<Message>) {
  // Each message is sent once and in order, up to the first goodbye.
  claim before listener.Connection.send(_, bytes) {
    sent = listener.Connection.send.calls.size
    sent < messages.size and bytes == protocol.encode(messages[sent])
  }

  claim if succeeds {
    goodbye = messages.find_where(message => message is :bye(_))
    listener.Connection.send.calls.size == if goodbye is some(at) { at + 1 } else { messages.size }
  }

  for at, message in messages {
    invariant listener.Connection.send.calls.size == at
      and every earlier in messages[..at] { earlier is not :bye(_) }

    connection.send(protocol.encode(message))
    if message is :bye(_) { return }
    @note_sent(message)
  }
}

fn Session.collect_messages(self) -> List<Message> {
  claim last Relay.collect_messages returned collected and result == collected

  shared_state.change(Shared, (relay, tx) => relay.collect_messages(edit tx, @id))
}

fn Session.note_sent(edit self, message: Message) {
  if message is :heard | :word(_) | :withdrawn { @extend(waiting_timeout) }
  if message is :open | :open_kept(_) | :data(_) | :resumed(_) | :back { @extend(pipe_timeout) }
  if message is :data(_) { @has_had_data = true }
}

fn Session.extend(edit self, time: Duration) {
  @expires_at = max(@expires_at, Clock.monotonic() + time)
}

// Waits for input, a message or a timer, and runs the commands that have come. While the partner is
// behind, input is left unread, which slows the device down.
fn Session.take_input(edit self, edit connection: listener.Connection) {
  timeout = (@judge_at else @expires_at) - Clock.monotonic()
  key = outboxes.wake_key(@id)
  if has_room(@id) {
    _ = connection.wait_for_more_input_or(key, timeout, () => has_messages(@id))
  } else {
    connection.flush()
    closing.wait_past_end(edit connection, key, timeout, () => has_messages(@id) or has_room(@id))
  }

  @read_commands(edit connection)
}

// Passes on the chunks and receipts that have arrived, for as long as the partner keeps up, and
// stops after any other command. Nothing is read during a delivery, which takes long if the device
// is slow, so this is its chance to catch up.
fn Session.read_commands(edit self, edit connection: listener.Connection) {
  key = outboxes.wake_key(@id)
  var passed_count = 0
  while passed_count < max_turn and has_room(@id) {
    match @read_command(edit connection) {
      :passed_on => {
        passed_count += 1
        closing.wait_past_end(edit connection, key, catch_up_time, () => has_room(@id))
      }
      :incomplete => {
        if connection.wait_for_more_input_or(key, 0s, () => false) is not :input { return }
      }
      :other => return
    }
  }
}

type Input = passed_on | other | incomplete

// Runs the next command, if all of it has arrived.
fn Session.read_command(edit self, edit connection: listener.Connection) -> Input {
  claim Session.run_command.calls.size <= 1

  {
    (command, size) = protocol.next_command(connection.buffered()) else return :incomplete
    connection.skip(size)
    @run_command(command)
    if command is :send(_) | :got(_) { :passed_on } else { :other }
  } catch ending {
    @dismiss(ending)
    :other
  }
}

fn Session.run_command(edit self, command: Command) fails Ending {
  // A device acts only as itself, and only as it asked.
  claim before Relay.add_taps(_, _, id, times) {
    id == old @id and command is :taps(sent) and times == sent
  }

  claim before Relay.confirm(_, _, id, word, kind) {
    id == old @id and command == :confirm(word, kind)
  }

  claim before Relay.forward(_, _, id, chunk) { id == old @id and command == :send(chunk) }
  claim before Relay.mark_done(_, _, id) { id == old @id and command is :done }
  claim before Session.dismiss(_, ending) { command is :reject(note) and ending == :rejected(note) }
  claim before Relay.report(_, _, id, count) {
    id == old @id and command is :got(given) | :resume(_, given) and count == given
  }

  claim before Relay.resume(_, _, id, key, count) {
    id == old @id and command == :resume(key, count) and not old @has_spoken
  }

  // No command is passed over.
  claim match command {
    :taps(_) => Relay.add_taps called
    :confirm(_, _) => Relay.confirm called
    :reject(_) => Session.dismiss called
    :send(_) => Relay.forward called
    :done => Relay.mark_done called
    :got(_) => Relay.report called
    :resume(_, _) => if old @has_spoken { fails :bad_command } else { Session.resume called }
  }

  claim @has_spoken

  // Each line of taps puts off the verdict, until a second from now.
  claim if succeeds and command is :taps(_) {
    last Clock.monotonic returned now and @judge_at == now + 1s
  }

  is_first = not replace(edit @has_spoken, true)
  match command {
    :taps(times) => {
      shared_state.change(Shared, (relay, tx) => relay.add_taps(edit tx, @id, times))
      @judge_at = Clock.monotonic() + settling_time
    }
    :confirm(word, kind) => {
      shared_state.change(Shared, (relay, tx) => relay.confirm(edit tx, @id, word, kind))
    }
    :reject(note) => @dismiss(:rejected(note))
    :send(chunk) => {
      shared_state.change(Shared, (relay, tx) => relay.forward(edit tx, @id, chunk))
      @extend(pipe_timeout)
    }
    :done => shared_state.change(Shared, (relay, tx) => relay.mark_done(edit tx, @id))
    :got(count) => shared_state.change(Shared, (relay, tx) => relay.report(edit tx, @id, count))
    :resume(key, count) => {
      if not is_first { fail :bad_command }
      @resume(key, count)
    }
  }
}

fn Session.resume(self, key: PlaceKey, count: Int) fails Ending {
  claim Relay.resume called

  shared_state.change(Shared, (relay, tx) => relay.resume(edit tx, @id, key, count))
}

fn Session.run_timers(edit self) {
  // A device doesn't expire while the relay owes it an answer, or has yet to send one.
  claim before Session.dismiss(_, _) {
    last Relay.has_messages(_, old @id) returned false
      and last Relay.is_owed_answer(_, old @id) returned false
  }

  now = Clock.monotonic()
  if @judge_at is some(due) and now >= due {
    @judge_at = none
    shared_state.change(Shared, (relay, tx) => relay.request_judging(edit tx, @id))
  } else if now >= @expires_at and not has_messages(@id) {
    if is_owed_answer(@id) { @extend(waiting_timeout) } else { @dismiss(:expired) }
  }
}

fn Session.dismiss(self, ending: Ending) {
  claim before Relay.dismiss(_, _, id, given) { id == @id and given == ending }
  claim Relay.dismiss called

  shared_state.change(Shared, (relay, tx) => relay.dismiss(edit tx, @id, ending))
}
