// Five devices act in any order. The test sees only what they send and what they're sent, so it
// checks the messages without relying on screen.stet or the claims.
import clock { FakeRandom }
import random
import ./tappers { encore, improvise, other_tune, shifted, tune, with_slip }

const seat_count = 5

type Seat = Int where 0 <= it < seat_count

type Action =
  | tap_tune
  | tap_other_tune
  | tap_encore
  | confirm
  | confirm_old
  | send
  | done
  | reconnect

// What one person has seen and done.
data Person {
  id: DeviceId,
  word: Word? = none,
  old_word: Word = 0,
  has_confirmed: Bool = false,
  partner: DeviceId? = none,  // the other device that was showing this word
  is_open: Bool = false,
  is_closed: Bool = false,
}

// A device has just arrived at each seat, and its id is the seat's number.
fn relay_with_five_devices() -> Relay {
  var relay = Relay {}
  for seat in 0..seat_count { expect relay.arrive() == seat }
  relay
}

// A trade counter, with a person at each seat.
type Counter { relay: Relay, people: List<Person> }

fn Counter.new() -> Counter {
  Counter {
    relay: relay_with_five_devices(),
    people: List.filled_by(seat_count, id => Person { id }),
  }
}

fn Counter.act(edit self, seat: Seat, action: Action) {
  var tx = Tx.for_test()
  id = @people[seat].id
  @send_command(edit tx, seat, action) catch ending { @relay.dismiss(edit tx, id, ending) }
  @relay.judge_all(edit tx)

  var delivered = List<(DeviceId, Chunk)>()
  for each_seat in 0..seat_count {
    receiver = @people[each_seat].id
    for message in @relay.collect_messages(edit tx, receiver) {
      if message is :data(chunk) { delivered.push((receiver, chunk)) }
      @people[each_seat].see(message)
    }
  }

  sender = @people[seat]
  if action is :send and sender.is_open and not sender.is_closed {
    expect delivered == [(sender.partner else panic("a pipe has two ends"), chunk_from(id))]
  } else {
    expect delivered.is_empty()
  }

  @check_people()
}

fn chunk_from(id: DeviceId) -> Chunk { Frozen.of(copy "from {id}".bytes) }

fn Counter.send_command(edit self, edit tx: Tx, seat: Seat, action: Action) fails Ending {
  edit person = @people[seat]
  id = person.id
  match action {
    :tap_tune => @relay.tap(edit tx, id, tune)
    :tap_other_tune => @relay.tap(edit tx, id, other_tune)
    :tap_encore => @relay.tap(edit tx, id, encore)
    :confirm => {
      word = person.word else return
      person.has_confirmed = true
      @relay.confirm(edit tx, id, :known(word), :plain)
    }
    :confirm_old => if person.word != person.old_word {
      @relay.confirm(edit tx, id, :known(person.old_word), :plain)
    }
    :send => @relay.forward(edit tx, id, chunk_from(id))
    :done => @relay.mark_done(edit tx, id)
    :reconnect => {
      @relay.leave(edit tx, id, :partner_left)
      person = Person { id: @relay.arrive() }
    }
  }
}

fn Relay.tap(edit self, edit tx: Tx, id: DeviceId, times: [TapTime]) fails Ending {
  @add_taps(edit tx, id, shifted(times, id * 12_345))
  @request_judging(edit tx, id)
}

fn Relay.judge_all(edit self, edit tx: Tx) {
  while @next_to_judge() is some(due) { @judge(edit tx, due) }
}

fn Person.see(edit self, message: Message) {
  if @is_closed { return }
  match message {
    :word(word) => {
      expect @word is none and not @is_open
      @word = word
    }
    :withdrawn => {
      self = Person { id: @id, old_word: @word else panic("there was no word to withdraw") }
    }
    :open | :open_kept(_) => {
      expect @has_confirmed
      @word = none
      @is_open = true
    }
    :bye(_) => {
      @word = none
      @is_closed = true
    }
    :alone | :more => expect @word is none and not @is_open
    :data(_) | :done | :delivered(_) | :away | :back | :resumed(_) => expect @is_open
    :heard | :confirmed | :wrong_word => {}
  }
}

fn Counter.check_people(edit self) {
  people = copy @people
  for edit person in @people {
    if person.word is some(word) {
      others = people.filter(other => other.id != person.id and other.word == word)
      expect others.size == 1
      expect not (person.has_confirmed and others[0].has_confirmed)  // The pipe would be open.
      person.partner = others[0].id
    } else if person.is_open and not person.is_closed {
      expect people.any(
        other => other.id == person.partner and other.is_open and not other.is_closed
      )
    }
  }
}

// Random steps seldom get as far as a pipe, so each run starts some way along this path to one.
const opening: List<(Seat, Action)> = [
  (0, :tap_tune),
  (1, :tap_tune),
  (2, :tap_other_tune),
  (3, :tap_other_tune),
  (0, :confirm),
  (2, :confirm),
  (1, :confirm),
  (3, :confirm),
]

test "a word is on exactly two screens, and data passes only between two that confirmed it" (
  steps: List<(Seat, Action)>,
) {
  var counter = Counter()
  for (seat, action) in opening[..each(0, 2, 4, 6, 7, 8)] + steps { counter.act(seat, action) }

  // Once everyone has gone, nothing is left behind.
  var tx = Tx.for_test()
  for person in counter.people { counter.relay.leave(edit tx, person.id, :partner_left) }
  expect counter.relay.waiting.is_empty() and counter.relay.pipes.is_empty()
  expect counter.relay.to_judge.is_empty()
}

type TapCount = Int where 1 <= it <= 12

// The devices all tap the same song, but some get further than others, so rivals are everywhere.
// After a pause the song begins again. The devices in a round tap at the same time.
test "once all taps are judged, each word is a clear match and each `alone` is true" (
  rounds: List<List<(Seat, TapCount)>>,
) {
  song = tune + encore + shifted(tune + encore, 20_000)
  var relay = relay_with_five_devices(), tx = Tx.for_test(), tapped = [0; seat_count]
  for round in rounds {
    for (id, count) in round {
      times = song[tapped[id]..].first_items(count)
      relay.tap(edit tx, id, times)
      tapped[id] += times.size
    }

    relay.judge_all(edit tx)
    for id in 0..seat_count {
      match relay.waiting.at(id).stage {
        :offered(offer) => expect matching.is_clear_match(relay.waiting, id, offer.partner)
        :alone => expect matching.closest(relay.waiting, id) is none
        :tapping => expect tapped[id] == 0
        :asked => {}
      }
    }
  }
}

test "a rival spoils a word even if its partner's verdict saves it from being judged" {
  var counter = Counter(), tx = Tx.for_test()
  for seat in 0..2 { counter.act(seat, :tap_tune) }

  // The first of these isn't close enough to be a rival, but the second is.
  counter.relay.tap(edit tx, 2, with_slip(tune, 4, :missed) + encore)
  counter.relay.tap(edit tx, 3, tune + encore)
  counter.relay.judge_all(edit tx)
  expect [0, 1, 2, 3].map(id => counter.relay.offer_to(id)?.partner) == [none, none, 3, 2]
}

test "devices are judged in the order that they joined the line, and new taps settle first" {
  (ann, bob, cat) = (0, 1, 2)
  var relay = relay_with_five_devices(), tx = Tx.for_test(), rng = random.new(1)
  relay.tap(edit tx, ann, tune)
  relay.tap(edit tx, bob, other_tune)
  relay.tap(edit tx, cat, improvise(edit rng, 12))
  relay.add_taps(edit tx, bob, shifted([6000], bob * 12_345))

  for id in [ann, cat] {
    expect relay.next_to_judge() == id
    relay.judge(edit tx, id)
    expect relay.collect_messages(edit tx, id) == [Message.heard, :alone]
  }

  expect relay.next_to_judge() is none
  expect relay.collect_messages(edit tx, bob) == [Message.heard, :heard]

  relay.request_judging(edit tx, bob)  // His tap has settled.
  relay.judge_all(edit tx)
  expect relay.collect_messages(edit tx, bob) == [Message.alone]
}

type LineStep = join(Seat) | tap(Seat) | reconnect(Seat) | judge

// Each tap starts over, so no rhythm is like another, and no verdict puts anyone back in line.
test "the line to be judged agrees with a plain list" (steps: List<LineStep>) {
  var relay = relay_with_five_devices()
  var tx = Tx.for_test()
  var ids = [0, 1, 2, 3, 4]
  var line = List<DeviceId>()
  for at, step in steps + List.filled(seat_count + 1, LineStep.judge) {
    match step {
      :join(seat) => {
        relay.request_judging(edit tx, ids[seat])
        line.push_unique(ids[seat])
      }
      :tap(seat) => {
        relay.add_taps(edit tx, ids[seat], [TapTime(at * 5000)])
        line.retain(id => id != ids[seat])
      }
      :reconnect(seat) => {
        relay.leave(edit tx, ids[seat], :partner_left)
        line.retain(id => id != ids[seat])
        ids[seat] = relay.arrive()
      }
      :judge => {
        expect relay.next_to_judge() == line.first()
        if not line.is_empty() { relay.judge(edit tx, line.remove(0)) }
      }
    }
  }
}

test "a device that has been shown every word isn't shown one again" {
  var counter = Counter()
  counter.act(0, :tap_tune)
  counter.relay.waiting.at_to_edit(0).shown_words = List.filled_by(words.count, i => Word(i))
  counter.act(1, :tap_tune)
  expect counter.people.all(person => person.word is none)
}

test "a note passes once both have confirmed, though their pipe has yet to open" {
  var counter = Counter(), tx = Tx.for_test()
  for seat in 0..2 { counter.act(seat, :tap_tune) }
  word = counter.people[0].word else panic("they have a word")
  for id in 0..2 { counter.relay.confirm(edit tx, id, :known(word), :plain) }
  counter.relay.dismiss(edit tx, 0, :rejected("sorry"))
  counter.relay.judge_all(edit tx)
  expect counter.relay.collect_messages(edit tx, 0) == [Message.confirmed, :bye(:rejected(none))]
  expect counter.relay.collect_messages(edit tx, 1) == [Message.confirmed, :bye(:rejected("sorry"))]
}

test "a sender has room until four messages are waiting for its partner" {
  var counter = Counter(), tx = Tx.for_test()
  for (seat, action) in opening { counter.act(seat, action) }
  for _ in 0..4 {
    expect counter.relay.has_room(0)
    counter.relay.forward(edit tx, 0, chunk_from(0))
  }

  expect not counter.relay.has_room(0) and counter.relay.has_room(1)
  expect counter.relay.collect_messages(edit tx, 1).size == 4 and counter.relay.has_room(0)
}

type Outsider = Int where 2 <= it < seat_count

// What seats 0 and 1 do with their pipe.
type Secret = send(Bool, List<u8>) | collect(Bool)

// Returns all that the other seats are told as they take their steps, and whether each is held up.
fn outsiders_view(
  start: Size,
  steps: [(List<Secret>, Outsider, Action)],
  has_secrets: Bool,
) -> List<(List<Message>, Bool, Bool)> {
  with Random = FakeRandom {} {
    var counter = Counter(), tx = Tx.for_test(), view = List<(List<Message>, Bool, Bool)>()
    for (seat, action) in opening.filter(((seat, _)) => seat < 2) { counter.act(seat, action) }
    for (seat, action) in opening.filter(((seat, _)) => seat >= 2)[..start] {
      counter.act(seat, action)
    }

    for (secrets, seat, action) in steps {
      if has_secrets {
        for secret in secrets { counter.relay.use_pipe(edit tx, secret) }
      }

      sender = counter.people[seat].id
      counter.send_command(edit tx, seat, action) catch ending {
        counter.relay.dismiss(edit tx, sender, ending)
      }

      counter.relay.judge_all(edit tx)
      for edit person in counter.people[2..] {
        (has_room, has_messages) =
          (counter.relay.has_room(person.id), counter.relay.has_messages(person.id))
        messages = counter.relay.collect_messages(edit tx, person.id)
        for message in messages { person.see(message) }
        view.push((messages, has_room, has_messages))
      }
    }

    view
  }
}

fn Relay.use_pipe(edit self, edit tx: Tx, secret: Secret) {
  match secret {
    :send(is_second, bytes) => @forward(edit tx, Int(is_second), Frozen.of(bytes))
    :collect(is_second) => _ = @collect_messages(edit tx, Int(is_second))
  }
}

test "whatever other devices do, they can't tell whether a pair is passing documents" (
  steps: List<(List<Secret>, Outsider, Action)>,
) {
  start = each(0, 1, 2, 3, 4)
  expect outsiders_view(start, steps, true) == outsiders_view(start, steps, false)
}

// ## Kept pipes

// Returns the two devices, which have collected their messages.
fn Relay.open_kept_pipe(edit self, edit tx: Tx) -> (DeviceId, DeviceId) {
  ids = [@arrive(), @arrive()]
  for id in ids { @tap(edit tx, id, tune) }
  @judge_all(edit tx)
  word = @offer_to(ids[0])?.word else panic("they tapped the same tune")
  for id in ids { @confirm(edit tx, id, :known(word), :kept) }
  @judge_all(edit tx)
  for id in ids {
    expect @collect_messages(edit tx, id).last() is some(:open_kept(_))
  }

  (ids[0], ids[1])
}

test "1,000 devices can be away, and one more drop ends just its own pipe" {
  var relay = Relay {}, tx = Tx.for_test()
  pairs = List.filled_by(502, _ => relay.open_kept_pipe(edit tx))
  for (a, b) in pairs[..499] {
    for id in [a, b] { relay.drop_out(edit tx, id) }
  }

  for (a, b) in pairs[499..501] {
    for _ in 0..2 { relay.drop_out(edit tx, a) }
    expect relay.collect_messages(edit tx, b) == [Message.away]
  }

  relay.drop_out(edit tx, pairs[501].0)
  expect relay.collect_messages(edit tx, pairs[501].1) == [Message.bye(:partner_left)]
  expect relay.away_count() == 1000 and relay.places.size() == 1002

  // A device that replaces its own connection is never away, and one that comes back makes room.
  for id in [pairs[499].1, pairs[0].0] {
    (key, newcomer) = (relay.key_of(id) else panic("its pipe is kept"), relay.arrive())
    relay.resume(edit tx, newcomer, key, 0)
  }

  relay.drop_out(edit tx, pairs[500].1)
  expect relay.away_count() == 1000 and relay.places.size() == 1002

  // Nothing is left of those whose time runs out.
  while relay.next_deadline() is some(due) { relay.end_overdue_pipe(edit tx, due) }
  expect relay.places.is_empty() and relay.pipes.is_empty()
}

test "endless resumes can't fill the outbox of a partner who isn't reading" {
  var relay = Relay {}, tx = Tx.for_test()
  (ann, bob) = relay.open_kept_pipe(edit tx)
  key = relay.key_of(ann) else panic("its pipe is kept")
  for _ in 0..5000 { relay.resume(edit tx, relay.arrive(), key, 0) }

  newcomer = relay.arrive()
  expect relay.resume(edit tx, newcomer, key, 0) fails :busy
  expect relay.collect_messages(edit tx, bob).size == 10_000
  relay.resume(edit tx, newcomer, key, 0)
}

type Side = Int where 0 <= it <= 1

type Move =
  | send(u8)
  | done
  | read(u8)  // It takes in this many messages, and the rest stay on the network.
  | report
  | drop
  | resume  // This replaces its connection, if it hasn't dropped.
  | meddle  // Its earlier connections, and a stranger, try everything.

// A device that keeps to the protocol. It knows only what it has been sent.
data Phone {
  id: DeviceId,
  key: PlaceKey,
  earlier_ids: List<DeviceId> = [],
  unread: List<Message> = [],
  is_connected: Bool = true,
  is_resuming: Bool = false,
  sent: Int = 0,
  is_done: Bool = false,
  received: List<u8> = [],
  has_all: Bool = false,
  reported: Int = 0,
  delivered: Int = 0,
  is_partner_away: Bool = false,
  is_finished: Bool = false,
}

type Call { relay: Relay, phones: List<Phone> }

fn Call.new() -> Call {
  var relay = Relay {}, tx = Tx.for_test()
  (a, b) = relay.open_kept_pipe(edit tx)
  phones = [a, b].map(id => Phone { id, key: relay.key_of(id) else panic("its pipe is kept") })
  Call { relay, phones }
}

fn document_of(side: Side, from: Int, to: Int) -> List<u8> {
  List.filled_by(to - from, i => u8(((from + i) * (7 + side)) % 251))
}

fn Call.make_move(edit self, side: Side, move: Move) {
  var tx = Tx.for_test()
  if @relay.pipes.is_empty() and move is not :read(_) { return }  // Its goodbye is on the way.

  edit phone = @phones[side]
  is_ready = phone.is_connected and not phone.is_resuming
  match move {
    :send(size) => if is_ready and not phone.is_done {
      @relay.forward(edit tx, phone.id, Frozen.of(document_of(side, phone.sent, phone.sent + size)))
      phone.sent += size
    }
    :done => if is_ready and not phone.is_done {
      @relay.mark_done(edit tx, phone.id)
      phone.is_done = true
    }
    :read(count) => if phone.is_connected {
      phone.unread += @relay.collect_messages(edit tx, phone.id)
      for _ in 0..min(Int(count), phone.unread.size) { phone.take_in(phone.unread.remove(0)) }
    }
    :report => if is_ready {
      phone.reported = phone.received.size
      @relay.report(edit tx, phone.id, phone.reported)
    }
    :drop => {
      @relay.drop_out(edit tx, phone.id)
      phone.is_connected = false
    }
    :resume => {
      phone.earlier_ids.push(replace(edit phone.id, @relay.arrive()))
      phone.unread.clear()
      (phone.is_connected, phone.is_resuming) = (true, true)
      phone.reported = phone.received.size
      @relay.resume(edit tx, phone.id, phone.key, phone.reported)
    }
    :meddle => for id in phone.earlier_ids + [@relay.arrive()] { @relay.meddle(edit tx, id) }
  }

  (mine, theirs) = (@phones[side], @phones[1 - side])
  expect mine.received == document_of(1 - side, 0, mine.received.size)
  expect mine.received.size <= theirs.sent and mine.delivered <= theirs.reported
  if mine.has_all { expect theirs.is_done and mine.received.size == theirs.sent }
  if mine.is_finished { expect mine.has_all and mine.delivered == mine.sent }

  // Once it has read everything, it's up to date.
  if move is :read(_) and mine.is_connected and mine.unread.is_empty() {
    expect mine.received.size == theirs.sent and mine.has_all == theirs.is_done
    expect mine.delivered == theirs.reported and mine.is_partner_away == not theirs.is_connected
  }
}

fn Relay.meddle(edit self, edit tx: Tx, id: DeviceId) {
  expect @resume(edit tx, id, "0".repeat(32), 0) fails _
  expect @forward(edit tx, id, chunk_from(id)) fails :not_open
  expect @mark_done(edit tx, id) fails :not_open
  expect @report(edit tx, id, 0) fails :bad_command
  @dismiss(edit tx, id, :rejected("not my pipe"))
  @drop_out(edit tx, id)
}

fn Phone.take_in(edit self, message: Message) {
  expect not @is_finished and @is_resuming == (message is :resumed(_))
  match message {
    :resumed(progress) => {
      expect progress.sent == @sent and progress.is_done == @is_done
      expect progress.delivered >= @delivered
      @delivered = progress.delivered
      (@is_resuming, @is_partner_away, @has_all) = (false, false, false)
    }
    :data(chunk) => {
      expect not @has_all
      @received.extend(chunk.value)
    }
    :done => expect not replace(edit @has_all, true)
    :delivered(count) => expect replace(edit @delivered, count) < count
    :away => expect not replace(edit @is_partner_away, true)
    :back => expect replace(edit @is_partner_away, false)
    else => {
      expect message == :bye(:finished)
      @is_finished = true
    }
  }
}

test "however two devices drop and resume, each gets the other's document exactly once" (
  moves: List<(Side, Move)>,
) {
  var call = Call()
  for (side, move) in moves { call.make_move(side, move) }

  // From wherever that leaves them, they can finish.
  for side in 0..2 {
    if not call.phones[side].is_connected { call.make_move(side, :resume) }
  }

  for move in [Move.read(255), :done, :read(255), :report, :read(255)] {
    for side in 0..2 { call.make_move(side, move) }
  }

  expect call.phones.all(phone => phone.is_finished) and call.relay.places.is_empty()
}
