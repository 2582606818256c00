// What a device shows its owner, going only by the messages that it's sent. This is README.md's
// protocol from the device's side, for the claims to compare with the relay's state.
import ./protocol { Message }
import ./words { Word }

// What a device knows of its kept pipe from its present connection.
pub spec data KeptView {
  received: List<u8> = [],  // all the data, joined
  is_partner_done: Bool = false,
  delivered: Int = 0,
  is_partner_away: Bool = false,
}

pub spec type Screen =
  | blank  // It has no verdict on its latest taps.
  | alone
  | asked
  | showing(Word)
  | confirmed(Word)
  | open
  | partner_done  // The pipe is open, and the partner's whole document has arrived.
  | kept(KeptView)
  | closed
  | garbled  // A message came that made no sense at that point.

pub spec fn after(messages: [Message]) -> Screen {
  message = messages.last() else return :blank
  next(after(messages[..messages.size - 1]), message)
}

pub spec fn next(screen: Screen, message: Message) -> Screen {
  match (screen, message) {
    (:closed | :garbled, _) => screen
    (_, :bye(_)) => :closed
    (:alone | :asked, :heard) => :blank
    (_, :heard | :wrong_word) => screen
    (:blank | :alone | :asked, :alone) => :alone
    (:blank | :alone | :asked, :more) => :asked
    (:blank | :alone | :asked, :word(word)) => :showing(word)
    (:showing(_) | :confirmed(_), :withdrawn) => :blank
    (:showing(word) | :confirmed(word), :confirmed) => :confirmed(word)
    (:confirmed(_), :open) => :open
    (:open, :data(_)) => :open
    (:open, :done) => :partner_done
    (:confirmed(_), :open_kept(_)) => :kept(KeptView {})
    (:blank, :resumed(progress)) => :kept(KeptView { delivered: progress.delivered })
    (:kept(view), _) => next_in_kept_pipe(view, message)
    else => :garbled
  }
}

spec fn next_in_kept_pipe(view: KeptView, message: Message) -> Screen {
  match message {
    :data(chunk) if not view.is_partner_done => {
      :kept(KeptView { ..view, received: view.received + chunk.value })
    }
    :done if not view.is_partner_done => :kept(KeptView { ..view, is_partner_done: true })
    :delivered(count) if count > view.delivered => :kept(KeptView { ..view, delivered: count })
    :away if not view.is_partner_away => :kept(KeptView { ..view, is_partner_away: true })
    :back if view.is_partner_away => :kept(KeptView { ..view, is_partner_away: false })
    else => :garbled
  }
}
