// What a device shows its owner, going only by the messages that it's sent. This is README.md's
// protocol from the device's side, for the claims to compare with the relay's state.
import ./protocol { Message }
import ./words { Word }

pub type Screen =
  | blank  // It has no verdict on its latest taps.
  | alone
  | asked
  | showing(Word)
  | confirmed(Word)
  | open
  | complete  // The pipe is open, and the partner's whole document has arrived.
  | closed
  | garbled  // A message came that made no sense at that point.

pub spec fn after(messages: [Message]) -> Screen {
  message = messages.last() else return :blank
  next(after(messages[..messages.size - 1]), message)
}

pub spec fn next(screen: Screen, message: Message) -> Screen {
  match (screen, message) {
    (:closed | :garbled, _) => screen
    (_, :bye(_)) => :closed
    (:alone | :asked, :heard) => :blank
    (_, :heard | :wrong_word) => screen
    (:blank | :alone | :asked, :alone) => :alone
    (:blank | :alone | :asked, :more) => :asked
    (:blank | :alone | :asked, :word(word)) => :showing(word)
    (:showing(_) | :confirmed(_), :withdrawn) => :blank
    (:showing(word) | :confirmed(word), :confirmed) => :confirmed(word)
    (:confirmed(_), :open | :open_kept(_)) => :open
    (:open, :data(_)) => :open
    (:open, :done) => :complete
    (:open | :complete, :delivered(_) | :away | :back) => screen
    (:blank, :resumed(_)) => :open
    else => :garbled
  }
}
