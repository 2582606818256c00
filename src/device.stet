// What the relay knows about a device that's waiting for a partner.
import shared_state { Table }
import ./protocol { PipeKind }
import ./rhythm { Rhythm }
import ./words { Word }

// This names one connection, so a device that resumes gets a new one. It's never reused, and never
// sent to a device.
pub type DeviceId = Int

pub type Stage =
  | tapping  // Its latest taps haven't been judged yet.
  | alone    // It was told that no other rhythm resembles its own.
  | asked    // It was asked for more taps.
  | offered(Offer)

// A word that's on this device's screen and on its partner's.
pub data Offer {
  partner: DeviceId,
  word: Word,
  is_confirmed: Bool = false,
  asked_for: PipeKind = :plain,  // This comes from the device's latest confirmation.
}

pub data Device {
  rhythm: Rhythm = Rhythm(),
  stage: Stage = :tapping,
  shown_words: List<Word> = [],  // every word that it has been offered
}

pub fn Device.offer(self) -> Offer? {
  if @stage is :offered(offer) { offer } else { none }
}

pub type Devices = Table<DeviceId, Device>

pub fn Device.show(edit self, word: Word, partner: DeviceId) {
  @stage = :offered(Offer { partner, word })
  @shown_words.push(word)
}
