// What the relay knows about a device that's waiting for a partner.
import shared_state { Table }
import ./rhythm { Rhythm }

// This names one connection. It's never reused, and never sent to a device.
pub type DeviceId = Int

pub type Stage =
  | tapping  // Its latest taps haven't been judged yet.
  | alone    // It was told that no other rhythm resembles its own.
  | asked    // It was asked for more taps.

pub data Device { rhythm: Rhythm = Rhythm(), stage: Stage = :tapping }

pub type Devices = Table<DeviceId, Device>
