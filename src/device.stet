// What the relay knows about each connected device.
import shared_state { Table }
import ./rhythm { Rhythm }

// This names one connection. It's never reused, and never sent to a device.
pub type DeviceId = Int

pub data Device { rhythm: Rhythm = Rhythm() }

pub type Devices = Table<DeviceId, Device>
