// The state that all connections share, and its rules. A change runs on a draft, so if it fails or
// panics, the state stays as it was and the other connections carry on.
import shared_state { SharedState, Table, Visitor }
import ./device { Device, DeviceId, Devices }
import ./protocol { Ending }
import ./rhythm { TapTime }

pub shared port Shared = SharedState<Relay>

pub type Relay { devices: Devices = Table(), next_id: DeviceId = 0 }

fn Relay.visit_tables(edit self, edit visitor: Visitor) { @devices.visit(edit visitor) }

pub fn new() -> SharedState<Relay> { shared_state.new(Relay {}, Relay.visit_tables) }

pub fn Relay.arrive(edit self) -> DeviceId {
  id = @next_id
  @next_id += 1
  @devices.put(id, Device {})
  id
}

pub fn Relay.leave(edit self, id: DeviceId) { @devices.remove(id) }

pub fn Relay.add_taps(edit self, id: DeviceId, times: [TapTime]) fails Ending {
  @devices.at_to_edit(id).rhythm.add_taps(times) catch problem {
    fail match problem {
      :out_of_order => Ending.taps_out_of_order
      :too_many => Ending.too_many_taps
    }
  }
}
