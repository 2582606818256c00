// Handles one device's connection.
import net
import shared_state
import tasks
import server/listener
import ./device { DeviceId }
import ./protocol { Ending }
import ./relay { Shared }

pub const options: listener.Options = listener.Options {
  shutdown_timeout: 4s,
  limits: tasks.Limits { cpu: :per_slice(10s), memory: 2 << 20 },
  files_per_connection: 0,
}

// However the connection ends, even in a panic, its Session is dropped and the device leaves.
unique type Session { id: DeviceId } cleanup leave(id)

fn leave(id: DeviceId) { shared_state.change(Shared, (relay, _) => relay.leave(id)) }

pub fn handle_connection(edit connection: listener.Connection) {
  session = Session { id: shared_state.change(Shared, (relay, _) => relay.arrive()) }
  loop {
    connection.mark_idle()
    line = connection.read_line(protocol.max_line_size)
    run_command(session.id, line) catch ending {
      return connection.send(protocol.encode(:bye(ending)))
    }

    connection.send(protocol.encode(:waiting))
  }
}

fn run_command(id: DeviceId, line: [u8]) fails Ending {
  match protocol.parse_command(line) else fail Ending.bad_command {
    :taps(times) => shared_state.change(Shared, (relay, _) => relay.add_taps(id, times))
  }
}

// The listener calls this whenever a connection ends, unless handle_connection returned normally.
pub fn send_goodbye(socket: net.Conn, reason: listener.EndReason) {
  ending: Ending = match reason {
    :full => :busy
    :draining => :shutting_down
    :idle => :expired
    :too_long => :bad_command
    :stopped(_) | :closed | :aborted => return
  }

  _ = Net.write(socket, protocol.encode(:bye(ending)))
}
