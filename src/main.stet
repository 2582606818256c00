// A relay that joins two devices when their owners tap the same rhythm together.
import cli
import net
import tasks
import tls { Identity, Tls }
import server/config
import server/listener
import ./absences
import ./closing
import ./document { Document }
import ./judge
import ./outboxes { Outboxes }
import ./relay { Relay, Shared }
import ./talk

// Nothing looks in an outbox, where documents wait, but the functions that privacy.stet covers.
claim never uses Outboxes.backlog except [Relay.has_messages, Relay.has_room, Relay.resume]
claim never uses Outboxes.collect except [Relay.collect_messages]

// Only a resume gets the bytes that a kept pipe holds.
claim never uses Document.after except [Relay.resume, Document.report]

// Only a device's own task calls those, and it sends just what it collects.
claim never uses Relay.has_messages except [talk.has_messages]
claim never uses Relay.has_room except [talk.has_room]
claim never uses Relay.collect_messages except [talk.Session.collect_messages]
claim never uses listener.Connection.send except [talk.Session.deliver]

// Nothing else writes to a socket but the last goodbye. The listener's calls send what it held
// back.
claim never uses Net.write except [
  talk.Session.deliver,
  closing.send_goodbye,
  listener.serve,
  listener.Connection.start_tls,
  listener.Connection.flush,
  listener.Connection.wait_for,
  listener.Connection.wait_for_more_input_or,
]

// This wait can fail while whole commands are still to be run, which one function allows for.
claim never uses listener.Connection.wait_for except [closing.wait_past_end]

// Only a device's own commands tap, confirm, send, report or resume for it.
claim never uses Relay.add_taps except [talk.Session.run_command]
claim never uses Relay.confirm except [talk.Session.run_command]
claim never uses Relay.forward except [talk.Session.run_command]
claim never uses Relay.mark_done except [talk.Session.run_command]
claim never uses Relay.report except [talk.Session.run_command]
claim never uses Relay.resume except [talk.Session.run_command]

data Options is cli.Cli {
  listen: net.Address,  // where devices connect
  cert: cli.File?,      // a PEM certificate chain, to serve TLS
  key: cli.File?,       // its PEM private key
}

// The exit code is 2 for a bad option, and 1 for any other failure.
fn main() {
  Options { listen: address, cert, key } = cli.read<Options>("tap-relay")
  identity: Identity? = match (cert, key) {
    (some(cert_file), some(key_file)) => config.load_identity(cert_file.path(), key_file.path())
    (none, none) => none
    else => fail cli.invalid("tap-relay", "--cert and --key go together")
  }

  with Shared = relay.new() {
    has_listened = listener.serve(
      address.host,
      address.port,
      talk.options,
      port => Console.line("listening on {address.line_with_port(port)}"),
      connection => {
        if identity is some(me) {
          connection.start_tls(socket => Tls.accept(socket, me, [], none) is :secured)
        }

        talk.handle_connection(edit connection)
      },
      closing.send_goodbye,
      background: () => { _ = tasks.all(judge.run, absences.run) },
    )
    if not has_listened { tasks.quit(1) }
  }
}
