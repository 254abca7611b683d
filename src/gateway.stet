// Receives the gateways' datagrams, and acknowledges each sample once it's on disk.
import error
import net
import tasks
import server/rules { no_caller }
import ./datagrams { Envelope, Signed }
import ./rejection { Rejection }
import ./state { database }

// Beyond this many, datagrams wait in the socket's buffer or are lost, and gateways send them
// again.
const max_in_progress = 1_024

data Datagram { sender: net.Peer, bytes: List<u8> }

// Runs until it's canceled.
pub fn serve(socket: net.Socket) {
  tasks.workers<Datagram>(
    max_tasks: max_in_progress,
    limits: tasks.request_limits,
    () => next_datagram(socket),
    datagram => handle_datagram(socket, datagram),
  )
  if not tasks.is_canceled() {
    Log.line("the gateways' socket failed")
    tasks.quit(1)
  }
}

fn next_datagram(socket: net.Socket) -> tasks.Next<Datagram> {
  var bytes = List<u8>()
  match Udp.receive(socket, edit bytes, datagrams.max_size) {
    :ok(_, sender) => :ok(Datagram { sender, bytes })
    :refused | :timed_out => :not_yet
    :closed | :canceled | :malformed => :done
  }
}

// A sender's address can be forged. So only a signed datagram gets a reply, and that's always
// shorter than the signature.
fn handle_datagram(socket: net.Socket, datagram: Datagram) {
  envelope = datagrams.parse(datagram.bytes) else return
  roof = database.state().roof(envelope.roof) catch Rejection(_) { return }
  signed = envelope.open(roof.key) else return
  _ = Udp.reply(socket, datagram.sender, "{respond(envelope, signed)}\n")
}

fn respond(envelope: Envelope, signed: Signed) -> Text {
  save(envelope, signed) catch e {
    match e {
      Rejection(reason) => return "ERR {envelope.start} {reason.name}"
      error.Error(failure) => {
        Log.line("can't save a sample: {failure}")
        return "ERR {envelope.start} down"
      }
    }
  }

  "OK {envelope.start}"
}

fn save(envelope: Envelope, signed: Signed) {
  sample = signed.sample() else fail Rejection.invalid
  database.change(no_caller(), (state, tx) => {
    state.add_sample(envelope.roof, envelope.start, sample, tx.now)
  })
}
