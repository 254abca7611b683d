// Receives the gateways' datagrams, and acknowledges each sample once it's on disk.
import error
import net
import tasks
import server/rules { no_caller }
import server/saved_state
import ./datagrams { Signed }
import ./rejection { Rejection }
import ./state { database, StaleKey }

// Beyond this many, datagrams wait in the socket's buffer or are lost, and gateways send them
// again.
const max_in_progress = 1_024

data Datagram { sender: net.Peer, bytes: List<u8> }

// Runs until it's canceled.
pub fn serve(socket: net.Socket) {
  tasks.workers<Datagram>(
    max_tasks: max_in_progress,
    limits: tasks.request_limits,
    () => next_datagram(socket),
    datagram => handle_datagram(socket, datagram),
  )
  if not tasks.is_canceled() {
    Log.line("the gateways' socket failed")
    tasks.quit(1)
  }
}

fn next_datagram(socket: net.Socket) -> tasks.Next<Datagram> {
  var bytes = List<u8>()
  match Udp.receive(socket, edit bytes, datagrams.max_size) {
    :ok(_, sender) => :ok(Datagram { sender, bytes })
    :refused | :timed_out => :not_yet
    :closed | :canceled | :malformed => :done
  }
}

// A sender's address can be forged. So only a signed datagram gets a reply, and that's always
// shorter than the signature.
fn handle_datagram(socket: net.Socket, datagram: Datagram) {
  claim before Udp.reply(_, _, bytes) { last respond returned some(text) and bytes == "{text}\n" }
  claim before Udp.reply(_, sender, _) {
    sender == datagram.sender and authenticate(bytes: datagram.bytes) returned some(_)
  }

  signed = authenticate(datagram.bytes) else return
  reply = respond(signed) else return
  _ = Udp.reply(socket, datagram.sender, "{reply}\n")
}

fn authenticate(bytes: [u8]) -> Signed? { database.state().authenticate(bytes) }

fn respond(signed: Signed) -> Text? {
  // **Acknowledged.** A gateway is only told OK once the store has said that its sample is on disk.
  claim if result is some(reply) and not reply.starts_with("ERR ") {
    any save(saved) returned _ { identical(saved, signed) }
  }

  // A reply has the sample's own time and a fixed word, so it can't carry a reading or a key.
  spec sent = signed.envelope.start
  claim if result is some(reply) {
    reply == "OK {sent}"
      or reply == "ERR {sent} down"
      or any reason: Rejection { reply == "ERR {sent} {reason.name}" }
  }

  start = signed.envelope.start
  save(signed) catch e {
    match e {
      StaleKey(_) => return none
      Rejection(reason) => return "ERR {start} {reason.name}"
      error.Error(failure) => {
        Log.line("can't save a sample: {failure}")
        return "ERR {start} down"
      }
    }
  }

  "OK {start}"
}

fn save(signed: Signed) {
  claim if succeeds {
    saved_state.Database.change returned _
      and any state.State.add_sample(_, added, _) returned _ { identical(added, signed) }
  }

  database.change(no_caller(), (stored, tx) => stored.add_sample(signed, tx.now))
}
