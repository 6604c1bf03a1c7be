// The server's loop, which hears a heartbeat, saves what it learned, and only then replies.
//
// The park in memory runs ahead of the store, on purpose. If a heartbeat were a change to the
// store, a full disk would roll back a veto. This way it takes effect at once, and is saved when it
// can be.
import error
import net
import tasks
import ./park { Park }
import ./protocol { Request }
import ./saved
import ./status

const max_datagram_size = 65_535
const save_timeout = 10s
const save_retry_interval = 1s

// Serves until the task is canceled.
pub fn run(socket: net.Socket, edit park: Park) {
  while not tasks.is_canceled() {
    var bytes = List<u8>()
    patience = if park.is_saved() { forever } else { save_retry_interval }
    match tasks.limit_waits(patience, () => Udp.receive(socket, edit bytes, max_datagram_size)) {
      :ok(_, peer) => {
        request = protocol.parse(bytes) else continue

        // A reply that can't be sent is one more lost packet.
        _ = Udp.reply(socket, peer, respond(edit park, request, peer))
      }
      :refused | :timed_out | :canceled => save(edit park, was_saved: park.is_saved())
      :closed | :malformed => fail error.other("the socket failed")
    }
  }

  if not park.is_saved() {
    fail error.other("stopped with heartbeats that couldn't be saved")
  }
}

fn respond(edit park: Park, request: Request, peer: net.Peer) -> Text {
  match request {
    :heartbeat(heartbeat) => {
      was_saved = park.is_saved()
      was_fresh = park.hear(heartbeat, Clock.monotonic())
      save(edit park, was_saved)
      protocol.answer_text(heartbeat, park.answer(heartbeat, was_fresh, Clock.monotonic()))
    }
    :status(query) =>
      protocol.report_text(status.report(park, query, peer.endpoint()?.address, Clock.monotonic()))
    :malformed => protocol.malformed_reply
  }
}

// `was_saved` says whether the previous save worked, so that an outage is only logged once.
fn save(edit park: Park, was_saved: Bool) {
  if park.is_saved() { return }
  tasks.uncanceled(save_timeout, () => saved.save_senders(park.unsaved_senders())) catch e {
    if was_saved { Log.line("can't save, so every zone is closed: {e}") }
    return
  }

  park.mark_saved()
  if not was_saved { Log.line("saving works again") }
}
